import cli
import io
import ./chart
import ./colour { Exposure }
import ./film { Angle, Film, Index, Thickness }
import ./swatches { Count, Sweep, natural_exposure, table_text }

// Saves a chart of a thin film's colour in daylight at each thickness, and prints it as a table.
data Options {
  out: cli.File,         // where to save the chart, as a PPM image
  film: Index,           // the film's refractive index, such as 1.33 for soap or 1.47 for oil
  above: Index = 1,      // the index of the medium that you look from
  below: Index = 1,      // the index of the medium behind the film
  angle: Angle = 0,      // the viewing angle, in degrees from straight on
  from: Thickness = 0,   // the first thickness, in nanometres
  to: Thickness = 1180,  // the last thickness, in nanometres
  steps: Count = 60,     // how many thicknesses to show
  columns: Count = 10,   // how many swatches go in a row
  size: Count = 80,      // the side of a swatch, in pixels
  exposure: Exposure?,   // how many times brighter than life (automatic by default)
} where from <= to, "--to is less than --from"

Options is cli.Cli {
  out as "-o --out FILE",
  film as "--film INDEX",
  above as "--above INDEX",
  below as "--below INDEX",
  angle as "--angle DEGREES",
  from as "--from NM",
  to as "--to NM",
  size as "--size PIXELS",
  exposure as "--exposure FACTOR"
}

// Nothing is saved or printed until the command line has been found to make sense.
claim before io.save_with(_, _, _) { is_request_valid() }
claim before io.write_stdout(_) { is_request_valid() }
claim never uses files except [io.save_with]

spec fn is_request_valid() -> Bool {
  any cli.read<Options>(_, _, _, _, _) returned options {
    options.film >= 1 and options.above >= 1 and options.below >= 1 and options.from <= options.to
  }
}

fn run(options: Options) {
  film = Film {
    above: options.above,
    index: options.film,
    below: options.below,
    angle: options.angle,
  }

  sweep = Sweep { from: options.from, to: options.to, steps: options.steps }
  swatches = sweep.swatches(film, options.exposure else natural_exposure(film))
  io.save_with(options.out.path(), add => chart.write(swatches, options.columns, options.size, add))
  io.write_stdout(table_text(swatches))
}

fn main() -> u8 {
  options = cli.read<Options>("thinfilm") catch e { return cli.report(e) }
  run(options) catch e { return io.report(1, "thinfilm: {e}") }
  0
}
