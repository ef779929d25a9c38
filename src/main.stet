must only panic explicitly

import cli
import io
import ./chart
import ./coating { Coating, Light, Repeat, most_layers }
import ./colour { Exposure }
import ./film { Film }
import ./layers { Layer, LayerList }
import ./optics { Media }
import ./quantities { Angle, Index, Thickness }
import ./swatches { Count, Selection, Swatch, Sweep, ThicknessList, default_exposure, table_text }

const default_range = Sweep { from: 0, to: 1180, steps: 60 }

// An exposure multiplies the error along with the light. Transmitted light is worked out as what
// isn't reflected, so when it's very dim, the error can be most of it.
const most_transmitted_exposure: Exposure = 10_000

// Saves a chart of a thin film's colour in daylight at each thickness, and prints it as a table.
data Options {
  out: cli.File,  // where to save the chart, as a PPM image
  film: Index,  // the film's refractive index, such as 1.33 for soap or 1.47 for oil
  layers: LayerList?,  // layers behind it, such as 1.46:1.6x,2.1:120 (INDEX:NM, or x the film's)
  repeat: Repeat = 1,  // how many times to lay down the film and its layers
  above: Index = 1,  // the index of the medium that you look from
  below: Index = 1,  // the index of the medium behind the film
  angle: Angle = 0,  // the viewing angle, in degrees from straight on
  light: Light = :reflected,  // which light to show
  from: Thickness?,  // the first thickness, in nanometres (0.000 by default)
  to: Thickness?,  // the last thickness, in nanometres (1180.000 by default)
  steps: Count?,  // how many thicknesses to show (60 by default)
  // thicknesses in nanometres, such as 0,100,1500.25, in place of --from, --to and --steps
  at: ThicknessList?,
  columns: Count = 10,  // how many swatches go in a row
  size: Count = 80,     // the side of a swatch, in pixels
  // how many times brighter than life, at most 10,000 in transmitted light (1, or automatic for one
  // film's reflection)
  exposure: Exposure?,
}
  where at is none or (from is none and to is none and steps is none),
    "--at can't be used with --from, --to or --steps",
    (from else default_range.from) <= (to else default_range.to), "--to is less than --from",
    (1 + listed(layers).size) * repeat <= most_layers,
    "--layers and --repeat make more than 100 layers, counting the film",
    not Coating {
      film: Film { index: film, media: Media { above, below, angle } },
      layers: listed(layers),
      repeat,
    }.is_too_thick(selected(at, from, to, steps).thickest()),
    "index × thickness adds up to more than 20,000 nm over the stack's layers",
    light == :reflected or (exposure else 1) <= most_transmitted_exposure,
    "--exposure can't be above 10,000 in transmitted light"

Options is cli.Cli {
  out as "-o --out FILE",
  film as "--film INDEX",
  layers as "--layers LIST",
  above as "--above INDEX",
  below as "--below INDEX",
  angle as "--angle DEGREES",
  light as "--light",
  from as "--from NM",
  to as "--to NM",
  at as "--at LIST",
  size as "--size PIXELS",
  exposure as "--exposure FACTOR"
}

fn listed(list: LayerList?) -> List<Layer> {
  if list is some(given) { given.layers } else { [] }
}

// The range's defaults are filled in here and not in Options, which has to know what was given.
fn selected(at: ThicknessList?, from: Thickness?, to: Thickness?, steps: Count?) -> Selection {
  require (from else default_range.from) <= (to else default_range.to)

  if at is some(list) { return :list(list) }
  :range(Sweep {
    from: from else default_range.from,
    to: to else default_range.to,
    steps: steps else default_range.steps,
  })
}

// Nothing is saved or printed until the command line has been found to make sense.
claim before io.save_with(_, _, _) { is_request_valid() }
claim before io.write_stdout(_) { is_request_valid() }

// Wherever the exposure comes from, transmitted light is never brightened more than 10,000 times.
claim before Selection.swatches(_, _, light, exposure) { light == :reflected or exposure <= 10_000 }

// There's no other way to save or print, apart from --help.
claim never uses files except [io.save_with]
claim never uses Stdout except [io.write_stdout, cli.read, cli.report]

spec fn is_request_valid() -> Bool {
  any cli.read<Options>(_, _, _, _, _) returned options {
    options.film >= 1
      and options.above >= 1
      and options.below >= 1
      and (options.from else 0) <= (options.to else 1180)
      and (options.at is none
        or (options.from is none and options.to is none and options.steps is none))
      and every layer in listed(options.layers) { layer.index >= 1 }
      and (1 + listed(options.layers).size) * options.repeat <= 100
      and (options.light == :reflected or (options.exposure else 1) <= 10_000)
  }
}

// The swatches were made once, for the coating, light, thicknesses and exposure that were asked
// for.
spec fn are_requested(swatches: [Swatch], options: Options) -> Bool {
  any Selection.swatches(selection, coating, light, exposure) returned made {
    made == swatches
      and is_requested(selection, options)
      and coating.film.media.above == options.above
      and coating.film.index == options.film
      and coating.film.media.below == options.below
      and coating.film.media.angle == options.angle
      and coating.layers == listed(options.layers)
      and coating.repeat == options.repeat
      and light == options.light
      and exposure == (options.exposure else default_exposure(coating, light))
  }
}

spec fn is_requested(selection: Selection, options: Options) -> Bool {
  match selection {
    :list(list) => options.at == list
    :range(sweep) => options.at is none
      and sweep.from == (options.from else 0)
      and sweep.to == (options.to else 1180)
      and sweep.steps == (options.steps else 60)
  }
}

fn run(options: Options) {
  // The image and the table show the same swatches.
  claim Selection.swatches.calls.size == 1
  claim before chart.write(swatches, columns, size, _) {
    are_requested(swatches, options) and columns == options.columns and size == options.size
  }

  claim if succeeds {
    any table_text(swatches) returned text {
      are_requested(swatches, options) and io.printed() == text
    }
  }

  // The table is only printed once the whole image has been saved where it was asked for.
  claim before io.save_with(path, _, _) { path == options.out.path() }
  claim before io.write_stdout(_) {
    chart.write.calls.size == 1 and chart.write returned _ and io.save_with returned _
  }

  // It succeeds if both have been written, and only then.
  claim succeeds == (io.save_with returned _ and io.write_stdout returned _)

  film = Film {
    index: options.film,
    media: Media { above: options.above, below: options.below, angle: options.angle },
  }

  coating = Coating { film, layers: listed(options.layers), repeat: options.repeat }
  selection = selected(options.at, options.from, options.to, options.steps)
  exposure = options.exposure else default_exposure(coating, options.light)
  swatches = selection.swatches(coating, options.light, exposure)
  io.save_with(options.out.path(), add => chart.write(swatches, options.columns, options.size, add))
  io.write_stdout(table_text(swatches))
}

fn main() -> u8 {
  // The command line is always read, and there's no second image or table.
  claim cli.read<Options>(_, _, _, _, _) called
  claim io.save_with.calls.size <= 1 and io.write_stdout.calls.size <= 1

  // A request that's accepted is carried out as it was read, and only succeeds if all of it does.
  claim before run(options) {
    any cli.read<Options>(_, _, _, _, _) returned asked { identical(asked, options) }
  }

  claim if cli.read<Options>(_, _, _, _, _) returned _ {
    run.calls.size == 1 and result == if run returned _ { 0 } else { 1 }
  }

  options = cli.read<Options>("thinfilm") catch e { return cli.report(e) }
  run(options) catch e { return io.report(1, "thinfilm: {e}") }
  0
}
