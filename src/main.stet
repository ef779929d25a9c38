must only panic explicitly

import cli
import io
import ./chart
import ./coating { Coating, Light, Repeat, most_layers }
import ./colour_table { table_text }
import ./exposure { Exposure, default_exposure, is_exposure_allowed }
import ./film { Film }
import ./layers { Layer, LayerList }
import ./optics { Media }
import ./quantities { Angle, Count, Index, Thickness }
import ./selection { Selection, ThicknessList, ThicknessRange }
import ./swatches { Swatch, make_swatches }

const default_range = ThicknessRange { from: 0, to: 1180, steps: 60 }

// Saves a chart of a thin film's colour in daylight at each thickness, and prints it as a table.
data Options {
  out: cli.File,  // where to save the chart, as a PPM image
  film: Index,  // the film's refractive index, such as 1.33 for soap or 1.47 for oil
  layers: LayerList?,  // layers behind it, such as 1.46:1.6x,2.1:120 (INDEX:NM, or x the film's)
  repeat: Repeat = 1,  // how many times to lay down the film and its layers
  above: Index = 1,  // the index of the medium that you look from
  below: Index = 1,  // the index of the medium behind the film
  angle: Angle = 0,  // the viewing angle, in degrees from straight on
  light: Light = :reflected,  // which light to show
  from: Thickness?,  // the first thickness, in nanometres (0.000 by default)
  to: Thickness?,  // the last thickness, in nanometres (1180.000 by default)
  steps: Count?,  // how many thicknesses to show (60 by default)
  // thicknesses in nanometres, such as 0,100,1500.25, in place of --from, --to and --steps
  at: ThicknessList?,
  columns: Count = 10,  // how many swatches go in a row
  size: Count = 80,     // the side of a swatch, in pixels
  // how many times brighter than life, at most 10,000 in transmitted light (1, or automatic for one
  // film's reflection)
  exposure: Exposure?,
}

Options is cli.Cli {
  out as "-o --out FILE",
  film as "--film INDEX",
  layers as "--layers LIST",
  above as "--above INDEX",
  below as "--below INDEX",
  angle as "--angle DEGREES",
  light as "--light",
  from as "--from NM",
  to as "--to NM",
  at as "--at LIST",
  size as "--size PIXELS",
  exposure as "--exposure FACTOR"
}

// What to draw and where, with the defaults filled in.
data Request {
  out: cli.File,
  coating: Coating,
  selection: Selection,
  light: Light,
  exposure: Exposure,
  columns: Count,
  size: Count,
}

// Each option has been checked by itself. This refuses those that don't make sense together.
fn Options.request(self) -> Request {
  claim if succeeds { are_valid(self) and is_requested(result, self) }
  claim if succeeds { not result.coating.is_too_thick(result.selection.thickest()) }

  selection = @selection()
  coating = @coating()
  if coating.layer_count() > most_layers {
    fail refusal("--layers and --repeat make more than 100 layers, counting the film")
  }

  if coating.is_too_thick(selection.thickest()) {
    fail refusal("index × thickness adds up to more than 20,000 nm over the stack's layers")
  }

  exposure = @exposure else default_exposure(coating, @light)
  if not is_exposure_allowed(exposure, @light) {
    fail refusal("--exposure can't be above 10,000 in transmitted light")
  }

  Request { out: @out, coating, selection, light: @light, exposure, columns: @columns, size: @size }
}

// The range's defaults are filled in here and not in Options, which has to know what was given.
fn Options.selection(self) -> Selection {
  if @at is some(list) {
    if @from is none and @to is none and @steps is none { return :list(list) }
    fail refusal("--at can't be used with --from, --to or --steps")
  }

  from = @from else default_range.from
  to = @to else default_range.to
  if to < from { fail refusal("--to is less than --from") }
  :range(ThicknessRange { from, to, steps: @steps else default_range.steps })
}

fn Options.coating(self) -> Coating {
  Coating {
    film: Film { index: @film, media: Media { above: @above, below: @below, angle: @angle } },
    layers: if @layers is some(list) { list.layers } else { [] },
    repeat: @repeat,
  }
}

fn refusal(message: LogLine) -> cli.Error { cli.invalid("thinfilm", message) }

// Nothing is saved or printed until the command line has been found to make sense.
claim before io.save_with(_, _, _) { is_request_valid() }
claim before io.write_stdout(_) { is_request_valid() }

// Wherever the exposure comes from, transmitted light is never brightened more than 10,000 times.
claim before make_swatches(_, _, light, exposure) { light == :reflected or exposure <= 10_000 }

// The stack that's drawn, at the thicknesses that are drawn, is within the limit.
claim before make_swatches(selection, coating, _, _) {
  not coating.is_too_thick(selection.thickest())
}

// There's no other way to save or print, apart from --help.
claim never uses files except [io.save_with]
claim never uses Stdout except [io.write_stdout, cli.read, cli.report]

spec fn is_request_valid() -> Bool {
  any cli.read<Options>(_, _, _, _, _) returned options { are_valid(options) }
}

spec fn are_valid(options: Options) -> Bool {
  options.film >= 1
    and options.above >= 1
    and options.below >= 1
    and (options.from else 0) <= (options.to else 1180)
    and (options.at is none
      or (options.from is none and options.to is none and options.steps is none))
    and every layer in given_layers(options) { layer.index >= 1 }
    and (1 + given_layers(options).size) * options.repeat <= 100
    and (options.light == :reflected or (options.exposure else 1) <= 10_000)
}

spec fn given_layers(options: Options) -> List<Layer> {
  if options.layers is some(list) { list.layers } else { [] }
}

// Every part of the request is what the options asked for.
spec fn is_requested(request: Request, options: Options) -> Bool {
  coating = request.coating
  request.out.path() == options.out.path()
    and coating.film.index == options.film
    and coating.film.media.above == options.above
    and coating.film.media.below == options.below
    and coating.film.media.angle == options.angle
    and coating.layers == given_layers(options)
    and coating.repeat == options.repeat
    and is_selected(request.selection, options)
    and request.light == options.light
    and request.exposure == (options.exposure else default_exposure(coating, options.light))
    and request.columns == options.columns
    and request.size == options.size
}

spec fn is_selected(selection: Selection, options: Options) -> Bool {
  match selection {
    :list(list) => options.at == list
    :range(range) => options.at is none
      and range.from == (options.from else 0)
      and range.to == (options.to else 1180)
      and range.steps == (options.steps else 60)
  }
}

// The swatches were made for the request's thicknesses, coating, light and exposure.
spec fn are_made_for(swatches: [Swatch], request: Request) -> Bool {
  any make_swatches(selection, coating, light, exposure) returned made {
    made == swatches
      and selection == request.selection
      and coating == request.coating
      and light == request.light
      and exposure == request.exposure
  }
}

fn run(request: Request) {
  // The image and the table show the same swatches.
  claim make_swatches.calls.size == 1
  claim before chart.write(swatches, columns, size, _) {
    are_made_for(swatches, request) and columns == request.columns and size == request.size
  }

  claim if succeeds {
    any table_text(swatches) returned text {
      are_made_for(swatches, request) and io.printed() == text
    }
  }

  // The table is only printed once the whole image has been saved where it was asked for.
  claim before io.save_with(path, _, _) { path == request.out.path() }
  claim before io.write_stdout(_) {
    chart.write.calls.size == 1 and chart.write returned _ and io.save_with returned _
  }

  // It succeeds if both have been written, and only then.
  claim succeeds == (io.save_with returned _ and io.write_stdout returned _)

  swatches = make_swatches(request.selection, request.coating, request.light, request.exposure)
  io.save_with(request.out.path(), add => chart.write(swatches, request.columns, request.size, add))
  io.write_stdout(table_text(swatches))
}

fn main() -> u8 {
  // The command line is always read, and there's no second image or table.
  claim cli.read<Options>(_, _, _, _, _) called
  claim io.save_with.calls.size <= 1 and io.write_stdout.calls.size <= 1

  // A request that's accepted is carried out as it was read, and only succeeds if all of it does.
  claim before run(request) {
    any cli.read<Options>(_, _, _, _, _) returned options { is_requested(request, options) }
  }

  claim after cli.read<Options>(_, _, _, _, _) returned _ { Options.request called }
  claim if Options.request returned _ {
    run.calls.size == 1 and result == if run returned _ { 0 } else { 1 }
  }

  request = cli.read<Options>("thinfilm").request() catch e { return cli.report(e) }
  run(request) catch e { return io.report(1, "thinfilm: {e}") }
  0
}
