// Chooses the thicknesses to show, and gives each its colour.
import ./coating { Coating, Light }
import ./colour { Colour }
import ./exposure { Exposure }
import ./quantities { Count, Nanometres, Thickness, parse_thickness }

// Evenly spaced thicknesses that include both ends. A single step has only the start.
pub data Sweep { from: Thickness, to: Thickness, steps: Count } where from <= to

// Thicknesses in the order that they're written on the command line, such as 0,100,300,1500.25.
pub data ThicknessList { thicknesses: List<Thickness> } where Count.of(thicknesses.size) is not none

pub ThicknessList is FromText {
  misfit = "must be like 0,100,1500.25, "
    + "with each thickness at least 0 and given to at most 3 decimal places"

  fn read(text: Str) -> ThicknessList? {
    var thicknesses = List<Thickness>()
    for item in text.split(',') { thicknesses.push(try parse_thickness(item)) }

    if Count.of(thicknesses.size) is none { return none }
    ThicknessList { thicknesses }
  }
}

pub ThicknessList is Shown {
  fn text(self) -> Text { @thicknesses.map(thickness => thickness.text()).join(",") }
}

// The thicknesses that a chart shows.
pub type Selection = range(Sweep) | list(ThicknessList)

pub data Swatch { thickness: Thickness, colour: Colour }

fn Swatch.of(thickness: Thickness, coating: Coating, light: Light, exposure: Exposure) -> Swatch {
  Swatch { thickness, colour: Colour.of(coating.spectrum(thickness, light), exposure) }
}

pub fn Selection.thickest(self) -> Thickness {
  claim never panics

  match self {
    :range(sweep) => sweep.thickest()
    :list(list) => list.thicknesses.max() else panic("a list is never empty")
  }
}

pub fn Selection.swatches(
  self,
  coating: Coating,
  light: Light,
  exposure: Exposure,
) -> List<Swatch> {
  claim match self {
    :range(sweep) => result == sweep.swatches(coating, light, exposure)
    :list(list) => result == list.swatches(coating, light, exposure)
  }

  // A stack's limit is tested at `thickest`, which is shown, and is as thick as any that's shown.
  claim result[result.size - 1].thickness == @thickest()
  claim every swatch in result { swatch.thickness <= @thickest() }

  match self {
    :range(sweep) => sweep.swatches(coating, light, exposure)
    :list(list) => list.swatches(coating, light, exposure)
  }
}

fn Sweep.thickest(self) -> Thickness {
  if @steps == 1 { @from } else { @to }
}

pub fn Sweep.swatches(self, coating: Coating, light: Light, exposure: Exposure) -> List<Swatch> {
  claim result.size == @steps
  claim result[0].thickness == @from
  claim if @steps > 1 { result[@steps - 1].thickness == @to }
  claim every step in 1..@steps { result[step - 1].thickness <= result[step].thickness }
  claim result[@steps - 1].thickness == @thickest()

  // No thickness is repeated, if the range has room for every step.
  claim if @to.units - @from.units >= @steps - 1 {
    every step in 1..@steps { result[step - 1].thickness < result[step].thickness }
  }

  // The steps are even: each is within half a thousandth of a nanometre of its exact place.
  claim every step, swatch in result {
    exact = step * (@to.units - @from.units)
    2 * ((swatch.thickness.units - @from.units) * (@steps - 1) - exact).abs() <= @steps - 1
  }

  // Each swatch has the colour of its own thickness.
  claim every swatch in result {
    swatch.colour == Colour.of(coating.spectrum(swatch.thickness, light), exposure)
  }

  List.filled_by(@steps, step => Swatch.of(@thickness_at(step), coating, light, exposure))
}

// Rounds to the nearest thousandth of a nanometre, so the table shows the very thickness that's
// used.
fn Sweep.thickness_at(self, step: Int) -> Thickness {
  require 0 <= step < @steps

  if @steps == 1 { return @from }
  intervals = @steps - 1
  offset = (i128(@to.units - @from.units) * step + intervals / 2) / intervals
  Nanometres.units(@from.units + Int(offset))
}

// A chart always runs from the thinnest film to the thickest, so the list is sorted.
pub fn ThicknessList.swatches(
  self,
  coating: Coating,
  light: Light,
  exposure: Exposure,
) -> List<Swatch> {
  claim result.size == @thicknesses.size
  claim every at in 1..result.size { result[at - 1].thickness <= result[at].thickness }

  // Each thickness is shown as many times as it's listed, so one that isn't listed isn't shown.
  claim every thickness: Thickness {
    result.count(swatch => swatch.thickness == thickness)
      == @thicknesses.count(listed => listed == thickness)
  }

  // Each swatch has the colour of its own thickness.
  claim every swatch in result {
    swatch.colour == Colour.of(coating.spectrum(swatch.thickness, light), exposure)
  }

  @thicknesses.sorted().map(thickness => Swatch.of(thickness, coating, light, exposure))
}

// A thickness has the same colour in any list as in any range.
pub proof fn lists_match_ranges(
  list: ThicknessList,
  sweep: Sweep,
  coating: Coating,
  light: Light,
  exposure: Exposure,
) {
  claim every listed in list.swatches(coating, light, exposure) {
    every ranged in sweep.swatches(coating, light, exposure) {
      if listed.thickness == ranged.thickness { listed.colour == ranged.colour }
    }
  }
}
