// Gives each selected thickness its colour, from the thinnest to the thickest.
import ./coating { Coating, Light }
import ./colour { Colour }
import ./exposure { Exposure }
import ./quantities { Thickness }
import ./selection { Selection, ThicknessList, ThicknessRange }

pub data Swatch { thickness: Thickness, colour: Colour }

fn Swatch.of(thickness: Thickness, coating: Coating, light: Light, exposure: Exposure) -> Swatch {
  Swatch { thickness, colour: Colour.of(coating.spectrum(thickness, light), exposure) }
}

pub fn make_swatches(
  selection: Selection,
  coating: Coating,
  light: Light,
  exposure: Exposure,
) -> List<Swatch> {
  claim match selection {
    :range(range) => result == range_swatches(range, coating, light, exposure)
    :list(list) => result == list_swatches(list, coating, light, exposure)
  }

  // A stack's limit is tested at `thickest`, which is shown, and is as thick as any that's shown.
  claim result[result.size - 1].thickness == selection.thickest()
  claim every swatch in result { swatch.thickness <= selection.thickest() }

  match selection {
    :range(range) => range_swatches(range, coating, light, exposure)
    :list(list) => list_swatches(list, coating, light, exposure)
  }
}

fn range_swatches(
  range: ThicknessRange,
  coating: Coating,
  light: Light,
  exposure: Exposure,
) -> List<Swatch> {
  claim result.size == range.steps
  claim result[0].thickness == range.from
  claim if range.steps > 1 { result[range.steps - 1].thickness == range.to }
  claim every step in 1..range.steps { result[step - 1].thickness <= result[step].thickness }
  claim result[range.steps - 1].thickness == range.thickest()

  // No thickness is repeated, if the range has room for every step.
  claim if range.to.units - range.from.units >= range.steps - 1 {
    every step in 1..range.steps { result[step - 1].thickness < result[step].thickness }
  }

  // The steps are even: each is within half a thousandth of a nanometre of its exact place.
  claim every step, swatch in result {
    exact = step * (range.to.units - range.from.units)
    2 * ((swatch.thickness.units - range.from.units) * (range.steps - 1) - exact).abs()
      <= range.steps - 1
  }

  // Each swatch has the colour of its own thickness.
  claim every swatch in result {
    swatch.colour == Colour.of(coating.spectrum(swatch.thickness, light), exposure)
  }

  List.filled_by(range.steps, step => Swatch.of(range.thickness_at(step), coating, light, exposure))
}

// A chart always runs from the thinnest film to the thickest, so the list is sorted.
fn list_swatches(
  list: ThicknessList,
  coating: Coating,
  light: Light,
  exposure: Exposure,
) -> List<Swatch> {
  claim result.size == list.thicknesses.size
  claim every at in 1..result.size { result[at - 1].thickness <= result[at].thickness }

  // Each thickness is shown as many times as it's listed, so one that isn't listed isn't shown.
  claim every thickness: Thickness {
    result.count(swatch => swatch.thickness == thickness)
      == list.thicknesses.count(listed => listed == thickness)
  }

  // Each swatch has the colour of its own thickness.
  claim every swatch in result {
    swatch.colour == Colour.of(coating.spectrum(swatch.thickness, light), exposure)
  }

  list.thicknesses.sorted().map(thickness => Swatch.of(thickness, coating, light, exposure))
}

// A thickness has the same colour in any list as in any range.
pub proof fn lists_match_ranges(
  list: ThicknessList,
  range: ThicknessRange,
  coating: Coating,
  light: Light,
  exposure: Exposure,
) {
  claim every listed in list_swatches(list, coating, light, exposure) {
    every ranged in range_swatches(range, coating, light, exposure) {
      if listed.thickness == ranged.thickness { listed.colour == ranged.colour }
    }
  }
}
