// Chooses the thicknesses that a chart shows: a range of them, or a list.
import ./quantities { Count, Nanometres, Thickness, parse_thickness }

pub type Selection = range(ThicknessRange) | list(ThicknessList)

// Evenly spaced thicknesses that include both ends. A single step has only the start.
pub data ThicknessRange { from: Thickness, to: Thickness, steps: Count } where from <= to

// Thicknesses in the order that they're written on the command line, such as 0,100,300,1500.25.
pub data ThicknessList { thicknesses: List<Thickness> } where Count.of(thicknesses.size) is not none

pub ThicknessList is FromText {
  misfit = "must be like 0,100,1500.25, "
    + "with each thickness at least 0 and given to at most 3 decimal places"

  fn read(text: Str) -> ThicknessList? {
    var thicknesses = List<Thickness>()
    for item in text.split(',') { thicknesses.push(try parse_thickness(item)) }

    if Count.of(thicknesses.size) is none { return none }
    ThicknessList { thicknesses }
  }
}

pub ThicknessList is Shown {
  fn text(self) -> Text { @thicknesses.map(thickness => thickness.text()).join(",") }
}

pub fn Selection.thickest(self) -> Thickness {
  claim never panics

  match self {
    :range(range) => range.thickest()
    :list(list) => list.thicknesses.max() else panic("a list is never empty")
  }
}

pub fn ThicknessRange.thickest(self) -> Thickness {
  if @steps == 1 { @from } else { @to }
}

// Rounds to the nearest thousandth of a nanometre, so the table shows the very thickness that's
// used.
pub fn ThicknessRange.thickness_at(self, step: Int) -> Thickness {
  require 0 <= step < @steps

  if @steps == 1 { return @from }
  intervals = @steps - 1
  offset = (i128(@to.units - @from.units) * step + intervals / 2) / intervals
  Nanometres.units(@from.units + Int(offset))
}
