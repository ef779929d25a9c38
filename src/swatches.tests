const soap = Film { above: 1, index: 1.33, below: 1, angle: 0 }

fn thicknesses(sweep: Sweep) -> List<Thickness> {
  sweep.swatches(soap).map(swatch => swatch.thickness)
}

test "steps are evenly spaced, and include both ends" {
  expect thicknesses(Sweep { from: 100, to: 400, steps: 4 }) == [100, 200, 300, 400]
  expect thicknesses(Sweep { from: 0, to: 1, steps: 4 }) == [0, 0.333, 0.667, 1]
}

test "a single step is the start" {
  expect thicknesses(Sweep { from: 100, to: 400, steps: 1 }) == [100]
}

test "a range with no length still has every step" {
  expect thicknesses(Sweep { from: 5, to: 5, steps: 3 }) == [5, 5, 5]
}

test "the longest range with the most steps doesn't overflow" {
  sweep = Sweep { from: 0, to: Nanometres.units(Int.max_value()), steps: 1_000_000_000 }
  expect sweep.thickness_at(999_999_999) == sweep.to
}
