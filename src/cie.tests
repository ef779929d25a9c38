// These check the table against figures that the CIE publishes apart from it, to catch a typo.

test "the rows cover the visible range evenly" {
  expect rows.size == 81
  for position in 0..rows.size { expect row(position).0 == 380 + 5 * position }
}

test "each colour-matching curve has its published area" {
  expect rows.sum(entry => entry.1).is_near(21.371524, 1e-7)
  expect rows.sum(entry => entry.2).is_near(21.371327, 1e-7)
  expect rows.sum(entry => entry.3).is_near(21.371540, 1e-7)
}

test "daylight has the chromaticity of D65" {
  var white = Xyz { x: 0, y: 0, z: 0 }
  for wavelength in 380..=780 by 5 { white += daylight_stimulus(wavelength) }
  total = white.x + white.y + white.z
  expect (white.x / total).is_near(0.31272, 5e-6)
  expect (white.y / total).is_near(0.32903, 5e-6)
}

// Illuminant A is defined by Planck's law, so this doesn't rest on another table.
test "a tungsten lamp has the chromaticity of illuminant A" {
  var white = Xyz { x: 0, y: 0, z: 0 }
  for position in 0..rows.size {
    (wavelength, colour_match, _) = row(position)
    length = F64(wavelength)
    white += colour_match / (length.powi(5) * ((1.435e7 / (2848 * length)).exp() - 1))
  }

  total = white.x + white.y + white.z
  expect (white.x / total).is_near(0.44758, 1e-5)
  expect (white.y / total).is_near(0.40745, 1e-5)
}

test "a wavelength between two rows takes more from the nearer one" {
  expect daylight_stimulus(556).y.is_near(0.999 * 101.6184, 1e-9)
}
