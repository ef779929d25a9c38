import math { pi }

// A mirror with Lorentzian lines. Each lets through as much light as π × half_width nanometres.
fn with_lines(centres: [F64], half_width: F64) -> Spectrum {
  spectrum(wavelength => {
    offsets = centres.map(centre => (wavelength - centre) / half_width)
    Sample {
      reflectance: (1 - offsets.sum(offset => 1 / (1 + offset * offset))).clamp(0, 1),
      phase: offsets.sum(offset => -offset.atan()),
    }
  })
}

fn light_through(mirror: Spectrum) -> F64 {
  var total = 0.0
  for wavelength in 380..=780 { total += 1 - mirror.at(wavelength) }
  total
}

test "a slope keeps its value at each whole nanometre" {
  slope = spectrum(wavelength => Sample { reflectance: wavelength / 1000, phase: wavelength * 3 })
  for wavelength in 380..=780 {
    expect slope.at(wavelength).is_near(F64(wavelength) / 1000, 1e-12)
  }
}

test "a line has all its light, however narrow it is and wherever it falls" {
  half_width = each(0.1, 1e-2, 1e-3, 1e-5)
  line = with_lines([each(550.0, 550.5, 550.137, 550.999)], half_width)
  expect (light_through(line) / (pi * half_width)).is_near(1, 1e-3)
}

test "lines are found even if they all fall between the first samples" {
  lines = with_lines([550.125, 550.375, 550.625, 550.875], 1e-5)
  expect (light_through(lines) / (4 * pi * 1e-5)).is_near(1, 1e-3)
}

test "a line's light is shared between the nanometres on either side" {
  line = with_lines([550.25], 1e-4)
  expect ((1 - line.at(550)) / (1 - line.at(551))).is_near(3, 0.01)
}
