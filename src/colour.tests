import ./spectrum { Reflectance, Wavelength }

fn flat(level: Reflectance, exposure: Exposure = 1) -> Colour {
  Colour.of(Spectrum.of(_ => level), exposure)
}

fn band(from: Int, to: Int) -> Colour {
  Colour.of(Spectrum.of(wavelength => if from <= wavelength <= to { 1 } else { 0 }), 1)
}

expect Colour { red: 1, green: 171, blue: 255 }.code() == "#01abff"

test "a flat spectrum is the grey that sRGB gives it" {
  expect flat(0).code() == "#000000"
  expect flat(0.002).code() == "#070707"
  expect flat(0.18).code() == "#767676"
  expect flat(1).code() == "#ffffff"
}

test "exposure multiplies the light, however large it is" {
  expect flat(0.045, exposure: 4).code() == "#767676"
  expect flat(1, exposure: F64.max_value()).code() == "#ffffff"
  expect flat(0, exposure: F64.max_value()).code() == "#000000"
}

test "any band of light, at any exposure, has a colour" (
  from: Wavelength,
  to: Wavelength,
  level: Reflectance,
  exposure: Exposure,
) {
  spectrum = Spectrum.of(wavelength => if from <= wavelength <= to { level } else { 0 })
  colour = Colour.of(spectrum, exposure)
  if from > to or level == 0 { expect colour.code() == "#000000" }
}

test "sRGB's primaries each light one channel" {
  red = linear_rgb(Xyz { x: 0.4124, y: 0.2126, z: 0.0193 })
  green = linear_rgb(Xyz { x: 0.3576, y: 0.7152, z: 0.1192 })
  blue = linear_rgb(Xyz { x: 0.1805, y: 0.0722, z: 0.9505 })
  for error in [red - rgb(1, 0, 0), green - rgb(0, 1, 0), blue - rgb(0, 0, 1)] {
    expect [error.r, error.g, error.b].all(channel => channel.abs() < 2e-4)
  }
}

test "colours too pure or too bright for a screen are clamped, and don't wrap" {
  expect band(620, 780).code() == "#b30000"
  expect band(510, 540).code() == "#00ac00"
  expect band(440, 470).code() == "#2a00ca"
  expect band(520, 780).code() == "#ffe700"
}
