// A slow, plain model of a coating's colour. It shares only the CIE's data with the code.
import math { pi, tau }
import ./cie
import ./coating { Coating, Light }
import ./film { Film }
import ./optics { Media }
import ./stack { Sheet }

data Complex { re: F64, im: F64 = 0 }

Complex is vector

fn Complex.times(self, other: Complex) -> Complex {
  Complex { re: @re * other.re - @im * other.im, im: @re * other.im + @im * other.re }
}

fn Complex.norm(self) -> F64 { @re * @re + @im * @im }

fn Complex.over(self, other: Complex) -> Complex {
  self * Complex { re: other.re, im: -other.im } / other.norm()
}

pub fn airy_reflectance(film: Film, thickness: F64, wavelength: F64) -> F64 {
  polarised_airy(film, thickness, wavelength).sum() / 2
}

// Fresnel's coefficients at each face, and Airy's sum, for the s and then the p polarisation.
fn polarised_airy(film: Film, thickness: F64, wavelength: F64) -> List<F64> {
  indexes: [F64; 3] = [film.media.above, film.index, film.media.below]
  cosines = indexes.map(index => {
    rest = 1 - (film.media.above * (film.media.angle * pi / 180).sin() / index).powi(2)
    if rest >= 0 { Complex { re: rest.sqrt() } } else { Complex { re: 0, im: (-rest).sqrt() } }
  })

  phase = cosines[1] * (2 * tau * film.index * thickness / wavelength)
  round_trip = Complex { re: phase.re.cos(), im: phase.re.sin() } * (-phase.im).exp()

  [false, true].map(is_p => {
    faces = [0, 1].map(i => {
      near = cosines[i] * indexes[if is_p { i + 1 } else { i }]
      far = cosines[i + 1] * indexes[if is_p { i } else { i + 1 }]
      (near - far) / (near + far)
    })

    echo = faces[1] * round_trip
    ((faces[0] + echo) / (Complex { re: 1 } + faces[0] * echo)).norm()
  })
}

// Each is worked out from its own amplitude, so nothing here makes them add up to 1.
pub data Fractions { reflected: F64, transmitted: F64 }

pub Fractions is vector

// Unpolarised light that meets the sheets, between the two media and at their angle.
pub fn stack_fractions(media: Media, sheets: [Sheet], wavelength: F64) -> Fractions {
  (rouard(media, sheets, wavelength, is_p: false) + rouard(media, sheets, wavelength, is_p: true))
    / 2
}

// Rouard's method: Airy's sum for the last layer stands in for the far face of the one before.
fn rouard(media: Media, sheets: [Sheet], wavelength: F64, is_p: Bool) -> Fractions {
  sine = media.above * (media.angle * pi / 180).sin()
  one = Complex { re: 1 }
  below = admittance(media.below, sine, is_p)
  var far = below, r = Complex { re: 0 }, t = one
  for at in reverse 0..=sheets.size {
    sheet = if at == 0 { Sheet { index: media.above, thickness: 0 } } else { sheets[at - 1] }
    near = admittance(sheet.index, sine, is_p)
    face = (near - far) / (near + far)
    phase = normal(sheet.index, sine) * (tau * sheet.thickness / wavelength)
    trip = Complex { re: phase.re.cos(), im: phase.re.sin() } * (-phase.im).exp()
    t = t * (one + face) / (one + face * r) * trip
    r = (face + r) / (one + face * r) * trip * trip
    far = near
  }

  Fractions { reflected: r.norm(), transmitted: t.norm() * below.re / far.re }
}

// n cos θ, where `sine` is the n sin θ that Snell's law keeps the same in every medium.
fn normal(index: F64, sine: F64) -> Complex {
  rest = index * index - sine * sine
  if rest >= 0 { Complex { re: rest.sqrt() } } else { Complex { re: 0, im: (-rest).sqrt() } }
}

fn admittance(index: F64, sine: F64, is_p: Bool) -> Complex {
  normal(index, sine) / if is_p { index * index } else { 1 }
}

// The most that the film reflects, found by trying thicknesses. Up to a quarter wave, it takes
// every reflectance that it ever does. Past its critical angle it has no fringes, and thickest is
// brightest.
pub fn most_reflected(film: Film) -> F64 {
  normal_squared =
    film.index.powi(2) - (film.media.above * (film.media.angle * pi / 180).sin()).powi(2)
  thickest = if normal_squared > 0 { 550 / 4.0 / normal_squared.sqrt() } else { 1e9 }
  tried = List.filled_by(4001, step => airy_reflectance(film, thickest * F64(step) / 4000, 550))
  tried.max() else panic("no samples")
}

// The red, green and blue levels, from 0 to 255. However thick the film is, this follows every
// fringe, with 100 samples for each nanometre.
pub fn true_levels(film: Film, thickness: F64, exposure: F64) -> List<F64> {
  levels(exposure, 100, wavelength => airy_reflectance(film, thickness, wavelength))
}

// The same for a coating. The samples are even, so sharp lines need many of them.
pub fn coating_levels(
  coating: Coating,
  thickness: F64,
  light: Light,
  samples: Int,
  exposure: F64 = 1,
) -> List<F64> {
  var sheets = List<Sheet>()
  for _ in 0..coating.repeat {
    sheets.push(Sheet { index: coating.film.index, thickness })
    for layer in coating.layers {
      length = match layer.depth {
        :fixed(nanometres) => F64(nanometres.units) / 1000
        :times_film(multiple) => thickness * F64(multiple.units) / 1000
      }

      sheets.push(Sheet { index: layer.index, thickness: length })
    }
  }

  levels(exposure, samples, wavelength => {
    fractions = stack_fractions(coating.film.media, sheets, wavelength)
    if light == :reflected { fractions.reflected } else { fractions.transmitted }
  })
}

fn levels(exposure: F64, samples: Int, fraction_at: fn(F64) -> F64) -> List<F64> {
  var x = 0.0, y = 0.0, z = 0.0, white = 0.0
  for wavelength in 380..780 {
    start = cie.daylight_stimulus(wavelength)
    end = cie.daylight_stimulus(wavelength + 1)
    for part in 0..samples {
      share = (F64(part) + 0.5) / F64(samples)
      light = start * (1 - share) + end * share
      fraction = fraction_at(F64(wavelength) + share)
      x += light.x * fraction
      y += light.y * fraction
      z += light.z * fraction
      white += light.y
    }
  }

  linear = [
    3.2406255 * x - 1.5372080 * y - 0.4986286 * z,
    -0.9689307 * x + 1.8757561 * y + 0.0415175 * z,
    0.0557101 * x - 0.2040211 * y + 1.0569959 * z,
  ]

  linear.map(channel => 255 * srgb_curve((channel / white * exposure).clamp(0, 1)))
}

// The linear light that a level stands for. One that's past either end counts as that end.
pub fn linear_light(level: F64) -> F64 {
  encoded = level.clamp(0, 255) / 255
  if encoded <= 0.04045 { encoded / 12.92 } else { ((encoded + 0.055) / 1.055).pow(2.4) }
}

fn srgb_curve(linear: F64) -> F64 {
  if linear <= 0.0031308 { 12.92 * linear } else { 1.055 * linear.pow(1 / 2.4) - 0.055 }
}
