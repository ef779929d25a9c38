// The optics of many clear layers, for one polarisation at one wavelength. Lengths are in
// nanometres.
import math { tau }
import ./film {
  Admittance, Crossing, Film, Index, Length, NormalSquared, Polarisation, Ratio, reflected_share,
}
import ./spectrum { Reflectance }

// A layer whose thickness is known.
pub data Sheet { index: Index, thickness: Length }

// What's worked out just once for a whole spectrum. The layers run from the viewer's side.
pub type Stack { above: Admittance, layers: List<TiltedSheet>, below: Admittance }

// A sheet as one polarisation meets it, at the viewing angle.
data TiltedSheet { normal_squared: NormalSquared, weight: F64, thickness: Length }
  where 1 <= weight <= 2e12

// The sheets take the film's place between its two media.
pub fn Stack.new(film: Film, sheets: [Sheet], polarisation: Polarisation) -> Stack {
  layers = sheets.map(sheet => TiltedSheet {
    normal_squared: film.normal_squared(sheet.index),
    weight: polarisation.weight(sheet.index),
    thickness: sheet.thickness,
  })

  Stack {
    above: film.admittance(film.above, polarisation),
    layers,
    below: film.admittance(film.below, polarisation),
  }
}

data Complex { re: F64, im: F64 = 0 }

Complex is vector

// The two fields along a face, which are the electric and the magnetic for the s polarisation, and
// the other way round for p. A good mirror's would overflow, so both are multiplied by `scale`.
data Wave { first: Complex, second: Complex, scale: Ratio = 1 }

// This counts every bounce. It starts from the one wave that leaves through the medium below, and
// works back to the viewer through each layer's characteristic matrix.
pub fn Stack.reflectance(self, wavelength: F64) -> Reflectance {
  require 379 <= wavelength <= 781

  var wave = Wave { first: Complex { re: 1 }, second: Complex { re: @below } }
  for layer in reverse @layers { wave = wave.before(layer, wavelength) }

  reflected = wave.first * @above - wave.second
  reflected_share(reflected.squared_size(), 4 * @above * @below * wave.scale * wave.scale)
}

// The wave at a layer's near face, given this one at its far face.
fn Wave.before(self, layer: TiltedSheet, wavelength: F64) -> Wave {
  require 379 <= wavelength <= 781

  crossing = Crossing.of(layer.normal_squared, tau * layer.thickness / wavelength)
  sin_over_admittance = crossing.sin_over_normal * layer.weight
  sin_times_admittance = crossing.sin_over_normal * (layer.normal_squared / layer.weight)
  first = @first * crossing.cos + @second.times_i() * sin_over_admittance
  second = @second * crossing.cos + @first.times_i() * sin_times_admittance

  shrink = 1 / max(1, max(first.largest_part(), second.largest_part()))
  Wave { first: first * shrink, second: second * shrink, scale: @scale * crossing.scale * shrink }
}

fn Complex.times_i(self) -> Complex { Complex { re: -@im, im: @re } }

fn Complex.squared_size(self) -> F64 { @re * @re + @im * @im }

fn Complex.largest_part(self) -> F64 { max(@re.abs(), @im.abs()) }
