// The optics of many clear layers, for one polarisation at one wavelength. Lengths are in
// nanometres.
import math { pi, tau }
import ./optics {
  Admittance, Crossing, Media, NormalSquared, Polarisation, Ratio, checked_ratio, reflected_share,
}
import ./quantities { Index, Length }
import ./sampling { Sample }
import ./spectrum { FineWavelength, Reflectance }

// A layer whose thickness is known.
pub data Sheet { index: Index, thickness: Length }

// What's worked out just once for a whole spectrum. The layers run from the viewer's side.
pub type Stack { above: Admittance, layers: List<TiltedSheet>, below: Admittance }

// A sheet as one polarisation meets it, at the viewing angle.
data TiltedSheet { normal_squared: NormalSquared, weight: F64, thickness: Length }
  where 1 <= weight <= 2e12

pub fn Stack.new(media: Media, sheets: [Sheet], polarisation: Polarisation) -> Stack {
  layers = sheets.map(sheet => TiltedSheet {
    normal_squared: media.normal_squared(sheet.index),
    weight: polarisation.weight(sheet.index),
    thickness: sheet.thickness,
  })

  Stack {
    above: media.admittance(media.above, polarisation),
    layers,
    below: media.admittance(media.below, polarisation),
  }
}

data Complex { re: F64, im: F64 = 0 }

Complex is vector

// The two fields along a face, which are the electric and the magnetic for the s polarisation, and
// the other way round for p. A good mirror's would overflow, so both are multiplied by `scale`.
// `half_turns` is the phase of `first`, with all its turns counted, to the nearest multiple of π.
data Wave { first: Complex, second: Complex, scale: Ratio = 1, half_turns: F64 = 0 }
  where first.is_within(2e6), second.is_within(2e6)

// This counts every bounce. It starts from the one wave that leaves through the medium below, and
// works back to the viewer through each layer's characteristic matrix.
pub fn Stack.sample(self, wavelength: FineWavelength) -> Sample {
  claim never panics except [checked_ratio]

  var wave = Wave { first: Complex { re: 1 }, second: Complex { re: @below } }
  for layer in reverse @layers { wave = wave.before(layer, wavelength) }

  // The incident wave is always within a quarter turn of `first`.
  incident = (wave.first * @above + wave.second) * sign_after(wave.half_turns)
  Sample {
    reflectance: wave.reflectance(@above, @below),
    phase: wave.half_turns * pi + incident.im.atan2(incident.re),
  }
}

// For the wave at the viewer's face.
fn Wave.reflectance(self, above: Admittance, below: Admittance) -> Reflectance {
  claim never panics

  reflected = (@first * above - @second).squared_size()
  transmitted = 4 * above * below * @scale * @scale
  prove 0 <= transmitted <= 1e14
  prove 0 <= reflected
  reflected_share(reflected, transmitted)
}

// The wave at a layer's near face, given this one at its far face.
fn Wave.before(self, layer: TiltedSheet, wavelength: FineWavelength) -> Wave {
  claim never panics except [checked_ratio]

  vacuum_phase = tau * layer.thickness / wavelength
  crossing = Crossing.from_phase(layer.normal_squared, vacuum_phase)
  first = mix(crossing, @first, @second, layer.weight)
  second = mix(crossing, @second, @first, layer.normal_squared / layer.weight)

  // The real part changes sign once in each whole half wave, and at most once in what's left.
  half_waves = (vacuum_phase * max(layer.normal_squared, 0).sqrt() / pi).floor()
  var half_turns = @half_turns + half_waves
  if first.re * sign_after(half_turns) < 0 { half_turns += 1 }

  Wave.shrunk(first, second, @scale * crossing.scale, half_turns)
}

// One row of the characteristic matrix. `factor` turns sin δ / (n cos θ) into sin δ over the
// layer's admittance for the first row, or times it for the second.
fn mix(crossing: Crossing, own: Complex, other: Complex, factor: F64) -> Complex {
  require own.is_within(2e6), other.is_within(2e6), -4e12 <= factor <= 4e12
  claim result.is_within(1e51)

  i_times_other = Complex { re: -other.im, im: other.re }
  own * crossing.cos + i_times_other * (crossing.sin_over_normal * factor)
}

fn Wave.shrunk(first: Complex, second: Complex, scale: Ratio, half_turns: F64) -> Wave {
  require first.is_within(1e51), second.is_within(1e51)
  claim never panics

  size = max(1, max(first.largest_part(), second.largest_part()))
  prove 1 <= size <= 1e51 and first.is_within(size) and second.is_within(size)
  Wave { first: first / size, second: second / size, scale: scale / size, half_turns }
}

fn sign_after(half_turns: F64) -> F64 {
  if (half_turns / 2).floor() * 2 == half_turns { 1 } else { -1 }
}

fn Complex.is_within(self, limit: F64) -> Bool { -limit <= @re <= limit and -limit <= @im <= limit }

fn Complex.squared_size(self) -> F64 { @re * @re + @im * @im }

fn Complex.largest_part(self) -> F64 { max(@re.abs(), @im.abs()) }
