// The optics of one clear film between two clear media. Lengths are in nanometres.
import math { tau }
import ./spectrum { Reflectance, Spectrum, Wavelength }

// No material comes near the upper limit, which only keeps the arithmetic from overflowing.
pub type Index = F64 where it >= 1, "is below 1", it <= 1e6, "is above 1,000,000"

// Degrees from straight on, measured in the medium that the viewer is in.
pub type Angle = F64 where 0 <= it < 90, "has to be at least 0 and less than 90"

pub type Nanometres = Decimal(3)
pub type Thickness = Nanometres where it >= 0, "can't be negative"

// The light and the viewer are both in the medium above.
pub data Film { above: Index, index: Index, below: Index, angle: Angle }

type Polarisation = s | p

// What one trip through the film does to a wave whose phase turns by δ on the way. These are the
// entries of the film's characteristic matrix, all multiplied by `scale` so that they stay finite.
data Crossing { cos: F64, sin_over_normal: F64, scale: F64 = 1 }

// Past this path difference, a spectrum's fringes are too close together to give any colour. Well
// past it, they're closer than the samples, which would turn them into false colours.
const longest_coloured_path: F64 = 40_000

const most_samples = 64
type Samples = Int where 1 <= it <= most_samples

pub fn Film.spectrum(self, thickness: Thickness) -> Spectrum {
  if @is_too_thick_for_colour(thickness) {
    average = @average_reflectance()
    return Spectrum.of(_ => average)
  }

  samples = @samples_per_nanometre(thickness)
  Spectrum.of(wavelength => @band_reflectance(thickness, wavelength, samples))
}

fn Film.is_too_thick_for_colour(self, thickness: Thickness) -> Bool {
  @normal_squared(@index) > 0 and @path_difference(thickness) > longest_coloured_path
}

// Light from the far face travels 2 d n cos θ further than light from the near one.
fn Film.path_difference(self, thickness: Thickness) -> F64 {
  require @normal_squared(@index) > 0

  2 * to_float(thickness) * @normal_squared(@index).sqrt()
}

// Most films need one sample. But one that reflects nearly everything, as at a grazing angle, has
// thin dark lines for fringes, and hitting some while missing others would give it a false tint.
// They're narrower the longer the path is, and the less light gets through.
fn Film.samples_per_nanometre(self, thickness: Thickness) -> Samples {
  if @normal_squared(@index) <= 0 or @normal_squared(@below) <= 0 { return 1 }  // No fringes.

  // The s polarisation has the narrowest lines. The two lengths were found by trial, to keep a
  // colour within one level of a finely sampled model's.
  path_per_sample =
    max(60_000 * (1 - @polarised_average(:s)), longest_coloured_path / F64(most_samples))
  (@path_difference(thickness) / path_per_sample).ceil().to_int_clamped(1, most_samples)
}

// The mean reflectance over the nanometre that's centred on this wavelength.
fn Film.band_reflectance(
  self,
  thickness: Thickness,
  wavelength: Wavelength,
  samples: Samples,
) -> Reflectance {
  var total = 0.0
  for sample in 0..samples {
    offset = (F64(sample) + 0.5) / F64(samples) - 0.5
    total += @reflectance(thickness, F64(wavelength) + offset)
  }

  total / F64(samples)
}

fn Film.average_reflectance(self) -> Reflectance {
  require @normal_squared(@index) > 0

  unpolarised(polarisation => @polarised_average(polarisation))
}

// Over a whole fringe, the light that gets through is the geometric mean of its two extremes.
fn Film.polarised_average(self, polarisation: Polarisation) -> Reflectance {
  require @normal_squared(@index) > 0

  (half_wave, quarter_wave) = @extremes(polarisation)
  1 - ((1 - half_wave) * (1 - quarter_wave)).sqrt()
}

// A ceiling on the reflectance, for every thickness and wavelength.
pub fn Film.peak_reflectance(self) -> Reflectance {
  // At or past its critical angle, a thick enough film reflects everything.
  if @normal_squared(@index) <= 0 { return 1 }

  unpolarised(polarisation => {
    (half_wave, quarter_wave) = @extremes(polarisation)
    max(half_wave, quarter_wave)
  })
}

// As the film thickens, its reflectance swings between these two: that of a film which is half a
// wave thick, and that of one which is a quarter.
fn Film.extremes(self, polarisation: Polarisation) -> (Reflectance, Reflectance) {
  require @normal_squared(@index) > 0

  half_wave = Crossing { cos: -1, sin_over_normal: 0 }
  quarter_wave = Crossing { cos: 0, sin_over_normal: 1 / @normal_squared(@index).sqrt() }
  (
    @polarised_reflectance(polarisation, half_wave),
    @polarised_reflectance(polarisation, quarter_wave),
  )
}

// The fraction of unpolarised light that's reflected, counting every bounce inside the film.
fn Film.reflectance(self, thickness: Thickness, wavelength: F64) -> Reflectance {
  crossing = @crossing(tau * to_float(thickness) / wavelength)
  unpolarised(polarisation => @polarised_reflectance(polarisation, crossing))
}

fn to_float(length: Nanometres) -> F64 { F64(length.units) / 1000 }

// Daylight has equal parts of the two polarisations.
fn unpolarised(reflectance: fn(Polarisation) -> Reflectance) -> Reflectance {
  (reflectance(:s) + reflectance(:p)) / 2
}

// (n cos θ)² in a medium of index n, by Snell's law. It's negative past the critical angle, where
// no ray enters that medium. Written with a sine, it would lose its precision at grazing angles.
fn Film.normal_squared(self, index: Index) -> F64 {
  (index - @above) * (index + @above) + square(@above * @angle.to_radians().cos())
}

// `vacuum_phase` is how far the phase would turn in going straight through as much vacuum.
fn Film.crossing(self, vacuum_phase: F64) -> Crossing {
  normal_squared = @normal_squared(@index)
  if normal_squared == 0 { return Crossing { cos: 1, sin_over_normal: vacuum_phase } }

  normal = normal_squared.abs().sqrt()
  phase = vacuum_phase * normal
  if normal_squared > 0 {
    Crossing { cos: phase.cos_full_range(), sin_over_normal: phase.sin_full_range() / normal }
  } else {
    // Past the critical angle the wave dies away, but some of it tunnels through a thin film.
    Crossing { cos: 1, sin_over_normal: phase.tanh() / normal, scale: 1 / phase.cosh() }
  }
}

// This is |r|² from the characteristic matrix (Born and Wolf, Principles of Optics, section 1.6),
// arranged as a reflected and a transmitted part, neither of which can be negative.
fn Film.polarised_reflectance(self, polarisation: Polarisation, crossing: Crossing) -> Reflectance {
  below_squared = @normal_squared(@below)
  if below_squared <= 0 { return 1 }  // Total internal reflection.

  // Each medium's admittance is n cos θ over its weight.
  above = @normal_squared(@above).sqrt() / polarisation.weight(@above)
  below = below_squared.sqrt() / polarisation.weight(@below)
  weight = polarisation.weight(@index)
  mismatch = above * below * weight - @normal_squared(@index) / weight

  reflected = square((above - below) * crossing.cos) + square(mismatch * crossing.sin_over_normal)
  transmitted = 4 * above * below * square(crossing.scale)
  reflected / (reflected + transmitted)
}

fn Polarisation.weight(self, index: Index) -> F64 {
  match self {
    :s => 1
    :p => square(index)
  }
}

fn square(x: F64) -> F64 { x * x }
