// The optics of one clear film between two clear media. Lengths are in nanometres.
import math { tau }
import ./quantities { Angle, Index, Thickness, to_float }
import ./spectrum { Reflectance, Spectrum, Wavelength }

// The two media that a coating lies between, and the angle that it's seen at from the one above.
pub data Media { above: Index = 1, below: Index = 1, angle: Angle = 0 }

pub data Film { index: Index, media: Media = Media {} }

pub type Polarisation = s | p

// A medium's n cos θ over its weight, or 0 if no ray enters it.
pub type Admittance = F64 where 0 <= it <= 2e6

// What the film's two faces do to one polarisation, whatever the thickness and the wavelength. The
// limits here and in Crossing are only there to prove that the arithmetic never gives a NaN.
data Faces { contrast: F64, mismatch: F64, coupling: F64 }
  where -1e7 <= contrast <= 1e7, -1e25 <= mismatch <= 1e25, 0 <= coupling <= 2e13

// What's worked out just once for a whole spectrum.
data Optics { normal_squared: NormalSquared, s: Faces, p: Faces }

// (n cos θ)² in a medium of index n. It's negative past the critical angle, where no ray enters.
pub type NormalSquared = F64 where -3e12 <= it <= 3e12, it == 0 or it.abs() >= 1e-36

// What one trip through the film does to a wave whose phase turns by δ on the way. These are the
// entries of the film's characteristic matrix, all multiplied by `scale` so that they stay finite.
pub data Crossing { cos: Ratio, sin_over_normal: F64, scale: Ratio = 1 }
  where -1e31 <= sin_over_normal <= 1e31

pub type Ratio = F64 where -1 <= it <= 1

// As a film thickens, each polarisation's reflectance swings between two extremes. This is sin² δ,
// which is 0 for a film that's half a wave thick, and 1 for one that's a quarter.
type Swing = F64 where 0 <= it <= 1

// In radians. It's never infinite or NaN, so it always has a sine.
type Phase = F64 where 0 <= it <= 1e38

// Past this path difference, a spectrum's fringes are too close together to give any colour. Well
// past it, they're closer than the samples, which would turn them into false colours.
const longest_coloured_path: F64 = 40_000

const most_samples = 64
type Samples = Int where 1 <= it <= most_samples

pub fn Film.spectrum(self, thickness: Thickness) -> Spectrum {
  // A Reflectance outside 0 to 1 would panic, so this says that there never is one.
  claim never panics except [checked_ratio]

  if @is_too_thick_for_colour(thickness) {
    average = @average_reflectance()
    return Spectrum.of(_ => average)
  }

  optics = @optics()
  samples = @samples_per_nanometre(thickness)
  Spectrum.of(wavelength => optics.band_reflectance(thickness, wavelength, samples))
}

pub fn Film.is_too_thick_for_colour(self, thickness: Thickness) -> Bool {
  @normal_squared() > 0 and @path_difference(thickness) > longest_coloured_path
}

fn Film.normal_squared(self) -> NormalSquared { @media.normal_squared(@index) }

// Light from the far face travels 2 d n cos θ further than light from the near one.
fn Film.path_difference(self, thickness: Thickness) -> F64 {
  require @normal_squared() > 0

  2 * to_float(thickness) * @normal_squared().sqrt()
}

// Most films need one sample. But one that reflects nearly everything, as at a grazing angle, has
// thin dark lines for fringes, and hitting some while missing others would give it a false tint.
// They're narrower the longer the path is, and the less light gets through.
fn Film.samples_per_nanometre(self, thickness: Thickness) -> Samples {
  // There are no fringes if no ray enters the film, or none leaves it.
  if @normal_squared() <= 0 or @media.normal_squared(@media.below) <= 0 { return 1 }

  // The s polarisation has the narrowest lines. The two lengths were found by trial, to keep a
  // colour within one level of a finely sampled model's. A film that's almost a mirror can still be
  // about two levels out, which NOTES.md allows.
  path_per_sample =
    max(60_000 * (1 - @polarised_average(:s)), longest_coloured_path / F64(most_samples))
  (@path_difference(thickness) / path_per_sample).ceil().to_int_clamped(1, most_samples)
}

// The mean reflectance over the nanometre that's centred on this wavelength.
fn Optics.band_reflectance(
  self,
  thickness: Thickness,
  wavelength: Wavelength,
  samples: Samples,
) -> Reflectance {
  // This is the usual case, and it's quicker without the loop.
  if samples == 1 { return @reflectance(thickness, F64(wavelength)) }

  var total = 0.0
  for sample in 0..samples {
    invariant 0 <= total <= F64(most_samples) and total <= F64(sample)

    offset = (F64(sample) + 0.5) / F64(samples) - 0.5
    reflectance = @reflectance(thickness, F64(wavelength) + offset)
    proof sum_stays_within_count(total, reflectance, sample)
    total += reflectance
  }

  total / F64(samples)
}

// Rounding never takes a sum of reflectances above the number of them.
proof fn sum_stays_within_count(total: F64, next: Reflectance, count: Int) {
  require 0 <= count < most_samples, 0 <= total <= F64(most_samples), total <= F64(count)
  claim 0 <= total + next <= F64(count + 1) by { cases count }
}

fn Film.average_reflectance(self) -> Reflectance {
  require @normal_squared() > 0

  unpolarised(@polarised_average(:s), @polarised_average(:p))
}

// Over a whole fringe, the light that gets through is the geometric mean of its two extremes.
fn Film.polarised_average(self, polarisation: Polarisation) -> Reflectance {
  require @normal_squared() > 0

  faces = @faces(polarisation)
  half_wave = faces.reflectance(Crossing.at(@normal_squared(), swing: 0))
  quarter_wave = faces.reflectance(Crossing.at(@normal_squared(), swing: 1))
  1 - ((1 - half_wave) * (1 - quarter_wave)).sqrt()
}

// The most that the film reflects, at any thickness and wavelength.
pub fn Film.peak_reflectance(self) -> Reflectance {
  claim never panics except [checked_ratio]

  // At or past its critical angle, a thick enough film reflects everything.
  if @normal_squared() <= 0 { return 1 }

  // One polarisation may brighten as the other dims, so the peak can be anywhere in a fringe. But
  // each is concave in the swing, so their mean has one peak, and ever smaller steps climb to it.
  optics = @optics()
  var best: Swing = 0, step: Swing = 1
  for _ in 0..53 {  // That's as many bits as a float has.
    for swing in [(best - step).clamp(0, 1), (best + step).clamp(0, 1)] {
      if optics.reflectance_at(swing) > optics.reflectance_at(best) { best = swing }
    }

    step /= 2
  }

  optics.reflectance_at(best)
}

fn Optics.reflectance_at(self, swing: Swing) -> Reflectance {
  require @normal_squared > 0

  crossing = Crossing.at(@normal_squared, swing)
  unpolarised(@s.reflectance(crossing), @p.reflectance(crossing))
}

fn Film.optics(self) -> Optics {
  Optics { normal_squared: @normal_squared(), s: @faces(:s), p: @faces(:p) }
}

// The fraction of unpolarised light that's reflected, counting every bounce inside the film.
// Unless this and `Crossing.of` are inlined, a single film takes over twice as long.
inline fn Optics.reflectance(self, thickness: Thickness, wavelength: F64) -> Reflectance {
  require 379 <= wavelength <= 781

  crossing = Crossing.of(@normal_squared, tau * to_float(thickness) / wavelength)
  unpolarised(@s.reflectance(crossing), @p.reflectance(crossing))
}

// Daylight has equal parts of the two polarisations.
pub fn unpolarised(s: Reflectance, p: Reflectance) -> Reflectance {
  claim never panics

  (s + p) / 2
}

// This is Snell's law. Written with a sine, it would lose its precision at grazing angles.
pub fn Media.normal_squared(self, index: Index) -> NormalSquared {
  claim if index == @above { result >= 0 }

  cos = checked_ratio(@angle.to_radians().cos())
  value = (index - @above) * (index + @above) + square(@above * cos)

  // The most grazing angle gives 8e-32, so this is just to show that the root is safe to divide by.
  if value.abs() < 1e-36 { 0 } else { value }
}

// `vacuum_phase` is how far the phase would turn in going straight through as much vacuum.
pub inline fn Crossing.of(normal_squared: NormalSquared, vacuum_phase: F64) -> Crossing {
  require 0 <= vacuum_phase <= 1e31
  claim never panics except [checked_ratio]

  if normal_squared == 0 { return Crossing { cos: 1, sin_over_normal: vacuum_phase } }

  normal = normal_squared.abs().sqrt()
  phase: Phase = vacuum_phase * normal
  if normal_squared > 0 {
    Crossing {
      cos: checked_ratio(phase.cos_full_range()),
      sin_over_normal: checked_ratio(phase.sin_full_range()) / normal,
    }
  } else {
    // Past the critical angle the wave dies away, but some of it tunnels through a thin film.
    Crossing {
      cos: 1,
      sin_over_normal: checked_ratio(phase.tanh()) / normal,
      scale: checked_ratio(1 / phase.cosh()),
    }
  }
}

fn Crossing.at(normal_squared: NormalSquared, swing: Swing) -> Crossing {
  require normal_squared > 0

  Crossing { cos: (1 - swing).sqrt(), sin_over_normal: swing.sqrt() / normal_squared.sqrt() }
}

fn Film.faces(self, polarisation: Polarisation) -> Faces {
  claim never panics except [checked_ratio]

  // In total internal reflection, nothing gets through.
  if @media.normal_squared(@media.below) <= 0 {
    return Faces { contrast: 0, mismatch: 0, coupling: 0 }
  }

  above = @media.admittance(@media.above, polarisation)
  below = @media.admittance(@media.below, polarisation)
  weight = polarisation.weight(@index)
  prove 0 <= above <= 2e6 and 0 <= below <= 2e6 and 1 <= weight <= 2e12
  Faces {
    contrast: above - below,
    mismatch: above * below * weight - @normal_squared() / weight,
    coupling: 4 * above * below,
  }
}

pub fn Media.admittance(self, index: Index, polarisation: Polarisation) -> Admittance {
  claim never panics except [checked_ratio]

  normal_squared = @normal_squared(index)
  if normal_squared <= 0 { 0 } else { normal_squared.sqrt() / polarisation.weight(index) }
}

// This is |r|² from the characteristic matrix (Born and Wolf, Principles of Optics, section 1.6),
// arranged as a reflected and a transmitted part, neither of which can be negative.
fn Faces.reflectance(self, crossing: Crossing) -> Reflectance {
  claim never panics

  reflected = square(@contrast * crossing.cos) + square(@mismatch * crossing.sin_over_normal)
  transmitted = @coupling * square(crossing.scale)
  prove 0 <= transmitted <= 1e14
  prove 0 <= reflected
  reflected_share(reflected, transmitted)
}

pub fn reflected_share(reflected: F64, transmitted: F64) -> Reflectance {
  proved require 0 <= reflected, 0 <= transmitted <= 1e14
  claim never panics

  // If too little gets through to measure, it's all reflected. That rules out 0 / 0 and ∞ / ∞.
  total = reflected + transmitted
  if total == reflected { 1 } else { reflected / total }
}

pub fn Polarisation.weight(self, index: Index) -> F64 {
  match self {
    :s => 1
    :p => square(index)
  }
}

// The prover can't follow sin, cos, tanh or cosh, so their ranges are checked as the program runs.
pub fn checked_ratio(value: F64) -> Ratio { Ratio.of(value) else panic("not from -1 to 1") }

fn square(x: F64) -> F64 { x * x }
