// The quick way to work out what one clear film reflects. Lengths are in nanometres.
import math { tau }
import ./optics {
  Crossing, Media, NormalSquared, Polarisation, checked_ratio, reflected_share, square, unpolarised,
}
import ./quantities { Index, Thickness, to_float }
import ./spectrum { FineWavelength, Reflectance, Spectrum, Wavelength }

pub data Film { index: Index, media: Media = Media {} }

// What the film's two faces do to one polarisation, whatever the thickness and the wavelength. The
// limits are only there to prove that the arithmetic never gives a NaN.
data Faces { contrast: F64, mismatch: F64, coupling: F64 }
  where -1e7 <= contrast <= 1e7, -1e25 <= mismatch <= 1e25, 0 <= coupling <= 2e13

// A film as the light meets it, at the viewing angle. It's worked out once for a whole spectrum.
data TiltedFilm { normal_squared: NormalSquared, s: Faces, p: Faces }

// As a film thickens, each polarisation's reflectance swings between two extremes. This is sin² δ,
// which is 0 for a film that's half a wave thick, and 1 for one that's a quarter.
type Swing = F64 where 0 <= it <= 1

// Past this path difference, a spectrum's fringes are too close together to give any colour. Well
// past it, they're closer than the samples, which would turn them into false colours.
const longest_coloured_path: F64 = 40_000

const most_samples = 64
type Samples = Int where 1 <= it <= most_samples

pub fn Film.spectrum(self, thickness: Thickness) -> Spectrum {
  // A Reflectance outside 0 to 1 would panic, so this says that there never is one.
  claim never panics except [checked_ratio]

  if @is_too_thick_for_colour(thickness) {
    average = @average_reflectance()
    return Spectrum.of(_ => average)
  }

  tilted = @tilted()
  samples = @samples_per_nanometre(thickness)
  Spectrum.of(wavelength => tilted.band_reflectance(thickness, wavelength, samples))
}

pub fn Film.is_too_thick_for_colour(self, thickness: Thickness) -> Bool {
  @media.normal_squared(@index) > 0 and @path_difference(thickness) > longest_coloured_path
}

// Light from the far face travels 2 d n cos θ further than light from the near one.
fn Film.path_difference(self, thickness: Thickness) -> F64 {
  require @media.normal_squared(@index) > 0

  2 * to_float(thickness) * @media.normal_squared(@index).sqrt()
}

// Most films need one sample. But one that reflects nearly everything, as at a grazing angle, has
// thin dark lines for fringes, and hitting some while missing others would give it a false tint.
// They're narrower the longer the path is, and the less light gets through.
fn Film.samples_per_nanometre(self, thickness: Thickness) -> Samples {
  // There are no fringes if no ray enters the film, or none leaves it.
  if @media.normal_squared(@index) <= 0 or @media.normal_squared(@media.below) <= 0 { return 1 }

  // The s polarisation has the narrowest lines. The two lengths were found by trial, to keep a
  // colour within one level of a finely sampled model's. A film that's almost a mirror can still be
  // about two levels out, which NOTES.md allows.
  path_per_sample =
    max(60_000 * (1 - @polarised_average(:s)), longest_coloured_path / F64(most_samples))
  (@path_difference(thickness) / path_per_sample).ceil().to_int_clamped(1, most_samples)
}

fn Film.average_reflectance(self) -> Reflectance {
  require @media.normal_squared(@index) > 0

  unpolarised(@polarised_average(:s), @polarised_average(:p))
}

// Over a whole fringe, the light that gets through is the geometric mean of its two extremes.
fn Film.polarised_average(self, polarisation: Polarisation) -> Reflectance {
  require @media.normal_squared(@index) > 0

  faces = @faces(polarisation)
  half_wave = faces.reflectance(crossing_at_swing(@media.normal_squared(@index), swing: 0))
  quarter_wave = faces.reflectance(crossing_at_swing(@media.normal_squared(@index), swing: 1))
  1 - ((1 - half_wave) * (1 - quarter_wave)).sqrt()
}

// The most that the film reflects, at any thickness and wavelength.
pub fn Film.peak_reflectance(self) -> Reflectance {
  claim never panics except [checked_ratio]

  // At or past its critical angle, a thick enough film reflects everything.
  if @media.normal_squared(@index) <= 0 { return 1 }

  // One polarisation may brighten as the other dims, so the peak can be anywhere in a fringe. But
  // each is concave in the swing, so their mean has one peak, and ever smaller steps climb to it.
  tilted = @tilted()
  var best: Swing = 0, step: Swing = 1
  for _ in 0..53 {  // That's as many bits as a float has.
    for swing in [(best - step).clamp(0, 1), (best + step).clamp(0, 1)] {
      if tilted.reflectance_at_swing(swing) > tilted.reflectance_at_swing(best) { best = swing }
    }

    step /= 2
  }

  tilted.reflectance_at_swing(best)
}

fn Film.tilted(self) -> TiltedFilm {
  TiltedFilm { normal_squared: @media.normal_squared(@index), s: @faces(:s), p: @faces(:p) }
}

fn Film.faces(self, polarisation: Polarisation) -> Faces {
  claim never panics except [checked_ratio]

  // In total internal reflection, nothing gets through.
  if @media.normal_squared(@media.below) <= 0 {
    return Faces { contrast: 0, mismatch: 0, coupling: 0 }
  }

  above = @media.admittance(@media.above, polarisation)
  below = @media.admittance(@media.below, polarisation)
  weight = polarisation.weight(@index)
  prove 0 <= above <= 2e6 and 0 <= below <= 2e6 and 1 <= weight <= 2e12
  Faces {
    contrast: above - below,
    mismatch: above * below * weight - @media.normal_squared(@index) / weight,
    coupling: 4 * above * below,
  }
}

// The mean reflectance over the nanometre that's centred on this wavelength.
fn TiltedFilm.band_reflectance(
  self,
  thickness: Thickness,
  wavelength: Wavelength,
  samples: Samples,
) -> Reflectance {
  // This is the usual case, and it's quicker without the loop.
  if samples == 1 {
    return @reflectance_at_wavelength(thickness, F64(wavelength))
  }

  var total = 0.0
  for sample in 0..samples {
    invariant 0 <= total <= F64(most_samples) and total <= F64(sample)

    offset = (F64(sample) + 0.5) / F64(samples) - 0.5
    reflectance = @reflectance_at_wavelength(thickness, F64(wavelength) + offset)
    proof sum_stays_within_count(total, reflectance, sample)
    total += reflectance
  }

  total / F64(samples)
}

// Rounding never takes a sum of reflectances above the number of them.
proof fn sum_stays_within_count(total: F64, next: Reflectance, count: Int) {
  require 0 <= count < most_samples, 0 <= total <= F64(most_samples), total <= F64(count)
  claim 0 <= total + next <= F64(count + 1) by { cases count }
}

// The fraction of unpolarised light that's reflected, counting every bounce inside the film.
// Unless this and `Crossing.from_phase` are inlined, a single film takes over twice as long.
inline fn TiltedFilm.reflectance_at_wavelength(
  self,
  thickness: Thickness,
  wavelength: FineWavelength,
) -> Reflectance {
  crossing = Crossing.from_phase(@normal_squared, tau * to_float(thickness) / wavelength)
  unpolarised(@s.reflectance(crossing), @p.reflectance(crossing))
}

// The same at a given point of a fringe, whatever thickness and wavelength lead to it.
fn TiltedFilm.reflectance_at_swing(self, swing: Swing) -> Reflectance {
  require @normal_squared > 0

  crossing = crossing_at_swing(@normal_squared, swing)
  unpolarised(@s.reflectance(crossing), @p.reflectance(crossing))
}

fn crossing_at_swing(normal_squared: NormalSquared, swing: Swing) -> Crossing {
  require normal_squared > 0

  Crossing { cos: (1 - swing).sqrt(), sin_over_normal: swing.sqrt() / normal_squared.sqrt() }
}

// This is |r|² from the characteristic matrix (Born and Wolf, Principles of Optics, section 1.6),
// arranged as a reflected and a transmitted part, neither of which can be negative.
fn Faces.reflectance(self, crossing: Crossing) -> Reflectance {
  claim never panics

  reflected = square(@contrast * crossing.cos) + square(@mismatch * crossing.sin_over_normal)
  transmitted = @coupling * square(crossing.scale)
  prove 0 <= transmitted <= 1e14
  prove 0 <= reflected
  reflected_share(reflected, transmitted)
}
