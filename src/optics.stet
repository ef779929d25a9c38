// The optics that a single film and a stack have in common. Lengths are in nanometres.
import ./quantities { Angle, Index }
import ./spectrum { Reflectance }

// The two media that a coating lies between, and the angle that it's seen at from the one above.
pub data Media { above: Index = 1, below: Index = 1, angle: Angle = 0 }

pub type Polarisation = s | p

// (n cos θ)² in a medium of index n. It's negative past the critical angle, where no ray enters.
pub type NormalSquared = F64 where -3e12 <= it <= 3e12, it == 0 or it.abs() >= 1e-36

// A medium's n cos θ over its weight, or 0 if no ray enters it.
pub type Admittance = F64 where 0 <= it <= 2e6

// What one trip through a layer does to a wave whose phase turns by δ on the way. These are the
// entries of the layer's characteristic matrix, all multiplied by `scale` so that they stay finite.
// The limit is only there to prove that the arithmetic never gives a NaN.
pub data Crossing { cos: Ratio, sin_over_normal: F64, scale: Ratio = 1 }
  where -1e31 <= sin_over_normal <= 1e31

pub type Ratio = F64 where -1 <= it <= 1

// In radians. It's never infinite or NaN, so it always has a sine.
type Phase = F64 where 0 <= it <= 1e38

// This is Snell's law. Written with a sine, it would lose its precision at grazing angles.
pub fn Media.normal_squared(self, index: Index) -> NormalSquared {
  claim if index == @above { result >= 0 }

  cos = checked_ratio(@angle.to_radians().cos())
  value = (index - @above) * (index + @above) + square(@above * cos)

  // The most grazing angle gives 8e-32, so this is just to show that the root is safe to divide by.
  if value.abs() < 1e-36 { 0 } else { value }
}

pub fn Media.admittance(self, index: Index, polarisation: Polarisation) -> Admittance {
  claim never panics except [checked_ratio]

  normal_squared = @normal_squared(index)
  if normal_squared <= 0 { 0 } else { normal_squared.sqrt() / polarisation.weight(index) }
}

pub fn Polarisation.weight(self, index: Index) -> F64 {
  match self {
    :s => 1
    :p => square(index)
  }
}

// `vacuum_phase` is how far the phase would turn in going straight through as much vacuum.
pub inline fn Crossing.from_phase(normal_squared: NormalSquared, vacuum_phase: F64) -> Crossing {
  require 0 <= vacuum_phase <= 1e31
  claim never panics except [checked_ratio]

  if normal_squared == 0 { return Crossing { cos: 1, sin_over_normal: vacuum_phase } }

  normal = normal_squared.abs().sqrt()
  phase: Phase = vacuum_phase * normal
  if normal_squared > 0 {
    Crossing {
      cos: checked_ratio(phase.cos_full_range()),
      sin_over_normal: checked_ratio(phase.sin_full_range()) / normal,
    }
  } else {
    // Past the critical angle the wave dies away, but some of it tunnels through a thin layer.
    Crossing {
      cos: 1,
      sin_over_normal: checked_ratio(phase.tanh()) / normal,
      scale: checked_ratio(1 / phase.cosh()),
    }
  }
}

pub fn reflected_share(reflected: F64, transmitted: F64) -> Reflectance {
  proved require 0 <= reflected, 0 <= transmitted <= 1e14
  claim never panics

  // If too little gets through to measure, it's all reflected. That rules out 0 / 0 and ∞ / ∞.
  total = reflected + transmitted
  if total == reflected { 1 } else { reflected / total }
}

// Daylight has equal parts of the two polarisations.
pub fn unpolarised(s: Reflectance, p: Reflectance) -> Reflectance {
  claim never panics

  (s + p) / 2
}

// The prover can't follow sin, cos, tanh or cosh, so their ranges are checked as the program runs.
pub fn checked_ratio(value: F64) -> Ratio { Ratio.of(value) else panic("not from -1 to 1") }

pub fn square(x: F64) -> F64 { x * x }
