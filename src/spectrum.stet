// How much light a surface reflects, or lets through, across the visible range. Wavelengths are in
// nanometres.

pub const shortest_wavelength = 380
pub const longest_wavelength = 780

pub type Wavelength = Int where shortest_wavelength <= it <= longest_wavelength

// Where a sample may be taken: between whole nanometres, and up to one past each end.
pub type FineWavelength = F64
  where F64(shortest_wavelength - 1) <= it <= F64(longest_wavelength + 1)

pub type Fraction = F64 where 0 <= it <= 1
pub type Reflectance = Fraction

// There's one sample for each nanometre, from the shortest wavelength up.
pub type Spectrum { samples: [Fraction; longest_wavelength - shortest_wavelength + 1] }

pub fn Spectrum.of(fraction: fn(Wavelength) -> Fraction) -> Spectrum {
  var spectrum = Spectrum { samples: [0; longest_wavelength - shortest_wavelength + 1] }
  for offset, edit sample in spectrum.samples { sample = fraction(shortest_wavelength + offset) }
  spectrum
}

pub fn Spectrum.at(self, wavelength: Wavelength) -> Fraction {
  @samples[wavelength - shortest_wavelength]
}

// The rest of the light.
pub fn Spectrum.complement(self) -> Spectrum {
  claim every wavelength: Wavelength { add_up_to_one(@at(wavelength), result.at(wavelength)) }

  var others = self
  for offset in 0..@samples.size { others.samples[offset] = rest(@samples[offset]) }

  others
}

fn rest(fraction: Fraction) -> Fraction {
  claim never panics
  claim add_up_to_one(fraction, result)

  1 - fraction
}

// To within rounding.
pub spec fn add_up_to_one(one: F64, other: F64) -> Bool { (one + other - 1).abs() <= 1e-15 }
