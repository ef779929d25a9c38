// How much light a surface reflects, or lets through, across the visible range. Wavelengths are in
// nanometres.

pub const shortest_wavelength = 380
pub const longest_wavelength = 780

pub type Wavelength = Int where shortest_wavelength <= it <= longest_wavelength
pub type Fraction = F64 where 0 <= it <= 1
pub type Reflectance = Fraction

// There's one sample for each nanometre, from the shortest wavelength up.
pub type Spectrum { samples: [Fraction; longest_wavelength - shortest_wavelength + 1] }

pub fn Spectrum.of(fraction: fn(Wavelength) -> Fraction) -> Spectrum {
  var spectrum = Spectrum { samples: [0; longest_wavelength - shortest_wavelength + 1] }
  for offset, edit sample in spectrum.samples { sample = fraction(shortest_wavelength + offset) }
  spectrum
}

pub fn Spectrum.at(self, wavelength: Wavelength) -> Fraction {
  @samples[wavelength - shortest_wavelength]
}

// The rest of the light.
pub fn Spectrum.complement(self) -> Spectrum {
  claim every wavelength: Wavelength { @at(wavelength) + result.at(wavelength) == 1 }

  Spectrum.of(wavelength => 1 - @at(wavelength))
}
