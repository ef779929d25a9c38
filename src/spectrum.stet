// How much light a surface reflects across the visible range. Wavelengths are in nanometres.

pub const shortest_wavelength = 380
pub const longest_wavelength = 780

pub type Wavelength = Int where shortest_wavelength <= it <= longest_wavelength
pub type Reflectance = F64 where 0 <= it <= 1

// There's one sample for each nanometre, from the shortest wavelength up.
pub type Spectrum { samples: [Reflectance; longest_wavelength - shortest_wavelength + 1] }

pub fn Spectrum.of(reflectance: fn(Wavelength) -> Reflectance) -> Spectrum {
  var spectrum = Spectrum { samples: [0; longest_wavelength - shortest_wavelength + 1] }
  for offset, edit sample in spectrum.samples { sample = reflectance(shortest_wavelength + offset) }
  spectrum
}

pub fn Spectrum.at(self, wavelength: Wavelength) -> Reflectance {
  @samples[wavelength - shortest_wavelength]
}
