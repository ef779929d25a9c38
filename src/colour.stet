// Turns a spectrum into the screen colour that it has in daylight.
import codec
import shading { Rgb, rgb, saturate }
import ./cie { Xyz }
import ./exposure { Exposure }
import ./spectrum { Spectrum, longest_wavelength, shortest_wavelength }

// An sRGB colour.
pub data Colour { red: u8, green: u8, blue: u8 }

// The luminance of a perfect mirror.
const white_luminance = tristimulus(Spectrum.of(_ => 1)).y

// A colour that a screen can't show has each channel clamped.
pub fn Colour.of(spectrum: Spectrum, exposure: Exposure) -> Colour {
  linear = linear_rgb(tristimulus(spectrum) / white_luminance)
  encoded = linear.map(channel => saturate(F32(F64(channel) * exposure))).to_srgb()
  Colour { red: to_byte(encoded.r), green: to_byte(encoded.g), blue: to_byte(encoded.b) }
}

// The colour as #rrggbb.
pub fn Colour.code(self) -> Text {
  claim result.size == 7 and result[0] == '#'
  claim codec.hex_decoded(result.bytes[1..]) is some(channels) and channels == [@red, @green, @blue]

  "#{codec.hex([@red, @green, @blue])}"
}

fn tristimulus(spectrum: Spectrum) -> Xyz {
  var total = Xyz { x: 0, y: 0, z: 0 }
  for wavelength in shortest_wavelength..=longest_wavelength {
    total += cie.daylight_stimulus(wavelength) * spectrum.at(wavelength)
  }

  total
}

// The matrix follows from sRGB's primaries and white point (IEC 61966-2-1).
fn linear_rgb(light: Xyz) -> Rgb {
  rgb(
    F32(3.2409699 * light.x - 1.5373832 * light.y - 0.4986108 * light.z),
    F32(-0.9692436 * light.x + 1.8759675 * light.y + 0.0415551 * light.z),
    F32(0.0556301 * light.x - 0.2039770 * light.y + 1.0569715 * light.z),
  )
}

fn to_byte(channel: F32) -> u8 {
  u8((channel * 255).round().to_int(0, 255) else panic("the channel was clamped"))
}
