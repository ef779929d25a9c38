// All that lies between the two media: the film and its layers, laid down one or more times.
import ./film { Film }
import ./layers { Layer }
import ./optics { Media, Polarisation, unpolarised }
import ./quantities { Thickness, to_float }
import ./sampling
import ./spectrum { Spectrum, Wavelength, add_up_to_one }
import ./stack { Sheet, Stack }

pub const most_layers = 100
pub const longest_optical_thickness: F64 = 20_000

pub type Repeat = Int where 1 <= it <= most_layers

pub data Coating { film: Film, layers: List<Layer> = [], repeat: Repeat = 1 }

pub type Light = reflected | transmitted

pub fn Coating.layer_count(self) -> Int { (1 + @layers.size) * @repeat }

pub fn Coating.is_stack(self) -> Bool { @layer_count() > 1 }

// `thickness` is the film's, here and below. A single film may be as thick as it likes.
pub fn Coating.is_too_thick(self, thickness: Thickness) -> Bool {
  // An index such as 1.6 isn't exact as a float, which mustn't push a stack over the limit.
  rounding_error = 5e-10
  @is_stack() and @optical_thickness(thickness) > longest_optical_thickness + rounding_error
}

fn Coating.optical_thickness(self, thickness: Thickness) -> F64 {
  var total = 0.0
  for sheet in @sheets(thickness) { total += sheet.index * sheet.thickness }
  total
}

// Clear layers absorb nothing, and pass as much light one way as the other. So what reaches the
// viewer from below is all that wouldn't be reflected from above.
pub fn Coating.spectrum(self, thickness: Thickness, light: Light) -> Spectrum {
  reflected = if @needs_fine_sampling(thickness, light) {
    @sharp_spectrum(thickness)
  } else {
    @film.spectrum(thickness)
  }

  match light {
    :reflected => reflected
    :transmitted => reflected.complement()
  }
}

// No light is made or lost. A single film with colours is left out, since its two spectra are
// sampled in different ways. Its two colours add up to white within the limit in NOTES.md, which is
// only tested.
pub proof fn lights_add_up(coating: Coating, thickness: Thickness, wavelength: Wavelength) {
  require coating.is_stack() or coating.film.is_too_thick_for_colour(thickness)
  claim if coating.spectrum(thickness, :reflected) returns reflected {
    if coating.spectrum(thickness, :transmitted) returns transmitted {
      add_up_to_one(reflected.at(wavelength), transmitted.at(wavelength))
    }
  }
}

// A single film's own sampling is quicker, but only fine enough for its reflection. Its lines are
// bright on a dark ground in transmitted light, where the same error is many more levels.
fn Coating.needs_fine_sampling(self, thickness: Thickness, light: Light) -> Bool {
  @is_stack() or (light == :transmitted and not @film.is_too_thick_for_colour(thickness))
}

// The reflectance, with every fringe followed. The thicker the layers, the longer that takes.
fn Coating.sharp_spectrum(self, thickness: Thickness) -> Spectrum {
  sheets = @sheets(thickness)
  s = polarised_spectrum(@film.media, sheets, :s)
  p = polarised_spectrum(@film.media, sheets, :p)
  Spectrum.of(wavelength => unpolarised(s.at(wavelength), p.at(wavelength)))
}

fn polarised_spectrum(media: Media, sheets: [Sheet], polarisation: Polarisation) -> Spectrum {
  stack = Stack(media, sheets, polarisation)
  sampling.spectrum(wavelength => stack.sample(wavelength))
}

// Every layer, from the viewer's side to the medium below.
fn Coating.sheets(self, thickness: Thickness) -> List<Sheet> {
  spec set = 1 + @layers.size
  claim result.size == set * @repeat
  claim result[0].index == @film.index and result[0].thickness == to_float(thickness)
  claim every at, layer in @layers {
    result[1 + at].index == layer.index and result[1 + at].thickness == layer.thickness(thickness)
  }

  claim every at in set..result.size { result[at] == result[at - set] }

  List.filled_by(@layer_count(), at => {
    place = at % (1 + @layers.size)
    if place == 0 {
      return Sheet { index: @film.index, thickness: to_float(thickness) }
    }

    layer = @layers[place - 1]
    Sheet { index: layer.index, thickness: layer.thickness(thickness) }
  })
}
