// How much a chart is brightened: how far it may be, and how far it is by default.
import ./coating { Coating, Light }
import ./film { Film }

// How many times brighter than life to show a colour. At 1, a perfect mirror is white.
pub type Exposure = F64 where it > 0, "has to be above 0"

// An exposure multiplies the error along with the light. Transmitted light is worked out as what
// isn't reflected, so when it's very dim, the error can be most of it. Near this limit, a colour
// can be a few levels out.
const most_transmitted_exposure: Exposure = 10_000

pub fn is_exposure_allowed(exposure: Exposure, light: Light) -> Bool {
  light == :reflected or exposure <= most_transmitted_exposure
}

// Only a single film's reflection is dim enough to need brightening.
pub fn default_exposure(coating: Coating, light: Light) -> Exposure {
  claim if coating.layers.size > 0 or coating.repeat > 1 or light == :transmitted { result == 1 }

  if coating.is_stack() or light == :transmitted { 1 } else { automatic_exposure(coating.film) }
}

// Brightens a film until the most that it can reflect is white. The range of thicknesses plays no
// part, so a thickness has the same colour in every chart of that film.
fn automatic_exposure(film: Film) -> Exposure {
  // A film that matches both media reflects nothing, and its rounding errors mustn't be brightened.
  faintest_peak = 1e-12
  1 / max(film.peak_reflectance(), faintest_peak)
}
