// Turns a reflectance with sharp lines into a spectrum, by sampling more finely where it has to.
import ./spectrum { FineWavelength, Reflectance, Spectrum, longest_wavelength, shortest_wavelength }

// A line can be far narrower than any even sampling, and still show in a dark swatch. But however
// narrow it is, it turns the transmitted wave's phase by π. So if `phase` counts whole turns too,
// it gives away a line that's between two samples.
pub data Sample { reflectance: Reflectance, phase: F64 }

// These three were found by trial. A piece is halved if its phase turns by more radians than this,
const widest_turn = 0.5

// or if its middle is off the line between its ends by this share of the light that gets through,
const deepest_bend = 0.03

// but not below a millionth of a nanometre, where a line has too little light to show.
const most_halvings = 20

data Point { wavelength: FineWavelength, sample: Sample }

// A piece's mean reflectance, weighted by a ramp that's highest at its start, or at its end.
data Means { toward_start: Reflectance, toward_end: Reflectance }

// The light between two whole nanometres is shared between them, by how near it is to each. Just
// rounding its wavelength would tint a spectrum with sharp edges.
pub fn spectrum(sample_at: fn(FineWavelength) -> Sample) -> Spectrum {
  pieces = List.filled_by(longest_wavelength - shortest_wavelength + 2, offset => {
    start = point(F64(shortest_wavelength + offset - 1), sample_at)
    end = point(F64(shortest_wavelength + offset), sample_at)
    means(start, end, most_halvings, sample_at)
  })

  Spectrum.of(wavelength => {
    offset = wavelength - shortest_wavelength
    (pieces[offset].toward_end + pieces[offset + 1].toward_start) / 2
  })
}

fn point(wavelength: FineWavelength, sample_at: fn(FineWavelength) -> Sample) -> Point {
  Point { wavelength, sample: sample_at(wavelength) }
}

fn means(
  start: Point,
  end: Point,
  halvings: Size,
  sample_at: fn(FineWavelength) -> Sample,
) -> Means {
  middle = point((start.wavelength + end.wavelength) / 2, sample_at)
  if halvings == 0 or not is_rough(start.sample, middle.sample, end.sample) {
    // This is Simpson's rule.
    return Means {
      toward_start: (start.sample.reflectance + 2 * middle.sample.reflectance) / 3,
      toward_end: (2 * middle.sample.reflectance + end.sample.reflectance) / 3,
    }
  }

  first = means(start, middle, halvings - 1, sample_at)
  second = means(middle, end, halvings - 1, sample_at)
  Means {
    toward_start: (2 * first.toward_start + first.toward_end + second.toward_start) / 4,
    toward_end: (first.toward_end + second.toward_start + 2 * second.toward_end) / 4,
  }
}

fn is_rough(start: Sample, middle: Sample, end: Sample) -> Bool {
  rounding_error = 1e-12
  bend = (start.reflectance + end.reflectance) / 2 - middle.reflectance
  (end.phase - start.phase).abs() > widest_turn
    or bend.abs() > deepest_bend * (1 - middle.reflectance) + rounding_error
}
