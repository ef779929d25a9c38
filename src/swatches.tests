import ./channels { expect_within_one_level }
import ./exposure { default_exposure }
import ./film { Film }
import ./materials { RealFilm, whole }
import ./model
import ./optics { Media }
import ./quantities { Angle, Index, Nanometres }

const soap = Film { index: 1.33 }

fn thicknesses(range: ThicknessRange) -> List<Thickness> {
  range_swatches(range, Coating { film: soap }, :reflected, 1).map(swatch => swatch.thickness)
}

test "steps are evenly spaced, and include both ends" {
  expect thicknesses(ThicknessRange { from: 100, to: 400, steps: 4 }) == [100, 200, 300, 400]
  expect thicknesses(ThicknessRange { from: 0, to: 1, steps: 4 }) == [0, 0.333, 0.667, 1]
}

test "a single step shows the start of the range" {
  expect thicknesses(ThicknessRange { from: 100, to: 400, steps: 1 }) == [100]
}

test "a range with no length still has every step" {
  expect thicknesses(ThicknessRange { from: 5, to: 5, steps: 3 }) == [5, 5, 5]
}

test "a list is shown from thinnest to thickest, with its repeats" {
  list = ThicknessList { thicknesses: [300, 20, 1000, 0, 300, 20.001, 300] }
  expect list_swatches(list, Coating { film: soap }, :reflected, 1).map(swatch => swatch.thickness)
    == [0, 20, 20.001, 300, 300, 300, 1000]
}

fn exposure_for(film: Film) -> Exposure { default_exposure(Coating { film }, :reflected) }

fn brightened_colour(film: Film, thickness: Thickness) -> Colour {
  Swatch.of(thickness, Coating { film }, :reflected, exposure_for(film)).colour
}

test "a soap film goes through Newton's colours" {
  expect brightened_colour(soap, 0).code() == "#000000"
  expect brightened_colour(soap, 100)
    is Colour { red: 235..=255, green: 235..=255, blue: 235..=255 }

  purple = brightened_colour(soap, 205)
  expect purple.blue > purple.red > purple.green
  blue = brightened_colour(soap, 250)
  expect blue.blue > blue.green > blue.red
  yellow = brightened_colour(soap, 325)
  expect min(yellow.red, yellow.green) > 2 * Int(yellow.blue)
}

test "a very faint film is brightened to white" {
  faint = Film { index: 1.0001 }
  expect brightened_colour(faint, 133)
    is Colour { red: 235..=255, green: 235..=255, blue: 235..=255 }
}

test "a film that matches both media is black" (index: Index, angle: Angle, thickness: Thickness) {
  film = Film { index, media: Media { above: index, below: index, angle } }
  expect brightened_colour(film, thickness).code() == "#000000"
}

test "a thick film fades to grey, with no jump and no false colours" {
  range = ThicknessRange { from: 10_000, to: 210_000, steps: 400 }
  for swatch in range_swatches(range, Coating { film: soap }, :reflected, exposure_for(soap)) {
    expect swatch.colour is Colour { red: 188..=190, green: 188..=190, blue: 188..=190 }
  }
}

fn expect_true_reflection(film: Film, thickness: Thickness) {
  expected = model.true_levels(film, F64(thickness.units) / 1000, exposure_for(film))
  expect_within_one_level(brightened_colour(film, thickness), expected)
}

test "a soap film has its true colour, from the first fringe until it's grey" {
  expect_true_reflection(soap, Nanometres.units(each(0..40).pow(2) * 11_000))
}

test "oil on water, a glaze at a slant, and a gap between prisms have their true colours" {
  film = each(
    Film { index: 1.47, media: Media { below: 1.33, angle: 30 } },
    Film { index: 2.4, media: Media { below: 1.5, angle: 60 } },
    Film { index: 1, media: Media { above: 1.5, below: 1.5, angle: 40 } },
    Film { index: 1, media: Media { above: 1.5, below: 1.5, angle: 45 } },
  )

  expect_true_reflection(film, each(60, 330, 710, 1500, 3100, 6400, 13_000))
}

// With one sample for each nanometre, these were up to 7 levels out.
test "a film that reflects nearly everything has no false tint" {
  expect_true_reflection(Film { ..soap, media: Media { angle: 85 } }, 22_617.537)
  expect_true_reflection(Film { ..soap, media: Media { angle: 89 } }, 5507.084)
  expect_true_reflection(Film { ..soap, media: Media { angle: 89.7 } }, 21_530.433)
  expect_true_reflection(Film { index: 2.4, media: Media { angle: 70 } }, 8794.801)
  expect_true_reflection(Film { index: 100 }, 188.797)
  expect_true_reflection(
    Film { index: 1, media: Media { above: 1.5, below: 1.5, angle: 41.7 } },
    303_815.887,
  )
}

type UpTo25Microns = Int where 0 <= it <= 25_000

test "any film of real materials has its true colour" (real: RealFilm, thickness: UpTo25Microns) {
  expect_true_reflection(real.film(), whole(thickness))
}
