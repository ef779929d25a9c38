import ./channels { expect_within_one_level, levels_of }
import ./colour { Colour }
import ./layers { Multiple }
import ./materials { IndexHundredths, RealFilm, index_of, whole }
import ./model
import ./quantities { Index, Nanometres }

const titania = Film { index: 2.3, media: Media { below: 1.52 } }

fn fixed(index: Index, thickness: Thickness) -> Layer { Layer { index, depth: :fixed(thickness) } }

fn times(index: Index, multiple: Multiple) -> Layer {
  Layer { index, depth: :times_film(multiple) }
}

test "the film and its layers are laid down in order, and a multiple isn't rounded" {
  coating = Coating { film: titania, layers: [times(1.46, 0.5), fixed(2.1, 120)], repeat: 2 }
  set: List<Sheet> = [
    Sheet { index: 2.3, thickness: 0.001 },
    Sheet { index: 1.46, thickness: 0.0005 },
    Sheet { index: 2.1, thickness: 120 },
  ]

  expect coating.sheets(0.001) == set + set
}

expect not Coating { film: titania }.is_stack()
expect Coating { film: titania, repeat: 2 }.is_stack()
expect Coating { film: titania, layers: [fixed(1, 0)] }.is_stack()

fn Coating.colour(self, thickness: Thickness, light: Light) -> Colour {
  Colour.of(@spectrum(thickness, light), 1)
}

fn expect_true_in_both_lights(coating: Coating, thickness: Thickness, samples: Int) {
  for light in Light.all {
    expected = model.coating_levels(coating, F64(thickness.units) / 1000, light, samples)
    expect_within_one_level(coating.colour(thickness, light), expected)
  }
}

test "dichroic glass has its true colour" {
  set_time_limit(120s)
  film = Film { ..titania, media: Media { ..titania.media, angle: each(0, 45, 80) } }
  dichroic = Coating { film, layers: [times(1.46, 1.6)], repeat: each(8, 50) }
  expect_true_in_both_lights(dichroic, each(45, 80), samples: 50)
}

test "a single film whose lines are narrow has its true colour" {
  film = Film { index: each(1.33, 4), media: Media { angle: each(85, 89.7) } }
  expect_true_in_both_lights(Coating { film }, each(507.084, 4921.433), samples: 2000)
}

// Air gaps that light has to tunnel through, so that it only gets through in narrow lines.
test "cavities between prisms, whose lines come in clusters, have their true colour" {
  set_time_limit(120s)
  prisms = Film { index: 1, media: Media { above: 1.7, below: 1.7, angle: 55 } }
  cavities = Coating { film: prisms, layers: [fixed(2, 1100)], repeat: each(2, 3, 8) }
  expect_true_in_both_lights(cavities, each(200, 330), samples: 1000)
}

test "a thick single film is a flat grey in transmitted light" {
  pane = Coating { film: Film { index: 1.5 } }
  spectrum = pane.spectrum(each(13_333.334, 3_000_000), :transmitted)
  expect spectrum.at(each(380, 555, 780)).is_near(0.96 / 1.04, 1e-12)
}

type LayerNanometres = Int where 0 <= it <= 400
type FewRepeats = Int where 1 <= it <= 3
type RealLayers = List<(IndexHundredths, LayerNanometres)> where it.size <= 3

// A stack of real materials, of up to 12 layers and less than 20,000 nm of index × thickness.
data RealCoating {
  film: RealFilm,
  thickness: LayerNanometres,
  layers: RealLayers,
  repeat: FewRepeats,
}

fn RealCoating.coating(self) -> Coating {
  layers = @layers.map(((index, length)) => fixed(index_of(index), whole(length)))
  Coating { film: @film.film(), layers, repeat: @repeat }
}

test "any small stack has its true colour" (real: RealCoating) {
  set_time_limit(120s)
  expect_true_in_both_lights(real.coating(), whole(real.thickness), samples: 200)
}

// `lights_add_up` proves a stack's sum at each wavelength. A single film's two spectra are sampled
// in different ways, so only their mean is held, though far more tightly than by their colours.
test "a thin single film's two spectra add up to 1 on average" (
  real: RealFilm,
  thickness: LayerNanometres,
) {
  coating = Coating { film: real.film() }
  reflected = coating.spectrum(whole(thickness), :reflected)
  transmitted = coating.spectrum(whole(thickness), :transmitted)
  total = List.filled_by(401, at => reflected.at(380 + at) + transmitted.at(380 + at)).sum()
  expect (total / 401).is_near(1, 0.001)
}

// The two colours add up to white as linear light, if each channel of each may be this many levels
// out. Clamping takes from one as much as it adds to the other, so no channel has to be left out.
fn Coating.adds_up_to_white(self, thickness: Thickness, allowed: F64 = 1) -> Bool {
  reflected = levels_of(@colour(thickness, :reflected))
  transmitted = levels_of(@colour(thickness, :transmitted))
  [0, 1, 2].all(channel => {
    pair = [reflected[channel], transmitted[channel]]
    least = pair.sum(level => model.linear_light(level - allowed))
    most = pair.sum(level => model.linear_light(level + allowed))
    least <= 1 <= most
  })
}

type Thousandths = Int where 0 <= it <= 1000

// That much of the greatest thickness that hasn't faded to grey, which is a path difference of
// 40 µm. Past its critical angle a film never fades, so it's taken to 2 µm.
fn toward_fade(film: Film, share: Thousandths) -> Thickness {
  normal_squared =
    film.index.powi(2) - (film.media.above * film.media.angle.to_radians().sin()).powi(2)
  thickest = if normal_squared > 0 { 19_999.999999 / normal_squared.sqrt() } else { 2000 }
  Nanometres.units((thickest * F64(share)).floor().to_int() else panic("too thick"))
}

test "a single film's two colours add up to white, right up to the fade" {
  film = each(
    Film { index: 2.3 },
    Film { index: 1.33, media: Media { angle: 85 } },
    Film { index: 1.47, media: Media { below: 1.33, angle: 30 } },
    Film { index: 4, media: Media { angle: 89 } },
    Film { index: 1, media: Media { above: 1.5, below: 1.5, angle: 41.7 } },
  )

  last = toward_fade(film, 1000)
  expect not film.is_too_thick_for_colour(last) and film.is_too_thick_for_colour(last + 0.002)
  for share in 0..=1000 by 5 {
    expect Coating { film }.adds_up_to_white(toward_fade(film, share))
  }
}

test "the two colours of any film of real materials add up to white" (
  real: RealFilm,
  share: Thousandths,
) {
  film = real.film()
  expect Coating { film }.adds_up_to_white(toward_fade(film, share))
  expect Coating { film }.adds_up_to_white(toward_fade(film, 1000 - share))
}

// This bounds the limit that NOTES.md allows. In these films, a line far narrower than a nanometre
// falls on one of the reflection's samples.
test "a film that's almost a mirror can miss white, but by less than three levels" {
  (index, angle, thickness): (Index, F64, Thickness) = each((2.4, 89.99, 138.651), (4, 89.9, 58.74))
  coating = Coating { film: Film { index, media: Media { angle } } }
  expect not coating.adds_up_to_white(thickness)
  expect coating.adds_up_to_white(thickness, allowed: 3)
}

test "a film that's almost a mirror can move two levels when it's made a stack" {
  mirror = Coating { film: Film { index: 2.4, media: Media { angle: 89.99 } } }
  stack = Coating { ..mirror, layers: [fixed(1, 0)] }
  expect mirror.colour(138.651, :reflected).code() == "#fcffff"
  expect stack.colour(138.651, :reflected).code() == "#feffff"
}

fn expect_same_colour(one: Coating, thickness: Thickness, other: Coating, others: Thickness) {
  for light in Light.all {
    expect_within_one_level(other.colour(others, light), levels_of(one.colour(thickness, light)))
  }
}

test "spelling out a repeat keeps the colour" (real: RealCoating) {
  coating = real.coating()
  var layers = coating.layers
  for _ in 1..coating.repeat { layers += [times(coating.film.index, 1)] + coating.layers }

  thickness = whole(real.thickness)
  expect_same_colour(coating, thickness, Coating { film: coating.film, layers }, thickness)
}

test "splitting a layer in two keeps the colour" (real: RealCoating, rest: LayerNanometres) {
  coating = real.coating()
  part = whole(min(rest, real.thickness))
  split = Coating { ..coating, layers: [fixed(coating.film.index, part)] + coating.layers }
  expect_same_colour(coating, whole(real.thickness), split, whole(real.thickness) - part)
}

test "adding a layer of no thickness keeps the colour" (real: RealCoating, index: Index, at: Size) {
  coating = real.coating()
  var padded = copy coating
  padded.layers.insert(at % (coating.layers.size + 1), fixed(index, 0))
  expect_same_colour(coating, whole(real.thickness), padded, whole(real.thickness))
}

// A single film is sampled another way, and is averaged just past the thickest that a stack may be.
test "making a stack of a thick single film keeps the colour" {
  film = Film {
    index: each(1.25, 4, 100),
    media: Media { above: each(1, 1.33), below: each(1, 1.52), angle: each(0, 48, 85, 89.7) },
  }

  thickness = Nanometres.from_float(each(5003.0, 20_000.0) / film.index, :half_even) else panic("?")
  expect_same_colour(
    Coating { film },
    thickness,
    Coating { film, layers: [fixed(2, 0)] },
    thickness,
  )
}

test "a stack of exactly 20,000 nm isn't too thick, however its sum rounds" {
  hundredths = each(100..=300)
  pairs = each(1, 10, 50)
  film = Film { ..titania, index: index_of(hundredths) }
  coating = Coating { film, layers: [times(index_of(400 - hundredths), 1)], repeat: pairs }
  expect not coating.is_too_thick(Nanometres.units(5_000_000 / pairs))
  expect coating.is_too_thick(Nanometres.units(5_000_000 / pairs + 1))
}
