import ./model { airy_reflectance, most_reflected }
import ./quantities { Nanometres }

const soap = Film { index: 1.33 }

fn Film.reflectance(self, thickness: Thickness, wavelength: F64) -> Reflectance {
  @tilted().reflectance_at_wavelength(thickness, wavelength)
}

test "a film with no thickness leaves the bare surface" {
  expect soap.reflectance(0, 550) == 0
  expect Film { ..soap, media: Media { below: 1.5 } }.reflectance(0, 550).is_near(0.04, 1e-12)
}

test "a free film is brightest at a quarter wave, and dark at a half wave" {
  film = Film { index: 1.5 }
  expect film.reflectance(100, 600).is_near(25.0 / 169, 1e-12)
  expect film.reflectance(200, 600).is_near(0, 1e-12)
}

test "an ideal anti-reflection coating reflects nothing" {
  expect Film { index: 1.25, media: Media { below: 1.5625 } }.reflectance(110, 550) < 1e-20
}

test "at Brewster's angle, only one polarisation is reflected" {
  glass = Film { index: 1.5, media: Media { below: 1.5, angle: F64.atan(1.5).to_degrees() } }
  expect glass.reflectance(300, 550).is_near(25.0 / 169 / 2, 1e-12)
}

test "past the critical angle of the medium below, everything is reflected" {
  film = Film { index: 1.33, media: Media { above: 1.5, angle: 45 } }
  expect film.reflectance(each(0, 100, 5000), 550) == 1
}

test "light tunnels through a thin gap between prisms, but not a thick one" {
  gap = Film { index: 1, media: Media { above: 1.5, below: 1.5, angle: 60 } }
  expect gap.reflectance(1, 550) < 0.001
  expect gap.reflectance(1_000_000, 550) == 1
}

test "nothing jumps at the film's own critical angle" {
  critical = F64.asin(0.5).to_degrees()
  gap = Film { index: 1, media: Media { above: 2, below: 2, angle: critical } }
  nearby = Film {
    ..gap,
    media: Media { ..gap.media, angle: critical + each(-1e-9, -4e-15, 4e-15, 1e-9) },
  }

  expect nearby.reflectance(100, 550).is_near(gap.reflectance(100, 550), 1e-8)
}

test "reflectance is from 0 to 1" (film: Film, thickness: Thickness, wavelength: Wavelength) {
  expect 0 <= film.reflectance(thickness, F64(wavelength)) <= 1
}

test "reflectance is from 0 to 1 at the ends of every range" {
  film = Film {
    index: each(1, 1.5, 1e6),
    media: Media {
      above: each(1, 1.5, 1e6),
      below: each(1, 1.5, 1e6),
      angle: each(0, 45, 89.99999999999999),
    },
  }

  thickness: Thickness = each(0, 0.001, Nanometres.units(Int.max_value()))
  wavelength: Wavelength = each(380, 780)
  expect 0 <= film.reflectance(thickness, F64(wavelength)) <= 1
  expect 0 <= film.spectrum(thickness).at(wavelength) <= 1
}

test "a phase too large for the ordinary sine still gives a reflectance" {
  expect 0 <= Film { index: 592_780 }.reflectance(918_967_084_291.226, 380) <= 1
}

test "a spectrum has each wavelength's reflectance, or a thick film's average" (
  film: Film,
  thickness: Thickness,
) {
  spectrum = film.spectrum(thickness)
  for wavelength in 380..=780 {
    expected = if film.is_too_thick_for_colour(thickness) {
      film.average_reflectance()
    } else {
      film.tilted().band_reflectance(thickness, wavelength, film.samples_per_nanometre(thickness))
    }

    expect spectrum.at(wavelength) == expected
  }
}

test "an ordinary film is sampled once, at each whole nanometre" {
  film = Film { ..soap, media: Media { angle: each(0, 60) } }
  thickness: Thickness = each(0, 500, 15_000)
  spectrum = film.spectrum(thickness)
  for wavelength in 380..=780 {
    expect spectrum.at(wavelength) == film.reflectance(thickness, F64(wavelength))
  }
}

test "a band's samples are centred on its wavelength" {
  expected = (airy_reflectance(soap, 900, 549.75) + airy_reflectance(soap, 900, 550.25)) / 2
  expect soap.tilted().band_reflectance(900, 550, samples: 2).is_near(expected, 1e-12)
}

test "fringes are averaged past a path difference of 40 µm, and not before" {
  film = Film { index: 2 }
  expect film.spectrum(10_000).at(500) < 1e-12
  expect film.spectrum(10_000.001).at(500).is_near(0.2, 1e-12)
}

test "a pane of glass reflects the textbook 2R / (1 + R)" {
  pane = Film { index: 1.5 }.spectrum(3_000_000)
  expect pane.at(each(380, 555, 780)).is_near(0.08 / 1.04, 1e-12)
}

test "a thick film's average reflectance is that of many fringes" {
  film = Film { index: each(1.33, 2.4), media: Media { below: each(1, 1.5), angle: each(0, 70) } }
  samples = List.filled_by(20_000, at => film.reflectance(Nanometres.units(at * 7001), 550))
  expect film.average_reflectance().is_near(samples.sum() / 20_000, 1e-3)
}

test "the peak is at a quarter wave for a free film, and at no thickness for a coating" {
  expect Film { index: 1.5 }.peak_reflectance().is_near(25.0 / 169, 1e-12)
  expect Film { ..soap, media: Media { below: 1.5 } }.peak_reflectance().is_near(0.04, 1e-12)
}

// Past Brewster's angle at just one face, as for oil on water at 70°, the two polarisations peak at
// different thicknesses.
test "the peak is the most that any one thickness reflects" {
  film = Film { index: 1.47, media: Media { below: each(1, 1.33, 2), angle: each(0, 30, 70) } }
  expect film.peak_reflectance().is_near(most_reflected(film), 1e-5)
}

expect Film { index: 1, media: Media { above: 1.5, below: 1.5, angle: 60 } }.peak_reflectance() == 1

test "nothing is brighter than the peak" (
  film: Film,
  thickness: Thickness,
  wavelength: Wavelength,
) {
  expect film.reflectance(thickness, F64(wavelength)) <= film.peak_reflectance() + 1e-12
}

test "a film's reflectance matches Airy's formula" {
  film = Film {
    index: each(1, 1.47, 2.4),
    media: Media {
      above: each(1, 1.33, 1.9),
      below: each(1, 1.33, 3.5),
      angle: each(0, 20, 50, 85),
    },
  }

  for thickness in [0, 35, 280, 1900] {
    for wavelength in [380, 555, 780] {
      expected = airy_reflectance(film, F64(thickness), F64(wavelength))
      expect film.reflectance(Nanometres.units(thickness * 1000), F64(wavelength))
        .is_near(expected, 1e-9)
    }
  }
}
