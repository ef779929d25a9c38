import ./film { Film }
import ./model

const on_glass = Media { below: 1.52 }

fn reflectance(media: Media, sheets: [Sheet], wavelength: F64) -> F64 {
  Polarisation.all.sum(
    polarisation => Stack(media, sheets, polarisation).sample(wavelength).reflectance
  ) / 2
}

// Pairs of layers that are each a quarter of a wave thick at 550 nm.
fn mirror(high: Index, low: Index, pairs: Int) -> List<Sheet> {
  List.filled_by(2 * pairs, at => {
    index = if at % 2 == 0 { high } else { low }
    Sheet { index, thickness: 550 / 4.0 / index }
  })
}

test "a quarter-wave mirror reflects what the textbook says" {
  pairs = each(1, 2, 8, 50)
  admittance = 1.52 * (2.3 / 1.46).powi(2 * pairs)
  expected = ((admittance - 1) / (admittance + 1)).powi(2)
  expect reflectance(on_glass, mirror(2.3, 1.46, pairs), 550).is_near(expected, 1e-12)
}

test "a mirror whose fields would overflow reflects everything" {
  expect reflectance(on_glass, mirror(1e6, 1, 50), 550) == 1
}

test "one sheet reflects as a film does" {
  media = Media { above: each(1, 1.9), below: 1.33, angle: each(0, 40, 85) }
  index: Index = each(1, 2.4)
  expected = model.airy_reflectance(Film { index, media }, 280, 555)
  expect reflectance(media, [Sheet { index, thickness: 280 }], 555).is_near(expected, 1e-9)
}

test "unlike layers match the model, in their order, and lose no light" {
  media = Media { ..on_glass, above: each(1, 1.6, 3), angle: each(0, 25, 50, 85) }
  sheets = [
    Sheet { index: 2.3, thickness: 60 },
    Sheet { index: 1, thickness: 35 },
    Sheet { index: 4, thickness: each(0, 410) },
    Sheet { index: 1.38, thickness: 90 },
  ]

  wavelength = each(380.0, 555.5, 780.0)
  expected = model.stack_fractions(media, sheets, wavelength)
  expect reflectance(media, sheets, wavelength).is_near(expected.reflected, 1e-9)
  expect (1 - reflectance(media, sheets, wavelength)).is_near(expected.transmitted, 1e-9)
}

test "nothing jumps at an inner layer's critical angle" {
  prisms = Media { above: 2, below: 2, angle: F64.asin(0.5).to_degrees() }
  nearby = Media { ..prisms, angle: prisms.angle + each(-1e-9, -4e-15, 4e-15, 1e-9) }
  sheets = mirror(2.3, 1, 3)
  expect reflectance(nearby, sheets, 500).is_near(reflectance(prisms, sheets, 500), 1e-8)
}

test "a stack's reflectance is from 0 to 1" (media: Media, sheets: List<Sheet>) {
  expect 0 <= reflectance(media, sheets, 380) <= 1
}

test "the phase of plain vacuum counts every turn" {
  vacuum = Stack(Media {}, List.filled(7, Sheet { index: 1, thickness: 900 }), :s)
  wavelength = each(380.0, 450.0, 600.0, 777.7)
  expect vacuum.sample(wavelength).phase.is_near(tau * 6300 / wavelength, 1e-9)
}

// A miscounted turn would be a jump of π, which could hide a line.
test "the phase falls steadily as the wavelength grows, even where light tunnels" {
  media = Media { above: each(1, 1.6), below: 1.9, angle: each(0, 60) }
  sheets = mirror(2.3, 1, 2) + [Sheet { index: 1.7, thickness: 2000 }] + mirror(1.2, 2, 1)
  stack = Stack(media, sheets, each(Polarisation.all))
  phases = List.filled_by(40_001, step => stack.sample(380 + F64(step) / 100).phase)
  for step in 1..phases.size { expect 0 < phases[step - 1] - phases[step] < 1 }
}
