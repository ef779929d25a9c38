// The layers that go behind the film.
import ./film { Index, Length, Thickness, to_float }

pub type Multiple = Decimal(3) where it >= 0

// A layer's thickness is the same in every swatch, or else a multiple of the film's.
pub type Depth = fixed(Thickness) | times_film(Multiple)

pub data Layer { index: Index, depth: Depth }

pub fn Layer.thickness(self, film_thickness: Thickness) -> Length {
  match @depth {
    :fixed(thickness) => to_float(thickness)
    :times_film(multiple) => F64(multiple.units) / 1000 * to_float(film_thickness)
  }
}
