// The layers that go behind the film.
import ./quantities { Index, Length, Thickness, parse_thickness, to_float }

pub type Factor = Decimal(3)
pub type Multiple = Factor where it >= 0

// A layer's thickness is the same in every swatch, or else a multiple of the film's.
pub type Depth = fixed(Thickness) | times_film(Multiple)

pub data Layer { index: Index, depth: Depth }

pub fn Layer.thickness(self, film_thickness: Thickness) -> Length {
  claim never panics

  match @depth {
    :fixed(thickness) => to_float(thickness)
    :times_film(multiple) => F64(multiple.units) / 1000 * to_float(film_thickness)
  }
}

// A list as it's written on the command line, such as 1.46:1.6x,2.1:120.
pub data LayerList { layers: List<Layer> }

pub LayerList is FromText {
  misfit = "must be like 1.46:1.6x,2.1:120, with each index from 1 to 1,000,000, "
    + "and each thickness at least 0 with at most 3 decimal places"

  fn read(text: Str) -> LayerList? {
    var layers = List<Layer>()
    for item in text.split(',') { layers.push(try parse_layer(item)) }
    LayerList { layers }
  }
}

fn parse_layer(text: Str) -> Layer? {
  (index_text, depth_text) = text.cut(':')
  index = try Index.of(try index_text.to_float())
  Layer { index, depth: try parse_depth(try depth_text) }
}

fn parse_depth(text: Str) -> Depth? {
  if text.strip_suffix("x") is some(multiple) {
    :times_film(try Multiple.of(try Factor.read(multiple)))
  } else {
    :fixed(try parse_thickness(text))
  }
}

pub LayerList is Shown {
  fn text(self) -> Text {
    items = @layers.map(layer => match layer.depth {
      :fixed(thickness) => "{layer.index}:{thickness}"
      :times_film(multiple) => "{layer.index}:{multiple}x"
    })

    items.join(",")
  }
}
