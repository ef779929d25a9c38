// Draws the swatches.
import ./colour { Colour }
import ./grid { Grid }
import ./ppm
import ./quantities { Count }
import ./swatches { Swatch }

// These are neutral, so that they don't tint how the swatches look.
const background = Colour { red: 24, green: 24, blue: 24 }
const outline = Colour { red: 72, green: 72, blue: 72 }

// Passes the bytes of a PPM image to `add`.
pub fn write<E>(swatches: [Swatch], columns: Count, size: Count, add: fn([u8]) fails E) {
  require Count.of(swatches.size) is not none

  // There's one image, as large as the grid, and every pixel of it is right.
  spec layout = Grid { count: swatches.size, columns, size }
  claim ppm.write.calls.size == 1
  claim before ppm.write(width, height, _, _) {
    width == layout.width() and height == layout.height()
  }

  claim before ppm.add_pixel(colour, _) {
    at = ppm.add_pixel.calls.size
    is_right_pixel(swatches, layout, at % layout.width(), at / layout.width(), colour)
  }

  grid = Grid { count: swatches.size, columns, size }
  ppm.write(grid.width(), grid.height(), (x, y) => colour_at(swatches, grid, x, y), add)
}

fn colour_at(swatches: [Swatch], grid: Grid, x: Int, y: Int) -> Colour {
  require grid.count == swatches.size, 0 <= x < grid.width(), 0 <= y < grid.height()
  claim is_right_pixel(swatches, grid, x, y, result)

  match grid.part_at(x, y) {
    :swatch(position) => swatches[position].colour
    :outline => outline
    :background => background
  }
}

// Each square is filled with its own swatch's colour, and the rest of the image is neutral.
spec fn is_right_pixel(swatches: [Swatch], grid: Grid, x: Int, y: Int, colour: Colour) -> Bool {
  if any position in 0..swatches.size { grid.covers(position, x, y) } {
    every position, swatch in swatches {
      if grid.covers(position, x, y) { colour == swatch.colour }
    }
  } else {
    colour == outline or colour == background
  }
}
