// Draws the swatches.
import ./colour { Colour }
import ./grid { Grid }
import ./ppm
import ./swatches { Count, Swatch }

// These are neutral, so that they don't tint how the swatches look.
const background = Colour { red: 24, green: 24, blue: 24 }
const outline = Colour { red: 72, green: 72, blue: 72 }

// Passes the bytes of a PPM image to `add`.
pub fn write<E>(swatches: [Swatch], columns: Count, size: Count, add: fn([u8]) fails E) {
  require Count.of(swatches.size) is not none

  grid = Grid { count: swatches.size, columns, size }
  ppm.write(grid.width(), grid.height(), (x, y) => colour_at(swatches, grid, x, y), add)
}

fn colour_at(swatches: [Swatch], grid: Grid, x: Int, y: Int) -> Colour {
  match grid.part_at(x, y) {
    :swatch(position) => swatches[position].colour
    :outline => outline
    :background => background
  }
}
