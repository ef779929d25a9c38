// Where each swatch goes in the image. Lengths are in pixels, from the top left corner.
import ./quantities { Count }

// The space between two swatches, and around the edge of the image.
const gap = 8

// `count` square swatches of side `size`, with up to `columns` of them in a row.
pub data Grid { count: Count, columns: Count, size: Count }

// Each swatch has an outline, so that it still shows if it's the colour of the background.
pub type Part = swatch(position: Int) | outline | background

pub fn Grid.width(self) -> Int { gap + min(@columns, @count) * @pitch() }
pub fn Grid.height(self) -> Int { gap + @count.ceil_div(@columns) * @pitch() }
fn Grid.pitch(self) -> Int { @size + gap }

pub fn Grid.part_at(self, x: Int, y: Int) -> Part {
  require 0 <= x < @width(), 0 <= y < @height()

  // A pixel only shows a swatch that was asked for, and only inside that swatch's square.
  claim if result is :swatch(position) { 0 <= position < @count and @covers(position, x, y) }

  // Every swatch fills its whole square.
  claim every position in 0..@count {
    if @covers(position, x, y) { result == :swatch(position) }
  }

  // A cell is a swatch with half of the gap on each side.
  cell_x = x - gap / 2
  cell_y = y - gap / 2
  if cell_x < 0 or cell_y < 0 { return :background }

  column = cell_x / @pitch()
  position = cell_y / @pitch() * @columns + column
  if column >= @columns or position >= @count { return :background }

  match max(@distance_outside(cell_x % @pitch()), @distance_outside(cell_y % @pitch())) {
    0 => :swatch(position)
    1 => :outline
    else => :background
  }
}

// How far a pixel is from its cell's swatch along one axis, given its offset in the cell.
fn Grid.distance_outside(self, offset: Size) -> Int {
  first = gap / 2
  last = first + @size - 1
  if offset < first { first - offset } else if offset > last { offset - last } else { 0 }
}

// Swatches go from left to right, and then from top to bottom.
pub spec fn Grid.covers(self, position: Int, x: Int, y: Int) -> Bool {
  left = gap + position % @columns * (@size + gap)
  top = gap + position / @columns * (@size + gap)
  left <= x < left + @size and top <= y < top + @size
}

pub proof fn no_swatch_is_cut_off(grid: Grid, position: Int, x: Int, y: Int) {
  require 0 <= position < grid.count, grid.covers(position, x, y)
  claim 0 <= x < grid.width() and 0 <= y < grid.height()
}
