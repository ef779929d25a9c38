fn sketch(grid: Grid, y: Int) -> Text {
  var line = ""
  for x in 0..grid.width() {
    line.add(match grid.part_at(x, y) {
      :swatch(position) => "{position}"
      :outline => "#"
      :background => "."
    })
  }

  line
}

test "swatches fill each row in turn, and the rest of the last row is empty" {
  grid = Grid { count: 5, columns: 3, size: 2 }
  expect grid.height() == 28
  expect sketch(grid, each(0, 6, 11, 16, 21, 27)) == "......................................"
  expect sketch(grid, each(7, 10)) == ".......####......####......####......."
  expect sketch(grid, each(8, 9)) == ".......#00#......#11#......#22#......."
  expect sketch(grid, each(18, 19)) == ".......#33#......#44#................."
}

test "a single short row has no empty columns" {
  expect sketch(Grid { count: 2, columns: 10, size: 1 }, 8) == ".......#0#......#1#......."
}

test "the largest grids don't overflow" {
  grid = Grid { count: 1_000_000_000, columns: each(1, 1_000_000_000), size: 1_000_000_000 }
  expect grid.part_at(grid.width() - 9, grid.height() - 9) == :swatch(999_999_999)
}
