// Writes a binary PPM image a pixel at a time, so that a large one needn't fit in memory.
import ./colour { Colour }

// `colour_at` is given x and y, counted from the top left corner.
pub fn write<E>(width: Int, height: Int, colour_at: fn(Int, Int) -> Colour, add: fn([u8]) fails E) {
  require width >= 1, height >= 1

  // There's one header. It comes first, and exactly as many pixels follow as it says.
  claim add_header.calls.size == 1
  claim before add_pixel(_, _) { add_header(width, height) returned _ }
  claim if succeeds { add_pixel.calls.size == width * height }

  add_header(width, height, add)
  for y in 0..height {
    for x in 0..width { add_pixel(colour_at(x, y), add) }
  }
}

fn add_header<E>(width: Int, height: Int, add: fn([u8]) fails E) {
  add("P6\n{width} {height}\n255\n")
}

fn add_pixel<E>(colour: Colour, add: fn([u8]) fails E) {
  add([colour.red, colour.green, colour.blue])
}

test "the header is followed by each row's pixels" {
  var image = List<u8>()
  write(2, 2, (x, y) => Colour { red: u8(x), green: u8(y), blue: 255 }, part => image.extend(part))
  expect image == concat(["P6\n2 2\n255\n", [0, 0, 255, 1, 0, 255, 0, 1, 255, 1, 1, 255]])
}
