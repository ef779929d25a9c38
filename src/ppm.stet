// Writes a binary PPM image a pixel at a time, so that a large one needn't fit in memory.
import ./colour { Colour }

// `colour_at` is given x and y, counted from the top left corner.
pub fn write<E>(width: Int, height: Int, colour_at: fn(Int, Int) -> Colour, add: fn([u8]) fails E) {
  require width >= 1, height >= 1

  // There's one header. It comes first, and exactly as many pixels follow as it says.
  claim add_header.calls.size == 1
  claim before add_pixel(_, _) { add_header(width, height) returned _ }
  claim if succeeds { add_pixel.calls.size == width * height }

  // The pixels go from left to right, and then from top to bottom.
  claim before add_pixel(colour, _) {
    colour == colour_at(add_pixel.calls.size % width, add_pixel.calls.size / width)
  }

  // Nothing else is added.
  claim if succeeds { add_bytes.calls.size == 1 + width * height }

  add_header(width, height, add)
  for y in 0..height {
    invariant add_pixel.calls.size == y * width

    for x in 0..width {
      invariant add_pixel.calls.size == y * width + x

      prove (y * width + x) % width == x and (y * width + x) / width == y
      add_pixel(colour_at(x, y), add)
    }
  }
}

fn add_header<E>(width: Int, height: Int, add: fn([u8]) fails E) {
  claim add_bytes.calls.size == 1
  claim before add_bytes(bytes, _) {
    bytes == "P6\n" + signed_decimal(width) + " " + signed_decimal(height) + "\n255\n"
  }

  add_bytes("P6\n{width} {height}\n255\n", add)
}

fn add_pixel<E>(colour: Colour, add: fn([u8]) fails E) {
  claim add_bytes.calls.size == 1
  claim before add_bytes(bytes, _) { bytes == [colour.red, colour.green, colour.blue] }

  add_bytes([colour.red, colour.green, colour.blue], add)
}

// A claim can't name the calls of `add`, so it's only called here.
inline fn add_bytes<E>(bytes: [u8], add: fn([u8]) fails E) { add(bytes) }

test "the header is followed by each row's pixels" {
  var image = List<u8>()
  write(2, 2, (x, y) => Colour { red: u8(x), green: u8(y), blue: 255 }, part => image.extend(part))
  expect image == concat(["P6\n2 2\n255\n", [0, 0, 255, 1, 0, 255, 0, 1, 255, 1, 1, 255]])
}
