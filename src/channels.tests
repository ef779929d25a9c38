// Compares colours channel by channel, for the tests.
import ./colour { Colour }

// The red, green and blue, from 0 to 255.
pub fn levels_of(colour: Colour) -> List<F64> {
  [F64(colour.red), F64(colour.green), F64(colour.blue)]
}

// Against a model's levels, rounding to a byte accounts for half of the one that this allows.
pub fn expect_within_one_level(colour: Colour, expected: [F64]) {
  for channel, level in levels_of(colour) { expect (level - expected[channel]).abs() <= 1 }
}
