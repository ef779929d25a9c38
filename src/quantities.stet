// The kinds of number that a request is made of.

// No material comes near the upper limit, which only keeps the arithmetic from overflowing.
pub type Index = F64 where it >= 1, "is below 1", it <= 1e6, "is above 1,000,000"

// Degrees from straight on, measured in the medium that the viewer is in.
pub type Angle = F64 where 0 <= it < 90, "has to be at least 0 and less than 90"

pub type Nanometres = Decimal(3)
pub type Thickness = Nanometres where it >= 0, "can't be negative"

// A thickness as a float. It has room for any Thickness times any other.
pub type Length = F64 where 0 <= it <= 1e32

// The upper limit only keeps an image's sizes from overflowing.
pub type Count = Int where 1 <= it <= 1_000_000_000

// Reads one entry of a list, in the way that --from is read.
pub fn parse_thickness(text: Str) -> Thickness? { Thickness.of(try Nanometres.read(text)) }

pub fn to_float(length: Nanometres) -> F64 { F64(length.units) / 1000 }
