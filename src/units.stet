// Distances. Files give them in millimetres, and they're kept exactly, to the micrometre.

pub type Mm = Decimal(3)

// The limits below keep a point in 32 bits, and single precision within the tolerance.

// A position on a pattern piece.
pub type Coordinate = Mm where -100_000 <= it <= 100_000

// How far a landmark moves from the base size, on one axis.
pub type Shift = Mm where -1000 <= it <= 1000

// A distance around or along a body.
pub type Measurement = Mm where 0 < it <= 10_000

// Reads a number of millimetres, as a tracing program might write it: `12`, `-0.25` or `1.5e-7`.
pub fn read_mm(word: Str) -> Mm? { Mm.from_float(try word.to_float(), :half_up) }

// Writes a distance with no more digits than it needs.
pub fn brief(distance: Mm) -> Text { distance.text().without_trailing_zeros() }

test read_mm {
  "12"      => 12
  "-0.25"   => -0.25
  "0.0005"  => 0.001
  "-0.0005" => -0.001
  "1.5e-7"  => 0
  "1e300"   => none
  "nan"     => none
  "12mm"    => none
  ""        => none
}

test brief {
  100    => "100"
  0      => "0"
  -0.250 => "-0.25"
}
