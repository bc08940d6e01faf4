// Distances. Files give them in millimetres, and they're kept exactly, to the micrometre.
import decimal

pub type Mm = Decimal(3)

// The limits below keep a point in 32 bits, and single precision within the tolerance.

// A position on a pattern piece.
pub type Coordinate = Mm where -100_000 <= it <= 100_000

// How far a landmark moves from the base size, on one axis.
pub type Shift = Mm where -1000 <= it <= 1000

// A distance around or along a body.
pub type Measurement = Mm where 0 < it <= 10_000

// The shortest step in which a seam is measured. The rougher a tracing is, the longer it has to be.
pub type Stride = Mm where 1 <= it <= 20

// Reads a number of millimetres, as a tracing program might write it: `12`, `-0.25` or `1.5e-7`.
// It rounds the digits themselves, since a float would turn a long number just under a tie into
// one.
pub fn read_mm(word: Str) -> Mm? {
  written = try decimal.split(word)
  (figures, scale) = written.significant()

  // This many figures reach down to a micrometre, and the next is enough to round by.
  kept = figures.size + scale + Mm.places
  var size = 0
  for at in 0..kept {
    size = try (try size.checked_mul(10)).checked_add(digit_at(figures, at))
  }

  if digit_at(figures, kept) >= 5 { size = try size.checked_add(1) }
  Mm.units(if written.is_negative { -size } else { size })
}

// There are zeros on both sides of a number's figures.
fn digit_at(figures: Str, at: Int) -> Int { (figures.get(at) else '0') - '0' }

// Writes a distance with no more digits than it needs.
pub fn brief(distance: Mm) -> Text { distance.text().without_trailing_zeros() }

test read_mm {
  "12"                      => 12
  "-0.25"                   => -0.25
  "0.0005"                  => 0.001
  "-0.0005"                 => -0.001
  "1.5e-7"                  => 0
  "+.5E+1"                  => 5
  "1200."                   => 1200
  "0e999999999999"          => 0
  "12.345499999999999999"   => 12.345
  "-0.00049999999999999999" => 0
  "1e300"                   => none
  "nan"                     => none
  "12mm"                    => none
  ""                        => none
}

test brief {
  100    => "100"
  0      => "0"
  -0.250 => "-0.25"
}
