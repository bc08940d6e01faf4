// Lengths down the body, such as nape to waist, and the bands where a pattern makes them up.
//
// Each length has a target on the new pattern, and its bands add whatever the moves of the
// landmarks leave it short of that. Truing changes those moves, but never the target.
import ./chart
import ./outlines { Mark, Piece, Pieces, Points }
import ./statements { Statement }
import ./units { Coordinate, Measurement, Mm }

// A length that is `base` on a body of the base size. On the pattern, it's the height between two
// marks of one piece, where `low` was traced at a smaller y than `high`.
pub data Length { base: Measurement, low: Mark, high: Mark }

// The heights between which a piece is stretched evenly for one length. What lies beyond `fixed`
// stays where it is, and what lies beyond `moving` moves by the whole amount.
pub data Band { length: Size, fixed: Coordinate, moving: Coordinate }

fn Band.low(self) -> Mm { min(@fixed, @moving) }
fn Band.high(self) -> Mm { max(@fixed, @moving) }
pub fn Band.height(self) -> Mm { @high() - @low() }
fn Band.overlaps(self, low: Mm, high: Mm) -> Bool { @low() < high and low < @high() }

// How far apart a length's marks have to end up.
pub type Target { length: Length, height: Mm }

// `sized` is the length's piece in the client's sizes, untrued. A length that she has given changes
// by what it differs from the base size's, and any other stays as the sizes make it.
pub fn Length.target(self, given: Measurement?, traced: Points, sized: Points) -> Target {
  claim if given is some(measured) {
    result.extra(traced) == measured - @base
  } else {
    result.extra(sized) == 0
  }

  height = if given is some(measured) {
    @height_in(traced) + measured - @base
  } else {
    @height_in(sized)
  }

  Target { length: self, height }
}

// What the length's bands have to add, once its piece has been blended, with or without nudges.
pub fn Target.extra(self, blended: Points) -> Mm { @height - @length.height_in(blended) }

fn Length.height_in(self, points: Points) -> Mm {
  Mm.units(Int(points.ys[@high.at]) - points.ys[@low.at])
}

// A `length` line, whose names haven't been looked up in the outlines.
pub data LengthRule { statement: Statement, name: Str, base: Str, piece: Str, marks: (Str, Str) }

pub fn LengthRule.read(statement: Statement) -> LengthRule {
  claim if succeeds { statement.words.get(1) == result.base }

  [name, base, piece, first, second] =
    statement.words else fail statement.expected("length NAME MILLIMETRES PIECE MARK MARK")
  LengthRule { statement, name, base, piece, marks: (first, second) }
}

pub fn LengthRule.on(self, piece: Piece) -> Length {
  claim if succeeds { units.read_mm(@base) == result.base }

  (a, b) = (piece.mark_named(@marks.0, @statement), piece.mark_named(@marks.1, @statement))
  (low, high) = if a.y < b.y { (a, b) } else { (b, a) }
  Length { base: @statement.measurement(@base), low, high }
}

// Returns each length, with the position of its piece.
pub fn read_lengths(lines: [Statement], pieces: Pieces) -> List<(Length, Size)> {
  var names = Set<Text>()
  lines.map(statement => {
    rule = LengthRule.read(statement)
    if chart.Girth.from_name(rule.name) is not none or not names.add(rule.name) {
      fail statement.mistake("there's already a measurement named {rule.name}")
    }

    index = pieces.named(rule.piece, statement)
    (rule.on(pieces.all[index]), index)
  })
}

pub fn read_bands(lines: [Statement], length_names: [Str]) -> List<Band> {
  claim if succeeds {
    every band in result { band.fixed != band.moving }
  }

  var bands = List<Band>()
  for statement in lines {
    [name, fixed, moving] = statement.words else fail statement.expected("lengthen LENGTH Y Y")
    band = Band {
      length: length_names.find(name) else fail statement.mistake("there's no length named {name}"),
      fixed: statement.coordinate(fixed),
      moving: statement.coordinate(moving),
    }

    if band.height() == 0 { fail statement.mistake("a band needs two different heights") }
    if bands.any(other => other.length == band.length or other.overlaps(band.low(), band.high())) {
      fail statement.mistake("another band has the same length, or overlaps this one")
    }

    bands.push(band)
  }

  bands
}

// Whether a length, which is at `index` among them, grows by exactly its own extra. For that, its
// marks have to have all of its band between them, and no part of another.
pub fn Length.owns_its_span(self, index: Size, bands: [Band]) -> Bool {
  (low, high) = (@low.y, @high.y)
  bands.filter(band => band.overlaps(low, high)) is [band]
    and band.length == index
    and low <= band.low()
    and band.high() <= high
}
