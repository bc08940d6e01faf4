// Lengths down the body, such as nape to waist, and the bands where a pattern makes them up.
import ./chart
import ./outlines { Piece, Points }
import ./statements { Statement }
import ./units { Coordinate, Measurement, Mm }

// A length that is `base` on a body of the base size. On the pattern, it's the height between two
// points of one piece, where `low` was traced at a smaller y than `high`.
pub data Length { name: Text, base: Measurement, piece: Size, low: Size, high: Size }

// The heights between which a piece is stretched evenly for one length. What lies beyond `fixed`
// stays where it is, and what lies beyond `moving` moves by the whole amount.
pub data Band { length: Size, fixed: Coordinate, moving: Coordinate }

fn Band.low(self) -> Mm { min(@fixed, @moving) }
fn Band.high(self) -> Mm { max(@fixed, @moving) }
pub fn Band.height(self) -> Mm { @high() - @low() }
fn Band.overlaps(self, low: Mm, high: Mm) -> Bool { @low() < high and low < @high() }

// What has to be added to a length, once the blend of sizes has made its own change to it.
pub fn Length.extra(self, measured: Measurement, traced: Points, blended: Points) -> Mm {
  grown = @on(blended) - @on(traced)
  measured - @base - grown
}

fn Length.on(self, points: Points) -> Mm { Mm.units(Int(points.ys[@high]) - points.ys[@low]) }

pub fn read_lengths(lines: [Statement], pieces: [Piece]) -> List<Length> {
  var lengths = List<Length>()
  for statement in lines {
    [name, base, piece_name, first, second] =
      statement.words else fail statement.expected("length NAME MILLIMETRES PIECE MARK MARK")
    if chart.Girth.from_name(name) is not none or lengths.any(length => length.name == name) {
      fail statement.mistake("there's already a measurement named {name}")
    }

    index = outlines.piece_named(pieces, piece_name, statement)
    piece = pieces[index]
    (a, b) = (piece.mark_named(first, statement), piece.mark_named(second, statement))
    (low, high) = if piece.points.ys[a] < piece.points.ys[b] { (a, b) } else { (b, a) }
    lengths.push(Length { name, base: statement.measurement(base), piece: index, low, high })
  }

  lengths
}

pub fn read_bands(lines: [Statement], lengths: [Length]) -> List<Band> {
  var bands = List<Band>()
  for statement in lines {
    [name, fixed, moving] = statement.words else fail statement.expected("lengthen LENGTH Y Y")
    band = Band {
      length: lengths.find_where(length => length.name == name)
        else fail statement.mistake("there's no length named {name}"),
      fixed: statement.coordinate(fixed),
      moving: statement.coordinate(moving),
    }

    if band.height() == 0 { fail statement.mistake("a band needs two different heights") }
    if bands.any(other => other.length == band.length or other.overlaps(band.low(), band.high())) {
      fail statement.mistake("another band has the same length, or overlaps this one")
    }

    bands.push(band)
  }

  bands
}

// Whether a length, which is at `index` among them, grows by exactly its own extra. For that, its
// marks have to have all of its band between them, and no part of another.
pub fn Length.owns_its_span(self, index: Size, traced: Points, bands: [Band]) -> Bool {
  (low, high) = (Mm.units(traced.ys[@low]), Mm.units(traced.ys[@high]))
  bands.filter(band => band.overlaps(low, high)) is [band]
    and band.length == index
    and low <= band.low()
    and band.high() <= high
}
