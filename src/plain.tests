// The program as it was before it was tuned: a line or a point at a time, with the whole file in
// memory. The quick code has to give exactly these answers, and mustn't share its loops with them.
import ./outlines { Mark, MarkKind, Points }
import ./statements { Statement }
import ./units { Mm }

// `places` has where each point's numbers start and end in the file.
pub data Piece {
  name: Text,
  points: Points = Points {},
  places: List<(Size, Size)> = [],
  marks: List<Mark> = [],
}

const blank = ascii_set_where(c => c.is_space())

// Reads an outlines file that has no mistakes.
pub fn read(text: [u8]) -> List<Piece> {
  var pieces = List<Piece>(), line_start = statements.first_line_start(text)
  for line in text[line_start..].split('\n') {
    if Statement.read(0, line) is some(statement) {
      if statement.keyword == "piece" {
        pieces.push(Piece { name: statement.words[0] })
      } else {
        edit piece = pieces[pieces.size - 1]
        if statement.words is [_, kind_word, name] {
          kind = MarkKind.from_name(kind_word) else panic("it's a landmark or a notch")
          y = statement.coordinate(statement.words[0])
          piece.marks.push(Mark { name, kind, at: piece.places.size, y })
        }

        (x, y) = (statement.keyword, statement.words[0])
        piece.points.xs.push(i32(statement.coordinate(x).units))
        piece.points.ys.push(i32(statement.coordinate(y).units))
        start = text.skip(line_start, blank)
        piece.places.push((start, text.skip(start + x.size, blank) + y.size))
      }
    }

    line_start += line.size + 1
  }

  pieces
}

pub fn rewrite(text: [u8], pieces: [Piece], shapes: [Points]) -> List<u8> {
  var out = List<u8>(), copied: Size = 0
  for index, piece in pieces {
    shape = shapes[index]
    for at, (start, end) in piece.places {
      if shape.xs[at] == piece.points.xs[at] and shape.ys[at] == piece.points.ys[at] { continue }
      out.extend(text[copied..start])
      out.extend("{Mm.units(shape.xs[at])} {Mm.units(shape.ys[at])}")
      copied = end
    }
  }

  out.extend(text[copied..])
  out
}

pub fn edge_length(points: Points, from: Size, to: Size) -> F64 {
  var length = 0.0, at = from, x = F64(points.xs[from]), y = F64(points.ys[from])
  while at != to {
    at = if at + 1 == points.count() { 0 } else { at + 1 }
    (dx, dy) = (F64(points.xs[at]) - x, F64(points.ys[at]) - y)
    squared = dx * dx + dy * dy
    if squared >= 1000.0 * 1000.0 or at == to {
      length += squared.sqrt()
      (x, y) = (x + dx, y + dy)
    }
  }

  length
}
