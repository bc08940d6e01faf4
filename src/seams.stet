// Edges that get sewn together, and whether they still meet.
import ./outlines { Piece, Points }
import ./statements { Block, Statement }
import ./units { Mm }

// Part of a piece's outline, from one point onward to another, past the outline's end if need be.
pub data Edge { piece: Size, from: Size, to: Size }

pub type Allowance = Mm where it >= 0

// Each side may have several edges, as a waist does when a dart interrupts it.
pub data Seam { name: Text, sewn: List<Edge>, onto: List<Edge>, allowance: Allowance }

pub data Comparison {
  name: Text,
  sewn: Mm,
  onto: Mm,
  traced_difference: Mm,  // This shows whether a mismatch was in the pattern to begin with.
  allowance: Allowance,
  is_flagged: Bool,
}

pub fn compare(seams: [Seam], pieces: [Piece], shapes: [Points]) -> List<Comparison> {
  // No seam is left out, and each is held to its own allowance, whichever side is longer.
  claim result.size == seams.size
  claim every i, row in result {
    row.name == seams[i].name
      and row.allowance == seams[i].allowance
      and row.is_flagged
        == (row.sewn > row.onto + row.allowance or row.onto > row.sewn + row.allowance)
  }

  seams.map(seam => {
    sewn = side_length(seam.sewn, edge => edge.length_on(shapes[edge.piece]))
    onto = side_length(seam.onto, edge => edge.length_on(shapes[edge.piece]))
    traced_sewn = side_length(seam.sewn, edge => edge.length_on(pieces[edge.piece].points))
    traced_onto = side_length(seam.onto, edge => edge.length_on(pieces[edge.piece].points))
    Comparison {
      name: seam.name,
      sewn,
      onto,
      traced_difference: traced_sewn - traced_onto,
      allowance: seam.allowance,
      is_flagged: (sewn - onto).abs() > seam.allowance,
    }
  })
}

// This rounds to the micrometre that the table shows, so a flag never disagrees with its row.
fn side_length(edges: [Edge], length_of: fn(Edge) -> F64) -> Mm {
  var micrometres = 0.0
  for edge in edges { micrometres += length_of(edge) }
  Mm.units(micrometres.round().to_int() else panic("a seam is shorter than 9 billion km"))
}

// A dense tracing zigzags by its last digit, and adding up every step would count that as length.
// So an edge is measured as a tape would lie, in strides of at least this many micrometres.
const least_stride = 1000.0

fn Edge.length_on(self, points: Points) -> F64 {
  var length = 0.0, at = @from, x = F64(points.xs[@from]), y = F64(points.ys[@from])
  while at != @to {
    at = if at + 1 == points.count() { 0 } else { at + 1 }
    (dx, dy) = (F64(points.xs[at]) - x, F64(points.ys[at]) - y)
    squared = dx * dx + dy * dy
    if squared >= least_stride * least_stride or at == @to {
      length += squared.sqrt()
      (x, y) = (x + dx, y + dy)
    }
  }

  length
}

pub fn read_seams(blocks: [Block], heading: [Statement], pieces: [Piece]) -> List<Seam> {
  usual = read_allowance(heading)
  var seams = List<Seam>()
  for block in blocks {
    [name] = block.title.words else fail block.title.expected("seam NAME")
    if seams.any(seam => seam.name == name) {
      fail block.title.mistake("there's already a seam named {name}")
    }

    statements.allow_only(block.body, ["sew", "onto", "allowance"])
    allowance = (read_allowance(block.body) else usual)
      else fail block.title.mistake("this seam needs an `allowance`, here or with the sizes")
    (sewn, onto) = (read_side(block, "sew", pieces), read_side(block, "onto", pieces))
    seams.push(Seam { name, sewn, onto, allowance })
  }

  seams
}

fn read_allowance(among: [Statement]) -> Allowance? {
  statement = try statements.at_most_one(among, "allowance")
  [word] = statement.words else fail statement.expected("allowance MILLIMETRES")
  allowance = Allowance.of(statement.distance(word))
    else fail statement.mistake("an allowance can't be negative")
  allowance
}

fn read_side(block: Block, keyword: Str, pieces: [Piece]) -> List<Edge> {
  form = "{keyword} PIECE MARK MARK"
  lines = statements.all_of(block.body, keyword)
  if lines.is_empty() { fail block.title.mistake("this seam needs `{form}`") }
  lines.map(statement => {
    [name, first, last] = statement.words else fail statement.expected(form)
    if first == last { fail statement.mistake("an edge needs two different marks") }
    index = outlines.piece_named(pieces, name, statement)
    piece = pieces[index]
    Edge {
      piece: index,
      from: piece.mark_named(first, statement),
      to: piece.mark_named(last, statement),
    }
  })
}
