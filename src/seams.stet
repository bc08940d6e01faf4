// Edges that get sewn together, and whether they still meet.
import ./formulas { Change }
import ./grade { Grade }
import ./nudges { Leeway }
import ./outlines { Piece, Pieces }
import ./statements { Block, Mistake, Statement }
import ./units { Mm, Stride }

// Part of a piece's outline, from one point onward to another, past the outline's end if need be.
pub data Edge { piece: Size, from: Size, to: Size }

// An edge's length in micrometres, as it was traced and in its piece's new shape.
pub type EdgeLength = (F64, F64)

pub type Allowance = Mm where it >= 0

// Each side may have several edges, as a waist does when a dart interrupts it.
pub data Seam {
  name: Text,
  sewn: List<Edge>,
  onto: List<Edge>,
  ease: Mm? = none,  // how much longer the sewn side should be, if the rules say
  allowance: Allowance,
  leeways: List<Leeway> = [],  // its `true` lines
}

// How far a difference is from the seam's ease, in micrometres. An ease may be as large as any Mm.
pub fn Seam.miss(self, difference: Mm) -> i128 {
  excess = i128(difference.units) - i128((@ease else 0).units)
  max(excess, -excess)
}

pub fn Seam.meets(self, difference: Mm) -> Bool { @miss(difference) <= @allowance.units }

// The difference that the table would show, if the edges had these lengths.
pub fn Seam.difference(self, lengths: Map<Edge, F64>) -> Mm {
  rounded(@sewn.sum(edge => lengths[edge])) - rounded(@onto.sum(edge => lengths[edge]))
}

pub data Comparison {
  name: Text,
  sewn: Mm,
  onto: Mm,
  traced_difference: Mm,  // This shows whether a mismatch was in the pattern to begin with.
  ease: Mm? = none,
  allowance: Allowance,
  is_flagged: Bool,
}

// Whether these are the lengths of a piece's edge, as the plain formulas measure them.
pub spec fn is_length_of(length: EdgeLength, change: Change, from: Int, to: Int) -> Bool {
  opaque
  identical(
    length,
    (
      formulas.edge_length(change.traced, from, to, change.stride),
      formulas.edge_length(change.shape, from, to, change.stride),
    ),
  )
}

// The lengths of the edges that have been measured. `changes` has one for each piece so far.
pub type Measured {
  lengths: Map<Edge, EdgeLength> = Map(),
  pub readonly changes: ProofOnly<List<Change>> = proof_only([]),
}
  claim every edge, length in @lengths {
    edge.piece < @changes.size and is_length_of(length, @changes[edge.piece], edge.from, edge.to)
  }

pub fn Measured.new() -> Measured { Measured {} }

pub fn Measured.as_fitted(self) -> Map<Edge, F64> {
  Map.of_pairs(@lengths.map((edge, length) => (edge, length.1)))
}

// Adds the edges of the next piece, which is at `piece` among them.
pub fn Measured.add(
  edit self,
  piece: Size,
  edges: [(Size, Size, EdgeLength)],
  change: ProofOnly<Change>,
) {
  proved require piece == @changes.size
  proved require every (from, to, length) in edges { is_length_of(length, change, from, to) }
  claim @changes == old @changes + [change]

  @changes = proof_only(@changes + [change])
  for (from, to, length) in edges { @lengths[Edge { piece, from, to }] = length }
}

// The plain length of some edges together, as they were traced and in their pieces' new shapes.
spec fn plain_lengths(edges: [Edge], changes: [Change]) -> (F64, F64) {
  edge = edges.last() else return (0.0, 0.0)
  change = changes.get(edge.piece) else Change {}
  (traced, fitted) = plain_lengths(edges[..edges.size - 1], changes)
  (
    traced + formulas.edge_length(change.traced, edge.from, edge.to, change.stride),
    fitted + formulas.edge_length(change.shape, edge.from, edge.to, change.stride),
  )
}

spec fn is_rounding(micrometres: F64, length: Mm) -> Bool {
  micrometres.round().to_int() == length.units
}

spec fn Comparison.is_out_of_allowance(self) -> Bool {
  wanted = @onto.units + (@ease else 0).units
  @sewn.units > wanted + @allowance.units or wanted > @sewn.units + @allowance.units
}

pub fn compare(seams: [Seam], lengths: Measured) -> List<Comparison> {
  // A row's two lengths are those of that seam's own edges, on the new outlines.
  claim every i, row in result {
    i < seams.size
      and is_rounding(plain_lengths(seams[i].sewn, lengths.changes).1, row.sewn)
      and is_rounding(plain_lengths(seams[i].onto, lengths.changes).1, row.onto)
  }

  // No seam is left out, and each is held to its own ease and allowance, whichever side is longer.
  claim result.size == seams.size
  claim every i, row in result {
    row.name == seams[i].name
      and row.ease == seams[i].ease
      and row.allowance == seams[i].allowance
      and row.is_flagged == row.is_out_of_allowance()
  }

  seams.map(seam => {
    (traced_sewn, sewn) = side_lengths(seam.sewn, lengths)
    (traced_onto, onto) = side_lengths(seam.onto, lengths)
    Comparison {
      name: seam.name,
      sewn,
      onto,
      traced_difference: traced_sewn - traced_onto,
      ease: seam.ease,
      allowance: seam.allowance,
      is_flagged: not seam.meets(sewn - onto),
    }
  })
}

// A side's length as it was traced, and as it is now.
fn side_lengths(edges: [Edge], measured: Measured) -> (Mm, Mm) {
  claim is_rounding(plain_lengths(edges, measured.changes).0, result.0)
  claim is_rounding(plain_lengths(edges, measured.changes).1, result.1)

  var traced = 0.0, fitted = 0.0
  for done, edge in edges {
    invariant identical((traced, fitted), plain_lengths(edges[..done], measured.changes))

    (before, after) = measured.lengths.get(edge) else panic("each edge was measured with its piece")
    traced += before
    fitted += after
  }

  (rounded(traced), rounded(fitted))
}

// This rounds to the micrometre that the table shows, so a flag never disagrees with its row.
fn rounded(micrometres: F64) -> Mm {
  Mm.units(micrometres.round().to_int() else panic("a seam is shorter than 9 billion km"))
}

// Returns the names of the two marks of each edge, by the name of its piece. It passes over any
// line that it can't read, since `read_seams` refuses those.
pub fn edges_by_piece(blocks: [Block]) -> Map<Str, List<(Str, Str)>> {
  var edges = Map<Str, List<(Str, Str)>>()
  for block in blocks {
    for statement in block.body() {
      if statement.keyword is "sew" | "onto" and statement.words is [piece, first, last] {
        edges.get_or_insert(piece, []).push((first, last))
      }
    }
  }

  edges
}

pub fn read_seams(
  blocks: [Block],
  heading: [Statement],
  pieces: Pieces,
  grade_of: fn(Piece) -> Grade fails Mistake,
) -> List<Seam> {
  usual = read_allowance(heading)
  var seams = List<Seam>(), names = Set<Text>(), marks = Set<(Text, Text)>()
  for block in blocks {
    [name] = block.title.words else fail block.title.expected("seam NAME")
    if not names.add(name) {
      fail block.title.mistake("there's already a seam named {name}")
    }

    body = block.body()
    statements.allow_only(body, ["sew", "onto", "allowance", "ease", "true"])
    allowance = (read_allowance(body) else usual)
      else fail block.title.mistake("this seam needs an `allowance`, here or with the sizes")
    (sewn, onto) =
      (read_side(block.title, body, "sew", pieces), read_side(block.title, body, "onto", pieces))
    ease = read_ease(body)
    leeways = statements.all_of(body, "true")
      .map(statement => Leeway.read(statement, name, pieces, edit marks, grade_of))
    seams.push(Seam { name, sewn, onto, ease, allowance, leeways })
  }

  seams
}

fn read_allowance(among: [Statement]) -> Allowance? {
  statement = try statements.at_most_one(among, "allowance")
  [word] = statement.words else fail statement.expected("allowance MILLIMETRES")
  allowance = Allowance.of(statement.distance(word))
    else fail statement.mistake("an allowance can't be negative")
  allowance
}

fn read_ease(body: [Statement]) -> Mm? {
  statement = try statements.at_most_one(body, "ease")
  [word] = statement.words else fail statement.expected("ease MILLIMETRES")
  statement.distance(word)
}

pub fn read_stride(heading: [Statement]) -> Stride {
  statement = statements.at_most_one(heading, "stride") else return 1
  [word] = statement.words else fail statement.expected("stride MILLIMETRES")
  if units.read_mm(word) is some(given) and Stride.of(given) is some(stride) { return stride }
  fail statement.mistake("`stride` has to be from 1 to 20 mm")
}

spec fn Edge.is_named_by(self, statement: Statement, pieces: Pieces) -> Bool {
  statement.words is [name, first, last]
    and pieces.all.get(@piece) is some(piece)
    and piece.name == name
    and piece.marks.any(mark => mark.name == first and mark.at == @from)
    and piece.marks.any(mark => mark.name == last and mark.at == @to)
}

fn read_side(title: Statement, body: [Statement], keyword: Str, pieces: Pieces) -> List<Edge> {
  // There's an edge for each line with this keyword, between the marks that it names.
  spec listed = body.filter(statement => statement.keyword == keyword)
  claim if succeeds {
    result.size == listed.size and every i, edge in result { edge.is_named_by(listed[i], pieces) }
  }

  form = "{keyword} PIECE MARK MARK"
  lines = statements.all_of(body, keyword)
  if lines.is_empty() { fail title.mistake("this seam needs `{form}`") }
  lines.map(statement => {
    [name, first, last] = statement.words else fail statement.expected(form)
    if first == last { fail statement.mistake("an edge needs two different marks") }
    index = pieces.named(name, statement)
    piece = pieces.all[index]
    Edge {
      piece: index,
      from: piece.mark_named(first, statement).at,
      to: piece.mark_named(last, statement).at,
    }
  })
}
