// The rules file, which says how the pattern changes between sizes.
//
// Only its size chart and stride are read at first. The rest names pieces and marks, so a piece's
// grade is read when that piece is, and `check` decides about the whole file once all the pieces
// are known.
import ./chart { Chart }
import ./grade { Grade }
import ./lengths
import ./outlines { Piece, Pieces }
import ./seams { Seam }
import ./statements { Block, Mistake, Statement }
import ./units { Stride }

pub type Rules {
  pub readonly chart: Chart,
  pub readonly stride: Stride,
  pub readonly length_lines: List<Statement>,
  pub readonly length_names: List<Str>,
  heading: List<Statement>,
  piece_blocks: List<Block>,
  seam_blocks: List<Block>,
  block_positions: Map<Str, Size>,  // where each piece's name first is in `piece_blocks`
  edge_names: Map<Str, List<(Str, Str)>>,
}

pub fn Rules.read(text: [u8]) -> Rules {
  (heading, blocks) = statements.split_blocks(text, ["piece", "seam"])
  statements.allow_only(heading, [
    "sizes", "base", "bust", "waist", "hips", "length", "allowance", "stride",
  ])
  length_lines = statements.all_of(heading, "length")
  (piece_blocks, seam_blocks) = (titled(blocks, "piece"), titled(blocks, "seam"))
  var block_positions = Map<Str, Size>()
  for index, block in piece_blocks {
    _ = block_positions.get_or_insert(name_in(block.title), index)
  }

  Rules {
    chart: Chart.read(heading),
    stride: seams.read_stride(heading),
    length_lines,
    length_names: length_lines.map(statement => name_in(statement)),
    heading,
    piece_blocks,
    seam_blocks,
    block_positions,
    edge_names: seams.edges_by_piece(seam_blocks),
  }
}

// A line with no name is refused by `check`.
fn name_in(statement: Statement) -> Str { statement.words.first() else "" }

fn titled(blocks: [Block], keyword: Str) -> List<Block> {
  blocks.filter(block => block.title.keyword == keyword)
}

pub fn Rules.grade_of(self, piece: Piece) -> Grade {
  claim if succeeds { result.is_valid() and result.is_still_in(@chart.base) }

  position = @block_positions.get(piece.name) else fail has_no_rules(piece)
  Grade.read(@piece_blocks[position], piece, @chart, @length_names)
}

// Returns where each of the piece's sewn edges starts and ends in its outline.
pub fn Rules.edges_on(self, piece: Piece) -> List<(Size, Size)> {
  names = @edge_names.get(piece.name) else return []
  names.filter_map(
    ((first, last)) => (try piece.find_mark(first)?.at, try piece.find_mark(last)?.at)
  )
}

fn has_no_rules(piece: Piece) -> Mistake {
  Mistake { line: none, message: "{piece.name} has no rules" }
}

// Fails with the file's first mistake, or else returns its seams. If `grade_of` has succeeded for
// every piece, `are_graded` saves reading their grades again.
pub fn Rules.check(self, pieces: Pieces, are_graded: Bool = false) -> List<Seam> {
  known = lengths.read_lengths(@length_lines, pieces)
  var has_rules = List.filled(pieces.all.size, false)
  for block in @piece_blocks {
    [name] = block.title.words else fail block.title.expected("piece NAME")
    index = pieces.named(name, block.title)
    if has_rules[index] { fail block.title.mistake("{name} already has its rules") }
    has_rules[index] = true
    if not are_graded {
      _ = Grade.read(block, pieces.all[index], @chart, @length_names)
    }
  }

  if has_rules.find(false) is some(index) { fail has_no_rules(pieces.all[index]) }
  for index, (length, piece) in known {
    if not length.owns_its_span(index, @grade_of(pieces.all[piece]).bands) {
      fail @length_lines[index].mistake("its marks need its own band between them, and no other")
    }
  }

  seams.read_seams(@seam_blocks, @heading, pieces, piece => @grade_of(piece))
}
