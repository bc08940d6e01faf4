// The rules file, which says how the pattern changes between sizes.
import ./chart { Chart }
import ./grade { Grade }
import ./lengths { Length }
import ./outlines { Piece }
import ./seams { Seam }
import ./statements { Block, Mistake }

pub data Rules {
  chart: Chart,
  lengths: List<Length>,
  grades: List<Grade>,  // There's one for each piece, in the order of the outlines file.
  seams: List<Seam>,
}

pub fn Rules.read(text: [u8], pieces: [Piece]) -> Rules {
  (heading, blocks) = statements.split_blocks(statements.read_all(text), ["piece", "seam"])
  statements.allow_only(heading, ["sizes", "base", "bust", "waist", "hips", "length", "allowance"])
  size_chart = Chart.read(heading)
  length_lines = statements.all_of(heading, "length")
  known = lengths.read_lengths(length_lines, pieces)
  grades = read_grades(titled(blocks, "piece"), pieces, size_chart, known)
  for index, length in known {
    if not length.owns_its_span(index, pieces[length.piece].points, grades[length.piece].bands) {
      fail length_lines[index].mistake("its marks need its own band between them, and no other")
    }
  }

  Rules {
    chart: size_chart,
    lengths: known,
    grades,
    seams: seams.read_seams(titled(blocks, "seam"), heading, pieces),
  }
}

fn titled(blocks: [Block], keyword: Str) -> List<Block> {
  blocks.filter(block => block.title.keyword == keyword)
}

fn read_grades(
  blocks: [Block],
  pieces: [Piece],
  size_chart: Chart,
  known: [Length],
) -> List<Grade> {
  var grades = Map<Size, Grade>()
  for block in blocks {
    [name] = block.title.words else fail block.title.expected("piece NAME")
    index = outlines.piece_named(pieces, name, block.title)
    if grades.has(index) { fail block.title.mistake("{name} already has its rules") }
    grades[index] = Grade.read(block, pieces[index], size_chart, known)
  }

  List.filled_by(pieces.size, index => {
    grades.get(index) else fail Mistake { line: none, message: "{pieces[index].name} has no rules" }
  })
}
