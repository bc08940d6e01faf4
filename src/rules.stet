// The rules file, which says how the pattern changes between sizes.
import ./chart { Chart }
import ./grade { Grade }
import ./outlines { Piece }
import ./statements { Block, Mistake }

pub data Rules {
  chart: Chart,
  grades: List<Grade>,  // There's one for each piece, in the order of the outlines file.
}

pub fn Rules.read(text: [u8], pieces: [Piece]) -> Rules {
  (heading, blocks) = statements.split_blocks(statements.read_all(text), ["piece"])
  statements.allow_only(heading, ["sizes", "base", "bust", "waist", "hips"])
  size_chart = Chart.read(heading)
  Rules { chart: size_chart, grades: read_grades(blocks, pieces, size_chart) }
}

fn read_grades(blocks: [Block], pieces: [Piece], size_chart: Chart) -> List<Grade> {
  var grades = Map<Size, Grade>()
  for block in blocks {
    [name] = block.title.words else fail block.title.expected("piece NAME")
    index = outlines.piece_named(pieces, name, block.title)
    if grades.has(index) { fail block.title.mistake("{name} already has its rules") }
    grades[index] = Grade.read(block, pieces[index], size_chart)
  }

  List.filled_by(pieces.size, index => {
    grades.get(index) else fail Mistake { line: none, message: "{pieces[index].name} has no rules" }
  })
}
