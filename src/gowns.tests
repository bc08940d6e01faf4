// A sample's three files, read whole, for tests to look into.
import ./chart { Chart }
import ./client { Client }
import ./grade { Grade }
import ./lengths { Length }
import ./outlines { Points }
import ./rules { Rules }
import ./samples { Sample }

pub data Gown {
  traced: List<Points>,
  chart: Chart,
  grades: List<Grade>,
  lengths: List<(Length, Size)>,
  client: Client,
}

pub fn Gown.read(sample: Sample) -> Gown {
  pieces = outlines.read(sample.outlines)
  book = Rules.read(sample.rules)
  _ = book.check(pieces)
  Gown {
    traced: pieces.all.map(piece => piece.points),
    chart: book.chart,
    grades: pieces.all.map(piece => book.grade_of(piece)),
    lengths: lengths.read_lengths(book.length_lines, pieces),
    client: Client.read(sample.client, book),
  }
}
