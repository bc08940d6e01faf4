// Runs the program's parts on files that are in memory, and keeps all that they find, for tests to
// look into.
import ./alteration { Plan }
import ./chart { Chart }
import ./client { Client }
import ./files { Input, Output }
import ./grade { Grade }
import ./lengths { Length }
import ./nudges { Nudge }
import ./outlines { Pieces, Points, Tracing }
import ./rules { Rules }
import ./samples { Sample }
import ./seams { Comparison }
import ./sections { Cutter, Section }
import ./truing
import ./units { Mm }

const usual_page_bytes = 16 * 1024

// Returns any byte-order mark, and the sections after it.
pub fn cut(text: [u8], page_bytes: Size = usual_page_bytes) -> (List<u8>, List<Section>) {
  input = Input.of(text, page_bytes)
  var cutter = Cutter(input), all = List<Section>()
  while cutter.next(input, () => [1, 2, 3]) is some(batch) { all.append(batch) }
  (cutter.byte_order_mark, all)
}

pub fn read_pieces(text: [u8], page_bytes: Size = usual_page_bytes) -> Pieces {
  alteration.alter(Input.of(text, page_bytes), none, Output()).pieces
}

pub fn read_points(text: [u8], page_bytes: Size = usual_page_bytes) -> List<Points> {
  var tracing = Tracing()
  cut(text, page_bytes).1.filter_map(section => {
    _ = try tracing.read(section.pages).piece
    copy tracing.points
  })
}

pub data Gown {
  traced: List<Points>,
  chart: Chart,
  grades: List<Grade>,
  lengths: List<(Length, Size)>,
  client: Client,
}

pub fn Gown.read(sample: Sample) -> Gown {
  pieces = read_pieces(sample.outlines)
  book = Rules.read(sample.rules)
  _ = book.check(pieces)
  Gown {
    traced: read_points(sample.outlines),
    chart: book.chart,
    grades: pieces.all.map(piece => book.grade_of(piece)),
    lengths: lengths.read_lengths(book.length_lines, pieces),
    client: Client.read(sample.client, book),
  }
}

pub data Fitting { text: List<u8>, shapes: List<Points>, extras: List<Mm>, seams: List<Comparison> }

pub fn fit(sample: Sample, page_bytes: Size = usual_page_bytes, trued: [Nudge] = []) -> Fitting {
  (input, book) = (Input.of(copy sample.outlines.bytes, page_bytes), Rules.read(sample.rules))
  bride = Client.read(sample.client, book)
  plan = Plan.make(input, book, bride, trued) else panic("the sample has no mistake")
  done = alteration.alter(input, plan, Output())
  sewn = book.check(done.pieces)
  done.check_fit(plan)
  Fitting {
    text: done.output.held,
    shapes: read_points(done.output.held),
    extras: plan.extras,
    seams: seams.compare(sewn, done.measured),
  }
}

pub fn find_nudges(sample: Sample, page_bytes: Size = usual_page_bytes) -> List<Nudge> {
  (input, book) = (Input.of(copy sample.outlines.bytes, page_bytes), Rules.read(sample.rules))
  bride = Client.read(sample.client, book)
  plan = Plan.make(input, book, bride) else panic("the sample has no mistake")
  done = alteration.alter(input, plan, Output())
  done.check_fit(plan)
  truing.find_nudges(input, plan, done, book.check(done.pieces)) else panic("it hasn't changed")
}
