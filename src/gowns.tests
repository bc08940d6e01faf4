// Runs the program's parts on files that are in memory, and keeps all that they find, for tests to
// look into.
import ./alteration { Alteration, Plan }
import ./chart { Chart }
import ./client { Client }
import ./files { Input, Output }
import ./grade { Grade }
import ./lengths { Length }
import ./nudges { Nudge, Truing }
import ./outlines { Pieces, Points, Tracing }
import ./rules { Rules }
import ./samples { Sample }
import ./seams { Comparison, Seam }
import ./sections { Cutter, Section }
import ./truing
import ./units { Mm }

const usual_page_bytes = 16 * 1024

// Returns any byte-order mark, and the sections after it.
pub fn cut(text: [u8], page_bytes: Size = usual_page_bytes) -> (List<u8>, List<Section>) {
  input = Input.of(text, page_bytes)
  var cutter = Cutter(input), all = List<Section>()
  while cutter.next(input, () => [1, 2, 3]) is some(batch) { all.append(batch) }
  (cutter.byte_order_mark, all)
}

pub fn read_pieces(text: [u8], page_bytes: Size = usual_page_bytes) -> Pieces {
  alteration.alter(Input.of(text, page_bytes), none, Output()).pieces
}

pub fn read_points(text: [u8], page_bytes: Size = usual_page_bytes) -> List<Points> {
  var tracing = Tracing()
  cut(text, page_bytes).1.filter_map(section => {
    _ = try tracing.read(section.pages).piece
    copy tracing.points
  })
}

pub data Gown {
  traced: List<Points>,
  chart: Chart,
  grades: List<Grade>,
  lengths: List<(Length, Size)>,
  client: Client,
}

pub fn Gown.read(sample: Sample) -> Gown {
  pieces = read_pieces(sample.outlines)
  book = Rules.read(sample.rules)
  _ = book.check(pieces)
  Gown {
    traced: read_points(sample.outlines),
    chart: book.chart,
    grades: pieces.all.map(piece => book.grade_of(piece)),
    lengths: lengths.read_lengths(book.length_lines, pieces),
    client: Client.read(sample.client, book),
  }
}

pub data Fitting {
  text: List<u8>,
  shapes: List<Points>,
  nudges: List<Nudge>,
  extras: List<Mm>,
  seams: List<Comparison>,
}

pub fn fit(sample: Sample, page_bytes: Size = usual_page_bytes) -> Fitting {
  (input, book) = (Input.of(copy sample.outlines.bytes, page_bytes), Rules.read(sample.rules))
  bride = Client.read(sample.client, book)
  follow(input, Plan.make(input, book, bride) else panic("the sample has no mistake"))
}

// Fits a piece to a client of size 14. `moves` has each landmark's name, and its move in that size.
pub fn fit_outline(points: Str, moves: [(Str, Str)]) -> Fitting {
  var grading = samples.size_chart + "piece p\nlevel waist 0\n"
  for (name, move) in moves { grading += "move {name} 0,0 0,0 0,0 {move}\n" }
  fit(Sample {
    outlines: "piece p\n{points}",
    rules: grading,
    client: "bust 930\nwaist 750\nhips 990",
  })
}

pub fn fit_trued(sample: Sample, page_bytes: Size = usual_page_bytes) -> Fitting {
  refit(sample, page_bytes, (input, plan, untrued, sewn) => {
    truing.find(input, plan, untrued, sewn) else panic("it hasn't changed")
  })
}

// Fits a gown, and then fits it again with the truing that `choose` returns.
pub fn refit<E>(
  sample: Sample,
  page_bytes: Size,
  choose: fn(Input, Plan, Alteration, [Seam]) -> Truing fails E,
) -> Fitting {
  (input, book) = (Input.of(copy sample.outlines.bytes, page_bytes), Rules.read(sample.rules))
  bride = Client.read(sample.client, book)
  plan = Plan.make(input, book, bride) else panic("the sample has no mistake")
  untrued = alteration.alter(input, plan, Output())
  untrued.check_fit(plan)
  chosen = choose(input, plan, untrued, book.check(untrued.pieces))
  follow(input, Plan.of_truing(book, bride, chosen))
}

fn follow(input: Input, plan: Plan) -> Fitting {
  done = alteration.alter(input, plan, Output())
  sewn = plan.rules.check(done.pieces)
  done.check_fit(plan)
  Fitting {
    text: done.output.held,
    shapes: read_points(done.output.held),
    nudges: plan.trued,
    extras: plan.extras,
    seams: seams.compare(sewn, done.measured),
  }
}
