// Works through the outlines file a piece at a time: reads the piece, fits it, measures its edges
// and writes it out. Of a piece that's done, only its marks and its edges' lengths are kept.
import cores
import net { ThisCore }
import ./blending
import ./client { Client }
import ./files { Input, Output }
import ./fitting { Misfit }
import ./lengths { LengthRule }
import ./outlines { Pieces, Reading }
import ./rules { Rules }
import ./seams { Edge, EdgeLength }
import ./sections { Cutter, Page, Section }
import ./shelves { Bench, Shelves, Store }
import ./statements { Mistake }
import ./tape
import ./units { Measurement, Mm }

// All that it takes to fit any one piece. `extras` has what's added to each of the rules' lengths.
pub data Plan { rules: read Rules, client: read Client, extras: List<Mm> }

// Any piece may depend on a length, so this first reads as far as the pieces that the client's
// lengths are measured on, and blends those. Returns none if the outlines or the rules have a
// mistake. It may not be their first, so that's left for `alter` and `Rules.check` to report.
pub fn Plan.make(input: Input, rules: Rules, client: Client) -> Plan? {
  extras = try (find_extras(input, rules, client) catch Mistake(_) { none })
  Plan { rules, client, extras }
}

fn find_extras(input: Input, rules: Rules, client: Client) -> List<Mm>? {
  wanted = rules.length_lines.map(statement => LengthRule.read(statement))
  var waiting = Map<Text, List<(Size, Measurement)>>()
  for index, rule in wanted {
    if client.lengths[index] is some(measured) {
      waiting.get_or_insert(rule.piece, []).push((index, measured))
    }
  }

  var extras = List.filled(wanted.size, Mm(0)), cutter = Cutter(input), bench = Bench()
  var spare_pages = List<Page>()
  while not waiting.is_empty() {
    var batch = try cutter.next(input, () => spare_pages.pop() else input.new_page())
    for section in batch {
      given = waiting.swap_remove(section.name() else continue) else continue
      piece = try bench.tracing.read(section.pages).whole_piece()
      grade = rules.grade_of(piece)
      blending.blend(bench.tracing.points, grade, client, edit bench.shape, edit bench.along)
      for (index, measured) in given {
        extras[index] = wanted[index].on(piece).extra(measured, bench.shape)
      }
    }

    // Only a batch's first section can have more than a page.
    spare_pages.append(batch[0].pages.take())
  }

  extras
}

// What became of a section. It's `unfitted` if there was no plan, or it or its rules had a mistake.
type Outcome =
  | unfitted
  | misfit(Misfit)
  | fitted(pages: List<Page>, edges: List<(Size, Size, EdgeLength)>)

fn work_on(edit bench: Bench, take section: Section, plan: Plan?) -> (Reading, Outcome) {
  reading = bench.tracing.read(section.pages)
  some(Plan { rules, client, extras }) = plan else return (reading, :unfitted)
  if reading.piece is none { return (reading, :fitted(section.pages, [])) }
  piece = reading.whole_piece() else return (reading, :unfitted)
  grade = rules.grade_of(piece) catch _ { return (reading, :unfitted) }
  traced = bench.tracing.points
  fitting.fit(piece, traced, grade, client, extras, edit bench.shape, edit bench.along) catch e {
    return (reading, :misfit(e))
  }

  edges = rules.edges_on(piece)
    .map(((from, to)) => (from, to, tape.measure(traced, bench.shape, from, to)))
  var pages = take section.pages
  bench.tracing.rewrite(edit pages, bench.shape, edit bench.spare)
  (reading, :fitted(pages, edges))
}

fn next_batch(edit cutter: Cutter, input: Input) -> List<Section>? {
  shelves.wait_for_room()
  batch = try cutter.next(input, () => Store.take_page() else input.new_page())
  Store.note_read(batch.sum(section => section.pages.sum(page => page.size)))
  batch
}

fn work_through(take batch: List<Section>, plan: Plan?) -> List<(Reading, Outcome)> {
  var bench = Store.take_bench(ThisCore.me()), results = List<(Reading, Outcome)>()
  for section in take batch { results.push(work_on(edit bench, section, plan)) }
  Store.put_bench(ThisCore.me(), bench)
  results
}

pub data Alteration {
  output: Output,
  pieces: Pieces = Pieces(),
  edge_lengths: Map<Edge, EdgeLength> = Map(),
  are_graded: Bool = true,  // whether every piece's rules have been read
  misfit: Misfit? = none,   // the first
}

fn Alteration.add(edit self, take reading: Reading, take outcome: Outcome) {
  piece = @pieces.all.size
  @pieces.add(reading)
  match take outcome {
    :unfitted => @are_graded = false
    :misfit(misfit) => if @misfit is none { @misfit = misfit }
    :fitted(pages, edges) => {
      for (from, to, length) in edges { @edge_lengths[Edge { piece, from, to }] = length }
      if @are_graded and @misfit is none {
        for page in take pages {
          @output.add(page)
          Store.put_page(page)
        }
      }
    }
  }
}

// Fails with the first mistake in the outlines. With no plan, it only reads them. The output is
// whole if every piece was graded and none was a misfit, but it's for the caller to save.
pub fn alter(input: Input, plan: Plan?, take output: Output) -> Alteration {
  cutter = Cutter(input)
  var start = Alteration { output }
  start.output.add(cutter.byte_order_mark)
  (done, _) = with Store = Shelves(cores.count()) {
    cores.fold_stream(
      cutter,
      (edit source) => next_batch(edit source, input),
      :in_order,
      start,
      (take batch) => work_through(batch, plan),
      (edit total, take results) => {
        for (reading, outcome) in take results { total.add(reading, outcome) }
        Store.note_written()
      },
    )
  }

  done.pieces.check()
  done
}

// A band that can't take its length is reported before any piece whose marks would cross.
pub fn Alteration.check_fit(self, plan: Plan) {
  misfit = @misfit else return
  for piece in @pieces.all {
    fitting.check_bands(piece, plan.rules.grade_of(piece).bands, plan.extras)
  }

  fail misfit
}
