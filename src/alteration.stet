// Works through the outlines file a piece at a time: reads the piece, fits it, measures its edges
// and writes it out. Of a piece that's done, only its marks and its edges' lengths are kept.
import cores
import net { ThisCore }
import ./blending
import ./chart { Girth }
import ./client { Client }
import ./files { Input, Output }
import ./fitting { Misfit }
import ./formulas { Change }
import ./lengths { LengthRule }
import ./nudges { Nudge, Truing }
import ./order
import ./outlines { Pieces, Reading }
import ./rules { Rules }
import ./seams { EdgeLength, Measured }
import ./sections { Cutter, Page, Section }
import ./shelves { Bench, Shelves, Store }
import ./spelling
import ./statements { Mistake }
import ./tape
import ./traced_piece { TracedPiece }
import ./units { Mm }

// All that it takes to fit any one piece. `trued` has the marks that are moved to make seams meet,
// and `extras` has what's then added to each of the rules' lengths.
pub type Plan {
  pub readonly rules: read Rules,
  pub readonly client: read Client,
  pub readonly trued: List<Nudge>,
  pub readonly extras: List<Mm>,
}
  claim if @client.is_base(@rules) { @trued.is_empty() and fitting.are_zero(@extras) }

pub spec fn is_for_base(plan: Plan?) -> Bool {
  plan is some(made) and made.client.is_base(made.rules)
}

// Makes the plan of an untrued gown. Any piece may depend on a length, so this first reads as far
// as the pieces that the client's lengths are measured on, and blends those. Returns none if the
// outlines or the rules have a mistake. It may not be their first, so that's left for `alter` and
// `Rules.check` to report.
pub fn Plan.make(input: Input, rules: Rules, client: Client) -> Plan? {
  from rules, client
  claim if succeeds and client.is_base(rules) { result is none or is_for_base(result) }
  claim if succeeds and result is some(made) { made.trued.is_empty() }

  extras = try (find_extras(input, rules, client) catch Mistake(_) { none })
  Plan { rules, client, trued: [], extras }
}

pub fn Plan.of_truing(rules: Rules, client: Client, take truing: Truing) -> Plan {
  proved require not client.is_base(rules)
  claim result.trued == truing.nudges and result.extras == truing.extras

  Truing { nudges: trued, extras } = take truing
  Plan { rules, client, trued, extras }
}

// Without truing, a length that the client didn't give is on its target already.
fn find_extras(input: Input, rules: Rules, client: Client) -> List<Mm>? {
  claim if succeeds and client.is_base(rules) and result is some(extras) {
    fitting.are_zero(extras)
  }

  wanted = rules.length_lines.map(statement => LengthRule.read(statement))
  var waiting = Map<Text, List<Size>>()
  for index, rule in wanted {
    if client.lengths[index] is not none { waiting.get_or_insert(rule.piece, []).push(index) }
  }

  var extras = List.filled(wanted.size, Mm(0)), cutter = Cutter(input), bench = Bench()
  var spare_pages = List<Page>()
  while not waiting.is_empty() {
    invariant if client.is_base(rules) { fitting.are_zero(extras) }

    var batch = try cutter.next(input, () => spare_pages.pop() else input.new_page())
    for section in batch {
      invariant if client.is_base(rules) { fitting.are_zero(extras) }

      indexes = waiting.swap_remove(section.name() else continue) else continue
      piece = try bench.tracing.read(section.pages).whole_piece()
      traced = bench.tracing.points
      blending.blend(traced, rules.grade_of(piece), client, edit bench.shape, edit bench.along)
      for index in indexes {
        target = wanted[index].on(piece).target(client.lengths[index], traced, bench.shape)
        extras[index] = target.extra(bench.shape)
      }
    }

    // Only a batch's first section can have more than a page.
    spare_pages.append(batch[0].pages.take())
  }

  extras
}

// What became of a section. It's `unfitted` if there was no plan, or it or its rules had a mistake.
type Outcome =
  | unfitted
  | misfit(Misfit)
  | fitted(pages: List<Page>, edges: List<(Size, Size, EdgeLength)>)

// A section that has been worked on. `source` is the text that it had.
type Work {
  reading: Reading,
  outcome: Outcome,
  girths: List<Girth> = [],  // those that the piece was fitted to
  source: ProofOnly<List<u8>>,
  change: ProofOnly<Change> = proof_only(Change {}),
}
  claim if @outcome is :fitted(pages, _) {
    spelling.has_same_lines(@source, sections.joined(pages))
  }
  claim if @outcome is :fitted(_, edges) {
    every (from, to, length) in edges { seams.is_length_of(length, @change, from, to) }
  }
  claim if @outcome is :fitted(_, _) and @reading.piece is some(piece) {
    order.is_sound(piece.marks, @change.darts, @change.traced, @change.shape)
  }
  claim if @outcome is :fitted(pages, _)
      and (@reading.piece is none or @change.shape == @change.traced) {
        sections.joined(pages) == @source
      }

spec fn Work.is_unmoved(self) -> Bool {
  @outcome is not :misfit(_) and @change.shape == @change.traced
}

fn work_on(edit bench: Bench, take section: Section, plan: Plan?) -> Work {
  proved require sections.are_whole_lines(section.pages)
  claim result.source == sections.joined(section.pages)
  claim if is_for_base(plan) { result.is_unmoved() }

  // The outline that's checked and measured is the one that's written, and the stride is the
  // rules'.
  claim if result.outcome is :fitted(pages, _) and result.reading.piece is not none {
    bench.tracing.is_of(section.pages)
      and result.change.traced == bench.tracing.points
      and plan is some(made)
      and result.change.stride == made.rules.stride
      and bench.tracing.is_rewritten(pages, result.change.shape)
  }

  source: ProofOnly<List<u8>> = proof_only(sections.joined(section.pages))
  reading = bench.tracing.read(section.pages)
  some(Plan { rules, client, trued, extras }) = plan
    else return Work { reading, outcome: :unfitted, source }
  if reading.piece is none {
    return Work { reading, outcome: :fitted(section.pages, []), source }
  }

  piece = reading.whole_piece() else return Work { reading, outcome: :unfitted, source }
  own = rules.grade_of(piece) catch _ { return Work { reading, outcome: :unfitted, source } }
  grade = nudges.applied(trued, piece, own)
  traced = TracedPiece(piece, bench.tracing.points)
  fitting.fit(traced, grade, client, extras, edit bench.shape, edit bench.along) catch e {
    return Work { reading, outcome: :misfit(e), source }
  }

  edges = rules.edges_on(piece).map(((from, to)) => {
    (from, to, tape.measure(traced.points, bench.shape, from, to, rules.stride))
  })

  change: ProofOnly<Change> = proof_only(
    Change { traced: traced.points, shape: bench.shape, darts: traced.darts, stride: rules.stride }
  )
  var pages = take section.pages
  bench.tracing.rewrite(edit pages, bench.shape, edit bench.spare)
  Work {
    reading,
    outcome: :fitted(pages, edges),
    girths: grade.levels.map(level => level.girth),
    source,
    change,
  }
}

fn next_batch(edit cutter: Cutter, input: Input) -> List<Section>? {
  claim if succeeds { sections.have_whole_lines(result else []) }
  claim if succeeds {
    cutter.given == old cutter.given + sections.text_of(result else [])
  }

  claim every contents: List<u8> {
    if succeeds and input.holds(contents) and (old cutter).follows(contents) {
      cutter.follows(contents) and (result is not none or cutter.given == contents)
    }
  }

  shelves.wait_for_room()
  batch = try cutter.next(input, () => Store.take_page() else input.new_page())
  Store.note_read(batch.sum(section => section.pages.sum(page => page.size)))
  batch
}

spec fn source_of(results: [Work]) -> [u8] { results.flat_map(work => work.source) }

fn work_through(take batch: List<Section>, plan: Plan?) -> List<Work> {
  proved require sections.have_whole_lines(batch)
  claim source_of(result) == sections.text_of(batch)
  claim if is_for_base(plan) {
    every work in result { work.is_unmoved() }
  }

  var bench = Store.take_bench(ThisCore.me()), results = List<Work>()
  for section in take batch { results.push(work_on(edit bench, section, plan)) }
  Store.put_bench(ThisCore.me(), bench)
  results
}

// The gown as far as it has been worked through. `source` is the text that it had that far.
pub type Alteration {
  pub readonly output: Output,
  pub readonly pieces: Pieces = Pieces(),
  pub readonly measured: Measured = Measured(),
  pub readonly girths: Set<Girth> = Set(),  // those that some piece was fitted to
  pub readonly are_graded: Bool = true,     // whether every piece's rules have been read
  misfit: Misfit? = none,                   // the first
  pub readonly source: ProofOnly<List<u8>>,
}
  claim @measured.changes.size == @pieces.all.size

  // Every piece has its marks in order, and no edge that folds back.
  claim if @are_graded and @misfit is none {
    every i, change in @measured.changes {
      order.is_sound(@pieces.all[i].marks, change.darts, change.traced, change.shape)
    }
  }

  // The output has every line, and every title, mark and comment.
  claim if @are_graded and @misfit is none { spelling.has_same_lines(@source, @output.added) }

  // If no point has moved, the output is the original, byte for byte.
  claim if @are_graded
      and @misfit is none
      and every change in @measured.changes { change.shape == change.traced } {
        @output.added == @source
      }

spec fn Alteration.is_unmoved(self) -> Bool {
  @misfit is none and every change in @measured.changes { change.shape == change.traced }
}

// Whether every piece was fitted, so that the output has them all.
pub spec fn Alteration.is_whole(self) -> Bool { @are_graded and @misfit is none }

fn Alteration.add(edit self, take work: Work) {
  claim if succeeds { @source == old @source + work.source }
  claim if (old self).is_unmoved() and work.is_unmoved() { @is_unmoved() }

  Work { reading, outcome, girths, source, change } = take work
  (piece, has_piece) = (@pieces.all.size, reading.piece is not none)
  @pieces.add(reading)
  @girths.extend(girths)
  proof if @are_graded and @misfit is none and outcome is :fitted(pages, _) {
    spelling.same_lines_join(@source, @output.added, source, sections.joined(pages))
  }

  @source = proof_only(@source + source)
  if has_piece {
    @measured.add(piece, if outcome is :fitted(_, edges) { edges } else { [] }, change)
  }

  match take outcome {
    :unfitted => @are_graded = false
    :misfit(misfit) => if @misfit is none { @misfit = misfit }
    :fitted(pages, _) => if @are_graded and @misfit is none { write(pages, edit @output) }
  }
}

fn write(take pages: List<Page>, edit output: Output) {
  claim output.added == old output.added + sections.joined(pages)

  for page in take pages {
    output.add(page)
    Store.put_page(page)
  }
}

fn Alteration.add_all(edit self, take results: List<Work>) {
  claim if succeeds { @source == old @source + source_of(results) }
  claim if (old self).is_unmoved() and every work in results { work.is_unmoved() } { @is_unmoved() }

  for work in take results { @add(work) }
  Store.note_written()
}

// Fails with the first mistake in the outlines. With no plan, it only reads them. The output is
// whole if every piece was graded and none was a misfit, but it's for the caller to save.
pub fn alter(input: Input, plan: Plan?, take output: Output) -> Alteration {
  proved require output.added.is_empty()

  // It works through the whole file, and each part of it once.
  claim every contents: List<u8> {
    if succeeds and input.holds(contents) { result.source == contents }
  }

  // A client of the base size is never a misfit, and gets the original.
  claim if succeeds and is_for_base(plan) and result.are_graded {
    result.is_whole() and result.output.added == result.source
  }

  cutter = Cutter(input)
  var begun = output
  begun.add(cutter.byte_order_mark)
  (done, _ended) = with Store = Shelves(cores.count()) {
    cores.fold_stream(
      cutter,
      (edit source) => next_batch(edit source, input),
      :in_order,
      Alteration { output: begun, source: proof_only(begun.added) },
      (take batch) => work_through(batch, plan),
      (edit total, take results) => total.add_all(results),
    )
  }

  prove done.source == _ended.given
  prove every contents: List<u8> {
    if input.holds(contents) { _ended.follows(contents) }
  }

  done.pieces.check()
  done
}

// A band that can't take its length is reported before any piece whose marks would cross.
pub fn Alteration.check_fit(self, plan: Plan) {
  claim if @are_graded { succeeds == @is_whole() }

  misfit = @misfit else return
  for piece in @pieces.all {
    fitting.check_bands(piece, plan.rules.grade_of(piece).bands, plan.extras)
  }

  fail misfit
}

pub fn Alteration.into_output(take self) -> Output {
  proved require @is_whole()
  claim identical(result, @output)

  take @output
}
