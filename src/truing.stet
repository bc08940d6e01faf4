// Finds the nudges that make flagged seams meet.
//
// A seam's length needn't rise or fall steadily with a share, so every share is tried. The pieces
// that can change are held in memory for that, and are fitted and measured just as they will be
// when they're written.
import parallel
import ./alteration { Alteration, Plan }
import ./blending
import ./client { Client }
import ./files { Input }
import ./fitting
import ./grade { Grade }
import ./lengths { Target }
import ./nudges { Nudge, Share, Truing }
import ./outlines { Piece, Pieces, Points, Tracing, furthest }
import ./rules { Rules }
import ./seams { Comparison, Edge, Seam }
import ./sections { Cutter }
import ./tape
import ./traced_piece { TracedPiece }
import ./units { Mm, Stride }

// Whether a seam that has a `true` line is flagged.
pub fn is_needed(all_seams: [Seam], rows: [Comparison]) -> Bool {
  for at, seam in all_seams {
    if rows[at].is_flagged and not seam.leeways.is_empty() { return true }
  }

  false
}

pub spec fn keeps_seams(before: [Comparison], after: [Comparison]) -> Bool {
  every at, row in after {
    if row.is_flagged { before.get(at)?.is_flagged == true }
  }
}

pub spec fn meets_where_trued(trued: [Nudge], rows: [Comparison]) -> Bool {
  every row in rows {
    every nudge in trued {
      if nudge.seam == row.name { not row.is_flagged }
    }
  }
}

// Whether every seam that met before the nudges still does, and so does each that they were for.
pub fn is_harmless(trued: [Nudge], before: [Comparison], after: [Comparison]) -> Bool {
  claim if result {
    keeps_seams(before, after) and meets_where_trued(trued, after)
  }

  for at, row in after {
    if not row.is_flagged { continue }
    if not before[at].is_flagged or trued.any(nudge => nudge.seam == row.name) { return false }
  }

  true
}

// A piece that truing may reshape.
type Panel { traced: TracedPiece, grade: Grade }
  claim @grade.is_valid()

// The target of a length that a `true` line can change, so that its bands have to make that up.
// It's at `index` among the rules' lengths, and is measured on `piece`.
data KeptLength { index: Size, piece: Size, target: Target }

// The gown with the truing so far in place. `panels` goes by each piece's position in the file.
type Gown {
  client: read Client,
  stride: Stride,
  seams: [Seam],
  kept_lengths: List<KeptLength>,
  panels: Map<Size, Panel>,
  extras: List<Mm>,
  edge_lengths: Map<Edge, F64>,
}

// Some nudges that might be added to the gown, and what its lengths would then need.
data Trial { nudges: List<Nudge>, extras: List<Mm> }

// Trues a gown that `plan` has fitted without any nudges. Returns none if the outlines no longer
// have that gown's pieces.
pub fn find(input: Input, plan: Plan, untrued: Alteration, all_seams: [Seam]) -> Truing? {
  changeable = find_changeable(plan.rules, untrued.pieces, all_seams)
  points = try read_points(input, plan.rules, untrued.pieces.all, all_seams, changeable)
  var gown = Gown(plan, untrued, all_seams, changeable, points)
  var found = List<Nudge>()
  for seam in all_seams {
    if seam.leeways.is_empty() or gown.meets(seam) { continue }
    best = gown.best_candidate(seam) else continue
    trial = gown.trial(seam, best.share)
    gown.accept(trial)
    found.extend(trial.nudges)
  }

  Truing { nudges: found, extras: gown.extras }
}

// Returns the positions of the lengths that a `true` line can change.
fn find_changeable(rules: Rules, pieces: Pieces, all_seams: [Seam]) -> List<Size> {
  leeways = all_seams.flat_map(seam => seam.leeways)
  var changeable = List<Size>()
  for index, (length, position) in lengths.read_lengths(rules.length_lines, pieces) {
    piece = pieces.all[position]
    (own, marks) = (rules.grade_of(piece), [length.low, length.high])
    if leeways.any(leeway => marks.any(mark => leeway.can_lift(mark, piece, own))) {
      changeable.push(index)
    }
  }

  changeable
}

spec fn are_places(points: Map<Size, Points>) -> Bool {
  every _, traced in points { traced.are_places() }
}

// Reads the pieces that have a mark to nudge, or a band for a length that a nudge can change.
fn read_points(
  input: Input,
  rules: Rules,
  pieces: [Piece],
  all_seams: [Seam],
  changeable: [Size],
) -> Map<Size, Points>? {
  claim if succeeds and result is some(points) { are_places(points) }

  nudged = Set.of(all_seams.flat_map(seam => seam.leeways.map(leeway => leeway.piece)))
  var points = Map<Size, Points>(), position: Size = 0, cutter = Cutter(input), tracing = Tracing()
  while cutter.next(input, () => input.new_page()) is some(batch) {
    for section in batch {
      if section.name() is none { continue }
      piece = try pieces.get(position)
      if nudged.has(piece.name)
          or rules.grade_of(piece).bands.any(band => changeable.has(band.length)) {
        if tracing.read(section.pages).whole_piece() != piece { return none }
        points[position] = tracing.points
      }

      position += 1
    }
  }

  if position == pieces.size { points } else { none }
}

fn Gown.new(
  plan: Plan,
  untrued: Alteration,
  all_seams: [Seam],
  changeable: [Size],
  points: Map<Size, Points>,
) -> Gown {
  proved require are_places(points)

  var panels = Map<Size, Panel>()
  for position, traced in points {
    piece = untrued.pieces.all[position]
    panels[position] = Panel {
      traced: TracedPiece(piece, traced),
      grade: plan.rules.grade_of(piece),
    }
  }

  all_lengths = lengths.read_lengths(plan.rules.length_lines, untrued.pieces)
  kept_lengths = changeable.map(index => {
    (length, piece) = all_lengths[index]
    panel = panels[piece]
    sized = blending.new_blend(panel.traced.points, panel.grade, plan.client)
    target = length.target(plan.client.lengths[index], panel.traced.points, sized)
    KeptLength { index, piece, target }
  })

  Gown {
    client: plan.client,
    stride: plan.rules.stride,
    seams: all_seams,
    kept_lengths,
    panels,
    extras: plan.extras,
    edge_lengths: untrued.measured.as_fitted(),
  }
}

// What a share mustn't spoil. Each has a position among the pieces or the seams.
type Condition = fits(piece: Size) | still_meets(seam: Size)

// A share that makes its own seam meet, and how far that then is from its ease.
data Candidate { share: Share, miss: i128 }

spec fn Candidate.is_better_than(self, other: Candidate) -> Bool {
  if @miss != other.miss { return @miss < other.miss }
  if @share == -other.share { @share > 0 } else { @share.abs() < other.share.abs() }
}

fn Gown.best_candidate(self, seam: Seam) -> Candidate? {
  // The one that's chosen spoils nothing.
  claim if result is some(chosen) {
    @candidates(seam).has(chosen)
      and every condition in @conditions() { @holds(@trial(seam, chosen.share), condition) }
  }

  // Any that's passed over for a worse one, or for none, spoils something.
  claim every other in @candidates(seam) {
    (result is some(chosen) and not other.is_better_than(chosen))
      or any condition in @conditions() { not @holds(@trial(seam, other.share), condition) }
  }

  var candidates = @candidates(seam)
  spec all = candidates
  conditions = @conditions()
  while candidates.min_by(other => (other.miss, other.share.abs(), other.share < 0)) is some(best) {
    invariant every other in candidates { all.has(other) }
    invariant every other in all {
      candidates.has(other)
        or any condition in conditions { not @holds(@trial(seam, other.share), condition) }
    }

    trial = @trial(seam, best.share)
    broken =
      parallel.find_where(conditions, condition => not @holds(trial, condition)) else return best

    // What stops one share is likely to stop others, and is far quicker to try than the whole gown.
    candidates =
      parallel.filter(candidates, other => @holds(@trial(seam, other.share), conditions[broken]))
  }

  none
}

fn Gown.candidates(self, seam: Seam) -> List<Candidate> {
  // Every share is tried.
  claim every share in -100..=100 {
    if @candidate(seam, share) is some(found) { result.has(found) }
  }

  parallel.filled_by(201, at => @candidate(seam, at - 100)).filter_map(candidate => candidate)
}

fn Gown.candidate(self, seam: Seam, share: Share) -> Candidate? {
  difference = try @difference(@trial(seam, share), seam)
  if seam.meets(difference) { Candidate { share, miss: seam.miss(difference) } } else { none }
}

fn Gown.conditions(self) -> List<Condition> {
  @panels.map((piece, _) => Condition.fits(piece))
    + List.filled_by(@seams.size, seam => Condition.still_meets(seam))
}

fn Gown.holds(self, trial: Trial, condition: Condition) -> Bool {
  match condition {
    :fits(piece) => @reshaped(trial, piece) is none or @shape(trial, @panels[piece]) is not none
    :still_meets(at) => not @meets(@seams[at]) or @would_meet(trial, @seams[at])
  }
}

fn Gown.meets(self, seam: Seam) -> Bool { seam.meets(seam.difference(@edge_lengths)) }

fn Gown.would_meet(self, trial: Trial, seam: Seam) -> Bool {
  @difference(trial, seam) is some(difference) and seam.meets(difference)
}

fn Gown.trial(self, seam: Seam, share: Share) -> Trial {
  added = seam.leeways.map(leeway => leeway.nudge(share))
  var extras = copy @extras, blended = Points {}, along = List<F64>()
  for kept in @kept_lengths {
    panel = @panels[kept.piece]
    if not panel.has_any(added) { continue }
    blending.blend(panel.traced.points, panel.grade_with(added), @client, edit blended, edit along)
    extras[kept.index] = kept.target.extra(blended)
  }

  Trial { nudges: added, extras }
}

fn Panel.has_any(self, added: [Nudge]) -> Bool {
  added.any(nudge => nudge.piece == @traced.piece.name)
}

fn Panel.grade_with(self, added: [Nudge]) -> Grade { nudges.applied(added, @traced.piece, @grade) }

// The piece at this position, if the trial moves a mark of it or changes a band of it.
fn Gown.reshaped(self, trial: Trial, piece: Size) -> read Panel? {
  panel = try @panels.get(piece)
  is_stretched = panel.grade.bands.any(band => trial.extras[band.length] != @extras[band.length])
  if is_stretched or panel.has_any(trial.nudges) { panel } else { none }
}

// Returns none if the piece wouldn't fit.
fn Gown.shape(self, trial: Trial, panel: Panel) -> Points? {
  claim if result is some(points) { points.are_within(furthest) }

  var shape = Points {}, along = List<F64>()
  nudged = panel.grade_with(trial.nudges)
  fitting.fit(panel.traced, nudged, @client, trial.extras, edit shape, edit along) catch _ {
    return none
  }

  shape
}

// Returns none if a piece that has one of the edges wouldn't fit.
fn Gown.measure(self, trial: Trial, edges: [Edge]) -> Map<Edge, F64>? {
  var measured = Map.of(edges, edge => (edge, @edge_lengths[edge]))
  for piece, its_edges in edges.group_by(edge => edge.piece) {
    panel = @reshaped(trial, piece) else continue
    shape = try @shape(trial, panel)
    for edge in its_edges {
      measured[edge] = tape.measure(panel.traced.points, shape, edge.from, edge.to, @stride).1
    }
  }

  measured
}

fn Gown.difference(self, trial: Trial, seam: Seam) -> Mm? {
  seam.difference(try @measure(trial, seam.sewn + seam.onto))
}

fn Gown.accept(edit self, trial: Trial) {
  @edge_lengths = @measure(trial, @edge_lengths.keys()) else panic("every piece was found to fit")
  for _, edit panel in @panels { panel.grade = panel.grade_with(trial.nudges) }
  @extras = trial.extras
}
