// The loops that visit every point, written so that each runs on whole vectors. All distances here
// are in micrometres. They're proved against formulas.stet, and tested against model.tests and
// stepwise.tests.
import cpu/simd512
import ./formulas { Moves }
import ./outlines { Place, Points, furthest }

part proofs/lanes

// Fills `along` with how far along the outline each point is, from the one at `first` on, which is
// at `start`. Returns the same for the point after those. After the last, that's the whole way
// around.
pub simd fn distances(points: Points, first: Size, start: F64, edit along: [F64]) -> F64 {
  require points.ys.size == points.xs.size, first + along.size <= points.xs.size
  proved require identical(start, formulas.distance_to(points, first))
  claim every i in 0..along.size { identical(along[i], formulas.distance_to(points, first + i)) }
  claim identical(result, formulas.distance_to(points, first + along.size))

  simd512.enable()
  (xs, ys) = (points.xs[first..], points.ys[first..])
  var total = start, at: Size = 0

  // The sum takes one step at a time. Meanwhile, the lanes can find the next block's steps.
  while at + block_steps <= along.size and at + block_steps < xs.size {
    for i in at..at + block_steps { along[i] = step_length(xs, ys, i, i + 1) }
    for i in at..at + block_steps {
      invariant are_distances(points, first, along, i, total)

      (along[i], total) = (total, total + along[i])
    }

    at += block_steps
  }

  for i in at..along.size {
    invariant are_distances(points, first, along, i, total)

    along[i] = total
    next = if first + i + 1 == points.xs.size { 0 } else { first + i + 1 }
    total += step_length(points.xs, points.ys, first + i, next)
  }

  total
}

const block_steps = 32

inline fn step_length(xs: [i32], ys: [i32], from: Size, to: Size) -> F64 {
  (dx, dy) = (F64(xs[to]) - F64(xs[from]), F64(ys[to]) - F64(ys[from]))
  (dx * dx + dy * dy).sqrt()
}

// A share that goes from 0 at one height to 1 at another, and is level beyond them.
pub type Ramp { pub readonly start: Place, pub readonly end: Place, height: F32 }
  claim @start != @end and identical(@height, F32(@end - @start))

pub fn Ramp.new(start: Place, end: Place) -> Ramp {
  require start != end

  Ramp { start, end, height: F32(end - start) }
}

pub spec fn Ramp.plain_share(self, y: i32) -> F64 { formulas.share(y, @start, @end) }

// Subtracting before converting keeps this accurate far from the origin.
inline fn Ramp.share(self, y: i32) -> F32 {
  proved require outlines.is_place(y)
  claim 0.0 <= result <= 1.0 and 0.0 <= @plain_share(y) <= 1.0
  claim (F64(result) - @plain_share(y)).abs() <= 2e-7

  proof ratio_is_near(y - @start, @end - @start)
  proof clamp_is_near(F32(y - @start) / @height, F64(y - @start) / F64(@end - @start))
  (F32(gap(@start, y)) / @height).clamp(0.0, 1.0)
}

// The same, but it starts and ends level, so that it leaves no corner in a seam.
inline fn Ramp.smooth_share(self, y: i32) -> F32 {
  proved require outlines.is_place(y)
  claim is_near_share(result, formulas.smooth(@plain_share(y)))

  share = @share(y)
  share * share * (3.0 - 2.0 * share)
}

// A landmark's move on one axis: in the size of the piece's first level, and what changes from
// there to the second level's size, and then to the third's.
pub type Blend { first: F32, to_second: F32, to_third: F32, pub readonly moves: ProofOnly<Moves> }
  claim identical(@first, F32(@moves.first.units))
  claim identical(@to_second, F32(@moves.second.units - @moves.first.units))
  claim identical(@to_third, F32(@moves.third.units - @moves.second.units))

pub fn Blend.new(moves: Moves) -> Blend {
  claim result.moves == moves

  Blend {
    first: F32(moves.first.units),
    to_second: F32((moves.second - moves.first).units),
    to_third: F32((moves.third - moves.second).units),
    moves: proof_only(moves),
  }
}

inline fn Blend.at(self, second: F32, third: F32) -> F32 {
  @first + second * @to_second + third * @to_third
}

// The part of an outline from one landmark to the next. `start` is a distance along the outline.
pub data Span { start: F64, length: F64, x: [Blend; 2], y: [Blend; 2] }

pub spec fn Span.gone(self, along: F64) -> F64 { formulas.share_of(along - @start, @length) }

// Whether one coordinate of a point has taken its mix of two landmarks' moves.
pub spec fn is_mixed(
  ends: [Blend; 2],
  ramps: [Ramp; 2],
  y: i32,
  gone: F64,
  traced: i32,
  fitted: i32,
) -> Bool {
  opaque
  (from, to) = (ends[0].moves, ends[1].moves)
  (second, third) =
    (formulas.smooth(ramps[0].plain_share(y)), formulas.smooth(ramps[1].plain_share(y)))
  formulas.has_moved_by(
    traced,
    fitted,
    formulas.mix(from, to, second, third, gone),
    formulas.tolerance,
  )
    and -4_000_000 <= fitted - traced <= 4_000_000
    and if from.are_zero() and to.are_zero() { fitted == traced }
}

// Moves some points that all lie in `span`, from the one at `first` on. `along` has their distances
// along the outline, and `ramps` lead from the piece's first level to its second, and from there to
// its third.
pub simd fn blend(
  span: Span,
  ramps: [Ramp; 2],
  along: [F64],
  first: Size,
  traced: Points,
  edit shape: Points,
) {
  proved require traced.are_places()
  proved require every distance in along { 0.0 <= span.gone(distance) <= 1.000001 }
  claim shape.xs.size == old shape.xs.size and shape.ys.size == old shape.ys.size
  claim every at in first..first + along.size {
    traced.has(at)
      and shape.has(at)
      and is_mixed(
        span.x,
        ramps,
        traced.ys[at],
        span.gone(along[at - first]),
        traced.xs[at],
        shape.xs[at],
      )
      and is_mixed(
        span.y,
        ramps,
        traced.ys[at],
        span.gone(along[at - first]),
        traced.ys[at],
        shape.ys[at],
      )
  }

  claim every at in 0..shape.xs.size {
    first <= at < first + along.size or shape.xs[at] == (old shape.xs)[at]
  }

  claim every at in 0..shape.ys.size {
    first <= at < first + along.size or shape.ys[at] == (old shape.ys)[at]
  }

  simd512.enable()
  past = first + along.size
  (old_xs, old_ys) = (traced.xs[first..past], traced.ys[first..past])
  edit xs = shape.xs[first..past]
  edit ys = shape.ys[first..past]

  // If two landmarks were traced on one spot, the points between them go with the first.
  scale = if span.length >= 0.5 { 1.0 / span.length } else { 0.0 }
  for i in 0..along.size {
    (second, third) = (ramps[0].smooth_share(old_ys[i]), ramps[1].smooth_share(old_ys[i]))
    gone = (along[i] - span.start) * scale
    prove identical(gone, span.gone(along[i]))
    proof mixing_is_near(span.x, ramps, old_ys[i], second, third, gone, old_xs[i])
    proof mixing_is_near(span.y, ramps, old_ys[i], second, third, gone, old_ys[i])
    xs[i] = shifted(old_xs[i], mix(span.x, second, third, F32(gone)))
    ys[i] = shifted(old_ys[i], mix(span.y, second, third, F32(gone)))
  }
}

inline fn mix(ends: [Blend; 2], second: F32, third: F32, gone: F32) -> F32 {
  (1.0 - gone) * ends[0].at(second, third) + gone * ends[1].at(second, third)
}

// Adds a share of `move` to each of `ys`, by the height at which that point was traced.
pub simd fn stretch(ramp: Ramp, move: Place, traced_ys: [i32], edit ys: [i32]) {
  require ys.size == traced_ys.size
  proved require every y in traced_ys { outlines.is_place(y) }
  proved require every y in ys { y.abs() <= furthest }
  claim every i in 0..ys.size { is_stretched(ramp, move, traced_ys[i], (old ys)[i], ys[i]) }

  simd512.enable()
  whole = F32(move)
  for i in 0..ys.size {
    share = ramp.share(traced_ys[i])
    proof stretching_is_near(move, share, ramp.plain_share(traced_ys[i]))
    ys[i] = shifted(ys[i], whole * share)
  }
}

// Whether a point that was traced at `y` has taken its share of a move, to within 0.002 mm and a
// millionth of that move.
pub spec fn is_stretched(ramp: Ramp, move: Place, y: i32, before: i32, after: i32) -> Bool {
  is_share_of(move, ramp.plain_share(y), after - before)
}

spec fn is_share_of(move: Place, share: F64, whole: Int) -> Bool {
  whole.abs() <= 3 * move.abs()
    and (F64(whole) - F64(move) * share).abs() <= 2.0 + 1e-6 * F64(max(Int(move), -Int(move)))
}

// The dot product of the way from one point to another, as it was traced and as it is in `shape`.
// It's negative if that way has turned back.
inline fn agreement(traced: Points, shape: Points, from: Size, to: Size) -> F32 {
  proved require traced.are_places() and shape.are_within(furthest)

  F32(gap(traced.xs[from], traced.xs[to])) * F32(gap(shape.xs[from], shape.xs[to]))
    + F32(gap(traced.ys[from], traced.ys[to])) * F32(gap(shape.ys[from], shape.ys[to]))
}

// This only has a wrapping form because that needs no test in each lane.
inline fn gap(from: i32, to: i32) -> i32 {
  proved require from.abs() <= furthest and to.abs() <= furthest
  claim result == to - from

  to -% from
}

// Whether the step from a point to the next, or from the last to the first, has turned by more than
// a right angle, as single precision sees it.
pub spec fn has_turned_back(traced: Points, shape: Points, at: Int) -> Bool {
  next = if at + 1 == traced.xs.size { 0 } else { at + 1 }
  traced.has(at)
    and traced.has(next)
    and shape.has(at)
    and shape.has(next)
    and F32(traced.xs[next] - traced.xs[at]) * F32(shape.xs[next] - shape.xs[at])
        + F32(traced.ys[next] - traced.ys[at]) * F32(shape.ys[next] - shape.ys[at])
      < 0.0
}

// Returns the first point, from the one at `first` on, whose step to the next has turned back.
pub simd fn find_turned_step(traced: Points, shape: Points, first: Size) -> Size? {
  require traced.xs.size > 0, traced.ys.size == traced.xs.size
  require shape.xs.size == traced.xs.size, shape.ys.size == traced.xs.size
  proved require traced.are_places() and shape.are_within(furthest)
  claim if shape == traced { result is none }
  claim if result is some(at) { at >= first and has_turned_back(traced, shape, at) }
  claim every at in first..(result else traced.xs.size) { not has_turned_back(traced, shape, at) }

  simd512.enable()
  last = traced.xs.size - 1
  for i in first..last {
    invariant every at in first..i { not has_turned_back(traced, shape, at) }

    if agreement(traced, shape, i, i + 1) < 0.0 { return i }
  }

  if first <= last and agreement(traced, shape, last, 0) < 0.0 { last } else { none }
}

// How many of the points from `first` up to `past` aren't where they were traced.
pub simd fn count_moved(traced: Points, shape: Points, first: Size, past: Size) -> Int {
  claim if result == 0 {
    every at in first..past { not traced.has_moved(shape, at) }
  }

  claim if result == past - first {
    every at in first..past { traced.has_moved(shape, at) }
  }

  simd512.enable()
  (old_xs, old_ys) = (traced.xs[first..past], traced.ys[first..past])
  (xs, ys) = (shape.xs[first..past], shape.ys[first..past])
  var moved = 0
  for i in 0..xs.size { moved += Int((xs[i] != old_xs[i]) | (ys[i] != old_ys[i])) }

  moved
}

// Whether a whole number of micrometres is as near to a move as the prover can tell rounding to be.
spec fn is_rounding(move: F32, whole: Int) -> Bool {
  -200_000_000 <= whole <= 200_000_000
    and (F64(whole) - F64(move)).abs() <= 1.52 + 3.1e-7 * F64(move).abs()
    and if move == 0.0 { whole == 0 }
}

// The clamp and the wrapping add are only here because they need no test in each lane.
inline fn shifted(coordinate: i32, move: F32) -> i32 {
  proved require coordinate.abs() <= furthest and move.abs() <= 1.01e8

  // Nothing clamps or wraps.
  claim move.round_half_even().to_int() == result - coordinate
  claim is_rounding(move, result - coordinate)

  prove (F64(move.round_half_even()) - F64(move)).abs() <= 0.51 + 3e-7 * F64(move).abs() by {
    cases move >= 0.0
  }

  whole = i32(move.round_half_even().to_int_clamped(-(1 << 30), 1 << 30))
  prove (F64(whole) - F64(move.round_half_even())).abs() <= 1.001
  prove move.round_half_even().abs() <= 1.1e8
  prove F64(whole).abs() <= 1.2e8
  prove -200_000_000 <= whole <= 200_000_000
  coordinate +% whole
}
