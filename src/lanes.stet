// The loops that visit every point, written so that each runs on whole vectors. All distances here
// are in micrometres. model.tests and plain.tests have the versions that they're compared with.
import cpu/simd512
import ./outlines { Points }

// Fills `along` with how far along the outline each point is, from the one at `first` on, which is
// at `start`. Returns the same for the point after those. After the last, that's the whole way
// around.
pub simd fn distances(points: Points, first: Size, start: F64, edit along: [F64]) -> F64 {
  require points.ys.size == points.xs.size, first + along.size <= points.xs.size

  simd512.enable()
  (xs, ys) = (points.xs[first..], points.ys[first..])
  var total = start, at: Size = 0

  // The sum takes one step at a time. Meanwhile, the lanes can find the next block's steps.
  while at + block_steps <= along.size and at + block_steps < xs.size {
    for i in at..at + block_steps { along[i] = step_length(xs, ys, i, i + 1) }
    for i in at..at + block_steps { (along[i], total) = (total, total + along[i]) }
    at += block_steps
  }

  for i in at..along.size {
    along[i] = total
    next = if first + i + 1 == points.xs.size { 0 } else { first + i + 1 }
    total += step_length(points.xs, points.ys, first + i, next)
  }

  total
}

const block_steps = 32

inline fn step_length(xs: [i32], ys: [i32], from: Size, to: Size) -> F64 {
  (dx, dy) = (F64(xs[to]) - F64(xs[from]), F64(ys[to]) - F64(ys[from]))
  (dx * dx + dy * dy).sqrt()
}

// A share that goes from 0 at one height to 1 at another, and is level beyond them.
pub type Ramp { start: i32, height: F32 }

pub fn Ramp.new(start: i32, end: i32) -> Ramp {
  require start != end

  Ramp { start, height: F32(end - start) }
}

// Subtracting before converting keeps this accurate far from the origin. Two coordinates are never
// far enough apart for that to wrap.
inline fn Ramp.share(self, y: i32) -> F32 { (F32(y -% @start) / @height).clamp(0.0, 1.0) }

// The same, but it starts and ends level, so that it leaves no corner in a seam.
inline fn Ramp.smooth_share(self, y: i32) -> F32 {
  share = @share(y)
  share * share * (3.0 - 2.0 * share)
}

// A landmark's move on one axis: in the size of the piece's first level, and what changes from
// there to the second level's size, and then to the third's.
pub data Blend { first: F32, to_second: F32, to_third: F32 }

inline fn Blend.at(self, second: F32, third: F32) -> F32 {
  @first + second * @to_second + third * @to_third
}

// The part of an outline from one landmark to the next. `start` is a distance along the outline.
pub data Span { start: F64, length: F64, x: [Blend; 2], y: [Blend; 2] }

// Moves some points that all lie in `span`, from the one at `first` on. `along` has their distances
// along the outline, and `ramps` lead from the piece's first level to its second, and from there to
// its third.
pub simd fn blend(
  span: Span,
  ramps: [Ramp; 2],
  along: [F64],
  first: Size,
  traced: Points,
  edit shape: Points,
) {
  simd512.enable()
  past = first + along.size
  (old_xs, old_ys) = (traced.xs[first..past], traced.ys[first..past])
  edit xs = shape.xs[first..past]
  edit ys = shape.ys[first..past]

  // If two landmarks were traced on one spot, the points between them go with the first.
  scale = if span.length > 0.0 { 1.0 / span.length } else { 0.0 }
  for i in 0..along.size {
    (second, third) = (ramps[0].smooth_share(old_ys[i]), ramps[1].smooth_share(old_ys[i]))
    gone = F32((along[i] - span.start) * scale)
    left = 1.0 - gone
    xs[i] =
      old_xs[i] +% nearest(left * span.x[0].at(second, third) + gone * span.x[1].at(second, third))
    ys[i] =
      old_ys[i] +% nearest(left * span.y[0].at(second, third) + gone * span.y[1].at(second, third))
  }
}

// Adds a share of `move` to each of `ys`, by the height at which that point was traced.
pub simd fn stretch(ramp: Ramp, move: F32, traced_ys: [i32], edit ys: [i32]) {
  require ys.size == traced_ys.size

  simd512.enable()
  for i in 0..ys.size { ys[i] +%= nearest(move * ramp.share(traced_ys[i])) }
}

// The dot product of the way from one point to another, as it was traced and as it is in `shape`.
// It's negative if that way has turned back.
inline fn agreement(traced: Points, shape: Points, from: Size, to: Size) -> F32 {
  F32(traced.xs[to] -% traced.xs[from]) * F32(shape.xs[to] -% shape.xs[from])
    + F32(traced.ys[to] -% traced.ys[from]) * F32(shape.ys[to] -% shape.ys[from])
}

// Returns the first point whose step to the next has turned back.
pub simd fn first_fold(traced: Points, shape: Points) -> Size? {
  require traced.xs.size > 0, traced.ys.size == traced.xs.size
  require shape.xs.size == traced.xs.size, shape.ys.size == traced.xs.size

  simd512.enable()
  last = traced.xs.size - 1
  for i in 0..last {
    if agreement(traced, shape, i, i + 1) < 0.0 { return i }
  }

  if agreement(traced, shape, last, 0) < 0.0 { last } else { none }
}

// How many of the points from `first` up to `past` aren't where they were traced.
pub simd fn count_moved(traced: Points, shape: Points, first: Size, past: Size) -> Int {
  claim if shape == traced { result == 0 }

  simd512.enable()
  (old_xs, old_ys) = (traced.xs[first..past], traced.ys[first..past])
  (xs, ys) = (shape.xs[first..past], shape.ys[first..past])
  var moved = 0
  for i in 0..xs.size { moved += Int((xs[i] != old_xs[i]) | (ys[i] != old_ys[i])) }
  moved
}

// A point starts within 100 m of the origin, and moves by at most 1 m for size and 100 m for
// length, which is far inside 32 bits. So nothing here clamps or wraps. Those forms are only used
// because they need no test in each lane.
inline fn nearest(move: F32) -> i32 {
  i32(move.round_half_even().to_int_clamped(-(1 << 30), 1 << 30))
}
