// Checks that a reshaped piece still has its marks in order.
//
// A mark stays on its own point of the outline, so the list of marks can't change. What can go
// wrong is on the paper: a large move can carry one mark past another, or fold an edge back.
import ./lanes
import ./outlines { Mark, Points }

// Whether the way from point a to point b still leads forward, rather than nowhere or backward.
// Points that were traced on one spot have no such way, and are left to `swapped_marks`.
pub spec fn stays_in_order(traced: Points, shape: Points, a: Int, b: Int) -> Bool {
  (old_x, old_y) = (traced.xs[b] - traced.xs[a], traced.ys[b] - traced.ys[a])
  (new_x, new_y) = (shape.xs[b] - shape.xs[a], shape.ys[b] - shape.ys[a])
  (old_x == 0 and old_y == 0) or old_x * new_x + old_y * new_y > 0
}

pub spec fn are_in_order(marks: [Mark], traced: Points, shape: Points) -> Bool {
  every mark in marks { traced.has(mark.at) and shape.has(mark.at) } and every j in 0..marks.size {
    every i in 0..j { stays_in_order(traced, shape, marks[i].at, marks[j].at) }
  }
}

// Returns the positions in `marks` of two that have met or passed each other. It tries every pair,
// since the two legs of a dart can cross though neither passes the tip between them.
pub fn crossed_marks(marks: [Mark], traced: Points, shape: Points) -> (Size, Size)? {
  require traced.ys.size == traced.xs.size
  require shape.xs.size == traced.xs.size, shape.ys.size == traced.xs.size
  require marks.all(mark => mark.at < traced.xs.size)

  claim (result is none) == are_in_order(marks, traced, shape)

  for j in 0..marks.size {
    for i in 0..j {
      (a, b) = (marks[i].at, marks[j].at)
      ((old_x, old_y), (new_x, new_y)) = (way(traced, a, b), way(shape, a, b))
      if (old_x != 0 or old_y != 0) and old_x * new_x + old_y * new_y <= 0 { return (i, j) }
    }
  }

  none
}

// Returns the positions in `marks` of two that were traced one after the other on one spot, and
// have parted against the way that the outline runs there.
pub fn swapped_marks(marks: [Mark], traced: Points, shape: Points) -> (Size, Size)? {
  claim if shape == traced { result is none }

  count = traced.count()
  for j in 0..marks.size {
    i = if j == 0 { marks.size - 1 } else { j - 1 }
    (a, b) = (marks[i].at, marks[j].at)
    parting = way(shape, a, b)
    if way(traced, a, b) != (0, 0) or parting == (0, 0) { continue }
    before = first_apart(traced, a, -1) else continue
    after = first_apart(traced, a, 1) else continue

    // The outline may leave the spot between them, as it does at a closed dart.
    if (after - a).floor_mod(count) < (b - a).floor_mod(count) { continue }
    if progress(parting, way(traced, before, a)) + progress(parting, way(traced, a, after)) < 0.0 {
      return (i, j)
    }
  }

  none
}

// Returns the first point from which the outline runs backward. Rounding alone can turn a step of a
// micrometre or two around, so a short one is followed on until its direction is clear.
pub fn first_fold(traced: Points, shape: Points) -> Size? {
  proved require traced.are_places() and shape.are_within(1_000_000_000)
  claim if shape == traced { result is none }

  var next: Size = 0
  while lanes.find_turned_step(traced, shape, next) is some(at) {
    if first_apart(shape, at, 1) is some(end)
        and progress(way(traced, at, end), way(shape, at, end)) < 0.0 {
      return at
    }

    next = at + 1
  }

  none
}

// How far `move` goes in the direction of `heading`.
fn progress(move: (Int, Int), heading: (Int, Int)) -> F64 {
  F64(move.0 * heading.0 + move.1 * heading.1) / F64(heading.0).hypot(F64(heading.1))
}

// A way that's shorter than this, in micrometres, owes too much of its direction to rounding.
const least_way = 100

// Goes around the outline, forward or backward, to the first point that's `least_way` from `from`.
fn first_apart(points: Points, from: Size, step: Int) -> Size? {
  count = points.count()
  for taken in 1..count {
    at = (from + taken * step).floor_mod(count)
    (x, y) = way(points, from, at)
    if x * x + y * y >= least_way * least_way { return at }
  }

  none
}

fn way(points: Points, from: Size, to: Size) -> (Int, Int) {
  (Int(points.xs[to]) - points.xs[from], Int(points.ys[to]) - points.ys[from])
}
