// Exact geometry on an outline's points, for order.stet and darts.stet. Distances are in
// micrometres, and a walk from one point to another goes onward, past the end of the list if need
// be.
import masks
import ./outlines { Points }

part proofs/geometry

// How far it is from one point to another, on each axis.
pub type Way = (Int, Int)

pub fn way(points: Points, from: Size, to: Size) -> Way {
  (Int(points.xs[to]) - points.xs[from], Int(points.ys[to]) - points.ys[from])
}

pub fn dot(a: Way, b: Way) -> Int { a.0 * b.0 + a.1 * b.1 }

// This is positive if b leads to the left of a.
pub fn cross(a: Way, b: Way) -> Int { a.0 * b.1 - a.1 * b.0 }

pub fn length(heading: Way) -> F64 { F64(heading.0).hypot(F64(heading.1)) }

// How far `move` goes in the direction of `heading`.
pub fn progress(move: Way, heading: Way) -> F64 { F64(dot(move, heading)) / length(heading) }

pub inline fn squared_distance(points: Points, a: Size, b: Size) -> Int {
  dot(way(points, a, b), way(points, a, b))
}

// One step along the outline, forward or backward.
type Step = Int where it == 1 or it == -1

// Goes around the outline to the first point that's `least` from `from`, in fewer than `limit`
// steps.
pub fn first_apart(points: Points, from: Size, step: Step, least: Int, limit: Size) -> Size? {
  require from < points.xs.size, limit <= points.xs.size

  claim if result is some(at) {
    any steps in 1..limit {
      at == around(points, from, steps * step) and is_first_apart(points, from, step, least, steps)
    }
  } else {
    every steps in 1..limit {
      not is_apart(points, from, around(points, from, steps * step), least)
    }
  }

  for taken in 1..limit {
    invariant every fewer in 1..taken {
      not is_apart(points, from, around(points, from, fewer * step), least)
    }

    at = points.after(from, taken * step)
    prove at == around(points, from, taken * step)
    if squared_distance(points, from, at) >= least * least { return at }
  }

  none
}

// Of the points between two others, the first that's `least` from `from`.
pub fn first_apart_before(points: Points, from: Size, to: Size, least: Int) -> Size? {
  first_apart(points, from, 1, least, points.steps_between(from, to))
}

// Of the points between two others, the last that's furthest from `from`.
pub fn furthest_point(points: Points, from: Size, to: Size) -> Size {
  var furthest = from, most = 0
  (x, y) = (Int(points.xs[from]), Int(points.ys[from]))
  runs: [(Int, Int); 2] = if to < from {
    [(from, points.count()), (0, to)]
  } else {
    [(from, to), (0, 0)]
  }

  for (first, past) in runs {
    for at in first..past {
      (dx, dy) = (points.xs[at] - x, points.ys[at] - y)
      if dx * dx + dy * dy >= most { (furthest, most) = (at, dx * dx + dy * dy) }
    }
  }

  furthest
}

// Twice the area that the outline encloses, from one point to another on the same spot.
pub fn doubled_area(points: Points, from: Size, to: Size) -> i128 {
  var area: i128 = 0
  for steps in 0..points.steps_between(from, to) {
    (at, next) = (points.after(from, steps), points.after(from, steps + 1))
    area += cross(way(points, from, at), way(points, from, next))
  }

  max(area, -area)
}

// How many steps are tried at once, for the first that passes a height.
const block_steps = 63

// How many times the outline goes counterclockwise around (x, y), from one point onward to another
// and then straight back.
pub simd fn turns_around(points: Points, from: Size, to: Size, x: i32, y: i32) -> Int {
  var turns = crossing(points, to, from, x, y), at = from
  while at != to {
    if at + block_steps <= (if at < to { to } else { points.count() - 1 }) {
      block = points.ys[at..at + block_steps + 1]
      above = masks.bitmask_x64(k => block[k] > y)
      if above == 0 or ~above == 0 {
        at += block_steps
        continue
      }

      at += (above ^ (above >> 1)).trailing_zeros()
    }

    next = points.after(at, 1)
    turns += crossing(points, at, next, x, y)
    at = next
  }

  turns
}

// This is 1 if a step rises past the height y to the right of x, and -1 if it falls past it there.
inline fn crossing(points: Points, from: Size, to: Size, x: i32, y: i32) -> Int {
  rise = Int(points.ys[to] > y) - Int(points.ys[from] > y)
  if rise == 0 { return 0 }
  aside = cross(way(points, from, to), (Int(x) - points.xs[from], Int(y) - points.ys[from]))
  if rise * aside > 0 { rise } else { 0 }
}
