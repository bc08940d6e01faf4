// The terms in which claims describe ways along an outline.
part of geometry

// The dot product of the way from a to b, as it was traced and as it is in `shape`.
pub spec fn agreement(traced: Points, shape: Points, a: Int, b: Int) -> Int {
  require traced.has(a), traced.has(b), shape.has(a), shape.has(b)

  (traced.xs[b] - traced.xs[a]) * (shape.xs[b] - shape.xs[a])
    + (traced.ys[b] - traced.ys[a]) * (shape.ys[b] - shape.ys[a])
}

// The point that's some steps further around the outline.
pub spec fn around(points: Points, from: Int, steps: Int) -> Int {
  (from + steps).floor_mod(max(points.xs.size, 1))
}

spec fn is_apart(points: Points, a: Int, b: Int, least: Int) -> Bool {
  points.has(a) and points.has(b) and agreement(points, points, a, b) >= least * least
}

// Whether it takes just this many steps, forward or backward, to get `least` from a point.
pub spec fn is_first_apart(points: Points, from: Int, step: Int, least: Int, steps: Int) -> Bool {
  is_apart(points, from, around(points, from, steps * step), least) and every fewer in 1..steps {
    not is_apart(points, from, around(points, from, fewer * step), least)
  }
}
