// The terms in which folds and darts are described.
part of order

// The dot product of the way from a to b, as it was traced and as it is in `shape`.
spec fn agreement(traced: Points, shape: Points, a: Int, b: Int) -> Int {
  require traced.has(a), traced.has(b), shape.has(a), shape.has(b)

  (traced.xs[b] - traced.xs[a]) * (shape.xs[b] - shape.xs[a])
    + (traced.ys[b] - traced.ys[a]) * (shape.ys[b] - shape.ys[a])
}

// The point that's some steps further around the outline.
spec fn around(points: Points, from: Int, steps: Int) -> Int {
  (from + steps).floor_mod(max(points.xs.size, 1))
}

spec fn is_apart(points: Points, a: Int, b: Int, least: Int) -> Bool {
  points.has(a) and points.has(b) and agreement(points, points, a, b) >= least * least
}

// Whether it takes just this many steps, forward or backward, to get `least` from a point.
spec fn is_first_apart(points: Points, from: Int, step: Int, least: Int, steps: Int) -> Bool {
  is_apart(points, from, around(points, from, steps * step), least) and every fewer in 1..steps {
    not is_apart(points, from, around(points, from, fewer * step), least)
  }
}

// Whether its ends have passed by no more than 0.1 mm, beyond any passing as traced.
spec fn Dart.is_right_way_out(self, traced: Points, shape: Points) -> Bool {
  opaque
  traced.has(@first)
    and traced.has(@second)
    and shape.has(@first)
    and shape.has(@tip)
    and shape.has(@second)
    and {
      excess = @passing(shape, shape) - max(@passing(traced, shape), 0)
      excess <= 0 or excess * excess <= 100 * 100 * agreement(shape, shape, @first, @tip)
    }
}

// How far its ends have passed in `points`, across its first leg in `shape`, times that leg's
// length.
spec fn Dart.passing(self, points: Points, shape: Points) -> Int {
  require points.has(@first), points.has(@second), shape.has(@first), shape.has(@tip)

  (leg_x, leg_y) = (shape.xs[@tip] - shape.xs[@first], shape.ys[@tip] - shape.ys[@first])
  (x, y) = (points.xs[@second] - points.xs[@first], points.ys[@second] - points.ys[@first])
  @side * (leg_x * y - leg_y * x)
}

// Whether two points were traced at most 2 mm apart, with one on each leg of a dart.
spec fn face_across_dart(darts: [Dart], traced: Points, a: Int, b: Int) -> Bool {
  opaque
  traced.has(a)
    and traced.has(b)
    and agreement(traced, traced, a, b) <= 2000 * 2000
    and any dart in darts { dart.spans(traced, a, b) or dart.spans(traced, b, a) }
}

spec fn Dart.spans(self, points: Points, up: Int, down: Int) -> Bool {
  steps_from(points, up, @tip) <= steps_from(points, @first, @tip)
    and steps_from(points, @tip, down) <= steps_from(points, @tip, @second)
}

spec fn steps_from(points: Points, from: Int, to: Int) -> Int {
  if to < from { to + points.xs.size - from } else { to - from }
}
