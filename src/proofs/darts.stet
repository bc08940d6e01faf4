// The terms in which claims describe a dart.
part of darts

// Whether its ends have passed by no more than 0.1 mm, beyond any passing as traced.
pub spec fn Dart.is_right_way_out(self, traced: Points, shape: Points) -> Bool {
  opaque
  traced.has(@first)
    and traced.has(@second)
    and shape.has(@first)
    and shape.has(@tip)
    and shape.has(@second)
    and {
      excess = @passing(shape, shape) - max(@passing(traced, shape), 0)
      excess <= 0 or excess * excess <= 100 * 100 * agreement(shape, shape, @first, @tip)
    }
}

// How far its ends have passed in `points`, across its first leg in `shape`, times that leg's
// length.
spec fn Dart.passing(self, points: Points, shape: Points) -> Int {
  require points.has(@first), points.has(@second), shape.has(@first), shape.has(@tip)

  (leg_x, leg_y) = (shape.xs[@tip] - shape.xs[@first], shape.ys[@tip] - shape.ys[@first])
  (x, y) = (points.xs[@second] - points.xs[@first], points.ys[@second] - points.ys[@first])
  @side * (leg_x * y - leg_y * x)
}

// Whether two points were traced at most 2 mm apart, with one on each leg of a dart.
pub spec fn face_across_dart(darts: [Dart], traced: Points, a: Int, b: Int) -> Bool {
  opaque
  traced.has(a)
    and traced.has(b)
    and agreement(traced, traced, a, b) <= 2000 * 2000
    and any dart in darts { dart.spans(traced, a, b) or dart.spans(traced, b, a) }
}

spec fn Dart.spans(self, points: Points, up: Int, down: Int) -> Bool {
  steps_from(points, up, @tip) <= steps_from(points, @first, @tip)
    and steps_from(points, @tip, down) <= steps_from(points, @tip, @second)
}

spec fn steps_from(points: Points, from: Int, to: Int) -> Int {
  if to < from { to + points.xs.size - from } else { to - from }
}
