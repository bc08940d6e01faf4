import random
import ./gowns
import ./model
import ./plain
import ./samples { Scale }

test "an edge is as long as the plain version says" (seed: u32, scale: Scale) {
  var rng = random.new(seed)
  points = gowns.read_points(samples.any_piece(edit rng, scale).outlines)[0]
  (from, to) = (rng.below(points.count()), rng.below(points.count()))
  expected = model.tape(model.in_millimetres(points), from, to)
  expect (measure(points, points, from, to).0 / 1000.0 - expected).abs() <= 1e-6
}

test "the zigzag of a dense tracing isn't counted as length" {
  // This is a straight edge of 500 mm, traced on a grid of 0.1 mm. Its steps add up to 524 mm.
  points = Points {
    xs: List.filled_by(4001, i => i32(i * 100)),
    ys: List.filled_by(4001, i => i32((i * 3 + 2) / 4 * 100)),
  }

  expect (measure(points, points, 0, 4000).0 - 500_000.0).abs() <= 500.0
}

test "however dense the tracing, the strides are those of trying each point in turn" (seed: u32) {
  var rng = random.new(seed)
  count = 3 + rng.below(600)
  (traced, shape) = (samples.any_path(edit rng, count), samples.any_path(edit rng, count))
  (from, to) = (rng.below(count), rng.below(count))
  expect measure(traced, shape, from, to)
    == (plain.edge_length(traced, from, to), plain.edge_length(shape, from, to))
}

test "a stride of exactly a millimetre counts, and one that's just short doesn't" {
  var points = Points { xs: List.filled(80, i32(0)), ys: List.filled(80, i32(0)) }
  at = each(1, 2, 32, 33, 70)
  (points.xs[at], points.ys[at]) = (600, 800)
  expect measure(points, points, 0, 79) == (2000.0, 2000.0)
  (points.xs[at], points.ys[at]) = (999, 44)
  expect measure(points, points, 0, 79) == (0.0, 0.0)
}
