import random
import ./samples

test "a dart is found just if it goes into its piece, however densely that's traced" (seed: u32) {
  var rng = random.new(seed), path = Points { xs: [0], ys: [0] }, corners = List<Size>()
  (inward, side) = (2 * rng.below(2) - 1, 2 * rng.below(2) - 1)
  tip = (rng.below(121) - 60, inward * (20 + rng.below(70)))
  for (x, y) in [tip, (0, 0), (70, 0), (70, 100), (-70, 100), (-70, 0)] {
    samples.trace_to(
      edit rng,
      edit path,
      1000 * x * side,
      1000 * y,
      [200, 3000, 200_000][rng.below(3)],
    )
    corners.push(path.count() - 1)
  }

  // The outline may begin at any of its points.
  (count, shift) = (path.count(), rng.below(path.count()))
  traced = samples.points_begun_at(path, count - shift)
  ends = [shift, (corners[1] + shift) % count]
  marks = ends.sorted().map(at => Mark { name: "m{at}", kind: :notch, at, y: 0 })
  found = find_darts(marks, traced)
  expect found.size == Int(inward == 1)
  for dart in found {
    expect (dart.first, dart.second, dart.side) == (ends[0], ends[1], side)
    expect way(traced, dart.first, dart.tip) == (1000 * tip.0 * side, 1000 * tip.1)
  }
}
