// Facts about distances along an outline.
part of formulas

pub proof fn distances_rise(points: Points, from: Int, to: Int) {
  require 0 <= from <= to <= points.xs.size, points.ys.size == points.xs.size
  claim distance_to(points, from) <= distance_to(points, to)
}

// A point that's between two landmarks takes a true mix of their moves.
pub proof fn gone_is_a_share(points: Points, from: Int, to: Int, at: Int) {
  require points.ys.size == points.xs.size, points.has(from), points.has(to), points.has(at)
  require if to > from { from <= at < to } else { at >= from or at < to }
  claim 0.0 <= gone(points, from, to, at) <= 1.000001

  distances_rise(points, from, points.xs.size)
  distances_rise(points, at, points.xs.size)
  if at >= from { distances_rise(points, from, at) }
  if at < to { distances_rise(points, at, to) }
  cases to > from, at >= from
}
