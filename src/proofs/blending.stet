// Why blending a span at a time gives what blending a point at a time does.
part of blending

spec fn is_blended(traced: Points, grade: Grade, client: Client, at: Int, x: i32, y: i32) -> Bool {
  require traced.has(at), grade.landmarks.size > 0, grade.levels.size > 0

  move = formulas.blended_move(traced, grade, client, at)
  formulas.has_moved_by(traced.xs[at], x, move.0, formulas.tolerance)
    and formulas.has_moved_by(traced.ys[at], y, move.1, formulas.tolerance)
    and x.abs() <= furthest_blended
    and y.abs() <= furthest_blended
    and if grade.is_still_for(client) { x == traced.xs[at] and y == traced.ys[at] }
}

spec fn follows_levels(ramp: Ramp, levels: [Level], index: Size) -> Bool {
  if index + 1 >= levels.size { return ramp.start == 0 and ramp.end == 1 }
  ramp.start == levels[index].y.units and ramp.end == levels[index + 1].y.units
}

// Whether the span is the one that follows the landmark at `index`, and has the point at `at`,
// which is `distance` along the outline.
spec fn is_span_of(
  span: Span,
  traced: Points,
  grade: Grade,
  client: Client,
  index: Int,
  at: Int,
  distance: F64,
) -> Bool {
  landmarks = grade.landmarks
  if not (0 <= index < landmarks.size and grade.levels.size > 0) { return false }
  is_last = index + 1 == landmarks.size
  (from, to) = (landmarks[index], landmarks[if is_last { 0 } else { index + 1 }])
  traced.has(at)
    and traced.has(from.at)
    and traced.has(to.at)
    and (if is_last { at >= from.at or at < to.at } else { from.at <= at < to.at })
    and (span.x[0].moves, span.y[0].moves) == formulas.moves_of(from, grade.levels, client)
    and (span.x[1].moves, span.y[1].moves) == formulas.moves_of(to, grade.levels, client)
    and identical(span.gone(distance), formulas.gone(traced, from.at, to.at, at))
}

// Whether the lanes, given this span, put the point at `at` where the plain formulas do.
spec fn blends_plainly(
  span: Span,
  ramps: [Ramp; 2],
  traced: Points,
  grade: Grade,
  client: Client,
  at: Int,
  distance: F64,
) -> Bool {
  require traced.has(at), grade.landmarks.size > 0, grade.levels.size > 0

  gone = span.gone(distance)
  0.0 <= gone <= 1.000001 and every x: i32 {
    every y: i32 {
      if lanes.is_mixed(span.x, ramps, traced.ys[at], gone, traced.xs[at], x)
          and lanes.is_mixed(span.y, ramps, traced.ys[at], gone, traced.ys[at], y) {
        is_blended(traced, grade, client, at, x, y)
      }
    }
  }
}

proof fn span_is_plain(
  span: Span,
  ramps: [Ramp; 2],
  traced: Points,
  grade: Grade,
  client: Client,
  index: Int,
  at: Int,
  distance: F64,
) {
  require traced.are_places(), grade.is_valid()
  require follows_levels(ramps[0], grade.levels, 0), follows_levels(ramps[1], grade.levels, 1)
  require is_span_of(span, traced, grade, client, index, at, distance)
  claim blends_plainly(span, ramps, traced, grade, client, at, distance)

  landmarks = grade.landmarks
  (from, to) =
    (landmarks[index], landmarks[if index + 1 == landmarks.size { 0 } else { index + 1 }])
  formulas.gone_is_a_share(traced, from.at, to.at, at)
  prove (landmarks.find_last_where(landmark => landmark.at <= at) else landmarks.size - 1) == index
  prove identical(
    formulas.smooth(ramps[1].plain_share(traced.ys[at])),
    formulas.level_share(grade.levels, 1, traced.ys[at]),
  )
}
