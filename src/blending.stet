// Moves a piece's points to the client's sizes.
//
// A point takes its move from the landmarks on either side, by how far along the outline it is. At
// each of the piece's levels that's their move in the client's size for that girth, and between two
// levels it's a smooth blend of the two.
import ./client { Client }
import ./formulas { Moves }
import ./grade { Grade, Landmark, Level }
import ./lanes { Blend, Ramp, Span }
import ./outlines { Points }

// Whether every point is within the tolerance of where the plain version puts it.
pub spec fn is_blend(traced: Points, grade: Grade, client: Client, shape: Points) -> Bool {
  grade.landmarks.size > 0 and grade.levels.size > 0 and every at in 0..traced.xs.size {
    traced.has(at) and shape.has(at) and {
      (x, y) = formulas.blended_move(traced, grade, client, at)
      formulas.has_moved_by(traced.xs[at], shape.xs[at], x, formulas.tolerance)
        and formulas.has_moved_by(traced.ys[at], shape.ys[at], y, formulas.tolerance)
    }
  }
}

// Replaces `shape` with the moved points. `along` is only room to work in. Both can be used again
// for the next piece, which saves allocating and clearing them.
pub fn blend(
  traced: Points,
  grade: Grade,
  client: Client,
  edit shape: Points,
  edit along: List<F64>,
) {
  require grade.levels.size > 0, grade.landmarks.size > 0
  require grade.landmarks.all(landmark => landmark.at < traced.xs.size)
  proved require traced.are_places() and grade.is_valid()

  claim shape.xs.size == traced.xs.size and shape.are_within(104_000_000)
  claim is_blend(traced, grade, client, shape)

  // If no landmark moves in the client's sizes, no point does.
  claim if grade.is_still_for(client) { shape == traced }

  count = traced.count()
  shape.resize(count)
  ramps = [ramp_after(grade.levels, 0), ramp_after(grade.levels, 1)]
  lead = grade.landmarks[0].at
  lead_length = measure(traced, 0, lead, 0.0, edit along)
  var start = lead_length
  for index, from in grade.landmarks {
    invariant shape.xs.size == count and shape.ys.size == count
    invariant index == grade.landmarks.size
      or identical(start, formulas.distance_to(traced, grade.landmarks[index].at))
    invariant every at in 0..count {
      if index == grade.landmarks.size or lead <= at < grade.landmarks[index].at {
        is_blended(traced, grade, client, at, shape.xs[at], shape.ys[at])
      }
    }

    is_last = index + 1 == grade.landmarks.size
    to = grade.landmarks[if is_last { 0 } else { index + 1 }]
    (from_x, from_y) = blends(from, grade.levels, client)
    (to_x, to_y) = blends(to, grade.levels, client)
    past = if is_last { count } else { to.at }
    end = measure(traced, from.at, past, start, edit along)
    length = if is_last { end - start + lead_length } else { end - start }
    span = Span { start, length, x: [from_x, to_x], y: [from_y, to_y] }
    prove every at in from.at..past {
      is_span_of(span, traced, grade, client, index, at, along[at - from.at])
    }

    prove every i in 0..past - from.at {
      blends_plainly(span, ramps, traced, grade, client, from.at + i, along[i])
    } by {
      span_is_plain(span, ramps, traced, grade, client, index, from.at + i, along[i])
    }

    lanes.blend(span, ramps, along[..past - from.at], from.at, traced, edit shape)
    prove every at in from.at..past {
      is_blended(traced, grade, client, at, shape.xs[at], shape.ys[at])
    } by {
      prove blends_plainly(span, ramps, traced, grade, client, at, along[at - from.at])
    }

    // The last span carries on past the outline's end, to the first landmark.
    if is_last {
      _ = measure(traced, 0, lead, 0.0, edit along)
      lap = Span { ..span, start: start - end }
      prove every at in 0..lead {
        blends_plainly(lap, ramps, traced, grade, client, at, along[at])
      } by {
        span_is_plain(lap, ramps, traced, grade, client, index, at, along[at])
      }

      lanes.blend(lap, ramps, along[..lead], 0, traced, edit shape)
      prove every at in 0..lead {
        is_blended(traced, grade, client, at, shape.xs[at], shape.ys[at])
      } by {
        prove blends_plainly(lap, ramps, traced, grade, client, at, along[at])
      }
    }

    start = end
  }
}

spec fn is_blended(traced: Points, grade: Grade, client: Client, at: Int, x: i32, y: i32) -> Bool {
  require traced.has(at), grade.landmarks.size > 0, grade.levels.size > 0

  move = formulas.blended_move(traced, grade, client, at)
  formulas.has_moved_by(traced.xs[at], x, move.0, formulas.tolerance)
    and formulas.has_moved_by(traced.ys[at], y, move.1, formulas.tolerance)
    and x.abs() <= 104_000_000
    and y.abs() <= 104_000_000
    and if grade.is_still_for(client) { x == traced.xs[at] and y == traced.ys[at] }
}

// Begins `along` with the distances of the points from `first` up to `past`, and returns that
// one's.
fn measure(traced: Points, first: Size, past: Size, start: F64, edit along: List<F64>) -> F64 {
  proved require identical(start, formulas.distance_to(traced, first))
  claim 0 <= past - first <= along.size
  claim every i in 0..past - first { identical(along[i], formulas.distance_to(traced, first + i)) }
  claim identical(result, formulas.distance_to(traced, past))

  along.grow_to(past - first, 0.0)
  lanes.distances(traced, first, start, edit along[..past - first])
}

// If there's no next level, any ramp will do, since the size doesn't change over it.
fn ramp_after(levels: [Level], index: Size) -> Ramp {
  claim follows_levels(result, levels, index)

  if index + 1 >= levels.size { return Ramp(0, 1) }
  Ramp(i32(levels[index].y.units), i32(levels[index + 1].y.units))
}

spec fn follows_levels(ramp: Ramp, levels: [Level], index: Size) -> Bool {
  if index + 1 >= levels.size { return ramp.start == 0 and ramp.end == 1 }
  ramp.start == levels[index].y.units and ramp.end == levels[index + 1].y.units
}

// Whether the span is the one that follows the landmark at `index`, and has the point at `at`,
// which is `distance` along the outline.
spec fn is_span_of(
  span: Span,
  traced: Points,
  grade: Grade,
  client: Client,
  index: Int,
  at: Int,
  distance: F64,
) -> Bool {
  landmarks = grade.landmarks
  if not (0 <= index < landmarks.size and grade.levels.size > 0) { return false }
  is_last = index + 1 == landmarks.size
  (from, to) = (landmarks[index], landmarks[if is_last { 0 } else { index + 1 }])
  traced.has(at)
    and traced.has(from.at)
    and traced.has(to.at)
    and (if is_last { at >= from.at or at < to.at } else { from.at <= at < to.at })
    and (span.x[0].moves, span.y[0].moves) == formulas.moves_of(from, grade.levels, client)
    and (span.x[1].moves, span.y[1].moves) == formulas.moves_of(to, grade.levels, client)
    and identical(span.gone(distance), formulas.gone(traced, from.at, to.at, at))
}

// Whether the lanes, given this span, put the point at `at` where the plain version does.
spec fn blends_plainly(
  span: Span,
  ramps: [Ramp; 2],
  traced: Points,
  grade: Grade,
  client: Client,
  at: Int,
  distance: F64,
) -> Bool {
  require traced.has(at), grade.landmarks.size > 0, grade.levels.size > 0

  gone = span.gone(distance)
  0.0 <= gone <= 1.000001 and every x: i32 {
    every y: i32 {
      if lanes.is_mixed(span.x, ramps, traced.ys[at], gone, traced.xs[at], x)
          and lanes.is_mixed(span.y, ramps, traced.ys[at], gone, traced.ys[at], y) {
        is_blended(traced, grade, client, at, x, y)
      }
    }
  }
}

proof fn span_is_plain(
  span: Span,
  ramps: [Ramp; 2],
  traced: Points,
  grade: Grade,
  client: Client,
  index: Int,
  at: Int,
  distance: F64,
) {
  require traced.are_places(), grade.is_valid()
  require follows_levels(ramps[0], grade.levels, 0), follows_levels(ramps[1], grade.levels, 1)
  require is_span_of(span, traced, grade, client, index, at, distance)
  claim blends_plainly(span, ramps, traced, grade, client, at, distance)

  landmarks = grade.landmarks
  (from, to) =
    (landmarks[index], landmarks[if index + 1 == landmarks.size { 0 } else { index + 1 }])
  formulas.gone_is_a_share(traced, from.at, to.at, at)
  prove (landmarks.find_last_where(landmark => landmark.at <= at) else landmarks.size - 1) == index
  prove identical(
    formulas.smooth(ramps[0].plain_share(traced.ys[at])),
    formulas.level_share(grade.levels, 0, traced.ys[at]),
  )
  prove identical(
    formulas.smooth(ramps[1].plain_share(traced.ys[at])),
    formulas.level_share(grade.levels, 1, traced.ys[at]),
  )
  prove if grade.is_still_for(client) {
    span.x[0].moves.are_zero()
      and span.y[0].moves.are_zero()
      and span.x[1].moves.are_zero()
      and span.y[1].moves.are_zero()
  }
}

// A landmark's blend on each axis. A piece with fewer than three levels repeats its last.
fn blends(landmark: Landmark, levels: [Level], client: Client) -> (Blend, Blend) {
  require levels.size > 0

  claim (result.0.moves, result.1.moves) == formulas.moves_of(landmark, levels, client)

  moves = levels.map(level => landmark.move(client.sizing(level.girth).position))
  (first, second, third) = (moves[0], moves[min(1, moves.size - 1)], moves[moves.size - 1])
  (
    Blend(Moves { first: first.x, second: second.x, third: third.x }),
    Blend(Moves { first: first.y, second: second.y, third: third.y }),
  )
}
