// Moves a piece's points to the client's sizes.
//
// A point takes its move from the landmarks on either side, by how far along the outline it is. At
// each of the piece's levels that's their move in the client's size for that girth, and between two
// levels it's a smooth blend of the two.
import ./client { Client }
import ./formulas { Moves }
import ./grade { Grade, Landmark, Level }
import ./lanes { Blend, Ramp, Span }
import ./outlines { Points }

part proofs/blending

// How far out a blended point can be, in micrometres. It was traced within 100 m of the origin, and
// `lanes.is_mixed` gives a loose bound of 4 m on its move.
pub const furthest_blended = 100_000_000 + 4_000_000

// Whether every point is within the tolerance of where the plain formulas put it.
pub spec fn is_blend(traced: Points, grade: Grade, client: Client, shape: Points) -> Bool {
  grade.landmarks.size > 0 and grade.levels.size > 0 and every at in 0..traced.xs.size {
    traced.has(at) and shape.has(at) and {
      (x, y) = formulas.blended_move(traced, grade, client, at)
      formulas.has_moved_by(traced.xs[at], shape.xs[at], x, formulas.tolerance)
        and formulas.has_moved_by(traced.ys[at], shape.ys[at], y, formulas.tolerance)
    }
  }
}

// Replaces `shape` with the moved points. `along` is only room to work in. Both can be used again
// for the next piece, which saves allocating and clearing them.
pub fn blend(
  traced: Points,
  grade: Grade,
  client: Client,
  edit shape: Points,
  edit along: List<F64>,
) {
  require grade.levels.size > 0, grade.landmarks.size > 0
  require grade.landmarks.all(landmark => landmark.at < traced.xs.size)
  proved require traced.are_places() and grade.is_valid()

  claim shape.xs.size == traced.xs.size and shape.are_within(furthest_blended)
  claim is_blend(traced, grade, client, shape)

  // If no landmark moves in the client's sizes, no point does.
  claim if grade.is_still_for(client) { shape == traced }

  count = traced.count()
  shape.resize(count)
  ramps = [ramp_after(grade.levels, 0), ramp_after(grade.levels, 1)]
  lead = grade.landmarks[0].at
  lead_length = measure(traced, 0, lead, 0.0, edit along)
  var start = lead_length
  for index, from in grade.landmarks {
    invariant shape.xs.size == count and shape.ys.size == count
    invariant index == grade.landmarks.size
      or identical(start, formulas.distance_to(traced, grade.landmarks[index].at))
    invariant every at in 0..count {
      if index == grade.landmarks.size or lead <= at < grade.landmarks[index].at {
        is_blended(traced, grade, client, at, shape.xs[at], shape.ys[at])
      }
    }

    is_last = index + 1 == grade.landmarks.size
    to = grade.landmarks[if is_last { 0 } else { index + 1 }]
    (from_x, from_y) = blends(from, grade.levels, client)
    (to_x, to_y) = blends(to, grade.levels, client)
    past = if is_last { count } else { to.at }
    end = measure(traced, from.at, past, start, edit along)
    length = if is_last { end - start + lead_length } else { end - start }
    span = Span { start, length, x: [from_x, to_x], y: [from_y, to_y] }
    prove every at in from.at..past {
      is_span_of(span, traced, grade, client, index, at, along[at - from.at])
    }

    prove every i in 0..past - from.at {
      blends_plainly(span, ramps, traced, grade, client, from.at + i, along[i])
    } by {
      span_is_plain(span, ramps, traced, grade, client, index, from.at + i, along[i])
    }

    lanes.blend(span, ramps, along[..past - from.at], from.at, traced, edit shape)
    prove every at in from.at..past {
      is_blended(traced, grade, client, at, shape.xs[at], shape.ys[at])
    }

    // The last span carries on past the outline's end, to the first landmark.
    if is_last {
      _ = measure(traced, 0, lead, 0.0, edit along)
      lap = Span { ..span, start: start - end }
      prove every at in 0..lead {
        blends_plainly(lap, ramps, traced, grade, client, at, along[at])
      } by {
        span_is_plain(lap, ramps, traced, grade, client, index, at, along[at])
      }

      lanes.blend(lap, ramps, along[..lead], 0, traced, edit shape)
    }

    start = end
  }
}

// As `blend`, but into new points.
pub fn new_blend(traced: Points, grade: Grade, client: Client) -> Points {
  proved require traced.are_places() and grade.is_valid()

  var shape = Points {}, along = List<F64>()
  blend(traced, grade, client, edit shape, edit along)
  shape
}

// Begins `along` with the distances of the points from `first` up to `past`, and returns that
// one's.
fn measure(traced: Points, first: Size, past: Size, start: F64, edit along: List<F64>) -> F64 {
  proved require identical(start, formulas.distance_to(traced, first))
  claim 0 <= past - first <= along.size
  claim every i in 0..past - first { identical(along[i], formulas.distance_to(traced, first + i)) }
  claim identical(result, formulas.distance_to(traced, past))

  along.grow_to(past - first, 0.0)
  lanes.distances(traced, first, start, edit along[..past - first])
}

// If there's no next level, any ramp will do, since the size doesn't change over it.
fn ramp_after(levels: [Level], index: Size) -> Ramp {
  claim follows_levels(result, levels, index)

  if index + 1 >= levels.size { return Ramp(0, 1) }
  Ramp(i32(levels[index].y.units), i32(levels[index + 1].y.units))
}

// A landmark's blend on each axis. A piece with fewer than three levels repeats its last.
fn blends(landmark: Landmark, levels: [Level], client: Client) -> (Blend, Blend) {
  require levels.size > 0

  claim (result.0.moves, result.1.moves) == formulas.moves_of(landmark, levels, client)

  moves = levels.map(level => landmark.move(client.sizing(level.girth).position))
  (first, second, third) = (moves[0], moves[min(1, moves.size - 1)], moves[moves.size - 1])
  (
    Blend(Moves { first: first.x, second: second.x, third: third.x }),
    Blend(Moves { first: first.y, second: second.y, third: third.y }),
  )
}
