// Moves a piece's points to the client's sizes.
//
// A point takes its move from the landmarks on either side, by how far along the outline it is. At
// each of the piece's levels that's their move in the client's size for that girth, and between two
// levels it's a smooth blend of the two.
import ./client { Client }
import ./grade { Grade, Landmark, Level }
import ./lanes { Blend, Ramp, Span }
import ./outlines { Points }
import ./units { Mm }

// Replaces `shape` with the moved points. `along` is only room to work in. Both can be used again
// for the next piece, which saves allocating and clearing them.
pub fn blend(
  traced: Points,
  grade: Grade,
  client: Client,
  edit shape: Points,
  edit along: List<F64>,
) {
  count = traced.count()
  shape.resize(count)
  ramps = [ramp_after(grade.levels, 0), ramp_after(grade.levels, 1)]
  lead = grade.landmarks[0].at
  lead_length = measure(traced, 0, lead, 0.0, edit along)
  var start = lead_length
  for index, from in grade.landmarks {
    is_last = index + 1 == grade.landmarks.size
    to = grade.landmarks[if is_last { 0 } else { index + 1 }]
    (from_x, from_y) = blends(from, grade.levels, client)
    (to_x, to_y) = blends(to, grade.levels, client)
    past = if is_last { count } else { to.at }
    end = measure(traced, from.at, past, start, edit along)
    length = if is_last { lead_length - start + end } else { end - start }
    span = Span { start, length, x: [from_x, to_x], y: [from_y, to_y] }
    lanes.blend(span, ramps, along[..past - from.at], from.at, traced, edit shape)

    // The last span carries on past the outline's end, to the first landmark.
    if is_last {
      _ = measure(traced, 0, lead, 0.0, edit along)
      lanes.blend(Span { ..span, start: start - end }, ramps, along[..lead], 0, traced, edit shape)
    }

    start = end
  }
}

// Begins `along` with the distances of the points from `first` up to `past`, and returns that
// one's.
fn measure(traced: Points, first: Size, past: Size, start: F64, edit along: List<F64>) -> F64 {
  along.grow_to(past - first, 0.0)
  lanes.distances(traced, first, start, edit along[..past - first])
}

// If there's no next level, any ramp will do, since the size doesn't change over it.
fn ramp_after(levels: [Level], index: Size) -> Ramp {
  if index + 1 >= levels.size { return Ramp(0, 1) }
  Ramp(i32(levels[index].y.units), i32(levels[index + 1].y.units))
}

// A landmark's blend on each axis. A piece with fewer than three levels repeats its last.
fn blends(landmark: Landmark, levels: [Level], client: Client) -> (Blend, Blend) {
  moves = levels.map(level => landmark.move(client.sizing(level.girth).position))
  (first, second, third) = (moves[0], moves[min(1, moves.size - 1)], moves[moves.size - 1])
  (axis_blend(first.x, second.x, third.x), axis_blend(first.y, second.y, third.y))
}

fn axis_blend(first: Mm, second: Mm, third: Mm) -> Blend {
  Blend {
    first: F32(first.units),
    to_second: F32((second - first).units),
    to_third: F32((third - second).units),
  }
}
