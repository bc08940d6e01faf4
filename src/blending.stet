// Moves a piece's points to the client's sizes.
//
// A point takes its move from the landmarks on either side, by how far along the outline it is. At
// each of the piece's levels that's their move in the client's size for that girth, and between two
// levels it's a smooth blend of the two.
import ./client { Client }
import ./grade { Grade, Landmark, Level }
import ./lanes { Blend, Ramp, Span }
import ./outlines { Points }
import ./units { Mm }

pub fn blend(traced: Points, grade: Grade, client: Client) -> Points {
  along = lanes.distances(traced)
  count = traced.count()
  ramps = [ramp_after(grade.levels, 0), ramp_after(grade.levels, 1)]
  var xs = copy traced.xs, ys = copy traced.ys
  for index, from in grade.landmarks {
    is_last = index + 1 == grade.landmarks.size
    to = grade.landmarks[if is_last { 0 } else { index + 1 }]
    (from_x, from_y) = blends(from, grade.levels, client)
    (to_x, to_y) = blends(to, grade.levels, client)
    start = along[from.at]
    length = along[to.at] - start + if is_last { along[count] } else { 0.0 }
    span = Span { start, length, x: [from_x, to_x], y: [from_y, to_y] }
    end = if is_last { count } else { to.at }
    lanes.blend(span, ramps, along[from.at..end], edit xs[from.at..end], edit ys[from.at..end])

    // The last span carries on past the outline's end, to the first landmark.
    if is_last {
      rest = Span { ..span, start: start - along[count] }
      lanes.blend(rest, ramps, along[..to.at], edit xs[..to.at], edit ys[..to.at])
    }
  }

  Points { xs, ys }
}

// If there's no next level, any ramp will do, since the size doesn't change over it.
fn ramp_after(levels: [Level], index: Size) -> Ramp {
  if index + 1 >= levels.size { return Ramp(0, 1) }
  Ramp(i32(levels[index].y.units), i32(levels[index + 1].y.units))
}

// A landmark's blend on each axis. A piece with fewer than three levels repeats its last.
fn blends(landmark: Landmark, levels: [Level], client: Client) -> (Blend, Blend) {
  moves = levels.map(level => landmark.move(client.sizing(level.girth).position))
  (first, second, third) = (moves[0], moves[min(1, moves.size - 1)], moves[moves.size - 1])
  (axis_blend(first.x, second.x, third.x), axis_blend(first.y, second.y, third.y))
}

fn axis_blend(first: Mm, second: Mm, third: Mm) -> Blend {
  Blend {
    first: F32(first.units),
    to_second: F32((second - first).units),
    to_third: F32((third - second).units),
  }
}
