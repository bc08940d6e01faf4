// Finds the corners that a tape's straight strides would cut. Distances here are in micrometres.
//
// Most show as a turn from one stride to the next. But the two corners of a step turn opposite
// ways, and can hide each other. So where the strides are out of line, the points are searched as
// well.
part of tape

// These angles are given as the squares of their cosines.
const clear_turn = 0.75  // 30 degrees, which is more than a zigzag turns a stride
const sharp_turn = 0.33  // 55 degrees, which is more than from a grid's side to its diagonal

// Strides are out of line beyond these distances to the side, which are shares of the least stride.
const most_drift = 0.75  // of two strides, from the line of the one before or after them
const most_bulge = 0.25  // of a stride's middle point, from its own line

// A hidden corner's detour has to be over this many times those of its two sides together.
const least_prominence = 4.0

// Whether the last stride may have cut a corner, given the next, which goes `ahead` to the point at
// `at`. One of the two has then turned from the stride before them, unless the corner is hidden.
inline fn Tape.has_cut_corner(self, points: Points, at: Size, ahead: Way) -> Bool {
  has_turned(@heading, @last, clear_turn)
    or has_turned(@heading, ahead, clear_turn)
    or (@is_out_of_line(points, ahead) and @has_sharp_corner(points, at))
}

// Whether the last stride is worth searching for a corner, given the next. At a step, two strides
// lead well to the side of the one before or after them, as they don't on a curve that turns too
// little to show. On a flight of steps, a stride's own middle is well to its side.
inline fn Tape.is_out_of_line(self, points: Points, ahead: Way) -> Bool {
  claim result == @strides().is_out_of_line(points, (ahead.x, ahead.y))

  steps = points.steps_between(@start, @end)
  if steps < 2 { return false }
  (middle, least) = (points.after(@start, steps / 2), F64(@least.units))
  strays(@last.plus(ahead), @heading, most_drift * least)
    or strays(@heading.plus(@last), ahead, most_drift * least)
    or strays(@way_to(points, middle), @last, most_bulge * least)
}

// Whether the edge turns sharply at a point of the last stride, and runs straight for a stride on
// each side of it. A zigzag, a curve or a smaller detail wavers too much there for the length that
// it adds.
inline fn Tape.has_sharp_corner(self, points: Points, at: Size) -> Bool {
  claim result == @strides().has_sharp_corner(points, at)

  (corner, least) = (find_corner(points, @start, @end), F64(@least.units))
  behind = stride_from(points, corner, -1, points.steps_between(@earlier, corner), least)
  ahead = stride_from(points, corner, 1, points.steps_between(corner, at), least)
  if not has_turned(way(points, behind, corner), way(points, corner, ahead), sharp_turn) {
    return false
  }

  wavering = longest_detour(points, behind, corner) + longest_detour(points, corner, ahead)
  detour(points, behind, corner, ahead) > least_prominence * wavering
}

// Whether they differ by more than an angle, or one has no direction.
inline fn has_turned(a: Way, b: Way, squared_cosine: F64) -> Bool {
  a.dot(b) <= 0.0 or a.dot(b) * a.dot(b) < squared_cosine * a.dot(a) * b.dot(b)
}

// Whether `lead` goes further than `most` to either side of `line`.
inline fn strays(lead: Way, line: Way, most: F64) -> Bool {
  aside = line.x * lead.y - line.y * lead.x
  aside * aside > most * most * line.dot(line)
}

// How much longer it is to go from one point to another by way of a third.
fn detour(points: Points, from: Size, via: Size, to: Size) -> F64 {
  claim identical(result, formulas.detour(points, from, via, to))

  way(points, from, via).length() + way(points, via, to).length() - way(points, from, to).length()
}

// The most that any one point between two others adds to the way.
fn longest_detour(points: Points, from: Size, to: Size) -> F64 {
  claim identical(result, formulas.longest_detour(points, from, to))

  detour(points, from, find_corner(points, from, to), to)
}

// The point between two others by which the way is longest, or else the first of the two.
fn find_corner(points: Points, from: Size, to: Size) -> Size {
  claim result == formulas.corner(points, from, to)

  var corner = from, longest = way(points, from, from).length() + way(points, from, to).length()
  for steps in 1..points.steps_between(from, to) {
    invariant corner == formulas.corner_within(points, from, to, steps - 1)
    invariant identical(longest, formulas.way_by(points, from, corner, to))

    at = points.after(from, steps)
    length = way(points, from, at).length() + way(points, at, to).length()
    if length > longest { (corner, longest) = (at, length) }
  }

  corner
}

// Goes forward or backward to the first point that's a stride from `from`, but for `most` steps at
// most.
fn stride_from(points: Points, from: Size, step: Int, most: Size, least: F64) -> Size {
  claim result == formulas.stride_from(points, from, step, 1, most, least)

  for taken in 1..most {
    invariant formulas.stride_from(points, from, step, 1, most, least)
      == formulas.stride_from(points, from, step, taken, most, least)

    at = points.after(from, taken * step)
    if way(points, from, at).length() >= least { return at }
  }

  points.after(from, most * step)
}
