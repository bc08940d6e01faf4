// Measures an edge as a tape would lie along it. Distances here are in micrometres.
//
// A dense tracing zigzags by its last digit, and adding up every step would count that as length.
// So an edge is measured in strides of at least some length, which only bend at a corner.
import masks
import cpu/simd512
import ./formulas { Strides }
import ./outlines { Points }
import ./units { Stride }

part proofs/tape

// How many points are tried at once, for the end of a stride.
const reach = 32

// A tape whose last two strides went from the point at `earlier` to `start`, and on to `end`, which
// is at (x, y). It has yet to try the points from `next` on.
type Tape {
  least: Stride,
  length: F64 = 0.0,
  earlier: Size,
  start: Size,
  end: Size,
  x: i32,
  y: i32,
  heading: Way = Way {},  // from `earlier` to `start`
  last: Way = Way {},     // from `start` to `end`
  next: Size,
}

fn Tape.new(points: Points, at: Size, least: Stride) -> Tape {
  Tape { least, earlier: at, start: at, end: at, x: points.xs[at], y: points.ys[at], next: at + 1 }
}

// No two points this near to the origin are too far apart to subtract.
const furthest = 1_000_000_000

// Returns the length from one point onward to another, past the outline's end if need be: as it was
// traced, and in its new shape.
pub fn measure(traced: Points, shape: Points, from: Size, to: Size, least: Stride) -> (F64, F64) {
  require shape.xs.size == traced.xs.size
  proved require traced.are_within(furthest) and shape.are_within(furthest)
  claim identical(result.0, formulas.edge_length(traced, from, to, least))
  claim identical(result.1, formulas.edge_length(shape, from, to, least))

  var before = Tape(traced, from, least), after = Tape(shape, from, least)
  if to < from {
    lay_both(edit before, traced, edit after, shape, traced.count())
    (before.next, after.next) = (0, 0)
  }

  lay_both(edit before, traced, edit after, shape, to)
  before.finish(traced, to)
  after.finish(shape, to)
  (before.length, after.length)
}

// A stride's corner is added with the next stride, so the last is followed by one of no length.
fn Tape.finish(edit self, points: Points, at: Size) {
  @stride_to(points, at)
  @stride_to(points, at)
}

// Each stride has to wait for the last, so two tapes are laid in little more time than one.
simd fn lay_both(edit first: Tape, traced: Points, edit second: Tape, shape: Points, past: Size) {
  proved require traced.are_within(furthest) and shape.are_within(furthest)
  proved require first.is_in_reach() and second.is_in_reach()
  claim first.is_in_reach() and second.is_in_reach()
  claim identical(first.strides(), (old first).strides().along(traced, old first.next, past))
  claim identical(second.strides(), (old second).strides().along(shape, old second.next, past))

  simd512.enable()
  var one = first, other = second
  while one.next < past or other.next < past {
    invariant one.follows(first, traced, past) and other.follows(second, shape, past)

    spec earlier = (one, other)
    one.advance(traced, past)
    other.advance(shape, past)

    // The points that a tape passed over in lanes are those that it would have passed one by one.
    proof {
      advancing_follows(first, earlier.0, one, traced, past)
      advancing_follows(second, earlier.1, other, shape, past)
    }
  }

  (first, second) = (one, other)
}

// Takes a stride, or passes over some points that are too near for one.
inline fn Tape.advance(edit self, points: Points, past: Size) {
  proved require @is_in_reach() and points.are_within(furthest)
  claim @is_in_reach() and @is_advance_of(old self, points, past)

  (xs, ys) = (points.xs[..past], points.ys[..past])
  at = @next
  if at >= xs.size { return }
  if @is_far_from(xs[at], ys[at]) {
    @stride_to(points, at)
    @next = at + 1
  } else if at + reach > xs.size {
    @next = at + 1
  } else {
    far = masks.bitmask_x32(k => @is_far_from(xs[at + k], ys[at + k]))
    if far == 0 {
      @next = at + reach
    } else {
      end = at + far.trailing_zeros()
      @stride_to(points, end)
      @next = end + 1
    }
  }
}

// A point that's a whole stride away on one axis is far enough however much further it is, so the
// squares fit in 32 bits. Single precision couldn't tell a long stride from one that's just short.
inline fn Tape.is_far_from(self, x: i32, y: i32) -> Bool {
  proved require @is_in_reach() and x.abs() <= furthest and y.abs() <= furthest
  claim result == formulas.is_a_stride(x - @x, y - @y, @least)

  least = u32(@least.units)
  (dx, dy) = (min((x -% @x).abs(), least), min((y -% @y).abs(), least))
  dx * dx + dy * dy >= least * least
}

// A straight stride cuts any corner that's in it. That shows once the next has been taken, since
// one of the two has then turned from the stride before them, unless the next has a corner too.
inline fn Tape.stride_to(edit self, points: Points, at: Size) {
  claim identical(@strides(), (old self).strides().to(points, at))

  ahead = @way_to(points, at)
  if has_turned(@heading, @last)
      or has_turned(@heading, ahead)
      or (@is_out_of_line(points, ahead) and @has_sharp_corner(points, at)) {
    @length += longest_detour(points, @start, @end)
  }

  @length += ahead.length()
  (@earlier, @start, @end) = (@start, @end, at)
  (@heading, @last) = (@last, ahead)
  (@x, @y) = (points.xs[at], points.ys[at])
}

// Whether the last stride is worth searching for a corner, given the next. At a step, two strides
// lead well to the side of the one before or after them, as they don't on a curve that turns too
// little to show. On a flight of steps, a stride's own middle is well to its side.
inline fn Tape.is_out_of_line(self, points: Points, ahead: Way) -> Bool {
  claim result == @strides().is_out_of_line(points, (ahead.x, ahead.y))

  steps = points.steps_between(@start, @end)
  if steps < 2 { return false }
  (middle, least) = (points.after(@start, steps / 2), F64(@least.units))
  strays(@last.plus(ahead), @heading, 0.75 * least)
    or strays(@heading.plus(@last), ahead, 0.75 * least)
    or strays(@way_to(points, middle), @last, 0.25 * least)
}

// Whether the edge turns sharply at a point of the last stride, and runs straight for a stride on
// each side of it. A zigzag, a curve or a smaller detail wavers too much there for the length that
// it adds.
inline fn Tape.has_sharp_corner(self, points: Points, at: Size) -> Bool {
  claim result == @strides().has_sharp_corner(points, at)

  (corner, least) = (find_corner(points, @start, @end), F64(@least.units))
  behind = stride_from(points, corner, -1, points.steps_between(@earlier, corner), least)
  ahead = stride_from(points, corner, 1, points.steps_between(corner, at), least)
  if not has_turned(way(points, behind, corner), way(points, corner, ahead), sharp_turn) {
    return false
  }

  wavering = longest_detour(points, behind, corner) + longest_detour(points, corner, ahead)
  detour(points, behind, corner, ahead) > 4.0 * wavering
}

data Way { x: F64 = 0.0, y: F64 = 0.0 }

inline fn way(points: Points, from: Size, to: Size) -> Way {
  Way { x: F64(points.xs[to]) - F64(points.xs[from]), y: F64(points.ys[to]) - F64(points.ys[from]) }
}

// The way from the end of the last stride.
inline fn Tape.way_to(self, points: Points, at: Size) -> Way {
  Way { x: F64(points.xs[at]) - F64(@x), y: F64(points.ys[at]) - F64(@y) }
}

inline fn Way.plus(self, other: Way) -> Way { Way { x: @x + other.x, y: @y + other.y } }
inline fn Way.dot(self, other: Way) -> F64 { @x * other.x + @y * other.y }
inline fn Way.length(self) -> F64 { @dot(self).sqrt() }

// These angles are given as the squares of their cosines.
const clear_turn = 0.75  // 30 degrees, which is more than a zigzag turns a stride
const sharp_turn = 0.33  // 55 degrees, which is more than from a grid's side to its diagonal

// Whether they differ by more than an angle, or one has no direction.
inline fn has_turned(a: Way, b: Way, angle: F64 = clear_turn) -> Bool {
  a.dot(b) <= 0.0 or a.dot(b) * a.dot(b) < angle * a.dot(a) * b.dot(b)
}

// Whether `lead` goes further than `most` to either side of `line`.
inline fn strays(lead: Way, line: Way, most: F64) -> Bool {
  aside = line.x * lead.y - line.y * lead.x
  aside * aside > most * most * line.dot(line)
}

// How much longer it is to go from one point to another by way of a third.
fn detour(points: Points, from: Size, via: Size, to: Size) -> F64 {
  claim identical(result, formulas.detour(points, from, via, to))

  way(points, from, via).length() + way(points, via, to).length() - way(points, from, to).length()
}

// The most that any one point between two others adds to the way.
fn longest_detour(points: Points, from: Size, to: Size) -> F64 {
  claim identical(result, formulas.longest_detour(points, from, to))

  detour(points, from, find_corner(points, from, to), to)
}

// The point between two others by which the way is longest, or else the first of the two.
fn find_corner(points: Points, from: Size, to: Size) -> Size {
  claim result == formulas.corner(points, from, to)

  var corner = from, longest = way(points, from, from).length() + way(points, from, to).length()
  for steps in 1..points.steps_between(from, to) {
    invariant corner == formulas.corner_within(points, from, to, steps - 1)
    invariant identical(longest, formulas.way_by(points, from, corner, to))

    at = points.after(from, steps)
    length = way(points, from, at).length() + way(points, at, to).length()
    if length > longest { (corner, longest) = (at, length) }
  }

  corner
}

// Goes forward or backward to the first point that's a stride from `from`, but for `most` steps at
// most.
fn stride_from(points: Points, from: Size, step: Int, most: Size, least: F64) -> Size {
  claim result == formulas.stride_from(points, from, step, 1, most, least)

  for taken in 1..most {
    invariant formulas.stride_from(points, from, step, 1, most, least)
      == formulas.stride_from(points, from, step, taken, most, least)

    at = points.after(from, taken * step)
    if way(points, from, at).length() >= least { return at }
  }

  points.after(from, most * step)
}
