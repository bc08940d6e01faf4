// Measures an edge as a tape would lie along it. Distances here are in micrometres.
//
// A dense tracing zigzags by its last digit, and adding up every step would count that as length.
// So an edge is measured in strides of at least some length, which only bend at a corner.
// This file lays the strides, and corners.stet finds the corners.
import masks
import cpu/simd512
import ./formulas { Strides }
import ./outlines { Points, furthest }
import ./units { Stride }

part corners, proofs/tape

// How many points are tried at once, for the end of a stride.
const block_points = 32

// A tape whose last two strides went from the point at `earlier` to `start`, and on to `end`, which
// is at (x, y). It has yet to try the points from `next` on.
type Tape {
  least: Stride,
  length: F64 = 0.0,
  earlier: Size,
  start: Size,
  end: Size,
  x: i32,
  y: i32,
  heading: Way = Way {},  // from `earlier` to `start`
  last: Way = Way {},     // from `start` to `end`
  next: Size,
}

fn Tape.new(points: Points, at: Size, least: Stride) -> Tape {
  Tape { least, earlier: at, start: at, end: at, x: points.xs[at], y: points.ys[at], next: at + 1 }
}

// Returns the length from one point onward to another, past the outline's end if need be: as it was
// traced, and in its new shape.
pub fn measure(traced: Points, shape: Points, from: Size, to: Size, least: Stride) -> (F64, F64) {
  require shape.xs.size == traced.xs.size
  proved require traced.are_within(furthest) and shape.are_within(furthest)
  claim identical(result.0, formulas.edge_length(traced, from, to, least))
  claim identical(result.1, formulas.edge_length(shape, from, to, least))

  var before = Tape(traced, from, least), after = Tape(shape, from, least)
  if to < from {
    lay_both(edit before, traced, edit after, shape, traced.count())
    (before.next, after.next) = (0, 0)
  }

  lay_both(edit before, traced, edit after, shape, to)
  before.finish(traced, to)
  after.finish(shape, to)
  (before.length, after.length)
}

// A stride's corner is added with the next stride, so the last is followed by one of no length.
fn Tape.finish(edit self, points: Points, at: Size) {
  @stride_to(points, at)
  @stride_to(points, at)
}

// Each stride has to wait for the last, so two tapes are laid in little more time than one.
simd fn lay_both(edit first: Tape, traced: Points, edit second: Tape, shape: Points, past: Size) {
  proved require traced.are_within(furthest) and shape.are_within(furthest)
  proved require first.is_near_origin() and second.is_near_origin()
  claim first.is_near_origin() and second.is_near_origin()
  claim identical(first.strides(), (old first).strides().along(traced, old first.next, past))
  claim identical(second.strides(), (old second).strides().along(shape, old second.next, past))

  simd512.enable()
  var one = first, other = second
  while one.next < past or other.next < past {
    invariant one.follows(first, traced, past) and other.follows(second, shape, past)

    spec earlier = (one, other)
    one.advance(traced, past)
    other.advance(shape, past)

    // The points that a tape passed over in lanes are those that it would have passed one by one.
    proof {
      advancing_follows(first, earlier.0, one, traced, past)
      advancing_follows(second, earlier.1, other, shape, past)
    }
  }

  (first, second) = (one, other)
}

// Takes a stride, or passes over some points that are too near for one.
inline fn Tape.advance(edit self, points: Points, past: Size) {
  proved require @is_near_origin() and points.are_within(furthest)
  claim @is_near_origin() and @is_advance_of(old self, points, past)

  (xs, ys) = (points.xs[..past], points.ys[..past])
  at = @next
  if at >= xs.size { return }
  if @is_far_from(xs[at], ys[at]) {
    @stride_to(points, at)
    @next = at + 1
  } else if at + block_points > xs.size {
    @next = at + 1
  } else {
    far = masks.bitmask_x32(k => @is_far_from(xs[at + k], ys[at + k]))
    if far == 0 {
      @next = at + block_points
    } else {
      end = at + far.trailing_zeros()
      @stride_to(points, end)
      @next = end + 1
    }
  }
}

// A point that's a whole stride away on one axis is far enough however much further it is, so the
// squares fit in 32 bits. Single precision couldn't tell a long stride from one that's just short.
//
// The differences never wrap, as the claim shows. They only have that form because it needs no test
// in each lane.
inline fn Tape.is_far_from(self, x: i32, y: i32) -> Bool {
  proved require @is_near_origin() and x.abs() <= furthest and y.abs() <= furthest
  claim result == formulas.is_a_stride(x - @x, y - @y, @least)

  least = u32(@least.units)
  (dx, dy) = (min((x -% @x).abs(), least), min((y -% @y).abs(), least))
  dx * dx + dy * dy >= least * least
}

// Takes a stride, and adds what the one before it cut off any corner.
inline fn Tape.stride_to(edit self, points: Points, at: Size) {
  claim identical(@strides(), (old self).strides().to(points, at))

  ahead = @way_to(points, at)
  if @has_cut_corner(points, at, ahead) { @length += longest_detour(points, @start, @end) }
  @length += ahead.length()
  (@earlier, @start, @end) = (@start, @end, at)
  (@heading, @last) = (@last, ahead)
  (@x, @y) = (points.xs[at], points.ys[at])
}

data Way { x: F64 = 0.0, y: F64 = 0.0 }

inline fn way(points: Points, from: Size, to: Size) -> Way {
  Way { x: F64(points.xs[to]) - F64(points.xs[from]), y: F64(points.ys[to]) - F64(points.ys[from]) }
}

// The way from the end of the last stride.
inline fn Tape.way_to(self, points: Points, at: Size) -> Way {
  Way { x: F64(points.xs[at]) - F64(@x), y: F64(points.ys[at]) - F64(@y) }
}

inline fn Way.plus(self, other: Way) -> Way { Way { x: @x + other.x, y: @y + other.y } }
inline fn Way.dot(self, other: Way) -> F64 { @x * other.x + @y * other.y }
inline fn Way.length(self) -> F64 { @dot(self).sqrt() }
