// Measures an edge as a tape would lie along it. Distances here are in micrometres.
import masks
import ./formulas { Strides }
import ./outlines { Points }

part proofs/tape

// A dense tracing zigzags by its last digit, and adding up every step would count that as length.
// So an edge is measured in strides of at least this much.
const least_stride: F32 = 1000.0

// How many points are tried at once, for the end of a stride.
const reach = 32

// A tape that has been laid as far as (x, y), and has yet to try the points from `next` on.
type Tape { length: F64 = 0.0, x: i32, y: i32, next: Size }

// No two points this near to the origin are too far apart to subtract.
const furthest = 1_000_000_000

// Returns the length from one point onward to another, past the outline's end if need be: as it was
// traced, and in its new shape.
pub fn measure(traced: Points, shape: Points, from: Size, to: Size) -> (F64, F64) {
  require shape.xs.size == traced.xs.size
  proved require traced.are_within(furthest) and shape.are_within(furthest)
  claim identical(result.0, formulas.edge_length(traced, from, to))
  claim identical(result.1, formulas.edge_length(shape, from, to))

  var before = Tape { x: traced.xs[from], y: traced.ys[from], next: from + 1 }
  var after = Tape { x: shape.xs[from], y: shape.ys[from], next: from + 1 }
  if to < from {
    lay_both(edit before, traced, edit after, shape, traced.count())
    (before.next, after.next) = (0, 0)
  }

  lay_both(edit before, traced, edit after, shape, to)
  before.stride_to(traced.xs[to], traced.ys[to])
  after.stride_to(shape.xs[to], shape.ys[to])
  (before.length, after.length)
}

// Each stride has to wait for the last, so two tapes are laid in little more time than one.
simd fn lay_both(edit first: Tape, traced: Points, edit second: Tape, shape: Points, past: Size) {
  proved require traced.are_within(furthest) and shape.are_within(furthest)
  proved require first.is_in_reach() and second.is_in_reach()
  claim first.is_in_reach() and second.is_in_reach()
  claim identical(first.strides(), (old first).strides().along(traced, old first.next, past))
  claim identical(second.strides(), (old second).strides().along(shape, old second.next, past))

  (old_xs, old_ys) = (traced.xs[..past], traced.ys[..past])
  (xs, ys) = (shape.xs[..past], shape.ys[..past])
  var one = first, other = second
  while one.next < past or other.next < past {
    invariant one.follows(first, traced, past) and other.follows(second, shape, past)

    spec earlier = (one, other)
    one.advance(old_xs, old_ys)
    other.advance(xs, ys)

    // The points that a tape passed over in lanes are those that it would have passed one by one.
    proof {
      advancing_follows(first, earlier.0, one, traced, past)
      advancing_follows(second, earlier.1, other, shape, past)
    }
  }

  (first, second) = (one, other)
}

// Takes a stride, or passes over some points that are too near for one.
inline fn Tape.advance(edit self, xs: [i32], ys: [i32]) {
  require ys.size == xs.size
  proved require @is_in_reach()
    and every at in 0..xs.size { xs[at].abs() <= furthest and ys[at].abs() <= furthest }
  claim @is_in_reach() and @is_advance_of(old self, xs, ys)

  at = @next
  if at >= xs.size { return }
  if @is_far_from(xs[at], ys[at]) {
    @stride_to(xs[at], ys[at])
    @next = at + 1
  } else if at + reach > xs.size {
    @next = at + 1
  } else {
    far = masks.bitmask_x32(k => @is_far_from(xs[at + k], ys[at + k]))
    if far == 0 {
      @next = at + reach
    } else {
      end = at + far.trailing_zeros()
      @stride_to(xs[end], ys[end])
      @next = end + 1
    }
  }
}

// Single precision decides this exactly. The sum of squares is a whole number, and near the limit
// no rounding can reach a half.
inline fn Tape.is_far_from(self, x: i32, y: i32) -> Bool {
  claim result == formulas.is_a_stride(x - @x, y - @y)

  proof is_decided_exactly(x - @x, y - @y)
  (dx, dy) = (F32(x - @x), F32(y - @y))
  dx * dx + dy * dy >= least_stride * least_stride - 0.5
}

inline fn Tape.stride_to(edit self, x: i32, y: i32) {
  (dx, dy) = (F64(x) - F64(@x), F64(y) - F64(@y))
  @length += (dx * dx + dy * dy).sqrt()
  (@x, @y) = (x, y)
}
