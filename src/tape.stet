// Measures an edge as a tape would lie along it. Distances here are in micrometres.
import masks
import ./outlines { Points }

// A dense tracing zigzags by its last digit, and adding up every step would count that as length.
// So an edge is measured in strides of at least this much.
const least_stride: F32 = 1000.0

// How many points are tried at once, for the end of a stride.
const reach = 32

// A tape that has been laid as far as (x, y), and has yet to try the points from `next` on.
type Tape { length: F64 = 0.0, x: i32, y: i32, next: Size }

// Returns the length from one point onward to another, past the outline's end if need be: as it was
// traced, and in its new shape.
pub fn measure(traced: Points, shape: Points, from: Size, to: Size) -> (F64, F64) {
  var before = Tape { x: traced.xs[from], y: traced.ys[from], next: from + 1 }
  var after = Tape { x: shape.xs[from], y: shape.ys[from], next: from + 1 }
  if to < from {
    lay_both(edit before, traced, edit after, shape, traced.count())
    (before.next, after.next) = (0, 0)
  }

  lay_both(edit before, traced, edit after, shape, to)
  before.stride_to(traced.xs[to], traced.ys[to])
  after.stride_to(shape.xs[to], shape.ys[to])
  (before.length, after.length)
}

// Each stride has to wait for the last, so two tapes are laid in little more time than one.
simd fn lay_both(edit first: Tape, traced: Points, edit second: Tape, shape: Points, past: Size) {
  (old_xs, old_ys) = (traced.xs[..past], traced.ys[..past])
  (xs, ys) = (shape.xs[..past], shape.ys[..past])
  var one = first, other = second
  while one.next < past or other.next < past {
    one.advance(old_xs, old_ys)
    other.advance(xs, ys)
  }

  (first, second) = (one, other)
}

// Takes a stride, or passes over some points that are too near for one.
inline fn Tape.advance(edit self, xs: [i32], ys: [i32]) {
  require ys.size == xs.size

  at = @next
  if at >= xs.size { return }
  if @is_far_from(xs[at], ys[at]) {
    @stride_to(xs[at], ys[at])
    @next = at + 1
  } else if at + reach > xs.size {
    @next = at + 1
  } else {
    far = masks.bitmask_x32(k => @is_far_from(xs[at + k], ys[at + k]))
    if far == 0 {
      @next = at + reach
    } else {
      end = at + far.trailing_zeros()
      @stride_to(xs[end], ys[end])
      @next = end + 1
    }
  }
}

// Single precision decides this exactly, since it only rounds what's far beyond a stride.
inline fn Tape.is_far_from(self, x: i32, y: i32) -> Bool {
  (dx, dy) = (F32(x - @x), F32(y - @y))
  dx * dx + dy * dy >= least_stride * least_stride
}

inline fn Tape.stride_to(edit self, x: i32, y: i32) {
  (dx, dy) = (F64(x) - F64(@x), F64(y) - F64(@y))
  @length += (dx * dx + dy * dy).sqrt()
  (@x, @y) = (x, y)
}
