// Why passing over points in lanes takes the plain version's strides.
part of tape

spec fn Tape.is_in_reach(self) -> Bool { @x.abs() <= furthest and @y.abs() <= furthest }

spec fn Tape.strides(self) -> Strides {
  Strides { length: @length, earlier: @earlier, start: @start, end: @end, x: @x, y: @y }
}

// Whether it's what trying each point in turn makes of an earlier tape, as far as it has got.
spec fn Tape.follows(self, earlier: Tape, points: Points, past: Int) -> Bool {
  earlier.next <= @next <= max(earlier.next, past)
    and identical(@strides(), earlier.strides().along(points, earlier.next, @next))
}

// Whether it has passed over points that were too near, and then tried one more.
spec fn Tape.is_advance_of(self, earlier: Tape, points: Points, past: Int) -> Bool {
  if earlier.next >= past { return identical(self, earlier) }
  earlier.next < @next <= min(past, min(points.xs.size, points.ys.size))
    and every at in earlier.next..@next - 1 {
      not formulas.is_a_stride(points.xs[at] - earlier.x, points.ys[at] - earlier.y)
    }
    and identical(@strides(), earlier.strides().toward(points, @next - 1))
}

proof fn advancing_follows(first: Tape, earlier: Tape, tape: Tape, points: Points, past: Size) {
  require past <= points.xs.size, past <= points.ys.size, earlier.follows(first, points, past)
  require tape.is_advance_of(earlier, points, past)
  claim tape.follows(first, points, past)

  if earlier.next < past {
    prove every at in earlier.next..tape.next {
      identical(first.strides().along(points, first.next, at), earlier.strides())
    }
  }
}

proof fn is_decided_exactly(dx: Int, dy: Int) {
  require dx.abs() <= 1 << 32, dy.abs() <= 1 << 32

  spec rough = F32(dx) * F32(dx) + F32(dy) * F32(dy)
  claim (rough >= least_stride * least_stride - 0.5) == formulas.is_a_stride(dx, dy)

  unfold formulas.is_a_stride(dx, dy)
  if dx.abs() <= 1000 and dy.abs() <= 1000 {
    squares_are_near(dx, dy, dx * dx + dy * dy)
    halves_decide(rough, dx * dx + dy * dy)
  } else {
    prove rough >= 1e6 by { cases dx > 1000, dx < -1000, dy > 1000 }
    prove dx * dx + dy * dy >= 1_000_000 by { cases dx > 1000, dx < -1000, dy > 1000 }
  }
}

proof fn squares_are_near(dx: Int, dy: Int, sum: Int) {
  require -1000 <= dx <= 1000, -1000 <= dy <= 1000, sum == dx * dx + dy * dy
  claim 0 <= sum <= 2_000_000
  claim (F64(F32(dx) * F32(dx) + F32(dy) * F32(dy)) - F64(sum)).abs() <= 0.49
}

proof fn halves_decide(rough: F32, sum: Int) {
  require 0 <= sum <= 2_000_000, (F64(rough) - F64(sum)).abs() <= 0.49
  claim (rough >= 999_999.5) == (sum >= 1_000_000)
}
