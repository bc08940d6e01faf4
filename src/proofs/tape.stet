// Why passing over points in lanes takes the strides of the plain formulas.
part of tape

// Whether its end can be subtracted from any point, in 32 bits.
spec fn Tape.is_near_origin(self) -> Bool { @x.abs() <= furthest and @y.abs() <= furthest }

spec fn Tape.strides(self) -> Strides {
  Strides {
    least: @least,
    length: @length,
    earlier: @earlier,
    start: @start,
    end: @end,
    x: @x,
    y: @y,
    heading: (@heading.x, @heading.y),
    last: (@last.x, @last.y),
  }
}

// Whether it's what trying each point in turn makes of an earlier tape, as far as it has got.
spec fn Tape.follows(self, earlier: Tape, points: Points, past: Int) -> Bool {
  earlier.next <= @next <= max(earlier.next, past)
    and identical(@strides(), earlier.strides().along(points, earlier.next, @next))
}

// Whether it has passed over points that were too near, and then tried one more.
spec fn Tape.is_advance_of(self, earlier: Tape, points: Points, past: Int) -> Bool {
  if earlier.next >= past { return identical(self, earlier) }
  earlier.next < @next <= min(past, min(points.xs.size, points.ys.size))
    and every at in earlier.next..@next - 1 {
      not formulas.is_a_stride(points.xs[at] - earlier.x, points.ys[at] - earlier.y, earlier.least)
    }
    and identical(@strides(), earlier.strides().toward(points, @next - 1))
}

proof fn advancing_follows(first: Tape, earlier: Tape, tape: Tape, points: Points, past: Size) {
  require past <= points.xs.size, past <= points.ys.size, earlier.follows(first, points, past)
  require tape.is_advance_of(earlier, points, past)
  claim tape.follows(first, points, past)

  if earlier.next < past {
    prove every at in earlier.next..tape.next {
      identical(first.strides().along(points, first.next, at), earlier.strides())
    }
  }
}
