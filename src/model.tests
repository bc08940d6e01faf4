// The model, which is a check on how accurately points are moved and edges are measured. It goes
// one point at a time, in double precision and millimetres, and rounds nothing, so tests allow it a
// tolerance. It shares only the input's types with the program, and has to stay that way.
import ./chart { Chart, Girth }
import ./client { Client }
import ./gowns { Gown }
import ./grade { Grade, Landmark, Level }
import ./outlines { Points }

pub const tolerance = 0.01

pub data Point { x: F64, y: F64 }

pub fn in_millimetres(points: Points) -> List<Point> {
  List.filled_by(points.xs.size, i => {
    Point { x: F64(points.xs[i]) / 1000.0, y: F64(points.ys[i]) / 1000.0 }
  })
}

// The furthest that any point is from its place in `expected`, on either axis.
pub fn worst_error(actual: Points, expected: [Point]) -> F64 {
  expect actual.xs.size == expected.size
  var worst = 0.0
  for i, point in in_millimetres(actual) {
    expect expected[i].x.is_finite() and expected[i].y.is_finite()
    worst = max(worst, max((point.x - expected[i].x).abs(), (point.y - expected[i].y).abs()))
  }

  worst
}

fn mix(a: Point, b: Point, share: F64) -> Point {
  Point { x: a.x + (b.x - a.x) * share, y: a.y + (b.y - a.y) * share }
}

// The length of the outline from one point onward to another. From a point to itself, it's 0.
fn walk(points: [Point], from: Int, to: Int) -> F64 {
  var length = 0.0, at = from
  while at != to {
    next = (at + 1) % points.size
    length += (points[next].x - points[at].x).hypot(points[next].y - points[at].y)
    at = next
  }

  length
}

// The same, but passing over any point that's within `least` of the last one that was used.
// Where the way turns by more than 30 degrees, and at its ends, the furthest of those is used too.
// So it is at a sharp corner that the next one hides.
pub fn tape(points: [Point], from: Int, to: Int, least: F64) -> F64 {
  var strides = List<List<Point>>(), stride = List.filled(1, points[from])
  for step in 1..(to - from).floor_mod(points.size) {
    point = points[(from + step) % points.size]
    stride.push(point)
    if apart(stride[0], point) >= least { strides.push(replace(edit stride, [point])) }
  }

  strides.push(stride + [points[to]])
  var length = 0.0
  for i, passed in strides {
    (first, last) = (passed[0], passed[passed.size - 1])
    has_corner = i == 0
      or i == strides.size - 1
      or strides[i..i + 2].any(later => is_turn(strides[i - 1], later))
      or hides_corner(strides[i - 1], passed, strides[i + 1], least)
    length += apart(first, last) + if has_corner { bend(passed) } else { 0.0 }
  }

  length
}

// What each point of a path adds to the way between its ends.
fn detours(path: [Point]) -> List<F64> {
  (first, last) = (path[0], path[path.size - 1])
  path.map(point => apart(first, point) + apart(point, last) - apart(first, last))
}

fn bend(path: [Point]) -> F64 { detours(path).max() else panic("a path has its ends") }

// Whether three strides are out of line, and the second turns sharply between two straight sides.
fn hides_corner(before: [Point], stride: [Point], after: [Point], least: F64) -> Bool {
  at = detours(stride).find(bend(stride)) else panic("it's one of them")
  [back, onward] = [(before + stride[..at + 1]).reversed(), stride[at..] + after].map(side => {
    copy side[..1 + (side.find_where(point => apart(side[0], point) >= least) else side.size - 1)]
  }) else panic("there are two")

  offsets = [
    aside(before, after[after.size - 1]),
    aside(after, before[0]),
    3.0 * aside(stride, stride[(stride.size - 1) / 2]),
  ]
  offsets.any(offset => offset > 0.75 * least)
    and is_turn(back.reversed(), onward, 0.33.sqrt().acos().to_degrees())
    and bend([back[back.size - 1], stride[at], onward[onward.size - 1]])
      > 4.0 * (bend(back) + bend(onward))
}

// How far a point is from the line through a stride's ends.
fn aside(stride: [Point], point: Point) -> F64 {
  (a, b) = (stride[0], stride[stride.size - 1])
  ((b.x - a.x) * (point.y - a.y) - (b.y - a.y) * (point.x - a.x)).abs() / apart(a, b)
}

fn apart(a: Point, b: Point) -> F64 { (b.x - a.x).hypot(b.y - a.y) }

fn is_turn(stride: [Point], later: [Point], degrees: F64 = 30.0) -> Bool {
  [a, b] = [stride, later].map(passed => {
    last = passed[passed.size - 1]
    (last.y - passed[0].y).atan2(last.x - passed[0].x)
  }) else panic("there are two")

  apart(later[0], later[later.size - 1]) == 0.0 or (b - a).cos() < degrees.to_radians().cos()
}

pub data Model { chart: Chart, client: Client }

// A landmark's move if the whole gown were cut in the client's size for one girth.
fn Model.move_for(self, landmark: Landmark, girth: Girth) -> Point {
  steps = @chart.steps(girth).map(step => F64(step))
  moves = landmark.moves.map(move => Point { x: F64(move.x), y: F64(move.y) })
  measured = F64(@client.sizing(girth).measured)
  for size in 1..steps.size {
    if measured <= steps[size] {
      share = (measured - steps[size - 1]) / (steps[size] - steps[size - 1])
      return mix(moves[size - 1], moves[size], share)
    }
  }

  moves[0]
}

fn Model.move_at_height(self, landmark: Landmark, levels: [Level], y: F64) -> Point {
  below = levels.last_where(level => F64(level.y) <= y) else levels[0]
  above = levels.first_where(level => F64(level.y) > y) else levels[levels.size - 1]
  if below == above { return @move_for(landmark, below.girth) }
  t = (y - F64(below.y)) / (F64(above.y) - F64(below.y))
  mix(
    @move_for(landmark, below.girth),
    @move_for(landmark, above.girth),
    3.0 * t * t - 2.0 * t * t * t,
  )
}

pub fn Model.blend(self, traced: [Point], grade: Grade) -> List<Point> {
  landmarks = grade.landmarks
  List.filled_by(traced.size, at => {
    before = landmarks.last_where(landmark => landmark.at <= at) else landmarks[landmarks.size - 1]
    after = landmarks.first_where(landmark => landmark.at > at) else landmarks[0]
    (behind, ahead) = (walk(traced, before.at, at), walk(traced, at, after.at))
    point = traced[at]
    move = mix(
      @move_at_height(before, grade.levels, point.y),
      @move_at_height(after, grade.levels, point.y),
      if behind == 0.0 { 0.0 } else { behind / (behind + ahead) },
    )
    Point { x: point.x + move.x, y: point.y + move.y }
  })
}

// The new outline of every piece, with the client's lengths.
pub fn fit(gown: Gown) -> List<List<Point>> {
  model = Model { chart: gown.chart, client: gown.client }
  traced = gown.traced.map(points => in_millimetres(points))
  blended = List.filled_by(traced.size, i => model.blend(traced[i], gown.grades[i]))
  var shapes = copy blended
  for i, grade in gown.grades {
    for band in grade.bands {
      measured = gown.client.lengths[band.length] else continue
      (length, gauge) = gown.lengths[band.length]
      (before, after) = (traced[gauge], blended[gauge])
      wanted = before[length.high.at].y - before[length.low.at].y + F64(measured) - F64(length.base)
      extra = wanted - (after[length.high.at].y - after[length.low.at].y)
      (fixed, moving) = (F64(band.fixed), F64(band.moving))
      for at, point in traced[i] {
        share = ((point.y - fixed) / (moving - fixed)).clamp(0.0, 1.0)
        shapes[i][at].y += extra * share * (moving - fixed).sign()
      }
    }
  }

  shapes
}
