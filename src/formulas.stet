// The plain formulas, which the claims on blending, lengthening and the tape are proved against.
// They go a point at a time, in double precision and micrometres. They're never run, and they have
// to stay apart from the code that they're a check on, down to their own constants.
import ./client { Client }
import ./darts { Dart }
import ./grade { Grade, Landmark, Level, Move }
import ./lengths { Band }
import ./outlines { Points }
import ./units { Mm, Shift, Stride }

part proofs/formulas

// How far a point may be from where the plain blend puts it, on each axis.
pub const tolerance = 10.0

// Whether a coordinate has moved by `move`, to within `error`.
pub spec fn has_moved_by(traced: i32, fitted: i32, move: F64, error: F64) -> Bool {
  (F64(fitted - traced) - move).abs() <= error
}

// How far the point at `at` moves on each axis, to take the client's sizes.
pub spec fn blended_move(traced: Points, grade: Grade, client: Client, at: Int) -> (F64, F64) {
  require traced.has(at), grade.landmarks.size > 0, grade.levels.size > 0

  (landmarks, levels) = (grade.landmarks, grade.levels)
  index = landmarks.find_last_where(landmark => landmark.at <= at) else landmarks.size - 1
  (from, to) =
    (landmarks[index], landmarks[if index + 1 == landmarks.size { 0 } else { index + 1 }])
  (behind, ahead) = (moves_of(from, levels, client), moves_of(to, levels, client))
  (second, third) = (level_share(levels, 0, traced.ys[at]), level_share(levels, 1, traced.ys[at]))
  share = gone(traced, from.at, to.at, at)
  (mix(behind.0, ahead.0, second, third, share), mix(behind.1, ahead.1, second, third, share))
}

// How far the bands move a point that was traced at the height `y`.
pub spec fn lengthening(bands: [Band], extras: [Mm], y: i32) -> F64 {
  band = bands.last() else return 0.0
  lengthening(bands[..bands.size - 1], extras, y)
    + F64(band_move(band, extras)) * share(y, band.fixed.units, band.moving.units)
}

// How far a band's moving side goes. Length that's added takes it away from the fixed side. A piece
// with more than 100 m is refused, so the clamp only gives this a value for every input.
pub spec fn band_move(band: Band, extras: [Mm]) -> Int {
  extra = (extras.get(band.length) else 0).units.clamp(-100_000_000, 100_000_000)
  if band.moving > band.fixed { extra } else { -extra }
}

// How much the bands change in all.
pub spec fn total_change(bands: [Band], extras: [Mm]) -> Int {
  bands.sum(band => change_of(band, extras))
}

spec fn change_of(band: Band, extras: [Mm]) -> Int {
  units = (extras.get(band.length) else 0).units
  max(units, -units)
}

// How far some bands may take a point from where these formulas do, given their total change.
pub spec fn lengthening_error(count: Size, total: Int) -> F64 {
  3.0 * F64(count) + 1.1e-6 * F64(total.clamp(0, 100_000_000))
}

// A landmark's move on one axis, in the client's size for each of a piece's levels.
pub data Moves { first: Shift, second: Shift, third: Shift }

pub spec fn Moves.are_zero(self) -> Bool { @first == 0 and @second == 0 and @third == 0 }

// The move at a height that's a share of the way to the second level, and another to the third.
pub spec fn Moves.at(self, second: F64, third: F64) -> F64 {
  F64(@first.units)
    + second * F64(@second.units - @first.units)
    + third * F64(@third.units - @second.units)
}

// A piece with fewer than three levels repeats its last.
pub spec fn moves_of(landmark: Landmark, levels: [Level], client: Client) -> (Moves, Moves) {
  require levels.size > 0

  first = move_for(landmark, levels[0], client)
  second = move_for(landmark, levels[min(1, levels.size - 1)], client)
  third = move_for(landmark, levels[levels.size - 1], client)
  (
    Moves { first: first.x, second: second.x, third: third.x },
    Moves { first: first.y, second: second.y, third: third.y },
  )
}

// A girth or a size that's lacking would make the code panic, so any move will do for one.
spec fn move_for(landmark: Landmark, level: Level, client: Client) -> Move {
  sizing = client.girths.get(Int(level.girth)) else return Move { x: 0, y: 0 }
  if landmark.has_move(sizing.position) {
    landmark.move(sizing.position)
  } else {
    Move { x: 0, y: 0 }
  }
}

// The move of a point that has `gone` a share of the way from one landmark to the next.
pub spec fn mix(from: Moves, to: Moves, second: F64, third: F64, gone: F64) -> F64 {
  (1.0 - gone) * from.at(second, third) + gone * to.at(second, third)
}

// How far a height is from one level to the next, along an S-curve. Past the last, any share will
// do.
pub spec fn level_share(levels: [Level], index: Size, y: i32) -> F64 {
  if index + 1 >= levels.size { return smooth(share(y, 0, 1)) }
  smooth(share(y, levels[index].y.units, levels[index + 1].y.units))
}

pub spec fn smooth(share: F64) -> F64 { share * share * (3.0 - 2.0 * share) }

// Goes from 0 at one height to 1 at another, and is level beyond them.
pub spec fn share(y: Int, start: Int, end: Int) -> F64 {
  (F64(y - start) / F64(end - start)).clamp(0.0, 1.0)
}

// What share of the outline from one landmark to the next lies behind the point at `at`.
pub spec fn gone(points: Points, from: Int, to: Int, at: Int) -> F64 {
  (start, end) = (distance_to(points, from), distance_to(points, to))
  around = distance_to(points, points.xs.size)
  share_of(
    distance_to(points, at) - if at >= from { start } else { start - around },
    if to > from { end - start } else { around - start + end },
  )
}

// If two landmarks were traced on one spot, the points between them go with the first.
pub spec fn share_of(part: F64, whole: F64) -> F64 {
  part * if whole >= 0.5 { 1.0 / whole } else { 0.0 }
}

// How far along the outline a point is. After the last, that's the whole way around.
pub spec fn distance_to(points: Points, at: Int) -> F64 {
  claim 0.0 <= result <= 1e40

  if not (points.has(at - 1)) { return 0.0 }
  next = if points.has(at) { at } else { 0 }
  distance_to(points, at - 1)
    + distance(points.xs[at - 1], points.ys[at - 1], points.xs[next], points.ys[next])
}

pub spec fn distance(x: i32, y: i32, to_x: i32, to_y: i32) -> F64 {
  claim 0.0 <= result <= 1e10

  (dx, dy) = (F64(to_x) - F64(x), F64(to_y) - F64(y))
  (dx * dx + dy * dy).sqrt()
}

// A piece's outline before and after fitting, its closed darts, and the stride that it's measured
// in. Only claims have this, as no points are kept.
pub spec data Change {
  traced: Points = Points {},
  shape: Points = Points {},
  darts: List<Dart> = [],
  stride: Stride = 1,
}

// The length from one point onward to another, past the outline's end if need be. It's measured
// in strides of at least `least`, apart from the last, which bend where they pass a corner.
pub spec fn edge_length(points: Points, from: Int, to: Int, least: Stride) -> F64 {
  if not (points.has(from) and points.has(to)) { return 0.0 }
  (x, y) = (points.xs[from], points.ys[from])
  start = Strides { least, length: 0.0, earlier: from, start: from, end: from, x, y }
  laid = if to < from {
    start.along(points, from + 1, points.xs.size).along(points, 0, to)
  } else {
    start.along(points, from + 1, to)
  }

  laid.to(points, to).to(points, to).length
}

// The strides so far. The last two went from the point at `earlier` to `start`, and on to `end`,
// which is at (x, y).
pub spec data Strides {
  least: Stride,
  length: F64,
  earlier: Int,
  start: Int,
  end: Int,
  x: i32,
  y: i32,
  heading: (F64, F64) = (0.0, 0.0),  // from `earlier` to `start`
  last: (F64, F64) = (0.0, 0.0),     // from `start` to `end`
}

// Tries each point from `first` up to `past` in turn.
pub spec fn Strides.along(self, points: Points, first: Int, past: Int) -> Strides {
  if past <= first or not points.has(past - 1) { return self }
  @along(points, first, past - 1).toward(points, past - 1)
}

pub spec fn Strides.toward(self, points: Points, at: Int) -> Strides {
  (x, y) = point_at(points, at)
  if is_a_stride(x - @x, y - @y, @least) { @to(points, at) } else { self }
}

// The last stride passed a corner if it or this one has turned from the stride before them, or if
// they're out of line and it has a sharp one.
pub spec fn Strides.to(self, points: Points, at: Int) -> Strides {
  ahead = @direction_to(points, at)
  has_corner = is_turn(@heading, @last, 0.75)
    or is_turn(@heading, ahead, 0.75)
    or (@is_out_of_line(points, ahead) and @has_sharp_corner(points, at))
  cut = longest_detour(points, @start, @end)
  onward = (ahead.0 * ahead.0 + ahead.1 * ahead.1).sqrt()
  length = (if has_corner { @length + cut } else { @length }) + onward
  (x, y) = point_at(points, at)
  Strides {
    least: @least,
    length,
    earlier: @start,
    start: @end,
    end: at,
    x,
    y,
    heading: @last,
    last: ahead,
  }
}

spec fn Strides.direction_to(self, points: Points, at: Int) -> (F64, F64) {
  (x, y) = point_at(points, at)
  (F64(x) - F64(@x), F64(y) - F64(@y))
}

pub spec fn Strides.is_out_of_line(self, points: Points, ahead: (F64, F64)) -> Bool {
  opaque
  (steps, least) = (steps_between(points, @start, @end), F64(@least.units))
  if steps < 2 { return false }
  middle = wrapped(points, @start + steps / 2)
  is_aside(@heading, (@last.0 + ahead.0, @last.1 + ahead.1), 0.75 * least)
    or is_aside(ahead, (@heading.0 + @last.0, @heading.1 + @last.1), 0.75 * least)
    or is_aside(@last, @direction_to(points, middle), 0.25 * least)
}

// Whether the last stride's corner is a sharp turn between two sides that are each straight for a
// stride.
pub spec fn Strides.has_sharp_corner(self, points: Points, at: Int) -> Bool {
  opaque
  (tip, least) = (corner(points, @start, @end), F64(@least.units))
  behind = stride_from(points, tip, -1, 1, steps_between(points, @earlier, tip), least)
  ahead = stride_from(points, tip, 1, 1, steps_between(points, tip, at), least)
  wavering = longest_detour(points, behind, tip) + longest_detour(points, tip, ahead)
  is_turn(direction(points, behind, tip), direction(points, tip, ahead), 0.33)
    and detour(points, behind, tip, ahead) > 4.0 * wavering
}

// Whether b leads more than `most` to one side of a.
spec fn is_aside(a: (F64, F64), b: (F64, F64), most: F64) -> Bool {
  cross = a.0 * b.1 - a.1 * b.0
  cross * cross > most * most * (a.0 * a.0 + a.1 * a.1)
}

// A point that's lacking would make the code panic, so any place will do for one.
spec fn point_at(points: Points, at: Int) -> (i32, i32) {
  if points.has(at) { (points.xs[at], points.ys[at]) } else { (0, 0) }
}

spec fn direction(points: Points, from: Int, to: Int) -> (F64, F64) {
  (a, b) = (point_at(points, from), point_at(points, to))
  (F64(b.0) - F64(a.0), F64(b.1) - F64(a.1))
}

// The square of the cosine of 30 degrees is 0.75, and that of 55 degrees is 0.33.
spec fn is_turn(a: (F64, F64), b: (F64, F64), squared_cosine: F64) -> Bool {
  dot = a.0 * b.0 + a.1 * b.1
  dot <= 0.0 or dot * dot < squared_cosine * (a.0 * a.0 + a.1 * a.1) * (b.0 * b.0 + b.1 * b.1)
}

spec fn straight_way(points: Points, from: Int, to: Int) -> F64 {
  (a, b) = (point_at(points, from), point_at(points, to))
  distance(a.0, a.1, b.0, b.1)
}

spec fn steps_between(points: Points, from: Int, to: Int) -> Int {
  (if to < from { to + points.xs.size } else { to }) - from
}

// Brings a position that's off either end of the list back onto it.
spec fn wrapped(points: Points, at: Int) -> Int {
  if at >= points.xs.size { at - points.xs.size } else if at < 0 { at + points.xs.size } else { at }
}

pub spec fn way_by(points: Points, from: Int, via: Int, to: Int) -> F64 {
  straight_way(points, from, via) + straight_way(points, via, to)
}

pub spec fn detour(points: Points, from: Int, via: Int, to: Int) -> F64 {
  opaque
  way_by(points, from, via, to) - straight_way(points, from, to)
}

pub spec fn longest_detour(points: Points, from: Int, to: Int) -> F64 {
  opaque
  detour(points, from, corner(points, from, to), to)
}

// The first point, from one up to another, by which the way between them is longest.
pub spec fn corner(points: Points, from: Int, to: Int) -> Int {
  corner_within(points, from, to, steps_between(points, from, to) - 1)
}

// The same, of `from` and the `count` points after it.
pub spec fn corner_within(points: Points, from: Int, to: Int, count: Int) -> Int {
  if count <= 0 { return from }
  (best, at) = (corner_within(points, from, to, count - 1), wrapped(points, from + count))
  if way_by(points, from, at, to) > way_by(points, from, best, to) { at } else { best }
}

// The first point that's `least` from `from`, of those from `taken` to `most` steps forward or
// backward of it, or else the last of them.
pub spec fn stride_from(
  points: Points,
  from: Int,
  step: Int,
  taken: Int,
  most: Int,
  least: F64,
) -> Int {
  decreases most - taken

  if taken >= most { return wrapped(points, from + most * step) }
  at = wrapped(points, from + taken * step)
  if straight_way(points, from, at) >= least { return at }
  stride_from(points, from, step, taken + 1, most, least)
}

pub spec fn is_a_stride(dx: Int, dy: Int, least: Stride) -> Bool {
  opaque
  dx * dx + dy * dy >= least.units * least.units
}
