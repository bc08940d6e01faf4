// The stepwise version, which is a check on the lanes, the pages and the cores. It reads, fits,
// measures and writes a line or a point at a time, with the whole file in memory, and rounds just
// as the program does. The program has to give exactly its answers, and mustn't share loops with
// it.
import ./client { Client }
import ./gowns { Gown }
import ./grade { Grade, Level }
import ./outlines { Mark, MarkKind, Points }
import ./statements { Statement }
import ./units { Mm, Stride }

// `places` has where each point's numbers start and end in the file.
pub data Piece {
  name: Text,
  points: Points = Points {},
  places: List<(Size, Size)> = [],
  marks: List<Mark> = [],
}

const blank = ascii_set_where(c => c.is_space())

// Reads an outlines file that has no mistakes.
pub fn read(text: [u8]) -> List<Piece> {
  var pieces = List<Piece>(), line_start = statements.first_line_start(text)
  for line in text[line_start..].split('\n') {
    if Statement.read(0, line) is some(statement) {
      if statement.keyword == "piece" {
        pieces.push(Piece { name: statement.words[0] })
      } else {
        edit piece = pieces[pieces.size - 1]
        if statement.words is [_, kind_word, name] {
          kind = MarkKind.from_name(kind_word) else panic("it's a landmark or a notch")
          y = statement.coordinate(statement.words[0])
          piece.marks.push(Mark { name, kind, at: piece.places.size, y })
        }

        (x, y) = (statement.keyword, statement.words[0])
        piece.points.xs.push(i32(statement.coordinate(x).units))
        piece.points.ys.push(i32(statement.coordinate(y).units))
        start = text.skip(line_start, blank)
        piece.places.push((start, text.skip(start + x.size, blank) + y.size))
      }
    }

    line_start += line.size + 1
  }

  pieces
}

pub fn rewrite(text: [u8], pieces: [Piece], shapes: [Points]) -> List<u8> {
  var out = List<u8>(), copied: Size = 0
  for index, piece in pieces {
    shape = shapes[index]
    for at, (start, end) in piece.places {
      if shape.xs[at] == piece.points.xs[at] and shape.ys[at] == piece.points.ys[at] { continue }
      out.extend(text[copied..start])
      out.extend("{Mm.units(shape.xs[at])} {Mm.units(shape.ys[at])}")
      copied = end
    }
  }

  out.extend(text[copied..])
  out
}

pub fn edge_length(points: Points, from: Size, to: Size, least: Stride) -> F64 {
  // The edge's points, and the ends of its strides, with one of no length before and after.
  edge = List.filled_by((to - from).floor_mod(points.count()) + 1, step => {
    at = (from + step) % points.count()
    (F64(points.xs[at]), F64(points.ys[at]))
  })

  var ends = [0, 0].list()
  for at in 1..edge.size - 1 {
    stride = minus(edge[at], edge[ends[ends.size - 1]])
    if dot(stride, stride) >= F64(least.units * least.units) { ends.push(at) }
  }

  ends.extend([edge.size - 1, edge.size - 1])
  var length = 0.0
  for i in 1..ends.size - 2 {
    [a, b, c, d] = ends[i - 1..i + 3].map(at => edge[at]) else panic("there are four")
    length += apart(b, c)
    (corner, cut) = corner_of(edge[ends[i]..ends[i + 1] + 1])
    (middle, stride) = (edge[(ends[i] + ends[i + 1]) / 2], F64(least.units))
    has_turned = is_turn(minus(b, a), minus(c, b)) or is_turn(minus(b, a), minus(d, c))
    is_out_of_line = aside(a, b, d) > 0.75 * stride
      or aside(c, d, a) > 0.75 * stride
      or aside(b, c, middle) > 0.25 * stride
    nearby = edge[ends[i - 1]..ends[i + 2] + 1]
    if has_turned or (is_out_of_line and is_sharp(nearby, ends[i] - ends[i - 1] + corner, stride)) {
      length += cut
    }
  }

  length
}

// Which point makes the way between a path's ends the longest, and by how much.
fn corner_of(path: [Pair]) -> (Size, F64) {
  (first, last) = (path[0], path[path.size - 1])
  ways = path.map(point => apart(first, point) + apart(point, last))
  longest = ways.max() else panic("a path has its ends")
  (ways.find(longest) else panic("it's one of them"), longest - apart(first, last))
}

// Whether a path turns by over 55 degrees at `at`, and is straight for a stride on each side.
fn is_sharp(path: [Pair], at: Size, stride: F64) -> Bool {
  corner = path[at]
  behind = path[..at].find_last_where(point => apart(corner, point) >= stride) else 0
  ahead =
    at + (path[at..].find_where(point => apart(corner, point) >= stride) else path.size - 1 - at)
  (first, last) = (path[behind], path[ahead])
  wavering = corner_of(path[behind..at + 1]).1 + corner_of(path[at..ahead + 1]).1
  is_turn(minus(corner, first), minus(last, corner), 0.33)
    and corner_of([first, corner, last]).1 > 4.0 * wavering
}

// How far a point is from the line through a and b.
fn aside(a: Pair, b: Pair, point: Pair) -> F64 {
  dot((a.1 - b.1, b.0 - a.0), minus(point, a)).abs() / apart(a, b)
}

type Pair = (F64, F64)

fn minus(a: Pair, b: Pair) -> Pair { (a.0 - b.0, a.1 - b.1) }
fn dot(a: Pair, b: Pair) -> F64 { a.0 * b.0 + a.1 * b.1 }
fn apart(a: Pair, b: Pair) -> F64 { dot(minus(a, b), minus(a, b)).sqrt() }

fn is_turn(a: Pair, b: Pair, squared_cosine: F64 = 0.75) -> Bool {
  dot(a, b) <= 0.0 or dot(a, b) * dot(a, b) < squared_cosine * dot(a, a) * dot(b, b)
}

// This rounds at each step as the lanes do. model.tests has the version that doesn't.
pub fn blend(traced: Points, grade: Grade, client: Client) -> Points {
  (count, landmarks, levels) = (traced.count(), grade.landmarks, grade.levels)
  var along = [0.0].list()
  for at in 0..count {
    next = (at + 1) % count
    (dx, dy) = (F64(traced.xs[next] - traced.xs[at]), F64(traced.ys[next] - traced.ys[at]))
    along.push(along[at] + (dx * dx + dy * dy).sqrt())
  }

  var shape = copy traced
  for at, y in traced.ys {
    index = landmarks.find_last_where(landmark => landmark.at <= at) else landmarks.size - 1
    (from, to) = (landmarks[index], landmarks[(index + 1) % landmarks.size])
    length = (if to.at <= from.at { along[count] } else { 0.0 }) - along[from.at] + along[to.at]
    start = along[from.at] - if at < from.at { along[count] } else { 0.0 }
    gone = F32((along[at] - start) * if length > 0.0 { 1.0 / length } else { 0.0 })
    [behind, ahead] = [from, to].map(landmark => {
      moves = levels.map(level => landmark.move(client.sizing(level.girth).position))
      (move_at(y, levels, moves.map(move => move.x)), move_at(y, levels, moves.map(move => move.y)))
    }) else panic("there are two")

    shape.xs[at] += nearest((1.0 - gone) * behind.0 + gone * ahead.0)
    shape.ys[at] += nearest((1.0 - gone) * behind.1 + gone * ahead.1)
  }

  shape
}

// The new outline of every piece, with the client's lengths.
pub fn fit(gown: Gown) -> List<Points> {
  blended =
    List.filled_by(gown.traced.size, i => blend(gown.traced[i], gown.grades[i], gown.client))
  var shapes = copy blended
  for i, grade in gown.grades {
    for band in grade.bands {
      measured = gown.client.lengths[band.length] else continue
      (length, gauge) = gown.lengths[band.length]
      (before, after) = (gown.traced[gauge].ys, blended[gauge].ys)
      (low, high) = (length.low.at, length.high.at)
      extra =
        (measured - length.base).units - (after[high] - after[low] - (before[high] - before[low]))
      move = F32(if band.moving > band.fixed { extra } else { -extra })
      for at, y in gown.traced[i].ys {
        shapes[i].ys[at] += nearest(move * share(y, band.fixed, band.moving))
      }
    }
  }

  shapes
}

// A landmark's move on one axis at the height `y`, from its move at each level.
fn move_at(y: i32, levels: [Level], moves: [Mm]) -> F32 {
  var move = F32(moves[0].units)
  for i in 1..levels.size {
    t = share(y, levels[i - 1].y, levels[i].y)
    move += t * t * (3.0 - 2.0 * t) * F32((moves[i] - moves[i - 1]).units)
  }

  move
}

fn share(y: i32, start: Mm, end: Mm) -> F32 {
  (F32(y - start.units) / F32((end - start).units)).clamp(0.0, 1.0)
}

fn nearest(move: F32) -> i32 {
  i32(move.round_half_even().to_int() else panic("it's finite"))
}
