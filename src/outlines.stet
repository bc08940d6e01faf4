// The outlines file, which has the traced points of each pattern piece.
import ./digits { Newline }
import ./lanes
import ./statements { Mistake, Statement }
import ./units { Coordinate }
import ./window { Lines, Window }

// An outline, in micrometres. The last point is joined to the first. Each axis has its own list, so
// that a vector can load several points at once.
pub data Points { xs: List<i32> = [], ys: List<i32> = [] }

pub fn Points.count(self) -> Size { @xs.size }

// Keeps the first `count` points, and adds any that are lacking at the origin.
pub fn Points.resize(edit self, count: Size) {
  @xs.truncate(count)
  @xs.grow_to(count, 0)
  @ys.truncate(count)
  @ys.grow_to(count, 0)
}

pub type MarkKind = landmark | notch

// A point that has a name. `at` is its position in the outline, and `y` is its traced height.
pub data Mark { name: Text, kind: MarkKind, at: Size, y: Coordinate }

// Points that have nothing but a newline between them in the file. `start` is where the first one's
// numbers start, and `end` is where the last one's end.
pub data Run { start: Size, end: Size, count: Size = 1, newline: Newline = :unix }

pub data Piece {
  name: Text,
  points: Points = Points {},
  runs: List<Run> = [],
  marks: List<Mark> = [],  // These are in the outline's order.
}

pub fn Piece.find_mark(self, name: Str) -> read Mark? {
  @marks.first_where(mark => mark.name == name)
}

pub fn Piece.mark_named(self, name: Str, statement: Statement) -> read Mark {
  @find_mark(name) else fail statement.mistake("{@name} has no mark named {name}")
}

// The pieces of a file, in its order.
pub type Pieces { pub readonly all: List<Piece> = [], positions: Map<Text, Size> = Map() }

// Returns the position of a piece that `statement` names.
pub fn Pieces.named(self, name: Str, statement: Statement) -> Size {
  @positions.get(name) else fail statement.mistake("there's no piece named {name}")
}

fn Pieces.add(edit self, take piece: Piece, line: Int) {
  if @positions.has(piece.name) {
    fail Mistake { line, message: "there's already a piece named {piece.name}" }
  }

  @positions[piece.name] = @all.size
  @all.push(piece)
}

pub fn read(text: [u8]) -> Pieces {
  var pieces = Pieces {}, start = statements.first_line_start(text), line = 0
  var view = Window()
  while start < text.size {
    line += 1
    end = start + text[start..].find_or_end('\n')
    if Statement.read(line, text[start..end]) is some(statement) {
      if statement.keyword == "piece" {
        [name] = statement.words else fail statement.expected("piece NAME")
        pieces.add(Piece { name }, line)
      } else {
        edit piece = pieces.all.last() else fail statement.expected("piece NAME")
        piece.add_point(statement, text, start)
      }
    }

    start = end + 1
    if edit pieces.all.last() is some(piece) {
      line += piece.add_plain_points(text, edit start, edit view)
    }
  }

  if pieces.all.is_empty() { fail Mistake { line: none, message: "there are no pieces" } }
  if pieces.all.first_where(piece => piece.points.count() < 3) is some(piece) {
    fail Mistake { line: none, message: "{piece.name} has fewer than 3 points" }
  }

  pieces
}

const point_form = "X Y [landmark NAME | notch NAME]"
const blank = ascii_set_where(c => c.is_space())

// Nearly every line is just two plain numbers. This reads a run of those, moves `start` to the
// first line that needs the general reader, and returns how many it read.
fn Piece.add_plain_points(edit self, text: [u8], edit start: Size, edit view: Window) -> Size {
  before = @points.count()

  // A window costs as much as dozens of single lines, so it's tried less often where it fails.
  var singles = 8
  while @add_single_points(text, edit start, singles) {
    singles = if @add_windows(text, edit start, edit view) < 32 { 512 } else { 8 }
  }

  @points.count() - before
}

// Returns how many lines it read, before one that a window can't take.
fn Piece.add_windows(edit self, text: [u8], edit start: Size, edit view: Window) -> Size {
  before = @points.count()
  loop {
    Lines { count, size, newline, is_cut_short } = view.read(text[start..])
    if count > 0 {
      @points.xs.extend(view.xs[..count])
      @points.ys.extend(view.ys[..count])
      @runs.push(Run { start, end: start + size - newline.text.size, count, newline })
      start += size
    }

    if is_cut_short { return @points.count() - before }
  }
}

// Returns false if it came to a line that isn't plain before it had read `count`.
fn Piece.add_single_points(edit self, text: [u8], edit start: Size, count: Size) -> Bool {
  for _ in 0..count {
    x_start = after_spaces(text, start)
    (x, x_end) = digits.scan(text, x_start) else return false
    y_start = after_spaces(text, x_end)
    if y_start == x_end { return false }
    (y, y_end) = digits.scan(text, y_start) else return false
    line_end = after_spaces(text, y_end)
    if text.get(line_end) != '\n' { return false }
    @push(x, y, text, x_start, y_end)
    start = line_end + 1
  }

  true
}

inline fn after_spaces(text: [u8], from: Size) -> Size {
  var at = from
  while at < text.size and text[at] is ' ' | '\t' | '\r' { at += 1 }
  at
}

// A run in which only some points move is written a line at a time, so runs are kept short.
const usual_run = 256

// Adds a point whose numbers are `text[start..end]`.
inline fn Piece.push(edit self, x: i32, y: i32, text: [u8], start: Size, end: Size) {
  @points.xs.push(x)
  @points.ys.push(y)
  if edit @runs.last() is some(run) and run.count < usual_run {
    if newline_in(text[run.end..start]) is some(newline)
        and (run.count == 1 or run.newline == newline) {
      run = Run { start: run.start, end, count: run.count + 1, newline }
      return
    }
  }

  @runs.push(Run { start, end })
}

inline fn newline_in(gap: [u8]) -> Newline? {
  match gap {
    ['\n'] => :unix
    ['\r', '\n'] => :windows
    else => none
  }
}

fn Piece.add_point(edit self, statement: Statement, text: [u8], line_start: Size) {
  x_word = statement.keyword
  y_word = statement.words.first() else fail statement.expected(point_form)
  (x, y) = (statement.coordinate(x_word), statement.coordinate(y_word))
  if statement.words.size > 1 {
    [_, kind_word, name] = statement.words else fail statement.expected(point_form)
    kind = MarkKind.from_name(kind_word) else fail statement.expected(point_form)
    if @find_mark(name) is not none {
      fail statement.mistake("{@name} already has a mark named {name}")
    }

    @marks.push(Mark { name, kind, at: @points.count(), y })
  }

  start = text.skip(line_start, blank)
  end = text.skip(start + x_word.size, blank) + y_word.size
  @push(i32(x.units), i32(y.units), text, start, end)
}

// Returns the file that `pieces` were read from, with each piece's points replaced by its shape in
// `shapes`. Only the numbers of points that have moved are rewritten, so the marks, the comments
// and any digits finer than a micrometre stay as they were.
pub fn rewrite(text: [u8], pieces: [Piece], shapes: [Points]) -> List<u8> {
  require shapes.size == pieces.size

  // If no point has moved, the file is the original, byte for byte.
  tested claim if every i, piece in pieces { shapes[i] == piece.points } { result == text }

  var out = List<u8>(), copied: Size = 0
  for index, piece in pieces {
    (traced, shape) = (piece.points, shapes[index])
    var first: Size = 0
    for run in piece.runs {
      past = first + run.count
      moved = lanes.count_moved(traced, shape, first, past)
      if moved == run.count {
        out.extend(text[copied..run.start])
        digits.append_points(edit out, shape.xs[first..past], shape.ys[first..past], run.newline)
        copied = run.end
      } else if moved > 0 {
        var start = run.start
        for at in first..past {
          next = start + text[start..run.end].find_or_end('\n') + 1
          if shape.xs[at] != traced.xs[at] or shape.ys[at] != traced.ys[at] {
            out.extend(text[copied..start])
            digits.append_point(edit out, shape.xs[at], shape.ys[at])
            copied = if at + 1 == past { run.end } else { next - run.newline.text.size }
          }

          start = next
        }
      }

      first = past
    }
  }

  out.extend(text[copied..])
  out
}
