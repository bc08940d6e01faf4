// The outlines file, which has the traced points of each pattern piece.
import ./columns { Column, LineSize }
import ./digits { Newline }
import ./lanes
import ./sheet { Sheet }
import ./statements { Mistake, Statement }
import ./units { Coordinate }
import ./window { Lines, Window }

// An outline, in micrometres. The last point is joined to the first. Each axis has its own list, so
// that a vector can load several points at once.
pub data Points { xs: List<i32> = [], ys: List<i32> = [] }

pub fn Points.with_room(count: Size) -> Points {
  var points = Points {}
  points.xs.reserve_exact(count)
  points.ys.reserve_exact(count)
  points
}

pub fn Points.count(self) -> Size { @xs.size }

pub spec fn Points.has(self, at: Int) -> Bool { 0 <= at < @xs.size and at < @ys.size }

// A traced coordinate, in micrometres.
pub type Place = i32 where -100_000_000 <= it <= 100_000_000

pub spec fn is_place(coordinate: Int) -> Bool { -100_000_000 <= coordinate <= 100_000_000 }

// Whether every point has both of its coordinates, and neither is further out than `reach`.
pub spec fn Points.are_within(self, reach: Int) -> Bool {
  @ys.size == @xs.size
    and every x in @xs { -reach <= x <= reach }
    and every y in @ys { -reach <= y <= reach }
}

pub spec fn Points.are_places(self) -> Bool { @are_within(100_000_000) }

inline fn Points.push(edit self, x: i32, y: i32) {
  @xs.push(x)
  @ys.push(y)
}

// Keeps the first `count` points, and adds any that are lacking at the origin.
pub fn Points.resize(edit self, count: Size) {
  @xs.truncate(count)
  @xs.grow_to(count, 0)
  @ys.truncate(count)
  @ys.grow_to(count, 0)
}

pub type MarkKind = landmark | notch

// A point that has a name. `at` is its position in the outline, and `y` is its traced height.
pub data Mark { name: Text, kind: MarkKind, at: Size, y: Coordinate }

// What's kept of a piece once its points have been dealt with.
pub data Piece {
  name: Text,
  point_count: Size = 0,
  marks: List<Mark> = [],  // These are in the outline's order.
}

pub fn Piece.find_mark(self, name: Str) -> read Mark? {
  @marks.first_where(mark => mark.name == name)
}

pub fn Piece.mark_named(self, name: Str, statement: Statement) -> read Mark {
  @find_mark(name) else fail statement.mistake("{@name} has no mark named {name}")
}

// What one section of the file had, as far as its first mistake. Its lines are counted from 1.
pub data Reading { piece: Piece? = none, line_count: Size = 0, mistake: Mistake? = none }

const least_points = 3

// The section's piece, unless something is wrong with it.
pub fn Reading.whole_piece(self) -> read Piece? {
  piece = try @piece
  if @mistake is none and piece.point_count >= least_points { piece } else { none }
}

// The pieces of a file, in its order.
pub type Pieces {
  pub readonly all: List<Piece> = [],
  positions: Map<Text, Size> = Map(),
  line_count: Size = 0,
}
  claim every name, position in @positions { position < @all.size and @all[position].name == name }

pub fn Pieces.new() -> Pieces { Pieces {} }

// Returns the position of a piece that `statement` names.
pub fn Pieces.named(self, name: Str, statement: Statement) -> Size {
  claim if succeeds { result < @all.size and @all[result].name == name }

  @positions.get(name) else fail statement.mistake("there's no piece named {name}")
}

// Adds the file's next section, or fails with its first mistake.
pub fn Pieces.add(edit self, take reading: Reading) {
  claim if succeeds and reading.piece is some(piece) {
    @all == old @all + [piece]
  } else {
    @all == old @all
  }

  if reading.piece is some(piece) and @positions.has(piece.name) {
    fail Mistake { line: @line_count + 1, message: "there's already a piece named {piece.name}" }
  }

  if reading.mistake is some(mistake) {
    fail Mistake { line: mistake.line.map(line => @line_count + line), message: mistake.message }
  }

  @line_count += reading.line_count
  if take reading.piece is some(piece) {
    @positions[piece.name] = @all.size
    @all.push(piece)
  }
}

// Finds what's lacking, once the whole file has been added.
pub fn Pieces.check(self) {
  if @all.is_empty() { fail Mistake { line: none, message: "there are no pieces" } }
  if @all.first_where(piece => piece.point_count < least_points) is some(piece) {
    fail Mistake { line: none, message: "{piece.name} has fewer than {least_points} points" }
  }
}

// Points that have nothing but a newline between them, on one page. `start` is where the first
// one's numbers start, and `end` is where the last one's end.
data Run { start: Size, end: Size, count: Size = 1, newline: Newline = :unix }

// The points of the section that was read last, and where they are in its pages.
pub type Tracing {
  pub readonly points: Points,
  runs: List<List<Run>> = [],  // There's a list for each page.
  view: Window = Window(),
}
  claim @points.are_places()

pub fn Tracing.new(room: Size = 0) -> Tracing { Tracing { points: Points.with_room(room) } }

// Reads a section, whose only title, if it has one, is its first line.
pub fn Tracing.read(edit self, pages: [List<u8>]) -> Reading {
  var reading = Reading {}
  @points.resize(0)
  @runs.clear()
  for page in pages {
    var runs = List<Run>()
    @read_page(page, edit runs, edit reading) catch e { return Reading { ..reading, mistake: e } }
    @runs.push(runs)
  }

  if edit reading.piece is some(piece) { piece.point_count = @points.count() }
  reading
}

fn Tracing.read_page(edit self, text: [u8], edit runs: List<Run>, edit reading: Reading) {
  var start: Size = 0
  while start < text.size {
    if reading.piece is not none {
      reading.line_count += @add_plain_points(text, edit start, edit runs)
      if start == text.size { return }
    }

    reading.line_count += 1
    end = start + text[start..].find_or_end('\n')
    if Statement.read(reading.line_count, text[start..end]) is some(statement) {
      if edit reading.piece is some(piece) {
        @add_point(statement, text, start, edit piece, edit runs)
      } else {
        ("piece", [name]) =
          (statement.keyword, statement.words[..]) else fail statement.expected("piece NAME")
        reading.piece = Piece { name }
      }
    }

    start = end + 1
  }
}

const point_form = "X Y [landmark NAME | notch NAME]"
const blank = ascii_set_where(c => c.is_space())

// Nearly every line is just two plain numbers. This reads a run of those, moves `start` to the
// first line that needs the general reader, and returns how many it read.
fn Tracing.add_plain_points(edit self, text: [u8], edit start: Size, edit runs: List<Run>) -> Size {
  before = @points.count()

  // Trying many lines at once costs as much as dozens of single ones, so it's seldom tried where it
  // has failed.
  var singles = 8
  while @add_single_points(text, edit start, edit runs, singles) is some(last) {
    added =
      @add_columns(text, last, edit start, edit runs) else @add_window(text, edit start, edit runs)
    singles = if added < digits.lane_count { 512 } else { 1 }
  }

  @points.count() - before
}

// Where a plain line's two numbers are in its page.
data Line { start: Size, x_start: Size, x_end: Size, y_start: Size, y_end: Size }

// Returns the last of `count` lines, or none if it came to one that isn't plain before that.
fn Tracing.add_single_points(
  edit self,
  text: [u8],
  edit start: Size,
  edit runs: List<Run>,
  count: Size,
) -> Line? {
  var last: Line? = none
  for _ in 0..count {
    x_start = after_spaces(text, start)
    (x, x_end) = try digits.scan(text, x_start)
    y_start = after_spaces(text, x_end)
    if y_start == x_end { return none }
    (y, y_end) = try digits.scan(text, y_start)
    line_end = after_spaces(text, y_end)
    if text.get(line_end) != '\n' { return none }
    @points.push(x, y)
    add_to_runs(edit runs, text, x_start, y_end)
    last = Line { start, x_start, x_end, y_start, y_end }
    start = line_end + 1
  }

  last
}

// Reads the lines that are laid out like the one `above` them, and returns how many there were.
// Returns none if there are too few to fill the lanes.
fn Tracing.add_columns(
  edit self,
  text: [u8],
  above: Line,
  edit start: Size,
  edit runs: List<Run>,
) -> Size? {
  if above.x_start != above.start { return none }
  newline = try newline_in(text[above.y_end..start])
  line = text[above.start..start]
  size = try LineSize.of(line.size)
  x = try Column.find(line, 0, above.x_end - above.start)
  y = try Column.find(line, above.y_start - above.start, above.y_end - above.start)
  before = @points.count()
  loop {
    past = min(start + longest_run * size, text.size - columns.margin)
    if past < start { break }
    count = columns.count_alike(text[start - size..past], size) / size
    if count < digits.lane_count { break }
    (first, end) = (@points.count(), start + count * size)
    lines = text[start - columns.margin..end + columns.margin]
    @points.resize(first + count)
    x.read(lines, size, edit @points.xs[first..])
    y.read(lines, size, edit @points.ys[first..])
    runs.push(Run { start, end: end - newline.text.size, count, newline })
    start = end
  }

  if @points.count() > before { @points.count() - before } else { none }
}

// Reads lines that needn't be alike, which is slower, and returns how many it read.
fn Tracing.add_window(edit self, text: [u8], edit start: Size, edit runs: List<Run>) -> Size {
  Lines { count, size, newline, .. } = @view.read(text[start..])
  if count == 0 { return 0 }
  @points.xs.extend(@view.xs[..count])
  @points.ys.extend(@view.ys[..count])
  runs.push(Run { start, end: start + size - newline.text.size, count, newline })
  start += size
  count
}

inline fn after_spaces(text: [u8], from: Size) -> Size {
  var at = from
  while at < text.size and text[at] is ' ' | '\t' | '\r' { at += 1 }
  at
}

// A run in which only some points move is written a line at a time, so runs are kept short.
const longest_run = 512

// Adds a point whose numbers are `text[start..end]`.
inline fn add_to_runs(edit runs: List<Run>, text: [u8], start: Size, end: Size) {
  if edit runs.last() is some(run) and run.count < longest_run {
    if newline_in(text[run.end..start]) is some(newline)
        and (run.count == 1 or run.newline == newline) {
      run = Run { start: run.start, end, count: run.count + 1, newline }
      return
    }
  }

  runs.push(Run { start, end })
}

inline fn newline_in(gap: [u8]) -> Newline? {
  match gap {
    ['\n'] => :unix
    ['\r', '\n'] => :windows
    else => none
  }
}

fn Tracing.add_point(
  edit self,
  statement: Statement,
  text: [u8],
  line_start: Size,
  edit piece: Piece,
  edit runs: List<Run>,
) {
  x_word = statement.keyword
  y_word = statement.words.first() else fail statement.expected(point_form)
  (x, y) = (statement.coordinate(x_word), statement.coordinate(y_word))
  if statement.words.size > 1 {
    [_, kind_word, name] = statement.words else fail statement.expected(point_form)
    kind = MarkKind.from_name(kind_word) else fail statement.expected(point_form)
    if piece.find_mark(name) is not none {
      fail statement.mistake("{piece.name} already has a mark named {name}")
    }

    piece.marks.push(Mark { name, kind, at: @points.count(), y })
  }

  start = text.skip(line_start, blank)
  end = text.skip(start + x_word.size, blank) + y_word.size
  @points.push(i32(x.units), i32(y.units))
  add_to_runs(edit runs, text, start, end)
}

// Changes the pages that were read, so that they have the points of `shape`. Only the numbers of
// points that have moved are rewritten, so the marks, the comments and any digits finer than a
// micrometre stay as they were. `spare` is only room to work in.
pub fn Tracing.rewrite(self, edit pages: [List<u8>], shape: Points, edit spare: Sheet) {
  require pages.size == @runs.size

  // If no point has moved, the text is the original, byte for byte.
  claim if shape == @points { pages == old pages }

  var first: Size = 0
  for index, runs in @runs {
    var copied: Size = 0
    for run in runs {
      @rewrite_run(run, first, shape, pages[index], edit copied, edit spare)
      first += run.count
    }

    if copied > 0 {
      spare.add(pages[index][copied..])
      spare.replace_page(edit pages[index])
    }
  }
}

// Brings `out` up to the run's last point that has moved. It has `text[..copied]` so far, and the
// run starts with the point at `first`.
fn Tracing.rewrite_run(
  self,
  run: Run,
  first: Size,
  shape: Points,
  text: [u8],
  edit copied: Size,
  edit out: Sheet,
) {
  claim if shape == @points { copied == old copied }

  past = first + run.count
  moved = lanes.count_moved(@points, shape, first, past)
  if moved == 0 { return }
  if moved == run.count and moved > 1 {
    out.add(text[copied..run.start])
    out.add_points(shape.xs[first..], shape.ys[first..], run.count, run.newline)
    copied = run.end
    return
  }

  var start = run.start
  for at in first..past {
    next = start + text[start..run.end].find_or_end('\n') + 1
    if shape.xs[at] != @points.xs[at] or shape.ys[at] != @points.ys[at] {
      out.add(text[copied..start])
      out.add_point(shape.xs[at], shape.ys[at])
      copied = if at + 1 == past { run.end } else { next - run.newline.text.size }
    }

    start = next
  }
}
