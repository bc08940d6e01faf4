// The outlines file, which has the traced points of each pattern piece.
import ./columns { Column, LineSize }
import ./digits
import ./runs { Runs, longest_run, newline_in }
import ./sections
import ./sheet { Sheet }
import ./spelling { Spot }
import ./statements { Mistake, Statement }
import ./units { Coordinate }
import ./window { Lines, Window }

part proofs/outlines

// An outline, in micrometres. The last point is joined to the first. Each axis has its own list, so
// that a vector can load several points at once.
pub data Points { xs: List<i32> = [], ys: List<i32> = [] }

pub fn Points.with_room(count: Size) -> Points {
  var points = Points {}
  points.xs.reserve_exact(count)
  points.ys.reserve_exact(count)
  points
}

pub fn Points.count(self) -> Size { @xs.size }

// How many steps lead from one point onward to another, past the outline's end if need be.
pub inline fn Points.steps_between(self, from: Size, to: Size) -> Size {
  if to < from { to + @count() - from } else { to - from }
}

// The point that's some steps on from another, or back if they're negative, up to once around.
pub inline fn Points.after(self, from: Size, steps: Int) -> Size {
  at = from + steps
  if at < 0 { at + @count() } else if at < @count() { at } else { at - @count() }
}

pub spec fn Points.has(self, at: Int) -> Bool { 0 <= at < @xs.size and at < @ys.size }

pub spec fn Points.has_moved(self, shape: Points, at: Int) -> Bool {
  @has(at) and shape.has(at) and (shape.xs[at] != @xs[at] or shape.ys[at] != @ys[at])
}

// No point of any shape is further out than this, in micrometres. So two of their coordinates are
// never too far apart to subtract in 32 bits.
pub const furthest = 1_000_000_000

// A traced coordinate, in micrometres.
pub type Place = i32 where -100_000_000 <= it <= 100_000_000

pub spec fn is_place(coordinate: Int) -> Bool { -100_000_000 <= coordinate <= 100_000_000 }

// Whether every point has both of its coordinates, and neither is further out than `limit`.
pub spec fn Points.are_within(self, limit: Int) -> Bool {
  @ys.size == @xs.size
    and every x in @xs { -limit <= x <= limit }
    and every y in @ys { -limit <= y <= limit }
}

pub spec fn Points.are_places(self) -> Bool { @are_within(100_000_000) }

inline fn Points.push(edit self, x: i32, y: i32) {
  @xs.push(x)
  @ys.push(y)
}

// Keeps the first `count` points, and adds any that are lacking at the origin.
pub fn Points.resize(edit self, count: Size) {
  @xs.truncate(count)
  @xs.grow_to(count, 0)
  @ys.truncate(count)
  @ys.grow_to(count, 0)
}

pub type MarkKind = landmark | notch

// A point that has a name. `at` is its position in the outline, and `y` is its traced height.
pub data Mark { name: Text, kind: MarkKind, at: Size, y: Coordinate }

// What's kept of a piece once its points have been dealt with.
pub data Piece {
  name: Text,
  point_count: Size = 0,
  marks: List<Mark> = [],  // These are in the outline's order.
}

pub fn Piece.find_mark(self, name: Str) -> read Mark? {
  @marks.first_where(mark => mark.name == name)
}

pub fn Piece.mark_named(self, name: Str, statement: Statement) -> read Mark {
  @find_mark(name) else fail statement.mistake("{@name} has no mark named {name}")
}

// What one section of the file had, as far as its first mistake. Its lines are counted from 1.
pub data Reading { piece: Piece? = none, line_count: Size = 0, mistake: Mistake? = none }

const least_points = 3

// The section's piece, unless something is wrong with it.
pub fn Reading.whole_piece(self) -> read Piece? {
  piece = try @piece
  if @mistake is none and piece.point_count >= least_points { piece } else { none }
}

// The pieces of a file, in its order.
pub type Pieces {
  pub readonly all: List<Piece> = [],
  positions: Map<Text, Size> = Map(),
  line_count: Size = 0,
}
  claim every name, position in @positions { position < @all.size and @all[position].name == name }

pub fn Pieces.new() -> Pieces { Pieces {} }

// Returns the position of a piece that `statement` names.
pub fn Pieces.named(self, name: Str, statement: Statement) -> Size {
  claim if succeeds { result < @all.size and @all[result].name == name }

  @positions.get(name) else fail statement.mistake("there's no piece named {name}")
}

// Adds the file's next section, or fails with its first mistake.
pub fn Pieces.add(edit self, take reading: Reading) {
  claim if succeeds and reading.piece is some(piece) {
    @all == old @all + [piece]
  } else {
    @all == old @all
  }

  if reading.piece is some(piece) and @positions.has(piece.name) {
    fail Mistake { line: @line_count + 1, message: "there's already a piece named {piece.name}" }
  }

  if reading.mistake is some(mistake) {
    fail Mistake { line: mistake.line.map(line => @line_count + line), message: mistake.message }
  }

  @line_count += reading.line_count
  if take reading.piece is some(piece) {
    @positions[piece.name] = @all.size
    @all.push(piece)
  }
}

// Finds what's lacking, once the whole file has been added.
pub fn Pieces.check(self) {
  if @all.is_empty() { fail Mistake { line: none, message: "there are no pieces" } }
  if @all.first_where(piece => piece.point_count < least_points) is some(piece) {
    fail Mistake { line: none, message: "{piece.name} has fewer than {least_points} points" }
  }
}

// The points of the section that was read last, and where they are in its pages.
pub type Tracing { pub readonly points: Points, pages: List<Runs> = [], view: Window = Window() }
  claim @points.are_places()

pub fn Tracing.new(room: Size = 0) -> Tracing { Tracing { points: Points.with_room(room) } }

// Whether these are the pages that were read last.
pub spec fn Tracing.is_of(self, pages: [List<u8>]) -> Bool {
  @pages.size == pages.size and every i, runs in @pages {
    runs.text == pages[i] and spelling.can_begin(runs.spots, i > 0)
  }
}

// Reads a section, whose only title, if it has one, is its first line.
pub fn Tracing.read(edit self, pages: [List<u8>]) -> Reading {
  claim if result.mistake is none { @is_of(pages) }
  claim if result.mistake is none {
    every runs in @pages { has_points(runs, @points) }
  }

  var reading = Reading {}
  @points.resize(0)
  @pages.clear()
  for done, page in pages {
    invariant done > 0 or reading.piece is none

    var runs = Runs(@points.count(), page)
    @read_page(page, edit runs, edit reading) catch e { return Reading { ..reading, mistake: e } }
    @pages.push(runs)
  }

  if edit reading.piece is some(piece) { piece.point_count = @points.count() }
  reading
}

fn Tracing.read_page(edit self, text: [u8], edit runs: Runs, edit reading: Reading) {
  proved require is_reading(text, 0, runs, @points)
  claim if succeeds {
    runs.text == text and has_points(runs, @points) and @points.starts_with(old @points)
  }

  claim if succeeds and old reading.piece is none and (old runs.spots).is_empty() {
    spelling.can_begin(runs.spots, false)
  }

  var start: Size = 0
  while start < text.size {
    invariant if old reading.piece is none and (old runs.spots).is_empty() {
      spelling.can_begin(runs.spots, false) and (start > 0 or reading.piece is none)
    }

    invariant runs.text == text and has_points(runs, @points) and @points.starts_with(old @points)
    invariant start >= text.size or is_reading(text, start, runs, @points)

    if reading.piece is not none {
      reading.line_count += @add_plain_points(text, edit start, edit runs)
      if start == text.size { return }
    }

    reading.line_count += 1
    end = start + text[start..].find_or_end('\n')
    if Statement.read(reading.line_count, text[start..end]) is some(statement) {
      if edit reading.piece is some(piece) {
        @add_point(statement, text, start, edit piece, edit runs)
      } else {
        ("piece", [name]) =
          (statement.keyword, statement.words[..]) else fail statement.expected("piece NAME")
        reading.piece = Piece { name }
      }
    }

    start = end + 1
  }
}

const point_form = "X Y [landmark NAME | notch NAME]"

// Nearly every line is just two plain numbers. This reads a run of those, moves `start` to the
// first line that needs the general reader, and returns how many it read.
fn Tracing.add_plain_points(edit self, text: [u8], edit start: Size, edit runs: Runs) -> Size {
  proved require is_reading(text, start, runs, @points)

  // Every line that it passes is plain, and gives the next point just the values that it spells.
  claim has_read(
    text,
    Progress { start: old start, runs: old runs, points: old @points },
    Progress { start, runs, points: @points },
  )

  before = @points.count()

  // Trying many lines at once costs as much as dozens of single ones, so it's seldom tried where it
  // has failed.
  var singles = 8
  loop {
    last = @add_single_points(text, edit start, edit runs, singles)
    above = last else return @points.count() - before
    added =
      @add_columns(text, above, edit start, edit runs) else @add_window(text, edit start, edit runs)
    singles = if added < digits.lane_count { 512 } else { 1 }
  }
}

// Where a plain line's two numbers are in its page.
data Line { start: Size, x_start: Size, x_end: Size, y_start: Size, y_end: Size }

// Returns the last of `count` lines, or none if it came to one that isn't plain before that.
fn Tracing.add_single_points(
  edit self,
  text: [u8],
  edit start: Size,
  edit runs: Runs,
  count: Size,
) -> Line? {
  proved require is_reading(text, start, runs, @points)
  claim has_read(
    text,
    Progress { start: old start, runs: old runs, points: old @points },
    Progress { start, runs, points: @points },
  )
  claim if result is some(line) { line.is_last(text, start, runs) }

  spec origin = Progress { start, runs, points: @points }
  var last: Line? = none
  for _ in 0..count {
    invariant has_read(text, origin, Progress { start, runs, points: @points })

    x_start = after_spaces(text, start)
    (x, x_end) = try digits.scan(text, x_start)
    y_start = after_spaces(text, x_end)
    if y_start == x_end { return none }
    (y, y_end) = try digits.scan(text, y_start)
    line_end = after_spaces(text, y_end)
    if text.get(line_end) != '\n' { return none }
    spec spot = Spot {
      line: start,
      start: x_start,
      x_end,
      y_start,
      end: y_end,
      next: line_end + 1,
      x,
      y,
    }

    @points.push(x, y)
    runs.add_point(text, x_start, y_end, proof_only(spot))
    last = Line { start, x_start, x_end, y_start, y_end }
    start = line_end + 1
  }

  last
}

// Reads the lines that are laid out like the one `above` them, and returns how many there were.
// Returns none if there are too few to fill the lanes.
fn Tracing.add_columns(
  edit self,
  text: [u8],
  above: Line,
  edit start: Size,
  edit runs: Runs,
) -> Size? {
  proved require is_reading(text, start, runs, @points) and above.is_last(text, start, runs)
  claim has_read(
    text,
    Progress { start: old start, runs: old runs, points: old @points },
    Progress { start, runs, points: @points },
  )
  claim result is not none or (start == old start and runs == old runs and @points == old @points)

  spec origin = Progress { start, runs, points: @points }
  spec model = runs.spots[runs.spots.size - 1]
  if above.x_start != above.start { return none }
  newline = try newline_in(text[above.y_end..start])
  line = text[above.start..start]
  size = try LineSize.of(line.size)
  x = try Column.find(line, 0, above.x_end - above.start)
  y = try Column.find(line, above.y_start - above.start, above.y_end - above.start)
  before = @points.count()
  loop {
    invariant has_read(text, origin, Progress { start, runs, points: @points })

    // The line before `start` differs from the one above them all only in its digits.
    invariant columns.is_repeated(text, model.line, model.next, start - model.next)

    past = min(start + longest_run * size, text.size - columns.margin)
    if past < start { break }
    count = columns.count_alike(text[start - size..past], size) / size
    if count < digits.lane_count { break }
    (first, end) = (@points.count(), start + count * size)
    spec earlier = Progress { start, runs, points: @points }
    lines = text[start - columns.margin..end + columns.margin]
    @points.resize(first + count)
    x.read(lines, size, edit @points.xs[first..])
    y.read(lines, size, edit @points.ys[first..])
    spec spots = columns.spots_like(model, start, @points.xs[first..], @points.ys[first..])
    proof columns.lines_are_read(
      text,
      model,
      newline,
      x,
      y,
      start,
      size,
      @points.xs[first..],
      @points.ys[first..],
    )
    runs.add_lines(start, end, count, newline, proof_only(spots))
    start = end
    proof reads_lines(text, earlier, Progress { start, runs, points: @points }, spots)
  }

  if @points.count() > before { @points.count() - before } else { none }
}

// Reads lines that needn't be alike, which is slower, and returns how many it read.
fn Tracing.add_window(edit self, text: [u8], edit start: Size, edit runs: Runs) -> Size {
  proved require is_reading(text, start, runs, @points)
  claim has_read(
    text,
    Progress { start: old start, runs: old runs, points: old @points },
    Progress { start, runs, points: @points },
  )

  Lines { count, size, newline, spots } = @view.read(text[start..])
  if count == 0 { return 0 }
  spec moved = spots.map(spot => spot.moved(start, spot.x, spot.y))
  @points.xs.extend(@view.xs[..count])
  @points.ys.extend(@view.ys[..count])
  runs.add_lines(start, start + size, count, newline, proof_only(moved))
  start += size
  count
}

inline fn after_spaces(text: [u8], from: Size) -> Size {
  claim from <= result and (from > text.size or spelling.are_spaces(text, from, result))

  var at = from
  while at < text.size and text[at] is ' ' | '\t' | '\r' { at += 1 }
  at
}

const spaces = ascii_set(" \t\r\u{c}")
const number_bytes = ascii_set("0123456789.-+eE")

fn Tracing.add_point(
  edit self,
  statement: Statement,
  text: [u8],
  line_start: Size,
  edit piece: Piece,
  edit runs: Runs,
) {
  proved require is_reading(text, line_start, runs, @points)
  claim if succeeds {
    runs.text == text and has_last_points(runs, @points) and @points.starts_with(old @points)
  }

  claim if succeeds {
    runs.spots.last() is some(spot)
      and runs.spots == old runs.spots + [spot]
      and spot.line == line_start
      and spot.end <= line_start + text[line_start..].find_or_end('\n')
  }

  y_word = statement.words.first() else fail statement.expected(point_form)
  (x, y) = (statement.coordinate(statement.keyword), statement.coordinate(y_word))
  if statement.words.size > 1 {
    [_, kind_word, name] = statement.words else fail statement.expected(point_form)
    kind = MarkKind.from_name(kind_word) else fail statement.expected(point_form)
    if piece.find_mark(name) is not none {
      fail statement.mistake("{piece.name} already has a mark named {name}")
    }

    piece.marks.push(Mark { name, kind, at: @points.count(), y })
  }

  start = text.skip(line_start, spaces)
  x_end = text.skip(start, number_bytes)
  y_start = text.skip(x_end, spaces)
  end = text.skip(y_start, number_bytes)
  if end == y_start { panic("the line begins with two numbers") }
  @points.push(i32(x.units), i32(y.units))
  spec spot = Spot {
    line: line_start,
    start,
    x_end,
    y_start,
    end,
    next: end,
    x: i32(x.units),
    y: i32(y.units),
  }

  runs.add_point(text, start, end, proof_only(spot))
}

// Whether these are the pages that were read, with new numbers for just the points that have moved.
pub spec fn Tracing.is_rewritten(self, pages: [List<u8>], shape: Points) -> Bool {
  pages.size == @pages.size and every i, runs in @pages {
    pages[i] == spelling.rewritten(runs.text, runs.spots, runs.first, @points, shape)
  }
}

// Changes the pages that were read, so that they have the points of `shape`. Only the numbers of
// points that have moved are rewritten, so the marks, the comments and any digits finer than a
// micrometre stay as they were. `spare` is only room to work in.
pub fn Tracing.rewrite(self, edit pages: [List<u8>], shape: Points, edit spare: Sheet) {
  proved require @is_of(pages) and sections.are_whole_lines(pages)
  claim spelling.has_same_lines(sections.joined(old pages), sections.joined(pages))
  claim @is_rewritten(pages, shape)

  // If no point has moved, the text is the original, byte for byte.
  claim if shape == @points { pages == old pages }

  for index, runs in @pages {
    proof spelling.unmoved_page_is_kept(runs.text, runs.spots, runs.first, @points)
    runs.rewrite(edit pages[index], @points, shape, edit spare)
  }

  proof pages_keep_lines(self, old pages, pages, shape, pages.size, true)
  proof pages_keep_lines(self, old pages, pages, shape, pages.size, false)
}
