// Where the points are in one page of the outlines, so that the ones that move can be rewritten.
import ./digits { Newline }
import ./lanes
import ./outlines { Points }
import ./sheet { Sheet }
import ./spelling { Spot }

part proofs/runs

// Points that have nothing but a newline between them. `start` is where the first one's numbers
// start, and `end` is where the last one's end. `first` is its position among the page's points.
data Run { start: Size, end: Size, first: Size, count: Size = 1, newline: Newline = :unix }

// `first` is the position of the page's first point in its outline.
pub type Runs {
  all: List<Run> = [],
  pub readonly first: Size,
  pub readonly text: ProofOnly<List<u8>>,
  pub readonly spots: ProofOnly<List<Spot>> = proof_only([]),  // one for each point
}
  claim spelling.are_spots(@text, @spots)
  claim every i, run in @all { run.is_of(@text, @spots) and run.first == count_in(@all, i) }
  claim @spots.size == count_in(@all, @all.size)

pub fn Runs.new(first: Size, text: [u8]) -> Runs {
  claim result.first == first and result.text == text and result.spots.is_empty()

  Runs { first, text: proof_only(text) }
}

inline fn Runs.count(self) -> Size {
  claim result == @spots.size

  if @all.last() is some(run) { run.first + run.count } else { 0 }
}

// Whether a line starts at `at`, after all the points so far.
pub spec fn Runs.can_go_on(self, at: Int) -> Bool {
  spelling.is_line_start(@text, at) and spelling.end_of(@spots, @spots.size) <= at
}

// A run in which only some points move is written a line at a time, so runs are kept short.
pub const longest_run = 512

// Adds a point whose numbers are `text[start..end]`.
pub inline fn Runs.add_point(edit self, text: [u8], start: Size, end: Size, spot: ProofOnly<Spot>) {
  proved require text == @text and @can_go_on(spot.line)
  proved require spot.is_in(text) and spot.start == start and spot.end == end
  claim @spots == old @spots + [spot] and @text == text

  first = @count()
  @spots = proof_only(@spots + [spot])
  if edit @all.last() is some(run) and run.count < longest_run {
    if newline_in(text[run.end..start]) is some(newline)
        and (run.count == 1 or run.newline == newline) {
      run = Run { ..run, end, count: run.count + 1, newline }
      return
    }
  }

  @all.push(Run { start, end, first })
}

// Adds the lines from `start` up to `past`, which have nothing but their numbers and a newline.
pub inline fn Runs.add_lines(
  edit self,
  start: Size,
  past: Size,
  count: Size,
  newline: Newline,
  spots: ProofOnly<List<Spot>>,
) {
  proved require @can_go_on(start) and spots.size == count and count > 0
  proved require spelling.are_bare_lines(@text, start, past, spots, newline)
  claim @spots == old @spots + spots and @text == old @text and @can_go_on(past)

  first = @count()
  proof bare_lines_are_spots(@text, start, past, spots, newline)
  @all.push(Run { start, end: past - newline.text.size, first, count, newline })
  @spots = proof_only(@spots + spots)
}

pub inline fn newline_in(gap: [u8]) -> Newline? {
  claim if result is some(newline) { gap == newline.text.bytes }

  match gap {
    ['\n'] => :unix
    ['\r', '\n'] => :windows
    else => none
  }
}

// Changes the page so that it has the points of `shape`. `spare` is only room to work in.
pub fn Runs.rewrite(self, edit page: List<u8>, traced: Points, shape: Points, edit spare: Sheet) {
  require spare.size == 0
  proved require page == @text
  claim page == spelling.rewritten(@text, @spots, @first, traced, shape)
  claim spare.size == 0

  var copied: Size = 0
  for done, run in @all {
    invariant @is_written(count_in(@all, done), traced, shape, spare.text(), copied)

    @rewrite_run(run, page, traced, shape, edit copied, edit spare)
  }

  if copied > 0 {
    spare.add(page[copied..])
    spare.replace_page(edit page)
  }
}

// Brings `out` up to the run's last point that has moved. It has `text[..copied]` so far.
fn Runs.rewrite_run(
  self,
  run: Run,
  text: [u8],
  traced: Points,
  shape: Points,
  edit copied: Size,
  edit out: Sheet,
) {
  proved require text == @text and run.is_of(text, @spots)
  proved require @is_written(run.first, traced, shape, out.text(), copied)
  claim @is_written(run.first + run.count, traced, shape, out.text(), copied)

  (first, past) = (@first + run.first, @first + run.first + run.count)
  moved = lanes.count_moved(traced, shape, first, past)
  if moved == 0 {
    proof passes_unmoved(self, run.first, run.first + run.count, traced, shape, out.text(), copied)
    return
  }

  if moved == run.count and moved > 1 {
    proof writes_moved(self, run, run.count, traced, shape)
    out.add(text[copied..run.start])
    out.add_points(shape.xs[first..], shape.ys[first..], run.count, run.newline)
    copied = run.end
    return
  }

  var start = run.start
  for at in first..past {
    invariant @is_written(at - @first, traced, shape, out.text(), copied)
    invariant at == past or start == @spots[at - @first].start

    proof finds_next_line(self, run, at - @first)
    next = start + text[start..run.end].find_or_end('\n') + 1
    if shape.xs[at] != traced.xs[at] or shape.ys[at] != traced.ys[at] {
      out.add(text[copied..start])
      out.add_point(shape.xs[at], shape.ys[at])
      copied = if at + 1 == past { run.end } else { next - run.newline.text.size }
    }

    start = next
  }
}
