// Why writing a run at a time gives what writing a point at a time does.
part of runs

// How many points the first `count` runs have.
spec fn count_in(runs: [Run], count: Int) -> Int {
  if 0 < count <= runs.size { runs[count - 1].first + runs[count - 1].count } else { 0 }
}

spec fn Run.is_of(self, text: [u8], spots: [Spot]) -> Bool {
  0 < @count
    and @first + @count <= spots.size
    and @start == spots[@first].start
    and @end == spots[@first + @count - 1].end
    and every i in @first + 1..@first + @count {
      is_between(text, spots[i - 1].end, spots[i].start, @newline)
    }
}

spec fn is_between(text: [u8], end: Int, start: Int, newline: Newline) -> Bool {
  0 <= end <= start <= text.size and text[end..start] == newline.text.bytes
}

proof fn bare_lines_are_spots(text: [u8], start: Int, past: Int, spots: [Spot], newline: Newline) {
  require spelling.is_line_start(text, start),
    spelling.are_bare_lines(text, start, past, spots, newline)
  claim spelling.are_spots(text, spots) and spelling.is_line_start(text, past)
}

// Whether `out`, and then the text from `copied` on, is the page with `count` points rewritten.
spec fn Runs.is_written(
  self,
  count: Int,
  traced: Points,
  shape: Points,
  out: [u8],
  copied: Int,
) -> Bool {
  end = spelling.end_of(@spots, count)
  0 <= copied <= end <= @text.size
    and (copied > 0 or out.size == 0)
    and out + @text[copied..end]
      == spelling.rewritten_to(@text, @spots, count, @first, traced, shape)
}

proof fn passes_unmoved(
  runs: Runs,
  first: Int,
  past: Int,
  traced: Points,
  shape: Points,
  out: [u8],
  copied: Int,
) {
  require 0 <= first <= past <= runs.spots.size, runs.is_written(first, traced, shape, out, copied)
  require every at in runs.first + first..runs.first + past { not traced.has_moved(shape, at) }
  claim runs.is_written(past, traced, shape, out, copied)

  if past > first {
    passes_unmoved(runs, first, past - 1, traced, shape, out, copied)
  }
}

proof fn writes_moved(runs: Runs, run: Run, count: Int, traced: Points, shape: Points) {
  spec first = runs.first + run.first

  require run.is_of(runs.text, runs.spots), 0 < count <= run.count
  require every at in first..first + count { traced.has_moved(shape, at) }

  spec end = spelling.end_of(runs.spots, run.first)
  claim shape.has(first)
    and 0 <= end <= run.start <= runs.text.size
    and spelling.rewritten_to(runs.text, runs.spots, run.first + count, runs.first, traced, shape)
        + run.newline.text.bytes
      == spelling.rewritten_to(runs.text, runs.spots, run.first, runs.first, traced, shape)
        + runs.text[end..run.start]
        + spelling.lines_text(shape.xs[first..], shape.ys[first..], count, run.newline)

  if count > 1 { writes_moved(runs, run, count - 1, traced, shape) }
}

proof fn finds_next_line(runs: Runs, run: Run, at: Int) {
  require run.is_of(runs.text, runs.spots), run.first <= at < run.first + run.count

  spec spot = runs.spots[at]
  claim spot.is_in(runs.text)
    and spot.end <= run.end <= runs.text.size
    and if at + 1 < run.first + run.count {
      next = runs.spots[at + 1].start
      spot.start + runs.text[spot.start..run.end].find_or_end('\n') + 1 == next
        and next == spot.end + run.newline.text.size
    }
}
