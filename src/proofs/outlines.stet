// How far the reading of a page has got, and what's known of the lines that it has passed.
part of outlines

spec fn Points.starts_with(self, earlier: Points) -> Bool {
  earlier.xs.is_prefix_of(@xs) and earlier.ys.is_prefix_of(@ys)
}

// Whether the outline has the values that were read at the page's spots, in their order.
spec fn has_points(runs: Runs, points: Points) -> Bool {
  runs.first + runs.spots.size <= min(points.xs.size, points.ys.size)
    and every i, spot in runs.spots {
      points.xs[runs.first + i] == spot.x and points.ys[runs.first + i] == spot.y
    }
}

spec fn has_last_points(runs: Runs, points: Points) -> Bool {
  has_points(runs, points) and points.xs.size == runs.first + runs.spots.size
}

spec fn is_reading(text: [u8], start: Int, runs: Runs, points: Points) -> Bool {
  runs.text == text and runs.can_go_on(start) and has_last_points(runs, points)
}

spec data Progress { start: Int, runs: Runs, points: Points }

// Whether the text that was passed is just plain lines, each of which gave the next point.
spec fn has_read(text: [u8], before: Progress, after: Progress) -> Bool {
  (known, spots) = (before.runs.spots.size, after.runs.spots)
  is_reading(text, after.start, after.runs, after.points)
    and after.points.starts_with(before.points)
    and before.runs.spots.is_prefix_of(spots)
    and after.runs.first == before.runs.first
    and after.start >= before.start
    and after.start == (if spots.size > known { spots[spots.size - 1].next } else { before.start })
    and every i in known..spots.size {
      spots[i].line >= before.start
        and is_plain(text, spots[i])
        and spots[i].line == if i == known { before.start } else { spots[i - 1].next }
    }
}

spec fn is_plain(text: [u8], spot: Spot) -> Bool {
  opaque
  spot.is_plain_line(text)
}

spec fn Line.is_last(self, text: [u8], next: Int, runs: Runs) -> Bool {
  runs.spots.last() is some(spot)
    and spot.is_plain_line(text)
    and spot == Spot {
      ..spot,
      line: @start,
      start: @x_start,
      x_end: @x_end,
      y_start: @y_start,
      end: @y_end,
      next,
    }
}

proof fn reads_lines(text: [u8], before: Progress, after: Progress, spots: [Spot]) {
  require is_reading(text, before.start, before.runs, before.points),
    before.points.ys.size == before.points.xs.size
  require after.runs.text == text,
    after.runs.first == before.runs.first,
    after.runs.spots == before.runs.spots + spots
  require spots.size > 0, after.start == spots[spots.size - 1].next, after.start >= before.start
  require every i, spot in spots {
    spot.is_plain_line(text) and spot.line == if i == 0 { before.start } else { spots[i - 1].next }
  }

  spec first = before.points.xs.size

  require after.points.starts_with(before.points),
    after.points.xs.size == first + spots.size,
    after.points.ys.size == first + spots.size
  require every i, spot in spots {
    after.points.xs[first + i] == spot.x and after.points.ys[first + i] == spot.y
  }

  claim has_read(text, before, after)
}

proof fn pages_keep_lines(
  tracing: Tracing,
  pages: [List<u8>],
  written: [List<u8>],
  shape: Points,
  count: Int,
  is_leading: Bool,
) {
  require tracing.is_of(pages),
    sections.are_whole_lines(pages),
    written.size == pages.size,
    0 <= count <= pages.size
  require tracing.is_rewritten(written, shape)
  claim spelling.are_alike(
    sections.joined(pages[..count]),
    sections.joined(written[..count]),
    is_leading,
  )

  if count > 0 {
    pages_keep_lines(tracing, pages, written, shape, count - 1, is_leading)
    (runs, before) = (tracing.pages[count - 1], sections.joined(pages[..count - 1]))
    spelling.page_keeps_lines(
      runs.text,
      runs.spots,
      runs.first,
      tracing.points,
      shape,
      spelling.leads_on(before, is_leading),
    )
    spelling.alike_texts_join(
      before,
      sections.joined(written[..count - 1]),
      pages[count - 1],
      written[count - 1],
      is_leading,
    )
  }
}
