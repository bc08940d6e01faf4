// How the outlines' text is spelled, which the claims on reading and writing it are proved against.
// It's never run, and it has to stay apart from the code that it's a check on. Numbers are in
// micrometres.
import ./digits { Newline }
import ./outlines { Points }

part proofs/spelling

// A point's two numbers, in millimetres with three places.
pub spec fn point_text(x: Int, y: Int) -> [u8] {
  fixed_point_text(x, 3) + [' '] + fixed_point_text(y, 3)
}

// A line for each of the first `count` points.
pub spec fn lines_text(xs: [i32], ys: [i32], count: Int, newline: Newline) -> [u8] {
  if not (0 < count <= min(xs.size, ys.size)) { return [] }
  lines_text(xs, ys, count - 1, newline)
    + point_text(xs[count - 1], ys[count - 1])
    + newline.text.bytes
}

// Whether a word is a plain number such as `-12.5`, with this value.
pub spec fn is_number(word: [u8], value: Int) -> Bool {
  opaque
  spells(word, 0, word.find_or_end('.'), word.size, value)
}

// The same for `text[start..end]`, where its one to five whole digits end at `point`.
pub spec fn spells(text: [u8], start: Int, point: Int, end: Int, value: Int) -> Bool {
  if not (0 <= start < point <= end <= text.size) { return false }
  first = start + Int(text[start] == '-')
  first < point <= first + 5
    and every at in first..end {
      if at == point { text[at] == '.' and at + 1 < end } else { text[at].is_digit() }
    }
    and value
      == if first > start {
        -size_of(text, first, point, end)
      } else {
        size_of(text, first, point, end)
      }
}

// The fourth place rounds the third, and a tie goes up.
pub spec fn size_of(text: [u8], first: Int, point: Int, end: Int) -> Int {
  digit(text, first, point, point - 5) * 10_000_000
    + digit(text, first, point, point - 4) * 1_000_000
    + digit(text, first, point, point - 3) * 100_000
    + digit(text, first, point, point - 2) * 10_000
    + digit(text, first, point, point - 1) * 1000
    + digit(text, point, end, point + 1) * 100
    + digit(text, point, end, point + 2) * 10
    + digit(text, point, end, point + 3)
    + Int(digit(text, point, end, point + 4) >= 5)
}

// There are zeros on both sides of the digits from `first` up to `past`.
pub spec fn digit(text: [u8], first: Int, past: Int, at: Int) -> Int {
  if 0 <= first <= at < past <= text.size { Int(text[at]) - '0' } else { 0 }
}

// Where a point's line and its two numbers are in a page, and the values that were read there.
pub spec data Spot {
  line: Int,
  start: Int,
  x_end: Int,
  y_start: Int,
  end: Int,
  next: Int,
  x: i32,
  y: i32,
}

// Whether the line has two plain numbers with the spot's values, and otherwise only spaces.
pub spec fn Spot.is_plain_line(self, text: [u8]) -> Bool {
  0 <= @line <= @start < @x_end < @y_start < @end < @next <= text.size
    and is_number(text[@start..@x_end], @x)
    and is_number(text[@y_start..@end], @y)
    and are_spaces(text, @line, @start)
    and are_spaces(text, @x_end, @y_start)
    and are_spaces(text, @end, @next - 1)
    and text[@next - 1] == '\n'
}

pub spec fn are_spaces(text: [u8], first: Int, past: Int) -> Bool {
  0 <= first and past <= text.size and every at in first..past { text[at] is ' ' | '\t' | '\r' }
}

// Whether the line has nothing before its numbers, and just this newline after them.
pub spec fn Spot.is_bare_line(self, text: [u8], newline: Newline) -> Bool {
  @is_plain_line(text) and @start == @line and text[@end..@next] == newline.text.bytes
}

// The same layout further on in the text, with other values.
pub spec fn Spot.moved(self, offset: Int, x: i32, y: i32) -> Spot {
  Spot {
    line: @line + offset,
    start: @start + offset,
    x_end: @x_end + offset,
    y_start: @y_start + offset,
    end: @end + offset,
    next: @next + offset,
    x,
    y,
  }
}

// Whether the text from `first` up to `past` is just these spots' lines, one after another.
pub spec fn are_bare_lines(
  text: [u8],
  first: Int,
  past: Int,
  spots: [Spot],
  newline: Newline,
) -> Bool {
  past == (spots.last()?.next else first) and every i, spot in spots {
    spot.is_bare_line(text, newline) and spot.line == if i == 0 { first } else { spots[i - 1].next }
  }
}

// ## Rewriting

// Whether a byte can be part of a line's two numbers, or of the space around them.
pub spec fn is_numeric(byte: u8) -> Bool {
  byte is '0'..='9' | '.' | '-' | '+' | 'e' | 'E' | ' ' | '\t' | '\r' | 0x0c
}

pub spec fn is_line_start(text: [u8], at: Int) -> Bool {
  at == 0 or (0 < at <= text.size and text[at - 1] == '\n')
}

// Whether the spot's line has only numbers and spaces, as far as the spot's end.
pub spec fn Spot.is_in(self, text: [u8]) -> Bool {
  is_line_start(text, @line)
    and @line <= @start < @end <= text.size
    and every at in @line..@end { is_numeric(text[at]) }
}

pub spec fn are_spots(text: [u8], spots: [Spot]) -> Bool {
  every i, spot in spots { spot.is_in(text) and end_of(spots, i) <= spot.line }
}

// Where the first `count` spots end.
pub spec fn end_of(spots: [Spot], count: Int) -> Int {
  if 0 < count <= spots.size { spots[count - 1].end } else { 0 }
}

// A page in which each point that has moved has its new numbers, and every other byte is as it was.
// The page has a spot for each point from `first` on.
pub spec fn rewritten(
  text: [u8],
  spots: [Spot],
  first: Int,
  traced: Points,
  shape: Points,
) -> [u8] {
  rewritten_to(text, spots, spots.size, first, traced, shape)
    + between(text, end_of(spots, spots.size), text.size)
}

// The same, as far as the first `count` spots go.
pub spec fn rewritten_to(
  text: [u8],
  spots: [Spot],
  count: Int,
  first: Int,
  traced: Points,
  shape: Points,
) -> [u8] {
  if not (0 < count <= spots.size) { return [] }
  (spot, at) = (spots[count - 1], first + count - 1)
  rewritten_to(text, spots, count - 1, first, traced, shape)
    + between(text, end_of(spots, count - 1), spot.start)
    + if traced.has_moved(shape, at) {
      point_text(shape.xs[at], shape.ys[at])
    } else {
      between(text, spot.start, spot.end)
    }
}

spec fn between(text: [u8], start: Int, end: Int) -> [u8] {
  if 0 <= start <= end <= text.size { text[start..end] } else { [] }
}

// ## Lines

// Whether two texts have the same lines, apart from the numbers and spaces that each begins with.
// A title, a mark and a comment each begin with some other byte, so they're all kept in full.
pub spec fn has_same_lines(text: [u8], other: [u8]) -> Bool {
  opaque
  are_alike(text, other, true) and are_alike(text, other, false)
}

// `is_leading` says whether what comes before them is the beginning of a line's numbers.
pub spec fn are_alike(text: [u8], other: [u8], is_leading: Bool) -> Bool {
  without_numbers(text, is_leading) == without_numbers(other, is_leading)
    and leads_on(text, is_leading) == leads_on(other, is_leading)
}

spec fn without_numbers(text: [u8], is_leading: Bool) -> [u8] {
  last = text.last() else return []
  before = text[..text.size - 1]
  without_numbers(before, is_leading)
    + if is_numeric(last) and leads_on(before, is_leading) { [] } else { [last] }
}

// Whether the text's last line has had nothing but numbers and spaces.
pub spec fn leads_on(text: [u8], is_leading: Bool) -> Bool {
  last = text.last() else return is_leading
  last == '\n' or (is_numeric(last) and leads_on(text[..text.size - 1], is_leading))
}

// Whether rewriting may begin here, since no spot is on a line that began earlier.
pub spec fn can_begin(spots: [Spot], is_leading: Bool) -> Bool {
  is_leading or every spot in spots { spot.line > 0 }
}
