// Why a line that's like a plain one is plain too, and has its digits in the same columns.
part of columns

pub spec fn is_like(a: u8, b: u8) -> Bool { a == b or (a.is_digit() and b.is_digit()) }

// Whether the text that's `offset` further on differs from `text[first..past]` only in its digits.
pub spec fn is_repeated(text: [u8], first: Int, past: Int, offset: Int) -> Bool {
  0 <= first
    and 0 <= offset
    and past + offset <= text.size
    and every at in first..past { is_like(text[at], text[at + offset]) }
}

pub spec fn Column.is_of(self, line: [u8], start: Int, end: Int) -> Bool {
  if not (0 <= start < end <= line.size) { return false }
  first = start + Int(line[start] == '-')
  @point == start + line[start..end].find_or_end('.')
    and @point <= first + 4
    and (@sign < 0) == (line[start] == '-')
    and every k in 0..4 {
      digits.byte_of(@whole_mask, k) == (if @point - 4 + k >= first { 0x0f } else { 0 })
        and digits.byte_of(@places_mask, k) == if @point + 1 + k < end { 0x0f } else { 0 }
    }
}

// Whether this is what the lanes make of the line that starts at `at + margin`.
pub spec fn Column.gives(self, text: [u8], at: Int, number: i32) -> Bool {
  opaque

  claim if result { number.abs() <= 100_000_000 }

  if not (0 <= at and at + @point + 9 <= text.size) { return false }
  whole = text.load_le32(at + @point) & @whole_mask
  places = text.load_le32(at + @point + 5) & @places_mask
  number.abs() <= 100_000_000
    and if digits.are_four_digits(whole) and digits.are_four_digits(places) {
      number
        == if @sign < 0 {
          -digits.rounded_size(whole, places)
        } else {
          digits.rounded_size(whole, places)
        }
    }
}

proof fn masks_digits(text: [u8], at: Int, mask: u32) {
  require 0 <= at, at + 4 <= text.size
  claim every k in 0..4 {
    (digits.byte_of(mask, k) != 0 or digits.byte_of(text.load_le32(at) & mask, k) == 0)
      and if digits.byte_of(mask, k) == 0x0f and text[at + k].is_digit() {
        digits.byte_of(text.load_le32(at) & mask, k) == Int(text[at + k]) - '0'
      }
  }
}

// `like` has a line with a margin on each side.
proof fn column_reads_number(
  column: Column,
  line: [u8],
  start: Int,
  end: Int,
  value: i32,
  like: [u8],
  at: Int,
  number: i32,
) {
  require column.is_of(line, start, end), spelling.is_number(line[start..end], value)
  require 0 <= at, at + margin + line.size <= like.size
  require every i in 0..line.size { is_like(line[i], like[at + margin + i]) }
  require column.gives(like, at, number)
  claim spelling.is_number(like[at + margin + start..at + margin + end], number)

  offset = at + margin
  point = offset + column.point
  (whole, places) =
    (like.load_le32(point - 4) & column.whole_mask, like.load_le32(point + 1) & column.places_mask)

  masks_digits(like, point - 4, column.whole_mask)
  masks_digits(like, point + 1, column.places_mask)
  digits.lane_is_number(like, offset + start, point, offset + end, whole, places)
}

// A line like the model's for each point, one after another from `start` on.
pub spec fn spots_like(model: Spot, start: Int, xs: [i32], ys: [i32]) -> List<Spot> {
  range_list(0, min(xs.size, ys.size))
    .map(i => model.moved(start + i * (model.next - model.line) - model.line, xs[i], ys[i]))
}

// If each line is like the one before it, they're all like the first.
proof fn repeats_on(text: [u8], model: Spot, start: Int, size: Int, count: Int) {
  require size == model.next - model.line, size > 0, count >= 0
  require is_repeated(text, model.line, model.next, start - model.next)
  require is_repeated(text, start - size, start + count * size - size, size)
  claim is_repeated(text, model.line, model.next, start + count * size - model.next)

  if count > 0 { repeats_on(text, model, start, size, count - 1) }
}

spec fn are_columns(text: [u8], model: Spot, newline: Newline, x: Column, y: Column) -> Bool {
  model.is_bare_line(text, newline)
    and x.is_of(text[model.line..model.next], 0, model.x_end - model.line)
    and y.is_of(text[model.line..model.next], model.y_start - model.line, model.end - model.line)
}

// `lines` is the text from `first` up to `past`, and the line that's read is `at + margin` into it.
proof fn line_is_read(
  text: [u8],
  model: Spot,
  newline: Newline,
  x: Column,
  y: Column,
  first: Int,
  past: Int,
  at: Int,
  point: (i32, i32),
) {
  spec offset = first + at + margin - model.line

  require are_columns(text, model, newline, x, y), is_repeated(text, model.line, model.next, offset)
  require 0 <= first, 0 <= at, model.next + offset <= past <= text.size
  require x.gives(text[first..past], at, point.0), y.gives(text[first..past], at, point.1)

  claim model.moved(offset, point.0, point.1).is_bare_line(text, newline)

  (line, lines) = (text[model.line..model.next], text[first..past])
  (x_end, y_start, end) =
    (model.x_end - model.line, model.y_start - model.line, model.end - model.line)

  column_reads_number(x, line, 0, x_end, model.x, lines, at, point.0)
  column_reads_number(y, line, y_start, end, model.y, lines, at, point.1)
}

pub proof fn lines_are_read(
  text: [u8],
  model: Spot,
  newline: Newline,
  x: Column,
  y: Column,
  start: Int,
  size: Int,
  xs: [i32],
  ys: [i32],
) {
  spec end = start + xs.size * size

  require are_columns(text, model, newline, x, y),
    size == model.next - model.line,
    ys.size == xs.size
  require margin <= start <= end, end + margin <= text.size
  require is_repeated(text, model.line, model.next, start - model.next),
    is_repeated(text, start - size, end - size, size)
  require every i, number in xs {
    x.gives(text[start - margin..end + margin], i * size, number)
  }

  require every i, number in ys {
    y.gives(text[start - margin..end + margin], i * size, number)
  }

  claim spelling.are_bare_lines(text, start, end, spots_like(model, start, xs, ys), newline)
  claim is_repeated(text, model.line, model.next, end - model.next)

  repeats_on(text, model, start, size, xs.size)
  prove every i in 0..xs.size {
    model.moved(start + i * size - model.line, xs[i], ys[i]).is_bare_line(text, newline)
  } by {
    repeats_on(text, model, start, size, i + 1)
    line_is_read(text, model, newline, x, y, start - margin, end + margin, i * size, (xs[i], ys[i]))
  }
}
