// Why a line that's like a plain one is plain too, and has its digits in the same columns.
part of columns

pub spec fn is_like(a: u8, b: u8) -> Bool { a == b or (a.is_digit() and b.is_digit()) }

// Whether the text that's `offset` further on differs from `text[first..past]` only in its digits.
pub spec fn is_repeated(text: [u8], first: Int, past: Int, offset: Int) -> Bool {
  0 <= first
    and 0 <= offset
    and past + offset <= text.size
    and every at in first..past { is_like(text[at], text[at + offset]) }
}

pub spec fn Column.is_of(self, line: [u8], start: Int, end: Int) -> Bool {
  if not (0 <= start < end <= line.size) { return false }
  first = start + Int(line[start] == '-')
  @point == start + line[start..end].find_or_end('.')
    and @point <= first + 4
    and (@sign < 0) == (line[start] == '-')
    and every k in 0..4 {
      digits.byte_of(@whole_mask, k) == (if @point - 4 + k >= first { 0x0f } else { 0 })
        and digits.byte_of(@places_mask, k) == if @point + 1 + k < end { 0x0f } else { 0 }
    }
}

// Whether this is what the lanes make of the line that starts at `at + margin`.
pub spec fn Column.gives(self, text: [u8], at: Int, number: i32) -> Bool {
  opaque

  claim if result { number.abs() <= 100_000_000 }

  if not (0 <= at and at + @point + 9 <= text.size) { return false }
  whole = text.load_le32(at + @point) & @whole_mask
  places = text.load_le32(at + @point + 5) & @places_mask
  number.abs() <= 100_000_000
    and if digits.are_four_digits(whole) and digits.are_four_digits(places) {
      number
        == if @sign < 0 {
          -digits.rounded_size(whole, places)
        } else {
          digits.rounded_size(whole, places)
        }
    }
}

proof fn masks_digits(text: [u8], at: Int, mask: u32) {
  require 0 <= at, at + 4 <= text.size
  claim every k in 0..4 {
    (digits.byte_of(mask, k) != 0 or digits.byte_of(text.load_le32(at) & mask, k) == 0)
      and if digits.byte_of(mask, k) == 0x0f and text[at + k].is_digit() {
        digits.byte_of(text.load_le32(at) & mask, k) == Int(text[at + k]) - '0'
      }
  } by {
    cases k
  }
}

// `like` has a line with a margin on each side.
proof fn column_reads_number(
  column: Column,
  line: [u8],
  start: Int,
  end: Int,
  value: i32,
  like: [u8],
  at: Int,
  number: i32,
) {
  require column.is_of(line, start, end), spelling.is_number(line[start..end], value)
  require 0 <= at, at + margin + line.size <= like.size
  require every i in 0..line.size { is_like(line[i], like[at + margin + i]) }
  require column.gives(like, at, number)
  claim spelling.is_number(like[at + margin + start..at + margin + end], number)

  unfold column.gives(like, at, number)
  spelling.word_spells(line, start, end, value)
  offset = at + margin
  first = offset + start + Int(line[start] == '-')
  point = offset + column.point
  (whole, places) =
    (like.load_le32(point - 4) & column.whole_mask, like.load_le32(point + 1) & column.places_mask)
  prove (like[offset + start] == '-') == (line[start] == '-')
  prove every i in first..offset + end {
    if i == point { like[i] == '.' } else { like[i].is_digit() }
  } by {
    prove is_like(line[i - offset], like[i])
  }

  masks_digits(like, point - 4, column.whole_mask)
  masks_digits(like, point + 1, column.places_mask)
  prove digits.has_whole(like, first, point, whole)
  prove digits.has_places(like, point, offset + end, places)
  digits.lane_is_number(like, offset + start, point, offset + end, whole, places)
}
