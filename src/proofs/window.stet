// Why a lane that reaches the end of its line has read a plain one.
part of window

// ## Finding the lines

spec fn is_line_start(text: [u8], size: Int, start: Int) -> Bool {
  0 < start <= min(size, text.size) and text[start - 1] == '\n'
}

spec fn are_newlines(text: [u8], block: Int, newlines: u64) -> Bool {
  0 <= block
    and block * 64 + 64 <= text.size
    and every k in 0..64 { not has_bit(newlines, k) or text[block * 64 + k] == '\n' }
}

proof fn takes_a_newline(text: [u8], block: Int, newlines: u64) {
  require are_newlines(text, block, newlines)

  spec rest = masks.clear_first_set_bit(newlines)
  claim are_newlines(text, block, rest)
  claim rest.count_ones() == max(newlines.count_ones() - 1, 0)
  claim newlines.count_ones() == 0
    or text[block * 64 + (newlines | (1 << 63)).trailing_zeros()] == '\n'
}

// ## Reading them

// Whether a lane that started at `start` is lost, or else has read a sign and some whole digits.
spec fn is_whole_read(text: [u8], start: Int, point: Int, sign: i32, whole: u32) -> Bool {
  opaque
  point == lost
    or (0 <= start < text.size
      and (sign < 0) == (text[start] == '-')
      and digits.has_whole(text, start + Int(sign < 0), point, whole))
}

// Whether it's lost, or else has gone on through any places and an ender.
spec fn are_places_read(
  text: [u8],
  point: Int,
  past: Int,
  enders: (u32, u32),
  places: u32,
) -> Bool {
  opaque
  past == lost
    or (point < past
      and is_ended(text, past, enders)
      and digits.has_places(text, point, past - 1, places))
}

spec fn is_ended(text: [u8], past: Int, enders: (u32, u32)) -> Bool {
  0 < past < min(lost, text.size) and (text[past - 1] == enders.0 or text[past - 1] == enders.1)
}

// Whether it's lost, or else has read a whole number and an ender.
spec fn is_number_read(text: [u8], start: Int, past: Int, enders: (u32, u32), number: i32) -> Bool {
  opaque
  past == lost
    or (0 <= start < past - 1
      and is_ended(text, past, enders)
      and spelling.is_number(text[start..past - 1], number))
}

// Whether that holds for wherever the lane started.
spec fn is_finished(
  text: [u8],
  point: Int,
  sign: i32,
  whole: u32,
  past: Int,
  enders: (u32, u32),
  number: i32,
) -> Bool {
  every start: Offset {
    if is_whole_read(text, start, point, sign, whole) {
      is_number_read(text, start, past, enders, number)
    }
  }
}

proof fn finishes(
  text: [u8],
  point: Int,
  sign: i32,
  whole: u32,
  past: Int,
  enders: (u32, u32),
  places: u32,
  size: i32,
) {
  require are_places_read(text, point, past, enders, places), size >= 0
  require if digits.are_four_digits(whole) and digits.are_four_digits(places) {
    size == digits.rounded_size(whole, places)
  }

  spec number = i32(if sign < 0 { -size } else { size })
  claim is_finished(text, point, sign, whole, past, enders, number)
}

// Shifting and masking a word's leading digits keeps them, and leaves zeros around them.
proof fn keeps_digits(text: [u8], at: Int, word: u32) {
  require 0 <= at, at + 4 <= text.size, word == text.load_le32(at)

  spec values = digit_values(word)
  spec bits = digit_bits(values)
  spec count = Int(bits) / 8
  claim bits == 8 * count and count <= 4
  claim every i in at..at + count { text[i].is_digit() }
  claim bits == 0 or every k in 0..4 {
    digits.byte_of(values <<% Int(32 - bits), k)
      == spelling.digit(text, at, at + count, at + count - 4 + k)
  } by {
    cases count
  }

  claim bits == 0 or every k in 0..4 {
    digits.byte_of(values & (u32.max_value() >> Int(32 - bits)), k)
      == spelling.digit(text, at, at + count, at + k)
  }

  prove digits.has_values(text, at, values, 4)
  prove bits == 8 * count and count <= 4
  prove every k in 0..4 { k >= count or digits.byte_of(values, k) < 10 }
}

proof fn reads_whole(
  text: [u8],
  start: Offset,
  here: u32,
  next: u32,
  point: Offset,
  sign: i32,
  whole: u32,
) {
  require start + 5 <= text.size, here == text.load_le32(start), next == text.load_le32(start + 1)

  spec is_negative = (here & 0xff) == '-'
  spec word = if is_negative { next } else { here }
  spec bits = digit_bits(digit_values(word))

  require point == lost or (bits > 0 and point == start + Int(is_negative) + bits / 8)
  require (sign < 0) == is_negative
  require point == lost or (bits <= 32 and whole == digit_values(word) <<% Int(32 - bits))

  claim is_whole_read(text, start, point, sign, whole)

  keeps_digits(text, start + Int(is_negative), word)
}

proof fn reads_places(
  text: [u8],
  point: Offset,
  here: u32,
  beyond: u32,
  past: Offset,
  enders: (u32, u32),
  places: u32,
) {
  require text.size >= lost + 8, here == text.load_le32(point), beyond == text.load_le32(point + 4)

  spec word = (here >> 8) | (beyond <<% 24)
  spec bits = if (here & 0xff) == '.' { digit_bits(digit_values(word)) } else { u32(0) }
  spec used = if bits > 0 { Int(bits) + 8 } else { 0 }
  spec ender = ((if used < 32 { here } else { beyond }) >> (used % 32)) & 0xff

  require bits <= 32
  require places
    == if bits > 0 { digit_values(word) & (u32.max_value() >> Int(32 - bits)) } else { 0 }
  require past == lost
    or (past == point + used / 8 + 1 and (ender == enders.0 or ender == enders.1))

  claim are_places_read(text, point, past, enders, places)

  prove ((here & 0xff) == '.') == (text[point] == '.')
  keeps_digits(text, point + 1, word)
  prove ender == text[point + used / 8]
}

spec fn spot_of(start: Int, gap: Int, past: Int, next: Int, x: i32, y: i32) -> Spot {
  Spot { line: start, start, x_end: gap - 1, y_start: gap, end: past - 1, next, x, y }
}

proof fn line_is_read(
  text: [u8],
  start: Int,
  gap: Int,
  past: Int,
  next: Int,
  x: i32,
  y: i32,
  newline: Newline,
) {
  spec ending = u32(newline.text[0])

  require is_number_read(text, start, gap, (' ', '\t'), x),
    is_number_read(text, gap, past, (ending, ending), y)
  require next == past + Int(newline is :windows), is_line_start(text, lost - 1, next)

  claim spot_of(start, gap, past, next, x, y).is_bare_line(text, newline)
}
