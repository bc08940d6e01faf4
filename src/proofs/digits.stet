// Why arithmetic on a word of digits gives their value.
part of digits

pub spec fn byte_of(word: u64, at: Int) -> Int {
  require 0 <= at < 8

  Int((word >> (8 * at)) & 0xff)
}

spec fn are_digits(values: u64) -> Bool {
  every at in 0..8 { byte_of(values, at) < 10 }
}

spec fn spelled(values: u64) -> Int {
  byte_of(values, 0) * 10_000_000
    + byte_of(values, 1) * 1_000_000
    + byte_of(values, 2) * 100_000
    + byte_of(values, 3) * 10_000
    + byte_of(values, 4) * 1000
    + byte_of(values, 5) * 100
    + byte_of(values, 6) * 10
    + byte_of(values, 7)
}

// Shifting and masking a word's leading digits keeps them, and leaves zeros around them.
proof fn keeps_digits(values: u64) {
  spec count = digit_count(values)
  claim 0 <= count <= 8
  claim every at in 0..8 {
    if at <= count { (byte_of(values, at) < 10) == (at < count) }
  }

  claim every at in 0..8 {
    if count > 0 {
      byte_of(values <<% (64 - 8 * count), at)
        == if at + count < 8 { 0 } else { byte_of(values, at + count - 8) }
    }
  }

  claim every at in 0..8 {
    byte_of((values & ((u64(1) << (8 * min(count, 4))) - 1)) <<% 32, at)
      == if 4 <= at < 4 + count { byte_of(values, at - 4) } else { 0 }
  }
}

// Whether each byte of a word is the value of the text's digit there, if that is one.
pub spec fn has_values(text: [u8], at: Int, values: u64, count: Int) -> Bool {
  0 <= at and at + count <= text.size and count <= 8 and every k in 0..count {
    (byte_of(values, k) < 10) == text[at + k].is_digit()
      and (byte_of(values, k) >= 10 or byte_of(values, k) == Int(text[at + k]) - '0')
  }
}

// ## Rows

pub spec fn are_four_digits(values: u32) -> Bool {
  every at in 0..4 { byte_of(values, at) < 10 }
}

spec fn spelled_four(values: u32) -> Int {
  byte_of(values, 0) * 1000
    + byte_of(values, 1) * 100
    + byte_of(values, 2) * 10
    + byte_of(values, 3)
}

// In micrometres, the number that has four digits before its point and four after.
pub spec fn rounded_size(whole: u32, places: u32) -> Int {
  spelled_four(whole) * 1000
    + byte_of(places, 0) * 100
    + byte_of(places, 1) * 10
    + byte_of(places, 2)
    + Int(byte_of(places, 3) >= 5)
}

// Whether a lane has the digits of a number, as `rounded_sizes` takes them.
pub spec fn has_whole(text: [u8], first: Int, point: Int, whole: u32) -> Bool {
  0 <= first < point <= min(first + 4, text.size)
    and every at in first..point { text[at].is_digit() }
    and every k in 0..4 {
      byte_of(whole, k) == spelling.digit(text, first, point, point - 4 + k)
    }
}

pub spec fn has_places(text: [u8], point: Int, end: Int, places: u32) -> Bool {
  0 <= point <= end <= text.size
    and (end == point or (text[point] == '.' and point + 1 < end))
    and every at in point + 1..end { text[at].is_digit() }
    and every k in 0..4 {
      byte_of(places, k) == spelling.digit(text, point, end, point + 1 + k)
    }
}

pub proof fn lane_is_number(text: [u8], start: Int, point: Int, end: Int, whole: u32, places: u32) {
  require 0 <= start < text.size
  require has_whole(text, start + Int(text[start] == '-'), point, whole),
    has_places(text, point, end, places)

  spec value = if text[start] == '-' {
    -rounded_size(whole, places)
  } else {
    rounded_size(whole, places)
  }

  claim are_four_digits(whole) and are_four_digits(places)
  claim spelling.is_number(text[start..end], value)
}
