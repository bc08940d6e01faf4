// Quick reading of a point's numbers, which is where a dense pattern's time goes.
// Numbers are in millimetres in the text, and in micrometres here.

const digits = ascii_set("0123456789")

// Reads a plain number such as `-12.5` that starts at `start`, and returns it and where it ends.
// Returns none for any other form, and for 100 m or more. Those are left to `units.read_mm`, which
// has the same answers as this.
pub inline fn scan(text: [u8], start: Size) -> (i32, Size)? {
  claim if result is some((number, _)) { number.abs() <= 100_000_000 }

  if start + 16 > text.size { scan_last(text, start) } else { scan_words(text, start) }
}

// Near the end of the text, there's no room to read whole words.
fn scan_last(text: [u8], start: Size) -> (i32, Size)? {
  require start <= text.size < start + 16

  var padded = [u8(0); 16]
  padded[..text.size - start].copy_from(text[start..])
  (number, size) = try scan_words(padded, 0)
  (number, start + size)
}

inline fn scan_words(text: [u8], start: Size) -> (i32, Size)? {
  require start + 16 <= text.size
  claim if result is some((number, _)) { number.abs() <= 100_000_000 }

  is_negative = text[start] == '-'
  var at = start + Int(is_negative)
  whole = values_at(text, at)
  whole_count = digit_count(whole)
  if whole_count == 0 or whole_count > 5 { return none }
  proof keeps_digits(whole)
  var micrometres = combine(whole <<% (64 - 8 * whole_count)) * 1000
  prove 0 <= micrometres <= 99_999_000
  at += whole_count
  if text[at] == '.' {
    fraction = values_at(text, at + 1)
    count = digit_count(fraction)
    if count == 0 { return none }

    // The fourth place is enough to round by, since a tie goes up.
    four_places = (fraction & ((u64(1) << (8 * min(count, 4))) - 1)) <<% 32
    proof keeps_digits(fraction)
    prove 0 <= combine(four_places) <= 9999
    micrometres += (combine(four_places) + 5) / 10
    at = if count < 8 { at + 1 + count } else { text.skip(at + 9, digits) }
  }

  (i32(if is_negative { -micrometres } else { micrometres }), at)
}

// Eight bytes of text, the first in the lowest byte, where each digit has become its value.
inline fn values_at(text: [u8], at: Size) -> u64 { text.load_le64(at) ^ 0x3030_3030_3030_3030 }

// How many bytes are digits before the first that isn't. Adding 0x76 sets the top bit of any from
// 10 up, and a carry can only spoil the bytes after that one.
inline fn digit_count(values: u64) -> Int {
  (((values +% 0x7676_7676_7676_7676) | values) & 0x8080_8080_8080_8080).trailing_zeros() / 8
}

pub spec fn byte_of(word: u64, at: Int) -> Int {
  require 0 <= at < 8

  Int((word >> (8 * at)) & 0xff)
}

spec fn are_digits(values: u64) -> Bool {
  every at in 0..8 { byte_of(values, at) < 10 }
}

spec fn spelled(values: u64) -> Int {
  byte_of(values, 0) * 10_000_000
    + byte_of(values, 1) * 1_000_000
    + byte_of(values, 2) * 100_000
    + byte_of(values, 3) * 10_000
    + byte_of(values, 4) * 1000
    + byte_of(values, 5) * 100
    + byte_of(values, 6) * 10
    + byte_of(values, 7)
}

// Shifting and masking a word's leading digits keeps them, and leaves zeros around them.
proof fn keeps_digits(values: u64) {
  spec count = digit_count(values)
  claim 0 <= count <= 8
  claim every at in 0..8 {
    if at <= count { (byte_of(values, at) < 10) == (at < count) }
  }

  claim every at in 0..8 {
    if count > 0 {
      byte_of(values <<% (64 - 8 * count), at)
        == if at + count < 8 { 0 } else { byte_of(values, at + count - 8) }
    }
  } by {
    cases count
  }

  claim every at in 0..8 {
    byte_of((values & ((u64(1) << (8 * min(count, 4))) - 1)) <<% 32, at)
      == if 4 <= at < 4 + count { byte_of(values, at - 4) } else { 0 }
  } by {
    cases count
  }
}

// The number that eight digits spell. It joins them in pairs, then fours, and then all eight.
inline fn combine(values: u64) -> Int {
  claim if are_digits(values) { result == spelled(values) }

  pairs = ((values *% (10 * 0x100 + 1)) >> 8) & 0x00ff_00ff_00ff_00ff
  fours = ((pairs *% (100 * 0x1_0000 + 1)) >> 16) & 0x0000_ffff_0000_ffff
  Int((fours *% (10_000 * 0x1_0000_0000 + 1)) >> 32)
}

// How many numbers are read side by side.
pub const lane_count = 16

pub type Row = [u32; lane_count]

// Returns each lane's size in micrometres, from the values of four digits before its point and four
// after. It rounds as `scan` does.
pub inline fn rounded_sizes(wholes: Row, places: Row) -> [i32; lane_count] {
  var three_places = [u32(0); lane_count], sizes = [i32(0); lane_count]
  for k in 0..lane_count { three_places[k] = places[k] <<% 8 }
  (millimetres, micrometres) = (combine_row(wholes), combine_row(three_places))
  for k in 0..lane_count {
    sizes[k] = millimetres[k] * 1000 + micrometres[k] + i32(places[k] >= 5 << 24)
  }

  sizes
}

// This is far more than four digits can spell, but it's enough to rule out an overflow.
type Spelled = i32 where 0 <= it < 1 << 15

// The number that each lane's four digits spell. Narrow lanes multiply fastest, so it joins the
// digits in pairs in 16 bits.
inline fn combine_row(values: Row) -> [Spelled; lane_count] {
  var bytes = [u8(0); 4 * lane_count]
  for k in 0..lane_count { bytes.store_le32(4 * k, values[k]) }
  var pairs: [Pair; 2 * lane_count] = [0; 2 * lane_count]
  for k in 0..2 * lane_count {
    pairs[k] = i16((bytes.load_le16(2 * k) *% (10 * 0x100 + 1)) >> 8)
  }

  var fours: [Spelled; lane_count] = [0; lane_count]
  for k in 0..lane_count { fours[k] = i32(pairs[2 * k]) * 100 + i32(pairs[2 * k + 1]) }
  fours
}

type Pair = i16 where 0 <= it < 256

pub table Newline | text: Str {
  unix            | "\n"
  windows         | "\r\n"
}
