// Quick reading of a point's numbers, which is where a dense pattern's time goes.
// Numbers are in millimetres in the text, and in micrometres here.
import ./spelling

part proofs/digits

const digits = ascii_set("0123456789")

// Reads a plain number such as `-12.5` that starts at `start`, and returns it and where it ends.
// Returns none for any other form, and for 100 m or more. Those are left to `units.read_mm`, which
// has the same answers as this.
pub inline fn scan(text: [u8], start: Size) -> (i32, Size)? {
  claim if result is some((number, end)) { is_scanned(text, start, end, number) }

  if start + 16 > text.size { scan_last(text, start) } else { scan_words(text, start) }
}

spec fn is_scanned(text: [u8], start: Int, end: Int, number: i32) -> Bool {
  0 <= start < end <= text.size
    and spelling.is_number(text[start..end], number)
    and number.abs() <= 100_000_000
}

// Near the end of the text, there's no room to read whole words.
fn scan_last(text: [u8], start: Size) -> (i32, Size)? {
  require start <= text.size < start + 16
  claim if result is some((number, end)) { is_scanned(text, start, end, number) }

  var padded = [u8(0); 16]
  padded[..text.size - start].copy_from(text[start..])
  (number, size) = try scan_words(padded, 0)
  (number, start + size)
}

inline fn scan_words(text: [u8], start: Size) -> (i32, Size)? {
  require start + 16 <= text.size
  claim if result is some((number, end)) { is_scanned(text, start, end, number) }

  is_negative = text[start] == '-'
  var at = start + Int(is_negative)
  whole = values_at(text, at)
  whole_count = digit_count(whole)
  if whole_count == 0 or whole_count > 5 { return none }
  proof keeps_digits(whole)
  var micrometres = combine(whole <<% (64 - 8 * whole_count)) * 1000
  prove 0 <= micrometres <= 99_999_000
  spec first = at
  at += whole_count
  spec point = at
  prove every i in first..point { text[i].is_digit() }
  prove every k in 0..8 {
    byte_of(whole <<% (64 - 8 * whole_count), k)
      == spelling.digit(text, first, point, point - 8 + k)
  }

  prove micrometres == spelling.size_of(text, first, point, point)
  if text[at] == '.' {
    fraction = values_at(text, at + 1)
    count = digit_count(fraction)
    if count == 0 { return none }

    // The fourth place is enough to round by, since a tie goes up.
    four_places = (fraction & ((u64(1) << (8 * min(count, 4))) - 1)) <<% 32
    proof keeps_digits(fraction)
    prove 0 <= combine(four_places) <= 9999
    micrometres += (combine(four_places) + 5) / 10
    at = if count < 8 { at + 1 + count } else { text.skip(at + 9, digits) }
    prove every i in point + 1..at { text[i].is_digit() }
    prove every k in 0..8 {
      byte_of(four_places, k)
        == if k < 4 { 0 } else { spelling.digit(text, point, at, point - 3 + k) }
    }

    prove micrometres == spelling.size_of(text, first, point, at)
  }

  (i32(if is_negative { -micrometres } else { micrometres }), at)
}

// Eight bytes of text, the first in the lowest byte, where each digit has become its value.
inline fn values_at(text: [u8], at: Size) -> u64 {
  claim has_values(text, at, result, 8)

  text.load_le64(at) ^ 0x3030_3030_3030_3030
}

// How many bytes are digits before the first that isn't. Adding 0x76 sets the top bit of any from
// 10 up, and a carry can only spoil the bytes after that one.
inline fn digit_count(values: u64) -> Int {
  (((values +% 0x7676_7676_7676_7676) | values) & 0x8080_8080_8080_8080).trailing_zeros() / 8
}

// The number that eight digits spell. It joins them in pairs, then fours, and then all eight.
inline fn combine(values: u64) -> Int {
  claim if are_digits(values) { result == spelled(values) }

  pairs = ((values *% (10 * 0x100 + 1)) >> 8) & 0x00ff_00ff_00ff_00ff
  fours = ((pairs *% (100 * 0x1_0000 + 1)) >> 16) & 0x0000_ffff_0000_ffff
  Int((fours *% (10_000 * 0x1_0000_0000 + 1)) >> 32)
}

// How many numbers are read side by side.
pub const lane_count = 16

pub type Row = [u32; lane_count]

// Returns each lane's size in micrometres, from the values of four digits before its point and four
// after. It rounds as `scan` does.
pub inline fn rounded_sizes(wholes: Row, places: Row) -> [i32; lane_count] {
  claim every k in 0..lane_count {
    0 <= result[k] <= 100_000_000
      and if are_four_digits(wholes[k]) and are_four_digits(places[k]) {
        result[k] == rounded_size(wholes[k], places[k])
      }
  }

  var three_places = [u32(0); lane_count], sizes = [i32(0); lane_count]
  for k in 0..lane_count { three_places[k] = places[k] <<% 8 }
  (millimetres, micrometres) = (combine_row(wholes), combine_row(three_places))
  for k in 0..lane_count {
    sizes[k] = millimetres[k] * 1000 + micrometres[k] + i32(places[k] >= 5 << 24)
  }

  sizes
}

// This is far more than four digits can spell, but it's enough to rule out an overflow.
type Spelled = i32 where 0 <= it < 1 << 15

// The number that each lane's four digits spell. Narrow lanes multiply fastest, so it joins the
// digits in pairs in 16 bits.
inline fn combine_row(values: Row) -> [Spelled; lane_count] {
  claim every k in 0..lane_count {
    if are_four_digits(values[k]) { result[k] == spelled_four(values[k]) }
  }

  var bytes = [u8(0); 4 * lane_count]
  for k in 0..lane_count {
    invariant every i in 0..4 * k { bytes[i] == byte_of(values[i / 4], i % 4) }

    bytes.store_le32(4 * k, values[k])
  }

  var pairs: [Pair; 2 * lane_count] = [0; 2 * lane_count]
  for k in 0..2 * lane_count {
    invariant every i in 0..k {
      if bytes[2 * i] < 10 and bytes[2 * i + 1] < 10 {
        pairs[i] == bytes[2 * i] * 10 + bytes[2 * i + 1]
      }
    }

    pairs[k] = i16((bytes.load_le16(2 * k) *% (10 * 0x100 + 1)) >> 8)
  }

  var fours: [Spelled; lane_count] = [0; lane_count]
  for k in 0..lane_count { fours[k] = i32(pairs[2 * k]) * 100 + i32(pairs[2 * k + 1]) }
  fours
}

type Pair = i16 where 0 <= it < 256

pub table Newline | text: Str {
  unix            | "\n"
  windows         | "\r\n"
}
