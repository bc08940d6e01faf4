// Reads lines of points that are laid out alike, with a line in each vector lane.
//
// If a tracing has a fixed number of places, a line differs from the last only in its digits, until
// a number changes its sign or its width. So one line says where the digits of thousands are.
import masks
import cpu/simd
import ./digits { Newline, lane_count }
import ./spelling { Spot }

part proofs/columns

// A word is read from before a line's first digit, and another may reach beyond its last.
pub const margin = 4

// Offsets in a line are kept small, so that a row of lines has small ones too.
const longest_line = 64

pub type LineSize = Int where 0 < it <= longest_line

// Where one number's digits are, in a line. `point` is the offset just after the whole part.
pub type Column { point: LineSize, whole_mask: u32, places_mask: u32, sign: i32 }
  where -1 <= sign <= 1

// Finds the column of the plain number `line[start..end]`. Returns none if it's 10 m or more.
pub fn Column.find(line: [u8], start: Size, end: Size) -> Column? {
  proved require start <= end <= line.size
    and any value: i32 { spelling.is_number(line[start..end], value) }
  claim if result is some(column) { column.is_of(line, start, end) }

  is_negative = line[start] == '-'
  point = start + line[start..end].find_or_end('.')
  (whole_count, place_count) = (point - start - Int(is_negative), (end - point - 1).clamp(0, 4))
  if whole_count > 4 { return none }
  Column {
    point: try LineSize.of(point),
    whole_mask: u32(0x0f0f_0f0f) <<% (32 - 8 * whole_count),
    places_mask: u32(u64(0x0f0f_0f0f) >> (32 - 8 * place_count)),
    sign: if is_negative { -1 } else { 1 },
  }
}

// Returns how many bytes of `text`, from its second line on, are like those a line before them.
pub simd fn count_alike(text: [u8], line_size: LineSize) -> Size {
  require line_size <= text.size
  claim result + line_size <= text.size
  claim every at in 0..result { is_like(text[at], text[at + line_size]) }

  (above, below) = (text[..text.size - line_size], text[line_size..])
  var at: Size = 0
  while at + 64 <= below.size {
    below.prefetch(at + 2048)
    differences = masks.bitmask_x64(k => not are_alike(above[at + k], below[at + k]))
    if differences != 0 { return at + differences.trailing_zeros() }
    at += 64
  }

  while at < below.size and are_alike(above[at], below[at]) { at += 1 }
  at
}

inline fn are_alike(a: u8, b: u8) -> Bool {
  claim result == is_like(a, b)

  (a == b) | (((a ^ '0') < 10) & ((b ^ '0') < 10))
}

// Reads a column of `numbers.size` lines, which `text` has with a margin on each side.
pub simd fn Column.read(self, text: [u8], line_size: LineSize, edit numbers: [i32]) {
  require numbers.size >= lane_count, @point < line_size
  require text.size >= numbers.size * line_size + 2 * margin
  claim every i, number in numbers { @gives(text, i * line_size, number) }

  simd.enable_gathers()
  var offsets: [RowOffset; lane_count] = [0; lane_count]
  for k in 0..lane_count { offsets[k] = u32(k * line_size) }
  for next in 0..numbers.size by lane_count {
    invariant every i in 0..min(next, numbers.size) { @gives(text, i * line_size, numbers[i]) }

    first = min(next, numbers.size - lane_count)  // The last row may overlap the one before.
    row = text[first * line_size + @point..]
    var wholes = [u32(0); lane_count], places = [u32(0); lane_count]
    for k in 0..lane_count { wholes[k] = row.load_le32(Int(offsets[k])) & @whole_mask }
    for k in 0..lane_count {
      places[k] = row.load_le32(Int(offsets[k]) + 5) & @places_mask
    }

    sizes = digits.rounded_sizes(wholes, places)
    prove every k in 0..lane_count {
      @gives(text, (first + k) * line_size, if @sign < 0 { -sizes[k] } else { sizes[k] })
    }

    for k in 0..lane_count {
      numbers[first + k] = if @sign < 0 { -sizes[k] } else { sizes[k] }
    }
  }
}

type RowOffset = u32 where it < lane_count * longest_line
