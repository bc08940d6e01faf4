// Reads a few hundred lines of points at once, with a line in each vector lane.
//
// This is for lines whose layout keeps changing, as when trailing zeros are left out. It's slower
// than columns.stet. It takes two numbers of up to four digits and four places, with one space or
// tab between them, and stops at any other line.
import masks
import cpu/simd
import ./digits { Newline, lane_count }
import ./spelling { Spot }

part proofs/window

const window_bytes = 4096
const most_lines = 256

// Room for the lines that start in one more block of 64 bytes.
const line_room = most_lines + 64

type Offset = u32 where it <= window_bytes
type LineCount = Int where 0 <= it <= most_lines

// A lane whose line isn't plain is sent here. The text has only zeros from here on.
const lost: Offset = window_bytes

pub type Window {
  text: [u8; window_bytes + 32] = [0; window_bytes + 32],
  starts: [Offset; line_room + 8] = [0; line_room + 8],
  cursors: [Offset; most_lines] = [0; most_lines],  // how far each line has been read
  signs: [i32; most_lines] = [0; most_lines],
  wholes: [u32; most_lines] = [0; most_lines],
  pub readonly xs: [i32; most_lines] = [0; most_lines],
  pub readonly ys: [i32; most_lines] = [0; most_lines],
}
  claim @starts[0] == 0
  claim every x in @xs { x.abs() <= 100_000_000 } and every y in @ys { y.abs() <= 100_000_000 }

// The lines that were read. `size` is their bytes, with their newlines.
pub data Lines { count: LineCount, size: Size, newline: Newline, spots: ProofOnly<List<Spot>> }

pub fn Window.new() -> Window { Window {} }

// Reads lines from the start of `text`, and leaves their points at the start of `xs` and `ys`.
pub simd fn Window.read(edit self, text: [u8]) -> Lines {
  // Each is a plain line, and its point is what it spells.
  claim result.size <= text.size
    and spelling.are_bare_lines(text, 0, result.size, result.spots, result.newline)
  claim result.spots.size == result.count
    and every i, spot in result.spots { spot.x == @xs[i] and spot.y == @ys[i] }

  simd.enable_gathers()
  size = min(text.size, window_bytes - 1)
  @text[..size].copy_from(text[..size])
  @text[size..min(size + 64, window_bytes)].fill(0)
  found = @find_lines(size)
  is_windows = @starts[1] >= 2 and @text[@starts[1] - 2] == '\r'

  // Each pass is a short loop of its own, so that the processor can overlap several rows' loads.
  @cursors[..].copy_from(@starts[..most_lines])
  @read_wholes(found)
  read_places(@text, edit @cursors, @signs, @wholes, found, (' ', '\t'), edit @xs)
  spec gaps = @cursors

  // Each lane that isn't lost has now read its line's first number, and the gap after it.
  prove every i in 0..found {
    is_number_read(@text, @starts[i], gaps[i], (' ', '\t'), @xs[i])
  }

  @read_wholes(found)
  ending: u32 = if is_windows { '\r' } else { '\n' }
  read_places(@text, edit @cursors, @signs, @wholes, found, (ending, ending), edit @ys)

  count = @count_finished(found, u32(is_windows))
  newline: Newline = if is_windows { :windows } else { :unix }
  spec spots = range_list(0, count)
    .map(i => spot_of(@starts[i], gaps[i], @cursors[i], @starts[i + 1], @xs[i], @ys[i]))
  prove every i in 0..count { spots[i].is_bare_line(text, newline) } by {
    line_is_read(@text, @starts[i], gaps[i], @cursors[i], @starts[i + 1], @xs[i], @ys[i], newline)
    spelling.line_moves(@text, spots[i], newline, text, 0)
  }

  Lines { count, size: @starts[count], newline, spots: proof_only(spots) }
}

// Fills `starts` with where each whole line starts, and then where the next does.
inline fn Window.find_lines(edit self, size: Size) -> LineCount {
  require size < window_bytes
  proved require every at in size..min(size + 64, window_bytes) { @text[at] == 0 }
  claim every i in 1..result + 1 { is_line_start(@text, size, @starts[i]) }

  var count: Size = 0
  for block in 0..size.ceil_div(64) {
    // So the stores below stay inside `starts`, which has room for a block past the most.
    invariant count < most_lines

    var newlines = masks.bitmask_x64(k => @text[block * 64 + k] == '\n')
    added = newlines.count_ones()

    // Most blocks have at most five lines. Storing that many every time saves a branch.
    for k in 0..5 {
      invariant are_newlines(@text, block, newlines) and newlines.count_ones() == max(added - k, 0)
      invariant @starts[0] == 0
        and every i in 1..count + 1 + min(k, added) { is_line_start(@text, size, @starts[i]) }

      proof takes_a_newline(@text, block, newlines)
      @starts[count + 1 + k] = next_start(block, edit newlines)
    }

    for k in 5..added {
      invariant are_newlines(@text, block, newlines) and newlines.count_ones() == max(added - k, 0)
      invariant @starts[0] == 0
        and every i in 1..count + 1 + min(k, added) { is_line_start(@text, size, @starts[i]) }

      proof takes_a_newline(@text, block, newlines)
      @starts[count + 1 + k] = next_start(block, edit newlines)
    }

    if count + added >= most_lines { return most_lines }
    count += added
  }

  count
}

inline fn next_start(block: Size, edit newlines: u64) -> Offset {
  require block < window_bytes / 64

  start = block * 64 + (newlines | (1 << 63)).trailing_zeros() + 1
  newlines = masks.clear_first_set_bit(newlines)
  u32(start)
}

// Reads each line's sign, and the digits before its point.
inline fn Window.read_wholes(edit self, count: LineCount) {
  claim every i in 0..count {
    is_whole_read(@text, (old @cursors)[i], @cursors[i], @signs[i], @wholes[i])
  }

  for row in 0..count.ceil_div(lane_count) {
    invariant every i in row * lane_count..most_lines { @cursors[i] == (old @cursors)[i] }

    first = row * lane_count
    (here, next) = (words_at(@text, @cursors, first, 0), words_at(@text, @cursors, first, 1))
    var cursors = [lost; lane_count], signs = [i32(0); lane_count], wholes = [u32(0); lane_count]
    for k in 0..lane_count {
      invariant every i in 0..k {
        is_whole_read(@text, @cursors[first + i], cursors[i], signs[i], wholes[i])
      }

      is_negative = (here[k] & 0xff) == '-'
      values = digit_values(if is_negative { next[k] } else { here[k] })
      bits = digit_bits(values)
      end = @cursors[first + k] + u32(is_negative) + bits / 8
      cursors[k] = if (bits > 0) & (end < lost) { end } else { lost }
      signs[k] = if is_negative { -1 } else { 1 }
      wholes[k] = if bits > 0 { values <<% Int(32 - bits) } else { 0 }
      proof reads_whole(
        @text,
        @cursors[first + k],
        here[k],
        next[k],
        cursors[k],
        signs[k],
        wholes[k],
      )
    }

    for k in 0..lane_count { @cursors[first + k] = cursors[k] }
    for k in 0..lane_count { @signs[first + k] = signs[k] }
    for k in 0..lane_count { @wholes[first + k] = wholes[k] }
  }
}

// Reads any places that follow, and then one of the `enders`. That finishes each line's number.
inline fn read_places(
  text: [u8; window_bytes + 32],
  edit cursors: [Offset; most_lines],
  signs: [i32; most_lines],
  wholes: [u32; most_lines],
  count: LineCount,
  enders: (u32, u32),
  edit numbers: [i32; most_lines],
) {
  proved require every number in numbers { number.abs() <= 100_000_000 }
  claim every number in numbers { number.abs() <= 100_000_000 }
  claim every i in 0..count {
    is_finished(text, (old cursors)[i], signs[i], wholes[i], cursors[i], enders, numbers[i])
  }

  for row in 0..count.ceil_div(lane_count) {
    invariant every i in row * lane_count..most_lines { cursors[i] == (old cursors)[i] }

    first = row * lane_count
    (here, beyond) = (words_at(text, cursors, first, 0), words_at(text, cursors, first, 4))
    var ends = [lost; lane_count], before = [u32(0); lane_count], places = [u32(0); lane_count]
    for k in 0..lane_count {
      values = digit_values((here[k] >> 8) | (beyond[k] <<% 24))
      bits = if (here[k] & 0xff) == '.' { digit_bits(values) } else { 0 }
      before[k] = wholes[first + k]
      places[k] = if bits > 0 { values & (u32.max_value() >> Int(32 - bits)) } else { 0 }
      used = if bits > 0 { bits + 8 } else { 0 }
      ender = ((if used < 32 { here[k] } else { beyond[k] }) >> Int(used % 32)) & 0xff
      end = cursors[first + k] + used / 8 + 1
      ends[k] = if ((ender == enders.0) | (ender == enders.1)) & (end < lost) { end } else { lost }
      proof reads_places(text, cursors[first + k], here[k], beyond[k], ends[k], enders, places[k])
    }

    for k in 0..lane_count { cursors[first + k] = ends[k] }
    sizes = digits.rounded_sizes(before, places)
    prove every k in 0..lane_count {
      is_finished(
        text,
        (old cursors)[first + k],
        signs[first + k],
        wholes[first + k],
        ends[k],
        enders,
        if signs[first + k] < 0 { -sizes[k] } else { sizes[k] },
      )
    } by {
      finishes(
        text,
        (old cursors)[first + k],
        signs[first + k],
        wholes[first + k],
        ends[k],
        enders,
        places[k],
        sizes[k],
      )
    }

    for k in 0..lane_count {
      numbers[first + k] = if signs[first + k] < 0 { -sizes[k] } else { sizes[k] }
    }
  }
}

// How many lines, from the first, have been read to within `unread` bytes of the next.
inline fn Window.count_finished(self, count: LineCount, unread: u32) -> LineCount {
  require unread <= 1
  claim result <= count and every i in 0..result { @cursors[i] + unread == @starts[i + 1] }

  for i in 0..count {
    if @cursors[i] + unread != @starts[i + 1] { return i }
  }

  count
}

// The four bytes that are `ahead` of the cursor in each of a row's lines, the first in the lowest.
inline fn words_at(
  text: [u8; window_bytes + 32],
  cursors: [Offset; most_lines],
  first: Size,
  ahead: Size,
) -> [u32; lane_count] {
  require first + lane_count <= most_lines, ahead <= 4
  claim every k in 0..lane_count { result[k] == text.load_le32(Int(cursors[first + k]) + ahead) }

  var words = [u32(0); lane_count]
  for k in 0..lane_count { words[k] = text.load_le32(Int(cursors[first + k]) + ahead) }
  words
}

// These two are digits.stet's steps on a word, for four bytes instead of eight.
inline fn digit_values(word: u32) -> u32 { word ^ 0x3030_3030 }

// Eight bits for each digit before the first byte that isn't one.
inline fn digit_bits(values: u32) -> u32 {
  u32((((values +% 0x7676_7676) | values) & 0x8080_8080).trailing_zeros()) & 0x38
}
