// Writes points as text, with three places, as an Mm prints.
//
// Neighbouring points nearly always have the same signs and widths, so their lines have their
// digits in the same columns. Those are spelled in vector lanes, and shuffled into place.
import masks
import ./digits { Newline, lane_count }
import ./spelling

part proofs/sheet

// A page that's being written. Only the first `size` bytes count. The rest are left from an earlier
// use, since clearing them would take as long as writing them.
pub type Sheet { bytes: List<u8> = [], pub readonly size: Size = 0 } where size <= bytes.size

pub fn Sheet.new() -> Sheet { Sheet {} }

pub spec fn Sheet.text(self) -> [u8] { @bytes[..@size] }

// Gives what's been written to `page`, and takes that one's memory to write in next.
pub fn Sheet.replace_page(edit self, edit page: List<u8>) {
  claim page == (old self).text() and @size == 0

  (written, size) = (@bytes.take(), @size)
  self = Sheet { bytes: replace(edit page, written) }
  page.truncate(size)
}

pub fn Sheet.add(edit self, text: [u8]) {
  claim @text() == (old self).text() + text

  @bytes.grow_to(@size + text.size, 0)
  @bytes[@size..@size + text.size].copy_from(text)
  @size += text.size
}

// The most that a point can take, which is "-2147483.648" twice and a space.
const longest_point = 25

pub fn Sheet.add_point(edit self, x: i32, y: i32) {
  claim @text() == (old self).text() + spelling.point_text(x, y)

  @bytes.grow_to(@size + longest_point, 0)
  x_end = write_number(edit @bytes, @size, x)
  @bytes[x_end] = ' '
  @size = write_number(edit @bytes, x_end + 1, y)
}

// ".000" to ".999", each as four bytes.
const fractions = Fractions {
  words: List.filled_by(1000, n => ".{n.zero_pad(3)}".bytes.load_le32(0)),
}

type Fractions { words: List<u32> }
  where words.size == 1000 and every n, word in words {
    word == 0x3030_302e + n / 100 * 0x100 + n / 10 % 10 * 0x1_0000 + n % 10 * 0x100_0000
  }

// Returns where the number ends.
inline fn write_number(edit out: [u8], start: Size, micrometres: i32) -> Size {
  claim start <= result <= out.size and out[start..result] == fixed_point_text(micrometres, 3)
  claim out[..start] == (old out)[..start]

  size = micrometres.abs()
  proof number_has_parts(micrometres)
  proof width_is_log(size / 1000)
  proof places_are_padded(size % 1000)
  var whole = size / 1000
  first = start + Int(micrometres < 0)
  point = first + max(whole, 1).ilog10() + 1
  out[start] = '-'
  for at in reverse first..point {
    invariant out[..start] == (old out)[..start] and (micrometres >= 0 or out[start] == '-')
    invariant decimal(size / 1000)
      == (if at > first { decimal(whole) } else { [] })
        + if at < point { out[at..point] } else { [] }

    out[at] = '0' + u8(whole % 10)
    whole /= 10
  }

  out.store_le32(point, fractions.words[size % 1000])
  point + 4
}

// Adds the first `count` points, with a newline between each two. Any after them may be looked at.
pub fn Sheet.add_points(edit self, xs: [i32], ys: [i32], count: Size, newline: Newline) {
  require ys.size == xs.size, 0 < count <= xs.size
  claim @text() + newline.text.bytes
    == (old self).text() + spelling.lines_text(xs, ys, count, newline)

  var at: Size = 0
  while at < count {
    invariant at <= count
      and @text() == (old self).text() + spelling.lines_text(xs, ys, at, newline)

    if layout_for(xs[at..], ys[at..], newline) is some(layout) {
      rows = min((count - at).ceil_div(lane_count), (xs.size - at) / lane_count)
      past = at + rows * lane_count
      @bytes.grow_to(@size + rows * lane_count * layout.line_size + shuffle_bytes, 0)
      written = min(layout.write(xs[at..past], ys[at..past], edit @bytes[@size..]), count - at)
      proof lines_join(xs, ys, at, past, written, newline)
      prove layout.has_written(xs[at..past], ys[at..past], written, @bytes[@size..])
      @size += written * layout.line_size
      at += written
    } else {
      @add_point(xs[at], ys[at])
      @add(newline.text)
      at += 1
    }
  }

  @size -= newline.text.size
}

// The numbers that have one sign and one width.
data Form { lowest: i32, highest: i32 }
  where -largest <= lowest <= highest <= largest
    and (lowest < 0) == (highest < 0)
    and width(lowest) == width(highest)

// How many digits a number that has a form has before its point.
inline fn width(number: i32) -> Int {
  size = number.abs()
  1 + Int(size >= 10_000) + Int(size >= 100_000) + Int(size >= 1_000_000)
}

fn Form.text_size(self) -> Int { Int(@highest < 0) + width(@highest) + ".000".size }

const largest = 9_999_999

// They're in order of width, and each positive one comes before its negative.
const forms: List<Form> = [
  Form { lowest: 0, highest: 9_999 },
  Form { lowest: -9_999, highest: -1 },
  Form { lowest: 10_000, highest: 99_999 },
  Form { lowest: -99_999, highest: -10_000 },
  Form { lowest: 100_000, highest: 999_999 },
  Form { lowest: -999_999, highest: -100_000 },
  Form { lowest: 1_000_000, highest: largest },
  Form { lowest: -largest, highest: -1_000_000 },
]

inline fn Form.has(self, number: i32) -> Bool { (@lowest <= number) & (number <= @highest) }

inline fn form_of(number: i32) -> Size? {
  if number.abs() > largest { return none }
  2 * (width(number) - 1) + Int(number < 0)
}

// A line's digits are spelled as 16 bytes: four for each whole part, and four for each fraction,
// of which the first is 0. A shuffle turns two lines' worth of those into their text.
const pair_digits = 32
const shuffle_bytes = 64
const always_zero = 4

type DigitIndex = u8 where it < pair_digits
type LineSize = Int where 0 < it <= shuffle_bytes / 2

// How to write two lines. Each byte of them is its byte of `template` plus its digit from `picks`.
type Layout {
  x: Form,
  y: Form,
  newline: Newline,
  line_size: LineSize,
  template: [u8; shuffle_bytes],
  picks: [DigitIndex; shuffle_bytes],
}
  claim @line_size == @x.text_size() + 1 + @y.text_size() + @newline.text.size
  claim every at in 0..@line_size {
    (byte, index) = line_slot(@x, @y, @newline, at)
    @template[at] == byte
      and @picks[at] == index
      and @template[@line_size + at] == byte
      and @picks[@line_size + at] == index + 16
  }

const layouts: List<Layout> = Newline.all.flat_map(newline => {
  forms.flat_map(x => forms.map(y => Layout.make(x, y, newline)))
})

fn Layout.make(x: Form, y: Form, newline: Newline) -> Layout {
  line_size = x.text_size() + 1 + y.text_size() + newline.text.size
  var template = [u8(0); shuffle_bytes], picks: [DigitIndex; shuffle_bytes] = [0; shuffle_bytes]
  for at in 0..line_size {
    (byte, index) = line_slot(x, y, newline, at)
    (template[at], picks[at]) = (byte, u8(index))
    (template[line_size + at], picks[line_size + at]) = (byte, u8(index + 16))
  }

  Layout { x, y, newline, line_size, template, picks }
}

// What goes at one place in a line: a byte, and which of the line's digits is added to it.
fn line_slot(x: Form, y: Form, newline: Newline, at: Int) -> (u8, Int) {
  require 0 <= at <= x.text_size() + y.text_size() + newline.text.size

  if at < x.text_size() { return x.slot(at) }
  if at == x.text_size() { return (' ', always_zero) }
  in_y = at - x.text_size() - 1
  if in_y >= y.text_size() { return (newline.text[in_y - y.text_size()], always_zero) }
  (byte, index) = y.slot(in_y)
  (byte, index + 8)
}

// The same for one place in a number, whose last digit is the last of its eight.
fn Form.slot(self, at: Int) -> (u8, Int) {
  require 0 <= at < @text_size()

  if at == 0 and @highest < 0 { return ('-', always_zero) }
  index = at + 8 - @text_size()
  if index == always_zero { ('.', index) } else { ('0', index) }
}

// Returns none unless there's a row of points, and it's likely that several have the first's forms.
inline fn layout_for(xs: [i32], ys: [i32], newline: Newline) -> read Layout? {
  require ys.size == xs.size
  claim if result is some(layout) { layout.newline == newline }

  if xs.size < lane_count { return none }
  (x, y) = (try form_of(xs[0]), try form_of(ys[0]))
  layout = layouts[(Int(newline) * forms.size + x) * forms.size + y]
  if layout.newline != newline { panic("the layouts are in order") }
  if layout.x.has(xs[2]) and layout.y.has(ys[2]) { layout } else { none }
}

// Writes a line for each point up to the first that has other forms, and returns how many it wrote.
// It spoils the bytes after them.
simd fn Layout.write(self, xs: [i32], ys: [i32], edit out: [u8]) -> Size {
  require ys.size == xs.size, xs.size % lane_count == 0
  require out.size >= xs.size * @line_size + shuffle_bytes
  claim every count in 0..=result { @has_written(xs, ys, count, out) }

  (template, picks) = (@template, @picks)
  for first in 0..xs.size by lane_count {
    invariant first <= xs.size and @lines(xs, ys, first).is_prefix_of(out)
    invariant every i in 0..first { @x.has(xs[i]) and @y.has(ys[i]) }

    (row_xs, row_ys) = (xs[first..first + lane_count], ys[first..first + lane_count])
    spelled = spell(row_xs, row_ys)
    for pair in 0..lane_count / 2 {
      invariant @lines(xs, ys, first + 2 * pair).is_prefix_of(out)

      var source = [u8(0); pair_digits], lines = [u8(0); shuffle_bytes]
      for k in 0..pair_digits { source[k] = spelled[pair * pair_digits + k] }
      for k in 0..shuffle_bytes { lines[k] = template[k] | source[picks[k]] }
      at = (first + 2 * pair) * @line_size
      proof shuffle_makes_lines(self, spelled, row_xs, row_ys, pair, lines)
      for k in 0..shuffle_bytes { out[at + k] = lines[k] }
    }

    others = masks.bitmask_x16(k => not (@x.has(row_xs[k]) & @y.has(row_ys[k])))
    proof lines_are_written(self, xs, ys, first + others.trailing_zeros(), first + lane_count, out)
    if others != 0 { return first + others.trailing_zeros() }
  }

  xs.size
}

// Returns the digits of a row of points. Each step cuts every lane into two of half the width.
// What it returns for a number that's too large to have a form isn't used.
inline fn spell(xs: [i32], ys: [i32]) -> [u8; 16 * lane_count] {
  require xs.size == lane_count, ys.size == lane_count
  claim is_spelled(result, xs, ys)

  var sizes = [u32(0); 2 * lane_count], fours = [u8(0); 8 * lane_count]
  for k in 0..lane_count {
    (sizes[2 * k], sizes[2 * k + 1]) = (xs[k].abs(), ys[k].abs())
  }

  prove every k in 0..2 * lane_count {
    sizes[k] == (if k % 2 == 0 { xs[k / 2] } else { ys[k / 2] }).abs()
  }

  for k in 0..2 * lane_count {
    invariant every j in 0..2 * k {
      fours[2 * j] + 256 * fours[2 * j + 1] == four_of(sizes[j / 2], j % 2)
    }

    size = min(sizes[k], largest)
    fours.store_le32(4 * k, (size / 1000) | ((size % 1000) << 16))
  }

  var twos = [u16(0); 8 * lane_count], ones = [u8(0); 16 * lane_count]
  for k in 0..4 * lane_count {
    invariant every j in 0..2 * k { twos[j] == two_of(four_of(sizes[j / 4], j / 2 % 2), j % 2) }

    four = fours.load_le16(2 * k)
    (twos[2 * k], twos[2 * k + 1]) = (four / 100, four % 100)
  }

  for k in 0..8 * lane_count {
    invariant every j in 0..2 * k {
      ones[j] == if j % 2 == 0 { twos[j / 2] / 10 } else { twos[j / 2] % 10 }
    }

    ones.store_le16(2 * k, (twos[k] / 10) | ((twos[k] % 10) << 8))
  }

  ones
}
