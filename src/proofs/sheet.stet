// Why the shuffled digits are the text that spelling.stet gives.
part of sheet

// ## One number

proof fn places_are_padded(n: Int) {
  require 0 <= n < 1000
  claim zero_padded(n, 3) == [u8(48 + n / 100), u8(48 + n / 10 % 10), u8(48 + n % 10)]
}

proof fn width_is_log(whole: u32) {
  require whole < 10_000_000
  claim decimal(whole).size == max(whole, 1).ilog10() + 1 by { unfold decimal(whole) 7 }
}

proof fn number_has_parts(n: Int) {
  spec size = max(n, -n)
  claim fixed_point_text(n, 3)
    == (if n < 0 { ['-'] } else { [] }) + decimal(size / 1000) + ['.'] + zero_padded(size % 1000, 3)
}

// The digit at `index` among the eight that are spelled for a number.
spec fn figure(number: i32, index: Int) -> Int {
  require index >= 0
  claim 0 <= result <= 9

  figure_of_four(four_of(number.abs(), index / 4), index % 4)
}

spec fn four_of(size: Int, half: Int) -> Int {
  if half == 0 { min(size, largest) / 1000 } else { min(size, largest) % 1000 }
}

spec fn two_of(four: Int, half: Int) -> Int {
  if half == 0 { four / 100 } else { four % 100 }
}

spec fn figure_of_four(four: Int, index: Int) -> Int {
  two = two_of(four, index / 2)
  if index % 2 == 0 { two / 10 } else { two % 10 }
}

// The same among the 16 that are spelled for a point.
spec fn point_figure(x: i32, y: i32, index: Int) -> Int {
  opaque

  claim 0 <= result <= 9
  claim if index == always_zero or index == always_zero + 8 { result == 0 }

  if index < 8 { figure(x, max(index, 0)) } else { figure(y, index - 8) }
}

proof fn number_fills_slots(form: Form, number: i32) {
  require form.has(number)
  claim fixed_point_text(number, 3).size == form.text_size()
  claim every at in 0..form.text_size() {
    (byte, index) = form.slot(at)
    fixed_point_text(number, 3)[at] == byte + figure(number, index)
  }

  size = max(Int(number), -Int(number))
  places_are_padded(size % 1000)
  whole_has_figures(size / 1000)
}

proof fn whole_has_figures(whole: Int) {
  require 0 <= whole <= 9999

  spec width = 1 + Int(whole >= 10) + Int(whole >= 100) + Int(whole >= 1000)
  claim decimal(whole).size == width
  claim every at in 0..width {
    decimal(whole)[at] == 48 + figure_of_four(whole, 4 - width + at)
  }
}

// ## Lines

// What a layout makes of a point, even one that doesn't have its forms.
spec fn Layout.line(self, x: i32, y: i32) -> [u8] {
  opaque

  claim result.size == @line_size

  range_list(0, @line_size).map(at => @line_byte(x, y, at))
}

spec fn Layout.line_byte(self, x: i32, y: i32, at: Int) -> u8 {
  if not (0 <= at < @line_size) { return 0 }
  (byte, index) = line_slot(@x, @y, @newline, at)
  byte | u8(point_figure(x, y, index))
}

spec fn Layout.lines(self, xs: [i32], ys: [i32], count: Int) -> [u8] {
  claim if 0 <= count <= min(xs.size, ys.size) { result.size == count * @line_size }

  if not (0 < count <= min(xs.size, ys.size)) { return [] }
  @lines(xs, ys, count - 1) + @line(xs[count - 1], ys[count - 1])
}

proof fn line_is_spelled(layout: Layout, x: i32, y: i32) {
  require layout.x.has(x), layout.y.has(y)

  spec spelled = spelling.point_text(x, y) + layout.newline.text.bytes
  claim layout.line(x, y) == spelled

  number_fills_slots(layout.x, x)
  number_fills_slots(layout.y, y)
  unfold layout.line(x, y)
  prove every at in 0..layout.line_size { layout.line_byte(x, y, at) == spelled[at] } by {
    (byte, index) = line_slot(layout.x, layout.y, layout.newline, at)
    prove byte == '0' or point_figure(x, y, index) == 0
    prove (byte | u8(point_figure(x, y, index))) == byte + point_figure(x, y, index)
  }
}

proof fn lines_are_spelled(layout: Layout, xs: [i32], ys: [i32], count: Int) {
  require 0 <= count <= xs.size, ys.size == xs.size
  require every i in 0..count { layout.x.has(xs[i]) and layout.y.has(ys[i]) }
  claim layout.lines(xs, ys, count) == spelling.lines_text(xs, ys, count, layout.newline)

  if count > 0 {
    lines_are_spelled(layout, xs, ys, count - 1)
    line_is_spelled(layout, xs[count - 1], ys[count - 1])
  }
}

proof fn lines_begin_alike(layout: Layout, xs: [i32], ys: [i32], count: Int, more: Int) {
  require 0 <= count <= more <= xs.size, ys.size == xs.size
  claim layout.lines(xs, ys, count).is_prefix_of(layout.lines(xs, ys, more))

  if more > count { lines_begin_alike(layout, xs, ys, count, more - 1) }
}

// Whether the first `count` lines in `out` are those points, as spelling.stet has them.
spec fn Layout.has_written(self, xs: [i32], ys: [i32], count: Int, out: [u8]) -> Bool {
  0 <= count <= xs.size
    and spelling.lines_text(xs, ys, count, @newline).size == count * @line_size
    and spelling.lines_text(xs, ys, count, @newline).is_prefix_of(out)
}

proof fn lines_are_written(layout: Layout, xs: [i32], ys: [i32], count: Int, more: Int, out: [u8]) {
  require 0 <= count <= more <= xs.size, ys.size == xs.size
  require layout.lines(xs, ys, more).is_prefix_of(out)
  require every i in 0..count { layout.x.has(xs[i]) and layout.y.has(ys[i]) }
  claim every n in 0..=count { layout.has_written(xs, ys, n, out) } by {
    lines_begin_alike(layout, xs, ys, n, more)
    lines_are_spelled(layout, xs, ys, n)
  }
}

proof fn lines_join(xs: [i32], ys: [i32], at: Int, past: Int, count: Int, newline: Newline) {
  require 0 <= at, 0 <= count, at + count <= past <= xs.size, ys.size == xs.size
  claim spelling.lines_text(xs, ys, at + count, newline)
    == spelling.lines_text(xs, ys, at, newline)
      + spelling.lines_text(xs[at..past], ys[at..past], count, newline)

  if count > 0 { lines_join(xs, ys, at, past, count - 1, newline) }
}

// Whether `spelled` has the 16 digits of each point in a row.
spec fn is_spelled(spelled: [u8], xs: [i32], ys: [i32]) -> Bool {
  spelled.size == 16 * lane_count
    and xs.size == lane_count
    and ys.size == lane_count
    and every at in 0..16 * lane_count {
      spelled[at] == point_figure(xs[at / 16], ys[at / 16], at % 16)
    }
}

proof fn shuffle_makes_lines(
  layout: Layout,
  spelled: [u8],
  xs: [i32],
  ys: [i32],
  pair: Int,
  lines: [u8],
) {
  require is_spelled(spelled, xs, ys), 0 <= pair < lane_count / 2, lines.size == shuffle_bytes
  require every k in 0..shuffle_bytes {
    lines[k] == layout.template[k] | spelled[pair * pair_digits + layout.picks[k]]
  }

  spec size = layout.line_size
  claim lines[..size] == layout.line(xs[2 * pair], ys[2 * pair])
  claim lines[size..2 * size] == layout.line(xs[2 * pair + 1], ys[2 * pair + 1])
}
