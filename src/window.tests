import ./units

// What the window makes of a line that has a plain one before and after it.
fn point_in(line: [u8], newline: Newline) -> (i32, i32)? {
  var view = Window()
  lines = view.read(concat(["1 2", newline.text, line, newline.text, "3 4", newline.text]))
  expect lines.count is 1 | 3 and lines.newline == newline
  if lines.count == 1 { none } else { (view.xs[1], view.ys[1]) }
}

test point_in {
  "0 -0", :unix                    => (0, 0)
  "-12.5\t007.0104", :unix         => (-12_500, 7010)
  "-9999.9995 9999.9994", :windows => (-10_000_000, 9_999_999)
  "-0.0005 3.25", :windows         => (-1, 3250)
  "1 2\r", :unix                   => none
  "1 2\r", :windows                => none
  "10000 1", :unix                 => none
  "1 1.00000", :unix               => none
  "1. 1", :unix                    => none
  ".5 1", :unix                    => none
  "- 1", :unix                     => none
  "1  1", :unix                    => none
  "1 1 notch n", :unix             => none
  "1", :unix                       => none
  "", :unix                        => none
}

test "whatever byte spoils a line, the window stops there or reads it as the general reader does" {
  var line = copy each("-1234.5678 9.1", "12 -345.678").bytes
  at = each(0..line.size)
  for byte in 0..256 {
    line[at] = u8(byte)
    if byte == '\n' { continue }
    (x, y) = point_in(line, :unix) else continue
    expect line.words().map(word => units.read_mm(word.utf8_lossy())?.units) == [Int(x), Int(y)]
  }
}

test "a window takes all the plain lines that fit in it" {
  line = each("0 0\n", "-1234.5678 -1234.5678\r\n", "123.456 123.456\n")
  var view = Window()
  lines = view.read(line.repeat(300))
  expect lines.count == min(4095 / line.size, 256) and lines.size == lines.count * line.size

  // Nothing is left of those lines, and one with no newline isn't whole.
  expect view.read("{line}5 5").count == 1
  expect view.read("5 5") is Lines { count: 0, size: 0, .. }
}
