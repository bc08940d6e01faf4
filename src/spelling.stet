// The plain version of the outlines' text, for claims. It's never run, and it has to stay apart
// from the code that it's a check on. Numbers are in micrometres.
import ./digits { Newline }

// A point's two numbers, in millimetres with three places.
pub spec fn point_text(x: Int, y: Int) -> [u8] {
  fixed_point_text(x, 3) + [' '] + fixed_point_text(y, 3)
}

// A line for each of the first `count` points.
pub spec fn lines_text(xs: [i32], ys: [i32], count: Int, newline: Newline) -> [u8] {
  if not (0 < count <= min(xs.size, ys.size)) { return [] }
  lines_text(xs, ys, count - 1, newline)
    + point_text(xs[count - 1], ys[count - 1])
    + newline.text.bytes
}
