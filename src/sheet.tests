import random
import ./units { Mm }

fn written(xs: [i32], ys: [i32], count: Size, newline: Newline) -> Text {
  var sheet = Sheet(), page = List.filled(300, u8('?'))
  sheet.replace_page(edit page)
  sheet.add("before ")
  sheet.add_points(xs, ys, count, newline)
  sheet.replace_page(edit page)
  page.utf8_lossy()
}

fn printed(xs: [i32], ys: [i32], count: Size, newline: Newline) -> Text {
  lines = List.filled_by(count, i => "{Mm.units(xs[i])} {Mm.units(ys[i])}")
  "before {lines.join(newline.text)}"
}

test "a number is written as an Mm prints" (x: i32, y: i32, newline: Newline) {
  expect written([x, y], [y, x], 2, newline) == printed([x, y], [y, x], 2, newline)
}

test "so is one on each side of every change in width" {
  limit = Int(10).pow(each(0..=9)) * each(1, -1)
  lead = each(7, 16, 20)
  step = each(1, -1)
  crossing = List.filled_by(40, i => i32(limit + (i - lead) * step))
  steady = List.filled(40, i32(-1234))
  expect written(crossing, steady, 40, :unix) == printed(crossing, steady, 40, :unix)
  expect written(steady, crossing, 40, :unix) == printed(steady, crossing, 40, :unix)
}

test "so is a line of any two forms" {
  (x, y, newline) = (each(forms), each(forms), each(Newline.all))
  var rng = random.new(1)
  [xs, ys] = [x, y].map(form => {
    List.filled_by(40, _ => form.lowest + i32(rng.below(form.highest - form.lowest + 1)))
  }) else panic("there are two")

  count = 1 + (Int(x.lowest.abs()) + y.highest.abs()) % 40
  expect written(xs, ys, count, newline) == printed(xs, ys, count, newline)
}
