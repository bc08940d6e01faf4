test "a step that has turned back is found anywhere" {
  count = each(3, 8, 9, 41)
  at = each(0..count - 1)
  traced = Points { xs: List.filled_by(count, i => i32(i * 10)), ys: List.filled(count, i32(0)) }
  var shape = copy traced
  shape.xs[at + 1] -= 10
  expect find_turned_step(traced, shape, 0) is none
  shape.xs[at + 1] -= 1
  expect find_turned_step(traced, shape, each(0, at)) == at
  expect find_turned_step(traced, shape, at + 1) is none
}

test "so is the step that closes the outline" {
  traced = Points { xs: [0, 100, 100, 0], ys: [0, 0, 100, 10] }
  shape = Points { ..traced, ys: [0, 0, 100, -1] }
  expect find_turned_step(traced, shape, 0) == 3 and find_turned_step(traced, shape, 4) is none
}
