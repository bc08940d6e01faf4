test "a fold is found at any step" {
  count = each(3, 8, 9, 41)
  at = each(0..count - 1)
  traced = Points { xs: List.filled_by(count, i => i32(i * 10)), ys: List.filled(count, i32(0)) }
  var shape = copy traced
  shape.xs[at + 1] -= 10
  expect first_fold(traced, shape) is none
  shape.xs[at + 1] -= 1
  expect first_fold(traced, shape) == at
}

test "a fold is found at the step that closes the outline" {
  traced = Points { xs: [0, 100, 100, 0], ys: [0, 0, 100, 10] }
  expect first_fold(traced, Points { ..traced, ys: [0, 0, 100, -1] }) == 3
}
