test "a fold is 0.1 mm or more, and is found after a step that's too short to be one" {
  traced = Points { xs: [0, 1, 1000, 2000, 3000, 0], ys: [0, 0, 0, 0, 0, 5000] }
  expect first_fold(traced, Points { ..traced, xs: [0, -1, 1000, 901, 3000, 0] }) is none
  expect first_fold(traced, Points { ..traced, xs: [0, -1, 1000, 900, 3000, 0] }) == 2
}

test "a fold of short steps is followed past the outline's end" {
  traced = Points { xs: [120, 5000, 0, 0, 60], ys: [0, 0, 5000, 0, 0] }
  expect first_fold(traced, Points { ..traced, xs: [0, 5000, 0, 120, 60] }) == 3
}
