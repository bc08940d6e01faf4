import random
import ./fitting { Misfit }
import ./gowns { fit_outline }
import ./samples { Sample }
import ./units { Mm }

// ## Marks

test "notches may come close, but may not meet or pass" {
  edge = "0 0 landmark corner\n40 0 notch a\n50 0 notch b\n100 0\n0 100"
  expect fit_outline(edge, [("corner", "0,0"), ("a", "9.999,0"), ("b", "0,0")]) succeeds
  expect fit_outline(edge, [
    ("corner", "0,0"),
    ("a", each("10,0", "11,0")),
    ("b", "0,0"),
  ]) fails Misfit { piece: "p", message: "a and b would meet or pass each other" }
}

test "notches along an edge fit just if each stays ahead of the one before" (seed: u32) {
  var rng = random.new(seed)
  (x, y) = [(1, 0), (0, -1), (-3, 4), (-1, -1)][rng.below(4)]
  var lines: List<Text> = ["0 0 landmark start"], moves: List<(Text, Text)> = [("start", "0,0")]
  var traced = 100, fitted = 0, are_in_order = true
  for notch in 0..2 + rng.below(3) {
    (gap, move) = ([0, 0, 10, 20][rng.below(4)], 10 * rng.below(3) - 10)
    traced += gap

    // Only those that were traced on one spot may share one.
    if traced + move < fitted or (traced + move == fitted and gap > 0) { are_in_order = false }
    fitted = traced + move
    lines.push("{traced * x} {traced * y} notch n{notch}")
    moves.push(("n{notch}", "{move * x},{move * y}"))
    if rng.below(4) == 0 { lines.push("{traced * x} {traced * y}") }
  }

  lines.extend(["{300 * x} {300 * y}", "{-300 * y} {300 * x}"])
  outline = samples.begun_anywhere(edit rng, lines)
  rules = moves.map(((name, move)) => (name[..], move[..]))
  if are_in_order {
    expect fit_outline(outline, rules) succeeds
  } else {
    expect fit_outline(outline, rules) fails Misfit { .. }
  }
}

test "the legs of a dart may not cross" {
  dart = "0 0\n40 0 notch left\n45 100 landmark tip\n50 0 notch right\n100 0\n50 300"
  expect fit_outline(dart, [("left", "6,0"), ("tip", "0,0"), ("right", "-6,0")]) fails Misfit {
    piece: "p",
    message: "left and right would meet or pass each other",
  }
}

test "notches that were traced on one spot may part, but may not change places" {
  edge = "0 0 landmark corner\n50 0 notch a\n50 0 notch b\n100 0\n0 100"
  expect fit_outline(edge, [("corner", "0,0"), ("a", "-10,0"), ("b", "10,0")]) succeeds
  expect fit_outline(edge, [("corner", "0,0"), ("a", "10,0"), ("b", "-10,0")]) fails Misfit {
    piece: "p",
    message: "a and b would meet or pass each other",
  }
}

// ## Folds

test "a fold is 0.1 mm or more, and is found after a step that's too short to be one" {
  traced = Points { xs: [0, 1, 1000, 2000, 3000, 0], ys: [0, 0, 0, 0, 0, 5000] }
  expect first_fold(traced, Points { ..traced, xs: [0, -1, 1000, 901, 3000, 0] }) is none
  expect first_fold(traced, Points { ..traced, xs: [0, -1, 1000, 900, 3000, 0] }) == 2
}

test "a fold of short steps is followed past the outline's end" {
  traced = Points { xs: [120, 5000, 0, 0, 60], ys: [0, 0, 5000, 0, 0] }
  expect first_fold(traced, Points { ..traced, xs: [0, 5000, 0, 120, 60] }) == 3
}

test "an edge may not fold back between its marks" {
  hook = "0 0 landmark a\n10 0\n10 20 landmark b\n-100 20"
  expect fit_outline(hook, [("a", "0,0"), ("b", "-40,0")]) fails Misfit {
    piece: "p",
    message: "its outline would fold back at 0 0",
  }
}

test "a point that was traced twice isn't a fold, and a closed outline stays closed" {
  closed = "0 0 landmark a\n70 0 landmark b\n70 0\n30 90\n0 0 notch end"
  shape = fit_outline(closed, [("a", "-3.333,7"), ("b", "9,1")]).shapes[0]
  expect (shape.xs[4], shape.ys[4]) == (-3333, 7000) and (shape.xs[0], shape.ys[0]) == (-3333, 7000)
}

test "however densely an edge is traced, it's refused just if it would fold" (seed: u32) {
  var rng = random.new(seed), edge = Points { xs: [0], ys: [0] }
  samples.trace_to(edit rng, edit edge, 0, 20_000, [2, 20, 200, 2000][rng.below(4)])
  var outline = "piece p\n0 -100 landmark hem\n0 0 landmark waist\n"
  for y in edge.ys[1..edge.count() - 1] { outline += "0 {Mm.units(y)}\n" }

  // The sizes take 5 mm out of the 20 mm band, and her length takes out more. Once the two come to
  // more than 20 mm, the edge runs backward, though no mark has passed another.
  height_left = if rng.below(2) == 0 { 1 + rng.below(14) } else { -1 }
  sample = Sample {
    outlines: outline + "0 20\n0 200 landmark top\n100 0",
    rules: samples.size_chart
      + "length bodice 200 p waist top\npiece p\nlevel waist 0\nlengthen bodice 0 20\n"
      + "move hem 0,0 0,0 0,0 0,0\nmove waist 0,0 0,0 0,0 0,0\nmove top 0,-50 0,-25 0,0 0,25\n",
    client: "bust 800\nwaist 620\nhips 860\nbodice {135 + height_left}",
  }

  if height_left < 0 {
    expect gowns.fit(sample) fails Misfit { .. }
  } else {
    expect gowns.fit(sample) succeeds
  }
}
