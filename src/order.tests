import random
import server/scenarios { read_file, run_command, write_file }
import ./fitting { Misfit }
import ./gowns { fit_outline }
import ./main { with_tool }
import ./samples { Sample }
import ./scenes { blend, refusal, run_on, size_14, three_levels }
import ./units { Mm }

// ## Marks

test "notches may come close, but may not meet or pass" {
  edge = "0 0 landmark corner\n40 0 notch a\n50 0 notch b\n100 0\n0 100"
  expect fit_outline(edge, [("corner", "0,0"), ("a", "9.999,0"), ("b", "0,0")]) succeeds
  expect fit_outline(edge, [
    ("corner", "0,0"),
    ("a", each("10,0", "11,0")),
    ("b", "0,0"),
  ]) fails Misfit { piece: "p", message: "a and b would meet or pass each other" }
}

test "notches along an edge fit just if each stays ahead of the one before" (seed: u32) {
  var rng = random.new(seed)
  (x, y) = [(1, 0), (0, -1), (-3, 4), (-1, -1)][rng.below(4)]
  var lines: List<Text> = ["0 0 landmark start"], moves: List<(Text, Text)> = [("start", "0,0")]
  var traced = 100, fitted = 0, are_in_order = true
  for notch in 0..2 + rng.below(3) {
    (gap, move) = ([0, 0, 10, 20][rng.below(4)], 10 * rng.below(3) - 10)
    traced += gap

    // Only those that were traced on one spot may share one.
    if traced + move < fitted or (traced + move == fitted and gap > 0) { are_in_order = false }
    fitted = traced + move
    lines.push("{traced * x} {traced * y} notch n{notch}")
    moves.push(("n{notch}", "{move * x},{move * y}"))
    if rng.below(4) == 0 { lines.push("{traced * x} {traced * y}") }
  }

  lines.extend(["{300 * x} {300 * y}", "{-300 * y} {300 * x}"])
  outline = samples.begun_anywhere(edit rng, lines)
  rules = moves.map(((name, move)) => (name[..], move[..]))
  if are_in_order {
    expect fit_outline(outline, rules) succeeds
  } else {
    expect fit_outline(outline, rules) fails Misfit { .. }
  }
}

test "the legs of a dart may not cross" {
  dart = "0 0\n40 0 notch left\n45 100 landmark tip\n50 0 notch right\n100 0\n50 300"
  expect fit_outline(dart, [("left", "6,0"), ("tip", "0,0"), ("right", "-6,0")]) fails Misfit {
    piece: "p",
    message: "left and right would meet or pass each other",
  }
}

test "notches that were traced on one spot may part, but may not change places" {
  edge = "0 0 landmark corner\n50 0 notch a\n50 0 notch b\n100 0\n0 100"
  expect fit_outline(edge, [("corner", "0,0"), ("a", "-10,0"), ("b", "10,0")]) succeeds
  expect fit_outline(edge, [("corner", "0,0"), ("a", "10,0"), ("b", "-10,0")]) fails Misfit {
    piece: "p",
    message: "a and b would meet or pass each other",
  }
}

// ## Folds

test "a fold is 0.1 mm or more, and is found after a step that's too short to be one" {
  traced = Points { xs: [0, 1, 1000, 2000, 3000, 0], ys: [0, 0, 0, 0, 0, 5000] }
  expect first_fold(traced, Points { ..traced, xs: [0, -1, 1000, 901, 3000, 0] }) is none
  expect first_fold(traced, Points { ..traced, xs: [0, -1, 1000, 900, 3000, 0] }) == 2
}

test "a fold of short steps is followed past the outline's end" {
  traced = Points { xs: [120, 5000, 0, 0, 60], ys: [0, 0, 5000, 0, 0] }
  expect first_fold(traced, Points { ..traced, xs: [0, 5000, 0, 120, 60] }) == 3
}

test "an edge may not fold back between its marks" {
  hook = "0 0 landmark a\n10 0\n10 20 landmark b\n-100 20"
  expect fit_outline(hook, [("a", "0,0"), ("b", "-40,0")]) fails Misfit {
    piece: "p",
    message: "its outline would fold back at 0 0",
  }
}

test "a point that was traced twice isn't a fold, and a closed outline stays closed" {
  closed = "0 0 landmark a\n70 0 landmark b\n70 0\n30 90\n0 0 notch end"
  shape = fit_outline(closed, [("a", "-3.333,7"), ("b", "9,1")]).shapes[0]
  expect (shape.xs[4], shape.ys[4]) == (-3333, 7000) and (shape.xs[0], shape.ys[0]) == (-3333, 7000)
}

test "however densely an edge is traced, it's refused just if it would fold" (seed: u32) {
  var rng = random.new(seed), edge = Points { xs: [0], ys: [0] }
  samples.trace_to(edit rng, edit edge, 0, 20_000, [2, 20, 200, 2000][rng.below(4)])
  var outline = "piece p\n0 -100 landmark hem\n0 0 landmark waist\n"
  for y in edge.ys[1..edge.count() - 1] { outline += "0 {Mm.units(y)}\n" }

  // The sizes take 5 mm out of the 20 mm band, and her length takes out more. Once the two come to
  // more than 20 mm, the edge runs backward, though no mark has passed another.
  height_left = if rng.below(2) == 0 { 1 + rng.below(14) } else { -1 }
  sample = Sample {
    outlines: outline + "0 20\n0 200 landmark top\n100 0",
    rules: samples.size_chart
      + "length bodice 200 p waist top\npiece p\nlevel waist 0\nlengthen bodice 0 20\n"
      + "move hem 0,0 0,0 0,0 0,0\nmove waist 0,0 0,0 0,0 0,0\nmove top 0,-50 0,-25 0,0 0,25\n",
    client: "bust 800\nwaist 620\nhips 860\nbodice {135 + height_left}",
  }

  if height_left < 0 {
    expect gowns.fit(sample) fails Misfit { .. }
  } else {
    expect gowns.fit(sample) succeeds
  }
}

// ## Through the command

test "nothing is written if any one piece's marks would cross" with scenarios {
  with_tool(() => {
    gusset = "piece gusset\n0 0 landmark a\n10 0 landmark b\n0 10\n"
    write_file("traced", each(gusset + main.traced, "{main.traced}\n{gusset}"))
    write_file(
      "rules",
      main.grading + "\npiece gusset\nlevel bust 0\nmove a 0,0 0,0 20,0\nmove b 0,0 0,0 0,0",
    )
    expect run_command(blend)
      == refusal(3, "gusset can't be made to fit: a and b would meet or pass each other")
    expect read_file("new") == "earlier"
  })
}

test "marks on one spot can't change places, though many marks come before them" with scenarios {
  with_tool(() => {
    var panel = "piece panel\n0 0 landmark corner\n"
    for notch in 1..=9 { panel += "{10 * notch} 0 notch n{notch}\n" }
    expect run_on(
      "{panel}150 0 notch a\n150 0 notch b\n200 0 landmark side\n200 100\n0 100\n",
      "piece panel\n{three_levels}move corner 0,0 0,0 0,0\nmove side 0,0 0,0 0,0\n"
        + "move a 0,0 0,0 5,0\nmove b 0,0 0,0 -5,0\n",
      size_14,
    ) == refusal(3, "panel can't be made to fit: a and b would meet or pass each other")
  })
}

test "a fold is refused late in an outline, and at the step that closes it" with scenarios {
  with_tool(() => {
    var hem = "0 0 landmark hem\n"
    for step in 1..=50 { hem += "{4 * step} 0\n" }
    (outline, place) = each(
      ("{hem}200 90\n200 100\n200 200 landmark top\n0 200\n", "200 90"),
      ("0 90\n{hem}200 200 landmark top\n0 200\n0 100\n", "0 100"),
    )
    expect run_on(
      "piece panel\n{outline}",
      "piece panel\nlevel hips 0\nlevel waist 90\nlevel bust 100\n"
        + "move hem 0,20 0,0 0,-20\nmove top 0,20 0,0 0,-20\n",
      "bust 920\nwaist 700\nhips 940",
    ) == refusal(3, "panel can't be made to fit: its outline would fold back at {place}")
  })
}
