import math
import random { Rng }
import ./alteration { Plan }
import ./example
import ./files { Input }
import ./gowns { Fitting, Gown }
import ./model
import ./nudges { Nudge }
import ./rules { Rules }
import ./samples { Sample, Scale }
import ./truing

const panel = """
  piece panel
  0 -1000 landmark hem
  300 -1000
  200 -600 notch knee
  150 0 landmark waist
  160 100 notch rib
  170 400 landmark shoulder
  0 400
  """

const panel_rules = samples.size_chart + """
  length bodice 410 panel waist shoulder
  length skirt 1050 panel waist hem
  piece panel
    level hips -200
    level waist 0
    level bust 200
    move hem 0,10 0,5 0,0 0,-5
    move waist -20,0 -10,0 0,0 10,0
    move shoulder -10,-12 -5,-6 0,0 5,6
    lengthen bodice 50 150
    lengthen skirt -400 -800
  """

fn fit_panel(client: Str) -> Fitting {
  gowns.fit(Sample { outlines: panel, rules: panel_rules, client })
}

test "length goes into its band, and the waist stays where it is" {
  fitting = fit_panel(samples.base_girths + "bodice 390\nskirt 1130")
  expect fitting.extras == [-20, 80]
  expect fitting.shapes[0].ys == [-1_080_000, -1_080_000, -640_000, 0, 90_000, 380_000, 380_000]
  expect fitting.shapes[0].xs == gowns.read_points(panel)[0].xs
}

test "length that the larger size already gives isn't added again" {
  expect fit_panel("bust 930\nwaist 700\nhips 900\nbodice 420\nskirt 1050").extras == [4, 5]
}

test "a length that the client doesn't give is left as the sizes make it" {
  fitting = fit_panel("bust 930\nwaist 700\nhips 940")
  expect fitting.extras == [0, 0] and fitting.shapes[0].ys[5] == 406_000
}

test "a nudge moves its mark in every size, the outline follows, and her length stays" (seed: u32) {
  var rng = random.new(seed)
  client = "{samples.any_girths(edit rng)}bodice 420"
  nudge = Nudge { seam: "side", piece: "panel", mark: "shoulder", move: grade.Move { x: 8, y: -6 } }
  before = fit_panel(client)
  after = truing.fit_nudged(Sample { outlines: panel, rules: panel_rules, client }, nudge)
  (waist, rib, shoulder) = (3, 4, 5)
  moves = List.filled_by(7, at => after.shapes[0].xs[at] - before.shapes[0].xs[at])

  // The rib is 25.1% of the way from the waist to the shoulder.
  expect moves[waist] == 0 and (moves[rib] - 2007).abs() <= 1 and moves[shoulder] == 8000
  expect after.extras == [before.extras[0] + 6, 0]
  expect after.shapes[0].ys[shoulder] - after.shapes[0].ys[waist] == 410_000
}

test "a band can't lose its whole height" {
  expect fit_panel(samples.base_girths + "bodice 310.001").extras[0] == -99.999
  expect fit_panel(samples.base_girths + "bodice 310") fails Misfit {
    piece: "panel",
    message: "100 mm can't come out of a 100 mm band",
  }
}

test "lengths that would overflow a point are refused" {
  var sample = Sample {
    outlines: "piece tall\n0 0 notch m0\n",
    rules: samples.size_chart,
    client: samples.base_girths,
  }

  var grade = "piece tall\nlevel bust 0\nmove m0 0,0 0,0 0,0 0,0\n"
  for i in 1..=11 {
    sample.outlines += "{i % 2} {i * 10} notch m{i}\n"
    sample.rules += "length l{i} 10 tall m{i - 1} m{i}\n"
    sample.client += "l{i} 10000\n"
    grade += "lengthen l{i} {i * 10 - 10} {i * 10}\n"
  }

  sample.rules += grade
  expect gowns.fit(sample) fails Misfit {
    piece: "tall",
    message: "its length would change by more than 100 m",
  }
}

test "whatever her sizes, the pattern changes by what her lengths differ from the base" (
  seed: u32,
) {
  var rng = random.new(seed)
  (bodice, skirt) = (samples.within(edit rng, 60), samples.within(edit rng, 300))
  girths = samples.any_girths(edit rng)
  ys = fit_panel("{girths}bodice {bodice + 410}\nskirt {skirt + 1050}").shapes[0].ys
  expect Mm.units(ys[5] - ys[3]) == bodice + 400
  expect Mm.units(ys[3] - ys[0]) == skirt + 1000
}

test "with lengths too, the vector version agrees with the model" (seed: u32, scale: Scale) {
  var rng = random.new(seed)
  sample = samples.with_length(edit rng, scale, samples.any_piece(edit rng, scale))
  (whole, book) = (Gown.read(sample), Rules.read(sample.rules))
  input = Input.of(copy sample.outlines.bytes)
  plan = Plan.make(input, book, whole.client) else panic("it has no mistake")
  expected = model.fit(whole)
  var shape = Points {}, along = List<F64>()
  for index, traced in whole.traced {
    blending.blend(traced, whole.grades[index], whole.client, edit shape, edit along)
    lengthen(traced, whole.grades[index].bands, plan.extras, edit shape)
    expect model.worst_error(shape, expected[index]) <= model.tolerance
  }
}

// Fits a piece to a client of size 14. `moves` has each landmark's name, and its move in that size.
fn fit_outline(points: Str, moves: [(Str, Str)]) -> Fitting {
  var grading = samples.size_chart + "piece p\nlevel waist 0\n"
  for (name, move) in moves { grading += "move {name} 0,0 0,0 0,0 {move}\n" }
  gowns.fit(Sample {
    outlines: "piece p\n{points}",
    rules: grading,
    client: "bust 930\nwaist 750\nhips 990",
  })
}

test "notches may come close, but may not meet or pass" {
  edge = "0 0 landmark corner\n40 0 notch a\n50 0 notch b\n100 0\n0 100"
  expect fit_outline(edge, [("corner", "0,0"), ("a", "9.999,0"), ("b", "0,0")]) succeeds
  expect fit_outline(edge, [
    ("corner", "0,0"),
    ("a", each("10,0", "11,0")),
    ("b", "0,0"),
  ]) fails Misfit { piece: "p", message: "a and b would meet or pass each other" }
}

test "notches along an edge fit just if each stays ahead of the one before" (seed: u32) {
  var rng = random.new(seed)
  (x, y) = [(1, 0), (0, -1), (-3, 4), (-1, -1)][rng.below(4)]
  var lines: List<Text> = ["0 0 landmark start"], moves: List<(Text, Text)> = [("start", "0,0")]
  var traced = 100, fitted = 0, are_in_order = true
  for notch in 0..2 + rng.below(3) {
    (gap, move) = ([0, 0, 10, 20][rng.below(4)], 10 * rng.below(3) - 10)
    traced += gap

    // Only those that were traced on one spot may share one.
    if traced + move < fitted or (traced + move == fitted and gap > 0) { are_in_order = false }
    fitted = traced + move
    lines.push("{traced * x} {traced * y} notch n{notch}")
    moves.push(("n{notch}", "{move * x},{move * y}"))
    if rng.below(4) == 0 { lines.push("{traced * x} {traced * y}") }
  }

  lines.extend(["{300 * x} {300 * y}", "{-300 * y} {300 * x}"])
  outline = samples.begun_anywhere(edit rng, lines)
  rules = moves.map(((name, move)) => (name[..], move[..]))
  if are_in_order {
    expect fit_outline(outline, rules) succeeds
  } else {
    expect fit_outline(outline, rules) fails Misfit { .. }
  }
}

test "a band that's too short is reported before marks that would cross in an earlier piece" {
  expect gowns.fit(Sample {
    outlines: "piece p\n0 0 landmark a\n10 0 landmark b\n0 10\n{panel}",
    rules: panel_rules + "\npiece p\nlevel bust 0\nmove a 0,0 0,0 0,0 20,0\nmove b 0,0 0,0 0,0 0,0",
    client: "bust 930\nwaist 700\nhips 940\nbodice 316",
  }) fails Misfit { piece: "panel", message: "100 mm can't come out of a 100 mm band" }
}

test "of two pieces whose marks would cross, the first is reported" {
  (points, moves) = (
    "0 0 landmark a\n10 0 landmark b\n0 10\n",
    "level bust 0\nmove a 0,0 0,0 0,0 20,0\nmove b 0,0 0,0 0,0 0,0\n",
  )
  expect gowns.fit(Sample {
    outlines: "piece p\n{points}piece q\n{points}",
    rules: "{samples.size_chart}piece q\n{moves}piece p\n{moves}",
    client: "bust 930\nwaist 700\nhips 940",
  }) fails Misfit { piece: "p", message: "a and b would meet or pass each other" }
}

test "the legs of a dart may not cross" {
  dart = "0 0\n40 0 notch left\n45 100 landmark tip\n50 0 notch right\n100 0\n50 300"
  expect fit_outline(dart, [("left", "6,0"), ("tip", "0,0"), ("right", "-6,0")]) fails Misfit {
    piece: "p",
    message: "left and right would meet or pass each other",
  }
}

// The lines of the points between two others, which are in millimetres.
fn lines_between(edit rng: Rng, from: (Int, Int), to: (Int, Int), longest_step: Int) -> List<Text> {
  var path = Points { xs: [i32(from.0 * 1000)], ys: [i32(from.1 * 1000)] }
  samples.trace_to(edit rng, edit path, to.0 * 1000, to.1 * 1000, longest_step)
  List.filled_by(path.count() - 2, i => "{Mm.units(path.xs[i + 1])} {Mm.units(path.ys[i + 1])}")
}

test "a closed dart of any shape is refused just if its ends change places" (seed: u32) {
  var rng = random.new(seed)
  (lean, belly) = (10 * rng.below(5) - 20, [0, 0, 8][rng.below(3)])
  (has_tip, has_notches) = (rng.below(2) == 0, rng.below(2) == 0)

  // The dart is at (0, 0), on an edge that runs along u, and it goes into the piece along v.
  corners = [
    (-100, 0, "landmark start"),
    (0, 0, "notch first"),
    (lean - belly, 30, if has_notches { "notch up" } else { "" }),
    (2 * lean, 60, if has_tip { "notch tip" } else { "" }),
    (lean + belly, 30, if has_notches { "notch down" } else { "" }),
    (0, 0, "notch second"),
    (70, 0, "landmark end"),
    (70, 200, ""),
    (-100, 200, ""),
  ]

  // The piece may lie any way around, and either side up. Its dart may have most of the points.
  (x, y) = [(1, 0), (0, -1), (-3, 4), (-1, -1)][rng.below(4)]
  (side, longest_step) = (2 * rng.below(2) - 1, [3000, 1_000_000][rng.below(2)])
  places = corners.map(((u, v, _)) => (u * x - v * y * side, u * y + v * x * side))
  var lines = List<Text>()
  for at, place in places {
    lines.push("{place.0} {place.1} {corners[at].2}")
    if 1 <= at <= 4 {
      lines.append(lines_between(edit rng, place, places[at + 1], longest_step))
    }
  }

  (u, v) = (rng.below(3) - 1, rng.below(3) - 1)
  parting = "{u * x - v * y * side},{u * y + v * x * side}"
  moves = [("start", "0,0"), ("first", "0,0"), ("second", parting[..]), ("end", "0,0")]

  outline = samples.begun_anywhere(edit rng, lines)

  // The second end may not go to the left of the line from the first to the tip.
  if 60 * u >= 2 * lean * v {
    expect fit_outline(outline, moves) succeeds
  } else {
    expect fit_outline(outline, moves) fails Misfit {
      piece: "p",
      message: "first and second would meet or pass each other",
    }
  }
}

// A place or a move in millimetres, along a dart's edge and into its piece.
type Pair = (F64, F64)

fn any_pair(edit rng: Rng, reach: Mm) -> Pair {
  (F64(samples.within(edit rng, reach)), F64(samples.within(edit rng, reach)))
}

// How a piece lies on the paper. `side` is -1 if it's face down.
data Lay { angle: F64, side: F64 }

fn Lay.text(self, pair: Pair, gap: Str) -> Text {
  (u, v, cos, sin) = (pair.0, pair.1 * @side, @angle.cos(), @angle.sin())
  "{(u * cos - v * sin).to_fixed(3)}{gap}{(u * sin + v * cos).to_fixed(3)}"
}

// A piece with a dart from (0, 0) to `tip`, and back to `second`. Its edge may leave those two in
// any direction, as a rough one does, and its list of points may begin anywhere.
fn any_darted(edit rng: Rng, lay: Lay, tip: Pair, second: Pair) -> Text {
  (steps, has_notches, jog) = (2 + rng.below(8), rng.below(2) == 0, any_pair(edit rng, 1))
  var points: List<(Pair, Text)> = [((-300.0, 0.0), "landmark start"), (any_pair(edit rng, 1), "")]
  var return_leg = List<(Pair, Text)>()
  for step in 0..steps {
    (gone, is_marked) = (F64(step) / F64(steps), step == 0 or has_notches)
    up = (tip.0 * gone, tip.1 * gone)
    down = (up.0 + second.0 * (1.0 - gone), up.1 + second.1 * (1.0 - gone))
    points.push((up, if is_marked { "notch up{step}" } else { "" }))
    return_leg.push((down, if is_marked { "notch down{step}" } else { "" }))
  }

  points.push((tip, "landmark tip"))
  points.append(return_leg.reversed())
  points.push(((second.0 + jog.0, second.1 + jog.1), ""))
  points.append([((300.0, 0.0), "landmark end"), ((300.0, 300.0), ""), ((-300.0, 300.0), "")])
  lines = points.map(((place, mark)) => "{lay.text(place, " ")} {mark}")
  samples.begun_anywhere(edit rng, lines)
}

test "however a closed dart slants, it's refused just if its legs have passed each other" (
  seed: u32,
) {
  var rng = random.new(seed)
  lay = Lay { angle: math.tau * rng.float(), side: [1.0, -1.0][rng.below(2)] }
  (slant, depth) = (F64(rng.below(151) - 75).to_radians(), F64(100 + rng.below(100)))
  tip = (depth * slant.sin(), depth * slant.cos())
  gap = Mm.units([0, 1, 100, 1400][rng.below(4)])
  (second, first_move, tip_move) =
    (any_pair(edit rng, gap), any_pair(edit rng, 5), any_pair(edit rng, 5))

  // The second end moves along the fitted first leg, and then across it or away from it.
  (u, v) = (tip.0 + tip_move.0 - first_move.0, tip.1 + tip_move.1 - first_move.1)
  (leg_u, leg_v) = (u / u.hypot(v), v / u.hypot(v))
  open_as_traced = max(second.0 * leg_v - second.1 * leg_u, 0.0)
  passing = [-10.0, -0.5, 0.0, 0.09, 0.11, 0.5, 10.0][rng.below(7)]
  (along, across) = (F64(samples.within(edit rng, 3)), open_as_traced + passing)
  second_move =
    (first_move.0 + along * leg_u - across * leg_v, first_move.1 + along * leg_v + across * leg_u)

  outline = any_darted(edit rng, lay, tip, second)
  words = [first_move, tip_move, second_move].map(move => lay.text(move, ","))
  moves: List<(Str, Str)> = [
    ("start", "0,0"),
    ("up0", words[0]),
    ("tip", words[1]),
    ("down0", words[2]),
    ("end", "0,0"),
  ]
  if passing <= 0.1 {
    expect fit_outline(outline, moves) succeeds
  } else if gap > 0 and outline.cut_text("up0").0.contains("down0") {
    // If the way between two marks has turned too, they're named in the order that they're listed.
    expect fit_outline(outline, moves) fails Misfit {
      piece: "p",
      message: "up0 and down0 would meet or pass each other"
        | "down0 and up0 would meet or pass each other",
    }
  } else {
    expect fit_outline(outline, moves) fails Misfit {
      piece: "p",
      message: "up0 and down0 would meet or pass each other",
    }
  }
}

// Moves the mark b, while a and any marks named first and second stay, and returns whether the
// piece fits.
fn may_part(outline: Str, move: Str) -> Bool {
  still = ["a", "first", "second"].filter(mark => outline.contains("notch {mark}"))
  _ = fit_outline(outline, still.map(mark => (mark, "0,0")) + [("b", move)]) catch Misfit(misfit) {
    is_b_listed_first = outline.cut_text("notch a").0.contains("notch b")
    expect misfit.message == "a and b would meet or pass each other"
      or (is_b_listed_first and misfit.message == "b and a would meet or pass each other")
    return false
  }

  true
}

const dart_in_a_corner = "-90 0\n0 0 notch a\n-50 50\n0 0 notch b\n0 70\n-90 70"
const dart_in_a_point = "-30 300\n0 0 notch a\n0 100\n0 0 notch b\n70 700"
const dart_in_a_strap = "-5 0\n0 0 notch a\n0 100\n0 0 notch b\n5 0\n5 300\n-5 300"
const long_dart = "-9 0\n0 0 notch a\n0 9\n8 9\n-8 9\n8 9\n-8 9\n0 9\n0 0 notch b\n9 0\n9 10\n-9 10"

test may_part {
  dart_in_a_corner, "1,0"     => true
  dart_in_a_corner, "-1,1"    => true
  dart_in_a_corner, "-1,0.86" => true
  dart_in_a_corner, "-1,0.85" => false
  dart_in_a_point, "0,1"      => true
  dart_in_a_point, "0,-1"     => true
  dart_in_a_point, "-1,0"     => false
  dart_in_a_strap, "0.001,0"  => true
  dart_in_a_strap, "-0.1,0"   => true
  dart_in_a_strap, "-0.101,0" => false
  long_dart, "1,-1"           => true
  long_dart, "-1,-1"          => false
}

// The same, for points along a piece's lower edge, and wherever its list of points begins.
fn may_part_on_edge(points: Str, move: Str) -> Bool {
  lines = "-90 0;{points};90 0;90 200;-90 200".split(';').list()
  answers = List.filled_by(lines.size, at => may_part(samples.begun_at(lines, at).join("\n"), move))
  expect answers.all(answer => answer == answers[0])
  answers[0]
}

test "a closed dart's ends may meet, and may pass by 0.1 mm beyond any passing as traced" {
  (open, passed) = ("0 0 notch a;0 99;1 0 notch b", "0 0 notch a;0 99;-1 0 notch b")
  expect may_part_on_edge(open, each("-1,0", "-1.1,0")) and not may_part_on_edge(open, "-1.101,0")
  expect may_part_on_edge(passed, each("5,0", "-0.1,0"))
  expect not may_part_on_edge(passed, "-0.101,0")
}

// Only a closed dart's ends may end up with b 0.05 mm behind a.
test may_part_on_edge {
  "0 0 notch a;0 99;2 0 notch b", "-2.05,0"                        => true
  "0 0 notch a;0 99;2.001 0 notch b", "-2.051,0"                   => false
  "0 0 notch a;0 99;1.414 1.414 notch b", "-1.464,-2"              => true
  "0 0 notch a;0 99;1.415 1.415 notch b", "-1.465,-2"              => false
  "0 0 notch a;0 10;0 0 notch b", "-0.05,0"                        => true
  "0 0 notch a;0 9.999;0 0 notch b", "-0.05,0"                     => false
  "0 0 notch a;1 0 notch b", "-1.05,0"                             => false
  "0 0 notch a;0 -99;1 0 notch b", "-1.05,0"                       => false  // It goes out of the piece, as a tie does.
  "0 0 notch a;0 -99;0 0 notch b", "-0.05,0"                       => false
  "0 0 notch a;0 99;0 0 notch b;90 0;90 80;0 99;90 120", "-0.05,0" => true  // Two tips touch.
}

test "a mark that's beside a closed dart's end doesn't stop it from opening, or from being judged" {
  dart = "-1 0 notch c;0 0 notch a;0 99;0 0 notch b;1 0 notch d"
  expect may_part_on_edge(dart, "5,-5") and not may_part_on_edge(dart, "-0.5,0")
}

test "nor do two that are close, on the edges of a sharp point that it's cut into" {
  point = "-30 300\n-0.5 5 notch c\n0 0 notch a\n0 100\n0 0 notch b\n0.5 5 notch d\n30 300"
  expect may_part(point, "5,0") and not may_part(point, "-0.5,0")
}

test "marks that face each other on a closed dart's legs may part any way, if they're close" {
  (height, move) = (each(5, 50, 95), each("-2.5,0", "-2,1", "-2,-1"))
  dart = "0 0 notch first;0 {height} notch a;0 99;X {height} notch b;0 0 notch second"
  expect may_part_on_edge(dart.replace("X", each("0", "0.1", "2")), move)
  expect not may_part_on_edge(dart.replace("X", "2.001"), "-2.5,0")
}

test "a closed dart with notches on its legs may open, though each leg has its own zigzag" {
  var dart = "-100 0\n0 0 notch a\n"
  for step in 1..=40 {
    dart += "{step - 1} {step}\n{step} {step}{if step == 20 { " notch up" } else { "" }}\n"
  }

  for step in reverse 1..40 {
    dart += "{step} {step + 1}\n{step} {step}{if step == 20 { " notch down" } else { "" }}\n"
  }

  zigzag = each(dart, dart.replace("19 20\n20 20 notch up", "20 19\n20 20 notch up"))
  expect may_part("{zigzag}0 0 notch b\n100 0\n100 100\n-100 100", "2,0")
}

test "an edge may not fold back between its marks" {
  hook = "0 0 landmark a\n10 0\n10 20 landmark b\n-100 20"
  expect fit_outline(hook, [("a", "0,0"), ("b", "-40,0")]) fails Misfit {
    piece: "p",
    message: "its outline would fold back at 0 0",
  }
}

test "notches that were traced on one spot may part, but may not change places" {
  edge = "0 0 landmark corner\n50 0 notch a\n50 0 notch b\n100 0\n0 100"
  expect fit_outline(edge, [("corner", "0,0"), ("a", "-10,0"), ("b", "10,0")]) succeeds
  expect fit_outline(edge, [("corner", "0,0"), ("a", "10,0"), ("b", "-10,0")]) fails Misfit {
    piece: "p",
    message: "a and b would meet or pass each other",
  }
}

test "a point that was traced twice isn't a fold, and a closed outline stays closed" {
  closed = "0 0 landmark a\n70 0 landmark b\n70 0\n30 90\n0 0 notch end"
  shape = fit_outline(closed, [("a", "-3.333,7"), ("b", "9,1")]).shapes[0]
  expect (shape.xs[4], shape.ys[4]) == (-3333, 7000) and (shape.xs[0], shape.ys[0]) == (-3333, 7000)
}

test "points that are a micrometre apart aren't taken for a fold" {
  var seam_line = ""
  for step in 1..1000 { seam_line += "160 {Mm.units(100_000 + step)}\n" }
  expect gowns.fit(Sample {
    outlines: panel.replace("notch rib\n", "notch rib\n{seam_line}"),
    rules: panel_rules,
    client: "bust 800\nwaist 620\nhips 860\nbodice 380",
  }) succeeds
}

test "however densely an edge is traced, it's refused just if it would fold" (seed: u32) {
  var rng = random.new(seed), edge = Points { xs: [0], ys: [0] }
  samples.trace_to(edit rng, edit edge, 0, 20_000, [2, 20, 200, 2000][rng.below(4)])
  var outline = "piece p\n0 -100 landmark hem\n0 0 landmark waist\n"
  for y in edge.ys[1..edge.count() - 1] { outline += "0 {Mm.units(y)}\n" }

  // The sizes take 5 mm out of the 20 mm band, and her length takes out more. Once the two come to
  // more than 20 mm, the edge runs backward, though no mark has passed another.
  height_left = if rng.below(2) == 0 { 1 + rng.below(14) } else { -1 }
  sample = Sample {
    outlines: outline + "0 20\n0 200 landmark top\n100 0",
    rules: samples.size_chart
      + "length bodice 200 p waist top\npiece p\nlevel waist 0\nlengthen bodice 0 20\n"
      + "move hem 0,0 0,0 0,0 0,0\nmove waist 0,0 0,0 0,0 0,0\nmove top 0,-50 0,-25 0,0 0,25\n",
    client: "bust 800\nwaist 620\nhips 860\nbodice {135 + height_left}",
  }

  if height_left < 0 {
    expect gowns.fit(sample) fails Misfit { .. }
  } else {
    expect gowns.fit(sample) succeeds
  }
}

test "a client of the base size is never refused, and nothing moves" (seed: u32, scale: Scale) {
  var rng = random.new(seed)
  sample = samples.with_length(edit rng, scale, samples.any_piece(edit rng, scale))
  fitting = gowns.fit(Sample { ..sample, client: samples.base_girths + "drop 5000" })
  expect fitting.shapes == gowns.read_points(sample.outlines)
  expect fitting.text == sample.outlines.bytes
}

test "the outlines that the scripts expect agree with the model" {
  pieces = gowns.read_pieces(example.outlines).all
  expected = model.fit(Gown.read(example.sample()))
  shapes = gowns.read_points(example.fitted)
  for index, piece in gowns.read_pieces(example.fitted).all {
    expect model.worst_error(shapes[index], expected[index]) <= model.tolerance
    expect piece.marks.map(mark => (mark.name, mark.kind, mark.at))
      == pieces[index].marks.map(mark => (mark.name, mark.kind, mark.at))
  }
}

test "any three sizes fit the example gown, and it goes around her as the base size does" {
  pieces = gowns.read_pieces(example.outlines).all
  traced = gowns.read_points(example.outlines)
  (bust, waist, hips) = (each(800, 901, 1020), each(620, 733, 840), each(860, 1080))
  shapes = gowns.fit(example.sample("bust {bust}\nwaist {waist}\nhips {hips}")).shapes

  // The bodices and then the skirts come first, and each is half of a front or a back.
  expect growth(pieces[..2], traced[..2], shapes[..2], "underarm") == Mm(bust - 880)
  expect growth(pieces[..2], traced[..2], shapes[..2], "side-waist") == Mm(waist - 700)
  expect growth(pieces[2..4], traced[2..4], shapes[2..4], "side-waist") == Mm(waist - 700)
  expect growth(pieces[2..4], traced[2..4], shapes[2..4], "side-hip") == Mm(hips - 940)
}

// How much further it is around the body, through the mark of this name on each half piece.
fn growth(pieces: [Piece], traced: [Points], shapes: [Points], name: Str) -> Mm {
  var total = Mm(0)
  for index, piece in pieces {
    mark = piece.marks.first_where(mark => mark.name == name) else panic("each has that mark")
    total += Mm.units(shapes[index].xs[mark.at] - traced[index].xs[mark.at]) * 2
  }

  total
}
