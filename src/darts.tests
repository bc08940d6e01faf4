import math
import random { Rng }
import server/scenarios { CommandResult, read_file }
import ./fitting { Misfit }
import ./gowns { fit_outline }
import ./main { with_tool }
import ./samples
import ./scenes { no_seams, only_waist, record_of, rectangle, refusal, run_on, size_14, widening }
import ./units { Mm }

// ## Finding a dart

test "a dart is found just if it goes into its piece, however densely that's traced" (seed: u32) {
  var rng = random.new(seed), path = Points { xs: [0], ys: [0] }, corners = List<Size>()
  (inward, side) = (2 * rng.below(2) - 1, 2 * rng.below(2) - 1)
  tip = (rng.below(121) - 60, inward * (20 + rng.below(70)))
  for (x, y) in [tip, (0, 0), (70, 0), (70, 100), (-70, 100), (-70, 0)] {
    samples.trace_to(
      edit rng,
      edit path,
      1000 * x * side,
      1000 * y,
      [200, 3000, 200_000][rng.below(3)],
    )
    corners.push(path.count() - 1)
  }

  // The outline may begin at any of its points.
  (count, shift) = (path.count(), rng.below(path.count()))
  traced = samples.points_begun_at(path, count - shift)
  ends = [shift, (corners[1] + shift) % count]
  marks = ends.sorted().map(at => Mark { name: "m{at}", kind: :notch, at, y: 0 })
  found = find_darts(marks, traced)
  expect found.size == Int(inward == 1)
  for dart in found {
    expect (dart.first, dart.second, dart.side) == (ends[0], ends[1], side)
    expect way(traced, dart.first, dart.tip) == (1000 * tip.0 * side, 1000 * tip.1)
  }
}

// ## Judging its marks

// Moves the mark b, while a and any marks named first and second stay, and returns whether the
// piece fits.
fn may_part(outline: Str, move: Str) -> Bool {
  still = ["a", "first", "second"].filter(mark => outline.contains("notch {mark}"))
  _ = fit_outline(outline, still.map(mark => (mark, "0,0")) + [("b", move)]) catch Misfit(misfit) {
    is_b_listed_first = outline.cut_text("notch a").0.contains("notch b")
    expect misfit.message == "a and b would meet or pass each other"
      or (is_b_listed_first and misfit.message == "b and a would meet or pass each other")
    return false
  }

  true
}

const dart_in_a_corner = "-90 0\n0 0 notch a\n-50 50\n0 0 notch b\n0 70\n-90 70"
const dart_in_a_point = "-30 300\n0 0 notch a\n0 100\n0 0 notch b\n70 700"
const dart_in_a_strap = "-5 0\n0 0 notch a\n0 100\n0 0 notch b\n5 0\n5 300\n-5 300"
const long_dart = "-9 0\n0 0 notch a\n0 9\n8 9\n-8 9\n8 9\n-8 9\n0 9\n0 0 notch b\n9 0\n9 10\n-9 10"

test may_part {
  dart_in_a_corner, "1,0"     => true
  dart_in_a_corner, "-1,1"    => true
  dart_in_a_corner, "-1,0.86" => true
  dart_in_a_corner, "-1,0.85" => false
  dart_in_a_point, "0,1"      => true
  dart_in_a_point, "0,-1"     => true
  dart_in_a_point, "-1,0"     => false
  dart_in_a_strap, "0.001,0"  => true
  dart_in_a_strap, "-0.1,0"   => true
  dart_in_a_strap, "-0.101,0" => false
  long_dart, "1,-1"           => true
  long_dart, "-1,-1"          => false
}

// The same, for points along a piece's lower edge, and wherever its list of points begins.
fn may_part_on_edge(points: Str, move: Str) -> Bool {
  lines = "-90 0;{points};90 0;90 200;-90 200".split(';').list()
  answers = List.filled_by(lines.size, at => may_part(samples.begun_at(lines, at).join("\n"), move))
  expect answers.all(answer => answer == answers[0])
  answers[0]
}

test "a closed dart's ends may meet, and may pass by 0.1 mm beyond any passing as traced" {
  (open, passed) = ("0 0 notch a;0 99;1 0 notch b", "0 0 notch a;0 99;-1 0 notch b")
  expect may_part_on_edge(open, each("-1,0", "-1.1,0")) and not may_part_on_edge(open, "-1.101,0")
  expect may_part_on_edge(passed, each("5,0", "-0.1,0"))
  expect not may_part_on_edge(passed, "-0.101,0")
}

// Only a closed dart's ends may end up with b 0.05 mm behind a.
test may_part_on_edge {
  "0 0 notch a;0 99;2 0 notch b", "-2.05,0"                        => true
  "0 0 notch a;0 99;2.001 0 notch b", "-2.051,0"                   => false
  "0 0 notch a;0 99;1.414 1.414 notch b", "-1.464,-2"              => true
  "0 0 notch a;0 99;1.415 1.415 notch b", "-1.465,-2"              => false
  "0 0 notch a;0 10;0 0 notch b", "-0.05,0"                        => true
  "0 0 notch a;0 9.999;0 0 notch b", "-0.05,0"                     => false
  "0 0 notch a;1 0 notch b", "-1.05,0"                             => false
  "0 0 notch a;0 -99;1 0 notch b", "-1.05,0"                       => false  // It goes out of the piece, as a tie does.
  "0 0 notch a;0 -99;0 0 notch b", "-0.05,0"                       => false
  "0 0 notch a;0 99;0 0 notch b;90 0;90 80;0 99;90 120", "-0.05,0" => true  // Two tips touch.
}

test "a mark that's beside a closed dart's end doesn't stop it from opening, or from being judged" {
  dart = "-1 0 notch c;0 0 notch a;0 99;0 0 notch b;1 0 notch d"
  expect may_part_on_edge(dart, "5,-5") and not may_part_on_edge(dart, "-0.5,0")
}

test "nor do two that are close, on the edges of a sharp point that it's cut into" {
  point = "-30 300\n-0.5 5 notch c\n0 0 notch a\n0 100\n0 0 notch b\n0.5 5 notch d\n30 300"
  expect may_part(point, "5,0") and not may_part(point, "-0.5,0")
}

test "marks that face each other on a closed dart's legs may part any way, if they're close" {
  (height, move) = (each(5, 50, 95), each("-2.5,0", "-2,1", "-2,-1"))
  dart = "0 0 notch first;0 {height} notch a;0 99;X {height} notch b;0 0 notch second"
  expect may_part_on_edge(dart.replace("X", each("0", "0.1", "2")), move)
  expect not may_part_on_edge(dart.replace("X", "2.001"), "-2.5,0")
}

test "a closed dart with notches on its legs may open, though each leg has its own zigzag" {
  var dart = "-100 0\n0 0 notch a\n"
  for step in 1..=40 {
    dart += "{step - 1} {step}\n{step} {step}{if step == 20 { " notch up" } else { "" }}\n"
  }

  for step in reverse 1..40 {
    dart += "{step} {step + 1}\n{step} {step}{if step == 20 { " notch down" } else { "" }}\n"
  }

  zigzag = each(dart, dart.replace("19 20\n20 20 notch up", "20 19\n20 20 notch up"))
  expect may_part("{zigzag}0 0 notch b\n100 0\n100 100\n-100 100", "2,0")
}

// ## Random darts

// The lines of the points between two others, which are in millimetres.
fn lines_between(edit rng: Rng, from: (Int, Int), to: (Int, Int), longest_step: Int) -> List<Text> {
  var path = Points { xs: [i32(from.0 * 1000)], ys: [i32(from.1 * 1000)] }
  samples.trace_to(edit rng, edit path, to.0 * 1000, to.1 * 1000, longest_step)
  List.filled_by(path.count() - 2, i => "{Mm.units(path.xs[i + 1])} {Mm.units(path.ys[i + 1])}")
}

test "a closed dart of any shape is refused just if its ends change places" (seed: u32) {
  var rng = random.new(seed)
  (lean, belly) = (10 * rng.below(5) - 20, [0, 0, 8][rng.below(3)])
  (has_tip, has_notches) = (rng.below(2) == 0, rng.below(2) == 0)

  // The dart is at (0, 0), on an edge that runs along u, and it goes into the piece along v.
  corners = [
    (-100, 0, "landmark start"),
    (0, 0, "notch first"),
    (lean - belly, 30, if has_notches { "notch up" } else { "" }),
    (2 * lean, 60, if has_tip { "notch tip" } else { "" }),
    (lean + belly, 30, if has_notches { "notch down" } else { "" }),
    (0, 0, "notch second"),
    (70, 0, "landmark end"),
    (70, 200, ""),
    (-100, 200, ""),
  ]

  // The piece may lie any way around, and either side up. Its dart may have most of the points.
  (x, y) = [(1, 0), (0, -1), (-3, 4), (-1, -1)][rng.below(4)]
  (side, longest_step) = (2 * rng.below(2) - 1, [3000, 1_000_000][rng.below(2)])
  places = corners.map(((u, v, _)) => (u * x - v * y * side, u * y + v * x * side))
  var lines = List<Text>()
  for at, place in places {
    lines.push("{place.0} {place.1} {corners[at].2}")
    if 1 <= at <= 4 {
      lines.append(lines_between(edit rng, place, places[at + 1], longest_step))
    }
  }

  (u, v) = (rng.below(3) - 1, rng.below(3) - 1)
  parting = "{u * x - v * y * side},{u * y + v * x * side}"
  moves = [("start", "0,0"), ("first", "0,0"), ("second", parting[..]), ("end", "0,0")]

  outline = samples.begun_anywhere(edit rng, lines)

  // The second end may not go to the left of the line from the first to the tip.
  if 60 * u >= 2 * lean * v {
    expect fit_outline(outline, moves) succeeds
  } else {
    expect fit_outline(outline, moves) fails Misfit {
      piece: "p",
      message: "first and second would meet or pass each other",
    }
  }
}

// A place or a move in millimetres, along a dart's edge and into its piece.
type Pair = (F64, F64)

fn any_pair(edit rng: Rng, reach: Mm) -> Pair {
  (F64(samples.within(edit rng, reach)), F64(samples.within(edit rng, reach)))
}

// How a piece lies on the paper. `side` is -1 if it's face down.
data Lay { angle: F64, side: F64 }

fn Lay.text(self, pair: Pair, gap: Str) -> Text {
  (u, v, cos, sin) = (pair.0, pair.1 * @side, @angle.cos(), @angle.sin())
  "{(u * cos - v * sin).to_fixed(3)}{gap}{(u * sin + v * cos).to_fixed(3)}"
}

// A piece with a dart from (0, 0) to `tip`, and back to `second`. Its edge may leave those two in
// any direction, as a rough one does, and its list of points may begin anywhere.
fn any_darted(edit rng: Rng, lay: Lay, tip: Pair, second: Pair) -> Text {
  (steps, has_notches, jog) = (2 + rng.below(8), rng.below(2) == 0, any_pair(edit rng, 1))
  var points: List<(Pair, Text)> = [((-300.0, 0.0), "landmark start"), (any_pair(edit rng, 1), "")]
  var return_leg = List<(Pair, Text)>()
  for step in 0..steps {
    (gone, is_marked) = (F64(step) / F64(steps), step == 0 or has_notches)
    up = (tip.0 * gone, tip.1 * gone)
    down = (up.0 + second.0 * (1.0 - gone), up.1 + second.1 * (1.0 - gone))
    points.push((up, if is_marked { "notch up{step}" } else { "" }))
    return_leg.push((down, if is_marked { "notch down{step}" } else { "" }))
  }

  points.push((tip, "landmark tip"))
  points.append(return_leg.reversed())
  points.push(((second.0 + jog.0, second.1 + jog.1), ""))
  points.append([((300.0, 0.0), "landmark end"), ((300.0, 300.0), ""), ((-300.0, 300.0), "")])
  lines = points.map(((place, mark)) => "{lay.text(place, " ")} {mark}")
  samples.begun_anywhere(edit rng, lines)
}

test "however a closed dart slants, it's refused just if its legs have passed each other" (
  seed: u32,
) {
  var rng = random.new(seed)
  lay = Lay { angle: math.tau * rng.float(), side: [1.0, -1.0][rng.below(2)] }
  (slant, depth) = (F64(rng.below(151) - 75).to_radians(), F64(100 + rng.below(100)))
  tip = (depth * slant.sin(), depth * slant.cos())
  gap = Mm.units([0, 1, 100, 1400][rng.below(4)])
  (second, first_move, tip_move) =
    (any_pair(edit rng, gap), any_pair(edit rng, 5), any_pair(edit rng, 5))

  // The second end moves along the fitted first leg, and then across it or away from it.
  (u, v) = (tip.0 + tip_move.0 - first_move.0, tip.1 + tip_move.1 - first_move.1)
  (leg_u, leg_v) = (u / u.hypot(v), v / u.hypot(v))
  open_as_traced = max(second.0 * leg_v - second.1 * leg_u, 0.0)
  passing = [-10.0, -0.5, 0.0, 0.09, 0.11, 0.5, 10.0][rng.below(7)]
  (along, across) = (F64(samples.within(edit rng, 3)), open_as_traced + passing)
  second_move =
    (first_move.0 + along * leg_u - across * leg_v, first_move.1 + along * leg_v + across * leg_u)

  outline = any_darted(edit rng, lay, tip, second)
  words = [first_move, tip_move, second_move].map(move => lay.text(move, ","))
  moves: List<(Str, Str)> = [
    ("start", "0,0"),
    ("up0", words[0]),
    ("tip", words[1]),
    ("down0", words[2]),
    ("end", "0,0"),
  ]
  if passing <= 0.1 {
    expect fit_outline(outline, moves) succeeds
  } else if gap > 0 and outline.cut_text("up0").0.contains("down0") {
    // If the way between two marks has turned too, they're named in the order that they're listed.
    expect fit_outline(outline, moves) fails Misfit {
      piece: "p",
      message: "up0 and down0 would meet or pass each other"
        | "down0 and up0 would meet or pass each other",
    }
  } else {
    expect fit_outline(outline, moves) fails Misfit {
      piece: "p",
      message: "up0 and down0 would meet or pass each other",
    }
  }
}

// ## Through the command

const darted = """
  piece front
  0 0 landmark centre
  80 0 notch dart-inner
  80 120 landmark dart-tip
  80 0 notch dart-outer
  200 0 landmark side
  200 300 landmark top
  0 300 landmark neck
  """

const dart_rules = """
  piece front
  level waist 0
  move centre 0,0 0,0 0,0
  move dart-inner 5,0 0,0 -5,0
  move dart-tip 0,0 0,0 0,0
  move dart-outer -5,0 0,0 5,0
  move side -20,0 0,0 20,0
  move top -20,0 0,0 20,0
  move neck 0,0 0,0 0,0
  """

const hair_apart = """
  piece front
  0 0 landmark centre
  80 0 notch inner
  80 150 landmark tip
  80 0.1 notch outer
  200 0 landmark side
  200 300
  0 300

  """

// A French dart in whole millimetres. `next` is the point that the edge goes on to from it.
fn slanting(next: Str) -> Text {
  "piece front\n0 0 landmark centre\n79 0\n80 0 notch inner\n200 90 landmark tip\n"
    + "80 0 notch outer\n{next}\n81 1\n300 1 landmark side\n300 300\n0 300\n"
}

// The rules of either of those, in which only the dart's ends move in size 14.
fn moving_ends(inner: Str, outer: Str) -> Text {
  "piece front\nlevel waist 0\nmove inner 0,0 0,0 {inner}\nmove outer 0,0 0,0 {outer}\n"
    + ["centre", "tip", "side"].map(mark => "move {mark} 0,0 0,0 0,0\n").join("")
}

test "a dart that was traced closed may open, but may not turn inside out" with scenarios {
  with_tool(() => {
    expect run_on(darted, dart_rules, "bust 880\nwaist 660\nhips 940") == refusal(
      3,
      "front can't be made to fit: dart-inner and dart-outer would meet or pass each other",
    )
    expect read_file("new") == "earlier"
    expect run_on(darted, dart_rules, "bust 900\nwaist 740\nhips 940").exit_code == 0
    expect read_file("new")?.contains(
      "75.000 0.000 notch dart-inner\n80 120 landmark dart-tip\n85.000 0.000 notch dart-outer"
    ) == true
  })
}

test "a closed dart may not turn inside out, if its ends are a hair apart or it slants"
    with scenarios {
  with_tool(() => {
    (outlines, lines) = each(
      (hair_apart, moving_ends("5,0", "-5,0")),
      (slanting("80 1"), "stride 10\n" + moving_ends("3,-4", "-3,4")),
      (slanting("81 0"), "stride 10\n" + moving_ends("0,-5", "0,5")),
    )
    expect run_on(outlines, lines, size_14)
      == refusal(3, "front can't be made to fit: inner and outer would meet or pass each other")
    expect read_file("new") == "earlier"
  })
}

test "a closed dart may open, if its ends are a hair apart or it slants" with scenarios {
  with_tool(() => {
    expect run_on(hair_apart, moving_ends("-5,0", "5,-0.5"), size_14)
      == CommandResult { stdout: no_seams }
    opened = hair_apart.replace("80 0 ", "75.000 0.000 ").replace("80 0.1", "85.000 -0.400")
    expect read_file("new") == opened + record_of(no_seams)
    expect run_on(slanting("80 1"), "stride 10\n" + moving_ends("-3,4", "3,-4"), size_14)
      == CommandResult { stdout: no_seams }
  })
}

test "a closed dart with notches on its legs is written if its ends pass by 0.1 mm, and no more"
    with scenarios {
  with_tool(() => {
    notched = hair_apart
      .replace("80 0.1", "80 0")
      .replace("80 150 landmark tip", "80 75 notch up\n80 150 landmark tip\n80 75 notch down")
    expect run_on(notched, moving_ends("0,0", "-0.101,0"), size_14)
      == refusal(3, "front can't be made to fit: inner and outer would meet or pass each other")
    expect read_file("new") == "earlier"
    expect run_on(notched, moving_ends("0,0", "-0.1,0"), size_14)
      == CommandResult { stdout: no_seams }
    passed = notched.replace("80 75 notch down\n80 0", "79.950 75.000 notch down\n79.900 0.000")
    expect read_file("new") == passed + record_of(no_seams)
  })
}

test "a seam stays flagged if truing it would turn a closed dart inside out" with scenarios {
  with_tool(() => {
    outlines = hair_apart + rectangle("band", 210, 50)
    lines = moving_ends("0,0", "0,0")
      + widening("band", 0)
      + "seam waist\nsew front centre inner\nsew front outer side\nonto band a b\n"
      + "true front inner 10,0\ntrue front outer -10,0\n"
    printed = """
      {only_waist}
      seam       sew     onto  difference  as traced  allowance
      waist  200.000  210.000     -10.000    -10.000          3  FLAGGED

      1 of 1 seam flagged.

      """
    expect run_on(outlines, lines, size_14) == CommandResult { exit_code: 1, stdout: printed }
    expect read_file("new") == outlines + record_of(printed)
  })
}
