import math
import random { Rng }
import server/scenarios { CommandResult, read_file }
import ./example
import ./gowns { Fitting }
import ./grade { Move }
import ./main { with_tool }
import ./nudges { Leeway }
import ./samples { Sample }
import ./scenes {
  long_armed, only_waist, record_of, rectangle, refusal, run_on, size_14, sleeve_rules, sleeved,
  widening,
}
import ./slow_truing { SlowGown, SlowMark, SlowSeam }
import ./stepwise

// Fits a gown with this one nudge, whatever its seams need.
pub fn fit_nudged(sample: Sample, nudge: Nudge) -> Fitting {
  leeway = Leeway { seam: nudge.seam, piece: nudge.piece, mark: nudge.mark, limit: nudge.move }
  seam = Seam { name: nudge.seam, sewn: [], onto: [], allowance: 0, leeways: [leeway] }
  gowns.refit(sample, 1000, (input, plan, untrued, _) => {
    changeable = find_changeable(plan.rules, untrued.pieces, [seam])
    points = read_points(input, plan.rules, untrued.pieces.all, [seam], changeable)
      else panic("it hasn't changed")
    gown = Gown(plan, untrued, [seam], changeable, points)
    Truing { nudges: [nudge], extras: gown.trial(seam, 100).extras }
  })
}

// ## The example gown

test "the example bride's cap is lowered by 7.5 mm, and her arm's band makes that up" {
  trued = gowns.fit_trued(example.sample_to_true(), each(100, 10_000))
  expect trued.nudges
    == [Nudge { seam: "armhole", piece: "sleeve", mark: "top", move: Move { x: 0, y: -7.5 } }]
  expect trued.extras == [1.5, 74, -16] and trued.seams.all(row => not row.is_flagged)
}

test "with no arm given, her sleeve stays the 595.5 mm that the sizes make it" {
  sample = example.sample_to_true(example.bride.replace("arm", "# arm"))
  trued = gowns.fit_trued(sample)
  (arm, sleeve) = gowns.Gown.read(sample).lengths[2]
  ys = trued.shapes[sleeve].ys
  expect trued.extras[2] == 7.5 and ys[arm.high.at] - ys[arm.low.at] == 595_500
}

// ## Choosing a share

const still = "0,0 0,0 0,0 0,0"

// A piece that's 50 mm high, and that no size changes. Its edge from a to b has a mark halfway.
fn strip(name: Str, width: Mm, band: Str = "") -> Sample {
  Sample {
    outlines: "piece {name}\n0 0 landmark a\n{width.div(2, :down)} 0 landmark middle\n"
      + "{width} 0 landmark b\n{width} 50 landmark c\n0 50 landmark d\n",
    rules: "piece {name}\nlevel waist 0\n{band}\n"
      + ["a", "middle", "b", "c", "d"].map(mark => "move {mark} {still}\n").join(""),
    client: "",
  }
}

// The moves that true some strips. The first is named p, and its height is the drop. They have to
// be the same whether or not the client gives that.
fn moves_for(others: [Sample], blocks: Str) -> List<Text> {
  strips = [strip("p", 200, "lengthen drop 10 40")] + others
  sample = Sample {
    outlines: strips.map(piece => piece.outlines).join(""),
    rules: "{samples.size_chart}allowance 3\nlength drop 50 p a d\n"
      + strips.map(piece => piece.rules).join("")
      + blocks,
    client: "bust 880\nwaist 750\nhips 940\ndrop 50",
  }

  found = gowns.fit_trued(sample).nudges
  expect gowns.fit_trued(Sample { ..sample, client: sample.client.replace("drop 50", "") }).nudges
    == found
  found.map(nudge => "{units.brief(nudge.move.x)},{units.brief(nudge.move.y)}")
}

// The moves that true p's edge of 200 mm onto one of this length.
fn moves_onto(length: Mm, lines: Str) -> List<Text> {
  moves_for([strip("q", length)], "seam s\nsew p a b\nonto q a b\n{lines}")
}

test moves_onto {
  203, "true p b 100,0"                  => []       // It meets already.
  204.5, "true p b 100,0"                => ["4,0"]  // A tie goes to the share that's nearer 0.
  195.5, "true p b 100,0"                => ["-4,0"]
  204.501, "true p b 100,0"              => ["5,0"]
  210, "true p middle 0,40"              => ["0,32"]  // And then it goes to the positive one.
  210, "true p middle 0,-40"             => ["0,-32"]
  213, "true p b 10,0"                   => ["10,0"]
  187, "true p b 10,0"                   => ["-10,0"]
  213.001, "true p b 10,0"               => []
  210, "true p b 10,0\ntrue q b -10,0"   => ["5,0", "-5,0"]
  204, "true p b 10,0\ntrue q c 0.001,0" => ["4,0", "0,0"]
}

// Raising d lengthens p's edge from c to d, and takes as much out of every band for the drop.
const raising = "seam s\nsew p c d\nonto q a b\nallowance 0.6\ntrue p d 0,20\ntrue q b -1,0\n"

test "a share isn't allowed if another piece's band couldn't make the length up" {
  expect moves_for([strip("q", 202), strip("r", 99, "lengthen drop 10 40")], raising)[0] == "0,20"
  expect moves_for([strip("q", 202), strip("r", 99, "lengthen drop 10 28")], raising)[0] == "0,17.8"
  expect moves_for([strip("q", 202), strip("r", 99, "lengthen drop 10 20")], raising) == []
}

test "a share isn't allowed if making the length up would spoil a seam elsewhere" {
  strips = [strip("q", 202), strip("r", 99, "lengthen drop 10 40")]
  other = "seam other\nsew r d a\nonto q d a\n"
  expect moves_for(strips, "{raising}{other}allowance 17")[0] == "0,17"
  expect moves_for(strips, each(raising + other, other + raising)) == []

  // One that's flagged already doesn't stand in the way.
  expect moves_for(strips, "{other}ease 4\n{raising}")[0] == "0,20"
}

fn rows(flags: [Bool]) -> List<Comparison> {
  List.filled_by(flags.size, at => {
    Comparison {
      name: "s{at}",
      sewn: 0,
      onto: 0,
      traced_difference: 0,
      allowance: 0,
      is_flagged: flags[at],
    }
  })
}

test "it's harm if a seam that met is flagged, or one that was trued is" {
  trued = [Nudge { seam: "s0", piece: "p", mark: "a", move: Move { x: 1, y: 0 } }]
  before = rows([true, true, false])
  expect is_harmless(trued, before, rows([false, each(true, false), false]))
  expect not is_harmless(trued, before, rows([true, false, false]))
  expect not is_harmless(trued, before, rows([false, false, true]))
}

// ## Random gowns, against slow truing

// Three uneven ovals of 12 points, of which every third is a landmark. The length is measured from
// a notch, and some of the pieces have no band for it.
fn any_ovals(edit rng: Rng, stride: Stride) -> Sample {
  gauge = rng.below(3)
  var traced = "# Ovals\n"
  var rules = "{samples.size_chart}stride {stride}\nlength drop 100 p{gauge} m1 m6\n"
  for piece in 0..3 {
    traced += "piece p{piece}\n"
    rules += "piece p{piece}\nlevel hips -50\nlevel waist 0\nlevel bust 50\n"
    if piece == gauge or rng.below(3) > 0 { rules += "lengthen drop 40 -40\n" }
    for at in 0..12 {
      angle = math.tau * F64(at) / 12.0
      (x, y) = (30.0 * angle.sin() + 4.0 * rng.float(), -60.0 * angle.cos() + 4.0 * rng.float())
      traced += "{x.to_fixed(1)} {y.to_fixed(1)} {if at % 3 == 0 { "landmark" } else { "notch" }} m{at}\n"
      moves = List.filled_by(3, _ => "{samples.within(edit rng, 2)},{samples.within(edit rng, 2)}")
      if at % 3 == 0 { rules += "move m{at} {moves[0]} {moves[1]} 0,0 {moves[2]}\n" }
    }
  }

  drop = if rng.below(2) == 0 { "" } else { "drop {samples.within(edit rng, 10) + 100}" }
  Sample {
    outlines: traced,
    rules,
    client: "bust {810 + 20 * rng.below(6)}\nwaist 700\nhips 950\n{drop}",
  }
}

fn any_edge(edit rng: Rng) -> Edge {
  from = rng.below(12)
  Edge { piece: rng.below(3), from, to: (from + 1 + rng.below(11)) % 12 }
}

// Adds four seams, of which about half are flagged, and returns the gown for slow truing.
fn add_seams(edit rng: Rng, edit sample: Sample, stride: Stride) -> SlowGown {
  var gown = SlowGown { whole: gowns.Gown.read(sample), stride, seams: [] }
  var taken = Set<(Int, Int)>()
  for turn in 0..4 {
    (sewn, onto, allowance) = (any_edge(edit rng), any_edge(edit rng), rng.below(4000))
    gown.seams.push(SlowSeam { sewn, onto, ease: 0, allowance, marks: [] })
    sides = gown.sides(stepwise.fit(gown.whole))[turn]
    edit seam = gown.seams[turn]
    seam.ease = sides.0 - sides.1 + samples.within(edit rng, 4).units
    sample.rules += "seam s{turn}\nease {Mm.units(seam.ease)}\nallowance {Mm.units(allowance)}\n"
      + "sew p{sewn.piece} m{sewn.from} m{sewn.to}\nonto p{onto.piece} m{onto.from} m{onto.to}\n"
    for piece in [sewn.piece, rng.below(3)].first_items(rng.below(4)) {
      (at, x, y) = (3 * rng.below(4), samples.within(edit rng, 25), Mm.units(1 + rng.below(15_000)))
      if not taken.add((piece, at)) { continue }
      seam.marks.push(SlowMark { piece, at, x: x.units, y: y.units })
      sample.rules += "true p{piece} m{at} {x},{y}\n"
    }
  }

  gown
}

test "any gown is trued as slow truing trues it, with no harm to a seam or a length" (seed: u32) {
  set_time_limit(120s)
  var rng = random.new(seed)
  stride = samples.any_stride(edit rng)
  var sample = any_ovals(edit rng, stride)
  var slow = add_seams(edit rng, edit sample, stride)
  pieces = gowns.read_pieces(sample.outlines).all

  // If she gave no drop, she's trued as if she'd given the one that the sizes make.
  given = slow.whole.client.lengths[0]
  slow.whole.client.lengths[0] = given else slow.drop_in(stepwise.fit(slow.whole))
  for turn in 0..4 { slow = slow.after_turn(turn, pieces) }

  (untrued, trued) = (gowns.fit(sample), gowns.fit_trued(sample, 1 + rng.below(2000)))
  found = trued.nudges
  expect found.map(nudge => "{nudge.seam} {nudge.piece} {nudge.mark} {nudge.move.x} {nudge.move.y}")
    == slow.moved

  expect trued.shapes == stepwise.fit(slow.whole)
  expect trued.seams.map(row => (row.sewn.units, row.onto.units)) == slow.sides(trued.shapes)
  for at, row in trued.seams {
    if row.is_flagged {
      expect untrued.seams[at].is_flagged and found.all(nudge => nudge.seam != row.name)
    }
  }

  expect slow.drop_in(trued.shapes) == slow.drop_in(untrued.shapes)
  if given is some(drop) { expect slow.drop_in(trued.shapes) == drop }
}

test "whichever mark is nudged, every band makes up the length, given or not" (seed: u32) {
  var rng = random.new(seed)
  sample = any_ovals(edit rng, 1)
  var slow = SlowGown { whole: gowns.Gown.read(sample), stride: 1, seams: [] }
  (piece, at) = (slow.whole.lengths[0].1, 3 * rng.below(4))
  move = Move { x: samples.within(edit rng, 5), y: samples.within(edit rng, 5) }
  nudge = Nudge { seam: "s0", piece: "p{piece}", mark: "m{at}", move }
  (drop, trued) = (slow.drop_in(gowns.fit(sample).shapes), fit_nudged(sample, nudge))
  expect slow.drop_in(trued.shapes) == drop

  (edge, mark) = (any_edge(edit rng), SlowMark { piece, at, x: move.x.units, y: move.y.units })
  slow.seams.push(SlowSeam { sewn: edge, onto: edge, ease: 0, allowance: 0, marks: [mark] })
  slow.whole.client.lengths[0] = drop
  expect trued.shapes == stepwise.fit(slow.with_share(0, 100).whole)
}

// ## Through the command

const open_dart = """
  piece front
  0 0 landmark centre
  70 0 landmark dart-inner
  80 120 landmark dart-tip
  90 0 landmark dart-outer
  220 0 landmark side
  220 200 landmark underarm
  0 200 landmark neck

  """

fn open_dart_rules(step: Int) -> Text {
  var lines = "piece front\nlevel waist 0\n"
  for mark in ["centre", "dart-inner", "dart-tip", "dart-outer", "neck"] {
    lines += "move {mark} 0,0 0,0 0,0\n"
  }

  for mark in ["side", "underarm"] { lines += "move {mark} {-step},0 0,0 {step},0\n" }
  lines
}

fn waist_seam(name: Str, onto: Str) -> Text {
  "seam {name}\nsew front centre dart-inner\nsew front dart-outer side\nonto {onto} c d\n"
}

const skirted = open_dart + rectangle("skirt", 200, 600)
const lined = skirted + rectangle("lining", 200, 600)
const both_legs = "true front dart-inner 20,0\ntrue front dart-outer -20,0\n"

test "a cap is lowered to meet its armhole, and the arm keeps its length, given or not"
    with scenarios {
  with_tool(() => {
    // `below` is how far the wrist is below the underarm.
    (client, arm, below) = each(
      (long_armed, "500 mm  14 mm added", 414),
      (size_14, "     -  not given, so left as the sizes make it", 416),
    )
    outcome = run_on(sleeved, sleeve_rules, client)
    printed = """
      bust   920 mm  size 14
      waist  740 mm  not used, as no piece has a level for it
      hips   980 mm  not used, as no piece has a level for it
      arm    {arm}

      seam          sew     onto  difference  as traced  ease  allowance
      underarm  {below}.000  {below}.000       0.000      0.000     0          3  ok
      armhole   320.131  300.000      20.131     20.000    20          3  trued

      0 of 2 seams flagged.
      armhole: sleeve top moved 0,-16

      """
    expect outcome == CommandResult { stdout: printed }
    expect read_file("new") == """
      piece bodice
      0 0 landmark a
      210.000 0.000 landmark b
      210.000 300.000 landmark c
      0.000 300.000 landmark d
      piece sleeve
      -135.000 -{below}.000 landmark back-wrist
      135.000 -{below}.000 landmark front-wrist
      135.000 -{below / 2}.000 notch elbow
      135.000 0.000 landmark front-underarm
      0.000 86.000 landmark top
      -135.000 0.000 landmark back-underarm
      {record_of(printed)}
      """
  })
}

test "a lining's band makes up the arm too, though it has no seam" with scenarios {
  with_tool(() => {
    outlines = """
      piece sleeve
      -120 -400 landmark back-wrist
      120 -400 landmark front-wrist
      120 0 landmark front-underarm
      0 90 landmark top
      -120 0 landmark back-underarm
      piece lining
      0 -400 landmark wrist
      240 -400
      240 -200 notch elbow
      240 0
      0 0
      piece bodice
      0 0 landmark underarm
      0 250 landmark shoulder
      -200 250

      """
    lines = """
      length arm 490 sleeve top front-wrist
      piece sleeve
      level bust 0
      lengthen arm 0 -400
      move back-wrist 0,0 0,0 0,0
      move front-wrist 0,0 0,0 0,0
      move front-underarm 0,0 0,0 0,0
      move top 0,0 0,0 0,0
      move back-underarm 0,0 0,0 0,0
      piece lining
      level bust 0
      lengthen arm 0 -400
      move wrist 0,0 0,0 0,0
      piece bodice
      level bust 0
      move underarm 0,0 0,0 0,0
      move shoulder 0,-10 0,0 0,10
      seam armhole
      sew sleeve front-underarm back-underarm
      onto bodice underarm shoulder
      true sleeve top 0,50

      """
    printed = """
      bust   920 mm  size 14
      waist  740 mm  not used, as no piece has a level for it
      hips   980 mm  not used, as no piece has a level for it
      arm         -  not given, so left as the sizes make it

      seam         sew     onto  difference  as traced  allowance
      armhole  260.000  260.000       0.000     50.000          3  trued

      0 of 1 seam flagged.
      armhole: sleeve top moved 0,-40

      """
    expect run_on(outlines, lines, size_14) == CommandResult { stdout: printed }
    expect read_file("new") == """
      piece sleeve
      -120.000 -440.000 landmark back-wrist
      120.000 -440.000 landmark front-wrist
      120 0 landmark front-underarm
      0.000 50.000 landmark top
      -120 0 landmark back-underarm
      piece lining
      0.000 -440.000 landmark wrist
      240.000 -440.000
      240.000 -220.000 notch elbow
      240 0
      0 0
      piece bodice
      0 0 landmark underarm
      0.000 260.000 landmark shoulder
      -200.000 256.155
      {record_of(printed)}
      """
  })
}

test "a `true` for a mark with no `move` is refused, and nothing is written" with scenarios {
  with_tool(() => {
    lines = sleeve_rules.replace("sleeve top 0,25", "sleeve elbow 0,20")
    expect run_on(sleeved, lines, long_armed)
      == refusal(2, "rules:29: elbow has no `move`, so it can't have a `true`")
    expect read_file("new") == "earlier"
  })
}

test "a dart's legs take one share, and a later seam that then meets is left alone" with scenarios {
  with_tool(() => {
    outcome = run_on(
      lined,
      open_dart_rules(18)
        + widening("skirt", 10)
        + widening("lining", 12)
        + waist_seam("waist", "skirt")
        + both_legs
        + waist_seam("lining-waist", "lining")
        + "true lining c 10,0\n",
      size_14,
    )
    printed = """
      {only_waist}
      seam              sew     onto  difference  as traced  allowance
      waist         210.000  210.000       0.000      0.000          3  trued
      lining-waist  210.000  212.000      -2.000      0.000          3  ok

      0 of 2 seams flagged.
      waist: front dart-inner moved -4,0
      waist: front dart-outer moved 4,0

      """
    expect outcome == CommandResult { stdout: printed }
  })
}

test "truing stops short of spoiling a seam that met" with scenarios {
  with_tool(() => {
    outcome = run_on(
      lined,
      open_dart_rules(15)
        + widening("skirt", 10)
        + widening("lining", 15)
        + waist_seam("lining-waist", "lining")
        + waist_seam("waist", "skirt")
        + "true front side 10,0\n",
      size_14,
    )
    printed = """
      {only_waist}
      seam              sew     onto  difference  as traced  allowance
      lining-waist  212.000  215.000      -3.000      0.000          3  ok
      waist         212.000  210.000       2.000      0.000          3  trued

      0 of 2 seams flagged.
      waist: front side moved -3,0

      """
    expect outcome == CommandResult { stdout: printed }
  })
}

test "truing stops short of closing a dart" with scenarios {
  with_tool(() => {
    outcome = run_on(
      skirted,
      open_dart_rules(-12) + widening("skirt", 10) + waist_seam("waist", "skirt") + both_legs,
      size_14,
    )
    printed = """
      {only_waist}
      seam       sew     onto  difference  as traced  allowance
      waist  207.600  210.000      -2.400      0.000          3  trued

      0 of 1 seam flagged.
      waist: front dart-inner moved 9.8,0
      waist: front dart-outer moved -9.8,0

      """
    expect outcome == CommandResult { stdout: printed }
  })
}

test "a seam that no share makes meet stays flagged, and the others are trued" with scenarios {
  with_tool(() => {
    outcome = run_on(
      rectangle("skirt", 200, 600)
        + rectangle("sash", 200, 50)
        + rectangle("band", 200, 50)
        + rectangle("stay", 200, 50).replace("200 0", "100 0 landmark middle\n200 0"),
      widening("skirt", 10)
        + widening("sash", 30)
        + widening("band", 17)
        + widening("stay", 0)
        + "move middle 0,0 0,0 0,0\n"
        + "seam sash\nsew sash a b\nonto skirt c d\ntrue sash b 10,0\n"
        + "seam band\nsew band a b\nonto skirt c d\ntrue band b 40,0\n"
        + "seam stay\nsew stay a b\nonto skirt c d\ntrue stay middle 0,-50\n",
      size_14,
    )
    printed = """
      {only_waist}
      seam      sew     onto  difference  as traced  allowance
      sash  230.000  210.000      20.000      0.000          3  FLAGGED
      band  210.200  210.000       0.200      0.000          3  trued
      stay  209.990  210.000      -0.010      0.000          3  trued

      1 of 3 seams flagged.
      band: band b moved -6.8,0
      stay: stay middle moved 0,-32

      """
    expect outcome == CommandResult { exit_code: 1, stdout: printed }
  })
}
