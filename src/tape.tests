import math
import random { Rng }
import server/scenarios { CommandResult, read_file }
import ./gowns
import ./main { with_tool }
import ./model
import ./samples { Scale }
import ./scenes { rectangle, refusal, run_on, size_14, three_levels, widening }
import ./stepwise

test "an edge is as long as the model says" (seed: u32, scale: Scale) {
  var rng = random.new(seed)
  points = gowns.read_points(samples.any_piece(edit rng, scale).outlines)[0]
  (from, to) = (rng.below(points.count()), rng.below(points.count()))
  least = samples.any_stride(edit rng)
  expected = model.tape(model.in_millimetres(points), from, to, F64(least))
  expect (measure(points, points, from, to, least).0 / 1000.0 - expected).abs() <= 1e-6
}

test "the zigzag of a dense tracing isn't counted as length" {
  // This is a straight edge of 500 mm, traced on a grid of 0.1 mm. Its steps add up to 524 mm.
  points = Points {
    xs: List.filled_by(4001, i => i32(i * 100)),
    ys: List.filled_by(4001, i => i32((i * 3 + 2) / 4 * 100)),
  }

  expect (measure(points, points, 0, 4000, 1).0 - 500_000.0).abs() <= 500.0
}

// A straight part of an edge, in micrometres, which turns from the one before by some radians.
data Side { turn: F64, length: F64 }

// How far from its true length an edge reads, if each of its sides is traced in its own way.
fn misreading(edit rng: Rng, sides: [Side], least: Stride) -> F64 {
  var edge = Points { xs: [0], ys: [0] }, x = 0, y = 0, heading = 0.0, length = 0.0
  for side in sides {
    heading += side.turn
    [dx, dy] = [heading.cos(), heading.sin()].map(share => {
      (side.length * share).to_int() else panic("it's finite")
    }) else panic("there are two")

    (x, y) = (x + dx, y + dy)
    length += F64(dx).hypot(F64(dy))
    longest_step = [50, 300, 1500, 1_000_000][rng.below(4)] * least.units / 1000
    samples.trace_to(edit rng, edit edge, x, y, longest_step)
  }

  // The outline may begin anywhere along the edge.
  (count, first) = (edge.count(), rng.below(edge.count()))
  outline = samples.points_begun_at(edge, first)
  (measure(outline, outline, (count - first) % count, count - 1 - first, least).0 - length).abs()
}

test "an edge of straight sides is as long as they are, however each is traced" (seed: u32) {
  var rng = random.new(seed)
  least = samples.any_stride(edit rng)
  sides = List.filled_by(1 + rng.below(12), _ => {
    // It turns back as in a slit, or by a right angle, or by anything.
    turn = [math.pi, math.pi / 2.0, math.pi * rng.float(), -math.pi * rng.float()][rng.below(4)]
    Side { turn, length: (5000.0 + 30_000.0 * rng.float()) * F64(least) }
  })

  blunt_corners = sides.count(side => side.turn.abs() < math.pi / 5.0)
  expect misreading(edit rng, sides, least) <= 10.0 + 140.0 * F64(least) * F64(blunt_corners)
}

test "a square step that's a tenth longer than the stride counts in full, wherever it lies" (
  seed: u32,
) {
  var rng = random.new(seed)
  least = samples.any_stride(edit rng)
  (stride, turn) = (F64(least.units), math.pi / [2.0, -2.0][rng.below(2)])
  step = stride * (1.1 + [0.0, 0.3, 2.0][rng.below(3)] * rng.float())
  for tenths in 1..=40 {
    sides = [
      Side { turn: math.tau * rng.float(), length: stride * F64(tenths) / 10.0 },
      Side { turn, length: step },
      Side { turn: -turn, length: stride * [1.0, 20.0][rng.below(2)] * rng.float() },
    ]
    expect misreading(edit rng, sides, least) <= 10.0
  }
}

test "however dense the tracing, the strides are those of trying each point in turn" (seed: u32) {
  var rng = random.new(seed)
  count = 3 + rng.below(600)
  (traced, shape) = (samples.any_path(edit rng, count), samples.any_path(edit rng, count))
  (from, to) = (rng.below(count), rng.below(count))
  least = samples.any_stride(edit rng)
  expect measure(traced, shape, from, to, least)
    == (stepwise.edge_length(traced, from, to, least), stepwise.edge_length(shape, from, to, least))
}

test "a stride of exactly a millimetre counts, and one that's just short doesn't" {
  // The edge runs straight for 3 mm, and has a spike after the first.
  var points = Points { xs: List.filled(83, i32(0)), ys: List.filled(83, i32(0)) }
  (points.ys[0], points.ys[81], points.ys[82]) = (-1000, 1000, 2000)
  at = 1 + each(1, 2, 16, 17, 32, 33, 70)
  (points.xs[at], points.ys[at]) = (600, 800)
  expect measure(points, points, 0, 82, 1) == (5000.0, 5000.0)
  (points.xs[at], points.ys[at]) = (999, 44)
  expect measure(points, points, 0, 82, 1) == (3000.0, 3000.0)
}

test "so does the longest stride, though single precision couldn't tell them apart" {
  // The square of the second spike's length is 12 short of 400,000,000.
  var points = Points { xs: List.filled(83, i32(0)), ys: List.filled(83, i32(0)) }
  (points.ys[0], points.ys[81], points.ys[82]) = (-20_000, 20_000, 40_000)
  at = 1 + each(1, 2, 16, 17, 32, 33, 70)
  (points.xs[at], points.ys[at]) = (12_000, 16_000)
  expect measure(points, points, 0, 82, 20) == (100_000.0, 100_000.0)
  (points.xs[at], points.ys[at]) = (19_818, 2692)
  expect measure(points, points, 0, 82, 20) == (60_000.0, 60_000.0)
}

test "each of a flight of square steps counts, though the strides across them are in line" {
  // Strides of 10 mm go from the middle of one side to the middle of the next.
  var stairs = Points {}, x = 0, y = 0
  for gone in 0..=1562 {
    stairs.xs.push(i32(x))
    stairs.ys.push(i32(y))
    if (gone + 71) / 142 % 2 == 0 { x += 100 } else { y += 100 }
  }

  expect (measure(stairs, stairs, 0, 1562, 10).0 - 156_200.0).abs() <= 1.0
}

test "a grid's own corners aren't taken for steps, though its squares are nearly a stride" {
  // A tracing in whole millimetres, which has shrunk by 1%. Every fourth step is a diagonal.
  edge = Points {
    xs: List.filled_by(403, i => i32(i * 990)),
    ys: List.filled_by(403, i => i32(i / 4 * 990)),
  }

  // Each stride is two steps. Following every corner would add 17 mm.
  expect (measure(edge, edge, 0, 402, 1).0 - 990.0 * (202.0 + 100.0 * 5.0.sqrt())).abs() <= 1.0
}

// What a straight bias edge of 1100.2 mm reads, in whole millimetres. README.md gives this limit.
fn read_bias(least: Stride) -> Text {
  edge = Points {
    xs: List.filled_by(2201, i => i32((751 * i + 1100) / 2200 * 1000)),
    ys: List.filled_by(2201, i => i32((804 * i + 1100) / 2200 * 1000)),
  }

  (measure(edge, edge, 0, 2200, least).0 / 1000.0).to_fixed(1)
}

test read_bias {
  10 => "1104.9"
  20 => "1100.6"
}

// ## Through the command

test "with a stride, a staircase is measured as the slope that it stands for" with scenarios {
  with_tool(() => {
    var bias = "piece bias\n0 0 landmark low\n10 10\n"
    for step in 11..=40 { bias += "{step} {step - 1}\n{step} {step}\n" }
    outcome = run_on(
      "{bias}50 50 landmark high\n0 50\n"
        + "piece strip\n0 0 landmark a\n0 69 landmark b\n0 86 landmark c\n20 40\n",
      "stride 7\npiece bias\n{three_levels}move low -5,0 0,0 5,0\nmove high -5,0 0,0 5,0\n"
        + "piece strip\n{three_levels}move a 0,0 0,0 0,0\nmove b 0,-2 0,0 0,2\nmove c 0,-2 0,0 0,2\n"
        + "seam good\nsew bias low high\nonto strip a b\n"
        + "seam bad\nsew bias low high\nonto strip a c\n",
      size_14,
    )

    printed = """
      bust   920 mm  size 14
      waist  740 mm  size 14
      hips   980 mm  size 14

      seam     sew    onto  difference  as traced  allowance
      good  70.711  71.000      -0.289      1.711          3  ok
      bad   70.711  88.000     -17.289    -15.289          3  FLAGGED

      1 of 2 seams flagged.

      """
    expect outcome == CommandResult { exit_code: 1, stdout: printed }
  })
}

// Sews a square neckline of 160 mm, which is traced every 5 mm, onto a binding that's too short.
fn run_neckline(stride: Str) -> CommandResult {
  var yoke = "piece yoke\n0 45 landmark left\n"
  for step in reverse 0..9 { yoke += "0 {5 * step}\n" }
  for step in 1..=14 { yoke += "{5 * step} 0\n" }
  for step in 1..9 { yoke += "70 {5 * step}\n" }
  run_on(
    "{yoke}70 45 landmark right\n120 45\n120 -60\n-50 -60\n-50 45\n"
      + "piece binding\n0 0 landmark a\n156.5 0 landmark b\n156.5 20\n0 20\n",
    "stride {stride}\npiece yoke\n{three_levels}move left 0,0 0,0 0,0\nmove right 0,0 0,0 0,0\n"
      + "piece binding\n{three_levels}move a 0,0 0,0 0,0\nmove b 0,0 0,0 0,0\n"
      + "seam neck\nsew yoke left right\nonto binding a b\n",
    "bust 880\nwaist 700\nhips 940\n",
  )
}

test "the longest stride still goes around corners" with scenarios {
  with_tool(() => {
    printed = """
      bust   880 mm  size 12
      waist  700 mm  size 12
      hips   940 mm  size 12

      seam      sew     onto  difference  as traced  allowance
      neck  160.000  156.500       3.500      3.500          3  FLAGGED

      1 of 1 seam flagged.

      """
    expect run_neckline("20") == CommandResult { exit_code: 1, stdout: printed }
  })
}

test "a placket's step counts in full, though it's only a little longer than the stride"
    with scenarios {
  with_tool(() => {
    var back = "piece back\n0 0 landmark a\n"
    for x in 1..=109 { back += "{x} 0\n" }
    for y in 1..=12 { back += "109 {y}\n" }
    for x in 110..209 { back += "{x} 12\n" }
    outcome = run_on(
      "{back}209 12 landmark b\n209 300\n0 300\n" + rectangle("band", 215, 50),
      "stride 10\npiece back\nlevel waist 0\nmove a 0,0 0,0 0,0\nmove b 0,0 0,0 0,0\n"
        + widening("band", 0)
        + "seam placket\nsew back a b\nonto band a b\n",
      "bust 880\nwaist 740\nhips 940\n",
    )

    printed = """
      bust   880 mm  not used, as no piece has a level for it
      waist  740 mm  size 14
      hips   940 mm  not used, as no piece has a level for it

      seam         sew     onto  difference  as traced  allowance
      placket  221.000  215.000       6.000      6.000          3  FLAGGED

      1 of 1 seam flagged.

      """
    expect outcome == CommandResult { exit_code: 1, stdout: printed }
  })
}

test "a stride that's out of range is refused, and nothing is written" with scenarios {
  with_tool(() => {
    expect run_neckline("0.999") == refusal(2, "rules:7: `stride` has to be from 1 to 20 mm")
    expect read_file("new") == "earlier"
  })
}
