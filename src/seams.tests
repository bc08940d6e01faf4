import random
import ./example
import ./gowns
import ./outlines { Points }
import ./samples { Sample }
import ./tape

const traced = """
  piece a
  0 0 landmark origin
  30 0 notch corner
  30 40 landmark top
  piece b
  0 0 landmark start
  50 0 landmark end
  0 10
  """

fn compare_on(all: [Seam], shapes: [Points]) -> List<Comparison> {
  points = gowns.read_points(traced)
  edges = all.flat_map(seam => seam.sewn + seam.onto)
  var measured = Measured()
  for piece, shape in shapes {
    lengths = edges
      .filter(edge => edge.piece == piece)
      .map(edge => (edge.from, edge.to, tape.measure(points[piece], shape, edge.from, edge.to, 1)))
    measured.add(piece, lengths, proof_only(Change { traced: points[piece], shape }))
  }

  compare(all, measured)
}

// Compares the long side of a with b's first edge, once that edge is `length` long.
fn compare_with(length: Mm, allowance: Allowance) -> Comparison {
  var shapes = gowns.read_points(traced)
  shapes[1].xs[1] = i32(length.units)
  (sewn, onto) = (Edge { piece: 0, from: 2, to: 0 }, Edge { piece: 1, from: 0, to: 1 })
  compare_on([Seam { name: "side", sewn: [sewn], onto: [onto], allowance }], shapes)[0]
}

fn is_flagged(length: Mm, allowance: Allowance) -> Bool {
  compare_with(length, allowance).is_flagged
}

test is_flagged {
  53, 3     => false
  53.001, 3 => true
  47, 3     => false
  46.999, 3 => true
  50, 0     => false
  50.001, 0 => true
}

expect compare_with(56, 3) == Comparison {
  name: "side",
  sewn: 50,
  onto: 56,
  traced_difference: 0,
  allowance: 3,
  is_flagged: true,
}

test "a square neckline that's traced densely is flagged if its binding is too short" {
  var neckline = "piece bodice\n0 0 landmark left\n"
  for step in 1..=807 { neckline += "0 {Mm.units(-100 * step)}\n" }
  for step in 1..=1604 { neckline += "{Mm.units(100 * step)} -80.7\n" }
  for step in reverse 1..807 { neckline += "160.4 {Mm.units(-100 * step)}\n" }
  grade = "level bust 0\nmove left 0,0 0,0 0,0 0,0\n"
  row = gowns.fit(Sample {
    outlines: "{neckline}160.4 0 notch right\n80 -300\n"
      + "piece binding\n0 0 landmark left\n318.3 0 notch right\n0 20\n",
    rules: "{samples.size_chart}allowance 3\npiece bodice\n{grade}piece binding\n{grade}"
      + "seam neck\nsew bodice left right\nonto binding left right\n",
    client: samples.base_girths,
  }).seams[0]

  expect (row.sewn, row.onto, row.is_flagged) == (321.8, 318.3, true)
}

fn traced_roughly(text: Str, grid: Mm) -> Text {
  var rough = ""
  points = gowns.read_points(text)
  for at, piece in gowns.read_pieces(text).all { rough += samples.roughly(piece, points[at], grid) }
  rough
}

test "on any grid, strides of ten squares read an edge of any slant to within 1%" (seed: u32) {
  var rng = random.new(seed)
  grid = Mm.units(100 + rng.below(1901))
  (x, y) = (grid * (rng.below(601) - 300), grid * (150 + rng.below(150)))

  // One edge is traced roughly, and is sewn onto a true copy of itself.
  corners = "0 0 landmark a\n{x} {y} landmark b\n{x} 0\n"
  grade = "level bust 0\nmove a 0,0 0,0 0,0 0,0\nmove b 0,0 0,0 0,0 0,{grid * 5}\n"
  row = gowns.fit(Sample {
    outlines: traced_roughly("piece rough\n{corners}", grid) + "piece true\n{corners}",
    rules: "{samples.size_chart}allowance 3\nstride {grid * 10}\n"
      + "piece rough\n{grade}piece true\n{grade}seam s\nsew rough a b\nonto true a b\n",
    client: "bust 930\nwaist 700\nhips 940",
  }).seams[0]

  expect (row.sewn - row.onto).abs() * 100 <= row.onto
  expect row.traced_difference.abs() * 100 <= row.onto
}

test "with a stride of 10, the example gown reads true to 2 mm, in whole mm or at 100 dpi" {
  set_time_limit(120s)

  // The scan puts the wrist at -439.928, and a length's band has to end by its mark.
  rules = example.rules.replace("lengthen arm 0 -440", "lengthen arm 0 -439.928")
  exact = Sample {
    outlines: example.outlines,
    rules,
    client: each(samples.base_girths, example.bride),
  }

  rough = Sample { ..exact, outlines: traced_roughly(example.outlines, each(1, 0.254)) }
  fitted = gowns.fit(Sample { ..rough, rules: "stride 10\n{rules}" })
  for at, true_row in gowns.fit(exact).seams {
    row = fitted.seams[at]
    expect (row.sewn - true_row.sewn).abs() <= 2 and (row.onto - true_row.onto).abs() <= 2
    expect row.is_flagged == true_row.is_flagged
  }

  // The stride moves no point.
  expect fitted.text == gowns.fit(rough).text
}

fn read_text(text: Str) -> List<Seam> {
  (heading, blocks) = statements.split_blocks(text, ["seam"])
  read_seams(blocks, heading, gowns.read_pieces(traced), _ => panic("there's no `true` line"))
}

const two_seams = """
  allowance 3
  seam side
    sew a top origin
    onto b start end
  seam cap
    sew a origin corner
    sew a corner top
    onto b start end
    allowance 20
  """

test "a side's edges are added up, and a seam may have its own allowance" {
  rows = compare_on(read_text(two_seams), gowns.read_points(traced))
  expect rows.map(row => (row.sewn, row.onto, row.traced_difference)) == [(50, 50, 0), (70, 50, 20)]
  expect rows.map(row => (Mm(row.allowance), row.is_flagged)) == [(3, false), (20, false)]
}

// The cap's sewn side is 20 mm the longer, and its allowance is 3.
fn is_flagged_with_ease(ease: Str) -> Bool {
  eased = read_text(two_seams.replace("allowance 20", "ease {ease}"))
  compare_on(eased, gowns.read_points(traced))[1].is_flagged
}

test is_flagged_with_ease {
  "20"                    => false
  "23"                    => false
  "23.001"                => true
  "17"                    => false
  "16.999"                => true
  "-20"                   => true
  "9223372036854775.807"  => true
  "-9223372036854775.807" => true
}

// What's wrong with those seams, once `right` is replaced by `wrong`.
fn complaint(right: Str, wrong: Str) -> Text {
  _ = read_text(two_seams.replace(right, wrong)) catch statements.Mistake(e) {
    return "{e.line else 0}: {e.message}"
  }

  "accepted"
}

test complaint {
  "allowance 3", ""                => "2: this seam needs an `allowance`, here or with the sizes"
  "allowance 3", "allowance -1"    => "1: an allowance can't be negative"
  "allowance 20", "gather 20"      => "9: `gather` isn't one of: sew, onto, allowance, ease, true"
  "allowance 20", "ease 20"        => "accepted"
  "allowance 20", "ease"           => "9: expected `ease MILLIMETRES`"
  "allowance 20", "ease 20 mm"     => "9: expected `ease MILLIMETRES`"
  "allowance 20", "ease some"      => "9: `some` isn't a number of millimetres"
  "allowance 20", "ease 0\nease 0" => "10: `ease` is given twice"
  "allowance 20", "allowance"      => "9: expected `allowance MILLIMETRES`"
  "seam cap", "seam"               => "5: expected `seam NAME`"
  "seam cap", "seam side"          => "5: there's already a seam named side"
  "sew a top origin", ""           => "2: this seam needs `sew PIECE MARK MARK`"
  "a top origin", "a top"          => "3: expected `sew PIECE MARK MARK`"
  "a top origin", "a top top"      => "3: an edge needs two different marks"
  "a top origin", "a top end"      => "3: a has no mark named end"
  "a top origin", "c top origin"   => "3: there's no piece named c"
}
