import random
import ./alteration { Plan }
import ./example
import ./files { Input }
import ./gowns { Fitting, Gown }
import ./model
import ./nudges { Nudge }
import ./rules { Rules }
import ./samples { Sample, Scale }
import ./truing

const panel = """
  piece panel
  0 -1000 landmark hem
  300 -1000
  200 -600 notch knee
  150 0 landmark waist
  160 100 notch rib
  170 400 landmark shoulder
  0 400
  """

const panel_rules = samples.size_chart + """
  length bodice 410 panel waist shoulder
  length skirt 1050 panel waist hem
  piece panel
    level hips -200
    level waist 0
    level bust 200
    move hem 0,10 0,5 0,0 0,-5
    move waist -20,0 -10,0 0,0 10,0
    move shoulder -10,-12 -5,-6 0,0 5,6
    lengthen bodice 50 150
    lengthen skirt -400 -800
  """

fn fit_panel(client: Str) -> Fitting {
  gowns.fit(Sample { outlines: panel, rules: panel_rules, client })
}

// ## Lengths

test "length goes into its band, and the waist stays where it is" {
  fitting = fit_panel(samples.base_girths + "bodice 390\nskirt 1130")
  expect fitting.extras == [-20, 80]
  expect fitting.shapes[0].ys == [-1_080_000, -1_080_000, -640_000, 0, 90_000, 380_000, 380_000]
  expect fitting.shapes[0].xs == gowns.read_points(panel)[0].xs
}

test "length that the larger size already gives isn't added again" {
  expect fit_panel("bust 930\nwaist 700\nhips 900\nbodice 420\nskirt 1050").extras == [4, 5]
}

test "a length that the client doesn't give is left as the sizes make it" {
  fitting = fit_panel("bust 930\nwaist 700\nhips 940")
  expect fitting.extras == [0, 0] and fitting.shapes[0].ys[5] == 406_000
}

test "whatever her sizes, the pattern changes by what her lengths differ from the base" (
  seed: u32,
) {
  var rng = random.new(seed)
  (bodice, skirt) = (samples.within(edit rng, 60), samples.within(edit rng, 300))
  girths = samples.any_girths(edit rng)
  ys = fit_panel("{girths}bodice {bodice + 410}\nskirt {skirt + 1050}").shapes[0].ys
  expect Mm.units(ys[5] - ys[3]) == bodice + 400
  expect Mm.units(ys[3] - ys[0]) == skirt + 1000
}

test "a nudge moves its mark in every size, the outline follows, and her length stays" (seed: u32) {
  var rng = random.new(seed)
  client = "{samples.any_girths(edit rng)}bodice 420"
  nudge = Nudge { seam: "side", piece: "panel", mark: "shoulder", move: grade.Move { x: 8, y: -6 } }
  before = fit_panel(client)
  after = truing.fit_nudged(Sample { outlines: panel, rules: panel_rules, client }, nudge)
  (waist, rib, shoulder) = (3, 4, 5)
  moves = List.filled_by(7, at => after.shapes[0].xs[at] - before.shapes[0].xs[at])

  // The rib is 25.1% of the way from the waist to the shoulder.
  expect moves[waist] == 0 and (moves[rib] - 2007).abs() <= 1 and moves[shoulder] == 8000
  expect after.extras == [before.extras[0] + 6, 0]
  expect after.shapes[0].ys[shoulder] - after.shapes[0].ys[waist] == 410_000
}

test "with lengths too, the vector version agrees with the model" (seed: u32, scale: Scale) {
  var rng = random.new(seed)
  sample = samples.with_length(edit rng, scale, samples.any_piece(edit rng, scale))
  (whole, book) = (Gown.read(sample), Rules.read(sample.rules))
  input = Input.of(copy sample.outlines.bytes)
  plan = Plan.make(input, book, whole.client) else panic("it has no mistake")
  expected = model.fit(whole)
  var shape = Points {}, along = List<F64>()
  for index, traced in whole.traced {
    blending.blend(traced, whole.grades[index], whole.client, edit shape, edit along)
    lengthen(traced, whole.grades[index].bands, plan.extras, edit shape)
    expect model.worst_error(shape, expected[index]) <= model.tolerance
  }
}

// ## Pieces that fit, and those that don't

test "a band can't lose its whole height" {
  expect fit_panel(samples.base_girths + "bodice 310.001").extras[0] == -99.999
  expect fit_panel(samples.base_girths + "bodice 310") fails Misfit {
    piece: "panel",
    message: "100 mm can't come out of a 100 mm band",
  }
}

test "lengths that would overflow a point are refused" {
  var sample = Sample {
    outlines: "piece tall\n0 0 notch m0\n",
    rules: samples.size_chart,
    client: samples.base_girths,
  }

  var grade = "piece tall\nlevel bust 0\nmove m0 0,0 0,0 0,0 0,0\n"
  for i in 1..=11 {
    sample.outlines += "{i % 2} {i * 10} notch m{i}\n"
    sample.rules += "length l{i} 10 tall m{i - 1} m{i}\n"
    sample.client += "l{i} 10000\n"
    grade += "lengthen l{i} {i * 10 - 10} {i * 10}\n"
  }

  sample.rules += grade
  expect gowns.fit(sample) fails Misfit {
    piece: "tall",
    message: "its length would change by more than 100 m",
  }
}

test "a band that's too short is reported before marks that would cross in an earlier piece" {
  expect gowns.fit(Sample {
    outlines: "piece p\n0 0 landmark a\n10 0 landmark b\n0 10\n{panel}",
    rules: panel_rules + "\npiece p\nlevel bust 0\nmove a 0,0 0,0 0,0 20,0\nmove b 0,0 0,0 0,0 0,0",
    client: "bust 930\nwaist 700\nhips 940\nbodice 316",
  }) fails Misfit { piece: "panel", message: "100 mm can't come out of a 100 mm band" }
}

test "of two pieces whose marks would cross, the first is reported" {
  (points, moves) = (
    "0 0 landmark a\n10 0 landmark b\n0 10\n",
    "level bust 0\nmove a 0,0 0,0 0,0 20,0\nmove b 0,0 0,0 0,0 0,0\n",
  )
  expect gowns.fit(Sample {
    outlines: "piece p\n{points}piece q\n{points}",
    rules: "{samples.size_chart}piece q\n{moves}piece p\n{moves}",
    client: "bust 930\nwaist 700\nhips 940",
  }) fails Misfit { piece: "p", message: "a and b would meet or pass each other" }
}

test "points that are a micrometre apart aren't taken for a fold" {
  var seam_line = ""
  for step in 1..1000 { seam_line += "160 {Mm.units(100_000 + step)}\n" }
  expect gowns.fit(Sample {
    outlines: panel.replace("notch rib\n", "notch rib\n{seam_line}"),
    rules: panel_rules,
    client: "bust 800\nwaist 620\nhips 860\nbodice 380",
  }) succeeds
}

test "a client of the base size is never refused, and nothing moves" (seed: u32, scale: Scale) {
  var rng = random.new(seed)
  sample = samples.with_length(edit rng, scale, samples.any_piece(edit rng, scale))
  fitting = gowns.fit(Sample { ..sample, client: samples.base_girths + "drop 5000" })
  expect fitting.shapes == gowns.read_points(sample.outlines)
  expect fitting.text == sample.outlines.bytes
}

// ## The example gown

test "the outlines that the scripts expect agree with the model" {
  pieces = gowns.read_pieces(example.outlines).all
  expected = model.fit(Gown.read(example.sample()))
  shapes = gowns.read_points(example.fitted)
  for index, piece in gowns.read_pieces(example.fitted).all {
    expect model.worst_error(shapes[index], expected[index]) <= model.tolerance
    expect piece.marks.map(mark => (mark.name, mark.kind, mark.at))
      == pieces[index].marks.map(mark => (mark.name, mark.kind, mark.at))
  }
}

test "any three sizes fit the example gown, and it goes around her as the base size does" {
  pieces = gowns.read_pieces(example.outlines).all
  traced = gowns.read_points(example.outlines)
  (bust, waist, hips) = (each(800, 901, 1020), each(620, 733, 840), each(860, 1080))
  shapes = gowns.fit(example.sample("bust {bust}\nwaist {waist}\nhips {hips}")).shapes

  // The bodices and then the skirts come first, and each is half of a front or a back.
  expect growth(pieces[..2], traced[..2], shapes[..2], "underarm") == Mm(bust - 880)
  expect growth(pieces[..2], traced[..2], shapes[..2], "side-waist") == Mm(waist - 700)
  expect growth(pieces[2..4], traced[2..4], shapes[2..4], "side-waist") == Mm(waist - 700)
  expect growth(pieces[2..4], traced[2..4], shapes[2..4], "side-hip") == Mm(hips - 940)
}

// How much further it is around the body, through the mark of this name on each half piece.
fn growth(pieces: [Piece], traced: [Points], shapes: [Points], name: Str) -> Mm {
  var total = Mm(0)
  for index, piece in pieces {
    mark = piece.marks.first_where(mark => mark.name == name) else panic("each has that mark")
    total += Mm.units(shapes[index].xs[mark.at] - traced[index].xs[mark.at]) * 2
  }

  total
}
