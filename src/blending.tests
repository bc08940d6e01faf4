import random
import ./model { Model }
import ./rules { Rules }
import ./samples { Scale }

test "the vector version agrees with the plain one" (seed: u32, scale: Scale) {
  var rng = random.new(seed)
  sample = samples.any_piece(edit rng, scale)
  pieces = outlines.read(sample.outlines)
  rules = Rules.read(sample.rules, pieces)
  bride = Client.read(sample.client, rules)
  plain = Model { chart: rules.chart, client: bride }
  expected = plain.blend(model.in_millimetres(pieces[0].points), rules.grades[0])
  actual = blend(pieces[0].points, rules.grades[0], bride)
  expect model.worst_error(actual, expected) <= model.tolerance
}

test "the base size moves nothing" (seed: u32, scale: Scale) {
  var rng = random.new(seed)
  sample = samples.any_piece(edit rng, scale)
  pieces = outlines.read(sample.outlines)
  rules = Rules.read(sample.rules, pieces)
  bride = Client.read(samples.base_girths, rules)
  expect blend(pieces[0].points, rules.grades[0], bride) == pieces[0].points
}

// A straight side, whose two ends move out by 10 mm for each size.
const side = """
  piece side
  0 -300 landmark hem
  0 -200
  0 -100
  0 0
  0 1
  0 50
  0 100
  0 200
  0 300 landmark top
  """

const side_rules = """
  sizes 10 12 14
  base 12
  bust 840 880 920
  waist 660 700 740
  hips 900 940 980
  piece side
  level hips -200
  level waist 0
  level bust 200
  move hem -10,0 0,0 10,0
  move top -10,0 0,0 10,0
  """

test "each level gets its own size, with no corner at the waist" {
  pieces = outlines.read(side)
  rules = Rules.read(side_rules, pieces)
  bride = Client.read("bust 920\nwaist 660\nhips 960", rules)
  blended = blend(pieces[0].points, rules.grades[0], bride)
  expect blended.xs == [5000, 5000, -2500, -10_000, -9999, -6875, 0, 10_000, 10_000]
  expect blended.ys == pieces[0].points.ys
}
