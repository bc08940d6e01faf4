import random
import ./gowns { Gown }
import ./model { Model }
import ./samples { Sample, Scale }
import ./stepwise

// The lists start with something left in them, as they do after an earlier piece.
fn blended(gown: Gown) -> Points {
  var shape = Points { xs: List.filled(60, i32(7)), ys: List.filled(60, i32(7)) }
  var along = List.filled(30, 7.0)
  blend(gown.traced[0], gown.grades[0], gown.client, edit shape, edit along)
  shape
}

test "every point lands exactly where the stepwise version puts it" (seed: u32, scale: Scale) {
  var rng = random.new(seed)
  gown = Gown.read(samples.any_piece(edit rng, scale))
  expect blended(gown) == stepwise.blend(gown.traced[0], gown.grades[0], gown.client)
}

test "the vector version agrees with the model" (seed: u32, scale: Scale) {
  var rng = random.new(seed)
  gown = Gown.read(samples.any_piece(edit rng, scale))
  exact = Model { chart: gown.chart, client: gown.client }
  expected = exact.blend(model.in_millimetres(gown.traced[0]), gown.grades[0])
  expect model.worst_error(blended(gown), expected) <= model.tolerance
}

test "the base size moves nothing" (seed: u32, scale: Scale) {
  var rng = random.new(seed)
  gown = Gown.read(Sample { ..samples.any_piece(edit rng, scale), client: samples.base_girths })
  expect blended(gown) == gown.traced[0]
}

// A straight side, whose two ends move out by 10 mm for each size.
const side = """
  piece side
  0 -300 landmark hem
  0 -200
  0 -100
  0 0
  0 1
  0 50
  0 100
  0 200
  0 300 landmark top
  """

const side_rules = """
  sizes 10 12 14
  base 12
  bust 840 880 920
  waist 660 700 740
  hips 900 940 980
  piece side
  level hips -200
  level waist 0
  level bust 200
  move hem -10,0 0,0 10,0
  move top -10,0 0,0 10,0
  """

test "each level gets its own size, with no corner at the waist" {
  gown =
    Gown.read(Sample { outlines: side, rules: side_rules, client: "bust 920\nwaist 660\nhips 960" })
  expect blended(gown).xs == [5000, 5000, -2500, -10_000, -9999, -6875, 0, 10_000, 10_000]
  expect blended(gown).ys == gown.traced[0].ys
}
