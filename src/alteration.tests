import random
import ./example
import ./gowns { Gown }
import ./samples { Sample }
import ./stepwise

test "in whatever order the cores finish their pieces, the gown comes out the same" {
  sample = example.sample()
  in_one_page = gowns.fit(sample)
  in_many = simulate(() => gowns.fit(sample, 100))
  expect in_many == in_one_page and in_many.text == example.fitted.bytes
}

test "a whole file comes out exactly as the stepwise version makes it" (seed: u32) {
  var rng = random.new(seed)
  stride = samples.any_stride(edit rng)
  panels = samples.dense_panels(edit rng)
  sample = Sample {
    ..panels,
    rules: (if stride == 1 { "" } else { "stride {stride}\n" }) + panels.rules,
  }

  (whole, pieces) = (Gown.read(sample), stepwise.read(sample.outlines))
  shapes = stepwise.fit(whole)
  fitted = gowns.fit(sample, 1 + rng.below(8000))
  expect fitted.text == stepwise.rewrite(sample.outlines, pieces, shapes)

  // Each piece's one seam has a side that passes the end of its outline.
  for index, piece in pieces {
    (hem, top) = (piece.marks[0].at, piece.marks[1].at)
    expect F64(fitted.seams[index].sewn.units)
      == stepwise.edge_length(shapes[index], hem, top, stride).round()
    expect F64(fitted.seams[index].onto.units)
      == stepwise.edge_length(shapes[index], top, hem, stride).round()
  }
}
