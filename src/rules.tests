const sample = """
  sizes S   M   L
  base  M
  bust  840 880 920
  waist 660 700 740
  hips  900 940 980.5  # not evenly spaced
  """

test "the chart is read" {
  rules = Rules.read(sample)
  expect rules.chart.sizes == ["S", "M", "L"] and rules.chart.base == 1
  expect rules.chart.steps(:hips) == [900, 940, 980.5]
}

// What's wrong with the sample, once `right` is replaced by `wrong`.
fn complaint(right: Str, wrong: Str) -> Text {
  _ = Rules.read(sample.replace(right, wrong)) catch e { return "{e.line else 0}: {e.message}" }
  "accepted"
}

test complaint {
  "sizes", "size"         => "1: `size` isn't one of: sizes, base, bust, waist, hips"
  "S   M", "M M"          => "1: a size is listed twice"
  "base  M", ""           => "0: `base` is missing"
  "base  M", "base"       => "2: expected `base SIZE`"
  "base  M", "base XL"    => "2: there's no size XL"
  "waist 660", "bust 660" => "4: `bust` is given twice"
  "840 880", "880"        => "3: expected 3 measurements, one a size"
  "840 880", "880 880"    => "3: each size has to be larger than the one before"
  "840 880", "0 880"      => "3: 0 mm isn't above 0 and at most 10 m"
}
