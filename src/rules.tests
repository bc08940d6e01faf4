import ./gowns
import ./grade { Level, Move }
import ./units { Mm }

const traced = """
  piece front
  0 0 landmark hem
  200 0 notch side
  200 300 landmark underarm
  piece cuff
  0 0 notch corner
  100 0
  0 50
  """

const sample = """
  sizes S   M   L
  base  M
  bust  840 880 920
  waist 660 700 740
  hips  900 940 980.5  # not evenly spaced
  piece cuff
    level bust 0
    move corner 0,0 0,0 1,1
  piece front
    level bust 250
    level hips -200
    level waist 10
    move underarm -10,-2 0,0 12.5,3
    move hem 0,0 0,0 0,0
  """

test "the chart is read" {
  rules = Rules.read(sample)
  expect rules.chart.sizes == ["S", "M", "L"] and rules.chart.base == 1
  expect rules.chart.steps(:hips) == [900, 940, 980.5]
}

test "a piece's rules are put in the order of its outline" {
  rules = Rules.read(sample)
  [front, cuff] =
    gowns.read_pieces(traced).all.map(piece => rules.grade_of(piece)) else panic("there are two")
  expect front.levels.map(level => level.girth) == [:hips, :waist, :bust]
  expect front.landmarks.map(landmark => landmark.at) == [0, 2]
  expect front.landmarks[1].move(:at(0)) == Move { x: -10, y: -2 }
  expect front.landmarks[1].move(:between(1, 20, 40)) == Move { x: 6.25, y: 1.5 }
  expect cuff.levels == [Level { girth: :bust, y: 0 }]
}

// What's wrong with the sample, once `right` is replaced by `wrong`.
fn complaint(right: Str, wrong: Str) -> Text {
  _ = (Rules.read(sample.replace(right, wrong)).check(gowns.read_pieces(traced))) catch Mistake(e) {
    return "{e.line else 0}: {e.message}"
  }

  "accepted"
}

test complaint {
  "sizes", "size"                => "1: `size` isn't one of: sizes, base, bust, waist, hips, length, allowance, stride"
  "S   M", "M M"                 => "1: a size is listed twice"
  "base  M", ""                  => "0: `base` is missing"
  "base  M", "base"              => "2: expected `base SIZE`"
  "base  M", "base XL"           => "2: there's no size XL"
  "waist 660", "bust 660"        => "4: `bust` is given twice"
  "840 880", "880"               => "3: expected 3 measurements, one a size"
  "840 880", "880 880"           => "3: each size has to be larger than the one before"
  "840 880", "0 880"             => "3: 0 mm isn't above 0 and at most 10 m"
  "piece cuff", "piece collar"   => "6: there's no piece named collar"
  "piece front", "piece cuff"    => "9: cuff already has its rules"
  "piece cuff\n  level bust 0\n  move corner 0,0 0,0 1,1", "" => "0: cuff has no rules"
  "level bust 0", ""             => "6: this piece needs a `level bust|waist|hips Y`"
  "level bust 0", "level knee 0" => "7: expected `level bust|waist|hips Y`"
  "hips -200", "bust -200"       => "11: another level has the same girth or height"
  "hips -200", "hips 250"        => "11: another level has the same girth or height"
  "hips -200", "hips 200"        => "9: the waist has to be between the bust and the hips"
  "level bust 0", "level bust"   => "7: expected `level bust|waist|hips Y`"
  "piece cuff", "piece"          => "6: expected `piece NAME`"
  "move corner", "#"             => "6: this piece needs a landmark"
  "move hem", "#"                => "9: the landmark hem has no `move`"
  "move hem", "move underarm"    => "14: this mark already has a `move`"
  "move hem", "move nape"        => "14: front has no mark named nape"
  "0,0 1,1", "1,1"               => "8: expected `move MARK`, and then an X,Y for each size"
  "0,0 1,1", "0,1 1,1"           => "8: the base size's move has to be 0,0"
  "1,1", "1"                     => "8: `1` isn't an X,Y"
  "1,1", "-1000,1000"            => "accepted"
  "1,1", "1,1000.001"            => "8: 1000.001 mm is a move of more than 1 m"
}

fn stride_of(line: Str) -> Mm { Rules.read("{line}\n{sample}").stride }

test stride_of {
  ""            => 1
  "stride 1"    => 1
  "stride 2.54" => 2.54
  "stride 20"   => 20
}

test "a stride is given once, in range, and before any block" {
  (right, wrong, message) = each(
    ("sizes", "stride 20.001\nsizes", "1: `stride` has to be from 1 to 20 mm"),
    ("sizes", "stride -10\nsizes", "1: `stride` has to be from 1 to 20 mm"),
    ("sizes", "stride 1e300\nsizes", "1: `stride` has to be from 1 to 20 mm"),
    ("sizes", "stride long\nsizes", "1: `stride` has to be from 1 to 20 mm"),
    ("sizes", "stride 5 mm\nsizes", "1: expected `stride MILLIMETRES`"),
    ("sizes", "stride 5\nstride 5\nsizes", "2: `stride` is given twice"),
    ("piece front", "stride 5\npiece front", "9: `stride` isn't one of: level, move, lengthen"),
    (
      "piece cuff",
      "seam s\nstride 5\npiece cuff",
      "7: `stride` isn't one of: sew, onto, allowance, ease, true",
    ),
  )
  expect complaint(right, wrong) == message
}

const hem_seam = "seam hem\nsew front hem side\nonto front hem side\nallowance 3\n"

// What's wrong with a seam that always meets, and has these lines from the 19th on.
fn seam_complaint(lines: Str) -> Text { complaint(sample, "{sample}\n{hem_seam}{lines}") }

test seam_complaint {
  "true front hem 0,-5"            => "accepted"
  "true cuff corner 5,0"           => "accepted"
  "true front hem"                 => "19: expected `true PIECE MARK X,Y`"
  "true front hem 0, 5"            => "19: expected `true PIECE MARK X,Y`"
  "true front hem 5"               => "19: `5` isn't an X,Y"
  "true front hem 0,far"           => "19: `far` isn't a number of millimetres"
  "true front hem 0,0"             => "19: a `true` can't be 0,0"
  "true front hem 0.0004,-0"       => "19: a `true` can't be 0,0"
  "true back hem 0,5"              => "19: there's no piece named back"
  "true front nape 0,5"            => "19: front has no mark named nape"
  "true front side 0,5"            => "19: side has no `move`, so it can't have a `true`"
  "true front hem 1000,-1000"      => "accepted"
  "true front hem 1000.001,0"      => "19: 1000.001 mm is a move of more than 1 m"
  "true front underarm -987.5,997" => "accepted"
  "true front underarm -987.501,0" => "19: this could give underarm a move of more than 1 m"
  "true front underarm 0,997.001"  => "19: this could give underarm a move of more than 1 m"
}

test "a mark has one `true`, in all of the seams" {
  (line, other_seam) = ("true front hem 0,5\n", hem_seam.replace("seam hem", "seam other"))
  expect seam_complaint(line + line) == "20: this mark already has a `true`"
  expect seam_complaint(line + other_seam + line) == "24: this mark already has a `true`"
}

test "`ease` and `true` belong in a seam's block" {
  (keyword, rest) = each(("ease", "5"), ("true", "front hem 0,5"))
  (next, line) = each(("sizes", 1), ("piece front", 9))
  expect complaint(next, "{keyword} {rest}\n{next}").starts_with("{line}: `{keyword}` isn't one of")
}

// What's wrong with the sample, with more lines in its heading and in the front's rules.
fn length_complaint(lengths: Str, bands: Str) -> Text {
  complaint(sample, "{lengths}\n{sample}\n{bands}")
}

const back = "length back 400 front hem underarm"
const badly_placed = "1: its marks need its own band between them, and no other"

test length_complaint {
  back, "lengthen back 300 0"              => "accepted"
  back, ""                                 => badly_placed
  back, "lengthen back 100 301"            => badly_placed
  back, "lengthen back -1 100"             => badly_placed
  back, "lengthen back 100"                => "16: expected `lengthen LENGTH Y Y`"
  back, "lengthen arm 0 100"               => "16: there's no length named arm"
  back, "lengthen back 100 100"            => "16: a band needs two different heights"
  "length back 400 front hem side", "lengthen back -50 50" => badly_placed
  "length back 400", ""                    => "1: expected `length NAME MILLIMETRES PIECE MARK MARK`"
  "length bust 400 front hem underarm", "" => "1: there's already a measurement named bust"
}

test "a length can't be made up in another's band" {
  both = "{back}\nlength arm 600 front hem underarm"
  expect length_complaint(both, "lengthen arm 0 100") == badly_placed
}

test "bands for two lengths stay apart" {
  both = "{back}\nlength arm 600 front hem underarm"
  expect length_complaint(both, "lengthen back 0 100\nlengthen arm 100 200") == badly_placed
  expect length_complaint(both, "lengthen back 0 100\nlengthen {each("arm 99", "back 150")} 200")
    == "18: another band has the same length, or overlaps this one"
}
