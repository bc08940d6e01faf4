import ./gowns
import ./grade { Move }
import ./samples { Sample }

const example: Str = embed "../example/gown.outlines"
const example_rules: Str = embed "../example/gown.rules"
const bride: Str = embed "../example/bride.measurements"

test "the example bride's cap is lowered by 7.5 mm, and her arm's band makes that up" {
  rules = example_rules.replace("allowance 25", "ease 20\nallowance 3\ntrue sleeve top 0,15")
  sample = Sample { outlines: example, rules, client: bride }
  found = gowns.find_nudges(sample, each(100, 10_000))
  expect found
    == [Nudge { seam: "armhole", piece: "sleeve", mark: "top", move: Move { x: 0, y: -7.5 } }]

  trued = gowns.fit(sample, trued: found)
  expect trued.extras == [1.5, 74, -16] and trued.seams.all(row => not row.is_flagged)
}

const still = "0,0 0,0 0,0 0,0"

// A piece that's 50 mm high, and that no size changes. Its edge from a to b has a mark halfway.
fn strip(name: Str, width: Mm, band: Str = "") -> Sample {
  Sample {
    outlines: "piece {name}\n0 0 landmark a\n{width.div(2, :down)} 0 landmark middle\n"
      + "{width} 0 landmark b\n{width} 50 landmark c\n0 50 landmark d\n",
    rules: "piece {name}\nlevel waist 0\n{band}\n"
      + ["a", "middle", "b", "c", "d"].map(mark => "move {mark} {still}\n").join(""),
    client: "",
  }
}

// The moves that true some strips. The client gives the height of the first, which is named p.
fn moves_for(others: [Sample], blocks: Str) -> List<Text> {
  strips = [strip("p", 200, "lengthen drop 10 40")] + others
  gowns.find_nudges(Sample {
    outlines: strips.map(piece => piece.outlines).join(""),
    rules: "{samples.size_chart}allowance 3\nlength drop 50 p a d\n"
      + strips.map(piece => piece.rules).join("")
      + blocks,
    client: "bust 880\nwaist 750\nhips 940\ndrop 50",
  }).map(nudge => "{units.brief(nudge.move.x)},{units.brief(nudge.move.y)}")
}

// The moves that true p's edge of 200 mm onto one of this length.
fn moves_onto(length: Mm, lines: Str) -> List<Text> {
  moves_for([strip("q", length)], "seam s\nsew p a b\nonto q a b\n{lines}")
}

test moves_onto {
  203, "true p b 100,0"                  => []       // It meets already.
  204.5, "true p b 100,0"                => ["4,0"]  // A tie goes to the share that's nearer 0.
  195.5, "true p b 100,0"                => ["-4,0"]
  204.501, "true p b 100,0"              => ["5,0"]
  210, "true p middle 0,40"              => ["0,32"]  // And then it goes to the positive one.
  210, "true p middle 0,-40"             => ["0,-32"]
  213, "true p b 10,0"                   => ["10,0"]
  187, "true p b 10,0"                   => ["-10,0"]
  213.001, "true p b 10,0"               => []
  210, "true p b 10,0\ntrue q b -10,0"   => ["5,0", "-5,0"]
  204, "true p b 10,0\ntrue q c 0.001,0" => ["4,0", "0,0"]
}

// Raising d lengthens p's edge from c to d, and takes as much out of every band for the drop.
const raising = "seam s\nsew p c d\nonto q a b\nallowance 0.6\ntrue p d 0,20\ntrue q b -1,0\n"

test "a share isn't allowed if another piece's band couldn't make the length up" {
  expect moves_for([strip("q", 202), strip("r", 99, "lengthen drop 10 40")], raising)[0] == "0,20"
  expect moves_for([strip("q", 202), strip("r", 99, "lengthen drop 10 28")], raising)[0] == "0,17.8"
  expect moves_for([strip("q", 202), strip("r", 99, "lengthen drop 10 20")], raising) == []
}

test "a share isn't allowed if making the length up would spoil a seam elsewhere" {
  strips = [strip("q", 202), strip("r", 99, "lengthen drop 10 40")]
  other = "seam other\nsew r d a\nonto q d a\n"
  expect moves_for(strips, "{raising}{other}allowance 17")[0] == "0,17"
  expect moves_for(strips, each(raising + other, other + raising)) == []

  // One that's flagged already doesn't stand in the way.
  expect moves_for(strips, "{other}ease 4\n{raising}")[0] == "0,20"
}

fn rows(flags: [Bool]) -> List<Comparison> {
  List.filled_by(flags.size, at => {
    Comparison {
      name: "s{at}",
      sewn: 0,
      onto: 0,
      traced_difference: 0,
      allowance: 0,
      is_flagged: flags[at],
    }
  })
}

test "it's harm if a seam that met is flagged, or one that was trued is" {
  trued = [Nudge { seam: "s0", piece: "p", mark: "a", move: Move { x: 1, y: 0 } }]
  before = rows([true, true, false])
  expect is_harmless(trued, before, rows([false, each(true, false), false]))
  expect not is_harmless(trued, before, rows([true, false, false]))
  expect not is_harmless(trued, before, rows([false, false, true]))
}
