import random
import ./gowns { read_pieces, read_points }
import ./samples
import ./stepwise

const sample = "\u{feff}# A gusset\r\npiece gusset\r\n  0 0 landmark tip\r\n\r\n"
  + "10.00049\t-2.5  notch side # traced twice\r\n1e1 20"

// The text, with each piece's points replaced by its shape.
fn rewritten(text: [u8], shapes: [Points], page_bytes: Size = 4096) -> List<u8> {
  (byte_order_mark, sections) = gowns.cut(text, page_bytes)
  var out = byte_order_mark, tracing = Tracing(), spare = Sheet(), index = 0
  for section in sections {
    var pages = copy section.pages
    if tracing.read(pages).piece is not none {
      tracing.rewrite(edit pages, shapes[index], edit spare)
      index += 1
    }

    out.append(pages.flatten())
  }

  out
}

test "points and marks are read" {
  [piece] = read_pieces(sample).all else panic("there's one piece")
  expect piece.name == "gusset"
  expect read_points(sample) == [Points { xs: [0, 10_000, 10_000], ys: [0, -2500, 20_000] }]
  expect piece.marks == [
    Mark { name: "tip", kind: :landmark, at: 0, y: 0 },
    Mark { name: "side", kind: :notch, at: 1, y: -2.5 },
  ]
}

test "a file whose points haven't moved is written byte for byte" {
  expect rewritten(sample, read_points(sample)) == sample.bytes
}

test "only the numbers of a moved point are rewritten" {
  moved = Points { xs: [0, 10_000, -1], ys: [0, 12_345, 20_000] }
  expect rewritten(sample, [moved]).utf8()
    == "\u{feff}# A gusset\r\npiece gusset\r\n  0 0 landmark tip\r\n\r\n"
      + "10.000 12.345  notch side # traced twice\r\n-0.001 20.000"
}

type Micrometres = i32 where -100_000_000 <= it <= 100_000_000

test "what's written reads back the same" (xs: [Micrometres; 3], ys: [Micrometres; 3]) {
  shape = Points { xs: xs.map(x => i32(x)), ys: ys.map(y => i32(y)) }
  again = rewritten(sample, [shape])
  expect read_points(again) == [shape]
  expect read_pieces(again).all[0].marks.map(mark => (mark.name, mark.kind, mark.at))
    == read_pieces(sample).all[0].marks.map(mark => (mark.name, mark.kind, mark.at))
}

fn complaint(text: [u8]) -> Text {
  _ = read_pieces(text) catch Mistake(e) { return "{e.line else 0}: {e.message}" }
  "accepted"
}

test complaint {
  ""                                    => "0: there are no pieces"
  "0 0"                                 => "1: expected `piece NAME`"
  "piece"                               => "1: expected `piece NAME`"
  "piece a\n0 0\n1 1"                   => "0: a has fewer than 3 points"
  "piece a\npiece a"                    => "2: there's already a piece named a"
  "piece a\npiece# b"                   => "2: expected `piece NAME`"
  "piece a\n0"                          => "2: expected `X Y [landmark NAME | notch NAME]`"
  "piece a\n0 0 0"                      => "2: expected `X Y [landmark NAME | notch NAME]`"
  "piece a\n0 0 dart d"                 => "2: expected `X Y [landmark NAME | notch NAME]`"
  "piece a\n0 1,5"                      => "2: `1,5` isn't a number of millimetres"
  "piece a\n0 100000.001"               => "2: 100000.001 mm is more than 100 m from the origin"
  "piece a\n0 0 notch n\n1 1 notch n"   => "3: a already has a mark named n"
  "piece a\n0 0\n100000 0\n0 -100000\n" => "accepted"
}

expect complaint([0xff]) == "1: this isn't UTF-8 text"

table Fragment    | text: Str {
  whole           | "12"
  fraction        | ".3456"
  minus           | "-"
  exponent        | "e1"
  space           | " "
  tab             | "\t"
  carriage_return | "\r"
  point           | "7 -8.5"
  mark            | " notch n"
}

test "the quick reader takes a line as the general one does" {
  line =
    [each(Fragment.all), each(Fragment.all), each(Fragment.all)].map(part => part.text).join("")
  (before, after) = ("piece a\n1 1\n2 2\n3 3\n", "\n# This keeps the line away from the end.")

  // A comment sends a line to the general reader.
  (quick, general) = (before + line + after, before + line + "#" + after)
  expect complaint(quick) == complaint(general)
  if complaint(quick) == "accepted" {
    expect read_pieces(quick) == read_pieces(general)
    expect read_points(quick) == read_points(general)
    zeros = read_points(quick).map(points => Points { ..points, xs: points.xs.map(_ => i32(0)) })
    expect rewritten(quick, zeros) == stepwise.rewrite(quick, stepwise.read(quick), zeros)
  }
}

expect complaint("piece a\n" + "10.5 20.5\r\n".repeat(50) + "10.5-20.5\n" + "1 1\n".repeat(9))
  == "52: expected `X Y [landmark NAME | notch NAME]`"

test "a file is read and rewritten as the stepwise version does" (seed: u32) {
  var rng = random.new(seed)
  text = samples.any_outlines(edit rng)
  page_bytes = [1, 50, 1000, 5000, 100_000][rng.below(5)]
  expected = stepwise.read(text)
  expect read_points(text, page_bytes) == expected.map(piece => piece.points)
  expect read_pieces(text, page_bytes).all.map(piece => (piece.name, piece.marks))
    == expected.map(piece => (piece.name, piece.marks))

  shapes = expected.map(piece => samples.with_some_moved(edit rng, piece.points))
  expect rewritten(text, shapes, page_bytes) == stepwise.rewrite(text, expected, shapes)
}

test "a mistake's line is counted from the top of the file, wherever the pages end" (seed: u32) {
  var rng = random.new(seed)
  good = samples.any_outlines(edit rng) + "\n"
  (bad, message) = [
    ("1 2 3", "expected `X Y [landmark NAME | notch NAME]`"),
    ("piece p0\n1 2 3", "there's already a piece named p0"),
    ("piece", "expected `piece NAME`"),
    ("pieces 1", "`pieces` isn't a number of millimetres"),
  ][rng.below(4)]
  expect read_pieces("{good}{bad}\npiece\n", 1 + rng.below(6000)) fails Mistake {
    line: good.count("\n") + 1,
    message,
  }
}

test "a number with more digits than a float has is read the same at the end of a page" {
  text = "piece a\n" + "12.345499999999999 0\n".repeat(40)
  expect read_points(text, each(1, 100, 5000))[0].xs == List.filled(40, i32(12_345))
}

test "and the same on a line that has a mark or a comment" {
  line = "12.34549999999999999999 0{each("", " notch n", " # a comment")}"
  expect read_points("piece a\n{line}\n1 1\n2 2\n")[0].xs[0] == 12_345
}
