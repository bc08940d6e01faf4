// Makes the text of random input files, from a small pattern's size up to every limit.
import math
import random { Rng }
import ./outlines { Piece, Points }
import ./units { Mm, Stride }

pub table Scale | reach: Mm | most_move: Mm | origin: Mm {
  tiny          | 0.002     | 0.002         | 0  // Points often coincide, and lie exactly on levels.
  gown          | 700       | 30            | 0
  far_off       | 700       | 30            | 99_000
  limits        | 100_000   | 1000          | 0
}

pub fn within(edit rng: Rng, reach: Mm) -> Mm { Mm.units(rng.below(2 * reach.units + 1)) - reach }

pub data Sample { outlines: Text, rules: Text, client: Text }

pub const base_girths = "bust 880\nwaist 700\nhips 940\n"

pub const size_chart = """
  sizes 8 10 12 14
  base 12
  bust 800 840 880 930
  waist 620 660 700 750
  hips 860 900 940 990

  """

// One piece, with enough points to fill several vectors and leave any number over.
pub fn any_piece(edit rng: Rng, scale: Scale) -> Sample {
  var traced = "piece p\n", rules = size_chart + "piece p\n"
  count = 3 + rng.below(120)
  sure_landmark = rng.below(count)
  for at in 0..count {
    x = scale.origin + within(edit rng, scale.reach)
    y = scale.origin + within(edit rng, scale.reach)
    if at == sure_landmark or rng.below(40) == 0 {
      traced += "{x} {y} landmark m{at}\n"
      moves = List.filled_by(4, size => if size == 2 { "0,0" } else { any_move(edit rng, scale) })
      rules += "move m{at} {moves.join(" ")}\n"
    } else {
      traced += if rng.below(10) == 0 { "{x} {y} notch m{at}\n" } else { "{x} {y}\n" }
    }
  }

  rules += any_levels(edit rng, scale)
  Sample { outlines: traced, rules, client: any_girths(edit rng) }
}

// Adds a band to the piece, for a length that's measured on a second piece.
pub fn with_length(edit rng: Rng, scale: Scale, sample: Sample) -> Sample {
  height = scale.reach.div(2, :up)
  fixed = scale.origin + within(edit rng, height)
  moving = if rng.below(2) == 0 { fixed + height } else { fixed - height }
  measured = within(edit rng, min(height - 0.001, 4999)) + 5000
  Sample {
    outlines: sample.outlines + "piece gauge\n0 0 landmark low\n10 0\n0 100000 notch high\n",
    rules: sample.rules.replace("piece p", "length drop 5000 gauge high low\npiece p")
      + "lengthen drop {fixed} {moving}\n"
      + "piece gauge\nlevel bust 0\nmove low 0,0 0,0 0,0 0,0\nlengthen drop 0 100000\n",
    client: sample.client + "drop {measured}\n",
  }
}

pub fn any_girths(edit rng: Rng) -> Text {
  "bust {any_girth(edit rng, 800)}\nwaist {any_girth(edit rng, 620)}\n"
    + "hips {any_girth(edit rng, 860)}\n"
}

// Half of these are the stride of rules that give none.
pub fn any_stride(edit rng: Rng) -> Stride {
  if rng.below(2) == 0 { 1 } else { Mm.units(1000 + rng.below(19_001)) }
}

fn any_move(edit rng: Rng, scale: Scale) -> Text {
  "{within(edit rng, scale.most_move)},{within(edit rng, scale.most_move)}"
}

// One, two or three levels, with y running up or down the body.
fn any_levels(edit rng: Rng, scale: Scale) -> Text {
  up = if rng.below(2) == 0 { 1 } else { -1 }
  chosen = if rng.below(2) == 0 { 7 } else { 1 + rng.below(7) }
  var lines = ""
  for index, girth in ["hips", "waist", "bust"] {
    y = scale.origin + Mm.units((1 + rng.below(scale.reach.units)) * (index - 1) * up)
    if ((chosen >> index) & 1) == 1 { lines += "level {girth} {y}\n" }
  }

  lines
}

fn any_girth(edit rng: Rng, smallest: Mm) -> Mm {
  smallest + Mm.units(if rng.below(3) == 0 { 40_000 * rng.below(3) } else { rng.below(130_001) })
}

// An outlines file whose pieces are each written in some tracing program's style, with the odd line
// in another.
pub fn any_outlines(edit rng: Rng) -> Text {
  var text: Text = pick(edit rng, ["", "\u{feff}", "# a piece of paper\n\n"])
  for piece in 0..1 + rng.below(3) {
    text += pick(edit rng, ["piece p{piece}\n", " \tpiece  p{piece} # next\r\n"])
    (x_sign, y_sign) = (pick(edit rng, ["", "-"]), pick(edit rng, ["", "-"]))
    (usual, oddness) = (any_style(edit rng), 1 + rng.below(300))
    for at in 0..3 + rng.below(if rng.below(2) == 0 { 40 } else { 700 }) {
      style = if rng.below(oddness) == 0 { any_style(edit rng) } else { usual }
      (x, y) = (any_number(edit rng, style, x_sign), any_number(edit rng, style, y_sign))
      mark = if rng.below(oddness) == 0 { " notch m{at}" } else { "" }
      text += "{style.indent}{x}{style.gap}{y}{mark}{style.ending}"
    }
  }

  if rng.below(2) == 0 { text } else { text.trim_end() }
}

// `places` is none if it varies from one number to the next. A steady style keeps its numbers' sign
// and width, as a dense tracing does.
data Style {
  indent: Text,
  gap: Text,
  ending: Text,
  most_digits: Int,
  places: Int?,
  is_steady: Bool,
}

fn any_style(edit rng: Rng) -> Style {
  Style {
    indent: pick(edit rng, ["", "", "", "", "", "  "]),
    gap: pick(edit rng, [" ", " ", " ", " ", "\t", " \r "]),
    ending: pick(edit rng, ["\n", "\n", "\n", "\r\n", "\r\n", " \n", "e-1\n", "#piece\n\n"]),
    most_digits: 1 + rng.below(5),
    places: if rng.below(3) == 0 { none } else { rng.below(7) },
    is_steady: rng.below(2) == 0,
  }
}

fn any_number(edit rng: Rng, style: Style, steady_sign: Text) -> Text {
  (sign, width) = if style.is_steady {
    (steady_sign, style.most_digits)
  } else {
    (pick(edit rng, ["", "-"]), 1 + rng.below(style.most_digits))
  }

  whole = sign + any_digits(edit rng, width)
  places = style.places else rng.below(5)
  if places == 0 { whole } else { "{whole}.{any_digits(edit rng, places)}" }
}

fn any_digits(edit rng: Rng, count: Int) -> Text { rng.below(Int(10).pow(count)).zero_pad(count) }

fn pick(edit rng: Rng, choices: [Str]) -> Text { choices[rng.below(choices.size)] }

// Moves none of the points, a few, about half, nearly all or all.
pub fn with_some_moved(edit rng: Rng, traced: Points) -> Points {
  percent = [0, 1, 50, 99, 100][rng.below(5)]
  var shape = copy traced
  for at in 0..traced.count() {
    if rng.below(100) >= percent { continue }
    if rng.below(2) == 0 { shape.xs[at] += i32(1 + rng.below(2000)) } else { shape.ys[at] -= 1 }
  }

  shape
}

// A wandering line near the origin or far from it, with steps from 0.01 mm to 3 mm.
pub fn any_path(edit rng: Rng, count: Size) -> Points {
  step = [10, 50, 400, 3000][rng.below(4)]
  var path = Points {}, x = [0, 98_000_000][rng.below(2)], y = -x
  for _ in 0..count {
    x += rng.below(step + 1)
    y += rng.below(2 * step + 1) - step
    path.xs.push(i32(x))
    path.ys.push(i32(y))
  }

  path
}

// Adds a straight line from the last point to (x, y), in uneven steps of at most `longest_step`.
// These are in micrometres.
pub fn trace_to(edit rng: Rng, edit path: Points, x: Int, y: Int, longest_step: Int) {
  (from_x, from_y) = (Int(path.xs[path.count() - 1]), Int(path.ys[path.count() - 1]))
  length = max(((x - from_x).pow(2) + (y - from_y).pow(2)).isqrt(), 1)
  var gone = 0
  while gone < length {
    gone = min(gone + 1 + rng.below(longest_step), length)
    path.xs.push(i32(from_x + (x - from_x) * gone / length))
    path.ys.push(i32(from_y + (y - from_y) * gone / length))
  }
}

// The same loop, listed from the item at `first`.
pub fn begun_at<T: Copy>(items: [T], first: Size) -> List<T> { items[first..] + items[..first] }

pub fn points_begun_at(points: Points, first: Size) -> Points {
  Points { xs: begun_at(points.xs, first), ys: begun_at(points.ys, first) }
}

// The text of an outline that has these lines, and begins at any one of them.
pub fn begun_anywhere(edit rng: Rng, lines: [Text]) -> Text {
  begun_at(lines, rng.below(lines.size)).join("\n")
}

// The line of a point, in micrometres, once it's put on the nearest crossing of a grid.
fn on_grid(x: Int, y: Int, grid: Mm) -> Text {
  [x, y].map(value => "{grid * (value + grid.units / 2).floor_div(grid.units)}").join(" ")
}

// Traces a piece again, as a digitizer or a scanner does: on a grid, with a point for each square.
pub fn roughly(piece: Piece, points: Points, grid: Mm) -> Text {
  var text = "piece {piece.name}\n"
  for at in 0..points.count() {
    (x, y, next) = (Int(points.xs[at]), Int(points.ys[at]), (at + 1) % points.count())
    text += on_grid(x, y, grid)
    for mark in piece.marks {
      if mark.at == at { text += " {mark.kind.name} {mark.name}" }
    }

    text += "\n"
    (dx, dy) = (points.xs[next] - x, points.ys[next] - y)
    steps = (dx * dx + dy * dy).isqrt().ceil_div(grid.units)
    for step in 1..steps {
      text += "{on_grid(x + dx * step / steps, y + dy * step / steps, grid)}\n"
    }
  }

  text
}

// A few oval panels that any client fits. The length that they share is measured on any of them.
pub fn dense_panels(edit rng: Rng) -> Sample {
  count = 1 + rng.below(4)
  var traced = "", rules = "{size_chart}allowance 3\nlength drop 600 p{rng.below(count)} hem top\n"
  for piece in 0..count {
    (points, places) = (4 * (3 + rng.below(150)), 2 + rng.below(3))
    (newline, hem) = (pick(edit rng, ["\n", "\r\n"]), rng.below(points / 2))
    traced += "piece p{piece}\n"
    for at in 0..points {
      angle = math.tau * F64(at - hem) / F64(points)
      mark = if at == hem {
        " landmark hem"
      } else if at == hem + points / 2 {
        " landmark top"
      } else {
        ""
      }

      traced += "{(200.0 * angle.sin()).to_fixed(places)} {(-300.0 * angle.cos()).to_fixed(places)}{mark}{newline}"
    }

    moves = List.filled_by(6, _ => if piece == 2 { "0,0" } else { any_move(edit rng, :gown) })
    rules += "piece p{piece}\nlevel hips -200\nlevel waist 0\nlevel bust 200\nlengthen drop 100 -200\n"
      + "move hem {moves[0]} {moves[1]} 0,0 {moves[2]}\nmove top {moves[3]} {moves[4]} 0,0 {moves[5]}\n"
      + "seam s{piece}\nsew p{piece} hem top\nonto p{piece} top hem\n"
  }

  Sample {
    outlines: traced,
    rules,
    client: "{any_girths(edit rng)}drop {within(edit rng, 80) + 600}\n",
  }
}
