// The tables that the command prints.
import unicode
import ./chart { Girth, Position }
import ./client { Client }
import ./nudges { Nudge }
import ./rules { Rules }
import ./seams { Comparison }
import ./units { Mm }

// How each of the client's measurements was met. `used` has the girths that some piece has a level
// for, and `extras` has what was added to each length.
pub fn measurements(rules: Rules, client: Client, used: Set<Girth>, extras: [Mm]) -> Text {
  var rows = List<List<Text>>()
  for girth in Girth.all {
    sizing = client.sizing(girth)
    size = if used.has(girth) {
      describe(sizing.position, rules.chart.sizes)
    } else {
      "not used, as no piece has a level for it"
    }

    rows.push([girth.name, "{units.brief(sizing.measured)} mm", size])
  }

  for index, name in rules.length_names {
    rows.push(
      if client.lengths[index] is some(measured) {
        [name, "{units.brief(measured)} mm", describe_extra(extras[index])]
      } else {
        [name, "-", "not given, so left as the sizes make it"]
      }
    )
  }

  unicode.format_table(rows, [:left, :right])
}

fn describe_extra(extra: Mm) -> Text {
  if extra == 0 { return "nothing added" }
  "{units.brief(extra.abs())} mm {if extra > 0 { "added" } else { "taken out" }}"
}

test describe_extra {
  0    => "nothing added"
  12.5 => "12.5 mm added"
  -3   => "3 mm taken out"
}

fn describe(position: Position, names: [Text]) -> Text {
  match position {
    :at(size) => "size {names[size]}"
    :between(lower, past, gap) => {
      percent = (100.0 * F64(past) / F64(gap)).to_fixed(0)
      "{percent}% of the way from size {names[lower]} to {names[lower + 1]}"
    }
  }
}

// This column is only shown if some seam has an `ease` line.
const ease_column = 5

// A row for each seam, then how many are flagged, and then each mark that was trued.
pub fn seam_table(comparisons: [Comparison], trued: [Nudge]) -> Text {
  if comparisons.is_empty() { return "The rules list no seams, so none were compared.\n" }
  var rows: List<List<Text>> = [
    ["seam", "sew", "onto", "difference", "as traced", "ease", "allowance"],
  ]
  for seam in comparisons {
    rows.push([
      seam.name,
      "{seam.sewn}",
      "{seam.onto}",
      "{seam.sewn - seam.onto}",
      "{seam.traced_difference}",
      units.brief(seam.ease else 0),
      units.brief(seam.allowance),
      verdict(seam, trued),
    ])
  }

  var alignments: List<unicode.Align> = [:left, :right, :right, :right, :right, :right, :right]
  if comparisons.all(seam => seam.ease is none) {
    for edit row in rows { row.remove(ease_column) }
    alignments.remove(ease_column)
  }

  flagged = comparisons.count(seam => seam.is_flagged)
  unicode.format_table(rows, alignments)
    + "\n{flagged} of {comparisons.size.with_noun("seam", "seams")} flagged.\n"
    + unicode.format_table(trued.map(nudge => [describe_nudge(nudge)].list()), [])
}

fn verdict(seam: Comparison, trued: [Nudge]) -> Text {
  if seam.is_flagged { return "FLAGGED" }
  if trued.any(nudge => nudge.seam == seam.name) { "trued" } else { "ok" }
}

fn describe_nudge(nudge: Nudge) -> Text {
  move = "{units.brief(nudge.move.x)},{units.brief(nudge.move.y)}"
  "{nudge.seam}: {nudge.piece} {nudge.mark} moved {move}"
}

expect seam_table([], []) == "The rules list no seams, so none were compared.\n"
