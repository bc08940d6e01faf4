// The tables that the command prints.
import unicode
import ./chart { Chart, Girth, Position }
import ./client { Client }
import ./units

pub fn sizes(size_chart: Chart, client: Client) -> Text {
  rows = Girth.all.map(girth => {
    sizing = client.sizing(girth)
    row: List<Text> = [
      girth.name,
      "{units.brief(sizing.measured)} mm",
      describe(sizing.position, size_chart.sizes),
    ]
    row
  })

  unicode.format_table(rows, [:left, :right])
}

fn describe(position: Position, names: [Text]) -> Text {
  match position {
    :at(size) => "size {names[size]}"
    :between(lower, past, gap) => {
      percent = (100.0 * F64(past) / F64(gap)).to_fixed(0)
      "{percent}% of the way from size {names[lower]} to {names[lower + 1]}"
    }
  }
}
