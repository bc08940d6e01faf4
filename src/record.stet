// The record that ends the new outlines, so that the table stays with the pattern.
import ./files { Output }

const heading = "# Fitted by gown-blend\n"

// Adds the table to the outlines in `output`, as comments that start on a line of their own.
pub fn add(edit output: Output, tables: Str) {
  if output.last_byte != '\n' { output.add("\n") }
  output.add(heading)
  for line in tables.bytes.lines() {
    output.add(if line.is_empty() { "#" } else { "# " })
    output.add(line)
    output.add("\n")
  }
}
