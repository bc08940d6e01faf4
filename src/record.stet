// The record that ends the new outlines, so that the table stays with the pattern.
import ./files { Output }

const heading = "# Fitted by gown-blend\n"

// Adds the table to the outlines in `output`, as comments that start on a line of their own.
pub fn add(edit output: Output, tables: Str) {
  claim output.added == appended(old output.added, tables)
  claim has_only_comments_after(output.added, old output.added)

  if output.last_byte != '\n' { output.add("\n") }
  output.add(heading)
  for line in tables.bytes.lines() {
    output.add(if line.is_empty() { "#" } else { "# " })
    output.add(line)
    output.add("\n")
  }
}

// The outlines with one record of these tables.
pub spec fn appended(outlines: [u8], tables: [u8]) -> [u8] {
  ended = if outlines.last() == '\n' { outlines } else { outlines + ['\n'] }
  ended + "# Fitted by gown-blend\n".bytes + tables.line_list().flat_map(line => as_comment(line))
}

spec fn as_comment(line: [u8]) -> [u8] {
  if line.size == 0 { "#\n".bytes } else { "# ".bytes + line + ['\n'] }
}

// Whether `text` is the outlines, with nothing joined to their last line, and then whole comments.
pub spec fn has_only_comments_after(text: [u8], outlines: [u8]) -> Bool {
  text.starts_with(outlines)
    and (outlines.last() == '\n' or text.get(outlines.size) == '\n')
    and text.last() == '\n'
    and every at in outlines.size..text.size {
      if text.get(at - 1) == '\n' { text[at] == '#' }
    }
}
