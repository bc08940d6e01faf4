import random
import ./gowns { read_pieces, read_points }
import ./samples

fn recorded(outlines: Str, tables: Str) -> List<u8> {
  var output = Output()
  output.add(outlines)
  add(edit output, tables)
  output.held
}

expect recorded("0 0\n", "bust  920 mm\n\n0 of 1 seam flagged.\n")
  == "0 0\n# Fitted by gown-blend\n# bust  920 mm\n#\n# 0 of 1 seam flagged.\n".bytes

test "a record starts straight after the last line, which gets a line feed if it has none" {
  (ending, ended) = each(
    ("", "\n"),
    ("\n", "\n"),
    ("\r", "\r\n"),
    ("\r\n", "\r\n"),
    ("\n\n", "\n\n"),
    ("\n ", "\n \n"),
    (" # hem", " # hem\n"),
  )
  expect recorded("0 0{ending}", "bust\n") == "0 0{ended}# Fitted by gown-blend\n# bust\n".bytes
}

test "whatever a record says, the outlines read as they did" (seed: u32, words: Text) {
  var rng = random.new(seed)
  outlines = samples.any_outlines(edit rng)
  page_bytes = [1, 50, 5000][rng.below(3)]
  text = recorded(outlines, "{words}\npiece extra\n" + "1 2\n".repeat(40) + "3 4 notch extra\n")
  expect read_pieces(text, page_bytes).all == read_pieces(outlines).all
  expect read_points(text, page_bytes) == read_points(outlines)
}
