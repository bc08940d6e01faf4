import random
import server/scenarios { CommandResult, check_concurrent, read_file, run_command, write_file }
import ./gowns { read_pieces, read_points }
import ./main { with_tool }
import ./samples
import ./scenes { blend, no_seams, record_of, rectangle, refusal, run_on, size_14, widening }

fn recorded(outlines: Str, tables: Str) -> List<u8> {
  var output = Output()
  output.add(outlines)
  add(edit output, tables)
  output.held
}

expect recorded("0 0\n", "bust  920 mm\n\n0 of 1 seam flagged.\n")
  == "0 0\n# Fitted by gown-blend\n# bust  920 mm\n#\n# 0 of 1 seam flagged.\n".bytes

test "a record starts straight after the last line, which gets a line feed if it has none" {
  (ending, ended) = each(
    ("", "\n"),
    ("\n", "\n"),
    ("\r", "\r\n"),
    ("\r\n", "\r\n"),
    ("\n\n", "\n\n"),
    ("\n ", "\n \n"),
    (" # hem", " # hem\n"),
  )
  expect recorded("0 0{ending}", "bust\n") == "0 0{ended}# Fitted by gown-blend\n# bust\n".bytes
}

test "whatever a record says, the outlines read as they did" (seed: u32, words: Text) {
  var rng = random.new(seed)
  outlines = samples.any_outlines(edit rng)
  page_bytes = [1, 50, 5000][rng.below(3)]
  text = recorded(outlines, "{words}\npiece extra\n" + "1 2\n".repeat(40) + "3 4 notch extra\n")
  expect read_pieces(text, page_bytes).all == read_pieces(outlines).all
  expect read_points(text, page_bytes) == read_points(outlines)
}

// ## Through the command

const banded = rectangle("skirt", 200, 100) + rectangle("band", 200, 100)

const banded_rules =
  widening("skirt", 14) + widening("band", 10) + "seam waist\nsew skirt a b\nonto band a b\n"

// A rectangle that's 100 mm high, as it's written once its width has changed.
fn widened(name: Str, width: Int) -> Text {
  "piece {name}\n0 0 landmark a\n{width}.000 0.000 landmark b\n"
    + "{width}.000 100.000 landmark c\n0 100 landmark d\n"
}

test "the outlines end with a record of the table, unless the run is refused" with scenarios {
  with_tool(() => {
    expect run_on(banded, banded_rules, "bust 920\nwaist 741\nhips 980\n")
      == refusal(2, "client:2: 741 mm is off the chart, which goes from 660 to 740 mm")
    expect read_file("new") == "earlier"

    outcome = run_on(banded, banded_rules, "bust 920\nwaist 720\nhips 980\n")
    kept = """
      # Fitted by gown-blend
      # bust   920 mm  not used, as no piece has a level for it
      # waist  720 mm  50% of the way from size 12 to 14
      # hips   980 mm  not used, as no piece has a level for it
      #
      # seam       sew     onto  difference  as traced  allowance
      # waist  207.000  205.000       2.000      0.000          3  ok
      #
      # 0 of 1 seam flagged.

      """
    expect outcome.exit_code == 0 and record_of(outcome.stdout) == kept
    expect read_file("new") == widened("skirt", 207) + widened("band", 205) + kept
  })
}

test "the record shows a flagged seam as the table does, whatever its name" with scenarios {
  with_tool(() => {
    name = each("waist", "piece", "taille-à-l'aiguille", "wa\u{1b}[2Kist")
    outcome = run_on(banded, banded_rules.replace("seam waist", "seam {name}"), size_14)
    kept = record_of(outcome.stdout)
    expect outcome.exit_code == 1
    expect kept.ends_with(
      "214.000  210.000       4.000      0.000          3  FLAGGED\n#\n# 1 of 1 seam flagged.\n"
    )
    expect read_file("new") == widened("skirt", 214) + widened("band", 210) + kept
  })
}

test "the record follows the last line, however the outlines end" with scenarios {
  with_tool(() => {
    (ending, ended) = each(("", "\n"), ("\r\n", "\r\n"), ("\n# Cut two.\n\n", "\n# Cut two.\n\n"))
    expect run_on(rectangle("band", 200, 100).trim_end() + ending, widening("band", 10), size_14)
      == CommandResult { stdout: no_seams }
    expect read_file("new") == widened("band", 210).trim_end() + ended + record_of(no_seams)
  })
}

test "an earlier record stays, and the new one follows it" with scenarios {
  with_tool(() => {
    expect run_on(rectangle("band", 200, 100), widening("band", 10), size_14)
      == CommandResult { stdout: no_seams }
    write_file("client", "bust 920\nwaist 660\nhips 980\n")
    printed = no_seams.replace("740 mm  size 14", "660 mm  size 10")
    expect run_command("new rules client -o newer") == CommandResult { stdout: printed }
    expect read_file("newer") == widened("band", 200) + record_of(no_seams) + record_of(printed)
  })
}

test "only a client of the base size gets no record, though no point moves for others either"
    with scenarios {
  with_tool(() => {
    outlines = banded + each("", record_of(no_seams))
    expect run_on(outlines, banded_rules, "bust 880\nwaist 700\nhips 940").exit_code == 0
    expect read_file("new") == outlines
    outcome = run_on(outlines, banded_rules, "bust 880\nwaist 700\nhips 940.001")
    expect read_file("new") == outlines + record_of(outcome.stdout)
  })
}

test "of two runs at once to one output, the record is that of the gown that's left"
    with scenarios {
  with_tool(() => {
    write_file("other", size_14)
    check_concurrent(blend, "traced rules other -o new")
  })
}
