// These tests read the tables as the command prints them.
import server/scenarios { CommandResult, read_file }
import ./main { with_tool }
import ./scenes { only_waist, record_of, rectangle, refusal, run_on, size_14, widening }

test "a girth that no piece has a level for is shown as not used" with scenarios {
  with_tool(() => {
    (outlines, lines) = (rectangle("band", 200, 100), widening("band", 10))
    printed = """
      bust   900 mm  not used, as no piece has a level for it
      waist  740 mm  size 14
      hips   940 mm  not used, as no piece has a level for it

      The rules list no seams, so none were compared.

      """
    expect run_on(outlines, lines, "bust 900\nwaist 740\nhips 940")
      == CommandResult { stdout: printed }

    // She still has to give it, within the chart.
    expect run_on(outlines, lines, "waist 740\nhips 940") == refusal(2, "client: `bust` is missing")
    expect run_on(outlines, lines, "bust 921\nwaist 740\nhips 940")
      == refusal(2, "client:1: 921 mm is off the chart, which goes from 840 to 920 mm")
  })
}

// Whether a piece has a level for the bust, the waist and the hips.
type Levels = [Bool; 3] where it.has(true)

test "the table gives a girth's size just if that girth shapes the gown" (levels: [Levels; 3])
    with scenarios {
  set_time_limit(120s)
  with_tool(() => {
    girths = ["bust", "waist", "hips"]
    var outlines = "", lines = ""
    for piece, has_levels in levels {
      outlines += "piece p{piece}\n0 0 landmark waist\n50 20\n0 40\n"
      lines += "piece p{piece}\n# level bust 0\nmove waist 0,0 0,0 5,0\n"
      for at, girth in girths {
        if has_levels[at] { lines += "level {girth} {20 * at}\n" }
      }
    }

    for at, girth in girths {
      var sizes = [880, 700, 940]
      sizes[at] += 40
      outcome = run_on(outlines, lines, "bust {sizes[0]}\nwaist {sizes[1]}\nhips {sizes[2]}")
      is_used = read_file("new") != outlines + record_of(outcome.stdout)
      shown = if is_used { "size 14" } else { "not used, as no piece has a level for it" }
      expect outcome.exit_code == 0
      expect outcome.stdout.lines()[at] == "{girth.pad_end(5)}  {sizes[at]} mm  {shown}"
    }
  })
}

test "each seam is held to its own ease, which the table shows" with scenarios {
  with_tool(() => {
    outcome = run_on(
      rectangle("ruffle", 220, 100) + rectangle("band", 200, 100),
      widening("ruffle", 13)
        + widening("band", 10)
        + "seam gathered\nsew ruffle a b\nonto band a b\nease 20\n"
        + "seam flat\nsew ruffle b c\nonto band b c\nease 20\n"
        + "seam stay\nsew band c d\nonto ruffle c d\nease -22.5\n"
        + "seam end\nsew ruffle d a\nonto band d a\n",
      size_14,
    )

    printed = """
      {only_waist}
      seam          sew     onto  difference  as traced   ease  allowance
      gathered  233.000  210.000      23.000     20.000     20          3  ok
      flat      100.000  100.000       0.000      0.000     20          3  FLAGGED
      stay      210.000  233.000     -23.000    -20.000  -22.5          3  ok
      end       100.000  100.000       0.000      0.000      0          3  ok

      1 of 4 seams flagged.

      """
    expect outcome == CommandResult { exit_code: 1, stdout: printed }
  })
}
