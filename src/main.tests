// These tests run the real main on a simulated machine. Those about one subject, such as darts,
import server/scenarios {
  CommandResult, check_all_or_nothing, check_concurrent, main_host, read_file, run_command,
  write_file,
}
import ./scenes {
  Ending, blend, has_changed, record_of, refusal, run_on, run_with_change, write_inputs,
}

// are in that module's tests, and scenes.tests has what they share.

pub const traced = """
  piece front
  0 -200 landmark centre-hip
  250 -200 landmark side-hip
  200 0 notch side-waist
  230 200 landmark underarm
  0 200 landmark centre-bust
  """

pub const grading = """
  sizes 10  12  14
  base  12
  bust  840 880 920
  waist 660 700 740
  hips  900 940 980
  length torso 420 front centre-hip centre-bust

  piece front
    level bust 200
    level waist 0
    level hips -200
    move centre-hip  0,0    0,0 0,0
    move side-hip    -10,0  0,0 10,0
    move underarm    -10,-4 0,0 10,4
    move centre-bust 0,-4   0,0 0,4
    lengthen torso 50 150

  seam side
    sew front side-hip underarm
    onto front centre-bust centre-hip
    allowance 20
  """

const base_client = "bust 880\nwaist 700\nhips 940\ntorso 420"
const bride = "bust 920\nwaist 670\nhips 960"

// A straight side with points that aren't marks, and its rules after the size chart.
const ribbed = """
  piece front
  0 -200 landmark centre-hip
  250 -200 landmark side-hip
  250 -100
  250 0 notch side-waist
  250 50 # rib
  250 200 landmark underarm
  0 200 landmark centre-bust

  """

const ribbed_rules = """
  length torso 420 front centre-hip centre-bust
  piece front
  level hips -200
  level waist 0
  level bust 200
  lengthen torso 0 100
  move centre-hip 0,0 0,0 0,0
  move side-hip -10,0 0,0 10,0
  move underarm -10,0 0,0 10,0
  move centre-bust 0,0 0,0 0,0
  seam side
  sew front side-hip underarm
  onto front centre-bust centre-hip

  """

// Runs a scene on a machine that has those three files, and an earlier output.
pub fn with_tool(scene: fn()) {
  scenarios.run(
    main,
    autostart: false,
    files: [("traced", traced), ("rules", grading), ("client", bride), ("new", "earlier")],
    scene,
  )
}

// ## Runs that write a gown

test "a bride of three sizes" with scenarios {
  with_tool(() => {
    printed = """
      bust   920 mm  size 14
      waist  670 mm  25% of the way from size 10 to 12
      hips   960 mm  50% of the way from size 12 to 14
      torso       -  not given, so left as the sizes make it

      seam      sew     onto  difference  as traced  allowance
      side  419.025  404.000      15.025      8.393         20  ok

      0 of 1 seam flagged.

      """
    expect run_command(blend) == CommandResult { stdout: printed }
    expect read_file("new") == """
      piece front
      0 -200 landmark centre-hip
      255.000 -200.000 landmark side-hip
      192.500 -1.514 notch side-waist
      240.000 204.000 landmark underarm
      0.000 204.000 landmark centre-bust
      {record_of(printed)}
      """
  })
}

test "every point between the marks takes her sizes and her length, and keeps its comment"
    with scenarios {
  with_tool(() => {
    printed = """
      bust   920 mm  size 14
      waist  670 mm  25% of the way from size 10 to 12
      hips   960 mm  50% of the way from size 12 to 14
      torso  430 mm  10 mm added

      seam      sew     onto  difference  as traced  allowance
      side  411.160  410.000       1.160      0.000          3  ok

      0 of 1 seam flagged.

      """
    expect run_on(ribbed, ribbed_rules, "{bride}\ntorso 430") == CommandResult { stdout: printed }
    expect read_file("new") == """
      piece front
      0 -200 landmark centre-hip
      255.000 -200.000 landmark side-hip
      248.750 -100.000
      242.500 0.000 notch side-waist
      245.234 55.000 # rib
      260.000 210.000 landmark underarm
      0.000 210.000 landmark centre-bust
      {record_of(printed)}
      """
  })
}

test "a client of the base size gets the original file" with scenarios {
  with_tool(() => {
    write_file("client", base_client)
    expect run_command(blend).exit_code == 0
    expect read_file("new") == traced
  })
}

test "so she does if it's oddly written, has an earlier record, and a seam is flagged"
    with scenarios {
  with_tool(() => {
    outlines = "# Traced by hand.\n"
      + ribbed.replace("250 -100\n", "  2.5e2\t-100.00049\n\n")
      + record_of("0 of 1 seam flagged.")
    printed = """
      bust   880 mm  size 12
      waist  700 mm  size 12
      hips   940 mm  size 12
      torso  420 mm  nothing added

      seam      sew     onto  difference  as traced  ease  allowance
      side  400.000  400.000       0.000      0.000     5          3  FLAGGED

      1 of 1 seam flagged.

      """
    expect run_on(outlines, ribbed_rules + "ease 5", base_client)
      == CommandResult { exit_code: 1, stdout: printed }
    expect read_file("new") == outlines
  })
}

test "a flagged seam gives exit code 1, and the outlines are still written" with scenarios {
  with_tool(() => {
    write_file("rules", grading.replace("allowance 20", "allowance 15"))
    outcome = run_command(blend)
    expect outcome.exit_code == 1 and outcome.stderr == ""
    expect outcome.stdout.ends_with(
      "15.025      8.393         15  FLAGGED\n\n1 of 1 seam flagged.\n"
    )
    expect read_file("new")?.contains("255.000 -200.000") == true
  })
}

test "an ease of 0 is enough to show the column" with scenarios {
  with_tool(() => {
    write_file("rules", "{grading}\nease 0")
    expect run_command(blend).stdout.contains("as traced  ease  allowance\n")
  })
}

// ## Mistakes and misfits

test "the command line is checked" with scenarios {
  with_tool(() => {
    expect run_command("--help").stdout.starts_with("usage: gown-blend")
    expect run_command("traced rules client").exit_code == 2
  })
}

test "a mistake is reported with its file and line, and nothing is written" with scenarios {
  with_tool(() => {
    expect run_command("lost rules client -o new") == refusal(2, "lost: no such file or folder")
    write_file("client", "bust 880")
    expect run_command(blend) == refusal(2, "client: `waist` is missing")
    write_file("rules", "sizes")
    expect run_command(blend) == refusal(2, "rules:1: expected `sizes NAME...`")
    write_file("traced", "piece front\n0 zero")
    expect run_command(blend) == refusal(2, "traced:2: `zero` isn't a number of millimetres")
    write_file("traced", "")
    expect run_command(blend) == refusal(2, "traced: there are no pieces")
    expect read_file("new") == "earlier"
  })
}

test "of several troubles, the one in the earliest file is reported" with scenarios {
  with_tool(() => {
    write_file("client", base_client.replace("420", "300"))
    command = "traced rules client -o lost/new"
    expect run_command(command).exit_code == 3
    write_file("client", "bust 880")
    expect run_command(command) == refusal(2, "client: `waist` is missing")
    write_file("rules", grading.replace("sew front", "sew back"))
    expect run_command(command) == refusal(2, "rules:19: there's no piece named back")
    write_file("rules", each("sizes", grading, grading.replace("torso 420", "torso")))
    write_file("traced", "{traced}\npiece back\n0 zero")
    expect run_command(each(command, "traced lost client -o new", "traced rules lost -o new"))
      == refusal(2, "traced:8: `zero` isn't a number of millimetres")
  })
}

test "a mistake in the rules is found wherever it is, and nothing is written" with scenarios {
  with_tool(() => {
    write_file("client", base_client)
    (right, wrong, message) = each(
      ("420 front", "420 back", "6: there's no piece named back"),
      ("torso 50 150", "torso 50 250", "6: its marks need its own band between them, and no other"),
      ("level waist 0", "level waist", "10: expected `level bust|waist|hips Y`"),
      ("seam side", "piece front\nseam side", "18: front already has its rules"),
      ("side-hip underarm", "side-hip nape", "19: front has no mark named nape"),
    )
    write_file("rules", grading.replace(right, wrong))
    expect run_command(blend) == refusal(2, "rules:{message}")
    expect read_file("new") == "earlier"
  })
}

test "a client's file is checked" with scenarios {
  with_tool(() => {
    (lines, message) = each(
      ("bust 88", "1: 88 mm is off the chart, which goes from 840 to 920 mm"),
      ("bust 920.001", "1: 920.001 mm is off the chart, which goes from 840 to 920 mm"),
      ("bust 880 mm", "1: expected `bust MILLIMETRES`"),
      ("bust 880\nbust 890", "2: `bust` is given twice"),
      ("hip 940", "1: `hip` isn't one of: bust, waist, hips, torso"),
    )
    write_file("client", lines)
    expect run_command(blend) == refusal(2, "client:{message}")
  })
}

test "a client whom the pattern can't fit is refused, and nothing is written" with scenarios {
  with_tool(() => {
    write_file("client", base_client.replace("420", "300"))
    expect run_command(blend)
      == refusal(3, "front can't be made to fit: 120 mm can't come out of a 100 mm band")
    expect read_file("new") == "earlier"
  })
}

test "a band that's used up, a bad point and a missing folder each have their own exit code"
    with scenarios {
  with_tool(() => {
    expect run_on(ribbed, ribbed_rules, "{bride}\ntorso 320")
      == refusal(3, "front can't be made to fit: 100 mm can't come out of a 100 mm band")
    expect read_file("new") == "earlier"

    command = "traced rules client -o lost/new"
    write_inputs(
      ribbed.replace("50 #", "fifty #"),
      ribbed_rules.replace("sew front", "sew back"),
      "bust 920",
    )
    expect run_command(command) == refusal(2, "traced:6: `fifty` isn't a number of millimetres")
    write_inputs(ribbed, ribbed_rules, bride)
    expect run_command(command) == refusal(4, "lost/new: no such file or folder")
  })
}

// ## The output file

test "an input is never overwritten" with scenarios {
  with_tool(() => {
    input = each("traced", "rules", "client")
    expect run_command("traced rules client -o ./{input}")
      == refusal(2, "{input} is an input, so it can't be the output too")
  })
}

test "output that can't be saved is reported" with scenarios {
  with_tool(() => {
    expect run_command("traced rules client -o lost/new")
      == refusal(4, "lost/new: no such file or folder")
    expect run_command("traced rules client -o new/").exit_code == 4
    expect read_file("new") == "earlier"
  })
}

test "an output that can't even be looked at is lost output, and not a bad input" with scenarios {
  with_tool(() => {
    write_file("locked/new", "earlier")
    main_host().edit_disk(disk => disk.denied = ["locked/new"])
    command = "traced rules client -o {each("locked/new", "n".repeat(256), "rules/new")}"
    expect run_command(command).exit_code == 4
    write_file("client", "bust 880")
    expect run_command(command) == refusal(2, "client: `waist` is missing")
  })
}

test "whatever fails, the output is the old file or the whole new one" with scenarios {
  with_tool(() => check_all_or_nothing(blend))
}

test "two runs at once act as if one ran after the other" with scenarios {
  with_tool(() => check_concurrent(blend, blend))
}

// ## Outlines that change

test "outlines that change during a run are refused, and nothing is written" with scenarios {
  with_tool(() => {
    write_file("client", base_client)
    (good, bad) = (traced.replace("230 200", "231.5 200"), traced + "\n0 zero")
    var outcomes = List<(Ending, Ending)>()
    for operation in 1..1000 {
      after_good = run_with_change(operation, good, traced) else break
      after_bad = run_with_change(operation, bad, traced) else break
      outcomes.push((after_good, after_bad))
    }

    // The change comes before the file is opened, while it's being read, or after that. A mistake
    // isn't reported from a file that changed, since it may be in neither version.
    outcomes.dedup()
    expect outcomes == [
      (
        (0, "", good),
        (2, "gown-blend: traced:7: `zero` isn't a number of millimetres\n", "earlier"),
      ),
      ((2, has_changed, "earlier"), (2, has_changed, "earlier")),
      ((0, "", traced), (0, "", traced)),
    ]
  })
}

test "a mistake that's mended during a run, with no sign on the disk, isn't a panic"
    with scenarios {
  with_tool(() => {
    write_file("client", base_client)
    var outcomes = List<Ending>()
    for operation in 1..1000 {
      outcomes.push(run_with_change(operation, traced, traced.replace("250", "25O")) else break)
    }

    outcomes.dedup()
    expect outcomes == [
      (0, "", traced),
      (2, has_changed, "earlier"),
      (2, "gown-blend: traced:3: `25O` isn't a number of millimetres\n", "earlier"),
    ]
  })
}
