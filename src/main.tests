// These tests run the real main on a simulated machine.
import server/scenarios {
  CommandResult, check_all_or_nothing, check_concurrent, main_host, read_file, run_command,
  write_file,
}
import ./scenes {
  Ending, blend, has_changed, no_seams, only_waist, record_of, rectangle, refusal, run_on,
  run_with_change, size_14, three_levels, widening, write_inputs,
}

const traced = """
  piece front
  0 -200 landmark centre-hip
  250 -200 landmark side-hip
  200 0 notch side-waist
  230 200 landmark underarm
  0 200 landmark centre-bust
  """

const grading = """
  sizes 10  12  14
  base  12
  bust  840 880 920
  waist 660 700 740
  hips  900 940 980
  length torso 420 front centre-hip centre-bust

  piece front
    level bust 200
    level waist 0
    level hips -200
    move centre-hip  0,0    0,0 0,0
    move side-hip    -10,0  0,0 10,0
    move underarm    -10,-4 0,0 10,4
    move centre-bust 0,-4   0,0 0,4
    lengthen torso 50 150

  seam side
    sew front side-hip underarm
    onto front centre-bust centre-hip
    allowance 20
  """

const base_client = "bust 880\nwaist 700\nhips 940\ntorso 420"
const bride = "bust 920\nwaist 670\nhips 960"

// Runs a scene on a machine that has those three files, and an earlier output.
pub fn with_tool(scene: fn()) {
  scenarios.run(
    main,
    autostart: false,
    files: [("traced", traced), ("rules", grading), ("client", bride), ("new", "earlier")],
    scene,
  )
}

test "a bride of three sizes" with scenarios {
  with_tool(() => {
    printed = """
      bust   920 mm  size 14
      waist  670 mm  25% of the way from size 10 to 12
      hips   960 mm  50% of the way from size 12 to 14
      torso       -  not given, so left as the sizes make it

      seam      sew     onto  difference  as traced  allowance
      side  419.025  404.000      15.025      8.393         20  ok

      0 of 1 seam flagged.

      """
    expect run_command(blend) == CommandResult { stdout: printed }
    expect read_file("new") == """
      piece front
      0 -200 landmark centre-hip
      255.000 -200.000 landmark side-hip
      192.500 -1.514 notch side-waist
      240.000 204.000 landmark underarm
      0.000 204.000 landmark centre-bust
      {record_of(printed)}
      """
  })
}

test "a client of the base size gets the original file" with scenarios {
  with_tool(() => {
    write_file("client", base_client)
    expect run_command(blend).exit_code == 0
    expect read_file("new") == traced
  })
}

test "a mistake is reported with its file and line, and nothing is written" with scenarios {
  with_tool(() => {
    expect run_command("lost rules client -o new") == refusal(2, "lost: no such file or folder")
    write_file("client", "bust 880")
    expect run_command(blend) == refusal(2, "client: `waist` is missing")
    write_file("rules", "sizes")
    expect run_command(blend) == refusal(2, "rules:1: expected `sizes NAME...`")
    write_file("traced", "piece front\n0 zero")
    expect run_command(blend) == refusal(2, "traced:2: `zero` isn't a number of millimetres")
    write_file("traced", "")
    expect run_command(blend) == refusal(2, "traced: there are no pieces")
    expect read_file("new") == "earlier"
  })
}

test "of several troubles, the one in the earliest file is reported" with scenarios {
  with_tool(() => {
    write_file("client", base_client.replace("420", "300"))
    command = "traced rules client -o lost/new"
    expect run_command(command).exit_code == 3
    write_file("client", "bust 880")
    expect run_command(command) == refusal(2, "client: `waist` is missing")
    write_file("rules", grading.replace("sew front", "sew back"))
    expect run_command(command) == refusal(2, "rules:19: there's no piece named back")
    write_file("rules", each("sizes", grading, grading.replace("torso 420", "torso")))
    write_file("traced", "{traced}\npiece back\n0 zero")
    expect run_command(each(command, "traced lost client -o new", "traced rules lost -o new"))
      == refusal(2, "traced:8: `zero` isn't a number of millimetres")
  })
}

test "a mistake in the rules is found wherever it is, and nothing is written" with scenarios {
  with_tool(() => {
    write_file("client", base_client)
    (right, wrong, message) = each(
      ("420 front", "420 back", "6: there's no piece named back"),
      ("torso 50 150", "torso 50 250", "6: its marks need its own band between them, and no other"),
      ("level waist 0", "level waist", "10: expected `level bust|waist|hips Y`"),
      ("seam side", "piece front\nseam side", "18: front already has its rules"),
      ("side-hip underarm", "side-hip nape", "19: front has no mark named nape"),
    )
    write_file("rules", grading.replace(right, wrong))
    expect run_command(blend) == refusal(2, "rules:{message}")
    expect read_file("new") == "earlier"
  })
}

test "an input is never overwritten" with scenarios {
  with_tool(() => {
    input = each("traced", "rules", "client")
    expect run_command("traced rules client -o ./{input}")
      == refusal(2, "{input} is an input, so it can't be the output too")
  })
}

test "output that can't be saved is reported" with scenarios {
  with_tool(() => {
    expect run_command("traced rules client -o lost/new")
      == refusal(4, "lost/new: no such file or folder")
    expect run_command("traced rules client -o new/").exit_code == 4
    expect read_file("new") == "earlier"
  })
}

test "an output that can't even be looked at is lost output, and not a bad input" with scenarios {
  with_tool(() => {
    write_file("locked/new", "earlier")
    main_host().edit_disk(disk => disk.denied = ["locked/new"])
    command = "traced rules client -o {each("locked/new", "n".repeat(256), "rules/new")}"
    expect run_command(command).exit_code == 4
    write_file("client", "bust 880")
    expect run_command(command) == refusal(2, "client: `waist` is missing")
  })
}

test "whatever fails, the output is the old file or the whole new one" with scenarios {
  with_tool(() => check_all_or_nothing(blend))
}

test "two runs at once act as if one ran after the other" with scenarios {
  with_tool(() => check_concurrent(blend, blend))
}

test "outlines that change during a run are refused, and nothing is written" with scenarios {
  with_tool(() => {
    write_file("client", base_client)
    (good, bad) = (traced.replace("230 200", "231.5 200"), traced + "\n0 zero")
    var outcomes = List<(Ending, Ending)>()
    for operation in 1..1000 {
      after_good = run_with_change(operation, good, traced) else break
      after_bad = run_with_change(operation, bad, traced) else break
      outcomes.push((after_good, after_bad))
    }

    // The change comes before the file is opened, while it's being read, or after that. A mistake
    // isn't reported from a file that changed, since it may be in neither version.
    outcomes.dedup()
    expect outcomes == [
      (
        (0, "", good),
        (2, "gown-blend: traced:7: `zero` isn't a number of millimetres\n", "earlier"),
      ),
      ((2, has_changed, "earlier"), (2, has_changed, "earlier")),
      ((0, "", traced), (0, "", traced)),
    ]
  })
}

test "a mistake that's mended during a run, with no sign on the disk, isn't a panic"
    with scenarios {
  with_tool(() => {
    write_file("client", base_client)
    var outcomes = List<Ending>()
    for operation in 1..1000 {
      outcomes.push(run_with_change(operation, traced, traced.replace("250", "25O")) else break)
    }

    outcomes.dedup()
    expect outcomes == [
      (0, "", traced),
      (2, has_changed, "earlier"),
      (2, "gown-blend: traced:3: `25O` isn't a number of millimetres\n", "earlier"),
    ]
  })
}

test "a client's file is checked" with scenarios {
  with_tool(() => {
    (lines, message) = each(
      ("bust 88", "1: 88 mm is off the chart, which goes from 840 to 920 mm"),
      ("bust 920.001", "1: 920.001 mm is off the chart, which goes from 840 to 920 mm"),
      ("bust 880 mm", "1: expected `bust MILLIMETRES`"),
      ("bust 880\nbust 890", "2: `bust` is given twice"),
      ("hip 940", "1: `hip` isn't one of: bust, waist, hips, torso"),
    )
    write_file("client", lines)
    expect run_command(blend) == refusal(2, "client:{message}")
  })
}

test "a client whom the pattern can't fit is refused, and nothing is written" with scenarios {
  with_tool(() => {
    write_file("client", base_client.replace("420", "300"))
    expect run_command(blend)
      == refusal(3, "front can't be made to fit: 120 mm can't come out of a 100 mm band")
    expect read_file("new") == "earlier"
  })
}

test "nothing is written if any one piece's marks would cross" with scenarios {
  with_tool(() => {
    gusset = "piece gusset\n0 0 landmark a\n10 0 landmark b\n0 10\n"
    write_file("traced", each(gusset + traced, "{traced}\n{gusset}"))
    write_file(
      "rules",
      grading + "\npiece gusset\nlevel bust 0\nmove a 0,0 0,0 20,0\nmove b 0,0 0,0 0,0",
    )
    expect run_command(blend)
      == refusal(3, "gusset can't be made to fit: a and b would meet or pass each other")
    expect read_file("new") == "earlier"
  })
}

test "a flagged seam gives exit code 1, and the outlines are still written" with scenarios {
  with_tool(() => {
    write_file("rules", grading.replace("allowance 20", "allowance 15"))
    outcome = run_command(blend)
    expect outcome.exit_code == 1 and outcome.stderr == ""
    expect outcome.stdout.ends_with(
      "15.025      8.393         15  FLAGGED\n\n1 of 1 seam flagged.\n"
    )
    expect read_file("new")?.contains("255.000 -200.000") == true
  })
}

test "with a stride, a staircase is measured as the slope that it stands for" with scenarios {
  with_tool(() => {
    var bias = "piece bias\n0 0 landmark low\n10 10\n"
    for step in 11..=40 { bias += "{step} {step - 1}\n{step} {step}\n" }
    outcome = run_on(
      "{bias}50 50 landmark high\n0 50\n"
        + "piece strip\n0 0 landmark a\n0 69 landmark b\n0 86 landmark c\n20 40\n",
      "stride 7\npiece bias\n{three_levels}move low -5,0 0,0 5,0\nmove high -5,0 0,0 5,0\n"
        + "piece strip\n{three_levels}move a 0,0 0,0 0,0\nmove b 0,-2 0,0 0,2\nmove c 0,-2 0,0 0,2\n"
        + "seam good\nsew bias low high\nonto strip a b\n"
        + "seam bad\nsew bias low high\nonto strip a c\n",
      size_14,
    )

    printed = """
      bust   920 mm  size 14
      waist  740 mm  size 14
      hips   980 mm  size 14

      seam     sew    onto  difference  as traced  allowance
      good  70.711  71.000      -0.289      1.711          3  ok
      bad   70.711  88.000     -17.289    -15.289          3  FLAGGED

      1 of 2 seams flagged.

      """
    expect outcome == CommandResult { exit_code: 1, stdout: printed }
  })
}

// Sews a square neckline of 160 mm, which is traced every 5 mm, onto a binding that's too short.
fn run_neckline(stride: Str) -> CommandResult {
  var yoke = "piece yoke\n0 45 landmark left\n"
  for step in reverse 0..9 { yoke += "0 {5 * step}\n" }
  for step in 1..=14 { yoke += "{5 * step} 0\n" }
  for step in 1..9 { yoke += "70 {5 * step}\n" }
  run_on(
    "{yoke}70 45 landmark right\n120 45\n120 -60\n-50 -60\n-50 45\n"
      + "piece binding\n0 0 landmark a\n156.5 0 landmark b\n156.5 20\n0 20\n",
    "stride {stride}\npiece yoke\n{three_levels}move left 0,0 0,0 0,0\nmove right 0,0 0,0 0,0\n"
      + "piece binding\n{three_levels}move a 0,0 0,0 0,0\nmove b 0,0 0,0 0,0\n"
      + "seam neck\nsew yoke left right\nonto binding a b\n",
    "bust 880\nwaist 700\nhips 940\n",
  )
}

test "the longest stride still goes around corners" with scenarios {
  with_tool(() => {
    printed = """
      bust   880 mm  size 12
      waist  700 mm  size 12
      hips   940 mm  size 12

      seam      sew     onto  difference  as traced  allowance
      neck  160.000  156.500       3.500      3.500          3  FLAGGED

      1 of 1 seam flagged.

      """
    expect run_neckline("20") == CommandResult { exit_code: 1, stdout: printed }
  })
}

test "a placket's step counts in full, though it's only a little longer than the stride"
    with scenarios {
  with_tool(() => {
    var back = "piece back\n0 0 landmark a\n"
    for x in 1..=109 { back += "{x} 0\n" }
    for y in 1..=12 { back += "109 {y}\n" }
    for x in 110..209 { back += "{x} 12\n" }
    outcome = run_on(
      "{back}209 12 landmark b\n209 300\n0 300\n" + rectangle("band", 215, 50),
      "stride 10\npiece back\nlevel waist 0\nmove a 0,0 0,0 0,0\nmove b 0,0 0,0 0,0\n"
        + widening("band", 0)
        + "seam placket\nsew back a b\nonto band a b\n",
      "bust 880\nwaist 740\nhips 940\n",
    )

    printed = """
      bust   880 mm  not used, as no piece has a level for it
      waist  740 mm  size 14
      hips   940 mm  not used, as no piece has a level for it

      seam         sew     onto  difference  as traced  allowance
      placket  221.000  215.000       6.000      6.000          3  FLAGGED

      1 of 1 seam flagged.

      """
    expect outcome == CommandResult { exit_code: 1, stdout: printed }
  })
}

test "a stride that's out of range is refused, and nothing is written" with scenarios {
  with_tool(() => {
    expect run_neckline("0.999") == refusal(2, "rules:7: `stride` has to be from 1 to 20 mm")
    expect read_file("new") == "earlier"
  })
}

const darted = """
  piece front
  0 0 landmark centre
  80 0 notch dart-inner
  80 120 landmark dart-tip
  80 0 notch dart-outer
  200 0 landmark side
  200 300 landmark top
  0 300 landmark neck
  """

const dart_rules = """
  piece front
  level waist 0
  move centre 0,0 0,0 0,0
  move dart-inner 5,0 0,0 -5,0
  move dart-tip 0,0 0,0 0,0
  move dart-outer -5,0 0,0 5,0
  move side -20,0 0,0 20,0
  move top -20,0 0,0 20,0
  move neck 0,0 0,0 0,0
  """

test "a dart that was traced closed may open, but may not turn inside out" with scenarios {
  with_tool(() => {
    expect run_on(darted, dart_rules, "bust 880\nwaist 660\nhips 940") == refusal(
      3,
      "front can't be made to fit: dart-inner and dart-outer would meet or pass each other",
    )
    expect read_file("new") == "earlier"
    expect run_on(darted, dart_rules, "bust 900\nwaist 740\nhips 940").exit_code == 0
    expect read_file("new")?.contains(
      "75.000 0.000 notch dart-inner\n80 120 landmark dart-tip\n85.000 0.000 notch dart-outer"
    ) == true
  })
}

const hair_apart = """
  piece front
  0 0 landmark centre
  80 0 notch inner
  80 150 landmark tip
  80 0.1 notch outer
  200 0 landmark side
  200 300
  0 300

  """

// A French dart in whole millimetres. `next` is the point that the edge goes on to from it.
fn slanting(next: Str) -> Text {
  "piece front\n0 0 landmark centre\n79 0\n80 0 notch inner\n200 90 landmark tip\n"
    + "80 0 notch outer\n{next}\n81 1\n300 1 landmark side\n300 300\n0 300\n"
}

// The rules of either of those, in which only the dart's ends move in size 14.
fn moving_ends(inner: Str, outer: Str) -> Text {
  "piece front\nlevel waist 0\nmove inner 0,0 0,0 {inner}\nmove outer 0,0 0,0 {outer}\n"
    + ["centre", "tip", "side"].map(mark => "move {mark} 0,0 0,0 0,0\n").join("")
}

test "a closed dart may not turn inside out, if its ends are a hair apart or it slants"
    with scenarios {
  with_tool(() => {
    (outlines, lines) = each(
      (hair_apart, moving_ends("5,0", "-5,0")),
      (slanting("80 1"), "stride 10\n" + moving_ends("3,-4", "-3,4")),
      (slanting("81 0"), "stride 10\n" + moving_ends("0,-5", "0,5")),
    )
    expect run_on(outlines, lines, size_14)
      == refusal(3, "front can't be made to fit: inner and outer would meet or pass each other")
    expect read_file("new") == "earlier"
  })
}

test "a closed dart may open, if its ends are a hair apart or it slants" with scenarios {
  with_tool(() => {
    expect run_on(hair_apart, moving_ends("-5,0", "5,-0.5"), size_14)
      == CommandResult { stdout: no_seams }
    opened = hair_apart.replace("80 0 ", "75.000 0.000 ").replace("80 0.1", "85.000 -0.400")
    expect read_file("new") == opened + record_of(no_seams)
    expect run_on(slanting("80 1"), "stride 10\n" + moving_ends("-3,4", "3,-4"), size_14)
      == CommandResult { stdout: no_seams }
  })
}

test "a seam stays flagged if truing it would turn a closed dart inside out" with scenarios {
  with_tool(() => {
    outlines = hair_apart + rectangle("band", 210, 50)
    lines = moving_ends("0,0", "0,0")
      + widening("band", 0)
      + "seam waist\nsew front centre inner\nsew front outer side\nonto band a b\n"
      + "true front inner 10,0\ntrue front outer -10,0\n"
    printed = """
      {only_waist}
      seam       sew     onto  difference  as traced  allowance
      waist  200.000  210.000     -10.000    -10.000          3  FLAGGED

      1 of 1 seam flagged.

      """
    expect run_on(outlines, lines, size_14) == CommandResult { exit_code: 1, stdout: printed }
    expect read_file("new") == outlines + record_of(printed)
  })
}

test "a girth that no piece has a level for is shown as not used" with scenarios {
  with_tool(() => {
    printed = """
      bust   900 mm  not used, as no piece has a level for it
      waist  740 mm  size 14
      hips   940 mm  not used, as no piece has a level for it

      The rules list no seams, so none were compared.

      """
    expect run_on(darted, dart_rules, "bust 900\nwaist 740\nhips 940")
      == CommandResult { stdout: printed }

    // She still has to give it, within the chart.
    expect run_on(darted, dart_rules, "waist 740\nhips 940")
      == refusal(2, "client: `bust` is missing")
    expect run_on(darted, dart_rules, "bust 921\nwaist 740\nhips 940")
      == refusal(2, "client:1: 921 mm is off the chart, which goes from 840 to 920 mm")
  })
}

// Whether a piece has a level for the bust, the waist and the hips.
type Levels = [Bool; 3] where it.has(true)

test "the table gives a girth's size just if that girth shapes the gown" (levels: [Levels; 3])
    with scenarios {
  set_time_limit(120s)
  with_tool(() => {
    girths = ["bust", "waist", "hips"]
    var outlines = "", lines = ""
    for piece, has_levels in levels {
      outlines += "piece p{piece}\n0 0 landmark waist\n50 20\n0 40\n"
      lines += "piece p{piece}\n# level bust 0\nmove waist 0,0 0,0 5,0\n"
      for at, girth in girths {
        if has_levels[at] { lines += "level {girth} {20 * at}\n" }
      }
    }

    for at, girth in girths {
      var sizes = [880, 700, 940]
      sizes[at] += 40
      outcome = run_on(outlines, lines, "bust {sizes[0]}\nwaist {sizes[1]}\nhips {sizes[2]}")
      is_used = read_file("new") != outlines + record_of(outcome.stdout)
      shown = if is_used { "size 14" } else { "not used, as no piece has a level for it" }
      expect outcome.exit_code == 0
      expect outcome.stdout.lines()[at] == "{girth.pad_end(5)}  {sizes[at]} mm  {shown}"
    }
  })
}

test "a fold is refused late in an outline, and at the step that closes it" with scenarios {
  with_tool(() => {
    var hem = "0 0 landmark hem\n"
    for step in 1..=50 { hem += "{4 * step} 0\n" }
    (outline, place) = each(
      ("{hem}200 90\n200 100\n200 200 landmark top\n0 200\n", "200 90"),
      ("0 90\n{hem}200 200 landmark top\n0 200\n0 100\n", "0 100"),
    )
    expect run_on(
      "piece panel\n{outline}",
      "piece panel\nlevel hips 0\nlevel waist 90\nlevel bust 100\n"
        + "move hem 0,20 0,0 0,-20\nmove top 0,20 0,0 0,-20\n",
      "bust 920\nwaist 700\nhips 940",
    ) == refusal(3, "panel can't be made to fit: its outline would fold back at {place}")
  })
}

test "marks on one spot can't change places, though many marks come before them" with scenarios {
  with_tool(() => {
    var panel = "piece panel\n0 0 landmark corner\n"
    for notch in 1..=9 { panel += "{10 * notch} 0 notch n{notch}\n" }
    expect run_on(
      "{panel}150 0 notch a\n150 0 notch b\n200 0 landmark side\n200 100\n0 100\n",
      "piece panel\n{three_levels}move corner 0,0 0,0 0,0\nmove side 0,0 0,0 0,0\n"
        + "move a 0,0 0,0 5,0\nmove b 0,0 0,0 -5,0\n",
      size_14,
    ) == refusal(3, "panel can't be made to fit: a and b would meet or pass each other")
  })
}

test "each seam is held to its own ease, which the table shows" with scenarios {
  with_tool(() => {
    outcome = run_on(
      rectangle("ruffle", 220, 100) + rectangle("band", 200, 100),
      widening("ruffle", 13)
        + widening("band", 10)
        + "seam gathered\nsew ruffle a b\nonto band a b\nease 20\n"
        + "seam flat\nsew ruffle b c\nonto band b c\nease 20\n"
        + "seam stay\nsew band c d\nonto ruffle c d\nease -22.5\n"
        + "seam end\nsew ruffle d a\nonto band d a\n",
      size_14,
    )

    printed = """
      {only_waist}
      seam          sew     onto  difference  as traced   ease  allowance
      gathered  233.000  210.000      23.000     20.000     20          3  ok
      flat      100.000  100.000       0.000      0.000     20          3  FLAGGED
      stay      210.000  233.000     -23.000    -20.000  -22.5          3  ok
      end       100.000  100.000       0.000      0.000      0          3  ok

      1 of 4 seams flagged.

      """
    expect outcome == CommandResult { exit_code: 1, stdout: printed }
  })
}

test "an ease of 0 is enough to show the column" with scenarios {
  with_tool(() => {
    write_file("rules", "{grading}\nease 0")
    expect run_command(blend).stdout.contains("as traced  ease  allowance\n")
  })
}

const sleeve = """
  piece sleeve
  -120 -400 landmark back-wrist
  120 -400 landmark front-wrist
  120 -200 notch elbow
  120 0 landmark front-underarm
  0 90 landmark top
  -120 0 landmark back-underarm
  """

const sleeve_rules = """
  length arm 490 sleeve top front-wrist
  piece bodice
  level bust 0
  move a 0,0 0,0 0,0
  move b -10,0 0,0 10,0
  move c -10,-20 0,0 10,20
  move d 0,-20 0,0 0,20
  piece sleeve
  level bust 0
  lengthen arm 0 -400
  move back-wrist 15,0 0,0 -15,0
  move front-wrist -15,0 0,0 15,0
  move front-underarm -15,0 0,0 15,0
  move top 0,-12 0,0 0,12
  move back-underarm 15,0 0,0 -15,0
  seam underarm
  sew sleeve front-wrist front-underarm
  onto sleeve back-underarm back-wrist
  seam armhole
  sew sleeve front-underarm back-underarm
  onto bodice b c
  ease 20
  true sleeve top 0,25

  """

const sleeved = rectangle("bodice", 200, 280) + sleeve
const long_armed = size_14 + "arm 500"

test "a `true` for a mark with no `move` is refused, and nothing is written" with scenarios {
  with_tool(() => {
    lines = sleeve_rules.replace("sleeve top 0,25", "sleeve elbow 0,20")
    expect run_on(sleeved, lines, long_armed)
      == refusal(2, "rules:29: elbow has no `move`, so it can't have a `true`")
    expect read_file("new") == "earlier"
  })
}

test "a cap is lowered to meet its armhole, and the arm keeps its length" with scenarios {
  with_tool(() => {
    outcome = run_on(sleeved, sleeve_rules, long_armed)
    printed = """
      bust   920 mm  size 14
      waist  740 mm  not used, as no piece has a level for it
      hips   980 mm  not used, as no piece has a level for it
      arm    500 mm  14 mm added

      seam          sew     onto  difference  as traced  ease  allowance
      underarm  414.000  414.000       0.000      0.000     0          3  ok
      armhole   320.131  300.000      20.131     20.000    20          3  trued

      0 of 2 seams flagged.
      armhole: sleeve top moved 0,-16

      """
    expect outcome == CommandResult { stdout: printed }
    expect read_file("new") == """
      piece bodice
      0 0 landmark a
      210.000 0.000 landmark b
      210.000 300.000 landmark c
      0.000 300.000 landmark d
      piece sleeve
      -135.000 -414.000 landmark back-wrist
      135.000 -414.000 landmark front-wrist
      135.000 -207.000 notch elbow
      135.000 0.000 landmark front-underarm
      0.000 86.000 landmark top
      -135.000 0.000 landmark back-underarm
      {record_of(printed)}
      """
  })
}

test "an arm that she doesn't give keeps the length that the sizes make it" with scenarios {
  with_tool(() => {
    outcome = run_on(sleeved, sleeve_rules, size_14)
    printed = """
      bust   920 mm  size 14
      waist  740 mm  not used, as no piece has a level for it
      hips   980 mm  not used, as no piece has a level for it
      arm         -  not given, so left as the sizes make it

      seam          sew     onto  difference  as traced  ease  allowance
      underarm  416.000  416.000       0.000      0.000     0          3  ok
      armhole   320.131  300.000      20.131     20.000    20          3  trued

      0 of 2 seams flagged.
      armhole: sleeve top moved 0,-16

      """
    expect outcome == CommandResult { stdout: printed }
    expect read_file("new") == """
      piece bodice
      0 0 landmark a
      210.000 0.000 landmark b
      210.000 300.000 landmark c
      0.000 300.000 landmark d
      piece sleeve
      -135.000 -416.000 landmark back-wrist
      135.000 -416.000 landmark front-wrist
      135.000 -208.000 notch elbow
      135.000 0.000 landmark front-underarm
      0.000 86.000 landmark top
      -135.000 0.000 landmark back-underarm
      {record_of(printed)}
      """
  })
}

const tight_armhole = rectangle("bodice", 200, 270) + sleeve

test "a client of the base size isn't trued" with scenarios {
  with_tool(() => {
    outcome = run_on(tight_armhole, sleeve_rules, "bust 880\nwaist 700\nhips 940\narm 490")
    printed = """
      bust   880 mm  size 12
      waist  700 mm  not used, as no piece has a level for it
      hips   940 mm  not used, as no piece has a level for it
      arm    490 mm  nothing added

      seam          sew     onto  difference  as traced  ease  allowance
      underarm  400.000  400.000       0.000      0.000     0          3  ok
      armhole   300.000  270.000      30.000     30.000    20          3  FLAGGED

      1 of 2 seams flagged.

      """
    expect outcome == CommandResult { exit_code: 1, stdout: printed }
    expect read_file("new") == tight_armhole
  })
}

test "a client is trued just if one of her measurements isn't the base size's" with scenarios {
  with_tool(() => {
    (rest, exit_code) = each(("hips 940", 1), ("hips 940\narm 490.001", 0), ("hips 941", 0))
    expect run_on(tight_armhole, sleeve_rules, "bust 880\nwaist 700\n{rest}").exit_code == exit_code
  })
}

test "a gown that's refused without truing is refused, though truing would make room"
    with scenarios {
  with_tool(() => {
    expect run_on(sleeved, sleeve_rules, "{size_14}arm 100")
      == refusal(3, "sleeve can't be made to fit: 402 mm can't come out of a 400 mm band")
    expect read_file("new") == "earlier"
  })
}

const open_dart = """
  piece front
  0 0 landmark centre
  70 0 landmark dart-inner
  80 120 landmark dart-tip
  90 0 landmark dart-outer
  220 0 landmark side
  220 200 landmark underarm
  0 200 landmark neck

  """

fn open_dart_rules(step: Int) -> Text {
  var lines = "piece front\nlevel waist 0\n"
  for mark in ["centre", "dart-inner", "dart-tip", "dart-outer", "neck"] {
    lines += "move {mark} 0,0 0,0 0,0\n"
  }

  for mark in ["side", "underarm"] { lines += "move {mark} {-step},0 0,0 {step},0\n" }
  lines
}

fn waist_seam(name: Str, onto: Str) -> Text {
  "seam {name}\nsew front centre dart-inner\nsew front dart-outer side\nonto {onto} c d\n"
}

const skirted = open_dart + rectangle("skirt", 200, 600)
const lined = skirted + rectangle("lining", 200, 600)
const both_legs = "true front dart-inner 20,0\ntrue front dart-outer -20,0\n"

test "a dart's legs take one share, and a later seam that then meets is left alone" with scenarios {
  with_tool(() => {
    outcome = run_on(
      lined,
      open_dart_rules(18)
        + widening("skirt", 10)
        + widening("lining", 12)
        + waist_seam("waist", "skirt")
        + both_legs
        + waist_seam("lining-waist", "lining")
        + "true lining c 10,0\n",
      size_14,
    )
    printed = """
      {only_waist}
      seam              sew     onto  difference  as traced  allowance
      waist         210.000  210.000       0.000      0.000          3  trued
      lining-waist  210.000  212.000      -2.000      0.000          3  ok

      0 of 2 seams flagged.
      waist: front dart-inner moved -4,0
      waist: front dart-outer moved 4,0

      """
    expect outcome == CommandResult { stdout: printed }
  })
}

test "truing stops short of spoiling a seam that met" with scenarios {
  with_tool(() => {
    outcome = run_on(
      lined,
      open_dart_rules(15)
        + widening("skirt", 10)
        + widening("lining", 15)
        + waist_seam("lining-waist", "lining")
        + waist_seam("waist", "skirt")
        + "true front side 10,0\n",
      size_14,
    )
    printed = """
      {only_waist}
      seam              sew     onto  difference  as traced  allowance
      lining-waist  212.000  215.000      -3.000      0.000          3  ok
      waist         212.000  210.000       2.000      0.000          3  trued

      0 of 2 seams flagged.
      waist: front side moved -3,0

      """
    expect outcome == CommandResult { stdout: printed }
  })
}

test "truing stops short of closing a dart" with scenarios {
  with_tool(() => {
    outcome = run_on(
      skirted,
      open_dart_rules(-12) + widening("skirt", 10) + waist_seam("waist", "skirt") + both_legs,
      size_14,
    )
    printed = """
      {only_waist}
      seam       sew     onto  difference  as traced  allowance
      waist  207.600  210.000      -2.400      0.000          3  trued

      0 of 1 seam flagged.
      waist: front dart-inner moved 9.8,0
      waist: front dart-outer moved -9.8,0

      """
    expect outcome == CommandResult { stdout: printed }
  })
}

test "a seam that no share makes meet stays flagged, and the others are trued" with scenarios {
  with_tool(() => {
    outcome = run_on(
      rectangle("skirt", 200, 600)
        + rectangle("sash", 200, 50)
        + rectangle("band", 200, 50)
        + rectangle("stay", 200, 50).replace("200 0", "100 0 landmark middle\n200 0"),
      widening("skirt", 10)
        + widening("sash", 30)
        + widening("band", 17)
        + widening("stay", 0)
        + "move middle 0,0 0,0 0,0\n"
        + "seam sash\nsew sash a b\nonto skirt c d\ntrue sash b 10,0\n"
        + "seam band\nsew band a b\nonto skirt c d\ntrue band b 40,0\n"
        + "seam stay\nsew stay a b\nonto skirt c d\ntrue stay middle 0,-50\n",
      size_14,
    )
    printed = """
      {only_waist}
      seam      sew     onto  difference  as traced  allowance
      sash  230.000  210.000      20.000      0.000          3  FLAGGED
      band  210.200  210.000       0.200      0.000          3  trued
      stay  209.990  210.000      -0.010      0.000          3  trued

      1 of 3 seams flagged.
      band: band b moved -6.8,0
      stay: stay middle moved 0,-32

      """
    expect outcome == CommandResult { exit_code: 1, stdout: printed }
  })
}

test "whatever fails while truing, the output is the old file or the whole trued one"
    with scenarios {
  with_tool(() => {
    write_inputs(sleeved, sleeve_rules, long_armed)
    check_all_or_nothing(blend)
  })
}

test "outlines that change while they're trued give a gown that meets, or none" with scenarios {
  set_time_limit(120s)
  with_tool(() => {
    write_inputs(sleeved, sleeve_rules, long_armed)

    // Only the first of these changes leaves a sign on the disk.
    (from, to) = each(
      ("280", "280.5"),
      ("280", "270"),
      ("top", "tip"),
      ("0 90", "0 9O"),
      ("piece s", "#iece s"),
    )
    var codes = List<Int>()
    for operation in 1..1000 {
      (code, _, written) = run_with_change(operation, sleeved.replace(from, to), sleeved) else break
      expect (code == 2) == (written == "earlier")
      codes.push_unique(code)
    }

    expect codes.sorted() == [0, 2]
  })
}

const banded = rectangle("skirt", 200, 100) + rectangle("band", 200, 100)

const banded_rules =
  widening("skirt", 14) + widening("band", 10) + "seam waist\nsew skirt a b\nonto band a b\n"

// A rectangle that's 100 mm high, as it's written once its width has changed.
fn widened(name: Str, width: Int) -> Text {
  "piece {name}\n0 0 landmark a\n{width}.000 0.000 landmark b\n"
    + "{width}.000 100.000 landmark c\n0 100 landmark d\n"
}

test "the outlines end with a record of the table, unless the run is refused" with scenarios {
  with_tool(() => {
    expect run_on(banded, banded_rules, "bust 920\nwaist 741\nhips 980\n")
      == refusal(2, "client:2: 741 mm is off the chart, which goes from 660 to 740 mm")
    expect read_file("new") == "earlier"

    outcome = run_on(banded, banded_rules, "bust 920\nwaist 720\nhips 980\n")
    kept = """
      # Fitted by gown-blend
      # bust   920 mm  not used, as no piece has a level for it
      # waist  720 mm  50% of the way from size 12 to 14
      # hips   980 mm  not used, as no piece has a level for it
      #
      # seam       sew     onto  difference  as traced  allowance
      # waist  207.000  205.000       2.000      0.000          3  ok
      #
      # 0 of 1 seam flagged.

      """
    expect outcome.exit_code == 0 and record_of(outcome.stdout) == kept
    expect read_file("new") == widened("skirt", 207) + widened("band", 205) + kept
  })
}

test "the record shows a flagged seam as the table does, whatever its name" with scenarios {
  with_tool(() => {
    name = each("waist", "piece", "taille-à-l'aiguille", "wa\u{1b}[2Kist")
    outcome = run_on(banded, banded_rules.replace("seam waist", "seam {name}"), size_14)
    kept = record_of(outcome.stdout)
    expect outcome.exit_code == 1
    expect kept.ends_with(
      "214.000  210.000       4.000      0.000          3  FLAGGED\n#\n# 1 of 1 seam flagged.\n"
    )
    expect read_file("new") == widened("skirt", 214) + widened("band", 210) + kept
  })
}

test "the record follows the last line, however the outlines end" with scenarios {
  with_tool(() => {
    (ending, ended) = each(("", "\n"), ("\r\n", "\r\n"), ("\n# Cut two.\n\n", "\n# Cut two.\n\n"))
    expect run_on(rectangle("band", 200, 100).trim_end() + ending, widening("band", 10), size_14)
      == CommandResult { stdout: no_seams }
    expect read_file("new") == widened("band", 210).trim_end() + ended + record_of(no_seams)
  })
}

test "an earlier record stays, and the new one follows it" with scenarios {
  with_tool(() => {
    expect run_on(rectangle("band", 200, 100), widening("band", 10), size_14)
      == CommandResult { stdout: no_seams }
    write_file("client", "bust 920\nwaist 660\nhips 980\n")
    printed = no_seams.replace("740 mm  size 14", "660 mm  size 10")
    expect run_command("new rules client -o newer") == CommandResult { stdout: printed }
    expect read_file("newer") == widened("band", 200) + record_of(no_seams) + record_of(printed)
  })
}

test "only a client of the base size gets no record, though no point moves for others either"
    with scenarios {
  with_tool(() => {
    outlines = banded + each("", record_of(no_seams))
    expect run_on(outlines, banded_rules, "bust 880\nwaist 700\nhips 940").exit_code == 0
    expect read_file("new") == outlines
    outcome = run_on(outlines, banded_rules, "bust 880\nwaist 700\nhips 940.001")
    expect read_file("new") == outlines + record_of(outcome.stdout)
  })
}

test "of two runs at once to one output, the record is that of the gown that's left"
    with scenarios {
  with_tool(() => {
    write_file("other", size_14)
    check_concurrent(blend, "traced rules other -o new")
  })
}

test "the command line is checked" with scenarios {
  with_tool(() => {
    expect run_command("--help").stdout.starts_with("usage: gown-blend")
    expect run_command("traced rules client").exit_code == 2
  })
}
