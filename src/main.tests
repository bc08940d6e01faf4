// These tests run the real main on a simulated machine.
import server/scenarios {
  CommandResult, check_all_or_nothing, check_concurrent, main_host, read_file, run_command,
  write_file,
}
import ./scenes {
  Ending, blend, has_changed, only_waist, record_of, rectangle, refusal, run_on, run_with_change,
  size_14, widening, write_inputs,
}

pub const traced = """
  piece front
  0 -200 landmark centre-hip
  250 -200 landmark side-hip
  200 0 notch side-waist
  230 200 landmark underarm
  0 200 landmark centre-bust
  """

pub const grading = """
  sizes 10  12  14
  base  12
  bust  840 880 920
  waist 660 700 740
  hips  900 940 980
  length torso 420 front centre-hip centre-bust

  piece front
    level bust 200
    level waist 0
    level hips -200
    move centre-hip  0,0    0,0 0,0
    move side-hip    -10,0  0,0 10,0
    move underarm    -10,-4 0,0 10,4
    move centre-bust 0,-4   0,0 0,4
    lengthen torso 50 150

  seam side
    sew front side-hip underarm
    onto front centre-bust centre-hip
    allowance 20
  """

const base_client = "bust 880\nwaist 700\nhips 940\ntorso 420"
const bride = "bust 920\nwaist 670\nhips 960"

// Runs a scene on a machine that has those three files, and an earlier output.
pub fn with_tool(scene: fn()) {
  scenarios.run(
    main,
    autostart: false,
    files: [("traced", traced), ("rules", grading), ("client", bride), ("new", "earlier")],
    scene,
  )
}

test "a bride of three sizes" with scenarios {
  with_tool(() => {
    printed = """
      bust   920 mm  size 14
      waist  670 mm  25% of the way from size 10 to 12
      hips   960 mm  50% of the way from size 12 to 14
      torso       -  not given, so left as the sizes make it

      seam      sew     onto  difference  as traced  allowance
      side  419.025  404.000      15.025      8.393         20  ok

      0 of 1 seam flagged.

      """
    expect run_command(blend) == CommandResult { stdout: printed }
    expect read_file("new") == """
      piece front
      0 -200 landmark centre-hip
      255.000 -200.000 landmark side-hip
      192.500 -1.514 notch side-waist
      240.000 204.000 landmark underarm
      0.000 204.000 landmark centre-bust
      {record_of(printed)}
      """
  })
}

test "a client of the base size gets the original file" with scenarios {
  with_tool(() => {
    write_file("client", base_client)
    expect run_command(blend).exit_code == 0
    expect read_file("new") == traced
  })
}

test "a mistake is reported with its file and line, and nothing is written" with scenarios {
  with_tool(() => {
    expect run_command("lost rules client -o new") == refusal(2, "lost: no such file or folder")
    write_file("client", "bust 880")
    expect run_command(blend) == refusal(2, "client: `waist` is missing")
    write_file("rules", "sizes")
    expect run_command(blend) == refusal(2, "rules:1: expected `sizes NAME...`")
    write_file("traced", "piece front\n0 zero")
    expect run_command(blend) == refusal(2, "traced:2: `zero` isn't a number of millimetres")
    write_file("traced", "")
    expect run_command(blend) == refusal(2, "traced: there are no pieces")
    expect read_file("new") == "earlier"
  })
}

test "of several troubles, the one in the earliest file is reported" with scenarios {
  with_tool(() => {
    write_file("client", base_client.replace("420", "300"))
    command = "traced rules client -o lost/new"
    expect run_command(command).exit_code == 3
    write_file("client", "bust 880")
    expect run_command(command) == refusal(2, "client: `waist` is missing")
    write_file("rules", grading.replace("sew front", "sew back"))
    expect run_command(command) == refusal(2, "rules:19: there's no piece named back")
    write_file("rules", each("sizes", grading, grading.replace("torso 420", "torso")))
    write_file("traced", "{traced}\npiece back\n0 zero")
    expect run_command(each(command, "traced lost client -o new", "traced rules lost -o new"))
      == refusal(2, "traced:8: `zero` isn't a number of millimetres")
  })
}

test "a mistake in the rules is found wherever it is, and nothing is written" with scenarios {
  with_tool(() => {
    write_file("client", base_client)
    (right, wrong, message) = each(
      ("420 front", "420 back", "6: there's no piece named back"),
      ("torso 50 150", "torso 50 250", "6: its marks need its own band between them, and no other"),
      ("level waist 0", "level waist", "10: expected `level bust|waist|hips Y`"),
      ("seam side", "piece front\nseam side", "18: front already has its rules"),
      ("side-hip underarm", "side-hip nape", "19: front has no mark named nape"),
    )
    write_file("rules", grading.replace(right, wrong))
    expect run_command(blend) == refusal(2, "rules:{message}")
    expect read_file("new") == "earlier"
  })
}

test "an input is never overwritten" with scenarios {
  with_tool(() => {
    input = each("traced", "rules", "client")
    expect run_command("traced rules client -o ./{input}")
      == refusal(2, "{input} is an input, so it can't be the output too")
  })
}

test "output that can't be saved is reported" with scenarios {
  with_tool(() => {
    expect run_command("traced rules client -o lost/new")
      == refusal(4, "lost/new: no such file or folder")
    expect run_command("traced rules client -o new/").exit_code == 4
    expect read_file("new") == "earlier"
  })
}

test "an output that can't even be looked at is lost output, and not a bad input" with scenarios {
  with_tool(() => {
    write_file("locked/new", "earlier")
    main_host().edit_disk(disk => disk.denied = ["locked/new"])
    command = "traced rules client -o {each("locked/new", "n".repeat(256), "rules/new")}"
    expect run_command(command).exit_code == 4
    write_file("client", "bust 880")
    expect run_command(command) == refusal(2, "client: `waist` is missing")
  })
}

test "whatever fails, the output is the old file or the whole new one" with scenarios {
  with_tool(() => check_all_or_nothing(blend))
}

test "two runs at once act as if one ran after the other" with scenarios {
  with_tool(() => check_concurrent(blend, blend))
}

test "outlines that change during a run are refused, and nothing is written" with scenarios {
  with_tool(() => {
    write_file("client", base_client)
    (good, bad) = (traced.replace("230 200", "231.5 200"), traced + "\n0 zero")
    var outcomes = List<(Ending, Ending)>()
    for operation in 1..1000 {
      after_good = run_with_change(operation, good, traced) else break
      after_bad = run_with_change(operation, bad, traced) else break
      outcomes.push((after_good, after_bad))
    }

    // The change comes before the file is opened, while it's being read, or after that. A mistake
    // isn't reported from a file that changed, since it may be in neither version.
    outcomes.dedup()
    expect outcomes == [
      (
        (0, "", good),
        (2, "gown-blend: traced:7: `zero` isn't a number of millimetres\n", "earlier"),
      ),
      ((2, has_changed, "earlier"), (2, has_changed, "earlier")),
      ((0, "", traced), (0, "", traced)),
    ]
  })
}

test "a mistake that's mended during a run, with no sign on the disk, isn't a panic"
    with scenarios {
  with_tool(() => {
    write_file("client", base_client)
    var outcomes = List<Ending>()
    for operation in 1..1000 {
      outcomes.push(run_with_change(operation, traced, traced.replace("250", "25O")) else break)
    }

    outcomes.dedup()
    expect outcomes == [
      (0, "", traced),
      (2, has_changed, "earlier"),
      (2, "gown-blend: traced:3: `25O` isn't a number of millimetres\n", "earlier"),
    ]
  })
}

test "a client's file is checked" with scenarios {
  with_tool(() => {
    (lines, message) = each(
      ("bust 88", "1: 88 mm is off the chart, which goes from 840 to 920 mm"),
      ("bust 920.001", "1: 920.001 mm is off the chart, which goes from 840 to 920 mm"),
      ("bust 880 mm", "1: expected `bust MILLIMETRES`"),
      ("bust 880\nbust 890", "2: `bust` is given twice"),
      ("hip 940", "1: `hip` isn't one of: bust, waist, hips, torso"),
    )
    write_file("client", lines)
    expect run_command(blend) == refusal(2, "client:{message}")
  })
}

test "a client whom the pattern can't fit is refused, and nothing is written" with scenarios {
  with_tool(() => {
    write_file("client", base_client.replace("420", "300"))
    expect run_command(blend)
      == refusal(3, "front can't be made to fit: 120 mm can't come out of a 100 mm band")
    expect read_file("new") == "earlier"
  })
}

test "a flagged seam gives exit code 1, and the outlines are still written" with scenarios {
  with_tool(() => {
    write_file("rules", grading.replace("allowance 20", "allowance 15"))
    outcome = run_command(blend)
    expect outcome.exit_code == 1 and outcome.stderr == ""
    expect outcome.stdout.ends_with(
      "15.025      8.393         15  FLAGGED\n\n1 of 1 seam flagged.\n"
    )
    expect read_file("new")?.contains("255.000 -200.000") == true
  })
}

test "an ease of 0 is enough to show the column" with scenarios {
  with_tool(() => {
    write_file("rules", "{grading}\nease 0")
    expect run_command(blend).stdout.contains("as traced  ease  allowance\n")
  })
}

const sleeve = """
  piece sleeve
  -120 -400 landmark back-wrist
  120 -400 landmark front-wrist
  120 -200 notch elbow
  120 0 landmark front-underarm
  0 90 landmark top
  -120 0 landmark back-underarm
  """

const sleeve_rules = """
  length arm 490 sleeve top front-wrist
  piece bodice
  level bust 0
  move a 0,0 0,0 0,0
  move b -10,0 0,0 10,0
  move c -10,-20 0,0 10,20
  move d 0,-20 0,0 0,20
  piece sleeve
  level bust 0
  lengthen arm 0 -400
  move back-wrist 15,0 0,0 -15,0
  move front-wrist -15,0 0,0 15,0
  move front-underarm -15,0 0,0 15,0
  move top 0,-12 0,0 0,12
  move back-underarm 15,0 0,0 -15,0
  seam underarm
  sew sleeve front-wrist front-underarm
  onto sleeve back-underarm back-wrist
  seam armhole
  sew sleeve front-underarm back-underarm
  onto bodice b c
  ease 20
  true sleeve top 0,25

  """

const sleeved = rectangle("bodice", 200, 280) + sleeve
const long_armed = size_14 + "arm 500"

test "a `true` for a mark with no `move` is refused, and nothing is written" with scenarios {
  with_tool(() => {
    lines = sleeve_rules.replace("sleeve top 0,25", "sleeve elbow 0,20")
    expect run_on(sleeved, lines, long_armed)
      == refusal(2, "rules:29: elbow has no `move`, so it can't have a `true`")
    expect read_file("new") == "earlier"
  })
}

test "a cap is lowered to meet its armhole, and the arm keeps its length" with scenarios {
  with_tool(() => {
    outcome = run_on(sleeved, sleeve_rules, long_armed)
    printed = """
      bust   920 mm  size 14
      waist  740 mm  not used, as no piece has a level for it
      hips   980 mm  not used, as no piece has a level for it
      arm    500 mm  14 mm added

      seam          sew     onto  difference  as traced  ease  allowance
      underarm  414.000  414.000       0.000      0.000     0          3  ok
      armhole   320.131  300.000      20.131     20.000    20          3  trued

      0 of 2 seams flagged.
      armhole: sleeve top moved 0,-16

      """
    expect outcome == CommandResult { stdout: printed }
    expect read_file("new") == """
      piece bodice
      0 0 landmark a
      210.000 0.000 landmark b
      210.000 300.000 landmark c
      0.000 300.000 landmark d
      piece sleeve
      -135.000 -414.000 landmark back-wrist
      135.000 -414.000 landmark front-wrist
      135.000 -207.000 notch elbow
      135.000 0.000 landmark front-underarm
      0.000 86.000 landmark top
      -135.000 0.000 landmark back-underarm
      {record_of(printed)}
      """
  })
}

test "an arm that she doesn't give keeps the length that the sizes make it" with scenarios {
  with_tool(() => {
    outcome = run_on(sleeved, sleeve_rules, size_14)
    printed = """
      bust   920 mm  size 14
      waist  740 mm  not used, as no piece has a level for it
      hips   980 mm  not used, as no piece has a level for it
      arm         -  not given, so left as the sizes make it

      seam          sew     onto  difference  as traced  ease  allowance
      underarm  416.000  416.000       0.000      0.000     0          3  ok
      armhole   320.131  300.000      20.131     20.000    20          3  trued

      0 of 2 seams flagged.
      armhole: sleeve top moved 0,-16

      """
    expect outcome == CommandResult { stdout: printed }
    expect read_file("new") == """
      piece bodice
      0 0 landmark a
      210.000 0.000 landmark b
      210.000 300.000 landmark c
      0.000 300.000 landmark d
      piece sleeve
      -135.000 -416.000 landmark back-wrist
      135.000 -416.000 landmark front-wrist
      135.000 -208.000 notch elbow
      135.000 0.000 landmark front-underarm
      0.000 86.000 landmark top
      -135.000 0.000 landmark back-underarm
      {record_of(printed)}
      """
  })
}

const tight_armhole = rectangle("bodice", 200, 270) + sleeve

test "a client of the base size isn't trued" with scenarios {
  with_tool(() => {
    outcome = run_on(tight_armhole, sleeve_rules, "bust 880\nwaist 700\nhips 940\narm 490")
    printed = """
      bust   880 mm  size 12
      waist  700 mm  not used, as no piece has a level for it
      hips   940 mm  not used, as no piece has a level for it
      arm    490 mm  nothing added

      seam          sew     onto  difference  as traced  ease  allowance
      underarm  400.000  400.000       0.000      0.000     0          3  ok
      armhole   300.000  270.000      30.000     30.000    20          3  FLAGGED

      1 of 2 seams flagged.

      """
    expect outcome == CommandResult { exit_code: 1, stdout: printed }
    expect read_file("new") == tight_armhole
  })
}

test "a client is trued just if one of her measurements isn't the base size's" with scenarios {
  with_tool(() => {
    (rest, exit_code) = each(("hips 940", 1), ("hips 940\narm 490.001", 0), ("hips 941", 0))
    expect run_on(tight_armhole, sleeve_rules, "bust 880\nwaist 700\n{rest}").exit_code == exit_code
  })
}

test "a gown that's refused without truing is refused, though truing would make room"
    with scenarios {
  with_tool(() => {
    expect run_on(sleeved, sleeve_rules, "{size_14}arm 100")
      == refusal(3, "sleeve can't be made to fit: 402 mm can't come out of a 400 mm band")
    expect read_file("new") == "earlier"
  })
}

const open_dart = """
  piece front
  0 0 landmark centre
  70 0 landmark dart-inner
  80 120 landmark dart-tip
  90 0 landmark dart-outer
  220 0 landmark side
  220 200 landmark underarm
  0 200 landmark neck

  """

fn open_dart_rules(step: Int) -> Text {
  var lines = "piece front\nlevel waist 0\n"
  for mark in ["centre", "dart-inner", "dart-tip", "dart-outer", "neck"] {
    lines += "move {mark} 0,0 0,0 0,0\n"
  }

  for mark in ["side", "underarm"] { lines += "move {mark} {-step},0 0,0 {step},0\n" }
  lines
}

fn waist_seam(name: Str, onto: Str) -> Text {
  "seam {name}\nsew front centre dart-inner\nsew front dart-outer side\nonto {onto} c d\n"
}

const skirted = open_dart + rectangle("skirt", 200, 600)
const lined = skirted + rectangle("lining", 200, 600)
const both_legs = "true front dart-inner 20,0\ntrue front dart-outer -20,0\n"

test "a dart's legs take one share, and a later seam that then meets is left alone" with scenarios {
  with_tool(() => {
    outcome = run_on(
      lined,
      open_dart_rules(18)
        + widening("skirt", 10)
        + widening("lining", 12)
        + waist_seam("waist", "skirt")
        + both_legs
        + waist_seam("lining-waist", "lining")
        + "true lining c 10,0\n",
      size_14,
    )
    printed = """
      {only_waist}
      seam              sew     onto  difference  as traced  allowance
      waist         210.000  210.000       0.000      0.000          3  trued
      lining-waist  210.000  212.000      -2.000      0.000          3  ok

      0 of 2 seams flagged.
      waist: front dart-inner moved -4,0
      waist: front dart-outer moved 4,0

      """
    expect outcome == CommandResult { stdout: printed }
  })
}

test "truing stops short of spoiling a seam that met" with scenarios {
  with_tool(() => {
    outcome = run_on(
      lined,
      open_dart_rules(15)
        + widening("skirt", 10)
        + widening("lining", 15)
        + waist_seam("lining-waist", "lining")
        + waist_seam("waist", "skirt")
        + "true front side 10,0\n",
      size_14,
    )
    printed = """
      {only_waist}
      seam              sew     onto  difference  as traced  allowance
      lining-waist  212.000  215.000      -3.000      0.000          3  ok
      waist         212.000  210.000       2.000      0.000          3  trued

      0 of 2 seams flagged.
      waist: front side moved -3,0

      """
    expect outcome == CommandResult { stdout: printed }
  })
}

test "truing stops short of closing a dart" with scenarios {
  with_tool(() => {
    outcome = run_on(
      skirted,
      open_dart_rules(-12) + widening("skirt", 10) + waist_seam("waist", "skirt") + both_legs,
      size_14,
    )
    printed = """
      {only_waist}
      seam       sew     onto  difference  as traced  allowance
      waist  207.600  210.000      -2.400      0.000          3  trued

      0 of 1 seam flagged.
      waist: front dart-inner moved 9.8,0
      waist: front dart-outer moved -9.8,0

      """
    expect outcome == CommandResult { stdout: printed }
  })
}

test "a seam that no share makes meet stays flagged, and the others are trued" with scenarios {
  with_tool(() => {
    outcome = run_on(
      rectangle("skirt", 200, 600)
        + rectangle("sash", 200, 50)
        + rectangle("band", 200, 50)
        + rectangle("stay", 200, 50).replace("200 0", "100 0 landmark middle\n200 0"),
      widening("skirt", 10)
        + widening("sash", 30)
        + widening("band", 17)
        + widening("stay", 0)
        + "move middle 0,0 0,0 0,0\n"
        + "seam sash\nsew sash a b\nonto skirt c d\ntrue sash b 10,0\n"
        + "seam band\nsew band a b\nonto skirt c d\ntrue band b 40,0\n"
        + "seam stay\nsew stay a b\nonto skirt c d\ntrue stay middle 0,-50\n",
      size_14,
    )
    printed = """
      {only_waist}
      seam      sew     onto  difference  as traced  allowance
      sash  230.000  210.000      20.000      0.000          3  FLAGGED
      band  210.200  210.000       0.200      0.000          3  trued
      stay  209.990  210.000      -0.010      0.000          3  trued

      1 of 3 seams flagged.
      band: band b moved -6.8,0
      stay: stay middle moved 0,-32

      """
    expect outcome == CommandResult { exit_code: 1, stdout: printed }
  })
}

test "whatever fails while truing, the output is the old file or the whole trued one"
    with scenarios {
  with_tool(() => {
    write_inputs(sleeved, sleeve_rules, long_armed)
    check_all_or_nothing(blend)
  })
}

test "outlines that change while they're trued give a gown that meets, or none" with scenarios {
  set_time_limit(120s)
  with_tool(() => {
    write_inputs(sleeved, sleeve_rules, long_armed)

    // Only the first of these changes leaves a sign on the disk.
    (from, to) = each(
      ("280", "280.5"),
      ("280", "270"),
      ("top", "tip"),
      ("0 90", "0 9O"),
      ("piece s", "#iece s"),
    )
    var codes = List<Int>()
    for operation in 1..1000 {
      (code, _, written) = run_with_change(operation, sleeved.replace(from, to), sleeved) else break
      expect (code == 2) == (written == "earlier")
      codes.push_unique(code)
    }

    expect codes.sorted() == [0, 2]
  })
}

test "the command line is checked" with scenarios {
  with_tool(() => {
    expect run_command("--help").stdout.starts_with("usage: gown-blend")
    expect run_command("traced rules client").exit_code == 2
  })
}
