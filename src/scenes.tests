// What the tests that run the whole command share. Each runs inside main.tests' `with_tool`.
import sim
import server/scenarios { CommandResult, main_host, read_file, run_command, write_file }

// ## Inputs

const three_sizes = """
  sizes 10 12 14
  base 12
  bust 840 880 920
  waist 660 700 740
  hips 900 940 980
  allowance 3

  """

pub const three_levels = "level hips 0\nlevel waist 20\nlevel bust 40\n"
pub const size_14 = "bust 920\nwaist 740\nhips 980\n"

pub fn rectangle(name: Str, width: Int, height: Int) -> Text {
  "piece {name}\n0 0 landmark a\n{width} 0 landmark b\n"
    + "{width} {height} landmark c\n0 {height} landmark d\n"
}

// The rules of a rectangle that gets wider by `step` with each size of waist.
pub fn widening(name: Str, step: Int) -> Text {
  moves = "{-step},0 0,0 {step},0"
  "piece {name}\nlevel waist 0\nmove a 0,0 0,0 0,0\nmove b {moves}\n"
    + "move c {moves}\nmove d 0,0 0,0 0,0\n"
}

// A sleeve whose cap has to be trued in size 14, and the rules of it and its bodice.
const sleeve = """
  piece sleeve
  -120 -400 landmark back-wrist
  120 -400 landmark front-wrist
  120 -200 notch elbow
  120 0 landmark front-underarm
  0 90 landmark top
  -120 0 landmark back-underarm
  """

pub const sleeve_rules = """
  length arm 490 sleeve top front-wrist
  piece bodice
  level bust 0
  move a 0,0 0,0 0,0
  move b -10,0 0,0 10,0
  move c -10,-20 0,0 10,20
  move d 0,-20 0,0 0,20
  piece sleeve
  level bust 0
  lengthen arm 0 -400
  move back-wrist 15,0 0,0 -15,0
  move front-wrist -15,0 0,0 15,0
  move front-underarm -15,0 0,0 15,0
  move top 0,-12 0,0 0,12
  move back-underarm 15,0 0,0 -15,0
  seam underarm
  sew sleeve front-wrist front-underarm
  onto sleeve back-underarm back-wrist
  seam armhole
  sew sleeve front-underarm back-underarm
  onto bodice b c
  ease 20
  true sleeve top 0,25

  """

pub const sleeved = rectangle("bodice", 200, 280) + sleeve
pub const tight_armhole = rectangle("bodice", 200, 270) + sleeve
pub const long_armed = size_14 + "arm 500"

// ## Runs

pub const blend = "traced rules client -o new"

// `lines` is the rules after their size chart.
pub fn write_inputs(outlines: Str, lines: Str, client: Str) {
  write_file("traced", outlines)
  write_file("rules", three_sizes + lines)
  write_file("client", client)
}

pub fn run_on(outlines: Str, lines: Str, client: Str) -> CommandResult {
  write_inputs(outlines, lines, client)
  run_command(blend)
}

// A run's exit code, its messages and the output file.
pub type Ending = (Int, Text, Text?)

// Changes the outlines in place, just before one of a run's file operations. Returns none if it
// made fewer operations than that.
pub fn run_with_change(operation: Int, changed: Str, original: Str) -> Ending? {
  write_file("traced", original)
  write_file("new", "earlier")
  (run, change) = sim.pause_at_file_operation(
    operation,
    1m,
    () => run_command(blend),
    _ => {
      main_host().edit_disk(disk => disk.files["traced"] = copy changed.bytes)
    },
  )

  if change is none { none } else { (run.exit_code, run.stderr, read_file("new")) }
}

// ## What they print

pub fn refusal(exit_code: u8, message: Str) -> CommandResult {
  CommandResult { exit_code, stderr: "gown-blend: {message}\n" }
}

pub const has_changed = "gown-blend: traced: it has changed since it was read\n"

pub fn record_of(printed: Str) -> Text {
  "# Fitted by gown-blend\n" + printed.lines().map(line => "{"# {line}".trim_end()}\n").join("")
}

pub const only_waist = """
  bust   920 mm  not used, as no piece has a level for it
  waist  740 mm  size 14
  hips   980 mm  not used, as no piece has a level for it

  """

pub const no_seams = "{only_waist}\nThe rules list no seams, so none were compared.\n"
