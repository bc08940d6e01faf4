// These tests run the real main on a simulated machine.
import server/scenarios {
  CommandResult, check_all_or_nothing, check_concurrent, read_file, run_command, write_file,
}

const traced = """
  piece front
  0 -200 landmark centre-hip
  250 -200 landmark side-hip
  200 0 notch side-waist
  230 200 landmark underarm
  0 200 landmark centre-bust
  """

const blend = "traced -o new"

fn with_tool(scene: fn()) {
  scenarios.run(main, autostart: false, files: [("traced", traced), ("new", "earlier")], scene)
}

fn refusal(exit_code: u8, message: Str) -> CommandResult {
  CommandResult { exit_code, stderr: "gown-blend: {message}\n" }
}

test "the outlines are written" with scenarios {
  with_tool(() => {
    expect run_command(blend) == CommandResult {}
    expect read_file("new") == traced
  })
}

test "a mistake is reported with its file and line, and nothing is written" with scenarios {
  with_tool(() => {
    expect run_command("lost -o new") == refusal(2, "lost: no such file or folder")
    write_file("traced", "piece front\n0 zero")
    expect run_command(blend) == refusal(2, "traced:2: `zero` isn't a number of millimetres")
    write_file("traced", "")
    expect run_command(blend) == refusal(2, "traced: there are no pieces")
    expect read_file("new") == "earlier"
  })
}

test "an input is never overwritten" with scenarios {
  with_tool(() => {
    expect run_command("traced -o ./traced")
      == refusal(2, "traced is an input, so it can't be the output too")
  })
}

test "output that can't be saved is reported" with scenarios {
  with_tool(() => {
    expect run_command("traced -o lost/new") == refusal(4, "lost/new: no such file or folder")
  })
}

test "whatever fails, the output is the old file or the whole new one" with scenarios {
  with_tool(() => check_all_or_nothing(blend))
}

test "two runs at once act as if one ran after the other" with scenarios {
  with_tool(() => check_concurrent(blend, blend))
}
