// These tests run the whole command, to see when a gown is trued, and what happens if that fails.
import server/scenarios { CommandResult, check_all_or_nothing, read_file }
import ./main { with_tool }
import ./scenes {
  blend, long_armed, refusal, run_on, run_with_change, size_14, sleeve_rules, sleeved,
  tight_armhole, write_inputs,
}

test "a client of the base size isn't trued" with scenarios {
  with_tool(() => {
    outcome = run_on(tight_armhole, sleeve_rules, "bust 880\nwaist 700\nhips 940\narm 490")
    printed = """
      bust   880 mm  size 12
      waist  700 mm  not used, as no piece has a level for it
      hips   940 mm  not used, as no piece has a level for it
      arm    490 mm  nothing added

      seam          sew     onto  difference  as traced  ease  allowance
      underarm  400.000  400.000       0.000      0.000     0          3  ok
      armhole   300.000  270.000      30.000     30.000    20          3  FLAGGED

      1 of 2 seams flagged.

      """
    expect outcome == CommandResult { exit_code: 1, stdout: printed }
    expect read_file("new") == tight_armhole
  })
}

test "a client is trued just if one of her measurements isn't the base size's" with scenarios {
  with_tool(() => {
    (rest, exit_code) = each(("hips 940", 1), ("hips 940\narm 490.001", 0), ("hips 941", 0))
    expect run_on(tight_armhole, sleeve_rules, "bust 880\nwaist 700\n{rest}").exit_code == exit_code
  })
}

test "a gown that's refused without truing is refused, though truing would make room"
    with scenarios {
  with_tool(() => {
    expect run_on(sleeved, sleeve_rules, "{size_14}arm 100")
      == refusal(3, "sleeve can't be made to fit: 402 mm can't come out of a 400 mm band")
    expect read_file("new") == "earlier"
  })
}

test "whatever fails while truing, the output is the old file or the whole trued one"
    with scenarios {
  with_tool(() => {
    write_inputs(sleeved, sleeve_rules, long_armed)
    check_all_or_nothing(blend)
  })
}

test "outlines that change while they're trued give a gown that meets, or none" with scenarios {
  set_time_limit(120s)
  with_tool(() => {
    write_inputs(sleeved, sleeve_rules, long_armed)

    // Only the first of these changes leaves a sign on the disk.
    (from, to) = each(
      ("280", "280.5"),
      ("280", "270"),
      ("top", "tip"),
      ("0 90", "0 9O"),
      ("piece s", "#iece s"),
    )
    var codes = List<Int>()
    for operation in 1..1000 {
      (code, _, written) = run_with_change(operation, sleeved.replace(from, to), sleeved) else break
      expect (code == 2) == (written == "earlier")
      codes.push_unique(code)
    }

    expect codes.sorted() == [0, 2]
  })
}
