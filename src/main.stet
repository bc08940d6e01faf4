// The command. It's the only module that reads or writes files.
import cli
import io
import system
import ./client { Client }
import ./fitting
import ./outlines
import ./report
import ./rules { Rules }
import ./seams
import ./statements { Mistake }

// Reshapes a gown's pattern pieces for a client whose bust, waist and hips are different sizes,
// and compares the edges that get sewn together. Exits with 1 if a seam is flagged.
data Options {
  outlines: cli.File,  // the traced pattern pieces, in the base size
  rules: cli.File,     // the size chart, and how the pieces change between sizes
  client: cli.File,    // the client's measurements
  out: cli.File,       // where to write the new outlines
}

Options is cli.Cli {
  outlines as "OUTLINES", rules as "RULES", client as "CLIENT", out as "-o --out FILE"
}

table Trouble | exit_code: u8 {
  bad_input   | 2
  misfit      | 3
  lost_output | 4
}

type Failure { trouble: Trouble, message: Text }

fn bad_input(message: Str) -> Failure { Failure { trouble: :bad_input, message } }

fn mistake_in(file: cli.File, mistake: Mistake) -> Failure {
  line = if mistake.line is some(number) { ":{number}" } else { "" }
  bad_input("{file.path()}{line}: {mistake.message}")
}

fn read_input(file: cli.File, out: cli.File) -> List<u8> {
  {
    if io.is_same_file(file.path(), out.path()) {
      fail bad_input("{file.path()} is an input, so it can't be the output too")
    }

    io.read(file.path())
  } catch io.Error(e) {
    fail bad_input(e.unquoted())
  }
}

// Returns whether any seam is flagged.
fn run(options: Options) -> Bool {
  traced = read_input(options.outlines, options.out)
  pieces = outlines.read(traced) catch e { fail mistake_in(options.outlines, e) }
  rules_text = read_input(options.rules, options.out)
  rules = Rules.read(rules_text) catch e { fail mistake_in(options.rules, e) }
  all_seams = rules.check(pieces) catch e { fail mistake_in(options.rules, e) }
  client = Client.read(read_input(options.client, options.out), rules) catch Mistake(e) {
    fail mistake_in(options.client, e)
  }

  fitted = fitting.fit(pieces, rules, client) catch e {
    fail match e {
      Mistake(mistake) => mistake_in(options.rules, mistake)
      fitting.Misfit(misfit) => Failure {
        trouble: :misfit,
        message: "{misfit.piece} can't be made to fit: {misfit.message}",
      }
    }
  }

  comparisons = seams.compare(all_seams, pieces.all, fitted.shapes)
  sizes = report.measurements(rules, client, fitted.extras)
  {
    io.save(options.out.path(), outlines.rewrite(traced, pieces.all, fitted.shapes))
    io.write_stdout("{sizes}\n{report.seam_table(comparisons)}")
  } catch e {
    fail Failure { trouble: :lost_output, message: e.unquoted() }
  }

  comparisons.any(seam => seam.is_flagged)
}

fn main() -> u8 {
  options = cli.read<Options>("gown-blend") catch e { return cli.report(e) }
  has_flags = run(options) catch e {
    return io.report(e.trouble.exit_code, "gown-blend: {system.unquoted_line(e.message)}")
  }

  if has_flags { 1 } else { 0 }
}
