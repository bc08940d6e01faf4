// The command: its arguments, its files and its exit codes. job.stet makes the gown.
import cli
import cores
import io
import system { Disk }
import ./client { Client }
import ./files { Input }
import ./job { Job, Refusal }
import ./rules { Rules }
import ./statements { Mistake }

// Nothing is saved but a gown whose pieces all fit, from outlines that didn't change as they were
// read, and its record. What's true of such a gown is claimed in job.stet and alteration.stet.
claim before files.finish(output, _) { job.is_finished(output.added) }
claim before io.save(_, text, _) { job.is_finished(text) }
claim never uses Disk.publish except [files.finish, io.save]

// The tables that are printed are the ones in the record.
claim before io.write_stdout(printed) {
  every Job.make_gown returned gown { printed == gown.summary.tables.bytes }
}

// Reshapes a gown's pattern pieces for a client whose bust, waist and hips are different sizes,
// and compares the edges that get sewn together. Exits with 1 if a seam is flagged.
data Options {
  outlines: cli.File,  // the traced pattern pieces, in the base size
  rules: cli.File,     // the size chart, and how the pieces change between sizes
  client: cli.File,    // the client's measurements
  out: cli.File,       // where to write the new outlines
}

Options is cli.Cli {
  outlines as "OUTLINES", rules as "RULES", client as "CLIENT", out as "-o --out FILE"
}

table Trouble | exit_code: u8 {
  bad_input   | 2
  misfit      | 3
  lost_output | 4
}

type Failure { trouble: Trouble, message: Text }

fn bad_input(message: Str) -> Failure { Failure { trouble: :bad_input, message } }

fn lost_output(error: io.Error) -> Failure {
  Failure { trouble: :lost_output, message: error.unquoted() }
}

fn mistake_in(file: cli.File, mistake: Mistake) -> Failure {
  line = if mistake.line is some(number) { ":{number}" } else { "" }
  bad_input("{file.path()}{line}: {mistake.message}")
}

fn explain(refusal: Refusal, options: Options) -> Failure {
  claim (result.trouble == :misfit) == (refusal is :misfit(_))

  match refusal {
    :unreadable_outlines(error) => bad_input(error.unquoted())
    :changed_outlines => bad_input(io.error(options.outlines.path(), :changed).unquoted())
    :mistake_in_outlines(mistake) => mistake_in(options.outlines, mistake)
    :mistake_in_rules(mistake) => mistake_in(options.rules, mistake)
    :misfit(misfit) => Failure {
      trouble: :misfit,
      message: "{misfit.piece} can't be made to fit: {misfit.message}",
    }
  }
}

fn open_input<T: Owned>(file: cli.File, out: cli.File, open: fn(Path) -> T fails io.Error) -> T {
  {
    if is_same_file(file.path(), out.path()) {
      fail bad_input("{file.path()} is an input, so it can't be the output too")
    }

    open(file.path())
  } catch io.Error(e) {
    fail bad_input(e.unquoted())
  }
}

// A path that can't be followed is left to be reported when it's opened or saved to.
fn is_same_file(input: Path, out: Path) -> Bool {
  io.is_same_file(input, out) catch io.Error { reason: :denied | :invalid, .. } { false }
}

fn read_input(file: cli.File, out: cli.File) -> List<u8> {
  open_input(file, out, path => io.read(path))
}

fn read_client(options: Options, rules: Rules) -> Client {
  Client.read(read_input(options.client, options.out), rules) catch Mistake(e) {
    fail mistake_in(options.client, e)
  }
}

// Returns whether any seam is flagged.
//
// Mistakes are reported in the order of the files, since one in the outlines can make good rules
// look wrong. So where a later file fails early, the earlier ones are still read to their ends.
fn run(options: Options) -> Bool {
  input = open_input(options.outlines, options.out, path => Input.open(path))

  // Starting the other cores takes longer than a small pattern does.
  if input.size() <= input.page_bytes { cores.at_most(1) }
  rules_text = read_input(options.rules, options.out) catch e {
    job.check_files(input)
    fail e
  }

  rules = Rules.read(rules_text) catch e {
    job.check_files(input)
    fail mistake_in(options.rules, e)
  }

  client = read_client(options, rules) catch e {
    job.check_files(input, rules)
    fail e
  }

  summary = files.save(options.out.path(), input.size(), (take output) => {
    pattern = Job { input, rules, client }.make_gown_with_record(output)
    (pattern.output, pattern.summary)
  }) catch io.Error(e) {
    fail lost_output(e)
  }

  io.write_stdout(summary.tables) catch e { fail lost_output(e) }
  summary.has_flags
}

fn main() -> u8 {
  options = cli.read<Options>("gown-blend") catch e { return cli.report(e) }
  has_flags = run(options) catch e {
    failure = match e {
      Failure(failure) => failure
      Refusal(refusal) => explain(refusal, options)
    }

    return io.report(
      failure.trouble.exit_code,
      "gown-blend: {system.unquoted_line(failure.message)}",
    )
  }

  if has_flags { 1 } else { 0 }
}
