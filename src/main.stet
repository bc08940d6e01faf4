// The command.
import cli
import cores
import io
import system { Disk }
import ./alteration { Alteration, Plan }
import ./client { Client }
import ./files { Input, Output }
import ./fitting { Misfit }
import ./nudges { Truing }
import ./record
import ./report
import ./rules { Rules }
import ./seams { Comparison, Seam }
import ./spelling
import ./statements { Mistake }
import ./truing

// Nothing is saved but a gown whose pieces all fit, from outlines that didn't change as they were
// read, and its record. What's true of such a gown is claimed in alteration.stet.
claim before files.finish(output, _) { is_finished(output.added) }
claim before io.save(_, text, _) { is_finished(text) }
claim never uses Disk.publish except [files.finish, io.save]

// The tables that are printed are the ones in the record.
claim before io.write_stdout(printed) {
  every fit_gown returned gown { printed == gown.1.0.bytes }
}

// Whether this is a whole gown with one record of its own tables, or with none for the base size.
spec fn is_finished(text: [u8]) -> Bool {
  any fit_gown(_, _, rules, client, _) returned (gown, (tables, _)) {
    is_whole_gown(gown.added)
      and text
        == if client.is_base(rules) { gown.added } else { record.appended(gown.added, tables) }
  }
}

spec fn is_whole_gown(text: [u8]) -> Bool {
  (any alteration.alter returned done { done.is_whole() and text == done.output.added })
    and after alteration.alter returned _ { Input.check_unchanged returned _ }
}

// Reshapes a gown's pattern pieces for a client whose bust, waist and hips are different sizes,
// and compares the edges that get sewn together. Exits with 1 if a seam is flagged.
data Options {
  outlines: cli.File,  // the traced pattern pieces, in the base size
  rules: cli.File,     // the size chart, and how the pieces change between sizes
  client: cli.File,    // the client's measurements
  out: cli.File,       // where to write the new outlines
}

Options is cli.Cli {
  outlines as "OUTLINES", rules as "RULES", client as "CLIENT", out as "-o --out FILE"
}

table Trouble | exit_code: u8 {
  bad_input   | 2
  misfit      | 3
  lost_output | 4
}

type Failure { trouble: Trouble, message: Text }

fn bad_input(message: Str) -> Failure { Failure { trouble: :bad_input, message } }

fn mistake_in(file: cli.File, mistake: Mistake) -> Failure {
  line = if mistake.line is some(number) { ":{number}" } else { "" }
  bad_input("{file.path()}{line}: {mistake.message}")
}

fn open_input<T: Owned>(file: cli.File, out: cli.File, open: fn(Path) -> T fails io.Error) -> T {
  {
    if is_same_file(file.path(), out.path()) {
      fail bad_input("{file.path()} is an input, so it can't be the output too")
    }

    open(file.path())
  } catch io.Error(e) {
    fail bad_input(e.unquoted())
  }
}

// A path that can't be followed is left to be reported when it's opened or saved to.
fn is_same_file(input: Path, out: Path) -> Bool {
  io.is_same_file(input, out) catch io.Error { reason: :denied | :invalid, .. } { false }
}

fn read_input(file: cli.File, out: cli.File) -> List<u8> {
  open_input(file, out, path => io.read(path))
}

fn alter(options: Options, input: Input, plan: Plan?, take output: Output) -> Alteration {
  proved require output.added.is_empty()

  {
    done = alteration.alter(input, plan, output) catch Mistake(e) {
      input.check_unchanged()
      fail mistake_in(options.outlines, e)
    }

    input.check_unchanged()
    done
  } catch io.Error(e) {
    fail bad_input(e.unquoted())
  }
}

fn check_rules(options: Options, rules: Rules, done: Alteration) -> List<Seam> {
  rules.check(done.pieces, done.are_graded) catch e { fail mistake_in(options.rules, e) }
}

// Returns whether any seam is flagged.
//
// Mistakes are reported in the order of the files, since one in the outlines can make good rules
// look wrong. So where a later file fails early, the earlier ones are still read to their ends.
fn run(options: Options) -> Bool {
  input = open_input(options.outlines, options.out, path => Input.open(path))

  // Starting the other cores takes longer than a small pattern does.
  if input.size() <= input.page_bytes { cores.at_most(1) }
  rules_text = read_input(options.rules, options.out) catch e {
    _ = alter(options, input, none, Output())
    fail e
  }

  rules = Rules.read(rules_text) catch e {
    _ = alter(options, input, none, Output())
    fail mistake_in(options.rules, e)
  }

  client = read_client(options, rules) catch e {
    _ = check_rules(options, rules, alter(options, input, none, Output()))
    fail e
  }

  (tables, has_flags) = files.save(options.out.path(), input.size(), (take output) => {
    fit_and_record(options, input, rules, client, output)
  }) catch io.Error(e) {
    fail lost_output(e)
  }

  io.write_stdout(tables) catch e { fail lost_output(e) }
  has_flags
}

fn lost_output(error: io.Error) -> Failure {
  Failure { trouble: :lost_output, message: error.unquoted() }
}

// As `fit_gown`, but the output ends with a record of the tables. A client of the base size gets
// none, since she has to get the original outlines back exactly.
fn fit_and_record(
  options: Options,
  input: Input,
  rules: Rules,
  client: Client,
  take output: Output,
) -> (Output, (Text, Bool)) {
  proved require output.added.is_empty()
  claim if succeeds { is_finished(result.0.added) }
  claim every contents: List<u8> {
    if succeeds and client.is_base(rules) and input.holds(contents) { result.0.added == contents }
  }

  (gown, (tables, has_flags)) = fit_gown(options, input, rules, client, output)
  var file = gown
  if not client.measures_as_base(rules) { record.add(edit file, tables) }
  (file, (tables, has_flags))
}

// Whether the rows compare the seams of the gown that has this text.
spec fn describes(rows: [Comparison], text: [u8]) -> Bool {
  any seams.compare(_, lengths) returned compared {
    compared == rows and any alteration.alter returned done {
      done.output.added == text and done.measured.changes == lengths.changes
    }
  }
}

// Returns the output with the new outlines in it, the tables, and whether any seam is flagged.
fn fit_gown(
  options: Options,
  input: Input,
  rules: Rules,
  client: Client,
  take output: Output,
) -> (Output, (Text, Bool)) {
  proved require output.added.is_empty()
  claim if succeeds { is_whole_gown(result.0.added) }

  // Every line is kept, with every title, mark and comment.
  claim every contents: List<u8> {
    if succeeds and input.holds(contents) { spelling.has_same_lines(contents, result.0.added) }
  }

  // The seams are compared on the gown that's saved. Those rows make the table and the exit code.
  claim if succeeds {
    any report.seam_table(rows, _) returned _ {
      describes(rows, result.0.added) and result.1.1 == rows.any(row => row.is_flagged)
    }
  }

  // Truing does no harm: the table flags no seam that was trued, or that met in the untrued gown.
  claim before report.seam_table(rows, moved) {
    truing.meets_where_trued(moved, rows)
      and every seams.compare returned earlier { truing.keeps_seams(earlier, rows) }
  }

  // A client of the base size is never a misfit, and gets the original outlines, byte for byte.
  claim if client.is_base(rules) { never fails Failure { trouble: :misfit, .. } }
  claim every contents: List<u8> {
    if succeeds and client.is_base(rules) and input.holds(contents) { result.0.added == contents }
  }

  plan = Plan.make(input, rules, client) catch e { fail bad_input(e.unquoted()) }
  untrued = fit_pieces(options, input, rules, plan, output)
  if client.measures_as_base(rules) or not truing.is_needed(untrued.seams, untrued.comparisons) {
    return untrued.with_tables()
  }

  true_seams(options, input, rules, client, untrued).with_tables()
}

// A gown whose pieces all fit, and have gone to the output.
data Fitted { plan: Plan, done: Alteration, seams: List<Seam>, comparisons: List<Comparison> }

spec fn Fitted.is_ready(self) -> Bool {
  @done.is_whole()
    and is_whole_gown(@done.output.added)
    and describes(@comparisons, @done.output.added)
}

fn fit_pieces(
  options: Options,
  input: Input,
  rules: Rules,
  take maybe_plan: Plan?,
  take output: Output,
) -> Fitted {
  from maybe_plan
  proved require output.added.is_empty()
  claim if succeeds { result.is_ready() and maybe_plan == result.plan }
  claim if succeeds {
    every seams.compare returned rows { rows == result.comparisons }
  }

  claim every contents: List<u8> {
    if succeeds and input.holds(contents) {
      spelling.has_same_lines(contents, result.done.output.added)
        and if alteration.is_for_base(maybe_plan) { result.done.output.added == contents }
    }
  }

  done = alter(options, input, maybe_plan, output)
  all_seams = check_rules(options, rules, done)

  // If only the first reading met a mistake, the outlines changed too soon for their times to show
  // it.
  plan = maybe_plan else fail changed_outlines(options)
  if not done.are_graded { panic("files with no mistake have a grade for every piece") }
  done.check_fit(plan) catch e {
    fail match e {
      Mistake(mistake) => mistake_in(options.rules, mistake)
      Misfit(misfit) => Failure {
        trouble: :misfit,
        message: "{misfit.piece} can't be made to fit: {misfit.message}",
      }
    }
  }

  comparisons = seams.compare(all_seams, done.measured)
  Fitted { plan, done, seams: all_seams, comparisons }
}

fn changed_outlines(options: Options) -> Failure {
  bad_input(io.error(options.outlines.path(), :changed).unquoted())
}

// Fits the gown again with its seams trued, in place of what the output has.
fn true_seams(
  options: Options,
  input: Input,
  rules: Rules,
  client: Client,
  take untrued: Fitted,
) -> Fitted {
  proved require untrued.done.is_whole() and not client.is_base(rules)
  claim if succeeds { result.is_ready() }
  claim every contents: List<u8> {
    if succeeds and input.holds(contents) {
      spelling.has_same_lines(contents, result.done.output.added)
    }
  }

  claim if succeeds {
    truing.keeps_seams(untrued.comparisons, result.comparisons)
      and truing.meets_where_trued(result.plan.trued, result.comparisons)
  }

  claim if succeeds {
    every seams.compare returned rows { rows == result.comparisons }
  }

  plan = Plan.of_truing(rules, client, find_truing(options, input, untrued))
  before = take untrued.comparisons
  var output = untrued.done.into_output()
  output.clear()
  trued = fit_pieces(options, input, rules, plan, output)

  // The nudges were tried on this gown, so they can only do harm if its outlines changed unseen.
  if not truing.is_harmless(trued.plan.trued, before, trued.comparisons) {
    fail changed_outlines(options)
  }

  trued
}

fn find_truing(options: Options, input: Input, untrued: Fitted) -> Truing {
  {
    found = truing.find(input, untrued.plan, untrued.done, untrued.seams) catch Mistake(_) {
      panic("the rules have been checked against these pieces")
    }

    input.check_unchanged()
    found else fail changed_outlines(options)
  } catch io.Error(e) {
    fail bad_input(e.unquoted())
  }
}

fn Fitted.with_tables(take self) -> (Output, (Text, Bool)) {
  proved require @done.is_whole()

  measurements = report.measurements(@plan.rules, @plan.client, @done.girths, @plan.extras)
  tables = "{measurements}\n{report.seam_table(@comparisons, @plan.trued)}"
  (@done.into_output(), (tables, @comparisons.any(seam => seam.is_flagged)))
}

fn read_client(options: Options, rules: Rules) -> Client {
  Client.read(read_input(options.client, options.out), rules) catch Mistake(e) {
    fail mistake_in(options.client, e)
  }
}

fn main() -> u8 {
  options = cli.read<Options>("gown-blend") catch e { return cli.report(e) }
  has_flags = run(options) catch e {
    return io.report(e.trouble.exit_code, "gown-blend: {system.unquoted_line(e.message)}")
  }

  if has_flags { 1 } else { 0 }
}
