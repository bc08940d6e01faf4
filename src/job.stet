// The course of one client's gown. Its pieces are fitted, and if a flagged seam may be trued,
// they're fitted again with that truing. Then the tables are made, and are added as a record.
import io
import ./alteration { Alteration, Plan }
import ./client { Client }
import ./files { Input, Output }
import ./fitting { Misfit }
import ./record
import ./report
import ./rules { Rules }
import ./seams { Comparison, Seam }
import ./spelling
import ./statements { Mistake }
import ./truing

// The workroom's three files. The outlines have been opened, and the other two have been read.
pub data Job { input: read Input, rules: read Rules, client: read Client }

// Why there's no gown.
pub type Refusal =
  | unreadable_outlines(io.Error)  // This includes a change that the file's size or times show.
  | changed_outlines               // They show none, but two readings of it disagree.
  | mistake_in_outlines(Mistake)
  | mistake_in_rules(Mistake)
  | misfit(Misfit)

// What's to be saved, and what's to be said about it.
pub data Pattern { output: Output, summary: Summary }

pub data Summary { tables: Text, has_flags: Bool }

// Whether this is a whole gown with one record of its own tables, or with none for the base size.
pub spec fn is_finished(text: [u8]) -> Bool {
  any Job.make_gown(job, _) returned gown {
    is_whole_gown(gown.output.added)
      and text
        == if job.client.is_base(job.rules) {
          gown.output.added
        } else {
          record.appended(gown.output.added, gown.summary.tables)
        }
  }
}

spec fn is_whole_gown(text: [u8]) -> Bool {
  (any alteration.alter returned done { done.is_whole() and text == done.output.added })
    and after alteration.alter returned _ { Input.check_unchanged returned _ }
}

// Whether the rows compare the seams of the gown that has this text.
spec fn describes(rows: [Comparison], text: [u8]) -> Bool {
  any seams.compare(_, lengths) returned compared {
    compared == rows and any alteration.alter returned done {
      done.output.added == text and done.measured.changes == lengths.changes
    }
  }
}

// A client of the base size gets no record, since she has to get the original outlines back
// exactly.
pub fn Job.make_gown_with_record(self, take output: Output) -> Pattern {
  proved require output.added.is_empty()
  claim if succeeds { is_finished(result.output.added) }
  claim every contents: List<u8> {
    if succeeds and @client.is_base(@rules) and @input.holds(contents) {
      result.output.added == contents
    }
  }

  var gown = @make_gown(output)
  if not @client.measures_as_base(@rules) { record.add(edit gown.output, gown.summary.tables) }
  gown
}

// Puts the new outlines in the output, trued if need be, and makes their tables.
pub fn Job.make_gown(self, take output: Output) -> Pattern {
  proved require output.added.is_empty()
  claim if succeeds { is_whole_gown(result.output.added) }

  // Every line is kept, with every title, mark and comment.
  claim every contents: List<u8> {
    if succeeds and @input.holds(contents) {
      spelling.has_same_lines(contents, result.output.added)
    }
  }

  // The seams are compared on the gown that's saved. Those rows make the table and the exit code.
  claim if succeeds {
    any report.seam_table(rows, _) returned _ {
      describes(rows, result.output.added)
        and result.summary.has_flags == rows.any(row => row.is_flagged)
    }
  }

  // Truing does no harm: the table flags no seam that was trued, or that met in the untrued gown.
  claim before report.seam_table(rows, moved) {
    truing.meets_where_trued(moved, rows)
      and every seams.compare returned earlier { truing.keeps_seams(earlier, rows) }
  }

  // A client of the base size is never a misfit, and gets the original outlines, byte for byte.
  claim if @client.is_base(@rules) { never fails Refusal.misfit(_) }
  claim every contents: List<u8> {
    if succeeds and @client.is_base(@rules) and @input.holds(contents) {
      result.output.added == contents
    }
  }

  plan = Plan.make(@input, @rules, @client) catch e { fail Refusal.unreadable_outlines(e) }
  untrued = @follow_plan(plan, output)
  if @client.measures_as_base(@rules) or not truing.is_needed(untrued.seams, untrued.comparisons) {
    return untrued.into_pattern()
  }

  @refit_trued(untrued).into_pattern()
}

// A gown whose pieces all fit, and have gone to the output.
data Fitted { plan: Plan, done: Alteration, seams: List<Seam>, comparisons: List<Comparison> }

spec fn Fitted.is_ready(self) -> Bool {
  @done.is_whole()
    and is_whole_gown(@done.output.added)
    and describes(@comparisons, @done.output.added)
}

// Goes through the outlines once, fits each piece, and compares the seams. If there's no plan, that
// finds the mistake which kept it from being made.
fn Job.follow_plan(self, take maybe_plan: Plan?, take output: Output) -> Fitted {
  from maybe_plan
  proved require output.added.is_empty()
  claim if succeeds { result.is_ready() and maybe_plan?.trued == result.plan.trued }
  claim if succeeds {
    every seams.compare returned rows { rows == result.comparisons }
  }

  claim every contents: List<u8> {
    if succeeds and @input.holds(contents) {
      spelling.has_same_lines(contents, result.done.output.added)
        and if alteration.is_for_base(maybe_plan) { result.done.output.added == contents }
    }
  }

  done = read_unchanged(@input, () => alteration.alter(@input, maybe_plan, output))
  all_seams = check_rules(@rules, done)

  // If only the first reading met a mistake, the outlines changed too soon for their times to show
  // it.
  plan = maybe_plan else fail Refusal.changed_outlines
  if not done.are_graded { panic("files with no mistake have a grade for every piece") }
  done.check_fit(plan) catch e {
    fail match e {
      Mistake(mistake) => Refusal.mistake_in_rules(mistake)
      Misfit(misfit) => Refusal.misfit(misfit)
    }
  }

  comparisons = seams.compare(all_seams, done.measured)
  Fitted { plan, done, seams: all_seams, comparisons }
}

// Fits the gown again with its seams trued, in place of what the output has.
fn Job.refit_trued(self, take untrued: Fitted) -> Fitted {
  proved require untrued.done.is_whole() and not @client.is_base(@rules)
  claim if succeeds { result.is_ready() }
  claim every contents: List<u8> {
    if succeeds and @input.holds(contents) {
      spelling.has_same_lines(contents, result.done.output.added)
    }
  }

  claim if succeeds {
    truing.keeps_seams(untrued.comparisons, result.comparisons)
      and truing.meets_where_trued(result.plan.trued, result.comparisons)
  }

  claim if succeeds {
    every seams.compare returned rows { rows == result.comparisons }
  }

  found = read_unchanged(@input, () => {
    truing.find(@input, untrued.plan, untrued.done, untrued.seams) catch Mistake(_) {
      panic("the rules have been checked against these pieces")
    }
  })

  plan = Plan.of_truing(@rules, @client, found else fail Refusal.changed_outlines)
  before = take untrued.comparisons
  var output = untrued.done.into_output()
  output.clear()
  trued = @follow_plan(plan, output)

  // The nudges were tried on this gown, so they can only do harm if its outlines changed unseen.
  if not truing.is_harmless(trued.plan.trued, before, trued.comparisons) {
    fail Refusal.changed_outlines
  }

  trued
}

fn Fitted.into_pattern(take self) -> Pattern {
  proved require @done.is_whole()

  measurements = report.measurements(@plan.rules, @plan.client, @done.girths, @plan.extras)
  summary = Summary {
    tables: "{measurements}\n{report.seam_table(@comparisons, @plan.trued)}",
    has_flags: @comparisons.any(seam => seam.is_flagged),
  }

  Pattern { output: @done.into_output(), summary }
}

// Fails with the outlines' first mistake, or else with that of any rules. It fits nothing.
pub fn check_files(input: Input, rules: Rules? = none) {
  done = read_unchanged(input, () => alteration.alter(input, none, Output()))
  if rules is some(book) { _ = check_rules(book, done) }
}

fn check_rules(rules: Rules, done: Alteration) -> List<Seam> {
  rules.check(done.pieces, done.are_graded) catch e { fail Refusal.mistake_in_rules(e) }
}

// What `pass` makes of the outlines only counts if they haven't changed since they were opened.
// That goes for a mistake too, which may be in neither version.
fn read_unchanged<T: Owned>(input: Input, pass: fn() -> T fails Mistake | io.Error) -> T {
  {
    found = pass() catch Mistake(e) {
      input.check_unchanged()
      fail Refusal.mistake_in_outlines(e)
    }

    input.check_unchanged()
    found
  } catch io.Error(e) {
    fail Refusal.unreadable_outlines(e)
  }
}
