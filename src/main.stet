// restack PLAN --ports A,B,C [--max-inversion KG] [--min-saving N] [--out FILE] [--summary]
//
// Reads a draft plan, reorders each stack for fewer extra lifts, and prints a report.
import cli
import io
import system { OpenFile }
import ./job { Job, Results }
import ./pieces
import ./plan { Plan }
import ./report { Excerpt }
import ./route { Route }
import ./saving { Replaced }
import ./source { Source }
import ./stack {
  Kilograms, MinSaving, max_saving, no_inversion_limit, not_kilograms, parse_kilograms,
}

// Reorders the containers within each stack of a draft plan, for fewer extra lifts. PLAN is a CSV
// file, or - for standard input, with the columns stack, tier, container, destination, weight_kg,
// limit_kg and pinned.
//
// An order's inversion is the most by which a container outweighs one anywhere below it.
// --max-inversion limits it for every stack. In an optional column, max_inversion_kg, the smallest
// value on a stack's rows replaces that, and blanks say nothing. Both take whole kilograms, from 0
// to 1,000,000,000. A stack with a limit also tries a fifth ordering, "unloading, steady".
//
// A stack's allowance is its limit, or its draft's inversion if that's more. The fewest lifts
// within it wins, and a valid draft is changed only to save lifts. Load limits come first, so a
// repair that can't stay within the allowance gets the smallest inversion that it can.
//
// The report lists the weight conflicts, where the allowance rules out an unloading order that
// would save lifts, and the stacks that are over their limit.
//
// --min-saving N leaves a valid stack as drafted, and counts it as kept, if its best order saves
// fewer than N extra lifts over the voyage. That alone is no conflict. An overloaded stack is still
// repaired, whatever that saves. N is a whole number from 1 to 1,000,000,000.
data Options {
  plan: cli.FileOrDash,
  ports: Text,           // the ports in the order of their calls, such as SGSIN,AEJEA,NLRTM
  max_inversion: Text?,  // the most by which a container should outweigh one below it
  min_saving: Text?,     // the fewest extra lifts that a valid stack is reordered to save
  out: cli.File?,        // also save the proposed plan, as CSV
  summary: Bool,         // print only the totals, and stacks that are flagged or over allowance
}

Options is cli.Cli {
  plan as "PLAN",
  ports as "-p --ports PORTS",
  max_inversion as "--max-inversion KG",
  min_saving as "--min-saving N",
  out as "-o --out"
}

// It's read as a cell is, since cli would also accept a sign.
fn Options.parse_max_inversion(self) -> Kilograms {
  text = @max_inversion else return no_inversion_limit
  parse_kilograms(text) else fail Failure.bad_input("--max-inversion \"{text}\" {not_kilograms}")
}

fn Options.parse_min_saving(self) -> MinSaving? {
  text = try @min_saving
  if text.parse_digits(10) is some(number) and 1 <= number <= max_saving { return number }
  fail Failure.bad_input(
    "--min-saving \"{text}\" isn't a whole number from 1 to {Int(max_saving).with_commas()}"
  )
}

// The ways that a run can fail. Each one holds the message for the user.
type Failure = bad_input(Text) | write_failed(Text)

fn Failure.unreadable(error: io.Error) -> Failure { :bad_input("{error}") }

fn Failure.not_saved(error: io.Error) -> Failure {
  :write_failed("the proposed plan wasn't saved: {error}")
}

fn refuse_to_overwrite_draft(options: Options) {
  out = options.out else return
  draft = (source.stat(options.plan.path()) catch e { fail Failure.unreadable(e) }) else return
  earlier = (io.stat(out.path()) catch e { fail Failure.not_saved(e) }) else return
  if draft.is_same_file(earlier) { fail Failure.bad_input("--out would overwrite the draft") }
}

// What's left to do once the plan is solved and saved: to print the report, and to free any file
// that the save replaced.
data Answer { excerpts: List<Excerpt>, replaced: Replaced = Replaced.nothing() }

// Pieces are quicker, but don't take every plan and can't say what's wrong with one. So if they
// give no answer, this starts again with the whole plan.
fn solve_and_save(take source: Source, job: Job, out: Path?) -> Answer {
  if try_in_pieces(source, job, out) is some(answer) { return answer }
  results = job.solve_whole(read_whole(source, job))
  save_afterward(results, out)
}

fn try_in_pieces(source: Source, job: Job, out: Path?) -> Answer? {
  if source.size() <= job.piece_size { return none }
  if out is some(path) and saving.can_save(path) { return save_piece_by_piece(source, job, path) }

  // What goes to a pipe, a device or a link can't be taken back, so it waits for the last piece.
  save_afterward(try solve_in_pieces(source, job, none), out)
}

// Returns none if anything goes wrong, even with the save.
fn save_piece_by_piece(source: Source, job: Job, out: Path) -> Answer? {
  saving.until_stopped(out, () => {
    (results, replaced) = saving.save(out, file => solve_in_pieces(source, job, file)) catch _ {
      return none
    }

    Answer { excerpts: take results.excerpts, replaced }
  })
}

fn solve_in_pieces(source: Source, job: Job, out: read OpenFile?) -> Results? {
  pieces.solve(source, job, out) catch _ { none }
}

// This takes rows in any order, and finds a plan's first mistake. The text is as large as the
// proposed plan, so it's freed here before that's made.
fn read_whole(take source: Source, job: Job) -> Plan {
  bytes = source.read_all() catch e { fail Failure.unreadable(e) }
  text = bytes.into_text() else fail Failure.bad_input("the plan isn't UTF-8 text")
  Plan.parse(text, job.route, job.max_inversion) catch e {
    fail Failure.bad_input("line {e.line}: {e.message}")
  }
}

fn save_afterward(take results: Results, out: Path?) -> Answer {
  if out is some(path) { save_parts(results.proposed, path) }
  Answer { excerpts: take results.excerpts }
}

fn save_parts(parts: [List<u8>], out: Path) {
  failure: Failure? = saving.until_stopped(out, () => {
    io.save_or_print(out, add => for part in parts { add(part) }) catch e {
      return Failure.not_saved(e)
    }

    none
  })

  if failure is some(reason) { fail reason }
}

fn print(lines: [u8]) { io.with_stdout(add => add(lines)) }

// Returns the number of stacks that were flagged.
fn run(options: Options, route: Route, piece_size: Size) -> Size {
  job = Job {
    route,
    max_inversion: options.parse_max_inversion(),
    min_saving: options.parse_min_saving(),
    is_summary: options.summary,
    is_saved: options.out is not none,
    piece_size,
  }

  refuse_to_overwrite_draft(options)
  source = Source.open(options.plan.path()) catch e { fail Failure.unreadable(e) }

  // The report comes second, since a reader that closes its pipe ends the program.
  Answer { excerpts, replaced } = solve_and_save(source, job, options.out?.path())
  replaced.free_during(() => report.print(route, excerpts, job.min_saving, print)) catch e {
    fail Failure.write_failed("the report is incomplete: {e}")
  }

  report.count(excerpts, :flagged)
}

// Prints the message on standard error, with any control characters escaped, and returns the code.
fn report_error(exit_code: u8, message: Str) -> u8 {
  io.report(exit_code, "restack: {system.unquoted_line(message)}")
}

fn main() -> u8 { restack(pieces.usual_size) }

// Tests pass a small `piece_size`, so that a short plan has many pieces.
fn restack(piece_size: Size) -> u8 {
  options = cli.read<Options>("restack", reject_repeats: true) catch e { return cli.report(e) }
  route = Route.parse(options.ports) catch e {
    return cli.report(cli.invalid("restack", e.message))
  }

  flagged = run(options, route, piece_size) catch failure {
    return match failure {
      :bad_input(message) => report_error(2, message)
      :write_failed(message) => report_error(3, message)
    }
  }

  if flagged == 0 { return 0 }
  report_error(1, "no valid order was found for {flagged.with_noun("stack", "stacks")}")
}
