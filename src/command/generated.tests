// Generated and damaged plans. The answers are compared with those of src/plain.tests.
import system
import tasks
import server/scenarios { read_file, run_command }
import ../listing { Listing }
import ../main {
  example, plan_in_pieces, ports, refusal, whole_and_in_pieces, with_small_pieces, with_tool,
}
import ../model { SmallSaving, SmallWeight }
import ../plain
import ../plan { Plan }
import ../proposed
import ../report { Excerpt }
import ../route { Route }
import ../samples { header }
import ../stack { Kilograms, MinSaving, no_inversion_limit }
import ../stowage

fn flags(is_summary: Bool, max_inversion: Kilograms?, min_saving: MinSaving?) -> Text {
  var text: Text = if is_summary { "--summary" } else { "" }
  if max_inversion is some(limit) { text.add(" --max-inversion {limit}") }
  if min_saving is some(lifts) { text.add(" --min-saving {lifts}") }
  text
}

fn message_for(mistake: plain.Mistake) -> Text {
  "{system.unquoted_line("line {mistake.line}: {mistake.message}")}"
}

// Runs the tool on a plan for `samples.ports`, and compares all that it writes with the plain
// one's.
fn expect_plain_output(
  text: Str,
  is_summary: Bool,
  max_inversion: Kilograms? = none,
  min_saving: MinSaving? = none,
) {
  scenarios.write_file("plan.csv", text)
  scenarios.write_file("new.csv", "untouched")
  flag = flags(is_summary, max_inversion, min_saving)
  arguments = "plan.csv -p '{samples.ports.join(",")}' -o new.csv {flag}"
  expected = plain.run(text, samples.ports, is_summary, max_inversion, min_saving) catch mistake {
    expect refusal(arguments) == message_for(mistake)
    return
  }

  result = run_command(arguments)
  expect result.stdout == expected.report
  expect read_file("new.csv") == expected.proposed
  expect result.exit_code == if expected.flagged > 0 { 1 } else { 0 }
}

test "a generated plan gets the plain version's output" (seed: u32, is_summary: Bool)
    with scenarios {
  with_tool(() => expect_plain_output(samples.any_plan(seed, 20), is_summary))
}

test "a generated plan in pieces gets the plain version's output" (seed: u32, is_summary: Bool)
    with scenarios {
  with_small_pieces(() => expect_plain_output(samples.any_plan(seed, 20), is_summary))
}

test "a plan in pieces gets the same report without --out" (seed: u32, is_summary: Bool)
    with scenarios {
  text = samples.any_plan(seed, 20)
  arguments = "- -p '{samples.ports.join(",")}' {flags(is_summary, none, none)}"
  with_small_pieces(() => {
    expected = plain.run(text, samples.ports, is_summary) catch mistake {
      expect refusal(arguments, text) == message_for(mistake)
      return
    }

    result = run_command(arguments, text)
    expect result.stdout == expected.report
    expect result.exit_code == if expected.flagged > 0 { 1 } else { 0 }
  })
}

test "a generated plan gets the plain version's output with --max-inversion" (
  seed: u32,
  is_summary: Bool,
  limit: SmallWeight,
) with scenarios {
  whole_and_in_pieces(() => {
    expect_plain_output(samples.any_plan(seed, 20), is_summary, limit)
  })
}

test "a generated plan gets the plain version's output with --min-saving" (
  seed: u32,
  is_summary: Bool,
  limit: SmallWeight?,
  min_saving: SmallSaving,
) with scenarios {
  max_inversion = limit.map(small => Kilograms(small))
  whole_and_in_pieces(() => {
    expect_plain_output(samples.any_plan(seed, 20), is_summary, max_inversion, min_saving)
  })
}

// The usual rows are read by other code than the rest, and have at most eight digits in a number.
test "a stack in a later piece may weigh the most that's allowed, but no more" with scenarios {
  top_weight = each(10, 11)
  heavy = List.filled_by(10, tier => "T,{tier},heavy-{tier},A,99999999,99999999,\n").join("")
  text = plan_in_pieces().replace(",B,", ",SGSIN,") + heavy + "T,10,top,A,{top_weight},0,\n"
  with_small_pieces(() => {
    expect_plain_output(text, false)
    expect (read_file("new.csv") == "untouched") == (top_weight == 11)
  })
}

test "a header that's longer than a piece, or has a column twice, is read as usual" with scenarios {
  heading = each("n".repeat(200), " TIER")
  rows = plan_in_pieces().trim_prefix(header).replace(",B,", ",SGSIN,").replace("\n", ",1\n")
  with_small_pieces(() => expect_plain_output("{header.trim_end()},{heading}\n{rows}", false))
}

// Changes one byte of the example, or truncates it there.
test "a damaged plan is refused or reported, with no panic or hang" (position: u16, new_byte: u8?) {
  var input = copy example
  index = Int(position) % input.size
  max_inversion: Kilograms = each(no_inversion_limit, 5_000)
  if new_byte is some(byte) { input[index] = byte } else { input.truncate(index) }
  _ = tasks.isolated(limits: tasks.Limits { cpu: :total(1s), memory: 1 << 28 }, () => {
    route = Route.parse(ports)
    text = input.utf8_lossy()
    plan = Plan.parse(text, route, max_inversion) catch _ { return 0 }
    stowed = stowage.stow(plan.drafts, route.names.size)
    var scratch = Listing.new()
    report.print(route, [Excerpt.of(plan, stowed, false, edit scratch)], none, _ => {})
    proposed.rows(plan, stowed).size
  })
}
