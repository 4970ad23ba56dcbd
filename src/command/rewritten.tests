// A draft that's rewritten during a run.
import sim
import tasks
import server/scenarios { CommandResult, read_file, run_command }
import ../main { whole_and_in_pieces, with_tool }
import ../plain
import ../samples { header }

// A stack with a long note between its ends, so that no one read gets both of them.
fn long_draft(bottom: Str, top: Str) -> Text {
  "{header.trim_end()},note\nS,1,{bottom},A,1,9,,{"n".repeat(70_000)}\nS,2,{top},A,1,9,,\n"
}

// Rewrites plan.csv in place, just before one of the tool's file operations. Returns false if the
// tool ended before that one.
fn is_rewritten_at(operation: Int, before: Str, after: Str) -> Bool {
  scenarios.write_file("plan.csv", before)
  _ = tasks.sleep(1s)  // The file's time has to change.
  (result, rewrite) = sim.pause_at_file_operation(
    operation,
    1m,
    () => run_command("plan.csv -p A -o new.csv"),
    _ => scenarios.write_file("plan.csv", after),
  )

  // The answer is the one for the draft as it was, or as it is.
  answer = (result, read_file("new.csv") else "")
  expect [before, after].any(draft => {
    expected = plain.run(draft, ["A"], false) catch _ { panic("it has no mistake") }
    answer == (CommandResult { stdout: expected.report }, expected.proposed)
  })

  rewrite is not none
}

test "a draft that's rewritten while it's read isn't mixed with its old rows" with scenarios {
  with_tool(() => {
    _ = is_rewritten_at(each(1..=12), long_draft("old-1", "old-2"), long_draft("new-1", "new-2"))
  })
}

// Every row has the version, and one in the middle is longer than a read.
fn versioned_draft(version: Str, row_count: Size) -> Text {
  rows = List.filled_by(row_count, row => {
    note = "n".repeat(if row == 3 { 70_000 } else { 60 })
    "S{row / 2},{row % 2},{version}-{row},A,1,9,,{note}\n"
  })

  "{header.trim_end()},note\n{rows.join("")}"
}

test "however and whenever a draft is rewritten, the answer is for one version" with scenarios {
  (version, row_count) = each(("new", 5), ("new", 6), ("new", 7), ("old", 7))
  operation = each(1..=40)
  whole_and_in_pieces(() => {
    was_rewritten =
      is_rewritten_at(operation, versioned_draft("old", 6), versioned_draft(version, row_count))
    if operation == 40 { expect not was_rewritten }  // So no operation was left out.
  })
}
