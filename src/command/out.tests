// --out, which saves the proposed plan whole or not at all.
import sim
import unix
import server/scenarios {
  CommandResult, check_all_or_nothing, read_file, run_command, start_command,
}
import ../main {
  example, example_report, files, plan_in_pieces, ports, refusal, whole_and_in_pieces,
  with_small_pieces, with_tool,
}
import ../plain
import ../samples { header }

const example_proposal: [u8] = embed "../../examples/proposed.csv"

test "--out saves the proposed plan, and a second run finds nothing to change" with scenarios {
  proposal = example_proposal.utf8_lossy()
  with_tool(() => {
    expect run_command("draft.csv -p {ports} -o new.csv").stdout == example_report.utf8_lossy()
    expect read_file("new.csv") == proposal
    expect run_command("new.csv -p {ports} -o again.csv").exit_code == 1
    expect read_file("again.csv")
      == proposal.replace("improved", "kept").replace("repaired", "kept")
  })
}

test "--out keeps the headings, the other columns and the order of the rows" with scenarios {
  headings = "\u{feff}Note,Stack,Tier,Container,Destination,Weight_kg,Limit_kg,Pinned"
  input = "{headings}\r\n\"a,\nb\",S,84,c1,B,1,9,\r\n,T,2,c2,A,1,9,\r\n\r\né,S,082,c3,A,1,9,no"
  with_tool(() => {
    expect run_command("- -p A,B -o new.csv", input: input).exit_code == 0
    expect read_file("new.csv")
      == "{headings},stack_result\n"
        + "\"a,\nb\",S,082,c1,B,1,9,,improved\n,T,2,c2,A,1,9,,kept\né,S,84,c3,A,1,9,no,improved\n"
  })
}

test "--out isn't written over the draft, or for a bad plan" with scenarios {
  with_tool(() => {
    expect refusal("draft.csv -p {ports} -o ./draft.csv") == "--out would overwrite the draft"
    expect refusal("draft.csv -p A -o new.csv") is not none
  })
}

test "a mistake in the last piece leaves no file behind" with scenarios {
  with_small_pieces(() => {
    expect refusal("- -p A,B -o new.csv", plan_in_pieces() + "T,1,C0,A,1,9,\n")
      == `line 47: container "C0" is already on line 2`
  })
}

test "a plan that can't be saved exits with 3" with scenarios {
  with_tool(() => {
    result = run_command("draft.csv -p {ports} -o missing/new.csv")
    expect result.exit_code == 3 and result.stderr.contains("the proposed plan wasn't saved")
    expect result.stdout == "" and files().keys() == ["draft.csv"]
  })
}

test "a plan in pieces that can't be saved exits with 3, and prints no report" with scenarios {
  with_small_pieces(() => {
    result = run_command("- -p A,B -o missing/new.csv", input: plan_in_pieces())
    expect result.exit_code == 3 and result.stdout == ""
    expect result.stderr.contains("the proposed plan wasn't saved")
  })
}

test "an --out in a folder that can't be entered exits with 3" with scenarios {
  with_tool(() => {
    scenarios.write_file("private/new.csv", "an earlier plan")
    scenarios.main_host().edit_disk(disk => { disk.denied = ["private/new.csv"] })
    expect run_command("draft.csv -p {ports} -o private/new.csv") == CommandResult {
      exit_code: 3,
      stderr: "restack: the proposed plan wasn't saved: \"private/new.csv\": access is denied\n",
    }
  })
}

test "the exit code blames whichever of the plan and --out can't be used" with scenarios {
  unusable = each("missing/a.csv", "private/a.csv", "private", "draft.csv/a.csv", "n".repeat(300))
  with_tool(() => {
    scenarios.write_file("private/a.csv", example)
    scenarios.write_file("new.csv", "an earlier plan")
    scenarios.main_host().edit_disk(disk => { disk.denied = ["private/a.csv"] })
    expect refusal("{unusable} -p {ports} -o new.csv") is not none
    for plan in ["draft.csv", "-"] {
      result = run_command("{plan} -p {ports} -o {unusable}", input: example)
      expect result.exit_code == 3 and result.stdout == ""
      expect result.stderr.starts_with("restack: the proposed plan wasn't saved: ")
    }
  })
}

test "whatever fails, the proposed plan is saved whole or not at all" with scenarios {
  with_tool(() => {
    check_all_or_nothing("- -p A,B -o draft.csv", input: header + "S,1,a,A,1,9,\nS,2,b,B,1,9,\n")
  })
}

test "whatever fails, a plan in pieces is saved whole or not at all" with scenarios {
  with_small_pieces(() => {
    scenarios.write_file("new.csv", "an earlier plan")
    check_all_or_nothing("- -p A,B -o new.csv", input: plan_in_pieces())
  })
}

test "a disk that fills up partway leaves an earlier file whole, and no other" with scenarios {
  room = each(0, 100, 400, plan_in_pieces().size)
  with_small_pieces(() => {
    scenarios.write_file("new.csv", "an earlier plan")
    scenarios.main_host().edit_disk(disk => { disk.free_bytes = room })
    expect run_command("- -p A,B -o new.csv", input: plan_in_pieces()) == CommandResult {
      exit_code: 3,
      stderr: "restack: the proposed plan wasn't saved: \"new.csv\": the disk is full\n",
    }

    expect read_file("new.csv") == "an earlier plan"
    expect files().keys() == ["new.csv"]
  })
}

test "Ctrl-C during a save leaves no hidden file" with scenarios {
  with_small_pieces(() => {
    process = start_command("- -p A,B -o new.csv", piped_input: plan_in_pieces())
    _ = sim.pause_at_file_operation(
      8,
      1m,
      () => process.wait_for_exit(1m),
      _ => process.signal(:int),
    )
    expect process.exit_code() == 130
    expect files().is_empty()
  })
}

test "Ctrl-C at any point leaves --out as it was or whole, and no other file" with scenarios {
  signal: unix.SignalKind = each(:int, :term, :hup)
  operation = each(1..=40)
  (earlier, proposal) = ("an earlier plan", plain.run(plan_in_pieces(), ["A", "B"], false).proposed)
  whole_and_in_pieces(() => {
    scenarios.write_file("new.csv", earlier)
    process = start_command("- -p A,B -o new.csv", piped_input: plan_in_pieces())
    (exit_code, file_at_signal) = sim.pause_at_file_operation(
      operation,
      1m,
      () => process.wait_for_exit(1m),
      _ => {
        process.signal(signal)
        read_file("new.csv") else ""
      },
    )

    if operation == 40 { expect file_at_signal is none }  // So no operation was left out.
    saved = read_file("new.csv")
    expect saved == proposal or (saved == earlier and file_at_signal == earlier)
    expect exit_code == if file_at_signal is none { 0 } else { signal.exit_code() }
    expect process.stderr() == ""
    expect files().keys() == ["new.csv"]

    // A save that's stopped doesn't start again with the whole plan, or go on to the report.
    if file_at_signal == earlier { expect process.stdout() == "" }
  })
}
