// These tests run the real main on a simulated machine.
import tasks
import server/scenarios { CommandResult, run_command, start_command }

const example: [u8] = embed "../examples/draft.csv"
const example_report: [u8] = embed "../examples/report.txt"
const header = "stack,tier,container,destination,weight_kg,limit_kg,pinned\n"
const ports = "SGSIN,AEJEA,NLRTM"

fn example_text() -> Text { example.utf8_lossy() }

fn with_tool(scene: fn()) {
  scenarios.run(main, autostart: false, files: [("draft.csv", example_text())], scene)
}

test "the example is reported, and its flagged stack makes the exit code 1" with scenarios {
  expected = CommandResult {
    exit_code: 1,
    stdout: example_report.utf8_lossy(),
    stderr: "restack: no valid order was found for 1 stack\n",
  }

  with_tool(() => {
    expect run_command("draft.csv --ports {ports}") == expected
    expect run_command("- -p {ports}", input: example) == expected
  })
}

test "a summary is the end of the report, from the flagged stacks on" with scenarios {
  full = example_report.utf8_lossy()
  (_, some(rest)) = full.cut_text("FLAGGED") else panic("one is flagged")
  with_tool(() => {
    expect run_command("draft.csv -p {ports} --summary").stdout == "FLAGGED{rest}"
  })
}

test "a conflict says so if heavy low breaks a limit too" with scenarios {
  input = header + "S,1,strong,A,5,99,\nS,2,weak,B,9,4,\n"
  with_tool(() => {
    expect run_command("- -p A,B", input: input).stdout.lines()[2]
      == "S              0         1  overloads  5 kg on weak, limit 4 kg"
  })
}

test "an empty plan has no lifts, and every port is still listed" with scenarios {
  with_tool(() => {
    result = run_command("- -p A,B", input: header)
    expect result.exit_code == 0 and result.stderr == ""
    expect result.stdout.lines().last_items(3).map(line => line.words().list().join(" "))
      == ["A 0 0 0 0", "B 0 0 0 0", "Total 0 0 0 0"]
  })
}

test "bad input exits with 2 and prints no report" with scenarios {
  with_tool(() => {
    refused = CommandResult { exit_code: 2 }
    expect run_command("x -p A")
      == CommandResult { ..refused, stderr: "restack: \"x\": no such file or folder\n" }
    expect run_command("draft.csv -p NLRTM") == CommandResult {
      ..refused,
      stderr: "restack: line 3: destination \"AEJEA\" isn't in --ports\n",
    }

    expect run_command("- -p A", input: [0xff])
      == CommandResult { ..refused, stderr: "restack: the plan isn't UTF-8 text\n" }
    for arguments in ["draft.csv", "-p A", "draft.csv -p A,A"] {
      result = run_command(arguments)
      expect result.exit_code == 2 and result.stdout == ""
    }
  })
}

// Changes one byte of the example, or truncates it there.
test "a damaged plan is refused or reported, with no panic or hang" (position: u16, new_byte: u8?) {
  var input = copy example
  index = Int(position) % input.size
  if new_byte is some(byte) { input[index] = byte } else { input.truncate(index) }
  _ = tasks.isolated(limits: tasks.Limits { cpu: :total(1s), memory: 1 << 28 }, () => {
    route = Route.parse(ports)
    plan = Plan.parse(input.utf8_lossy(), route) catch _ { return 0 }
    report.full(route, plan, stowage.stow(plan.drafts)).size
  })
}

test "a reader that goes away ends the tool with 141" with scenarios {
  with_tool(() => {
    process = start_command("draft.csv -p {ports}")
    process.close_output()
    expect process.wait_for_exit(1m) == 141
  })
}
