// The helpers that run the real main on a simulated machine, and the tests of its report, its exit
// codes and its options. Each larger subject has a file of its own in command/.
import server/scenarios { CommandResult, run_command, start_command }
import ./samples { header }

pub const example: [u8] = embed "../examples/draft.csv"
pub const example_report: [u8] = embed "../examples/report.txt"
pub const ports = "SGSIN,AEJEA,NLRTM"

pub fn example_text() -> Text { example.utf8_lossy() }

// This has several pieces under `with_small_pieces`, and no stack in it is flagged.
pub fn plan_in_pieces() -> Text { samples.stacks_of_three(15) }

pub fn with_tool(scene: fn()) {
  scenarios.run(main, autostart: false, files: [("draft.csv", example_text())], scene)
}

// Pieces of this size hold a few rows each.
const small_piece_size = 150

fn with_pieces_of(size: Size, scene: fn()) {
  scenarios.run(() => restack(size), autostart: false, scene)
}

pub fn with_small_pieces(scene: fn()) { with_pieces_of(small_piece_size, scene) }

// Runs the test once with its plan in pieces, and once with it read whole.
pub fn whole_and_in_pieces(scene: fn()) {
  with_pieces_of(each(small_piece_size, pieces.usual_size), scene)
}

// Each file's name and contents. The fake disk also keeps a removed file, under a key that starts
// with NUL, in case the power fails.
pub fn files() -> Map<Text, List<u8>> {
  var found = Map<Text, List<u8>>()
  scenarios.main_host().edit_disk(disk => { found = disk.files })
  found.retain((name, _) => not name.starts_with("\u{0}"))
  found
}

// Runs the tool, and returns its message if it exits with 2. It then has to have printed no report,
// and left every file as it was.
pub fn refusal(arguments: Str, input: [u8] = []) -> Text? {
  before = files()
  result = run_command(arguments, input)
  if result.exit_code != 2 { return none }
  expect result.stdout == "" and files() == before
  expect result.stderr.starts_with("restack: ") and result.stderr.ends_with("\n")
  result.stderr.trim_prefix("restack: ").trim_suffix("\n")
}

// Runs the tool on `draft`, and checks all that it prints. Like any text in triple quotes, `draft`
// and `expected` come without their last line endings.
pub fn expect_report(arguments: Str, draft: Str, expected: Str, has_one_flag: Bool = false) {
  expect run_command(arguments, "{draft}\n") == CommandResult {
    exit_code: if has_one_flag { 1 } else { 0 },
    stdout: "{expected}\n",
    stderr: if has_one_flag { "restack: no valid order was found for 1 stack\n" } else { "" },
  }
}

test "the example is reported, and its flagged stack makes the exit code 1" with scenarios {
  expected = CommandResult {
    exit_code: 1,
    stdout: example_report.utf8_lossy(),
    stderr: "restack: no valid order was found for 1 stack\n",
  }

  with_tool(() => {
    expect run_command("draft.csv --ports {ports}") == expected
    expect run_command("- -p {ports}", input: example) == expected
  })
}

test "a summary is the end of the report, from the flagged stacks on" with scenarios {
  full = example_report.utf8_lossy()
  (_, some(rest)) = full.cut_text("FLAGGED") else panic("one is flagged")
  with_tool(() => {
    expect run_command("draft.csv -p {ports} --summary").stdout == "FLAGGED{rest}"
  })
}

test "heavy low can win around a pin, where unloading order would overload" with scenarios {
  draft = """
    stack,tier,container,destination,weight_kg,limit_kg,pinned
    06-A,2,Q1,SGSIN,20000,90000,
    06-A,4,Q2,AEJEA,5000,90000,
    06-A,6,Q3,NLRTM,20000,90000,yes
    06-A,8,Q4,NLRTM,5000,30000,
    """
  expected = """
    Changed stacks, and their extra lifts
    Stack  Result    Draft  Proposed  Ordering   From the bottom up
    06-A   improved      5         3  heavy low  Q1 Q4 Q3 Q2

    Conflicts: unloading order would take fewer extra lifts, but breaks a load limit
    Stack  Unloading  Proposed  Heavy low  Unloading order would put
    06-A           1         3          3  45,000 kg on Q4, limit 30,000 kg

    Stacks
    kept      0  valid, and no better order was found
    improved  1  reordered for fewer extra lifts
    repaired  0  reordered because the draft broke a load limit
    flagged   0  no valid order was found

    Extra lifts at each port
    Port   Unloaded  Draft  Proposed  Saved
    SGSIN         1      3         3      0
    AEJEA         1      2         0      2
    NLRTM         2      0         0      0
    Total         4      5         3      2
    """
  with_tool(() => expect_report("- -p {ports}", draft, expected))
}

test "a load may equal its limit, and one more kilogram is a conflict" with scenarios {
  draft = """
    stack,tier,container,destination,weight_kg,limit_kg,pinned
    07-A,2,R1,SGSIN,5000,90000,
    07-A,4,R2,NLRTM,9000,5000,
    07-B,2,R3,SGSIN,5000,90000,
    07-B,4,R4,NLRTM,9000,4999,
    """
  expected = """
    Changed stacks, and their extra lifts
    Stack  Result    Draft  Proposed  Ordering   From the bottom up
    07-A   improved      1         0  unloading  R2 R1

    Conflicts: unloading order would take fewer extra lifts, but breaks a load limit
    Stack  Unloading  Proposed  Heavy low  Unloading order would put
    07-B           0         1  overloads  5,000 kg on R4, limit 4,999 kg

    Stacks
    kept      1  valid, and no better order was found
    improved  1  reordered for fewer extra lifts
    repaired  0  reordered because the draft broke a load limit
    flagged   0  no valid order was found

    Extra lifts at each port
    Port   Unloaded  Draft  Proposed  Saved
    SGSIN         2      2         1      1
    AEJEA         0      0         0      0
    NLRTM         2      0         0      0
    Total         4      2         1      1
    """
  with_tool(() => expect_report("- -p {ports}", draft, expected))
}

test "a conflict says so if heavy low breaks a limit too" with scenarios {
  input = header + "S,1,strong,A,5,99,\nS,2,weak,B,9,4,\n"
  with_tool(() => {
    expect run_command("- -p A,B", input: input).stdout.lines()[2]
      == "S              0         1  overloads  5 kg on weak, limit 4 kg"
  })
}

test "an empty plan has no lifts, and every port is still listed" with scenarios {
  expected = """
    Stacks
    kept      0  valid, and no better order was found
    improved  0  reordered for fewer extra lifts
    repaired  0  reordered because the draft broke a load limit
    flagged   0  no valid order was found

    Extra lifts at each port
    Port   Unloaded  Draft  Proposed  Saved
    SGSIN         0      0         0      0
    AEJEA         0      0         0      0
    NLRTM         0      0         0      0
    Total         0      0         0      0
    """
  with_tool(() => expect_report("- -p {ports}", header.trim_end(), expected))
}

test "bad input exits with 2 and prints no report" with scenarios {
  with_tool(() => {
    expect refusal("x -p A") == `"x": no such file or folder`
    expect refusal("draft.csv -p NLRTM") == `line 3: destination "AEJEA" isn't in --ports`
    expect refusal("- -p A", [0xff]) == "the plan isn't UTF-8 text"
    for arguments in ["draft.csv", "-p A", "draft.csv -p A,A"] {
      expect refusal(arguments) is not none
    }
  })
}

test "the first row's mistake is named, before a later row's or a stack's" with scenarios {
  draft = """
    stack,tier,container,destination,weight_kg,limit_kg,pinned
    08-A,2,BOX1,SGSIN,8000,90000,
    08-A,02,BOX2,NLRTM,9000,90000,
    08-B,2,BOX3,USNYC,9000,90000,
    08-b,4,BOX4,SGSIN,9000,90000,
    """
  with_tool(() => {
    expect refusal("- -p {ports}", "{draft}\n") == `line 4: destination "USNYC" isn't in --ports`
  })
}

test "a byte that isn't UTF-8 is refused, in the header or in any piece" with scenarios {
  var input = copy plan_in_pieces().replace("\n", ",note\n").bytes
  row_ends = List.filled_by(input.size, at => at).filter(at => input[at] == '\n')
  input[row_ends[each(0, 1, 22, 45)] - 1] = 0xff
  with_small_pieces(() => {
    expect refusal("- -p A,B -o new.csv", input) == "the plan isn't UTF-8 text"
  })
}

test "a reader that goes away ends the tool with 141" with scenarios {
  with_tool(() => {
    process = start_command("draft.csv -p {ports}")
    process.close_output()
    expect process.wait_for_exit(1m) == 141
  })
}

test "a repeated option doesn't replace the first" with scenarios {
  (options, name) = each(
    ("--ports SGSIN,NLRTM -p NLRTM,SGSIN", "--ports"),
    ("-p SGSIN,NLRTM --max-inversion 0 --max-inversion 50000", "--max-inversion"),
  )
  draft = "{header}03-A,2,BOX1,SGSIN,30000,90000,\n03-A,4,BOX2,NLRTM,2200,90000,\n"
  with_tool(() => {
    expect refusal("- {options}", draft) == "{name} was given twice (see --help)"
  })
}

test "no option may be given a value twice, by either name, even the same one" with scenarios {
  (long, short, value) = each(
    ("--ports", "-p", ports),
    ("--out", "-o", "new.csv"),
    ("--max-inversion", "--max-inversion", "5"),
    ("--min-saving", "--min-saving", "5"),
  )
  forms = ["{long} {value}", "{long}={value}", "{short} {value}"]
  var options = "{forms[each(0..3)]} draft.csv {forms[each(0..3)]}"
  if long != "--ports" { options.add(" -p {ports}") }
  if long != "--out" { options.add(" -o new.csv") }
  with_tool(() => {
    expect refusal(options) == "{long} was given twice (see --help)"
  })
}

test "--summary has no value, so it may be repeated" with scenarios {
  with_tool(() => {
    expect run_command("draft.csv -p {ports} --summary --summary")
      == run_command("draft.csv -p {ports} --summary")
  })
}
