// The helpers that run the real main on a simulated machine, and the tests of its report, its exit
// codes and its options. Each larger subject has a file of its own in command/.
import server/scenarios { CommandResult, run_command, start_command }
import ./samples { header }

pub const example: [u8] = embed "../examples/draft.csv"
pub const example_report: [u8] = embed "../examples/report.txt"
pub const ports = "SGSIN,AEJEA,NLRTM"

pub fn example_text() -> Text { example.utf8_lossy() }

// This has several pieces under `with_small_pieces`, and no stack in it is flagged.
pub fn plan_in_pieces() -> Text { samples.stacks_of_three(15) }

pub fn with_tool(scene: fn()) {
  scenarios.run(main, autostart: false, files: [("draft.csv", example_text())], scene)
}

// Pieces of this size hold a few rows each.
const small_piece_size = 150

fn with_pieces_of(size: Size, scene: fn()) {
  scenarios.run(() => restack(size), autostart: false, scene)
}

pub fn with_small_pieces(scene: fn()) { with_pieces_of(small_piece_size, scene) }

// Runs the test once with its plan in pieces, and once with it read whole.
pub fn whole_and_in_pieces(scene: fn()) {
  with_pieces_of(each(small_piece_size, pieces.usual_size), scene)
}

// Each file's name and contents. The fake disk also keeps a removed file, under a key that starts
// with NUL, in case the power fails.
pub fn files() -> Map<Text, List<u8>> {
  var found = Map<Text, List<u8>>()
  scenarios.main_host().edit_disk(disk => { found = disk.files })
  found.retain((name, _) => not name.starts_with("\u{0}"))
  found
}

// Runs the tool, and returns its message if it exits with 2. It then has to have printed no report,
// and left every file as it was.
pub fn refusal(arguments: Str, input: [u8] = []) -> Text? {
  before = files()
  result = run_command(arguments, input)
  if result.exit_code != 2 { return none }
  expect result.stdout == "" and files() == before
  expect result.stderr.starts_with("restack: ") and result.stderr.ends_with("\n")
  result.stderr.trim_prefix("restack: ").trim_suffix("\n")
}

// Runs the tool on `draft`, and checks all that it prints. Like any text in triple quotes, `draft`
// and `expected` come without their last line endings.
pub fn expect_report(arguments: Str, draft: Str, expected: Str, has_one_flag: Bool = false) {
  expect run_command(arguments, "{draft}\n") == CommandResult {
    exit_code: if has_one_flag { 1 } else { 0 },
    stdout: "{expected}\n",
    stderr: if has_one_flag { "restack: no valid order was found for 1 stack\n" } else { "" },
  }
}

test "the example is reported, and its flagged stack makes the exit code 1" with scenarios {
  expected = CommandResult {
    exit_code: 1,
    stdout: example_report.utf8_lossy(),
    stderr: "restack: no valid order was found for 1 stack\n",
  }

  with_tool(() => {
    expect run_command("draft.csv --ports {ports}") == expected
    expect run_command("- -p {ports}", input: example) == expected
  })
}

test "a summary is the end of the report, from the flagged stacks on" with scenarios {
  full = example_report.utf8_lossy()
  (_, some(rest)) = full.cut_text("FLAGGED") else panic("one is flagged")
  with_tool(() => {
    expect run_command("draft.csv -p {ports} --summary").stdout == "FLAGGED{rest}"
  })
}

test "a conflict says so if heavy low breaks a limit too" with scenarios {
  input = header + "S,1,strong,A,5,99,\nS,2,weak,B,9,4,\n"
  with_tool(() => {
    expect run_command("- -p A,B", input: input).stdout.lines()[2]
      == "S              0         1  overloads  5 kg on weak, limit 4 kg"
  })
}

test "an empty plan has no lifts, and every port is still listed" with scenarios {
  with_tool(() => {
    result = run_command("- -p A,B", input: header)
    expect result.exit_code == 0 and result.stderr == ""
    expect result.stdout.lines().last_items(3).map(line => line.words().list().join(" "))
      == ["A 0 0 0 0", "B 0 0 0 0", "Total 0 0 0 0"]
  })
}

test "bad input exits with 2 and prints no report" with scenarios {
  with_tool(() => {
    expect refusal("x -p A") == `"x": no such file or folder`
    expect refusal("draft.csv -p NLRTM") == `line 3: destination "AEJEA" isn't in --ports`
    expect refusal("- -p A", [0xff]) == "the plan isn't UTF-8 text"
    for arguments in ["draft.csv", "-p A", "draft.csv -p A,A"] {
      expect refusal(arguments) is not none
    }
  })
}

test "a byte that isn't UTF-8 is refused, in the header or in any piece" with scenarios {
  var input = copy plan_in_pieces().replace("\n", ",note\n").bytes
  row_ends = List.filled_by(input.size, at => at).filter(at => input[at] == '\n')
  input[row_ends[each(0, 1, 22, 45)] - 1] = 0xff
  with_small_pieces(() => {
    expect refusal("- -p A,B -o new.csv", input) == "the plan isn't UTF-8 text"
  })
}

test "a reader that goes away ends the tool with 141" with scenarios {
  with_tool(() => {
    process = start_command("draft.csv -p {ports}")
    process.close_output()
    expect process.wait_for_exit(1m) == 141
  })
}

test "a repeated option doesn't replace the first" with scenarios {
  (options, name) = each(
    ("--ports SGSIN,NLRTM -p NLRTM,SGSIN", "--ports"),
    ("-p SGSIN,NLRTM --max-inversion 0 --max-inversion 50000", "--max-inversion"),
  )
  draft = "{header}03-A,2,BOX1,SGSIN,30000,90000,\n03-A,4,BOX2,NLRTM,2200,90000,\n"
  with_tool(() => {
    expect refusal("- {options}", draft) == "{name} was given twice (see --help)"
  })
}

test "no option may be given a value twice, by either name, even the same one" with scenarios {
  (long, short, value) = each(
    ("--ports", "-p", ports),
    ("--out", "-o", "new.csv"),
    ("--max-inversion", "--max-inversion", "5"),
    ("--min-saving", "--min-saving", "5"),
  )
  forms = ["{long} {value}", "{long}={value}", "{short} {value}"]
  var options = "{forms[each(0..3)]} draft.csv {forms[each(0..3)]}"
  if long != "--ports" { options.add(" -p {ports}") }
  if long != "--out" { options.add(" -o new.csv") }
  with_tool(() => {
    expect refusal(options) == "{long} was given twice (see --help)"
  })
}

test "--summary has no value, so it may be repeated" with scenarios {
  with_tool(() => {
    expect run_command("draft.csv -p {ports} --summary --summary")
      == run_command("draft.csv -p {ports} --summary")
  })
}
