// --min-saving, which leaves a stack alone if its best order saves too little.
import server/scenarios { read_file, run_command }
import ../main { example_report, expect_report, ports, refusal, with_tool }
import ./inversion { repairs }

// These stacks can save one, two, three and no lifts.
const small_savings = """
  stack,tier,container,destination,weight_kg,limit_kg,pinned
  01-01,2,A1,SGSIN,10000,90000,
  01-01,4,A2,NLRTM,10000,90000,
  01-02,2,B1,SGSIN,10000,90000,
  01-02,4,B2,NLRTM,10000,90000,
  01-02,6,B3,NLRTM,10000,90000,
  01-03,2,C1,SGSIN,10000,90000,
  01-03,4,C2,AEJEA,10000,90000,
  01-03,6,C3,NLRTM,10000,90000,
  01-04,2,D1,NLRTM,10000,90000,
  01-04,4,D2,SGSIN,10000,90000,
  """

test "a stack that saves too little is reported and saved as drafted" with scenarios {
  expected = """
    Changed stacks, and their extra lifts
    Stack  Result    Draft  Proposed  Ordering   From the bottom up
    01-02  improved      2         0  unloading  B2 B3 B1
    01-03  improved      3         0  unloading  C3 C2 C1

    Stacks
    kept      2  valid, and no order was found that saves 2 or more
    improved  2  reordered for fewer extra lifts
    repaired  0  reordered because the draft broke a load limit
    flagged   0  no valid order was found

    Extra lifts at each port
    Port   Unloaded  Draft  Proposed  Saved
    SGSIN         4      5         1      4
    AEJEA         1      1         0      1
    NLRTM         5      0         0      0
    Total        10      6         1      5
    """
  without_threshold = """
    Changed stacks, and their extra lifts
    Stack  Result    Draft  Proposed  Ordering   From the bottom up
    01-01  improved      1         0  unloading  A2 A1

    Stacks
    kept      3  valid, and no better order was found
    improved  1  reordered for fewer extra lifts
    repaired  0  reordered because the draft broke a load limit
    flagged   0  no valid order was found

    Extra lifts at each port
    Port   Unloaded  Draft  Proposed  Saved
    SGSIN         4      1         0      1
    AEJEA         1      0         0      0
    NLRTM         5      0         0      0
    Total        10      1         0      1
    """
  with_tool(() => {
    expect_report("- -p {ports} --min-saving 2 -o new.csv", small_savings, expected)
    expect_report("new.csv -p {ports}", "", without_threshold)
  })
}

test "a stack that's left alone has a load conflict by its draft's lifts" with scenarios {
  draft = """
    stack,tier,container,destination,weight_kg,limit_kg,pinned
    02-01,2,E1,SGSIN,20000,90000,
    02-01,4,E2,AEJEA,20000,90000,
    02-01,6,E3,NLRTM,5000,25000,
    02-02,2,F1,SGSIN,20000,90000,
    02-02,4,F2,AEJEA,20000,90000,
    02-02,6,F3,NLRTM,5000,40000,
    """
  expected = """
    Changed stacks, and their extra lifts
    Stack  Result    Draft  Proposed  Ordering   From the bottom up
    02-02  improved      3         0  unloading  F3 F2 F1

    Conflicts: unloading order would take fewer extra lifts, but breaks a load limit
    Stack  Unloading  Proposed  Heavy low  Unloading order would put
    02-01          0         3          2  40,000 kg on E3, limit 25,000 kg

    Stacks
    kept      1  valid, and no order was found that saves 3 or more
    improved  1  reordered for fewer extra lifts
    repaired  0  reordered because the draft broke a load limit
    flagged   0  no valid order was found

    Extra lifts at each port
    Port   Unloaded  Draft  Proposed  Saved
    SGSIN         2      4         2      2
    AEJEA         2      2         1      1
    NLRTM         2      0         0      0
    Total         6      6         3      3
    """
  with_tool(() => expect_report("- -p {ports} --min-saving 3", draft, expected))
}

test "a stack that's left alone keeps its draft's inversion, and conflicts only over its allowance"
    with scenarios {
  draft = """
    stack,tier,container,destination,weight_kg,limit_kg,pinned
    03-01,2,G1,SGSIN,12000,90000,
    03-01,4,G2,NLRTM,10000,90000,
    03-02,2,H1,SGSIN,20000,90000,
    03-02,4,H2,AEJEA,16000,90000,
    03-02,6,H3,NLRTM,12000,90000,
    03-03,2,J1,SGSIN,8000,90000,
    03-03,4,J2,NLRTM,20000,90000,
    03-04,2,K1,SGSIN,12000,90000,
    03-04,4,K2,AEJEA,24000,90000,
    03-04,6,K3,NLRTM,15000,90000,
    """
  expected = """
    Changed stacks, and their extra lifts
    Stack  Result    Draft  Proposed  Ordering   From the bottom up
    03-04  improved      3         0  unloading  K3 K2 K1

    Weight conflicts: unloading order would take fewer extra lifts, but puts heavy over light
    Stack  Unloading  Proposed  Allowance  Unloading order would put
    03-02          0         3      5,000  H1 (20,000 kg) over H3 (12,000 kg)

    Over the inversion limit, in kg
    Stack  Limit   Draft  Proposed  Worst pair
    03-03  5,000  12,000    12,000  J2 (20,000 kg) over J1 (8,000 kg)
    03-04  5,000  12,000     9,000  K2 (24,000 kg) over K3 (15,000 kg)

    Stacks
    kept      3  valid, and no order was found that saves 2 or more
    improved  1  reordered for fewer extra lifts
    repaired  0  reordered because the draft broke a load limit
    flagged   0  no valid order was found

    Extra lifts at each port
    Port   Unloaded  Draft  Proposed  Saved
    SGSIN         4      6         4      2
    AEJEA         2      2         1      1
    NLRTM         4      0         0      0
    Total        10      8         5      3
    """
  with_tool(() => {
    expect_report("- -p {ports} --max-inversion 5000 --min-saving 2", draft, expected)
  })
}

test "a summary names the --min-saving threshold" with scenarios {
  expected = """
    Stacks
    kept      1  valid, and no order was found that saves 1 or more
    improved  3  reordered for fewer extra lifts
    repaired  0  reordered because the draft broke a load limit
    flagged   0  no valid order was found

    Extra lifts at each port
    Port   Unloaded  Draft  Proposed  Saved
    SGSIN         4      5         0      5
    AEJEA         1      1         0      1
    NLRTM         5      0         0      0
    Total        10      6         0      6
    """
  with_tool(() => {
    expect_report("- -p {ports} --min-saving 1 --summary", small_savings, expected)
  })
}

test "the largest threshold keeps every valid stack, and is printed with commas" with scenarios {
  expected = """
    Stacks
    kept      4  valid, and no order was found that saves 1,000,000,000 or more
    improved  0  reordered for fewer extra lifts
    repaired  0  reordered because the draft broke a load limit
    flagged   0  no valid order was found

    Extra lifts at each port
    Port   Unloaded  Draft  Proposed  Saved
    SGSIN         4      5         5      0
    AEJEA         1      1         1      0
    NLRTM         5      0         0      0
    Total        10      6         6      0
    """
  with_tool(() => expect_report("- -p {ports} --min-saving 1000000000", small_savings, expected))
}

test "no --min-saving stops a repair, or changes a flag" with scenarios {
  with_tool(() => {
    usual = run_command("- -p {ports} -o usual.csv", input: repairs)
    result = run_command("- -p {ports} -o new.csv --min-saving 1000000000", input: repairs)
    expect result.stdout.contains("\nrepaired  3  ")
    expect result.exit_code == 1 and result.stderr == usual.stderr
    expect read_file("new.csv") == read_file("usual.csv")
  })
}

test "--min-saving 1 changes only the words of the kept line" with scenarios {
  expected = example_report.utf8_lossy()
    .replace("no better order was found", "no order was found that saves 1 or more")
  with_tool(() => {
    expect run_command("draft.csv -p {ports} --min-saving {each("1", "001")}").stdout == expected
  })
}

test "--min-saving takes only a whole number, from one to a billion" with scenarios {
  bad = each("0", "1.5", "", " 5", "+5", "-1", "1,000", "1e3", "1000000001", "9".repeat(30))
  with_tool(() => {
    expect refusal("draft.csv -p {ports} -o new.csv --min-saving '{bad}'")
      == "--min-saving \"{bad}\" isn't a whole number from 1 to 1,000,000,000"
  })
}
