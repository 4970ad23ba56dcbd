// --max-inversion and the max_inversion_kg column.
import server/scenarios { run_command }
import ../main { example_report, expect_report, ports, refusal, with_tool }
import ../samples { header }

test "an order may equal its allowance, and one that's over it is a weight conflict"
    with scenarios {
  draft = """
    stack,tier,container,destination,weight_kg,limit_kg,pinned
    01-01,2,BOX1,SGSIN,30000,90000,
    01-01,4,BOX2,NLRTM,2200,90000,
    01-02,2,BOX3,SGSIN,15000,90000,
    01-02,4,BOX4,NLRTM,10000,90000,
    01-03,2,BOX5,SGSIN,15001,90000,
    01-03,4,BOX6,NLRTM,10000,90000,
    """
  expected = """
    Changed stacks, and their extra lifts
    Stack  Result    Draft  Proposed  Ordering   From the bottom up
    01-02  improved      1         0  unloading  BOX4 BOX3

    Weight conflicts: unloading order would take fewer extra lifts, but puts heavy over light
    Stack  Unloading  Proposed  Allowance  Unloading order would put
    01-01          0         1      5,000  BOX1 (30,000 kg) over BOX2 (2,200 kg)
    01-03          0         1      5,000  BOX5 (15,001 kg) over BOX6 (10,000 kg)

    Stacks
    kept      2  valid, and no better order was found
    improved  1  reordered for fewer extra lifts
    repaired  0  reordered because the draft broke a load limit
    flagged   0  no valid order was found

    Extra lifts at each port
    Port   Unloaded  Draft  Proposed  Saved
    SGSIN         3      3         2      1
    AEJEA         0      0         0      0
    NLRTM         3      0         0      0
    Total         6      3         2      1
    """
  with_tool(() => expect_report("- -p {ports} --max-inversion 5000", draft, expected))
}

test "the steady ordering saves what lifts it can, around a pin too" with scenarios {
  draft = """
    stack,tier,container,destination,weight_kg,limit_kg,pinned
    02-01,2,A1,SGSIN,20000,90000,
    02-01,4,A2,AEJEA,16000,90000,
    02-01,6,A3,NLRTM,12000,90000,
    02-02,2,B1,SGSIN,20000,90000,
    02-02,4,B2,AEJEA,19000,90000,
    02-02,6,B3,SGSIN,23000,90000,yes
    02-02,8,B4,NLRTM,16000,90000,
    """
  expected = """
    Changed stacks, and their extra lifts
    Stack  Result    Draft  Proposed  Ordering           From the bottom up
    02-01  improved      3         2  unloading, steady  A2 A1 A3
    02-02  improved      3         2  unloading, steady  B2 B1 B3 B4

    Weight conflicts: unloading order would take fewer extra lifts, but puts heavy over light
    Stack  Unloading  Proposed  Allowance  Unloading order would put
    02-01          0         2      5,000  A1 (20,000 kg) over A3 (12,000 kg)
    02-02          0         2      5,000  B3 (23,000 kg) over B4 (16,000 kg)

    Stacks
    kept      0  valid, and no better order was found
    improved  2  reordered for fewer extra lifts
    repaired  0  reordered because the draft broke a load limit
    flagged   0  no valid order was found

    Extra lifts at each port
    Port   Unloaded  Draft  Proposed  Saved
    SGSIN         3      4         2      2
    AEJEA         2      2         2      0
    NLRTM         2      0         0      0
    Total         7      6         4      2
    """
  with_tool(() => expect_report("- -p {ports} --max-inversion 5000", draft, expected))
}

test "a draft's own inversion is allowed, but is reported if it's over the limit" with scenarios {
  draft = """
    stack,tier,container,destination,weight_kg,limit_kg,pinned
    03-01,2,C1,NLRTM,4000,90000,
    03-01,4,C2,NLRTM,4000,90000,
    03-01,6,C3,NLRTM,26000,90000,
    03-01,8,C4,NLRTM,26000,90000,
    03-02,2,D1,SGSIN,12000,90000,
    03-02,4,D2,AEJEA,24000,90000,
    03-02,6,D3,NLRTM,15000,90000,
    """
  expected = """
    Changed stacks, and their extra lifts
    Stack  Result    Draft  Proposed  Ordering   From the bottom up
    03-02  improved      3         0  unloading  D3 D2 D1

    Over the inversion limit, in kg
    Stack  Limit   Draft  Proposed  Worst pair
    03-01      0  22,000    22,000  C3 (26,000 kg) over C1 (4,000 kg)
    03-02      0  12,000     9,000  D2 (24,000 kg) over D3 (15,000 kg)

    Stacks
    kept      1  valid, and no better order was found
    improved  1  reordered for fewer extra lifts
    repaired  0  reordered because the draft broke a load limit
    flagged   0  no valid order was found

    Extra lifts at each port
    Port   Unloaded  Draft  Proposed  Saved
    SGSIN         1      2         0      2
    AEJEA         1      1         0      1
    NLRTM         5      0         0      0
    Total         7      3         0      3
    """
  with_tool(() => expect_report("- -p {ports} --max-inversion 0", draft, expected))
}

pub const repairs = """
  stack,tier,container,destination,weight_kg,limit_kg,pinned
  04-01,2,E1,SGSIN,24000,0,
  04-01,4,E2,NLRTM,4000,90000,
  04-02,2,F1,SGSIN,3000,0,
  04-02,4,F2,AEJEA,20000,90000,
  04-02,6,F3,NLRTM,2500,90000,
  04-03,2,G1,NLRTM,5000,20000,yes
  04-03,4,G2,SGSIN,27000,90000,
  04-04,2,H1,SGSIN,28000,90000,
  04-04,4,H2,NLRTM,4000,10000,
  04-05,2,J1,SGSIN,28000,10000,
  04-05,4,J2,AEJEA,18000,90000,
  04-05,6,J3,NLRTM,4000,90000,
  """

test "a repair puts load limits first, and then goes as little over the allowance as it can"
    with scenarios {
  expected = """
    Changed stacks, and their extra lifts
    Stack  Result    Draft  Proposed  Ordering            From the bottom up
    04-01  repaired      1         0  unloading           E2 E1
    04-02  repaired      3         1  heavy low, bearing  F2 F3 F1
    04-05  repaired      3         2  heavy low, bearing  J2 J1 J3

    Conflicts: unloading order would take fewer extra lifts, but breaks a load limit
    Stack  Unloading  Proposed  Heavy low  Unloading order would put
    04-04          0         1          1  28,000 kg on H2, limit 10,000 kg

    Weight conflicts: unloading order would take fewer extra lifts, but puts heavy over light
    Stack  Unloading  Proposed  Allowance  Unloading order would put
    04-02          0         1     17,000  F2 (20,000 kg) over F3 (2,500 kg)
    04-05          0         2      5,000  J1 (28,000 kg) over J3 (4,000 kg)

    Over the inversion limit, in kg
    Stack  Limit   Draft  Proposed  Worst pair
    04-01  5,000       0    20,000  E1 (24,000 kg) over E2 (4,000 kg)
    04-03  5,000  22,000    22,000  G2 (27,000 kg) over G1 (5,000 kg)
    04-05  5,000       0    10,000  J1 (28,000 kg) over J2 (18,000 kg)

    FLAGGED: no valid order was found, so these are still overloaded
    Stack  As drafted
    04-03  27,000 kg on G1 (pinned), limit 20,000 kg

    Stacks
    kept      1  valid, and no better order was found
    improved  0  reordered for fewer extra lifts
    repaired  3  reordered because the draft broke a load limit
    flagged   1  no valid order was found

    Extra lifts at each port
    Port   Unloaded  Draft  Proposed  Saved
    SGSIN         5      6         2      4
    AEJEA         2      2         2      0
    NLRTM         5      0         0      0
    Total        12      8         4      4
    """
  with_tool(() => {
    expect_report("- -p {ports} --max-inversion 5000", repairs, expected, has_one_flag: true)
  })
}

test "a summary has no weight conflicts, and only the inversions that grew" with scenarios {
  expected = """
    Over the inversion limit, in kg
    Stack  Limit  Draft  Proposed  Worst pair
    04-01  5,000      0    20,000  E1 (24,000 kg) over E2 (4,000 kg)
    04-05  5,000      0    10,000  J1 (28,000 kg) over J2 (18,000 kg)

    FLAGGED: no valid order was found, so these are still overloaded
    Stack  As drafted
    04-03  27,000 kg on G1 (pinned), limit 20,000 kg

    Stacks
    kept      1  valid, and no better order was found
    improved  0  reordered for fewer extra lifts
    repaired  3  reordered because the draft broke a load limit
    flagged   1  no valid order was found

    Extra lifts at each port
    Port   Unloaded  Draft  Proposed  Saved
    SGSIN         5      6         2      4
    AEJEA         2      2         2      0
    NLRTM         5      0         0      0
    Total        12      8         4      4
    """
  with_tool(() => {
    expect_report(
      "- -p {ports} --max-inversion 5000 --summary",
      repairs,
      expected,
      has_one_flag: true,
    )
  })
}

const deck_and_holds = """
  stack,tier,container,destination,weight_kg,limit_kg,pinned,max_inversion_kg
  05-DECK,82,K1,SGSIN,14000,90000,,9000
  05-HOLD,2,L1,SGSIN,24000,90000,,
  06-HOLD,2,M1,SGSIN,24000,90000,,
  05-DECK,84,K2,NLRTM,10000,90000,,3000
  05-HOLD,4,L2,NLRTM,6000,90000,,20000
  06-HOLD,4,M2,NLRTM,6000,90000,,
  """

test "a stack's own limit replaces --max-inversion, whether it's higher or lower" with scenarios {
  expected = """
    Changed stacks, and their extra lifts
    Stack    Result    Draft  Proposed  Ordering   From the bottom up
    05-HOLD  improved      1         0  unloading  L2 L1

    Weight conflicts: unloading order would take fewer extra lifts, but puts heavy over light
    Stack    Unloading  Proposed  Allowance  Unloading order would put
    05-DECK          0         1      3,000  K1 (14,000 kg) over K2 (10,000 kg)
    06-HOLD          0         1      5,000  M1 (24,000 kg) over M2 (6,000 kg)

    Stacks
    kept      2  valid, and no better order was found
    improved  1  reordered for fewer extra lifts
    repaired  0  reordered because the draft broke a load limit
    flagged   0  no valid order was found

    Extra lifts at each port
    Port   Unloaded  Draft  Proposed  Saved
    SGSIN         3      3         2      1
    AEJEA         0      0         0      0
    NLRTM         3      0         0      0
    Total         6      3         2      1
    """
  with_tool(() => expect_report("- -p {ports} --max-inversion 5000", deck_and_holds, expected))
}

test "a stack's own limit works without --max-inversion" with scenarios {
  expected = """
    Changed stacks, and their extra lifts
    Stack    Result    Draft  Proposed  Ordering   From the bottom up
    05-HOLD  improved      1         0  unloading  L2 L1
    06-HOLD  improved      1         0  unloading  M2 M1

    Weight conflicts: unloading order would take fewer extra lifts, but puts heavy over light
    Stack    Unloading  Proposed  Allowance  Unloading order would put
    05-DECK          0         1      3,000  K1 (14,000 kg) over K2 (10,000 kg)

    Stacks
    kept      1  valid, and no better order was found
    improved  2  reordered for fewer extra lifts
    repaired  0  reordered because the draft broke a load limit
    flagged   0  no valid order was found

    Extra lifts at each port
    Port   Unloaded  Draft  Proposed  Saved
    SGSIN         3      3         1      2
    AEJEA         0      0         0      0
    NLRTM         3      0         0      0
    Total         6      3         1      2
    """
  with_tool(() => expect_report("- -p {ports}", deck_and_holds, expected))
}

test "--max-inversion takes only whole kilograms, up to a billion" with scenarios {
  bad = each("", " 5", "+5", "-0", "-1", "1.5", "5t", "5,000", "1e3", "1000000001", "9".repeat(30))
  with_tool(() => {
    expect refusal("draft.csv -p {ports} --max-inversion '{bad}'")
      == "--max-inversion \"{bad}\" isn't a whole number from 0 to 1,000,000,000"
    expect run_command("draft.csv -p {ports} --max-inversion 1000000000").stdout
      == example_report.utf8_lossy()
  })
}

test "a bad max_inversion_kg cell refuses the plan" with scenarios {
  input = "{header.trim_end()},max_inversion_kg\n"
    + "07-01,2,N1,SGSIN,14000,90000,,5000\n07-01,4,N2,NLRTM,10000,90000,,5t\n"
  with_tool(() => {
    expect refusal("- -p {ports}", input)
      == `line 3: max_inversion_kg "5t" isn't a whole number from 0 to 1,000,000,000`
  })
}

test "a mistyped max_inversion_kg heading is refused" with scenarios {
  rows = "02-A,2,BOX1,SGSIN,30000,90000,,0\n02-A,4,BOX2,NLRTM,2200,90000,,0\n"
  heading = each("max_inversion", "Max Inversion (kg)")
  with_tool(() => {
    expect refusal("- -p SGSIN,NLRTM -o new.csv", "{header.trim_end()}, {heading} \n{rows}")
      == "line 1: heading \"{heading}\" isn't max_inversion_kg"
  })
}

test "beside max_inversion_kg, another heading may mention inversion" with scenarios {
  draft = """
    stack,tier,container,destination,weight_kg,limit_kg,pinned,inversion_note,max_inversion_kg
    02-A,2,BOX1,SGSIN,30000,90000,,deck,0
    02-A,4,BOX2,NLRTM,2200,90000,,deck,0
    02-B,2,BOX3,NLRTM,4000,10000,,,
    02-B,4,BOX4,SGSIN,22000,90000,,,
    """
  expected = """
    Changed stacks, and their extra lifts
    Stack  Result    Draft  Proposed  Ordering            From the bottom up
    02-B   repaired      0         1  unloading, bearing  BOX4 BOX3

    Conflicts: unloading order would take fewer extra lifts, but breaks a load limit
    Stack  Unloading  Proposed  Heavy low  Unloading order would put
    02-B           0         1          1  22,000 kg on BOX3, limit 10,000 kg

    Weight conflicts: unloading order would take fewer extra lifts, but puts heavy over light
    Stack  Unloading  Proposed  Allowance  Unloading order would put
    02-A           0         1          0  BOX1 (30,000 kg) over BOX2 (2,200 kg)

    Stacks
    kept      1  valid, and no order was found that saves 5 or more
    improved  0  reordered for fewer extra lifts
    repaired  1  reordered because the draft broke a load limit
    flagged   0  no valid order was found

    Extra lifts at each port
    Port   Unloaded  Draft  Proposed  Saved
    SGSIN         2      1         2     -1
    NLRTM         2      0         0      0
    Total         4      1         2     -1
    """
  with_tool(() => expect_report("- -p SGSIN,NLRTM --min-saving 5", draft, expected))
}
