// A plan's columns and cells: the spaces around them, a planner's own columns, and quoted notes.
import csv
import random
import server/scenarios { read_file, run_command }
import ../main {
  example_report, example_text, expect_report, plan_in_pieces, ports, refusal, whole_and_in_pieces,
  with_tool,
}
import ../samples { header }

test "a spreadsheet's export is read, with its rows and columns in any order" with scenarios {
  draft = "\u{feff}Pinned,Container, Stack ,TIER,Destination,Limit_kg,Weight_kg\r\n"
    + "No,P3,05-A,82,AEJEA,90000,5000\r\n\r\n,P1, 05-A ,08,SGSIN,90000, 5000\r\n"
    + "YES,P2,05-A,10,NLRTM,90000,5000"
  expected = """
    Changed stacks, and their extra lifts
    Stack  Result    Draft  Proposed  Ordering   From the bottom up
    05-A   improved      2         1  unloading  P3 P2 P1

    Stacks
    kept      0  valid, and no better order was found
    improved  1  reordered for fewer extra lifts
    repaired  0  reordered because the draft broke a load limit
    flagged   0  no valid order was found

    Extra lifts at each port
    Port   Unloaded  Draft  Proposed  Saved
    SGSIN         1      2         0      2
    AEJEA         1      0         1     -1
    NLRTM         1      0         0      0
    Total         3      2         1      1
    """
  with_tool(() => expect_report("- -p {ports}", draft, expected))
}

test "no kind of space around a cell, a heading or a port changes the report" with scenarios {
  space = samples.spaces[each(0..samples.spaces.size)]
  spaced = example_text().replace(",", "{space},{space}").replace("\n0", "{space}\n{space}0")
  route = "{space}{ports.replace(",", "{space},{space}")}{space}"
  with_tool(() => {
    expect run_command("- -p '{route}'", input: spaced).stdout == example_report.utf8_lossy()
  })
}

// The report for one stack, in which BOX1 and BOX2 trade places.
fn report_of_swap(stack: Str) -> Text {
  """
    Changed stacks, and their extra lifts
    Stack  Result    Draft  Proposed  Ordering   From the bottom up
    {stack}   improved      1         0  unloading  BOX2 BOX1

    Stacks
    kept      0  valid, and no better order was found
    improved  1  reordered for fewer extra lifts
    repaired  0  reordered because the draft broke a load limit
    flagged   0  no valid order was found

    Extra lifts at each port
    Port   Unloaded  Draft  Proposed  Saved
    SGSIN         1      1         0      1
    NLRTM         1      0         0      0
    Total         2      1         0      1
    """
}

test "other columns may share a name, and each is saved in its place" with scenarios {
  draft = """
    Ref,stack,tier,container,destination,weight_kg,limit_kg,pinned,REF,Ref
    a1,04-A,2,BOX1,SGSIN,8000,90000,,b1,c1
    a2,04-A,4,BOX2,NLRTM,9000,90000,,b2,c2
    """
  expected = """
    Ref,stack,tier,container,destination,weight_kg,limit_kg,pinned,REF,Ref,stack_result
    a1,04-A,4,BOX1,SGSIN,8000,90000,,b1,c1,improved
    a2,04-A,2,BOX2,NLRTM,9000,90000,,b2,c2,improved
    """
  with_tool(() => {
    expect_report("- -p SGSIN,NLRTM -o new.csv", draft, report_of_swap("04-A"))
    expect read_file("new.csv") == "{expected}\n"
  })
}

test "a repeat of one of the plan's own columns is named" with scenarios {
  rows = "04-A,2,BOX1,SGSIN,8000,90000,,4\n04-A,4,BOX2,NLRTM,9000,90000,,2\n"
  with_tool(() => {
    expect refusal("- -p SGSIN,NLRTM -o new.csv", "{header.trim_end()},Tier\n{rows}")
      == "line 1: the header has more than one tier column"
  })
}

// A column of a draft, and what it should hold once it's saved.
data Passage { heading: Text, drafted: List<Text>, saved: List<Text> }

fn Passage.unchanged(heading: Str, cell: fn(Size) -> Text) -> Passage {
  cells = List.filled_by(20, cell)
  Passage { heading, drafted: cells, saved: cells }
}

fn as_csv(columns: [Passage], cell: fn(Passage, Size) -> Text) -> Text {
  var writer = csv.Writer.for_programs(',', line_ending: :lf)
  writer.write_row(columns.map(column => column.heading))
  for row in 0..columns[0].drafted.size {
    writer.write_row(columns.map(column => cell(column, row)))
  }

  writer.take_text()
}

// Each stack has two containers, which trade places.
test "whatever other columns are called, each container keeps its cells in them" (seed: u32)
    with scenarios {
  var rng = random.new(seed)
  tiers = Passage.unchanged("tier", row => "{row % 2}")
  var columns: List<Passage> = [
    Passage.unchanged("stack", row => "S{row / 2}"),
    Passage { ..tiers, saved: tiers.drafted.reversed() },
    Passage.unchanged("container", row => "C{row}"),
    Passage.unchanged("destination", row => ["A", "B"][row % 2]),
    Passage.unchanged("weight_kg", _ => "1"),
    Passage.unchanged("limit_kg", _ => "9"),
    Passage.unchanged("pinned", _ => ""),
  ]
  for other in 0..rng.below(6) {
    heading = samples.one_of(edit rng, ["Ref", "REF", " ref ", "", "a,b", "réf", "tiers"])
    mark = samples.one_of(edit rng, ["-", "-", "-", " ", ",", "\n"])
    columns.push(Passage.unchanged(heading, row => "{other}{mark}{row}"))
  }

  rng.shuffle(edit columns)
  draft = as_csv(columns, (column, row) => column.drafted[row])
  columns.push(Passage.unchanged("stack_result", _ => "improved"))
  whole_and_in_pieces(() => {
    expect run_command("- -p A,B -o new.csv", input: draft).stderr == ""
    expect read_file("new.csv") == as_csv(columns, (column, row) => column.saved[row])
  })
}

test "a note may have a line break, or a row's commas" with scenarios {
  draft = "{header.trim_end()},note\n"
    + "01-A,2,BOX1,SGSIN,8000,90000,,\"tea, rice, salt, oil\nsoap, wax, ink, glue\"\n"
    + "01-A,4,BOX2,NLRTM,9000,90000,,\"a,b,c,d,e,f,g,h,i\""
  with_tool(() => expect_report("- -p SGSIN,NLRTM", draft, report_of_swap("01-A")))
}

test "ditto marks that would swallow a row are refused" with scenarios {
  (draft, line): (Text, Int) = each(
    (
      "{header.trim_end()},note\n01-A,2,BOX1,SGSIN,8000,90000,,reefer\n"
        + "01-A,4,BOX2,NLRTM,4000,30000,,\"\n01-A,6,BOX3,SGSIN,28000,90000,,\"\n",
      3,
    ),
    (
      "{header.trim_end()}\r\n01-A,2,BOX1,NLRTM,8000,40000,\r\n01-A,4,BOX2,NLRTM,9000,90000,\r\n"
        + "\",6,BOX3,SGSIN,20000,90000,\r\n\",8,BOX4,SGSIN,28000,90000,\r\n",
      4,
    ),
    (
      "{header.trim_end()},owner,cargo,note\n08-A,2,BOX1,SGSIN,8000,90000,,line,tea,dry\n"
        + "08-A,4,BOX2,NLRTM,4000,30000,,\",\",\"\n08-A,6,BOX3,SGSIN,28000,90000,,\",\",\"\n",
      3,
    ),
  )
  with_tool(() => {
    expect refusal("- -p SGSIN,NLRTM -o new.csv", draft)
      == "line {line}: a quoted cell looks like more than one row"
  })
}

// Every line is a whole row, as a person would type it. Some neighbors have ditto or inch marks.
test "whatever cells have ditto marks, a plan that's accepted has all its rows" (seed: u32)
    with scenarios {
  var rng = random.new(seed)
  var rows = csv.rows(plan_in_pieces(), ',')
  (notes_at, note_count) = (rng.below(8), rng.between(1, 4))
  for edit row in rows {
    for _ in 0..note_count { row.insert(notes_at, "note") }
  }

  first = rng.below(rows.size - 2)
  for row in [first, first + rng.between(1, 2)] {
    for at, edit cell in rows[row] {
      is_note = notes_at <= at < notes_at + note_count
      if not rng.chance(if is_note { 0.8 } else { 0.05 }) { continue }
      cell = if rng.chance(0.9) { "\"" } else { samples.one_of(edit rng, ["40\"", "\"a, b\""]) }
    }
  }

  draft = rows.map(row => "{row.join(",")}\n").join("")
  whole_and_in_pieces(() => {
    if refusal("- -p A,B -o new.csv", draft) is none {
      expect csv.rows(try read_file("new.csv"), ',').size == rows.size
    }
  })
}
