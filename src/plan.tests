import ./samples { header }

fn parse(text: Str) -> Plan { Plan.parse(text, Route.parse("A,B"), 500) }

fn Plan.stack_names(self) -> List<Str> {
  List.filled_by(@drafts.count(), index => @grid().text(@stack_name(index)))
}

fn refusal(text: Str) -> Text {
  _ = parse(text) catch PlanError(e) { return "{e.line}: {e.message}" }
  "accepted"
}

test "rows come in any order, and tiers are numbers that may skip" {
  plan = parse(header + "S2,10,top,A,1,2,\nS1,82,only,B,3,4,no\nS2,08,bottom,B,5,6,yes\n")
  expect plan.stack_names() == ["S2", "S1"]
  expect plan.drafts.get(0) == [
    Container { row: 2, port: 1, weight: 5, limit: 6, is_pinned: true },
    Container { row: 0, port: 0, weight: 1, limit: 2, is_pinned: false },
  ]
  expect plan.drafts.get(1)
    == [Container { row: 1, port: 1, weight: 3, limit: 4, is_pinned: false }]
  expect plan.grid().text(plan.id(plan.drafts.get(0)[0])) == "bottom"
}

test "a spreadsheet's export is read, with its columns in any order" {
  plan = parse(
    "\u{feff}Pinned,Note, Limit_kg,Weight_kg,Destination,Container,Tier,Stack\r\n"
      + "YES,\"cold, keep shut\", 9 ,7,B,c1,1,S1\r\n\r\n,,9,7, A,c2,2, S1 \r\n"
  )
  expect plan.stack_names() == ["S1"]
  expect plan.drafts.get(0).map(container => container.is_pinned) == [true, false]
}

test "a byte-order mark after the header is part of its cell" {
  mark = "\u{feff}".repeat(each(1, 2))
  expect parse("{each("", mark[..3])}{header}{mark}S,1,a,A,1,1,\n").stack_names() == ["{mark}S"]
}

test "a row's line counts the header's line breaks and any blank lines" {
  (heading, line) = each(("note", 4), ("\"a\rb\"", 4), ("\"a\nb\r\nc\"", 6))
  (note, problem) = each(
    ("plain", `destination "C" isn't in --ports`),
    ("\"quoted\"", `destination "C" isn't in --ports`),
    ("\"open", "a quote isn't closed"),
    ("one,more", "a row has a different number of cells than the header"),
  )
  expect refusal("\n{heading},{header},S,1,a,A,1,1,\n{note},S,2,b,C,1,1,\n") == "{line}: {problem}"
}

test "a plan may be empty, but it needs every column" {
  expect parse(header).drafts.count() == 0
  expect refusal("") == "1: the header has no stack column"
  expect refusal(header.replace("pinned", "pin")) == "1: the header has no pinned column"
}

test "each mistake is refused with its line" {
  range = "isn't a whole number from 0 to 1,000,000,000"
  (row, message) = each(
    (" ,2,c2,A,1,1,", "stack is blank"),
    ("S,2,,A,1,1,", "container is blank"),
    ("T,2,c1,A,1,1,", `container "c1" is already on line 2`),
    ("S,01,c2,A,1,1,", "stack S already has a container at tier 1"),
    ("S,-2,c2,A,1,1,", `tier "-2" isn't a whole number`),
    ("S,2,c2,C,1,1,", `destination "C" isn't in --ports`),
    ("S,2,c2,A,1.5,1,", "weight_kg \"1.5\" {range}"),
    ("S,2,c2,A,1,,", "limit_kg \"\" {range}"),
    ("S,2,c2,A,1,1000000001,", "limit_kg \"1000000001\" {range}"),
    ("S,2,c2,A,1,1,maybe", `pinned "maybe" isn't yes, no or blank`),
    ("S,2,c2,A,1000000000,1,", "stack S weighs over 1,000,000,000 kg"),
    ("S,2,\"c\n2\",A,1,1", "a row has a different number of cells than the header"),
    ("S,2,c2,A,1,1,,", "a row has a different number of cells than the header"),
    ("S,2,\"c2,A,1,1,", "a quote isn't closed"),
  )
  expect refusal("{header}S,1,c1,A,1,1,\n{row}\n") == "3: {message}"
}

test "a second spelling is a mistake in its row, and names the first row with the first" {
  rows = "{header}S,1,c1,A,1,1,\nS,1,c2,A,1,1,\n"  // A repeated tier is found after any row's.
  (more, message) = each(
    ("s,2,c3,A,1,1,\ns,3,c4,A,1,1,", `4: stack "s" looks like "S" on line 2`),
    ("s,2,c3,C,1,1,", `4: stack "s" looks like "S" on line 2`),
    ("s,2,c1,A,1,1,", `4: stack "s" looks like "S" on line 2`),
    ("S,2,c3,C,1,1,\ns,3,c4,A,1,1,", `4: destination "C" isn't in --ports`),
    ("S,2,C2,A,1,1,\ns,3,c4,A,1,1,", `4: container "C2" is already on line 3`),
    ("s,2,c3,A,1,1,\nS,3,\"c4,A,1,1,", `4: stack "s" looks like "S" on line 2`),
    (
      "a\tb,1,c3,A,1,1,\n\"a\nb\",2,c4,A,1,1,",
      `5: stack "a<U+000A>b" looks like "a<U+0009>b" on line 4`,
    ),
  )
  expect refusal("{rows}{more}\n") == message
}

test "a name with nothing visible in it isn't blank, and looks like any other such name" {
  (row, message) = each(
    ("\u{200b},2,c2,A,1,1,", "accepted"),
    (",2,c2,A,1,1,", "3: stack is blank"),
    ("S,2,,A,1,1,", "3: container is blank"),
    ("\u{ad},2,c2,A,1,1,", `3: stack "<U+00AD>" looks like "<U+200B>" on line 2`),
    ("S,2,\u{e0041},A,1,1,", `3: container "<U+E0041>" is already on line 2`),
  )
  expect refusal("{header}\u{200b},1,\u{200b},A,1,1,\n{row}\n") == message
}

expect refusal("{header}S,1,c1,A,1000000000,1000000000,\n") == "accepted"

const limit_header: Text = "{header.trim_end()}, Max_Inversion_KG\n"

test "a stack's inversion limit is the smallest on its rows, or else the one for the whole plan" {
  rows = "S,1,a,A,1,1,,900\nT,1,b,A,1,1,,\nU,1,c,A,1,1,,\u{a0}\nS,2,d,A,1,1,, 0 \n"
    + "T,2,e,A,1,1,,1000000000\nS,3,f,A,1,1,,7\n"
  expect parse(limit_header + rows).drafts.inversion_limits == [0, 1_000_000_000, 500]
  expect parse("{header}S,1,a,A,1,1,\n").drafts.inversion_limits == [500]
}

test "a bad inversion limit is refused as a bad weight is" {
  cell = each("5t", "-1", "+5", "1.5", "1000000001", "99999999999999999999")
  expect refusal("{limit_header}S,1,a,A,1,1,,0\nS,2,b,A,1,1,,{cell}\n")
    == "3: max_inversion_kg \"{cell}\" isn't a whole number from 0 to 1,000,000,000"
}

test "a bad inversion limit comes after its row's other mistakes, and before any later one" {
  later = each("S,2,c,A,1,1,,y", "S,1,c,A,1,1,,", "s,2,c,A,1,1,,", "S,2,c,C,1,1,,", "S,2,\"c")
  expect refusal("{limit_header}S,1,a,A,1,1,,\nT,1,b,A,1,1,,x\n{later}\n")
    .starts_with(`3: max_inversion_kg "x"`)
  expect refusal("{limit_header}S,x,a,A,1,1,,x\n") == `2: tier "x" isn't a whole number`
}

test "no column that's read or written may come twice, however it's spelled" {
  name: Text = each(Column.all.map(column => column.name) + ["stack_result"])
  again: Text = each(name, name.upper_ascii(), " {name}\u{a0}", "\"{name}\"")
  all = "{limit_header.trim_end()},Ref,Ref,stack_result"
  expect refusal(each("\n{again},{all}\n", "\n{all},{again}\n"))
    == "2: the header has more than one {name} column"
}

const hidden_row = "a quoted cell looks like more than one row"

test "a cell or a heading is refused for having both a line break and a row's commas" {
  (line_break, commas) = (each("", "\n", "\r\n", "\r"), each(0, 7, 8, 9, 20))
  note = "\"a{line_break}{"b,".repeat(commas)}c\""
  (row, column) = (each(0, 1, 2), each(0, 2))
  var rows: List<List<Text>> = [
    ["first", header.trim_end(), "last"],
    ["\"1,2,3,4\n5,6,7,8\"", "S,1,a,A,1,1,", "\"1,2,3,4,5,6,7,8,9\""],
    ["", "S,2,b,A,1,1,", ""],
  ]
  rows[row][column] = note
  expect refusal(rows.map(cells => cells.join(",")).join("\n"))
    == if line_break != "" and commas >= 8 { "{[1, 2, 4][row]}: {hidden_row}" } else { "accepted" }
}

test "ditto marks side by side are refused, though no one cell has a row's commas" {
  (upper, lower) = each((`",","`, `",","`), (`x,",y`, `",","`), (`",","`, `40",","`))
  expect refusal("{header.trim_end()},a,b,c\nS,1,a,A,1,1,,{upper}\nS,2,b,A,1,1,,{lower}\n")
    == "2: {hidden_row}"
}

test "notes that only start as a ditto mark's cell would are accepted" {
  notes = each("\"\nx\",\"1,2,3,4,5,6,7,8,9,10\",", "\",,,,,\n\",\",,,,,\n\",\",\"")
  expect refusal("{header.trim_end()},a,b,c\nS,1,a,A,1,1,,{notes}\n") == "accepted"
}

test "a hidden row comes after an earlier row's mistake, and before its own row's others" {
  (rows, message) = each(
    ("S,1,a,C,1,1,\nS,2,\",A,1,1,\nS,3,\",A,1,1,", `2: destination "C" isn't in --ports`),
    ("S,1,a,A,1,1,\ns,2,b,\",1,1,\nS,3,c,\",1,1,", "3: {hidden_row}"),
    ("S,1,a,A,1,1,\nS,2,\",A,1,1,\nS,3,c,A,1,\",", "3: {hidden_row}"),
  )
  expect refusal(header + rows) == message
}

test "a heading that mentions inversion is read as the limit or refused, and never ignored" {
  word = each("inversion", "INVERSION", "InVersion")
  heading =
    "{each("", "max_", "Max ", "máx")}{word}{each("", "_kg", "_KG", "_kgs", " (kg)", ", kg")}"
  space = each("", " ", "\u{a0}")
  text = "\n\"{space}{heading}{space}\",inversion_note,{header}7,,S,1,a,A,1,1,\n"
  if heading.equals_no_case_ascii("max_inversion_kg") {
    expect parse(text).drafts.inversion_limits == [7]
  } else {
    expect refusal(text) == "2: heading \"{heading}\" isn't max_inversion_kg"
  }
}

test "a heading that doesn't spell inversion passes, and one that does is the last mistake named" {
  expect refusal("max_invertion_kg,{header}") == "accepted"
  expect refusal("inversion,stack") == "1: the header has no tier column"
  expect refusal("inversion,stack,stack") == "1: the header has more than one stack column"
}
