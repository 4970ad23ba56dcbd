// Which names of stacks and containers are the same, and which only look alike.
import random
import server/scenarios { read_file, run_command }
import ../main { refusal, whole_and_in_pieces, with_tool }
import ../plain
import ../samples { header }
import ../spellings

test "a no-break space after a stack's name doesn't hide its overload" with scenarios {
  input = header + "S,1,weak,A,1,1,yes\nS\u{a0},2,heavy,A,5,9,\n"
  with_tool(() => {
    result = run_command("- -p A", input: input)
    expect result.exit_code == 1
    expect result.stdout.lines()[2] == "S      5 kg on weak (pinned), limit 1 kg"
  })
}

test "two stacks or two containers whose names look alike are refused" with scenarios {
  lower_two = "01-A,2,BOX1,SGSIN,8000,90000,\n01-A,4,BOX2,NLRTM,4000,30000,\n"
  (rows, message): (Text, Text) = each(
    (
      "{lower_two}01-a,6,BOX3,SGSIN,28000,90000,\n",
      `line 4: stack "01-a" looks like "01-A" on line 2`,
    ),
    (
      "{lower_two}01-A\u{200b},6,BOX3,SGSIN,28000,90000,\n",
      `line 4: stack "01-A<U+200B>" looks like "01-A" on line 2`,
    ),
    (
      "Bay 2,2,BOX0,NLRTM,9000,90000,\nBay 1,2,BOX1,NLRTM,4000,10000,yes\n"
        + "Bay 3,2,BOX2,NLRTM,9000,90000,\n\u{feff} Bay\u{a0}1,4,BOX3,SGSIN,28000,90000,\n",
      `line 5: stack "<U+FEFF> Bay<U+00A0>1" looks like "Bay 1" on line 3`,
    ),
    (
      "Calé,2,BOX1,NLRTM,4000,10000,yes\nCALE\u{301},4,BOX2,SGSIN,28000,90000,\n",
      "line 3: stack \"CALE\u{301}\" looks like \"Calé\" on line 2",
    ),
    (
      "01-A,2,BOX1,NLRTM,4000,90000,\n01-B,2,box1,NLRTM,4000,90000,\n",
      `line 3: container "box1" is already on line 2`,
    ),
    (
      "01-A,2,BOX1,NLRTM,4000,90000,\n01-B,2,BOX\u{ad}1,NLRTM,4000,90000,\n",
      `line 3: container "BOX<U+00AD>1" is already on line 2`,
    ),
  )

  with_tool(() => {
    expect refusal("- -p SGSIN,NLRTM -o new.csv", header + rows) == message
  })
}

test "an accent, or an O for a 0, makes another stack" with scenarios {
  input = header
    + "calé,2,BOX1,NLRTM,4000,10000,yes\ncale,4,BOX2,SGSIN,28000,90000,\n"
    + "O1,2,BOX3,NLRTM,4000,10000,yes\n01,4,BOX 3,SGSIN,28000,90000,\n"
  with_tool(() => {
    result = run_command("- -p SGSIN,NLRTM", input: input)
    expect result.exit_code == 0 and result.stdout.starts_with("Stacks\nkept      4  ")
    expect result.stdout == plain.run(input, ["SGSIN", "NLRTM"], false).report
  })
}

test "a name that's spelled one way is printed and saved as it's written" with scenarios {
  input = header
    + "01-a,2,box1,SGSIN,8000,90000,\n 01-a\u{a0},4,Box2,NLRTM,4000,30000,\n"
    + "01-B\u{200b},2,BOX3,NLRTM,20000,90000,\n01-B\u{200b},4,BOX4\u{200e},SGSIN,9000,90000,\n"
  with_tool(() => {
    result = run_command("- -p SGSIN,NLRTM -o new.csv", input: input)
    expect result.exit_code == 0
    expect result.stdout.lines()[2] == "01-a   improved      1         0  unloading  Box2 box1"
    expected = plain.run(input, ["SGSIN", "NLRTM"], false)
    expect result.stdout == expected.report and read_file("new.csv") == expected.proposed
  })
}

// Each row is a stack of its own, but for these two names. Some rows have an accent, since a piece
// with one is read by other code.
test "two names are refused exactly if they look alike, wherever they are" (seed: u32)
    with scenarios {
  var rng = random.new(seed)
  pair = spellings.any_pair(edit rng)
  column = each("stack", "container")
  first = rng.below(29)
  second = if rng.chance(0.3) { first + 1 } else { rng.between(first + 1, 29) }
  var text = "{header.trim_end()},note\n"
  for row in 0..30 {
    name = if row == first { pair.first } else if row == second { pair.second } else { "N{row}" }
    (stack, id) = if column == "stack" { (name, "N{row}") } else { ("N{row}", name) }
    text.add("{stack},{row},{id},A,1,9,,{if rng.chance(0.03) { "é" } else { "" }}\n")
  }

  whole_and_in_pieces(() => {
    arguments = "- -p A -o new.csv"
    if pair.look_alike and (column == "container" or pair.first != pair.second) {
      message = refusal(arguments, text) else panic("it wasn't refused")
      expect message.starts_with("line {second + 2}: {column} \"")
      expect message.ends_with(" on line {first + 2}")
    } else {
      expect run_command(arguments, text).exit_code == 0
      expect read_file("new.csv") == plain.run(text, ["A"], false).proposed
    }
  })
}
