import sim
import ./plain
import ./route { Route }
import ./samples
import ./stack

// This has about twenty pieces.
fn long_plan() -> Text { samples.stacks_of_three(40) }

fn small_job() -> Job {
  Job {
    route: Route.parse("A,B") catch _ { panic("it's a route") },
    max_inversion: stack.no_inversion_limit,
    min_saving: none,
    is_summary: false,
    is_saved: true,
    piece_size: 100,
  }
}

fn solved(text: Str) -> Results { solve(:memory(copy text.bytes), small_job(), none) }

fn expect_in_pieces(text: Str) {
  results = solved(text)
  expect results.excerpts.size > 10
  expect results.proposed.flatten().utf8_lossy() == plain.run(text, ["A", "B"], false).proposed
}

test "a plan whose stacks are together is done in pieces, however it's written" {
  plan = long_plan()
  text: Text = each(
    plan,
    plan.trim_end(),
    plan.replace("\n", "\r\n"),
    plan.replace("\n", "\n\n"),
    plan
      .replace("\nS", "\n\"S,")
      .replace(",0,C", "\",0,C")
      .replace(",1,C", "\",1,C")
      .replace(",2,C", "\",2,C"),
    plan.replace("C", "é"),
    plan.replace(",1,C", "\u{a0},1,C"),
    plan.replace(",0,C", ",9,C"),
    plan.replace("C", "S"),
    plan.replace("pinned", "pinned,max_inversion_kg").replace(",\n", ",,1\n"),
    plan + List.filled_by(50, tier => "tall,{tier},T{tier},A,1,99,\n").join("") + "Z,1,Z,A,1,1,\n",
  )

  expect_in_pieces(text)
}

test "a container or a stack that comes again is noticed, from any piece" {
  row = each(0..120)
  expect solved("{long_plan()}Z,1,C{row},A,1,1,\n") fails repeats.Repeat {}
  expect solved("{long_plan()}Z,1,Z,A,1,1,\nS{row / 3},7,Y,A,1,1,\n") fails repeats.Repeat {}
}

test "the answer is the same however the cores take their turns" {
  expected = plain.run(long_plan(), ["A", "B"], false).proposed
  simulate(() => {
    expect solved(long_plan()).proposed.flatten().utf8_lossy() == expected
  })
}

// The long plan, with a column of quoted notes at this position.
fn with_notes(position: Size, notes: [Text]) -> Text {
  var text = ""
  for row, line in long_plan().lines() {
    var cells: List<Text> = line.split(',').map(cell => "{cell}")
    note: Text = if row == 0 { "note" } else { notes[(row - 1) % notes.size] }
    cells.insert(position, if note == "" { "" } else { "\"{note.replace("\"", "\"\"")}\"" })
    text.add("{cells.join(",")}\n")
  }

  text
}

test "notes with line breaks don't stop a plan from being done in pieces" {
  notes: List<Text> = each(["x\ny"], ["", "", "", "reefer\nkeep at 4 C\ncall agent"])
  expect_in_pieces(with_notes(7, notes))
}

// A note's lines may look like rows, or like the ends of other notes, and may be long.
fn any_note() -> Text {
  parts: List<Text> = ["\n", "\n", "\r\n", ",", "\"", "S1", "S2,0,C9", " ", "é", "n\n".repeat(300)]
  note = List.filled_by(Sim.below(10), _ => sim.one_of(parts)).join("")
  if note.count(",") < 7 { note } else { note.replace("\r", "").replace("\n", "") }
}

test "no accepted note, in any column, stops a plan from being done in pieces" (size: u8) {
  expect_in_pieces(with_notes(Sim.below(8), List.filled_by(1 + size % 7, _ => any_note())))
}
