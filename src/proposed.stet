// Writes the rows of a proposed plan.
import csv
import ./decision { Verdict }
import ./grid { Span, copy_span, slack }
import ./plan { Plan }
import ./stack { Stacks }
import ./stowage { Stowage }

part proofs/proposed

// Where a row's container ends up: at the tier that `tier_row` has in the draft.
data Placement { tier_row: Size, verdict: Verdict }

const no_row = Size.max_items()

// Returns the plan's rows, with each container's new tier and its stack's verdict. The rows stay in
// their order, and all their other cells are kept. `spare` is a list whose memory can be reused.
pub fn rows(plan: Plan, stowage: Stowage, take spare: List<u8> = []) -> List<u8> {
  proved require stowage.is_for(plan.drafts)
  claim any placements: List<Placement> { is_proposal(result, plan, stowage, placements) }

  placements = place_rows(plan.drafts, stowage, plan.written.row_count)
  is_result_last = plan.header.result_at + 1 >= plan.header.headings.size
  if plan.written.is_plain and is_result_last {
    splice_rows(plan, placements, spare)
  } else {
    write_cells(plan, placements)
  }
}

// Whether `bytes` has each of the plan's rows in turn, placed as the stowage says.
spec fn is_proposal(bytes: [u8], plan: Plan, stowage: Stowage, placements: [Placement]) -> Bool {
  placements.size == plan.written.row_count
    and are_placed(placements, plan.drafts, stowage)
    and if plan.written.is_plain and plan.header.result_at + 1 >= plan.header.headings.size {
      bytes == spliced_rows(plan, placements, placements.size)
    } else {
      csv.is_written_table(bytes, proposed_table(plan, placements), ',', false)
    }
}

// Whether the container that the stowage puts at `at` in a stack is given the tier that was there
// in the draft.
spec fn is_placed(
  placements: [Placement],
  drafts: Stacks,
  stowage: Stowage,
  index: Int,
  at: Int,
) -> Bool {
  require stowage.has_settled(drafts, index), 0 <= at < drafts.draft(index).size

  draft = drafts.draft(index)
  row = draft[stowage.order_of(drafts, index)[at]].row
  row < placements.size
    and placements[row].tier_row == draft[at].row
    and placements[row].verdict == stowage.outcomes[index].verdict
}

// Whether every stack is placed in its proposed order, and every row is in a stack.
spec fn are_placed(placements: [Placement], drafts: Stacks, stowage: Stowage) -> Bool {
  stowage.is_for(drafts)
    and (every index in 0..stowage.outcomes.size {
      every at in 0..drafts.draft(index).size { is_placed(placements, drafts, stowage, index, at) }
    })
    and every row in 0..placements.size { has_row(drafts, row) }
}

spec fn has_row(drafts: Stacks, row: Int) -> Bool {
  any container in drafts.containers { container.row == row }
}

// Returns a placement for each row. It panics unless the drafts have each of the rows once.
fn place_rows(drafts: Stacks, stowage: Stowage, row_count: Size) -> List<Placement> {
  proved require stowage.is_for(drafts)
  claim result.size == row_count and are_placed(result, drafts, stowage)

  var placements = List.filled(row_count, Placement { tier_row: no_row, verdict: :kept })
  for index, outcome in stowage.outcomes {
    draft = drafts.get(index)
    for at, tier in stowage.order(drafts, index) {
      invariant placements.size == row_count and has_placed(placements, drafts, stowage, index, at)

      (row, tier_row) = (draft[tier].row, draft[at].row)
      if tier_row >= row_count or placements[row].tier_row != no_row {
        panic("each row is read once")
      }

      placements[row] = Placement { tier_row, verdict: outcome.verdict }
    }
  }

  if placements.any(placement => placement.tier_row == no_row) { panic("each row is in a stack") }
  placements
}

const ending_room = 16

// What follows a row's other cells, padded so that it can be copied as one block.
data Ending { bytes: [u8; ending_room], size: Size }

fn Ending.of(verdict: Verdict) -> Ending {
  text = ",{verdict.name}\n"
  var bytes = [u8(0); ending_room]
  bytes[..text.size].copy_from(text)
  Ending { bytes, size: text.size }
}

const endings: List<Ending> = Verdict.all.map(verdict => Ending.of(verdict))

const longest_ending = endings.map(ending => ending.size).max() else 0

// A row as it was written, but with the tier of its placement, and its verdict after its other
// cells.
spec fn spliced_row(plan: Plan, row: Int, placement: Placement) -> [u8] {
  (grid, tier_at) = (plan.written, plan.header.position(:tier))
  grid.between(grid.start_of(row, 0), grid.start_of(row, tier_at))
    + plan.grid().cell(placement.tier_row, tier_at)
    + grid.between(
      grid.start_of(row, tier_at + 1) - 1,
      grid.start_of(row, plan.header.result_at) - 1,
    )
    + ending_of(placement.verdict)
}

spec fn ending_of(verdict: Verdict) -> [u8] { "," + verdict.name + "\n" }

spec fn spliced_rows(plan: Plan, placements: [Placement], count: Int) -> [u8] {
  require 0 <= count <= placements.size
  decreases count

  if count == 0 { return [] }
  spliced_rows(plan, placements, count - 1) + spliced_row(plan, count - 1, placements[count - 1])
}

// Copies what comes before and after each row's tier, just as it is.
simd fn splice_rows(plan: Plan, placements: [Placement], take spare: List<u8>) -> List<u8> {
  claim result == spliced_rows(plan, placements, placements.size)

  (grid, new_tiers) = (plan.written, plan.grid().column(plan.header.position(:tier)))
  (tier_at, last_at) =
    (grid.checked(plan.header.position(:tier)), grid.checked(plan.header.result_at - 1))
  var out = spare, at = 0
  out.grow_to(grid.bytes.size + placements.size * longest_ending + slack, 0)

  bytes = grid.bytes[..]
  edit room = out[..]
  spec var done = 0
  grid.each_row(0, placements.size, (row, starts) => {
    // A block that's copied runs past its span, but never changes what's already been written.
    invariant 0 <= done <= placements.size
      and 0 <= at <= room.size
      and room[..at] == spliced_rows(plan, placements, done)

    spec earlier = room[..at]
    placement = placements[row]
    before = Span { start: starts[0], size: starts[tier_at] - starts[0] }
    after = Span { start: starts[tier_at + 1] - 1, size: starts[last_at + 1] - starts[tier_at + 1] }
    at = copy_span<32>(bytes, before, edit room, at)
    at = copy_span<8>(new_tiers.bytes, new_tiers.span(placement.tier_row), edit room, at)
    at = copy_span<64>(bytes, after, edit room, at)

    ending = endings[Int(placement.verdict)]
    room[at..at + ending_room].copy_from(ending.bytes)
    at += ending.size

    // The padded ending starts with the verdict's text.
    prove ending.size <= ending_room
        and ending.bytes[..ending.size] == ending_of(placement.verdict) by {
      cases placement.verdict
    }

    // The spans that were copied are this row's.
    prove starts[0] == grid.start_of(row, 0) and starts[tier_at] == grid.start_of(row, tier_at)
    prove starts[tier_at + 1] == grid.start_of(row, tier_at + 1)
      and starts[last_at + 1] == grid.start_of(row, last_at + 1)

    // So the whole row has been added.
    prove room[..at] == earlier + spliced_row(plan, row, placement)
    spec done += 1
  })

  out.truncate(at)
  out
}

// A row's cells as they were read, but with the tier and the verdict of its placement.
spec fn proposed_cells(plan: Plan, row: Int, placement: Placement) -> [Text] {
  header = plan.header
  range_list(0, max(header.headings.size, header.result_at + 1)).map(at => {
    if at == header.position(:tier) {
      as_text(plan.grid().cell(placement.tier_row, at))
    } else if at == header.result_at {
      placement.verdict.name
    } else {
      as_text(plan.written.cell(row, at))
    }
  })
}

spec fn as_text(cell: [u8]) -> Text {
  if cell.size <= Size.max_items() { cell.utf8() else "" } else { "" }
}

spec fn proposed_table(plan: Plan, placements: [Placement]) -> [List<Text>] {
  range_list(0, placements.size).map(row => proposed_cells(plan, row, placements[row]))
}

fn write_cells(plan: Plan, placements: [Placement]) -> List<u8> {
  spec table = proposed_table(plan, placements)
  claim csv.is_written_table(result, table, ',', false)

  (grid, header) = (plan.written, plan.header)
  var writer = csv.Writer.for_programs(',', line_ending: :lf)
  for row, placement in placements {
    invariant is_plain_writer(writer) and writer.is_between_rows()
    invariant csv.is_written_table(writer.pending_text(), table[..row], ',', false)

    spec start = writer.pending_text()
    for at in 0..max(header.headings.size, header.result_at + 1) {
      invariant is_plain_writer(writer) and writer.has_started_row(start, table[row], at)

      spec before = writer
      cell = if at == header.position(:tier) {
        plan.grid().text(plan.cell(placement.tier_row, :tier))
      } else if at == header.result_at {
        placement.verdict.name
      } else {
        grid.text(grid.span(row, at))
      }

      prove cell == table[row][at]
      writer.write_cell(cell)
      proof csv.started_row_grows(writer, before, start, table[row], at)
    }

    proof csv.started_row_ends(writer, start, table[row])
    writer.end_row()
    proof csv.written_table_grows(writer.pending_text(), start, table, row, writer)
  }

  writer.take_text().into_bytes()
}
