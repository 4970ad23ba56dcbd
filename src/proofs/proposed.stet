part of proposed

spec fn is_marked(
  placements: [Placement],
  drafts: Stacks,
  stowage: Stowage,
  index: Int,
  at: Int,
) -> Bool {
  require stowage.has_settled(drafts, index), 0 <= at < drafts.draft(index).size

  is_placed(placements, drafts, stowage, index, at) and drafts.draft(index)[at].row != no_row
}

// Whether the stacks before `index` are placed, and the tiers below `end` in that one.
spec fn has_placed(
  placements: [Placement],
  drafts: Stacks,
  stowage: Stowage,
  index: Int,
  end: Int,
) -> Bool {
  stowage.is_for(drafts)
    and (every other in 0..stowage.outcomes.size {
      every at in 0..drafts.draft(other).size {
        if other < index or (other == index and at < end) {
          is_marked(placements, drafts, stowage, other, at)
        }
      }
    })
    and every row in 0..placements.size {
      placements[row].tier_row == no_row or has_row(drafts, row)
    }
}

spec fn is_plain_writer(writer: csv.Writer) -> Bool {
  not writer.escapes_formulas() and writer.separator_byte() == ',' and writer.row_ending() is :lf
}
