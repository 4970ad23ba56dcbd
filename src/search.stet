// Runs every stack through the network under each ordering, and finds its best permitted order.
import ./network { Batch, Lane, Trial, lanes }
import ./ordering { Ordering }
import ./stack { Stacks }

// What the search found for a batch of stacks.
pub type Findings { pub readonly draft: Trial, sorted: List<Trial> }

pub inline fn Findings.under(self, ordering: Ordering) -> read Trial { @sorted[Int(ordering)] }

// Returns the first of the orderings whose order is valid and takes the fewest lifts.
pub inline fn Findings.best(self, lane: Lane) -> Ordering? {
  // The ordering is in the low bits of the cost, so finding the least takes no branches.
  count = Ordering.all.size
  var least = Int.max_value()
  for position in 0..count {
    trial = @sorted[position]
    cost = trial.total_lifts(lane) * count + position
    least = min(least, cost | (Int.max_value() * Int(not trial.is_valid(lane))))
  }

  if least == Int.max_value() { none } else { Ordering.all[least % count] }
}

// Calls `visit` once for each draft, with its index, the findings of its batch and its lane there.
// No draft may weigh more than `stack.max_kilograms`.
pub inline fn search(drafts: Stacks, visit: fn(Size, Findings, Lane)) {
  for height, indexes in group_by_height(drafts) {
    if indexes.is_empty() { continue }
    var batch = Batch.new(height)
    var findings = Findings {
      draft: Trial.new(height),
      sorted: List.filled(Ordering.all.size, Trial.new(height)),
    }

    for group in indexes.chunks(lanes) {
      for lane, index in group { batch.load(lane, drafts.get(index)) }
      batch.record(edit findings.draft)
      for ordering in Ordering.all {
        batch.sort(ordering)
        batch.record(edit findings.sorted[Int(ordering)])
      }

      for lane, index in group { visit(index, findings, lane) }
    }
  }
}

// Returns a list of indexes for each height from 0.
fn group_by_height(drafts: Stacks) -> List<List<Size>> {
  var groups = List<List<Size>>()
  for index in 0..drafts.count() {
    height = drafts.get(index).size
    if height >= groups.size { groups.grow_to(height + 1, []) }
    groups[height].push(index)
  }

  groups
}
