// Runs every stack through the network under each ordering, and finds its best permitted order.
import ./network { Batch, Lane, Loaded, Row, Trial, lanes }
import ./ordering { Ordering }
import ./orders { as_drafted }
import ./sorting { best_order, best_ordering, order_under, sorted, winner }
import ./stack { Container, Stacks }

const no_ordering = -1

// What the search found for a batch of stacks. `best` is the valid order that takes the fewest
// lifts, or else the draft. The draft wins a tie, and then the earlier ordering.
pub type Findings {
  pub readonly draft: Trial,
  pub readonly best: Trial,
  sorted: List<Trial>,
  best_orderings: Row = [no_ordering; lanes],
}

// Whether a lane has the draft's order under each of the first `count` orderings, and the best of
// those.
spec fn Findings.has_tried(self, lane: Lane, draft: [Container], count: Int) -> Bool {
  require 0 <= count <= Ordering.all.size

  if draft.size > Size.max_items() or @sorted.size < count { return false }
  best = winner(draft, count)
  @draft.stacks[lane] == Loaded { draft, order: as_drafted(draft) }
    and @best.stacks[lane] == Loaded { draft, order: order_under(draft, best) }
    and @best_orderings[lane] == (if best is some(ordering) { Int(ordering) } else { no_ordering })
    and every at in 0..count {
      @sorted[at].stacks[lane] == Loaded { draft, order: sorted(draft, Ordering.all[at]) }
    }
}

pub spec fn Findings.are_for(self, lane: Lane, draft: [Container]) -> Bool {
  @has_tried(lane, draft, Ordering.all.size)
}

pub inline fn Findings.under(self, ordering: Ordering) -> read Trial { @sorted[Int(ordering)] }

// Returns the ordering that gave the best order, or none if that's the draft.
pub inline fn Findings.best_ordering(self, lane: Lane) -> Ordering? {
  Ordering.all.get(@best_orderings[lane])
}

fn Findings.new(height: Size) -> Findings {
  Findings {
    draft: Trial.new(height),
    best: Trial.new(height),
    sorted: List.filled(Ordering.all.size, Trial.new(height)),
  }
}

fn Findings.find(edit self, edit batch: Batch) {
  spec loaded = old batch.stacks
  claim every lane: Lane { @best.stacks[lane].draft == @draft.stacks[lane].draft }
  claim every lane: Lane {
    if loaded[lane].is_as_drafted() { @are_for(lane, loaded[lane].draft) }
  }

  batch.record(edit @draft)
  @best.copy_from(@draft)
  @best_orderings = [no_ordering; lanes]
  for count, ordering in Ordering.all {
    invariant @draft.stacks == loaded
    invariant every lane: Lane {
      batch.stacks[lane].draft == loaded[lane].draft
        and @best.stacks[lane].draft == loaded[lane].draft
    }

    invariant every lane: Lane {
      if loaded[lane].is_as_drafted() { @has_tried(lane, loaded[lane].draft, count) }
    }

    edit trial = @sorted[Int(ordering)]
    batch.sort(ordering)
    batch.record(edit trial)
    @best.keep_better(trial, i32(Int(ordering)), edit @best_orderings)
  }
}

// Calls `visit` for each batch, with the index of the draft that's in each lane. No draft may weigh
// more than `stack.max_kilograms`.
pub inline fn search(drafts: Stacks, visit: fn([Size], Findings)) {
  for height, indexes in group_by_height(drafts) {
    if indexes.is_empty() { continue }
    var batch = Batch.new(height), findings = Findings.new(height)
    for group in indexes.chunks(lanes) {
      for lane, index in group { batch.load(lane, drafts.get(index)) }
      findings.find(edit batch)
      visit(group, findings)
    }
  }
}

// Returns a list of indexes for each height from 0.
fn group_by_height(drafts: Stacks) -> List<List<Size>> {
  var groups = List<List<Size>>()
  for index in 0..drafts.count() {
    height = drafts.get(index).size
    if height >= groups.size { groups.grow_to(height + 1, []) }
    groups[height].push(index)
  }

  groups
}
