// Runs every stack through the network under each ordering, and finds its best permitted order.
import ./network { Batch, Lane, Loaded, Row, lanes }
import ./ordering { Ordering }
import ./orders { as_drafted, nothing_moves }
import ./sorting {
  any_saving_is_enough, order_under, proposed_ordering, sorted, steady_needs_a_limit, winner,
}
import ./stack { Container, MinSaving, Stacks, allowance_for, any_saving, no_inversion_limit }
import ./trial { Trial, no_ordering }

const no_limits: Row = [no_inversion_limit; lanes]

// What the search found for a batch of stacks. `best` is the valid order that's least over its
// allowance and then takes the fewest lifts, or else the draft. The draft wins a tie, and then the
// earlier ordering. A valid draft also wins if that order would save too little.
pub type Findings {
  pub readonly draft: Trial,
  pub readonly best: Trial,
  sorted: List<Trial>,
  best_orderings: Row = [no_ordering; lanes],
}

// Whether a lane has the draft's order under each of the first `count` orderings, and has `best`
// as its best.
spec fn Findings.has_tried(
  self,
  lane: Lane,
  draft: [Container],
  allowance: Int,
  count: Int,
  best: Ordering?,
) -> Bool {
  require 0 <= count <= Ordering.all.size

  if draft.size > Size.max_items() { return false }
  @draft.stacks[lane] == Loaded { draft, order: as_drafted(draft) }
    and @best.stacks[lane] == Loaded { draft, order: order_under(draft, best, allowance) }
    and @best_orderings[lane] == (if best is some(ordering) { Int(ordering) } else { no_ordering })
    and every at in 0..count {
      ordering = Ordering.all[at]
      if ordering is not :unloading_steady or allowance < no_inversion_limit {
        at < @sorted.size
          and @sorted[at].stacks[lane]
            == Loaded { draft, order: sorted(draft, ordering, allowance) }
      }
    }
}

pub spec fn Findings.are_for(
  self,
  lane: Lane,
  draft: [Container],
  allowance: Int,
  min_saving: Int,
) -> Bool {
  if draft.size > Size.max_items() { return false }
  @has_tried(
    lane,
    draft,
    allowance,
    Ordering.all.size,
    proposed_ordering(draft, allowance, min_saving),
  )
}

// A lane may have no steady order if its stack has no inversion limit.
pub inline fn Findings.under(self, ordering: Ordering) -> read Trial { @sorted[Int(ordering)] }

// Returns the ordering that gave the best order, or none if that's the draft.
pub inline fn Findings.best_ordering(self, lane: Lane) -> Ordering? {
  Ordering.all.get(@best_orderings[lane])
}

fn Findings.new(height: Size) -> Findings {
  Findings {
    draft: Trial.new(height),
    best: Trial.new(height),
    sorted: List.filled(Ordering.all.size, Trial.new(height)),
  }
}

fn Findings.find(edit self, edit batch: Batch, inversion_limits: Row, min_saving: MinSaving) {
  spec loaded = old batch.stacks
  claim every lane: Lane { @best.stacks[lane].draft == @draft.stacks[lane].draft }
  claim every lane: Lane {
    draft = loaded[lane].draft
    if loaded[lane].is_as_drafted() {
      @are_for(lane, draft, allowance_for(draft, inversion_limits[lane]), min_saving)
    }
  }

  @draft.record(batch)
  var allowances = inversion_limits
  for lane in 0..lanes {
    allowances[lane] = max(inversion_limits[lane], @draft.inversion(lane).kilograms)
  }

  prove every lane: Lane {
    if loaded[lane].is_as_drafted() {
      allowances[lane] == allowance_for(loaded[lane].draft, inversion_limits[lane])
    }
  }

  @best.copy_from(@draft)
  @best_orderings = [no_ordering; lanes]
  for count, ordering in Ordering.all {
    invariant every lane: Lane {
      batch.stacks[lane].draft == loaded[lane].draft
        and @best.stacks[lane].draft == loaded[lane].draft
    }

    invariant every lane: Lane {
      (draft, allowance) = (loaded[lane].draft, allowances[lane])
      if loaded[lane].is_as_drafted() {
        @has_tried(lane, draft, allowance, count, winner(draft, allowance, count))
      }
    }

    // With no limit, the steady order is the same as unloading_bearing's, so it can't win.
    if ordering is :unloading_steady and allowances == no_limits {
      prove every lane: Lane {
        draft = loaded[lane].draft
        winner(draft, allowances[lane], count + 1) == winner(draft, allowances[lane], count)
      } by {
        steady_needs_a_limit(loaded[lane].draft, allowances[lane])
      }

      continue
    }

    edit trial = @sorted[Int(ordering)]
    batch.sort(ordering, allowances)
    trial.record(batch)
    @best.keep_better(trial, allowances, ordering, edit @best_orderings)
  }

  if min_saving > any_saving {
    @best.undo_small_savings(@draft, min_saving, edit @best_orderings)
  }

  prove every lane: Lane {
    if loaded[lane].is_as_drafted() {
      @are_for(lane, loaded[lane].draft, allowances[lane], min_saving)
    }
  } by {
    nothing_moves(loaded[lane].draft)
    any_saving_is_enough(loaded[lane].draft, allowances[lane])
  }
}

// Searches stacks of one height, a batch at a time.
pub type Search { batch: Batch, pub readonly findings: Findings }

pub fn Search.new(height: Size) -> Search {
  Search { batch: Batch.new(height), findings: Findings.new(height) }
}

// `indexes` has the draft for each lane. None may weigh more than `stack.max_kilograms`.
pub inline fn Search.run(edit self, drafts: Stacks, indexes: [Size], min_saving: MinSaving) {
  require indexes.size <= lanes
  claim every lane, index in indexes {
    @findings.are_for(lane, drafts.draft(index), drafts.allowance(index), min_saving)
  }

  claim every lane: Lane {
    @findings.best.stacks[lane].draft == @findings.draft.stacks[lane].draft
  }

  var inversion_limits = no_limits
  for lane, index in indexes {
    invariant every done in 0..lane {
      @batch.stacks[done].draft == drafts.draft(indexes[done])
        and @batch.stacks[done].is_as_drafted()
        and inversion_limits[done] == drafts.inversion_limit(indexes[done])
    }

    @batch.load(lane, drafts.get(index))
    inversion_limits[lane] = i32(drafts.inversion_limits[index])
  }

  @findings.find(edit @batch, inversion_limits, min_saving)
}

// The stacks before `end` that have this height.
pub spec fn with_height(drafts: Stacks, height: Int, end: Size) -> [Size] {
  decreases end
  claim every index in result { index < end }
  claim every index in 0..end {
    if drafts.draft(index).size == height { result.has(Size(index)) }
  }

  claim result.size == 0 or any index in 0..end { drafts.draft(index).size == height }

  if end == 0 { return [] }
  last: Size = end - 1
  earlier = with_height(drafts, height, last)
  if drafts.draft(last).size == height { earlier + [last] } else { earlier }
}

// Returns a list of indexes for each height from 0.
pub fn group_by_height(drafts: Stacks) -> List<List<Size>> {
  claim drafts.is_well_formed()
  claim every index in 0..drafts.count() { drafts.draft(index).size < result.size }
  claim every height, group in result { group == with_height(drafts, height, drafts.count()) }

  var groups = List<List<Size>>()
  for index in 0..drafts.count() {
    invariant every done in 0..index { drafts.draft(done).size < groups.size }
    invariant every at, group in groups { group == with_height(drafts, at, index) }

    height = drafts.get(index).size
    if height >= groups.size { groups.grow_to(height + 1, []) }
    groups[height].push(index)
  }

  groups
}
