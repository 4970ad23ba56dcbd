part of network

// Whether a lane of the tier at `at` has the container that's at `from` in the draft.
spec fn holds_at(tier: Tier, lane: Lane, draft: [Container], at: Int, from: Int) -> Bool {
  require 0 <= at < draft.size, 0 <= from < draft.size

  container = draft[from]
  tier.draft_tier[lane] == from
    and tier.port[lane] == container.port
    and tier.weight[lane] == container.weight
    and tier.strength[lane] == container.weight + container.limit
    and tier.pinned[lane] == if draft[at].is_pinned { 1 } else { 0 }
}

// Whether a lane has the draft's containers in this order.
pub spec fn holds(tiers: [Tier], lane: Lane, draft: [Container], order: [Size]) -> Bool {
  tiers.size == draft.size
    and keeps_pins(draft, order)
    and every at in 0..tiers.size { holds_at(tiers[at], lane, draft, at, order[at]) }
}

spec fn holds_stack(tiers: [Tier], total_weight: Row, lane: Lane, stack: Loaded) -> Bool {
  holds(tiers, lane, stack.draft, stack.order)
    and tiers.size < 1 << 31
    and total_weight[lane] == weight_from(stack.draft, stack.order, 0)
}

pub spec fn holds_all(tiers: [Tier], total_weight: Row, stacks: [Loaded]) -> Bool {
  stacks.size == lanes and every lane: Lane { holds_stack(tiers, total_weight, lane, stacks[lane]) }
}

pub spec fn weightless(height: Size) -> Loaded {
  require height <= Size.max_items()
  claim result.draft.size == height and result.order == as_drafted(result.draft)
  claim every container in result.draft { container == no_container }
  claim weight_from(result.draft, result.order, 0) == 0

  draft = range_list(0, height).map(_ => no_container)
  proof nothing_weighs_nothing(draft, as_drafted(draft), 0)
  Loaded { draft, order: as_drafted(draft) }
}

const no_container = Container { row: 0, port: 0, weight: 0, limit: 0, is_pinned: false }

proof fn nothing_weighs_nothing(draft: [Container], order: [Size], at: Int) {
  require every container in draft { container.weight == 0 }
  decreases order.size - at
  claim weight_from(draft, order, at) == 0

  if at < order.size { nothing_weighs_nothing(draft, order, at + 1) }
}

spec fn all_sorted(stacks: [Loaded], ordering: Ordering, allowances: Row) -> [Loaded] {
  require stacks.size == lanes, every stack in stacks { stack.draft.size <= Size.max_items() }

  range_list(0, lanes).map(lane => {
    draft = stacks[lane].draft
    Loaded { draft, order: sorted(draft, ordering, allowances[lane]) }
  })
}

// The heaviest weight that a lane has from this tier to the top.
spec fn heaviest_in(tiers: [Tier], lane: Lane, at: Int) -> Int {
  decreases tiers.size - at
  claim result >= 0

  if not (0 <= at < tiers.size) { return 0 }
  max(tiers[at].weight[lane], heaviest_in(tiers, lane, at + 1))
}

// What `compare_and_swap` does to one lane.
spec fn is_step(
  lower: Tier,
  upper: Tier,
  new_lower: Tier,
  new_upper: Tier,
  lane: Lane,
  unstacked: i32,
  steady_weight: i32,
  ordering: Ordering,
) -> Bool {
  (below, above) = (lower.get(lane), upper.get(lane))
  swaps = lower.pinned[lane] == 0
    and upper.pinned[lane] == 0
    and ordering.goes_below(above, below, unstacked, steady_weight)
  new_lower.pinned[lane] == lower.pinned[lane]
    and new_upper.pinned[lane] == upper.pinned[lane]
    and new_lower.get(lane) == (if swaps { above } else { below })
    and new_upper.get(lane) == (if swaps { below } else { above })
}

// Whether a lane is as it should be when the tiers below `low` have been filled.
spec fn is_at_pass(
  tiers: [Tier],
  unstacked: Row,
  lane: Lane,
  stack: Loaded,
  ordering: Ordering,
  allowances: Row,
  low: Int,
) -> Bool {
  if not (keeps_pins(stack.draft, stack.order) and 0 <= low <= stack.draft.size) { return false }
  order = after_passes(stack.draft, stack.order, ordering, allowances[lane], low)
  holds(tiers, lane, stack.draft, order) and unstacked[lane] == weight_from(stack.draft, order, low)
}

spec fn are_at_pass(
  tiers: [Tier],
  unstacked: Row,
  stacks: [Loaded],
  ordering: Ordering,
  allowances: Row,
  low: Int,
) -> Bool {
  stacks.size == lanes and every lane: Lane {
    is_at_pass(tiers, unstacked, lane, stacks[lane], ordering, allowances, low)
  }
}

// The same, when `low` has been compared with the tiers below `high`.
spec fn is_at_step(
  tiers: [Tier],
  unstacked: Row,
  lane: Lane,
  stack: Loaded,
  ordering: Ordering,
  allowances: Row,
  low: Int,
  high: Int,
) -> Bool {
  Loaded { draft, order } = stack
  if not (keeps_pins(draft, order) and 0 <= low < high <= draft.size) { return false }
  start = after_passes(draft, order, ordering, allowances[lane], low)
  holds(tiers, lane, draft, after_steps(draft, start, ordering, allowances[lane], low, high))
    and unstacked[lane] == weight_from(draft, start, low)
}

spec fn are_at_step(
  tiers: [Tier],
  unstacked: Row,
  stacks: [Loaded],
  ordering: Ordering,
  allowances: Row,
  low: Int,
  high: Int,
) -> Bool {
  stacks.size == lanes and every lane: Lane {
    is_at_step(tiers, unstacked, lane, stacks[lane], ordering, allowances, low, high)
  }
}

// Whether these are the steady weights for the pass that fills `low`.
spec fn are_steady_weights(
  weights: Row,
  stacks: [Loaded],
  ordering: Ordering,
  allowances: Row,
  low: Int,
) -> Bool {
  stacks.size == lanes and every lane: Lane {
    Loaded { draft, order } = stacks[lane]
    keeps_pins(draft, order)
      and 0 <= low <= draft.size
      and weights[lane] + allowances[lane]
        == heaviest_from(draft, after_passes(draft, order, ordering, allowances[lane], low), low)
  }
}

proof fn heaviest_is_held(tiers: [Tier], lane: Lane, draft: [Container], order: [Size], at: Int) {
  require holds(tiers, lane, draft, order), 0 <= at <= tiers.size
  decreases tiers.size - at
  claim heaviest_in(tiers, lane, at) == heaviest_from(draft, order, at)

  if at < tiers.size { heaviest_is_held(tiers, lane, draft, order, at + 1) }
}

proof fn pass_starts(
  tiers: [Tier],
  unstacked: Row,
  stacks: [Loaded],
  ordering: Ordering,
  allowances: Row,
  low: Int,
) {
  require are_at_pass(tiers, unstacked, stacks, ordering, allowances, low)
  claim every lane: Lane {
    Loaded { draft, order } = stacks[lane]
    heaviest_in(tiers, lane, low)
      == heaviest_from(draft, after_passes(draft, order, ordering, allowances[lane], low), low)
  } by {
    start = after_passes(stacks[lane].draft, stacks[lane].order, ordering, allowances[lane], low)
    heaviest_is_held(tiers, lane, stacks[lane].draft, start, low)
  }
}

proof fn step_follows(
  before: [Tier],
  after: [Tier],
  unstacked: Row,
  steady_weights: Row,
  stacks: [Loaded],
  ordering: Ordering,
  allowances: Row,
  low: Int,
  high: Int,
) {
  require are_at_step(before, unstacked, stacks, ordering, allowances, low, high),
    0 <= low < high < before.size
  require are_steady_weights(steady_weights, stacks, ordering, allowances, low)
  require after.size == before.size
  require every at in 0..before.size { at == low or at == high or after[at] == before[at] }
  require every lane: Lane {
    is_step(
      before[low],
      before[high],
      after[low],
      after[high],
      lane,
      unstacked[lane],
      steady_weights[lane],
      ordering,
    )
  }

  claim every lane: Lane {
    is_at_step(after, unstacked, lane, stacks[lane], ordering, allowances, low, high + 1)
  }
}

proof fn pass_follows(
  tiers: [Tier],
  with_lower: Row,
  unstacked: Row,
  stacks: [Loaded],
  ordering: Ordering,
  allowances: Row,
  low: Int,
) {
  require are_at_step(tiers, with_lower, stacks, ordering, allowances, low, tiers.size),
    0 <= low < tiers.size
  require every lane: Lane {
    unstacked[lane] == with_lower[lane] -% tiers[low].weight[lane]
  }

  claim every lane: Lane {
    is_at_pass(tiers, unstacked, lane, stacks[lane], ordering, allowances, low + 1)
  } by {
    Loaded { draft, order } = stacks[lane]
    steps_keep_weight(
      draft,
      after_passes(draft, order, ordering, allowances[lane], low),
      ordering,
      allowances[lane],
      low,
      tiers.size,
      low,
    )
  }
}

proof fn passes_end(
  tiers: [Tier],
  total_weight: Row,
  unstacked: Row,
  stacks: [Loaded],
  ordering: Ordering,
  allowances: Row,
) {
  require are_at_pass(tiers, unstacked, stacks, ordering, allowances, tiers.size),
    tiers.size < 1 << 31
  require every lane: Lane {
    total_weight[lane] == weight_from(stacks[lane].draft, stacks[lane].order, 0)
  }

  claim every lane: Lane {
    holds_stack(tiers, total_weight, lane, all_sorted(stacks, ordering, allowances)[lane])
  } by {
    Loaded { draft, order } = stacks[lane]
    passes_sort(draft, order, ordering, allowances[lane], tiers.size)
    only_one_is_sorted(
      draft,
      after_passes(draft, order, ordering, allowances[lane], tiers.size),
      ordering,
      allowances[lane],
    )
    same_weight_left(draft, order, sorted(draft, ordering, allowances[lane]), 0)
  }
}
