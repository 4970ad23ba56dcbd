part of sorting

// One stack's order, when the network has compared `low` with each tier above it and below `end`.
pub spec fn after_steps(
  draft: [Container],
  start: [Size],
  ordering: Ordering,
  allowance: Int,
  low: Int,
  end: Int,
) -> [Size] {
  require keeps_pins(draft, start), 0 <= low < end <= draft.size
  decreases end
  claim keeps_pins(draft, result)

  if end == low + 1 { return start }
  (high, before) = (end - 1, after_steps(draft, start, ordering, allowance, low, end - 1))
  swaps = not (draft[low].is_pinned or draft[high].is_pinned)
    and outranks(
      draft,
      before[high],
      before[low],
      ordering,
      allowance,
      unstacked_from(draft, start, low),
    )
  if not swaps { return before }
  proof swap_keeps_pins(draft, before, low, high)
  before.swapped(low, high)
}

// Its order when the network has filled this many tiers.
pub spec fn after_passes(
  draft: [Container],
  start: [Size],
  ordering: Ordering,
  allowance: Int,
  count: Int,
) -> [Size] {
  require keeps_pins(draft, start), 0 <= count <= draft.size
  decreases count
  claim keeps_pins(draft, result)

  if count == 0 { return start }
  before = after_passes(draft, start, ordering, allowance, count - 1)
  after_steps(draft, before, ordering, allowance, count - 1, draft.size)
}

pub proof fn steps_keep_weight(
  draft: [Container],
  start: [Size],
  ordering: Ordering,
  allowance: Int,
  low: Int,
  end: Int,
  at: Int,
) {
  require keeps_pins(draft, start), 0 <= at <= low < end <= draft.size
  decreases end

  spec tiers = after_steps(draft, start, ordering, allowance, low, end)
  claim weight_from(draft, tiers, at) == weight_from(draft, start, at)
  claim heaviest_from(draft, tiers, at) == heaviest_from(draft, start, at)

  if end > low + 1 {
    steps_keep_weight(draft, start, ordering, allowance, low, end - 1, at)
    before = after_steps(draft, start, ordering, allowance, low, end - 1)
    swap_moves_weight(draft, before, low, end - 1, at)
    swap_keeps_heaviest(draft, before, low, end - 1, at)
  }
}

proof fn steps_find_best(
  draft: [Container],
  start: [Size],
  ordering: Ordering,
  allowance: Int,
  low: Int,
  end: Int,
) {
  require keeps_pins(draft, start), 0 <= low < end <= draft.size
  decreases end

  spec tiers = after_steps(draft, start, ordering, allowance, low, end)
  claim every high in low + 1..end {
    if not (draft[low].is_pinned or draft[high].is_pinned) {
      outranks(
        draft,
        tiers[low],
        tiers[high],
        ordering,
        allowance,
        unstacked_from(draft, start, low),
      )
    }
  }

  if end > low + 1 {
    steps_find_best(draft, start, ordering, allowance, low, end - 1)
  }
}

proof fn steps_leave_lower_tiers(
  draft: [Container],
  start: [Size],
  ordering: Ordering,
  allowance: Int,
  low: Int,
  end: Int,
  at: Int,
) {
  require keeps_pins(draft, start), 0 <= at < low < end <= draft.size
  require is_filled_well(draft, start, ordering, allowance, at)
  decreases end
  claim is_filled_well(
    draft,
    after_steps(draft, start, ordering, allowance, low, end),
    ordering,
    allowance,
    at,
  )

  if end > low + 1 {
    steps_leave_lower_tiers(draft, start, ordering, allowance, low, end - 1, at)
    before = after_steps(draft, start, ordering, allowance, low, end - 1)
    swap_moves_weight(draft, before, low, end - 1, at)
    swap_keeps_heaviest(draft, before, low, end - 1, at)
  }
}

pub proof fn passes_sort(
  draft: [Container],
  start: [Size],
  ordering: Ordering,
  allowance: Int,
  count: Int,
) {
  require keeps_pins(draft, start), 0 <= count <= draft.size
  decreases count

  spec tiers = after_passes(draft, start, ordering, allowance, count)
  claim every at in 0..count { is_filled_well(draft, tiers, ordering, allowance, at) }

  if count > 0 {
    (low, before) = (count - 1, after_passes(draft, start, ordering, allowance, count - 1))
    passes_sort(draft, start, ordering, allowance, low)
    prove every at in 0..low { is_filled_well(draft, tiers, ordering, allowance, at) } by {
      steps_leave_lower_tiers(draft, before, ordering, allowance, low, draft.size, at)
    }

    prove is_filled_well(draft, tiers, ordering, allowance, low) by {
      steps_find_best(draft, before, ordering, allowance, low, draft.size)
      steps_keep_weight(draft, before, ordering, allowance, low, draft.size, low)
    }
  }
}

proof fn sorted_orders_agree(
  draft: [Container],
  first: [Size],
  second: [Size],
  ordering: Ordering,
  allowance: Int,
  count: Int,
) {
  require is_sorted(draft, first, ordering, allowance),
    is_sorted(draft, second, ordering, allowance)
  require 0 <= count <= draft.size
  decreases count
  claim every at in 0..count { first[at] == second[at] }

  if count > 0 {
    low = count - 1
    sorted_orders_agree(draft, first, second, ordering, allowance, low)

    // If they differed here, each one's container would outrank the other's.
    rivals(draft, first, second, ordering, allowance, low)
    rivals(draft, second, first, ordering, allowance, low)
    same_weight_left(draft, first, second, low)
  }
}

// Where another order first differs from a sorted one, its container is outranked.
proof fn rivals(
  draft: [Container],
  tiers: [Size],
  other: [Size],
  ordering: Ordering,
  allowance: Int,
  low: Int,
) {
  require is_sorted(draft, tiers, ordering, allowance),
    keeps_pins(draft, other),
    0 <= low < draft.size
  require every at in 0..low { tiers[at] == other[at] }
  claim tiers[low] == other[low]
    or outranks(
      draft,
      tiers[low],
      other[low],
      ordering,
      allowance,
      unstacked_from(draft, tiers, low),
    )

  pins_stay(draft, tiers)
  pins_stay(draft, other)
  prove new_tier(draft, tiers, other[low]) >= low
}

// `is_valid`, in the terms that the orderings use.
spec fn all_bear(draft: [Container], tiers: [Size]) -> Bool {
  require keeps_pins(draft, tiers)

  every at in 0..draft.size {
    weight_from(draft, tiers, at) <= draft[tiers[at]].weight + draft[tiers[at]].limit
  }
}

proof fn bearing_is_validity(draft: [Container], tiers: [Size]) {
  require keeps_pins(draft, tiers)
  claim all_bear(draft, tiers) == is_permitted(draft, tiers)

  prove every at in 0..draft.size {
    weight_from(draft, tiers, at) == draft[tiers[at]].weight + load_on(arranged(draft, tiers), at)
  } by {
    weight_is_sum(draft, tiers, at + 1)
  }
}

// Turns a valid order into the safest one, a tier at a time. It's still valid after each swap, and
// its inversion hasn't grown.
proof fn exchange(draft: [Container], allowance: Int, safest: [Size], valid: [Size], low: Int) {
  require is_sorted(draft, safest, :heavy_low_bearing, allowance)
  require keeps_pins(draft, valid), all_bear(draft, valid)
  require 0 <= low <= draft.size, every at in 0..low { safest[at] == valid[at] }
  decreases draft.size - low
  claim all_bear(draft, safest)
  claim inversion_of(draft, safest) <= inversion_of(draft, valid)

  if low == draft.size { return }

  high = new_tier(draft, valid, safest[low])
  prove low == high or (low < high and not (draft[low].is_pinned or draft[high].is_pinned)) by {
    pins_stay(draft, safest)
    pins_stay(draft, valid)
  }

  rivals(draft, safest, valid, :heavy_low_bearing, allowance, low)
  same_weight_left(draft, safest, valid, low)
  heavier_goes_down(draft, valid, low, high)
  heavier_down_adds_no_inversion(draft, valid, low, high)
  exchange(draft, allowance, safest, valid.swapped(low, high), low + 1)
}

// The one that moves up bore more before, and those in between get no more load.
proof fn heavier_goes_down(draft: [Container], tiers: [Size], low: Int, high: Int) {
  require keeps_pins(draft, tiers), all_bear(draft, tiers), 0 <= low <= high < draft.size
  require keeps_pins(draft, tiers.swapped(low, high))
  require draft[tiers[high]].weight >= draft[tiers[low]].weight
  require weight_from(draft, tiers, low) <= draft[tiers[high]].weight + draft[tiers[high]].limit
  claim all_bear(draft, tiers.swapped(low, high))

  swapped = tiers.swapped(low, high)
  weight_falls(draft, tiers, low, high)
  prove every at in 0..draft.size {
    weight_from(draft, swapped, at) <= draft[swapped[at]].weight + draft[swapped[at]].limit
  } by {
    swap_moves_weight(draft, tiers, low, high, at)
  }
}

proof fn heavier_down_adds_no_inversion(draft: [Container], tiers: [Size], low: Int, high: Int) {
  require keeps_pins(draft, tiers), 0 <= low <= high < draft.size
  require draft[tiers[high]].weight >= draft[tiers[low]].weight
  claim inversion_of(draft, tiers.swapped(low, high)) <= inversion_of(draft, tiers)

  inversion_bounds_pairs(draft, tiers.swapped(low, high), inversion_of(draft, tiers))
}

proof fn winner_is_best(draft: [Container], allowance: Int, count: Int) {
  require draft.size <= Size.max_items(), 0 <= count <= Ordering.all.size
  decreases count

  spec best = order_under(draft, winner(draft, allowance, count), allowance)
  claim if winner(draft, allowance, count) is some(chosen) {
    Int(chosen) < count and beats(draft, best, as_drafted(draft), allowance)
  }

  claim every ordering: Ordering {
    if winner(draft, allowance, count) is some(chosen) and Int(ordering) < Int(chosen) {
      beats(draft, best, sorted(draft, ordering, allowance), allowance)
    }
  }

  claim every ordering: Ordering {
    if Int(ordering) < count {
      not beats(draft, sorted(draft, ordering, allowance), best, allowance)
    }
  }

  if count > 0 { winner_is_best(draft, allowance, count - 1) }
}
