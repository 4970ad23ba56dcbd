// What it means for a stack to be in an ordering's order, and what follows from that. Nothing here
// is built. The network is proved to give these orders.
import ./ordering { Ordering }
import ./orders {
  arranged, as_drafted, cost_of, heaviest_from, inversion_bounds_pairs, inversion_of, is_permitted,
  keeps_pins, lifts_of, new_tier, nothing_moves, pins_stay, same_weight_left, swap_keeps_heaviest,
  swap_keeps_pins, swap_moves_weight, weight_falls, weight_from, weight_is_sum,
}
import ./stack {
  Container, any_saving, inversion, is_valid, load_on, no_inversion_limit, total_lifts,
}

part proofs/sorting

// Everything from the tier that's being filled to the top, pinned or not.
spec data Unstacked { weight: Int, heaviest: Int }

spec fn unstacked_from(draft: [Container], tiers: [Size], at: Int) -> Unstacked {
  Unstacked { weight: weight_from(draft, tiers, at), heaviest: heaviest_from(draft, tiers, at) }
}

// How much an ordering wants a container at a tier.
spec fn rank(
  container: Container,
  ordering: Ordering,
  allowance: Int,
  unstacked: Unstacked,
) -> (Int, Int, Int, Int) {
  (port, weight, limit) = (Int(container.port), Int(container.weight), Int(container.limit))
  bears = if unstacked.weight - weight <= limit { 1 } else { 0 }
  is_steady = if unstacked.heaviest - weight <= allowance { 1 } else { 0 }
  match ordering {
    :unloading => (0, 0, port, weight + limit)
    :unloading_bearing => (bears, 0, port, weight)
    :heavy_low => (0, 0, weight, port)
    :heavy_low_bearing => (bears, 0, weight, port)
    :unloading_steady => (bears, is_steady, port, weight)
  }
}

// Compares the containers at two of the draft's tiers. The lower one wins a tie.
spec fn outranks(
  draft: [Container],
  a: Int,
  b: Int,
  ordering: Ordering,
  allowance: Int,
  unstacked: Unstacked,
) -> Bool {
  require 0 <= a < draft.size, 0 <= b < draft.size

  first = rank(draft[a], ordering, allowance, unstacked)
  second = rank(draft[b], ordering, allowance, unstacked)
  first > second or (first == second and a < b)
}

// Whether this tier is pinned, or its container outranks every free one above it.
spec fn is_filled_well(
  draft: [Container],
  tiers: [Size],
  ordering: Ordering,
  allowance: Int,
  low: Int,
) -> Bool {
  require keeps_pins(draft, tiers), 0 <= low < draft.size

  unstacked = unstacked_from(draft, tiers, low)
  every high in low + 1..draft.size {
    if not (draft[low].is_pinned or draft[high].is_pinned) {
      outranks(draft, tiers[low], tiers[high], ordering, allowance, unstacked)
    }
  }
}

pub spec fn is_sorted(
  draft: [Container],
  tiers: [Size],
  ordering: Ordering,
  allowance: Int,
) -> Bool {
  keeps_pins(draft, tiers)
    and every low in 0..draft.size { is_filled_well(draft, tiers, ordering, allowance, low) }
}

// The one order that `is_sorted`.
pub spec fn sorted(draft: [Container], ordering: Ordering, allowance: Int) -> [Size] {
  require draft.size <= Size.max_items()
  claim is_sorted(draft, result, ordering, allowance)

  proof passes_sort(draft, as_drafted(draft), ordering, allowance, draft.size)

  after_passes(draft, as_drafted(draft), ordering, allowance, draft.size)
}

pub proof fn only_one_is_sorted(
  draft: [Container],
  tiers: [Size],
  ordering: Ordering,
  allowance: Int,
) {
  require draft.size <= Size.max_items(), is_sorted(draft, tiers, ordering, allowance)
  claim tiers == sorted(draft, ordering, allowance)

  sorted_orders_agree(
    draft,
    tiers,
    sorted(draft, ordering, allowance),
    ordering,
    allowance,
    draft.size,
  )
}

// If any order of a stack is permitted, so is this one, and its inversion is no greater.
pub proof fn heavy_low_bearing_is_safest(draft: [Container], allowance: Int, other: [Size]) {
  require draft.size <= Size.max_items(), is_permitted(draft, other)

  spec safest = sorted(draft, :heavy_low_bearing, allowance)
  claim is_permitted(draft, safest)
  claim inversion_of(draft, safest) <= inversion_of(draft, other)

  bearing_is_validity(draft, other)
  exchange(draft, allowance, safest, other, 0)
}

// Whether the first order is permitted, and the second is overloaded or costs more.
pub spec fn beats(draft: [Container], first: [Size], second: [Size], allowance: Int) -> Bool {
  is_permitted(draft, first)
    and (not is_permitted(draft, second)
      or cost_of(draft, first, allowance) < cost_of(draft, second, allowance))
}

pub spec fn order_under(draft: [Container], ordering: Ordering?, allowance: Int) -> [Size] {
  require draft.size <= Size.max_items()
  claim keeps_pins(draft, result)

  if ordering is some(chosen) { sorted(draft, chosen, allowance) } else { as_drafted(draft) }
}

// The winner among the draft, which is none, and the first `count` orderings.
pub spec fn winner(draft: [Container], allowance: Int, count: Int) -> Ordering? {
  require draft.size <= Size.max_items(), 0 <= count <= Ordering.all.size
  decreases count

  if count == 0 { return none }
  (so_far, next) = (winner(draft, allowance, count - 1), Ordering.all[count - 1])
  best = order_under(draft, so_far, allowance)
  if beats(draft, sorted(draft, next, allowance), best, allowance) { next } else { so_far }
}

// With no limit, the steady order is one that was tried before it.
pub proof fn steady_needs_a_limit(draft: [Container], allowance: Int) {
  require draft.size <= Size.max_items(), allowance >= no_inversion_limit

  spec earlier = Int(Ordering.unloading_steady)
  claim winner(draft, allowance, earlier + 1) == winner(draft, allowance, earlier)
  claim winner(draft, allowance, earlier + 1) is not some(:unloading_steady)

  bearing = sorted(draft, :unloading_bearing, allowance)
  only_one_is_sorted(draft, bearing, :unloading_steady, allowance)
  winner_is_best(draft, allowance, earlier)
}

pub spec fn best_ordering(draft: [Container], allowance: Int) -> Ordering? {
  require draft.size <= Size.max_items()

  // An ordering wins only if it beats the draft and every earlier ordering.
  claim if result is some(chosen) {
    beats(draft, sorted(draft, chosen, allowance), as_drafted(draft), allowance)
  }

  claim every ordering: Ordering {
    if result is some(chosen) and Int(ordering) < Int(chosen) {
      beats(draft, sorted(draft, chosen, allowance), sorted(draft, ordering, allowance), allowance)
    }
  }

  // No ordering beats the winner.
  claim every ordering: Ordering {
    best = order_under(draft, result, allowance)
    not beats(draft, sorted(draft, ordering, allowance), best, allowance)
  }

  proof winner_is_best(draft, allowance, Ordering.all.size)

  winner(draft, allowance, Ordering.all.size)
}

pub spec fn best_order(draft: [Container], allowance: Int) -> [Size] {
  require draft.size <= Size.max_items()
  claim keeps_pins(draft, result)

  order_under(draft, best_ordering(draft, allowance), allowance)
}

// Whether the draft is valid, and this order saves fewer lifts on it than the threshold.
pub spec fn saves_too_little(draft: [Container], tiers: [Size], min_saving: Int) -> Bool {
  require keeps_pins(draft, tiers)

  is_valid(draft) and total_lifts(draft) - lifts_of(draft, tiers) < min_saving
}

// The best ordering, or none if the stack is left as drafted.
pub spec fn proposed_ordering(draft: [Container], allowance: Int, min_saving: Int) -> Ordering? {
  require draft.size <= Size.max_items()

  if saves_too_little(draft, best_order(draft, allowance), min_saving) { return none }
  best_ordering(draft, allowance)
}

pub spec fn proposed_order(draft: [Container], allowance: Int, min_saving: Int) -> [Size] {
  require draft.size <= Size.max_items()
  claim keeps_pins(draft, result)

  order_under(draft, proposed_ordering(draft, allowance, min_saving), allowance)
}

// The lowest threshold holds nothing back, since only fewer lifts can beat a valid draft.
pub proof fn any_saving_is_enough(draft: [Container], allowance: Int) {
  require draft.size <= Size.max_items(), allowance >= inversion(draft)
  claim proposed_ordering(draft, allowance, any_saving) == best_ordering(draft, allowance)

  nothing_moves(draft)
}
