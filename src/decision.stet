// Decides between a stack's draft and the order that the search proposes. The search is proved, but
// every order that leaves the program is still checked here, by code that shares nothing with it.
import ./orders { arranged, is_permitted, is_rearrangement, lifts_of, weight_from, weight_is_sum }
import ./stack { Container, is_valid, is_within_limits, load_on, total_lifts }

pub table Verdict | is_changed: Bool | meaning: Str {
  kept            | false            | "valid, and no better order was found"
  improved        | true             | "reordered for fewer extra lifts"
  repaired        | true             | "reordered because the draft broke a load limit"
  flagged         | false            | "no valid order was found"
}

// An order of a draft's containers: the tier that each has in the draft, from the bottom up.
pub data Proposal { tiers: [Size], saves_lifts: Bool }

// `is_placed` is scratch space, with a false for each of the draft's containers.
inline fn check_order(draft: [Container], tiers: [Size], edit is_placed: [Bool]) -> Bool {
  require is_placed.size == draft.size
  claim if result { is_permitted(draft, tiers) }

  if tiers.size != draft.size { return false }
  var load = 0
  for at, tier in reverse tiers {
    invariant every done in at..tiers.size { tiers[done] < draft.size and is_placed[tiers[done]] }
    invariant every high in at..tiers.size {
      every low in at..high { tiers[low] != tiers[high] }
    }

    invariant every done in at..tiers.size {
      if draft[tiers[done]].is_pinned { tiers[done] == done }
    }

    invariant load == weight_from(draft, tiers, at)
    invariant every done in at..tiers.size {
      weight_from(draft, tiers, done + 1) <= draft[tiers[done]].limit
    }

    if tier >= draft.size or is_placed[tier] { return false }
    container = draft[tier]
    if container.is_pinned & (tier != at) { return false }
    if load > container.limit { return false }
    is_placed[tier] = true
    load += container.weight
  }

  prove every at in 0..tiers.size {
    load_on(arranged(draft, tiers), at) == weight_from(draft, tiers, at + 1)
  } by {
    weight_is_sum(draft, tiers, at + 1)
  }

  true
}

// `proposal` is the best permitted order that the search found. It panics if that breaks a rule.
pub inline fn decide(draft: [Container], proposal: Proposal?, edit is_placed: [Bool]) -> Verdict {
  require is_placed.size == draft.size
  proved require if proposal is some(order) and is_rearrangement(draft, order.tiers) {
    order.saves_lifts == (lifts_of(draft, order.tiers) < total_lifts(draft))
  }

  claim (result is :kept | :improved) == is_valid(draft)
  claim (result is :repaired) == (proposal is not none and not is_valid(draft))
  claim if proposal is some(order) { is_permitted(draft, order.tiers) }

  // A permitted order is never passed over for a flag, or for a draft that takes more lifts.
  claim result.is_changed
    == (proposal is some(order)
      and (lifts_of(draft, order.tiers) < total_lifts(draft) or not is_valid(draft)))

  is_draft_valid = is_within_limits(draft)
  order = proposal else return if is_draft_valid { :kept } else { :flagged }
  if not check_order(draft, order.tiers, edit is_placed) {
    panic("the search lost a container, moved a pin or broke a load limit")
  }

  if not is_draft_valid { :repaired } else if order.saves_lifts { :improved } else { :kept }
}
