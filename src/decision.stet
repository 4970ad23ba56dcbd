// Decides between a stack's draft and the order that the search proposes. The search isn't trusted:
// every order that leaves the program has come through `decide`.
import ./stack { Container, count_lifts, find_overload, is_valid, total_lifts }

pub table Verdict | is_changed: Bool | meaning: Str {
  kept            | false            | "valid, and no better order was found"
  improved        | true             | "reordered for fewer extra lifts"
  repaired        | true             | "reordered because the draft broke a load limit"
  flagged         | false            | "no valid order was found"
}

pub type Decision { pub readonly verdict: Verdict, pub readonly containers: List<Container> }
  claim (@verdict is :flagged) == not is_valid(@containers)

pub spec fn keeps_pins(draft: [Container], order: [Container]) -> Bool {
  order.size == draft.size and every tier in 0..draft.size {
    if draft[tier].is_pinned { order[tier] == draft[tier] }
  }
}

// Tests that the order has just the draft's containers, with the pinned ones in place, by swapping
// the draft into it.
fn is_rearrangement(draft: [Container], order: [Container]) -> Bool {
  claim if result { is_permutation(order, draft) and keeps_pins(draft, order) }

  if order.size != draft.size { return false }
  var swapped = copy draft
  for tier, wanted in order {
    invariant is_permutation(swapped, draft)
    invariant swapped[..tier] == order[..tier]

    if draft[tier].is_pinned and wanted != draft[tier] { return false }
    offset = swapped[tier..].find(wanted) else return false
    swapped.swap(tier, tier + offset)
  }

  true
}

// `proposal` is the best permitted order that the search found. It panics if that breaks a rule.
pub fn decide(draft: [Container], take proposal: List<Container>?) -> Decision {
  claim is_permutation(result.containers, draft)
  claim keeps_pins(draft, result.containers)
  claim result.verdict.is_changed == (result.containers != draft)
  claim (result.verdict is :kept | :improved) == is_valid(draft)
  claim if is_valid(draft) and result.containers != draft {
    total_lifts(result.containers) < total_lifts(draft)
  }

  // A permitted order is never passed over for a worse one, or for a flag.
  claim if old proposal is some(order) {
    is_valid(result.containers) and total_lifts(result.containers) <= total_lifts(order)
  }

  is_draft_valid = find_overload(draft) is none
  order = take proposal else return Decision {
    verdict: if is_draft_valid { :kept } else { :flagged },
    containers: draft,
  }

  if not is_rearrangement(draft, order) { panic("the search lost a container or moved a pin") }
  if find_overload(order) is not none { panic("the search overloaded a container") }

  if not is_draft_valid {
    Decision { verdict: :repaired, containers: order }
  } else if count_lifts(order) < count_lifts(draft) {
    Decision { verdict: :improved, containers: order }
  } else {
    Decision { verdict: :kept, containers: draft }
  }
}
