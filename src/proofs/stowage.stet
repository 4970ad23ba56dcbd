part of stowage

// Whether these stacks are settled, along with all that were before.
spec fn has_also_settled(
  stowage: Stowage,
  before: Stowage,
  drafts: Stacks,
  indexes: [Size],
) -> Bool {
  (every index in indexes { stowage.has_settled(drafts, index) })
    and every index in 0..before.outcomes.size {
      if before.has_settled(drafts, index) { stowage.has_settled(drafts, index) }
    }
}

proof fn others_stay_settled(stowage: Stowage, before: Stowage, drafts: Stacks, index: Size) {
  require stowage.has_room_for(drafts), before.has_room_for(drafts), index < before.outcomes.size
  require every other in 0..before.outcomes.size {
    other == index or stowage.outcomes[other] == before.outcomes[other]
  }

  require every at in 0..before.orders.size {
    drafts.bounds[index] <= at < drafts.bounds[index + 1] or stowage.orders[at] == before.orders[at]
  }

  claim every other in 0..before.outcomes.size {
    if other != index and before.has_settled(drafts, other) { stowage.has_settled(drafts, other) }
  } by {
    prove stowage.order_of(drafts, other) == before.order_of(drafts, other)
  }
}

proof fn best_follows_rules(draft: [Container], outcome: Outcome) {
  require outcome.describes(draft)
  claim follows_rules(draft, best_order(draft), outcome.verdict)

  nothing_moves(draft)
  pins_stay(draft, best_order(draft))
  prove if every at, tier in best_order(draft) { tier == at } {
    best_order(draft) == as_drafted(draft)
  }
}

proof fn flag_is_needed(draft: [Container], outcome: Outcome) {
  require outcome.describes(draft)
  claim if outcome.verdict is :flagged { has_no_permitted_order(draft) }

  nothing_moves(draft)
  prove every order: List<Size> {
    if is_permitted(draft, order) { outcome.verdict is not :flagged }
  } by {
    heavy_low_bearing_is_safest(draft, order)
  }
}
