part of stowage

// Whether these stacks are settled, along with all that were before.
spec fn has_also_settled(
  stowage: Stowage,
  before: Stowage,
  drafts: Stacks,
  indexes: [Size],
) -> Bool {
  (every index in indexes { stowage.has_settled(drafts, index) })
    and every index in 0..before.outcomes.size {
      if before.has_settled(drafts, index) { stowage.has_settled(drafts, index) }
    }
}

proof fn others_stay_settled(stowage: Stowage, before: Stowage, drafts: Stacks, index: Size) {
  require stowage.has_room_for(drafts), before.has_room_for(drafts), index < before.outcomes.size
  require stowage.min_saving == before.min_saving
  require every other in 0..before.outcomes.size {
    other == index or stowage.outcomes[other] == before.outcomes[other]
  }

  require every at in 0..before.orders.size {
    drafts.bounds[index] <= at < drafts.bounds[index + 1] or stowage.orders[at] == before.orders[at]
  }

  claim every other in 0..before.outcomes.size {
    if other != index and before.has_settled(drafts, other) { stowage.has_settled(drafts, other) }
  } by {
    prove stowage.order_of(drafts, other) == before.order_of(drafts, other)
  }
}

proof fn proposal_follows_rules(draft: [Container], outcome: Outcome, min_saving: MinSaving) {
  require outcome.describes(draft, min_saving)

  spec proposed = proposed_order(draft, allowance_for(draft, outcome.inversion_limit), min_saving)
  claim follows_rules(draft, proposed, outcome.verdict, min_saving)

  nothing_moves(draft)
  pins_stay(draft, proposed)
}

proof fn flag_is_needed(draft: [Container], outcome: Outcome, min_saving: MinSaving) {
  require outcome.describes(draft, min_saving)
  claim if outcome.verdict is :flagged { has_no_permitted_order(draft) }

  nothing_moves(draft)
  prove every order: List<Size> {
    if is_permitted(draft, order) { outcome.verdict is not :flagged }
  } by {
    heavy_low_bearing_is_safest(draft, allowance_for(draft, outcome.inversion_limit), order)
  }
}

proof fn proposal_is_good_enough(draft: [Container], allowance: Int, min_saving: Int) {
  require draft.size <= Size.max_items(), allowance >= inversion(draft)
  claim is_good_enough(draft, proposed_order(draft, allowance, min_saving), allowance, min_saving)

  nothing_moves(draft)
}

proof fn proposal_is_steady_enough(draft: [Container], limit: Int, min_saving: Int) {
  require draft.size <= Size.max_items()

  spec allowance = allowance_for(draft, limit)
  spec best = best_order(draft, allowance)
  claim is_steady_enough(draft, proposed_order(draft, allowance, min_saving), limit)

  nothing_moves(draft)
  prove every other: List<Size> {
    if is_permitted(draft, other) {
      inversion_of(draft, best) <= max(allowance, inversion_of(draft, other))
    }
  } by {
    heavy_low_bearing_is_safest(draft, allowance, other)
  }
}

proof fn no_limit_leaves_lifts(draft: [Container], outcome: Outcome, min_saving: MinSaving) {
  require outcome.describes(draft, min_saving), outcome.inversion_limit == no_inversion_limit

  spec proposed = proposed_order(draft, no_inversion_limit, min_saving)
  claim is_chosen_by_lifts(draft, proposed, outcome, min_saving)

  nothing_moves(draft)
  steady_needs_a_limit(draft, no_inversion_limit)
}

spec fn figure_in(totals: PortTotals, figure: Figure) -> Int {
  match figure {
    :unloaded => totals.unloaded
    :draft_lifts => totals.draft_lifts
    :proposed_lifts => totals.proposed_lifts
  }
}

// One stack's part of a figure, when it's in its proposed order.
spec fn part_of(drafts: Stacks, min_saving: Int, index: Int, port: Int, figure: Figure) -> Int {
  draft = drafts.draft(index)
  if draft.size > Size.max_items() { return 0 }
  figure_at(draft, proposed_order(draft, drafts.allowance(index), min_saving), port, figure)
}

spec fn parts_of(
  drafts: Stacks,
  min_saving: Int,
  indexes: [Size],
  port: Int,
  figure: Figure,
) -> Int {
  indexes.sum(index => part_of(drafts, min_saving, index, port, figure))
}

// The parts of the stacks before `end` that are shorter than `height`.
spec fn shorter_parts(
  drafts: Stacks,
  min_saving: Int,
  height: Int,
  end: Int,
  port: Int,
  figure: Figure,
) -> Int {
  decreases end

  if end <= 0 { return 0 }
  last = if drafts.draft(end - 1).size < height {
    part_of(drafts, min_saving, end - 1, port, figure)
  } else {
    0
  }

  shorter_parts(drafts, min_saving, height, end - 1, port, figure) + last
}

spec fn has_also_added(
  by_port: [PortTotals],
  before: [PortTotals],
  drafts: Stacks,
  min_saving: Int,
  indexes: [Size],
) -> Bool {
  by_port.size == before.size and every port in 0..by_port.size {
    every figure: Figure {
      figure_in(by_port[port], figure)
        == figure_in(before[port], figure) + parts_of(drafts, min_saving, indexes, port, figure)
    }
  }
}

spec fn has_added_shorter(
  by_port: [PortTotals],
  drafts: Stacks,
  min_saving: Int,
  height: Int,
) -> Bool {
  every port in 0..by_port.size {
    every figure: Figure {
      figure_in(by_port[port], figure)
        == shorter_parts(drafts, min_saving, height, drafts.bounds.size - 1, port, figure)
    }
  }
}

proof fn lanes_add_up(
  drafts: Stacks,
  min_saving: Int,
  indexes: [Size],
  findings: Findings,
  count: Int,
  port: Int,
) {
  require 0 <= count <= indexes.size <= lanes
  require every lane, index in indexes {
    findings.are_for(lane, drafts.draft(index), drafts.allowance(index), min_saving)
  }

  decreases count
  claim unloaded_from(findings.draft.stacks, count, port)
    == parts_of(drafts, min_saving, indexes[..count], port, :unloaded)
  claim lifts_from(findings.draft.stacks, count, port)
    == parts_of(drafts, min_saving, indexes[..count], port, :draft_lifts)
  claim lifts_from(findings.best.stacks, count, port)
    == parts_of(drafts, min_saving, indexes[..count], port, :proposed_lifts)

  if count > 0 {
    lanes_add_up(drafts, min_saving, indexes, findings, count - 1, port)
    nothing_moves(drafts.draft(indexes[count - 1]))
  }
}

proof fn batch_adds_up(
  by_port: [PortTotals],
  before: [PortTotals],
  drafts: Stacks,
  min_saving: Int,
  indexes: [Size],
  findings: Findings,
) {
  require indexes.size <= lanes, by_port.size == before.size
  require every lane, index in indexes {
    findings.are_for(lane, drafts.draft(index), drafts.allowance(index), min_saving)
  }

  require every port in 0..by_port.size {
    has_added(
      by_port[port],
      before[port],
      findings.draft.stacks,
      findings.best.stacks,
      indexes.size,
      port,
    )
  }

  claim has_also_added(by_port, before, drafts, min_saving, indexes)

  prove every port in 0..by_port.size {
    every figure: Figure {
      figure_in(by_port[port], figure)
        == figure_in(before[port], figure) + parts_of(drafts, min_saving, indexes, port, figure)
    }
  } by {
    lanes_add_up(drafts, min_saving, indexes, findings, indexes.size, port)
  }
}

proof fn shorter_grows(
  drafts: Stacks,
  min_saving: Int,
  height: Int,
  end: Size,
  port: Int,
  figure: Figure,
) {
  decreases end
  claim shorter_parts(drafts, min_saving, 0, end, port, figure) == 0
  claim shorter_parts(drafts, min_saving, height + 1, end, port, figure)
    == shorter_parts(drafts, min_saving, height, end, port, figure)
      + parts_of(drafts, min_saving, with_height(drafts, height, end), port, figure)

  if end > 0 {
    shorter_grows(drafts, min_saving, height, end - 1, port, figure)
  }
}

proof fn height_adds_up(
  by_port: [PortTotals],
  before: [PortTotals],
  drafts: Stacks,
  min_saving: Int,
  height: Int,
) {
  require drafts.is_well_formed(), has_added_shorter(before, drafts, min_saving, height)
  require has_also_added(
    by_port,
    before,
    drafts,
    min_saving,
    with_height(drafts, height, drafts.count()),
  )
  claim every port in 0..by_port.size {
    every figure: Figure {
      figure_in(by_port[port], figure)
        == shorter_parts(drafts, min_saving, height + 1, drafts.count(), port, figure)
    }
  } by {
    shorter_grows(drafts, min_saving, height, drafts.count(), port, figure)
  }
}

proof fn all_are_shorter(
  stowage: Stowage,
  drafts: Stacks,
  height: Int,
  end: Int,
  port: Int,
  figure: Figure,
) {
  require stowage.is_for(drafts), 0 <= end <= stowage.outcomes.size
  require every index in 0..end { drafts.draft(index).size < height }
  decreases end
  claim shorter_parts(drafts, stowage.min_saving, height, end, port, figure)
    == range_list(0, end)
      .sum(index => figure_at(drafts.draft(index), stowage.order_of(drafts, index), port, figure))

  if end > 0 {
    all_are_shorter(stowage, drafts, height, end - 1, port, figure)
  }
}

proof fn all_are_added(stowage: Stowage, drafts: Stacks, height: Int) {
  require stowage.is_for(drafts),
    has_added_shorter(stowage.by_port, drafts, stowage.min_saving, height)
  require every index in 0..stowage.outcomes.size { drafts.draft(index).size < height }
  claim every port, totals in stowage.by_port {
    every figure: Figure {
      figure_in(totals, figure) == stowage.sum_at(drafts, port, figure)
    }
  } by {
    all_are_shorter(stowage, drafts, height, stowage.outcomes.size, port, figure)
  }
}
