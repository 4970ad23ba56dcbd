// Searches and decides for every stack of a plan, and adds up the extra lifts at each port.
import ./decision { Proposal, Verdict, decide }
import ./network { Lane, lanes }
import ./ordering { Ordering }
import ./orders {
  arranged, as_drafted, inversion_of, is_lowest_overload, is_permitted, is_rearrangement, lifts_of,
  nothing_moves, pins_stay,
}
import ./search { Findings, Search, group_by_height, with_height }
import ./sorting {
  any_saving_is_enough, beats, best_order, heavy_low_bearing_is_safest, proposed_order,
  proposed_ordering, saves_too_little, sorted, steady_needs_a_limit,
}
import ./stack {
  Container, Kilograms, MinSaving, Overload, PortTotals, Stacks, allowance_for, any_saving,
  inversion, is_valid, lifts_at, no_inversion_limit, total_lifts, unloaded_at,
}
import ./trial { Inversion, Score, has_added, lifts_from, unloaded_from }

part proofs/stowage

// What became of one stack.
pub data Outcome {
  verdict: Verdict = :kept,
  ordering: Ordering = :unloading,  // The one that was used, if the stack is changed.
  draft: Score = Score {},
  lifts: Int = 0,
  unloading: Score = Score {},
  heavy_low: Score = Score {},
  inversion_limit: Kilograms = no_inversion_limit,
  draft_inversion: i32 = 0,
  inversion: Inversion = Inversion {},
  unloading_inversion: Inversion = Inversion {},
}

// Whether this is the true outcome for a draft that has its inversion limit, under this threshold.
pub spec fn Outcome.describes(self, draft: [Container], min_saving: MinSaving) -> Bool {
  if draft.size > Size.max_items() { return false }
  allowance = allowance_for(draft, @inversion_limit)
  ordering = proposed_ordering(draft, allowance, min_saving)
  proposed = proposed_order(draft, allowance, min_saving)
  (@verdict is :kept | :improved) == is_valid(draft)
    and @verdict.is_changed == (ordering is not none)
    and (if ordering is some(used) { @ordering == used })
    and @lifts == lifts_of(draft, proposed)
    and @draft.describes(draft, as_drafted(draft))
    and @unloading.describes(draft, sorted(draft, :unloading, allowance))
    and @heavy_low.describes(draft, sorted(draft, :heavy_low, allowance))
    and @draft_inversion == inversion(draft)
    and @inversion.describes(draft, proposed)
    and @unloading_inversion.describes(draft, sorted(draft, :unloading, allowance))
}

pub inline fn Outcome.allowance(self) -> Int {
  claim every draft: List<Container>, min_saving: MinSaving {
    if @describes(draft, min_saving) { result == allowance_for(draft, @inversion_limit) }
  }

  max(@inversion_limit, @draft_inversion)
}

// Returns the overload that a stack is flagged for.
pub inline fn Outcome.flag(self) -> Overload? {
  claim (result is not none) == (@verdict is :flagged)
  claim every draft: List<Container>, min_saving: MinSaving {
    if @describes(draft, min_saving) and result is some(found) {
      is_lowest_overload(draft, as_drafted(draft), found.tier, found.load)
    }
  }

  if @verdict is not :flagged { return none }
  @draft.overload() else panic("a flagged stack is overloaded")
}

// Unloading order conflicts with the weights if it would save lifts, but overloads a container.
spec fn has_conflict(draft: [Container], allowance: Int, min_saving: Int) -> Bool {
  require draft.size <= Size.max_items()

  unloading = sorted(draft, :unloading, allowance)
  proposed = proposed_order(draft, allowance, min_saving)
  is_permitted(draft, proposed)
    and not is_permitted(draft, unloading)
    and lifts_of(draft, unloading) < lifts_of(draft, proposed)
}

// Returns the overload in unloading order, if that's a conflict.
pub inline fn Outcome.conflict(self) -> Overload? {
  claim every draft: List<Container>, min_saving: MinSaving {
    if @describes(draft, min_saving) {
      (result is not none)
        == has_conflict(draft, allowance_for(draft, @inversion_limit), min_saving)
    }
  } by {
    nothing_moves(draft)
  }

  claim every draft: List<Container>, min_saving: MinSaving {
    if @describes(draft, min_saving) and result is some(found) {
      unloading = sorted(draft, :unloading, allowance_for(draft, @inversion_limit))
      is_lowest_overload(draft, unloading, found.tier, found.load)
    }
  }

  if (@verdict is not :flagged) & (@unloading.lifts < @lifts) {
    @unloading.overload()
  } else {
    none
  }
}

// It's a weight conflict if unloading order would save lifts, and is valid, but is over the
// allowance.
spec fn has_weight_conflict(draft: [Container], allowance: Int, min_saving: Int) -> Bool {
  require draft.size <= Size.max_items()

  unloading = sorted(draft, :unloading, allowance)
  proposed = proposed_order(draft, allowance, min_saving)
  is_permitted(draft, unloading)
    and lifts_of(draft, unloading) < lifts_of(draft, proposed)
    and inversion_of(draft, unloading) > allowance
}

// Returns the inversion in unloading order, if that's a weight conflict.
pub inline fn Outcome.weight_conflict(self) -> Inversion? {
  claim every draft: List<Container>, min_saving: MinSaving {
    if @describes(draft, min_saving) {
      (result is not none)
        == has_weight_conflict(draft, allowance_for(draft, @inversion_limit), min_saving)
    }
  }

  // If a valid unloading order has fewer lifts and isn't a conflict, the threshold ruled it out.
  claim every draft: List<Container>, min_saving: MinSaving {
    if @describes(draft, min_saving) and result is none {
      unloading = sorted(draft, :unloading, allowance_for(draft, @inversion_limit))
      if is_permitted(draft, unloading) and lifts_of(draft, unloading) < @lifts {
        @verdict is :kept and saves_too_little(draft, unloading, min_saving)
      }
    }
  } by {
    nothing_moves(draft)
  }

  // The pair that's blamed is really over the allowance, so a stack with no limit has none.
  claim every draft: List<Container>, min_saving: MinSaving {
    if @describes(draft, min_saving) and result is some(found) {
      allowance = allowance_for(draft, @inversion_limit)
      found.describes(draft, sorted(draft, :unloading, allowance)) and found.kilograms > allowance
    }
  }

  is_over_allowance = @unloading_inversion.kilograms > @allowance()
  if (@unloading.lifts < @lifts) & (@unloading.overload() is none) & is_over_allowance {
    @unloading_inversion
  } else {
    none
  }
}

// Returns the proposed order's inversion, if that's over the limit.
pub inline fn Outcome.over_limit(self) -> Inversion? {
  claim every draft: List<Container>, min_saving: MinSaving {
    if @describes(draft, min_saving) {
      proposed = proposed_order(draft, allowance_for(draft, @inversion_limit), min_saving)
      (result is not none) == (inversion_of(draft, proposed) > @inversion_limit)
        and if result is some(found) { found.describes(draft, proposed) }
    }
  }

  if @inversion.kilograms > @inversion_limit { @inversion } else { none }
}

// `orders` lines up with the drafts' containers. For each place, it has the draft tier of the
// container that ends up there.
pub data Stowage {
  min_saving: MinSaving,
  outcomes: List<Outcome>,
  orders: List<Size>,
  by_port: List<PortTotals>,
}

pub fn Stowage.order(self, drafts: Stacks, index: Size) -> [Size] {
  from self

  @orders[drafts.bounds[index]..drafts.bounds[index + 1]]
}

// What `order` returns, or nothing if there's no such stack.
pub spec fn Stowage.order_of(self, drafts: Stacks, index: Int) -> [Size] {
  if not (0 <= index < drafts.bounds.size - 1) { return [] }
  (start, end) = (drafts.bounds[index], drafts.bounds[index + 1])
  if start <= end <= @orders.size { @orders[start..end] } else { [] }
}

pub spec fn Stowage.has_settled(self, drafts: Stacks, index: Int) -> Bool {
  0 <= index < @outcomes.size
    and @outcomes[index].describes(drafts.draft(index), @min_saving)
    and @outcomes[index].inversion_limit == drafts.inversion_limit(index)
    and @order_of(drafts, index)
      == proposed_order(drafts.draft(index), drafts.allowance(index), @min_saving)
}

// Whether every stack has the order that it should get, and its true outcome.
pub spec fn Stowage.is_for(self, drafts: Stacks) -> Bool {
  @has_room_for(drafts) and every index in 0..@outcomes.size { @has_settled(drafts, index) }
}

pub spec fn Stowage.has_room_for(self, drafts: Stacks) -> Bool {
  drafts.is_well_formed()
    and @outcomes.size == drafts.bounds.size - 1
    and @orders.size == drafts.containers.size
}

// No draft may weigh more than `stack.max_kilograms`.
pub fn stow(drafts: Stacks, port_count: Size, min_saving: MinSaving = any_saving) -> Stowage {
  claim result.outcomes.size == drafts.count()
  claim result.min_saving == min_saving and result.is_for(drafts)
  claim every index, outcome in result.outcomes {
    follows_rules(drafts.draft(index), result.order_of(drafts, index), outcome.verdict, min_saving)
  } by {
    proposal_follows_rules(drafts.draft(index), outcome, min_saving)
  }

  // A stack is flagged only if no order at all is permitted.
  claim every index, outcome in result.outcomes {
    if outcome.verdict is :flagged { has_no_permitted_order(drafts.draft(index)) }
  } by {
    flag_is_needed(drafts.draft(index), outcome, min_saving)
  }

  // No ordering's order is both permitted and better than the one that's proposed, unless that's a
  // valid draft and it would save too little.
  claim every index in 0..drafts.count() {
    is_good_enough(
      drafts.draft(index),
      result.order_of(drafts, index),
      drafts.allowance(index),
      min_saving,
    )
  } by {
    proposal_is_good_enough(drafts.draft(index), drafts.allowance(index), min_saving)
  }

  // A threshold only ever leaves a valid draft alone. With none, every stack gets its best order.
  claim every index in 0..drafts.count() {
    draft = drafts.draft(index)
    best = best_order(draft, drafts.allowance(index))
    is_held_back = min_saving != any_saving and saves_too_little(draft, best, min_saving)
    result.order_of(drafts, index) == if is_held_back { as_drafted(draft) } else { best }
  } by {
    any_saving_is_enough(drafts.draft(index), drafts.allowance(index))
  }

  claim every index in 0..drafts.count() {
    is_steady_enough(
      drafts.draft(index),
      result.order_of(drafts, index),
      drafts.inversion_limit(index),
    )
  } by {
    proposal_is_steady_enough(drafts.draft(index), drafts.inversion_limit(index), min_saving)
  }

  claim every index, outcome in result.outcomes {
    if drafts.inversion_limit(index) == no_inversion_limit {
      is_chosen_by_lifts(drafts.draft(index), result.order_of(drafts, index), outcome, min_saving)
    }
  } by {
    no_limit_leaves_lifts(drafts.draft(index), outcome, min_saving)
  }

  claim result.by_port.size == port_count
  claim every port, totals in result.by_port {
    totals.unloaded == result.sum_at(drafts, port, :unloaded)
      and totals.draft_lifts == result.sum_at(drafts, port, :draft_lifts)
      and totals.proposed_lifts == result.sum_at(drafts, port, :proposed_lifts)
  }

  var stowage = Stowage {
    min_saving,
    outcomes: List.filled(drafts.count(), Outcome {}),
    orders: List.filled(drafts.containers.size, 0),
    by_port: List.filled(port_count, PortTotals {}),
  }

  var is_placed = List.filled(drafts.containers.size, false)
  groups = group_by_height(drafts)
  for height, indexes in groups {
    invariant stowage.min_saving == min_saving

    // The shorter stacks are in the totals, once each, and are settled.
    invariant has_added_shorter(stowage.by_port, drafts, min_saving, height)
    invariant every index in 0..drafts.count() {
      if drafts.draft(index).size < height { stowage.has_settled(drafts, index) }
    }

    spec before = stowage.by_port
    if not indexes.is_empty() { stowage.add_stacks(drafts, height, indexes, edit is_placed) }
    proof height_adds_up(stowage.by_port, before, drafts, min_saving, height)
  }

  proof all_are_added(stowage, drafts, groups.size)
  stowage
}

inline fn Stowage.add_stacks(
  edit self,
  drafts: Stacks,
  height: Size,
  indexes: [Size],
  edit is_placed: [Bool],
) {
  proved require @has_room_for(drafts)
  claim @has_room_for(drafts) and @by_port.size == old @by_port.size
  claim @min_saving == old @min_saving
  claim has_also_settled(self, old self, drafts, indexes)
  claim has_also_added(@by_port, old @by_port, drafts, @min_saving, indexes)

  var search = Search.new(height), done: Size = 0
  while done < indexes.size {
    batch = indexes[done..min(done + lanes, indexes.size)]
    search.run(drafts, batch, @min_saving)
    @add_batch(drafts, batch, search.findings, edit is_placed)
    done += batch.size
  }
}

inline fn Stowage.add_batch(
  edit self,
  drafts: Stacks,
  indexes: [Size],
  findings: Findings,
  edit is_placed: [Bool],
) {
  proved require @has_room_for(drafts), indexes.size <= lanes
  proved require every lane, index in indexes {
    findings.are_for(lane, drafts.draft(index), drafts.allowance(index), @min_saving)
  }

  proved require every lane: Lane {
    findings.best.stacks[lane].draft == findings.draft.stacks[lane].draft
  }

  claim @has_room_for(drafts) and @by_port.size == old @by_port.size
  claim @min_saving == old @min_saving
  claim has_also_settled(self, old self, drafts, indexes)
  claim has_also_added(@by_port, old @by_port, drafts, @min_saving, indexes)

  findings.draft.add_totals(findings.best, indexes.size, edit @by_port)
  proof batch_adds_up(@by_port, old @by_port, drafts, @min_saving, indexes, findings)
  for lane, index in indexes {
    invariant @has_room_for(drafts) and has_also_settled(self, old self, drafts, indexes[..lane])

    spec before = self
    (start, end) = (drafts.bounds[index], drafts.bounds[index + 1])
    (draft, limit) = (drafts.containers[start..end], drafts.inversion_limits[index])
    @outcomes[index] = settle(
      draft,
      limit,
      proof_only(@min_saving),
      findings,
      lane,
      edit @orders[start..end],
      edit is_placed[start..end],
    )
    proof others_stay_settled(self, before, drafts, index)
  }
}

// The numbers that are printed for each port.
type Figure = unloaded | draft_lifts | proposed_lifts

spec fn figure_at(draft: [Container], order: [Size], port: Int, figure: Figure) -> Int {
  match figure {
    :unloaded => unloaded_at(draft, port)
    :draft_lifts => lifts_at(draft, port)
    :proposed_lifts => if is_rearrangement(draft, order) {
      lifts_at(arranged(draft, order), port)
    } else {
      0
    }
  }
}

// Adds up a figure over all the stacks.
spec fn Stowage.sum_at(self, drafts: Stacks, port: Int, figure: Figure) -> Int {
  range_list(0, @outcomes.size)
    .sum(index => figure_at(drafts.draft(index), @order_of(drafts, index), port, figure))
}

// What a planner relies on, whatever the search does.
spec fn follows_rules(
  draft: [Container],
  order: [Size],
  verdict: Verdict,
  min_saving: Int,
) -> Bool {
  is_unchanged = every at, tier in order { tier == at }
  is_rearrangement(draft, order)
    and (every at, container in draft {
      if container.is_pinned { order[at] == at }
    })
    and verdict.is_changed == not is_unchanged
    and (if verdict is :flagged { not is_valid(draft) } else { is_permitted(draft, order) })
    and (is_unchanged
      or not is_valid(draft)
      or total_lifts(draft) - total_lifts(arranged(draft, order)) >= min_saving)
}

spec fn is_good_enough(draft: [Container], order: [Size], allowance: Int, min_saving: Int) -> Bool {
  draft.size <= Size.max_items() and every ordering: Ordering {
    other = sorted(draft, ordering, allowance)
    if beats(draft, other, order, allowance) {
      order == as_drafted(draft) and saves_too_little(draft, other, min_saving)
    }
  }
}

// An inversion may be over both the limit and the draft's only if no permitted order's is smaller.
spec fn is_steady_enough(draft: [Container], order: [Size], limit: Int) -> Bool {
  if not is_rearrangement(draft, order) { return false }
  proposed = inversion_of(draft, order)
  proposed <= limit or proposed <= inversion(draft) or every other: List<Size> {
    if is_permitted(draft, other) { proposed <= inversion_of(draft, other) }
  }
}

// A stack with no limit never gets the steady ordering, or gives up a lift for its inversion.
spec fn is_chosen_by_lifts(
  draft: [Container],
  order: [Size],
  outcome: Outcome,
  min_saving: Int,
) -> Bool {
  draft.size <= Size.max_items()
    and is_rearrangement(draft, order)
    and not (outcome.verdict.is_changed and outcome.ordering is :unloading_steady)
    and every ordering: Ordering {
      other = sorted(draft, ordering, no_inversion_limit)
      if is_permitted(draft, other) {
        lifts_of(draft, order) <= lifts_of(draft, other)
          or (order == as_drafted(draft) and saves_too_little(draft, other, min_saving))
      }
    }
}

spec fn has_no_permitted_order(draft: [Container]) -> Bool {
  every order: List<Size> { not is_permitted(draft, order) }
}

// Takes one stack's best order out of its lane, and has it checked.
inline fn settle(
  draft: [Container],
  inversion_limit: Kilograms,
  min_saving: ProofOnly<MinSaving>,
  findings: Findings,
  lane: Lane,
  edit order: [Size],
  edit is_placed: [Bool],
) -> Outcome {
  spec allowance = allowance_for(draft, inversion_limit)
  proved require findings.are_for(lane, draft, allowance, min_saving), order.size == draft.size
  claim result.describes(draft, min_saving) and result.inversion_limit == inversion_limit
  claim order == proposed_order(draft, allowance, min_saving)

  for at, edit tier in order { tier = findings.best.draft_tier(lane, at) }

  proof nothing_moves(draft)

  ordering = findings.best_ordering(lane)
  saves_lifts = findings.best.total_lifts(lane) < findings.draft.total_lifts(lane)
  proposal = ordering.map(_ => Proposal { tiers: order, saves_lifts })
  verdict = decide(draft, proposal, edit is_placed)
  if verdict.is_changed != (ordering is not none) {
    panic("the search changed a stack for no gain")
  }

  Outcome {
    verdict,
    ordering: ordering else :unloading,
    draft: findings.draft.score(lane),
    lifts: findings.best.total_lifts(lane),
    unloading: findings.under(:unloading).score(lane),
    heavy_low: findings.under(:heavy_low).score(lane),
    inversion_limit,
    draft_inversion: findings.draft.inversion(lane).kilograms,
    inversion: findings.best.inversion(lane),
    unloading_inversion: findings.under(:unloading).inversion(lane),
  }
}
