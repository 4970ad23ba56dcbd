import random
import ./model { Sample, SmallSaving, SmallWeight, stack_of }

fn stowed(drafts: [List<Container>]) -> Stowage { stow(model.end_to_end(drafts), model.port_count) }

fn outcome_of(draft: [Container]) -> Outcome { stowed([draft]).outcomes[0] }

fn conflict_of(draft: [Container]) -> Overload? { outcome_of(draft).conflict() }

test "a draft's overload is its lowest" {
  expect outcome_of(stack_of([(0, 30, 20), (0, 12, 8), (0, 8, 0)])).draft.overload() is none
  expect outcome_of(stack_of([(0, 30, 19), (0, 12, 7), (0, 8, 0)])).draft.overload()
    == Overload { tier: 0, load: 20 }
  expect outcome_of(stack_of([(0, 30, 20), (0, 12, 7), (0, 8, 0)])).draft.overload()
    == Overload { tier: 1, load: 8 }
}

test "a container is lifted once at each port where it's in the way" {
  stack = stack_of([(0, 1, 9), (0, 1, 9), (1, 1, 9), (2, 1, 9)])
  expect stowed([stack]).by_port.map(totals => totals.draft_lifts) == [2, 1, 0, 0]
  expect outcome_of(stack).draft.lifts == 3
}

test "there's a conflict only where a load limit costs lifts" {
  // The container for the last port is too weak to go at the bottom.
  expect conflict_of(stack_of([(0, 9, 99), (1, 2, 8)])) == Overload { tier: 1, load: 9 }
  expect conflict_of(stack_of([(1, 2, 8), (0, 9, 99)])) == Overload { tier: 0, load: 9 }

  // It's light, but strong enough.
  expect conflict_of(stack_of([(0, 9, 99), (1, 2, 9)])) is none

  // The lift is the pin's doing.
  expect conflict_of(stack_of([(0, 9, 99), (1, 2, 8)], pinned: [0])) is none

  // No order is valid, so it's flagged instead.
  expect conflict_of(stack_of([(0, 9, 0), (1, 2, 0)])) is none
}

fn outcome_with(draft: [Container], min_saving: MinSaving, limit: Kilograms? = none) -> Outcome {
  stow(model.end_to_end([draft], [limit]), model.port_count, min_saving).outcomes[0]
}

test "a saving that equals the threshold is enough, and a smaller one isn't" {
  draft = stack_of([(0, 1, 9), (1, 1, 9), (2, 1, 9)])
  expect outcome_with(draft, 3) is Outcome { verdict: :improved, lifts: 0, .. }
  expect outcome_with(draft, 4) is Outcome { verdict: :kept, lifts: 3, .. }
}

test "an overloaded draft is repaired whether that saves a lift, saves none or adds one" {
  (bottom, top, lifts) = each((0, 1, 0), (0, 0, 0), (1, 0, 1))
  outcome = outcome_with(stack_of([(bottom, 1, 4), (top, 5, 9)]), each(2, stack.max_saving))
  expect outcome.verdict is :repaired and outcome.lifts == lifts
}

test "a threshold alone makes no conflict, and hides none" {
  // Unloading order would save one lift, and put 9 kg over 2 kg.
  strong = stack_of([(0, 9, 99), (1, 2, 9)])
  for limit in [7, no_inversion_limit] {
    outcome = outcome_with(strong, 2, limit)
    expect outcome.verdict is :kept
    expect outcome.conflict() is none and outcome.weight_conflict() is none
  }

  expect outcome_with(strong, 2, 6).weight_conflict()?.kilograms == 7
  expect outcome_with(stack_of([(0, 9, 99), (1, 2, 8)]), 2).conflict()
    == Overload { tier: 1, load: 9 }
}

test "a whole plan agrees with the model" (
  stacks: List<List<Sample>>,
  small_limits: List<SmallWeight?>,
  small_saving: SmallSaving,
) {
  drafts = stacks.map(samples => model.from_samples(samples))
  limits: List<Kilograms?> = each([], model.from_small_limits(small_limits))
  min_saving: MinSaving? = each(none, small_saving)
  stowage = stow(model.end_to_end(drafts, limits), model.port_count, min_saving else any_saving)
  var before = [0; model.port_count], after = [0; model.port_count]
  for index, draft in drafts {
    chosen = model.propose(draft, model.limit_of(limits, index), min_saving)
    best = chosen?.containers else draft

    outcome = stowage.outcomes[index]
    expect stowage.order(model.end_to_end(drafts), index).map(tier => draft[tier]) == best
    expect (outcome.verdict is :flagged) == (chosen is none)
    expect outcome.draft.lifts == model.sail(draft).sum()
    expect outcome.lifts == model.sail(best).sum()
    for port, lifts in model.sail(draft) { before[port] += lifts }
    for port, lifts in model.sail(best) { after[port] += lifts }
  }

  expect stowage.by_port.map(totals => totals.draft_lifts) == before
  expect stowage.by_port.map(totals => totals.proposed_lifts) == after
}

// The drafts are mostly heavy low, so that their own inversions leave the limits something to do.
test "a stack goes over its allowance only as far as every valid order does" (seed: u32) {
  var rng = random.new(seed)
  var draft = model.random_stack(edit rng, 5).sorted_by(container => -container.weight)
  draft.swap(rng.below(5), rng.below(5))
  limit: Kilograms = rng.below(10_000)
  order = stow(model.end_to_end([draft], [limit]), model.port_count).orders.map(tier => draft[tier])

  least = model.safe_orders(draft).map(valid => model.inversion(valid)).min() else 0
  expect model.inversion(order) <= max(max(limit, model.inversion(draft)), least)
}
