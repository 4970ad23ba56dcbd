import ./model { Sample, stack_of }
import ./ordering { Ordering }

fn conflict_of(draft: [Container]) -> Overload? { stow([draft])[0].conflict() }

test "there's a conflict only where a load limit costs lifts" {
  // The container for the last port is too weak to go at the bottom.
  expect conflict_of(stack_of([(0, 9, 99), (1, 2, 8)])) == Overload { tier: 1, load: 9 }
  expect conflict_of(stack_of([(1, 2, 8), (0, 9, 99)])) == Overload { tier: 0, load: 9 }

  // It's light, but strong enough.
  expect conflict_of(stack_of([(0, 9, 99), (1, 2, 9)])) is none

  // The lift is the pin's doing.
  expect conflict_of(stack_of([(0, 9, 99), (1, 2, 8)], pinned: [0])) is none

  // No order is valid, so it's flagged instead.
  expect conflict_of(stack_of([(0, 9, 0), (1, 2, 0)])) is none
}

test "a whole plan agrees with the model" (stacks: List<List<Sample>>) {
  drafts = stacks.map(samples => model.from_samples(samples))
  outcomes = stow(drafts)
  var before = [0; model.port_count], after = [0; model.port_count]
  for index, draft in drafts {
    // The draft is first, so it wins a tie.
    var orders: List<List<Container>> = [draft]
    for ordering in Ordering.all { orders.push(model.arrange(draft, ordering)) }
    permitted = orders.filter(order => model.is_safe(order))
    best = permitted.min_by(order => model.sail(order).sum()) else draft

    expect outcomes[index].decision.containers == best
    expect (outcomes[index].decision.verdict is :flagged) == permitted.is_empty()
    for port, lifts in model.sail(draft) { before[port] += lifts }
    for port, lifts in model.sail(best) { after[port] += lifts }
  }

  expect draft_lifts(drafts, model.port_count) == before
  expect proposed_lifts(outcomes, model.port_count) == after
}
