import random
import ./model { Order, Sample, SmallWeight }
import ./stack { Kilograms }
import ./trial { Score }

data Finding { scores: List<Score>, best: Order, best_score: Score }

// Returns the best order, if it's valid.
fn Finding.permitted(self) -> List<Container>? {
  if @best_score.overload() is none { @best.containers } else { none }
}

fn Findings.of(self, lane: Lane, draft: [Container]) -> Finding {
  containers = List.filled_by(draft.size, at => draft[@best.draft_tier(lane, at)])
  Finding {
    scores: Ordering.all.map(ordering => @under(ordering).score(lane)),
    best: Order { ordering: @best_ordering(lane), containers },
    best_score: @best.score(lane),
  }
}

fn findings_of(drafts: [List<Container>], limits: [Kilograms?] = []) -> List<Finding> {
  var found: List<Finding?> = List.filled(drafts.size, none)
  stacks = model.end_to_end(drafts, limits)
  for height, of_height in group_by_height(stacks) {
    var search = Search.new(height)
    for indexes in of_height.chunks(lanes) {
      search.run(stacks, indexes, any_saving)
      for lane, index in indexes { found[index] = search.findings.of(lane, drafts[index]) }
    }
  }

  found.map(finding => finding else panic("every draft is visited"))
}

fn expect_model_findings(drafts: [List<Container>], limits: [Kilograms?]) {
  findings = findings_of(drafts, limits)
  expect findings.size == drafts.size
  for index, draft in drafts {
    limit = model.limit_of(limits, index)
    for ordering in Ordering.all {
      if ordering is :unloading_steady and limit is none { continue }
      order = model.arrange(draft, ordering, limit)
      score = findings[index].scores[Int(ordering)]
      expect score.lifts == model.sail(order).sum()
      expect score.overload().map(found => (draft[found.tier], found.load))
        == model.lowest_overload(order)
    }

    expect findings[index].best
      == (model.choose(draft, limit) else Order { ordering: none, containers: draft })
  }
}

test "each stack gets the model's scores and best order" (
  stacks: List<List<Sample>>,
  limits: List<SmallWeight?>,
) {
  drafts = stacks.map(samples => model.from_samples(samples))
  expect_model_findings(drafts, [])
  expect_model_findings(drafts, model.from_small_limits(limits))
}

test "full batches, and the part of one that's left after them, get the model's findings" {
  var rng = random.new(1)
  drafts = List.filled_by(300, index => model.random_stack(edit rng, 1 + index % 14))
  expect_model_findings(drafts, [])
  expect_model_findings(drafts, [0, none, 15_000])
}

test "a valid order is found whenever there is one" (samples: [Sample; 5]) {
  draft = model.from_samples(samples)
  expect (findings_of([draft])[0].permitted() is none) == (model.fewest_lifts(draft) is none)
}

test "a tall stack that's loaded to its limits is put right after a shuffle" (seed: u32) {
  var rng = random.new(seed), load = 0
  var draft = model.random_stack(edit rng, 24)
  for tier in reverse 0..draft.size {
    draft[tier].limit = load + if rng.below(2) == 0 { 0 } else { rng.below(200_000) }
    load += draft[tier].weight
  }

  for tier in 0..draft.size {
    other = rng.below(tier + 1)
    if not draft[tier].is_pinned and not draft[other].is_pinned { draft.swap(tier, other) }
  }

  expect findings_of([draft])[0].permitted() is some(best) and model.is_safe(best)
}

test "nearly every small stack gets the best order that there is" {
  var rng = random.new(2), possible = 0, found = 0, best_found = 0
  drafts = List.filled_by(400, _ => model.random_stack(edit rng, 6))
  for index, finding in findings_of(drafts) {
    fewest = model.fewest_lifts(drafts[index]) else continue
    possible += 1
    best = finding.permitted() else continue
    found += 1
    if model.sail(best).sum() == fewest { best_found += 1 }
  }

  expect possible >= 300 and found == possible and best_found * 100 >= possible * 95
}
