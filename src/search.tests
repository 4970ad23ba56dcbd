import random
import ./model { Sample }

fn expect_model_findings(drafts: [List<Container>]) {
  findings = search(drafts)
  expect findings.size == drafts.size
  for index, draft in drafts {
    var permitted = List<Proposal>()
    for ordering in Ordering.all {
      order = model.arrange(draft, ordering)
      score = findings[index].score(ordering)
      expect score.lifts == model.sail(order).sum()
      expect score.overload.map(found => (draft[found.tier], found.load))
        == model.lowest_overload(order)
      if model.is_safe(order) { permitted.push(Proposal { ordering, containers: order }) }
    }

    expect findings[index].best == permitted.min_by(each => model.sail(each.containers).sum())
  }
}

test "each stack gets the model's scores and best order" (stacks: List<List<Sample>>) {
  expect_model_findings(stacks.map(samples => model.from_samples(samples)))
}

test "so do full batches, and the part of a batch that's left after them" {
  var rng = random.new(1)
  expect_model_findings(List.filled_by(300, index => model.random_stack(edit rng, 1 + index % 14)))
}

test "without pins, a valid order is found whenever there is one" (samples: [Sample; 5]) {
  draft = model.from_samples(samples).map(each => Container { ..each, is_pinned: false })
  expect (search([draft])[0].best is none) == (model.fewest_lifts(draft) is none)
}

test "nearly every small stack gets the best order that there is" {
  var rng = random.new(2), possible = 0, found = 0, best_found = 0
  drafts = List.filled_by(400, _ => model.random_stack(edit rng, 6))
  for index, finding in search(drafts) {
    fewest = model.fewest_lifts(drafts[index]) else continue
    possible += 1
    best = finding.best else continue
    found += 1
    if finding.score(best.ordering).lifts == fewest { best_found += 1 }
  }

  expect possible >= 300 and found * 100 >= possible * 99 and best_found * 100 >= possible * 95
}
