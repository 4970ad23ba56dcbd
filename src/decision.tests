import sim
import tasks
import ./model { stack_of }

fn verdict_on(draft: [Container], proposal: Proposal?) -> Verdict {
  var is_placed = List.filled(draft.size, false)
  decide(draft, proposal, edit is_placed)
}

test "a valid stack is changed only to save lifts" {
  blocked = stack_of([(0, 5, 9), (1, 5, 9)])
  expect verdict_on(blocked, Proposal { tiers: [1, 0], saves_lifts: true }) == :improved
  expect verdict_on(blocked, none) == :kept

  tied = stack_of([(0, 1, 9), (0, 5, 9)])
  expect verdict_on(tied, Proposal { tiers: [1, 0], saves_lifts: false }) == :kept
}

test "an overloaded stack is repaired even if that adds lifts, or else flagged" {
  crushed = stack_of([(1, 1, 4), (0, 5, 9)])
  expect verdict_on(crushed, Proposal { tiers: [1, 0], saves_lifts: false }) == :repaired
  expect verdict_on(crushed, none) == :flagged
}

test "a proposal that loses, repeats, unpins or overloads a container is never accepted" {
  draft = stack_of([(0, 5, 20), (1, 5, 20), (2, 5, 0), (2, 0, 20)], pinned: [3])
  tiers: List<Size> =
    each([1, 0, 2], [1, 1, 2, 3], [1, 0, 3, 2], [2, 1, 0, 3], [1, 0, 2, 3, 3], [4, 0, 2, 3])
  sim.allow_panics(1)
  expect tasks.isolated(() => verdict_on(draft, Proposal {
    tiers,
    saves_lifts: true,
  })) fails tasks.StopReport { .. }
}
