import sim
import tasks
import ./model { stack_of }

test "a valid stack is changed only to save lifts" {
  blocked = stack_of([(0, 5, 9), (1, 5, 9)])
  expect decide(blocked, blocked.reversed())
    == Decision { verdict: :improved, containers: blocked.reversed() }
  expect decide(blocked, none) == Decision { verdict: :kept, containers: blocked }

  tied = stack_of([(0, 1, 9), (0, 5, 9)])
  expect decide(tied, tied.reversed()) == Decision { verdict: :kept, containers: tied }
}

test "an overloaded stack is repaired even if that adds lifts, or else flagged" {
  crushed = stack_of([(1, 1, 4), (0, 5, 9)])
  expect decide(crushed, crushed.reversed())
    == Decision { verdict: :repaired, containers: crushed.reversed() }
  expect decide(crushed, none) == Decision { verdict: :flagged, containers: crushed }
}

test "a proposal that loses, repeats, unpins or overloads a container is never accepted" {
  draft = stack_of([(0, 5, 20), (1, 5, 20), (2, 5, 0), (2, 0, 20)], pinned: [3])
  rows = each([1, 0, 2], [1, 1, 2, 3], [1, 0, 3, 2], [2, 1, 0, 3], [1, 0, 2, 3, 3])
  proposal = rows.map(row => draft[row])
  sim.allow_panics(1)
  expect tasks.isolated(() => decide(draft, proposal).verdict) fails tasks.StopReport { .. }
}
