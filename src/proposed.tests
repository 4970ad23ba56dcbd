import sim
import tasks
import ./model { stack_of }
import ./stowage { stow }

// Places two stacks of one container each, which say that they came from these rows.
fn place(first: Size, second: Size, row_count: Size) -> List<Placement> {
  var drafts = model.end_to_end([stack_of([(0, 1, 9)]), stack_of([(1, 1, 9)])])
  (drafts.containers[0].row, drafts.containers[1].row) = (first, second)
  place_rows(drafts, stow(drafts, model.port_count), row_count)
}

expect place(1, 0, 2).map(placement => placement.tier_row) == [0, 1]

test "nothing is written if a row was read twice, left out or made up" {
  (first, second, row_count) = each((0, 0, 1), (0, 2, 3), (0, 2, 2))
  sim.allow_panics(1)
  expect tasks.isolated(() => place(first, second, row_count)) fails tasks.StopReport { .. }
}
