import ./samples

test "the search for a stack gives up soon after a stray quote" {
  rows = samples.stacks_of_three(40).trim_prefix(samples.header)
  expect find_new_stack(rows[..100], true, Header.parse(samples.header)) fails NoCut {}
}
