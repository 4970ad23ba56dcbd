part of stack

// The lifts at this port, if one of the containers below `end` is for it.
pub spec fn lifts_accounted(stack: [Container], end: Int, port: Int) -> Int {
  require 0 <= end <= stack.size

  if stack[..end].any(container => container.port == port) { lifts_at(stack, port) } else { 0 }
}

proof fn shares_add_up(stack: [Container], end: Int, port_count: Int) {
  require 0 <= end <= stack.size, every container in stack { container.port < port_count }
  decreases end
  claim range_list(0, end).sum(tier => share_of_lifts(stack, tier))
    == range_list(0, port_count).sum(port => lifts_accounted(stack, end, port))

  if end > 0 {
    shares_add_up(stack, end - 1, port_count)
    sum_differs_at(
      range_list(0, port_count),
      stack[end - 1].port,
      port => lifts_accounted(stack, end, port),
      port => lifts_accounted(stack, end - 1, port),
    )
  }
}
