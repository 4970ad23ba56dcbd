// What a stack of containers can bear, and what it costs to unload. A stack is a list of
// containers, from the bottom up.

// A million tonnes, for a weight, a limit or a whole stack. It lets a weight plus a limit fit in a
// 32-bit vector lane.
pub const max_kilograms = 1_000_000_000

pub type Kilograms = Int where 0 <= it <= max_kilograms

// A port's position on the route, from 0 for the first call.
pub type Port = Int where 0 <= it < 1 << 31

pub data Container {
  row: Size,  // Its position among the plan's rows, which identifies it.
  port: Port,
  weight: Kilograms,
  limit: Kilograms,  // The most that may rest on it.
  is_pinned: Bool,
}

// A container that has more on it than its limit.
pub data Overload { tier: Size, load: Int }

pub spec fn load_on(stack: [Container], tier: Int) -> Int {
  require 0 <= tier < stack.size

  stack[tier + 1..].sum(above => above.weight)
}

pub spec fn is_valid(stack: [Container]) -> Bool {
  every tier in 0..stack.size { load_on(stack, tier) <= stack[tier].limit }
}

// Returns the lowest container that's overloaded.
pub fn find_overload(stack: [Container]) -> Overload? {
  claim (result is none) == is_valid(stack)
  claim if result is some(found) {
    found.tier < stack.size
      and found.load == load_on(stack, found.tier)
      and found.load > stack[found.tier].limit
  }

  var load = stack.sum(container => container.weight)
  for tier, container in stack {
    invariant load == stack[tier..].sum(above => above.weight)
    invariant every below in 0..tier { load_on(stack, below) <= stack[below].limit }

    load -= container.weight
    if load > container.limit { return Overload { tier, load } }
  }

  none
}

// A container is in the way at a port if it stays aboard, and one beneath it comes off there.
pub spec fn lifts_at(stack: [Container], port: Int) -> Int {
  claim result == 0 or stack.any(container => container.port == port)

  top = stack.last() else return 0
  beneath = stack[..stack.size - 1]
  is_in_the_way = top.port > port and beneath.any(container => container.port == port)
  lifts_at(beneath, port) + if is_in_the_way { 1 } else { 0 }
}

// The lifts at this tier's port, or 0 if a lower tier has already accounted for that port.
spec fn share_of_lifts(stack: [Container], tier: Int) -> Int {
  if not (0 <= tier < stack.size) { return 0 }
  port = stack[tier].port
  if stack[..tier].any(container => container.port == port) { 0 } else { lifts_at(stack, port) }
}

// Adds up `lifts_at` over the stack's destinations, taking each one once.
pub spec fn total_lifts(stack: [Container]) -> Int {
  range_list(0, stack.size).sum(tier => share_of_lifts(stack, tier))
}

// Returns the lifts that it takes to dig out the container at this tier. Only the lowest one for
// each port is charged, since the others come off on the way down to it.
fn lifts_to_reach(stack: [Container], tier: Size) -> Int {
  require tier < stack.size
  claim result == share_of_lifts(stack, tier)

  port = stack[tier].port
  if stack[..tier].any(container => container.port == port) { return 0 }
  stack[tier + 1..].count(container => container.port > port)
}

// Returns the extra lifts over the whole voyage.
pub fn count_lifts(stack: [Container]) -> Int {
  claim result == total_lifts(stack)

  var lifts = 0
  for tier in 0..stack.size { lifts += lifts_to_reach(stack, tier) }

  lifts
}

// Adds the stack's extra lifts to each port's total.
pub fn add_lifts(stack: [Container], edit by_port: [Int]) {
  claim every port in 0..by_port.size {
    by_port[port] == (old by_port)[port] + lifts_at(stack, port)
  }

  for tier, container in stack {
    invariant every port in 0..by_port.size {
      is_counted = stack[..tier].any(below => below.port == port)
      by_port[port] == (old by_port)[port] + if is_counted { lifts_at(stack, port) } else { 0 }
    }

    by_port[container.port] += lifts_to_reach(stack, tier)
  }
}
