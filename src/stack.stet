// What a stack of containers can bear, and what it costs to unload. A stack is a list of
// containers, from the bottom up.
part proofs/stack

// A million tonnes, for a weight, a limit or a whole stack. It lets a weight plus a limit fit in a
// 32-bit vector lane.
pub const max_kilograms = 1_000_000_000

pub type Kilograms = Int where 0 <= it <= max_kilograms

// No inversion can be over this, so a stack with this limit is just like one with none.
pub const no_inversion_limit = max_kilograms

// Reads a whole number that has only digits.
pub inline fn parse_kilograms(text: [u8]) -> Kilograms? { Kilograms.of(try text.parse_digits(10)) }

pub const not_kilograms: Text = "isn't a whole number from 0 to {Int(max_kilograms).with_commas()}"

pub const max_saving = 1_000_000_000

// The fewest extra lifts that a valid draft may be reordered to save.
pub type MinSaving = Int where 1 <= it <= max_saving

// A valid draft is only ever changed to save a lift, so this threshold is just like none.
pub const any_saving = 1

// A port's position on the route, from 0 for the first call. It fits in a vector lane, whose
// largest value is kept to mean no port.
pub type Port = Int where 0 <= it < (1 << 31) - 1

pub data Container {
  row: Size,  // Its position among the plan's rows, which identifies it.
  port: Port,
  weight: Kilograms,
  limit: Kilograms,  // The most that may rest on it.
  is_pinned: Bool,
}

// Many stacks, end to end. `bounds` has where each one starts, and then where the last one ends.
pub data Stacks {
  containers: List<Container>,
  bounds: List<Size>,
  inversion_limits: List<Kilograms> = [],  // One for each stack, once they've all been read.
}

pub fn Stacks.count(self) -> Size { @bounds.size - 1 }

pub fn Stacks.get(self, index: Size) -> [Container] {
  @containers[@bounds[index]..@bounds[index + 1]]
}

// Whether the first `count` stacks lie one after another among the containers.
pub spec fn Stacks.has_stacks(self, count: Int) -> Bool {
  0 <= count < @bounds.size
    and @containers.size <= Size.max_items()
    and (every index in 0..count { @bounds[index + 1] <= @containers.size })
    and every high in 0..count + 1 {
      every low in 0..high { @bounds[low] <= @bounds[high] }
    }
}

pub spec fn Stacks.is_well_formed(self) -> Bool { @has_stacks(@bounds.size - 1) }

// What `get` returns, or nothing if there's no such stack.
pub spec fn Stacks.draft(self, index: Int) -> [Container] {
  claim result.size <= @containers.size

  if not (0 <= index < @bounds.size - 1
      and @bounds[index] <= @bounds[index + 1] <= @containers.size) {
    return []
  }

  @containers[@bounds[index]..@bounds[index + 1]]
}

pub spec fn Stacks.inversion_limit(self, index: Int) -> Kilograms {
  @inversion_limits.get(index) else no_inversion_limit
}

pub spec fn Stacks.allowance(self, index: Int) -> Int {
  allowance_for(@draft(index), @inversion_limit(index))
}

pub data PortTotals { unloaded: Int = 0, draft_lifts: Int = 0, proposed_lifts: Int = 0 }

pub inline fn PortTotals.add(edit self, other: PortTotals) {
  @unloaded += other.unloaded
  @draft_lifts += other.draft_lifts
  @proposed_lifts += other.proposed_lifts
}

// A container that has more on it than its limit.
pub data Overload { tier: Size, load: Int }

pub spec fn load_on(stack: [Container], tier: Int) -> Int {
  require 0 <= tier < stack.size

  stack[tier + 1..].sum(above => above.weight)
}

pub spec fn is_valid(stack: [Container]) -> Bool {
  every tier in 0..stack.size { load_on(stack, tier) <= stack[tier].limit }
}

pub fn is_within_limits(stack: [Container]) -> Bool {
  claim result == is_valid(stack)

  var load = 0, is_within = true
  for container in reverse stack {
    is_within = is_within & (load <= container.limit)
    load += container.weight
  }

  is_within
}

// The most by which a container outweighs one anywhere below it, or else 0.
pub spec fn inversion(stack: [Container]) -> Int {
  claim 0 <= result <= max_kilograms
  claim every high in 0..stack.size {
    every low in 0..high { stack[high].weight - stack[low].weight <= result }
  }

  claim result == 0 or any high in 0..stack.size {
    any low in 0..high { stack[high].weight - stack[low].weight == result }
  }

  top = stack.last() else return 0
  beneath = stack[..stack.size - 1]
  max(inversion(beneath), top.weight - lightest(beneath))
}

spec fn lightest(stack: [Container]) -> Int {
  claim 0 <= result and every tier in 0..stack.size { result <= stack[tier].weight }
  claim result == max_kilograms or any tier in 0..stack.size { result == stack[tier].weight }

  top = stack.last() else return max_kilograms
  min(lightest(stack[..stack.size - 1]), top.weight)
}

pub spec fn allowance_for(draft: [Container], limit: Int) -> Int { max(limit, inversion(draft)) }

pub spec fn unloaded_at(stack: [Container], port: Int) -> Int {
  stack.count(container => container.port == port)
}

// A container is in the way at a port if it stays aboard, and one beneath it comes off there.
pub spec fn lifts_at(stack: [Container], port: Int) -> Int {
  claim result == 0 or stack.any(container => container.port == port)

  top = stack.last() else return 0
  beneath = stack[..stack.size - 1]
  is_in_the_way = top.port > port and beneath.any(container => container.port == port)
  lifts_at(beneath, port) + if is_in_the_way { 1 } else { 0 }
}

// The lifts at this tier's port, or 0 if a lower tier has already accounted for that port.
pub spec fn share_of_lifts(stack: [Container], tier: Int) -> Int {
  if not (0 <= tier < stack.size) { return 0 }
  port = stack[tier].port
  if stack[..tier].any(container => container.port == port) { 0 } else { lifts_at(stack, port) }
}

// That share is a lift for each container above the tier that goes further.
pub proof fn share_is_count(stack: [Container], tier: Int) {
  require 0 <= tier < stack.size
  require every below in 0..tier { stack[below].port != stack[tier].port }
  decreases stack.size
  claim lifts_at(stack, stack[tier].port)
    == stack[tier + 1..].count(above => above.port > stack[tier].port)

  if tier + 1 < stack.size { share_is_count(stack[..stack.size - 1], tier) }
}

// Adds up `lifts_at` over the stack's destinations, taking each one once.
pub spec fn total_lifts(stack: [Container]) -> Int {
  range_list(0, stack.size).sum(tier => share_of_lifts(stack, tier))
}

// A stack's total is the sum of its lifts at each port of the route.
pub proof fn total_is_sum_over_ports(stack: [Container], port_count: Int) {
  require every container in stack { container.port < port_count }
  claim total_lifts(stack) == range_list(0, port_count).sum(port => lifts_at(stack, port))

  shares_add_up(stack, stack.size, port_count)
}

// How many containers a crane sets aside at this port. It takes them off the top of those that are
// still aboard, until none is left that's for the port.
pub spec fn set_aside(aboard: [Container], port: Int) -> Int {
  if not aboard.any(container => container.port == port) { return 0 }
  top = aboard[aboard.size - 1]
  set_aside(aboard[..aboard.size - 1], port) + if top.port == port { 0 } else { 1 }
}

// The lifts at a port are what its crane has to do, once the earlier ports have had theirs.
pub proof fn lifts_are_the_cranes(stack: [Container], port: Int) {
  claim lifts_at(stack, port) == set_aside(stack.filter(container => container.port >= port), port)

  if stack.size > 0 { lifts_are_the_cranes(stack[..stack.size - 1], port) }
}
