// Slow and obvious versions of the spec's rules, and small stacks to try them on. Nothing here
// calls the program's code.
import random
import ./ordering { Ordering }
import ./stack { Container, Kilograms, MinSaving, Stacks, no_inversion_limit }

pub const port_count = 4

type SmallPort = Int where 0 <= it < port_count
pub type SmallWeight = Int where 0 <= it <= 5
pub type SmallSaving = Int where 1 <= it <= 6
type SmallLimit = Int where 0 <= it <= 30
type OneInFive = Int where 0 <= it < 5

// The ranges are small, so that ties and loads exactly at a limit are common.
pub data Sample { port: SmallPort, weight: SmallWeight, limit: SmallLimit, pin: OneInFive }

pub fn from_samples(samples: [Sample]) -> List<Container> {
  List.filled_by(samples.size, row => {
    Sample { port, weight, limit, pin } = samples[row]
    Container { row, port, weight, limit, is_pinned: pin == 3 }
  })
}

// Builds a stack from each container's port, weight and limit, from the bottom up.
pub fn stack_of(boxes: [(Int, Int, Int)], pinned: [Int] = []) -> List<Container> {
  List.filled_by(boxes.size, row => {
    (port, weight, limit) = boxes[row]
    Container { row, port, weight, limit, is_pinned: pinned.has(row) }
  })
}

// The stacks take turns with the inversion limits.
pub fn limit_of(limits: [Kilograms?], index: Size) -> Kilograms? {
  if limits.is_empty() { none } else { limits[index % limits.size] }
}

pub fn from_small_limits(limits: [SmallWeight?]) -> List<Kilograms?> {
  limits.map(limit => limit.map(small => Kilograms(small)))
}

pub fn end_to_end(stacks: [List<Container>], limits: [Kilograms?] = []) -> Stacks {
  var bounds: List<Size> = [0]
  for at, stack in stacks { bounds.push(bounds[at] + stack.size) }
  inversion_limits: List<Kilograms> =
    List.filled_by(stacks.size, index => limit_of(limits, index) else no_inversion_limit)
  Stacks { containers: stacks.flatten(), bounds, inversion_limits }
}

// Returns the lowest container that has too much on it, and that load.
pub fn lowest_overload(stack: [Container]) -> (Container, Int)? {
  for tier, container in stack {
    var load = 0
    for above in tier + 1..stack.size { load += stack[above].weight }
    if load > container.limit { return (container, load) }
  }

  none
}

pub fn is_safe(stack: [Container]) -> Bool { lowest_overload(stack) is none }

// Returns the heavy container and the light one below it that differ the most. Of equal pairs, it
// takes the lowest light container, and then the lowest heavy one.
pub fn worst_pair(stack: [Container]) -> (Container, Container)? {
  var worst: (Container, Container)? = none, most = 0
  for tier, light in stack {
    for heavy in stack[tier + 1..] {
      if heavy.weight - light.weight <= most { continue }
      most = heavy.weight - light.weight
      worst = (heavy, light)
    }
  }

  worst
}

pub fn inversion(stack: [Container]) -> Int {
  (heavy, light) = worst_pair(stack) else return 0
  heavy.weight - light.weight
}

pub fn allowance(draft: [Container], limit: Kilograms?) -> Int? { max(try limit, inversion(draft)) }

// Works the stack as a crane would, and returns the extra lifts at each port.
pub fn sail(stack: [Container], ports: Size = port_count) -> List<Int> {
  var aboard = copy stack, lifts = List<Int>()
  for port in 0..ports {
    var quay = List<Container>()
    while aboard.any(container => container.port == port) {
      top = aboard.pop() else panic("a container is still aboard")
      if top.port != port { quay.push(top) }
    }

    lifts.push(quay.size)
    while quay.pop() is some(container) { aboard.push(container) }
  }

  lifts
}

// Fills each free tier, from the bottom, with the container that the ordering ranks first. Of two
// that tie, that's the lower in the draft.
pub fn arrange(stack: [Container], ordering: Ordering, limit: Kilograms?) -> List<Container> {
  most = allowance(stack, limit)
  var free = stack.filter(container => not container.is_pinned), order = List<Container>()
  for tier, container in stack {
    if container.is_pinned {
      order.push(container)
      continue
    }

    unstacked = stack.sum(each => each.weight) - order.sum(each => each.weight)
    left = free + stack[tier..].filter(each => each.is_pinned)
    best = free.find_max_by(each => {
      is_outweighed =
        most is some(allowed) and left.any(other => other.weight - each.weight > allowed)
      (rank(each, ordering, unstacked, is_outweighed), -(free.find(each) else 0))
    }) else panic("one is left")

    order.push(free.remove(best))
  }

  order
}

fn rank(
  container: Container,
  ordering: Ordering,
  unstacked: Int,
  is_outweighed: Bool,
) -> (Bool, Bool, Int, Int) {
  Container { port, weight, limit, .. } = container
  bears = unstacked - weight <= limit
  match ordering {
    :unloading => (true, true, port, weight + limit)
    :unloading_bearing => (bears, true, port, weight)
    :heavy_low => (true, true, weight, port)
    :heavy_low_bearing => (bears, true, weight, port)
    :unloading_steady => (bears, not is_outweighed, port, weight)
  }
}

// An order, and the ordering that gave it, unless it's the draft.
pub data Order { ordering: Ordering?, containers: List<Container> }

// Returns the order that a stack should get, or none if it should be flagged.
pub fn propose(
  draft: [Container],
  limit: Kilograms?,
  min_saving: MinSaving?,
  ports: Size = port_count,
) -> Order? {
  best = try choose(draft, limit, ports)
  least = min_saving else return best
  saving = sail(draft, ports).sum() - sail(best.containers, ports).sum()
  if is_safe(draft) and saving < least { Order { ordering: none, containers: draft } } else { best }
}

// The same, with no threshold on the saving.
pub fn choose(draft: [Container], limit: Kilograms?, ports: Size = port_count) -> Order? {
  // The draft is first, so it wins a tie.
  var orders: List<Order> = [Order { ordering: none, containers: draft }]
  for ordering in Ordering.all {
    if ordering is :unloading_steady and limit is none { continue }
    orders.push(Order { ordering, containers: arrange(draft, ordering, limit) })
  }

  orders.retain(order => is_safe(order.containers))
  if allowance(draft, limit) is some(most) {
    if orders.all(order => inversion(order.containers) > most) {
      return orders.min_by(
        order => (inversion(order.containers), sail(order.containers, ports).sum())
      )
    }

    orders.retain(order => inversion(order.containers) <= most)
  }

  orders.min_by(order => sail(order.containers, ports).sum())
}

pub fn fewest_lifts(stack: [Container]) -> Int? {
  safe_orders(stack).map(order => sail(order).sum()).min()
}

// Tries every order that keeps the pins, and returns the safe ones.
pub fn safe_orders(stack: [Container], from_tier: Size = 0) -> List<List<Container>> {
  if from_tier == stack.size {
    return if is_safe(stack) { [stack] } else { [] }
  }

  if stack[from_tier].is_pinned { return safe_orders(stack, from_tier + 1) }

  var found = List<List<Container>>()
  for tier in from_tier..stack.size {
    if stack[tier].is_pinned { continue }
    var order = copy stack
    order.swap(from_tier, tier)
    found.append(safe_orders(order, from_tier + 1))
  }

  found
}

// Returns a stack with weights and limits like real ones, and a pin on one container in ten.
pub fn random_stack(edit rng: random.Rng, height: Size) -> List<Container> {
  List.filled_by(height, row => Container {
    row,
    port: rng.below(port_count),
    weight: rng.between(2_200, 30_000),
    limit: 30_000 * rng.between(1, 7),
    is_pinned: rng.below(10) == 0,
  })
}
