part of trial

spec fn are_orders(stacks: [Loaded]) -> Bool {
  stacks.size == lanes and every stack in stacks { keeps_pins(stack.draft, stack.order) }
}

// Whether the ports before `end` have had their totals added, and the rest are as they were.
spec fn has_added_below(
  by_port: [PortTotals],
  earlier: [PortTotals],
  drafted: [Loaded],
  proposed: [Loaded],
  count: Int,
  end: Int,
) -> Bool {
  require are_orders(drafted), are_orders(proposed), 0 <= count <= lanes

  by_port.size == earlier.size
    and (every port in 0..by_port.size {
      if port < end {
        has_added(by_port[port], earlier[port], drafted, proposed, count, port)
      }
    })
    and every port in 0..by_port.size {
      if port >= end { by_port[port] == earlier[port] }
    }
}

// What's known of a lane's tiers below `end`: how many are for `port`, and that none is for a port
// between that and `next`.
spec fn has_tallied(stack: Loaded, end: Int, port: Int, unloaded: Int, next: Int) -> Bool {
  keeps_pins(stack.draft, stack.order)
    and 0 <= unloaded <= end <= stack.draft.size
    and unloaded == unloaded_at(stack.containers()[..end], port)
    and port < next
    and every at in 0..end { not (port < stack.containers()[at].port < next) }
}

// Only a port's lowest container has a share of its lifts, so `|` adds the shares.
proof fn lifts_follow(places: [Place], stacks: [Loaded], at: Int, port: i32, lifts: Row) {
  require stacks.size == lanes, every lane: Lane { has_places(places, lane, stacks[lane]) }
  require 0 <= at < places.size
  require every lane: Lane {
    lifts[lane] == lifts_accounted(stacks[lane].containers(), at, port)
  }

  claim every lane: Lane {
    share = if places[at].port[lane] == port { places[at].lifts[lane] } else { 0 }
    (lifts[lane] | share) == lifts_accounted(stacks[lane].containers(), at + 1, port)
  }
}

spec fn lane_sum(row: Row, count: Int) -> Int {
  require 0 <= count <= lanes
  decreases count

  if count == 0 { 0 } else { lane_sum(row, count - 1) + row[count - 1] }
}

proof fn rows_add_up(
  drafted: [Loaded],
  proposed: [Loaded],
  height: Int,
  port: Int,
  unloaded: Row,
  next: Row,
  before: Row,
  after: Row,
  count: Int,
) {
  require are_orders(drafted), are_orders(proposed), 0 <= count <= lanes
  require every lane: Lane {
    drafted[lane].draft.size == height and proposed[lane].draft.size == height
  }

  require every lane: Lane {
    has_tallied(drafted[lane], height, port, unloaded[lane], next[lane])
  }

  require every lane: Lane {
    before[lane] == lifts_accounted(drafted[lane].containers(), height, port)
  }

  require every lane: Lane {
    after[lane] == lifts_accounted(proposed[lane].containers(), height, port)
  }

  decreases count
  claim lane_sum(unloaded, count) == unloaded_from(drafted, count, port)
  claim lane_sum(before, count) == lifts_from(drafted, count, port)
  claim lane_sum(after, count) == lifts_from(proposed, count, port)

  if count > 0 {
    rows_add_up(drafted, proposed, height, port, unloaded, next, before, after, count - 1)
  }
}

proof fn absent_port_adds_nothing(drafted: [Loaded], proposed: [Loaded], count: Int, port: Int) {
  require are_orders(drafted), are_orders(proposed), 0 <= count <= lanes
  require every lane: Lane { proposed[lane].draft == drafted[lane].draft }
  require every lane: Lane {
    every container in drafted[lane].containers() { container.port != port }
  }

  decreases count
  claim unloaded_from(drafted, count, port) == 0
  claim lifts_from(drafted, count, port) == 0 and lifts_from(proposed, count, port) == 0

  if count > 0 {
    absent_port_adds_nothing(drafted, proposed, count - 1, port)
    (first, second) = (drafted[count - 1], proposed[count - 1])
    prove every at in 0..second.draft.size { second.containers()[at].port != port } by {
      prove second.containers()[at]
        == first.containers()[new_tier(first.draft, first.order, second.order[at])]
    }
  }
}

// If `next` is the largest i32, that covers every later port.
proof fn ports_between_add_nothing(
  drafted: [Loaded],
  proposed: [Loaded],
  count: Int,
  last: Int,
  next: Int,
) {
  require are_orders(drafted), are_orders(proposed), 0 <= count <= lanes
  require every lane: Lane { proposed[lane].draft == drafted[lane].draft }
  require every lane: Lane {
    every container in drafted[lane].containers() { not (last < container.port < next) }
  }

  claim every port: Size {
    if last < port and (port < next or next == i32.max_value()) {
      unloaded_from(drafted, count, port) == 0
        and lifts_from(drafted, count, port) == 0
        and lifts_from(proposed, count, port) == 0
    }
  } by {
    absent_port_adds_nothing(drafted, proposed, count, port)
  }
}
