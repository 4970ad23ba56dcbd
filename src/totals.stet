// Adds up the containers that are unloaded at each port, and the extra lifts there.
part of trial

// The containers that the first `count` of these stacks have for a port, and their lifts there.
pub spec fn unloaded_from(stacks: [Loaded], count: Int, port: Int) -> Int {
  require 0 <= count <= stacks.size, every stack in stacks { keeps_pins(stack.draft, stack.order) }
  decreases count

  if count == 0 { return 0 }
  unloaded_from(stacks, count - 1, port) + unloaded_at(stacks[count - 1].containers(), port)
}

pub spec fn lifts_from(stacks: [Loaded], count: Int, port: Int) -> Int {
  require 0 <= count <= stacks.size, every stack in stacks { keeps_pins(stack.draft, stack.order) }
  decreases count

  if count == 0 { return 0 }
  lifts_from(stacks, count - 1, port) + lifts_at(stacks[count - 1].containers(), port)
}

// Whether a port's totals have grown by those of the first `count` stacks.
pub spec fn has_added(
  totals: PortTotals,
  earlier: PortTotals,
  drafted: [Loaded],
  proposed: [Loaded],
  count: Int,
  port: Int,
) -> Bool {
  require 0 <= count <= drafted.size,
    every stack in drafted { keeps_pins(stack.draft, stack.order) }
  require count <= proposed.size, every stack in proposed { keeps_pins(stack.draft, stack.order) }

  totals.unloaded == earlier.unloaded + unloaded_from(drafted, count, port)
    and totals.draft_lifts == earlier.draft_lifts + lifts_from(drafted, count, port)
    and totals.proposed_lifts == earlier.proposed_lifts + lifts_from(proposed, count, port)
}

// Adds the first `lane_count` lanes to each port's totals. `proposed` has the same containers.
pub simd fn Trial.add_totals(self, proposed: Trial, lane_count: Size, edit by_port: [PortTotals]) {
  require proposed.places.size == @places.size
  proved require lane_count <= lanes
  proved require every lane: Lane { proposed.stacks[lane].draft == @stacks[lane].draft }
  claim every port in 0..by_port.size {
    has_added(by_port[port], old by_port[port], @stacks, proposed.stacks, lane_count, port)
  }

  // It goes through just the ports that these stacks have, in order. It starts from one before the
  // first, which adds nothing.
  var port: i32 = -1
  loop {
    invariant -1 <= port < i32.max_value()
    invariant has_added_below(by_port, old by_port, @stacks, proposed.stacks, lane_count, port)

    var unloaded: Row = [0; lanes], before: Row = [0; lanes], after: Row = [0; lanes]
    var next: Row = [i32.max_value(); lanes]
    for at, place in @places {
      // Each lane has counted this port's containers so far, and passed over no later port.
      invariant every lane: Lane {
        has_tallied(@stacks[lane], at, port, unloaded[lane], next[lane])
      }

      other = proposed.places[at]
      proof lifts_follow(@places, @stacks, at, port, before)
      proof lifts_follow(proposed.places, proposed.stacks, at, port, after)

      // These can't wrap, since none is more than the stack's height.
      for lane in 0..lanes {
        unloaded[lane] = unloaded[lane] +% if place.port[lane] == port { 1 } else { 0 }
        before[lane] |= if place.port[lane] == port { place.lifts[lane] } else { 0 }
        after[lane] |= if other.port[lane] == port { other.lifts[lane] } else { 0 }
        next[lane] = if place.port[lane] > port {
          min(next[lane], place.port[lane])
        } else {
          next[lane]
        }
      }
    }

    proof rows_add_up(
      @stacks, proposed.stacks, @places.size, port, unloaded, next, before, after, lane_count,
    )
    if port >= 0 {
      by_port[port].add(PortTotals {
        unloaded: sum_of(unloaded, lane_count),
        draft_lifts: sum_of(before, lane_count),
        proposed_lifts: sum_of(after, lane_count),
      })
    }

    var least = i32.max_value()
    for lane in 0..lanes { least = min(least, next[lane]) }
    proof ports_between_add_nothing(@stacks, proposed.stacks, lane_count, port, least)
    if least == i32.max_value() { return }
    port = least
  }
}

inline fn sum_of(row: Row, lane_count: Size) -> Int {
  claim result == lane_sum(row, min(lane_count, lanes))

  var sum = 0
  for lane in 0..lanes {
    invariant sum == lane_sum(row, min(lane_count, lane))

    sum += if lane < lane_count { Int(row[lane]) } else { 0 }
  }

  sum
}
