// The orderings that the sorting network is run under. Where two find equally good orders, the
// earlier one is used.
//
// A "bearing" ordering first prefers the containers that can bear all that's still to be stacked.
//
// heavy_low_bearing is valid whenever any order is, even with pins. Take a valid order, and swap
// its lowest free container with the heaviest one that could stand there. The one that moves up
// bore more before, and those in between get no more load. The same then goes for the next free
// tier. `sorting.heavy_low_bearing_is_safest` proves this.
pub table Ordering  | is_by_port: Bool | is_bearing: Bool | title: Str {
  unloading         | true             | false            | "unloading"
  unloading_bearing | true             | true             | "unloading, bearing"
  heavy_low         | false            | false            | "heavy low"
  heavy_low_bearing | false            | true             | "heavy low, bearing"
}

// A container, as one vector lane holds it.
pub data Cargo {
  port: i32,
  weight: i32,
  strength: i32,  // Its weight plus its limit: the most that it and all above it may weigh.
  draft_tier: i32,
}

// Says whether `a` belongs beneath `b`, where `unstacked` is the weight of everything from the tier
// that's being filled to the top. It uses & and | so that it has no branches to vectorize.
pub inline fn Ordering.goes_below(self, a: Cargo, b: Cargo, unstacked: i32) -> Bool {
  (a_first, a_second) = @keys(a)
  (b_first, b_second) = @keys(b)
  wins_tie = (a_second > b_second) | ((a_second == b_second) & (a.draft_tier < b.draft_tier))
  wins = (a_first > b_first) | ((a_first == b_first) & wins_tie)
  if not @is_bearing { return wins }

  a_bears = a.strength >= unstacked
  b_bears = b.strength >= unstacked
  (a_bears & (not b_bears)) | ((a_bears == b_bears) & wins)
}

// Larger keys go lower.
inline fn Ordering.keys(self, cargo: Cargo) -> (i32, i32) {
  if not @is_by_port { return (cargo.weight, cargo.port) }

  // Strongest first is the safest way to stack one port's containers. Among those that are known to
  // bear the load, heaviest first leaves the least for the rest to carry.
  (cargo.port, if @is_bearing { cargo.weight } else { cargo.strength })
}
