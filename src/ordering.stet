// The orderings that the sorting network is run under. Where two find equally good orders, the
// earlier one is used.
//
// A "bearing" ordering first prefers the containers that can bear all that's still to be stacked.
// The steady one does too, and then prefers those that nothing still to be stacked outweighs by
// more than the stack's allowance.
//
// heavy_low_bearing is valid whenever any order is, even with pins. Take a valid order, and swap
// its lowest free container with the heaviest one that could stand there. The one that moves up
// bore more before, and those in between get no more load. The same then goes for the next free
// tier. Moving a heavier container down never adds to the inversion, so no valid order has a
// smaller one. `sorting.heavy_low_bearing_is_safest` proves both.
pub table Ordering  | is_by_port: Bool | is_bearing: Bool | title: Str {
  unloading         | true             | false            | "unloading"
  unloading_bearing | true             | true             | "unloading, bearing"
  heavy_low         | false            | false            | "heavy low"
  heavy_low_bearing | false            | true             | "heavy low, bearing"
  unloading_steady  | true             | true             | "unloading, steady"
}

// A container, as one vector lane holds it.
pub data Cargo {
  port: i32,
  weight: i32,
  strength: i32,  // Its weight plus its limit: the most that it and all above it may weigh.
  draft_tier: i32,
}

// Says whether `a` belongs beneath `b`, where `unstacked` is the weight of everything from the tier
// that's being filled to the top, and `steady_weight` is the heaviest of those less the allowance.
// It uses & and | so that it has no branches to vectorize.
pub inline fn Ordering.goes_below(
  self,
  a: Cargo,
  b: Cargo,
  unstacked: i32,
  steady_weight: i32,
) -> Bool {
  (a_first, a_second) = @keys(a)
  (b_first, b_second) = @keys(b)
  wins_tie = (a_second > b_second) | ((a_second == b_second) & (a.draft_tier < b.draft_tier))
  var wins = (a_first > b_first) | ((a_first == b_first) & wins_tie)
  if self is :unloading_steady {
    wins = prefers(a.weight >= steady_weight, b.weight >= steady_weight, wins)
  }

  if @is_bearing {
    prefers(a.strength >= unstacked, b.strength >= unstacked, wins)
  } else {
    wins
  }
}

// Whether only `a` passes a test, or the test doesn't part them and `a` wins the tie.
inline fn prefers(a_passes: Bool, b_passes: Bool, wins_tie: Bool) -> Bool {
  (a_passes & (not b_passes)) | ((a_passes == b_passes) & wins_tie)
}

// Larger keys go lower.
inline fn Ordering.keys(self, cargo: Cargo) -> (i32, i32) {
  if not @is_by_port { return (cargo.weight, cargo.port) }

  // Strongest first is the safest way to stack one port's containers. Among those that are known to
  // bear the load, heaviest first leaves the least for the rest to carry.
  (cargo.port, if @is_bearing { cargo.weight } else { cargo.strength })
}
