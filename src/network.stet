// Sorts several stacks of one height at once, with one stack in each vector lane.
//
// The network compares every pair of tiers: the bottom one with each above it, then the next, and
// so on. A network such as Batcher's has fewer steps, but doesn't sort once some of its wires are
// pinned. Any two tiers might be the only free ones, so every pair needs a step of its own. Filling
// the tiers from the bottom also tells an ordering how much weight is still to be stacked.
import ./ordering { Cargo, Ordering }
import ./stack { Container, max_kilograms }

pub const lanes = 8

pub type Lane = Int where 0 <= it < lanes
type Row = [i32; lanes]

// One tier of all the stacks.
data Tier {
  port: Row = [0; lanes],
  weight: Row = [0; lanes],
  strength: Row = [0; lanes],
  draft_tier: Row = [0; lanes],
  pinned: Row = [0; lanes],  // 1 or 0.
}

inline fn Tier.get(self, lane: Lane) -> Cargo {
  Cargo {
    port: @port[lane],
    weight: @weight[lane],
    strength: @strength[lane],
    draft_tier: @draft_tier[lane],
  }
}

inline fn Tier.set(edit self, lane: Lane, cargo: Cargo) {
  @port[lane] = cargo.port
  @weight[lane] = cargo.weight
  @strength[lane] = cargo.strength
  @draft_tier[lane] = cargo.draft_tier
}

// A lane that's given no stack holds weightless containers.
pub type Batch { tiers: List<Tier>, total_weight: Row = [0; lanes] }

pub fn Batch.new(height: Size) -> Batch { Batch { tiers: List.filled(height, Tier {}) } }

// Puts a stack in a lane, in place of the one that was there.
pub fn Batch.load(edit self, lane: Lane, stack: [Container]) {
  require stack.size == @tiers.size
  require stack.sum(container => container.weight) <= max_kilograms

  @total_weight[lane] = i32(stack.sum(container => container.weight))
  for at, container in stack {
    edit tier = @tiers[at]
    tier.pinned[lane] = if container.is_pinned { 1 } else { 0 }
    tier.set(lane, Cargo {
      port: i32(container.port),
      weight: i32(container.weight),
      strength: i32(container.weight + container.limit),
      draft_tier: i32(at),
    })
  }
}

// Returns the containers of `draft`, which was loaded into this lane, in their present order.
pub fn Batch.unload(self, lane: Lane, draft: [Container]) -> List<Container> {
  @tiers.map(tier => draft[tier.draft_tier[lane]])
}

// Sorts every lane. No ordering has ties, so the result doesn't depend on an earlier sort.
pub simd fn Batch.sort(edit self, ordering: Ordering) {
  // Each literal gets a copy of the network with its own comparison compiled in.
  match ordering {
    :unloading => run_network(edit @tiers, @total_weight, :unloading)
    :unloading_bearing => run_network(edit @tiers, @total_weight, :unloading_bearing)
    :heavy_low => run_network(edit @tiers, @total_weight, :heavy_low)
    :heavy_low_bearing => run_network(edit @tiers, @total_weight, :heavy_low_bearing)
  }
}

inline fn run_network(edit tiers: [Tier], total_weight: Row, ordering: Ordering) {
  var unstacked = total_weight
  for low in 0..tiers.size {
    var lower = tiers[low]
    for high in low + 1..tiers.size {
      compare_and_swap(edit lower, edit tiers[high], unstacked, ordering)
    }

    tiers[low] = lower

    // This can't wrap, since it only counts down from the stack's weight to 0.
    for lane in 0..lanes { unstacked[lane] = unstacked[lane] -% lower.weight[lane] }
  }
}

inline fn compare_and_swap(edit lower: Tier, edit upper: Tier, unstacked: Row, ordering: Ordering) {
  for lane in 0..lanes {
    below = lower.get(lane)
    above = upper.get(lane)
    are_free = (lower.pinned[lane] | upper.pinned[lane]) == 0
    swaps = are_free & ordering.goes_below(above, below, unstacked[lane])
    lower.set(lane, if swaps { above } else { below })
    upper.set(lane, if swaps { below } else { above })
  }
}
