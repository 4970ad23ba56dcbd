// Sorts several stacks of one height at once, with one stack in each vector lane.
//
// The network compares every pair of tiers: the bottom one with each above it, then the next, and
// so on. A network such as Batcher's has fewer steps, but doesn't sort once some of its wires are
// pinned. Any two tiers might be the only free ones, so every pair needs a step of its own. Filling
// the tiers from the bottom also tells an ordering how much weight is still to be stacked.
import ./ordering { Cargo, Ordering }
import ./orders { arranged, as_drafted, heaviest_from, keeps_pins, same_weight_left, weight_from }
import ./sorting {
  after_passes, after_steps, only_one_is_sorted, passes_sort, sorted, steps_keep_weight,
}
import ./stack { Container, max_kilograms }

part proofs/network

pub const lanes = 16

pub type Lane = Int where 0 <= it < lanes
pub type Row = [i32; lanes]

// One tier of all the stacks.
pub data Tier {
  port: Row = [0; lanes],
  weight: Row = [0; lanes],
  strength: Row = [0; lanes],
  draft_tier: Row = [0; lanes],
  pinned: Row = [0; lanes],  // 1 or 0.
}

inline fn Tier.get(self, lane: Lane) -> Cargo {
  Cargo {
    port: @port[lane],
    weight: @weight[lane],
    strength: @strength[lane],
    draft_tier: @draft_tier[lane],
  }
}

inline fn Tier.set(edit self, lane: Lane, cargo: Cargo) {
  @port[lane] = cargo.port
  @weight[lane] = cargo.weight
  @strength[lane] = cargo.strength
  @draft_tier[lane] = cargo.draft_tier
}

// For claims: the draft that's in a lane, and the order that its containers are in.
pub spec data Loaded { draft: List<Container>, order: List<Size> }

pub spec fn Loaded.is_as_drafted(self) -> Bool {
  @draft.size <= Size.max_items() and @order == as_drafted(@draft)
}

pub spec fn Loaded.containers(self) -> [Container] {
  require keeps_pins(@draft, @order)

  arranged(@draft, @order)
}

// A lane that's given no stack holds weightless containers.
pub type Batch {
  pub readonly tiers: List<Tier>,
  pub readonly total_weight: Row = [0; lanes],
  pub readonly stacks: ProofOnly<List<Loaded>>,
}
  claim holds_all(@tiers, @total_weight, @stacks)

pub fn Batch.new(height: Size) -> Batch {
  require height < 1 << 31

  tiers = List.filled_by(height, at => Tier { draft_tier: [i32(at); lanes] })
  Batch { tiers, stacks: proof_only(range_list(0, lanes).map(_ => weightless(height))) }
}

// Puts a stack in a lane, in place of the one that was there.
pub inline fn Batch.load(edit self, lane: Lane, stack: [Container]) {
  require stack.size == @tiers.size
  claim @stacks
    == (old @stacks).with_item_at(lane, Loaded { draft: stack, order: as_drafted(stack) })

  var weight = 0
  for at, container in stack {
    invariant weight + weight_from(stack, as_drafted(stack), at)
      == weight_from(stack, as_drafted(stack), 0)

    weight += container.weight
    edit tier = @tiers[at]
    tier.pinned[lane] = if container.is_pinned { 1 } else { 0 }
    tier.set(lane, Cargo {
      port: i32(container.port),
      weight: i32(container.weight),
      strength: i32(container.weight + container.limit),
      draft_tier: i32(at),
    })
  }

  if weight > max_kilograms { panic("a heavier stack is refused when the plan is read") }
  @total_weight[lane] = i32(weight)
  @stacks =
    proof_only(@stacks.with_item_at(lane, Loaded { draft: stack, order: as_drafted(stack) }))
}

// Sorts every lane. No ordering has ties, so the result doesn't depend on an earlier sort.
pub simd fn Batch.sort(edit self, ordering: Ordering, allowances: Row) {
  proved require every lane: Lane { allowances[lane] >= 0 }
  claim every lane: Lane {
    @stacks[lane].draft == old @stacks[lane].draft
      and @stacks[lane].order == sorted(@stacks[lane].draft, ordering, allowances[lane])
  }

  // Each literal gets a copy of the network with its own comparison compiled in.
  match ordering {
    :unloading => run_network(edit @tiers, @total_weight, :unloading, allowances, @stacks)
    :unloading_bearing =>
      run_network(edit @tiers, @total_weight, :unloading_bearing, allowances, @stacks)
    :heavy_low => run_network(edit @tiers, @total_weight, :heavy_low, allowances, @stacks)
    :heavy_low_bearing =>
      run_network(edit @tiers, @total_weight, :heavy_low_bearing, allowances, @stacks)
    :unloading_steady =>
      run_network(edit @tiers, @total_weight, :unloading_steady, allowances, @stacks)
  }

  @stacks = proof_only(all_sorted(@stacks, ordering, allowances))
}

inline fn run_network(
  edit tiers: [Tier],
  total_weight: Row,
  ordering: Ordering,
  allowances: Row,
  stacks: ProofOnly<List<Loaded>>,
) {
  proved require every lane: Lane { allowances[lane] >= 0 }
  proved require holds_all(tiers, total_weight, stacks)
  claim holds_all(tiers, total_weight, all_sorted(stacks, ordering, allowances))

  var unstacked = total_weight
  for low in 0..tiers.size {
    // Each lane has its tiers below `low` filled, as the network for one stack would.
    invariant are_at_pass(tiers, unstacked, stacks, ordering, allowances, low)

    // Only the steady ordering reads these, so the others' copies of the network leave them out.
    steady_weights = find_steady_weights(tiers, low, allowances)
    proof pass_starts(tiers, unstacked, stacks, ordering, allowances, low)

    var lower = tiers[low]
    for high in low + 1..tiers.size {
      // Each lane is where the network for one stack would be, with `lower` standing for its tier.
      invariant are_at_step(
        tiers.with_item_at(low, lower),
        unstacked,
        stacks,
        ordering,
        allowances,
        low,
        high,
      )

      spec before = tiers.with_item_at(low, lower)
      compare_and_swap(edit lower, edit tiers[high], unstacked, steady_weights, ordering)
      spec after = tiers.with_item_at(low, lower)
      proof step_follows(
        before, after, unstacked, steady_weights, stacks, ordering, allowances, low, high,
      )
    }

    tiers[low] = lower

    // This can't wrap, since it only counts down from the stack's weight to 0.
    spec with_lower = unstacked
    for lane in 0..lanes { unstacked[lane] = unstacked[lane] -% lower.weight[lane] }
    proof pass_follows(tiers, with_lower, unstacked, stacks, ordering, allowances, low)
  }

  proof passes_end(tiers, total_weight, unstacked, stacks, ordering, allowances)
}

// Returns the least weight that nothing from `low` to the top exceeds by more than the allowance.
inline fn find_steady_weights(tiers: [Tier], low: Size, allowances: Row) -> Row {
  proved require low <= tiers.size, every lane: Lane { allowances[lane] >= 0 }
  claim every lane: Lane {
    result[lane] == heaviest_in(tiers, lane, low) - allowances[lane]
  }

  var weights: Row = [0; lanes]
  for at in reverse low..tiers.size {
    invariant every lane: Lane { weights[lane] == heaviest_in(tiers, lane, at) }

    for lane in 0..lanes { weights[lane] = max(weights[lane], tiers[at].weight[lane]) }
  }

  // Neither is negative, so this can't wrap.
  for lane in 0..lanes { weights[lane] = weights[lane] -% allowances[lane] }
  weights
}

inline fn compare_and_swap(
  edit lower: Tier,
  edit upper: Tier,
  unstacked: Row,
  steady_weights: Row,
  ordering: Ordering,
) {
  claim every lane: Lane {
    is_step(
      old lower,
      old upper,
      lower,
      upper,
      lane,
      unstacked[lane],
      steady_weights[lane],
      ordering,
    )
  }

  for lane in 0..lanes {
    invariant every done in 0..lane {
      is_step(
        old lower,
        old upper,
        lower,
        upper,
        done,
        unstacked[done],
        steady_weights[done],
        ordering,
      )
    }

    below = lower.get(lane)
    above = upper.get(lane)
    are_free = (lower.pinned[lane] | upper.pinned[lane]) == 0
    swaps = are_free & ordering.goes_below(above, below, unstacked[lane], steady_weights[lane])
    lower.set(lane, if swaps { above } else { below })
    upper.set(lane, if swaps { below } else { above })
  }
}
