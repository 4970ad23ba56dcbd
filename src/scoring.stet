// Scores the order that the network has left in each lane.
part of trial

// Records and scores the order that each of the batch's lanes is in.
pub simd fn Trial.record(edit self, batch: Batch) {
  require @places.size == batch.tiers.size
  claim @stacks == batch.stacks

  var lifts = [0; lanes]
  for at, tier in batch.tiers {
    invariant every lane: Lane {
      every done in 0..at { has_place(@places[done], lane, batch.stacks[lane], done) }
    }

    invariant every lane: Lane { lifts[lane] == shares_below(batch.stacks[lane], at) }

    in_the_way = count_in_the_way(batch.tiers, at)
    proof counts_are_shares(batch.tiers, batch.total_weight, batch.stacks, at, in_the_way)
    @places[at] = Place { draft_tier: tier.draft_tier, port: tier.port, lifts: in_the_way }
    for lane in 0..lanes { lifts[lane] = lifts[lane] +% Int(in_the_way[lane]) }
  }

  @lifts = lifts
  (@overloaded_tier, @overload) =
    find_overloads(batch.tiers, proof_only(batch.total_weight), batch.stacks)
  @inversions = find_inversions(batch.tiers, proof_only(batch.total_weight), batch.stacks)
  @stacks = batch.stacks
}

// The lowest container for each port costs a lift for each one above it that goes further.
inline fn count_in_the_way(tiers: [Tier], at: Size) -> Row {
  proved require tiers.size < 1 << 31
  claim every lane: Lane { result[lane] == lifts_to_reach(tiers, lane, at) }

  port = tiers[at].port
  var in_the_way: Row = [0; lanes]
  for above in tiers[at + 1..] {
    // This can't wrap, since a tier's number fits in a lane.
    for lane in 0..lanes {
      in_the_way[lane] = in_the_way[lane] +% if above.port[lane] > port[lane] { 1 } else { 0 }
    }
  }

  for passed, below in tiers[..at] {
    invariant every lane: Lane {
      in_the_way[lane]
        == if has_port_below(tiers, lane, at, passed) {
          0
        } else {
          going_further(tiers, lane, at, tiers.size)
        }
    }

    for lane in 0..lanes {
      in_the_way[lane] = if below.port[lane] == port[lane] { 0 } else { in_the_way[lane] }
    }
  }

  in_the_way
}

// Returns the draft tier of each lane's lowest overloaded container, and the load on it. That load
// is 0 if there's no such container.
inline fn find_overloads(
  tiers: [Tier],
  total_weight: ProofOnly<Row>,
  stacks: ProofOnly<List<Loaded>>,
) -> (Row, Row) {
  proved require holds_all(tiers, total_weight, stacks)
  claim every lane: Lane { is_overload_of(stacks[lane], result.0[lane], result.1[lane]) }

  var draft_tiers: Row = [0; lanes], loads: Row = [0; lanes], above: Row = [0; lanes]
  for at, tier in reverse tiers {
    invariant every lane: Lane {
      has_searched(stacks[lane], at, draft_tiers[lane], loads[lane], above[lane])
    }

    for lane in 0..lanes {
      with_own = above[lane] +% tier.weight[lane]  // At most the stack's weight, so it can't wrap.
      is_overloaded = with_own > tier.strength[lane]
      draft_tiers[lane] = if is_overloaded { tier.draft_tier[lane] } else { draft_tiers[lane] }
      loads[lane] = if is_overloaded { above[lane] } else { loads[lane] }
      above[lane] = with_own
    }

    prove every lane: Lane {
      has_searched(stacks[lane], at, draft_tiers[lane], loads[lane], above[lane])
    }
  }

  prove every lane: Lane { is_overload_of(stacks[lane], draft_tiers[lane], loads[lane]) } by {
    search_ends(stacks[lane], draft_tiers[lane], loads[lane], above[lane])
  }

  (draft_tiers, loads)
}

// Compares each container with the lightest one below it. A tie never replaces what was found
// first, so the lowest pair is kept.
inline fn find_inversions(
  tiers: [Tier],
  total_weight: ProofOnly<Row>,
  stacks: ProofOnly<List<Loaded>>,
) -> Inversions {
  proved require holds_all(tiers, total_weight, stacks)
  claim every lane: Lane {
    result.get(lane).describes(stacks[lane].draft, stacks[lane].order)
  }

  var worst = Inversions {}, lightest: Row = [max_kilograms; lanes], lightest_tier: Row = [0; lanes]
  for at, tier in tiers {
    invariant every lane: Lane {
      is_lightest(stacks[lane], at, lightest[lane], lightest_tier[lane])
    }

    invariant every lane: Lane { has_compared(stacks[lane], at, worst.get(lane)) }

    for lane in 0..lanes {
      excess = tier.weight[lane] -% lightest[lane]  // Neither is negative, so it can't wrap.
      is_worse = excess > worst.kilograms[lane]
      worst.kilograms[lane] = max(worst.kilograms[lane], excess)
      worst.heavy_tier[lane] = if is_worse { tier.draft_tier[lane] } else { worst.heavy_tier[lane] }
      worst.light_tier[lane] = if is_worse { lightest_tier[lane] } else { worst.light_tier[lane] }
      lightest[lane] = min(lightest[lane], tier.weight[lane])
      lightest_tier[lane] = if excess < 0 { tier.draft_tier[lane] } else { lightest_tier[lane] }
    }
  }

  worst
}
