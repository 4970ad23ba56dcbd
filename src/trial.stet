// An order of each lane's stack, and how it turned out: its lifts, its overload and its inversion.
import ./network { Batch, Lane, Loaded, Row, Tier, holds, holds_all, lanes, weightless }
import ./ordering { Ordering }
import ./orders {
  cost_of, has_no_pair_over, inversion_bounds_pairs, inversion_of, is_lowest_overload, is_permitted,
  is_worst_pair, keeps_pins, lifts_of, new_tier, weight_from, weight_is_sum,
}
import ./stack {
  Container, MinSaving, Overload, PortTotals, lifts_accounted, lifts_at, load_on, max_kilograms,
  share_is_count, share_of_lifts, unloaded_at,
}

part proofs/inversions, proofs/scores, proofs/totals

// An order's inversion. Unless that's 0, the tiers say where its worst pair are in the draft.
pub data Inversion { kilograms: i32 = 0, heavy_tier: i32 = 0, light_tier: i32 = 0 }

pub spec fn Inversion.describes(self, draft: [Container], order: [Size]) -> Bool {
  keeps_pins(draft, order)
    and @kilograms == inversion_of(draft, order)
    and (@kilograms == 0 or is_worst_pair(draft, order, @heavy_tier, @light_tier))
}

// One for each lane.
data Inversions {
  kilograms: Row = [0; lanes],
  heavy_tier: Row = [0; lanes],
  light_tier: Row = [0; lanes],
}

inline fn Inversions.get(self, lane: Lane) -> Inversion {
  Inversion {
    kilograms: @kilograms[lane],
    heavy_tier: @heavy_tier[lane],
    light_tier: @light_tier[lane],
  }
}

// How one order of a stack turned out. The overload is the lowest one, and its `tier` says where
// that container is in the draft.
pub data Score { lifts: Int = 0, overloaded_tier: i32 = 0, load: i32 = 0 }

// Whether this is the true score of an order of the draft.
pub spec fn Score.describes(self, draft: [Container], order: [Size]) -> Bool {
  keeps_pins(draft, order)
    and @lifts == lifts_of(draft, order)
    and (@load == 0) == is_permitted(draft, order)
    and (@load == 0 or is_lowest_overload(draft, order, @overloaded_tier, @load))
}

pub inline fn Score.overload(self) -> Overload? {
  claim (result is none) == (@load == 0)
  claim if result is some(found) { found.tier == @overloaded_tier and found.load == @load }

  if @load == 0 { none } else { Overload { tier: @overloaded_tier, load: @load } }
}

// One tier of a trial: its container's tier in the draft and its port, and the lifts that dig it
// out. Only the lowest container for each port takes any, since the others come off on the way.
data Place { draft_tier: Row = [0; lanes], port: Row = [0; lanes], lifts: Row = [0; lanes] }

// An order of each lane's stack, and how it turned out.
pub type Trial {
  places: List<Place>,
  lifts: [Int; lanes] = [0; lanes],
  overloaded_tier: Row = [0; lanes],
  overload: Row = [0; lanes],  // The load on that container, or 0 if none is overloaded.
  inversions: Inversions = Inversions {},
  pub readonly stacks: ProofOnly<List<Loaded>>,
}
  claim @stacks.size == lanes
  claim every lane: Lane { has_places(@places, lane, @stacks[lane]) }
  claim every lane: Lane {
    is_scored(@lifts, @overloaded_tier, @overload, lane, @stacks[lane])
  }
  claim every lane: Lane {
    @inversions.get(lane).describes(@stacks[lane].draft, @stacks[lane].order)
  }

pub fn Trial.new(height: Size) -> Trial {
  require height < 1 << 31

  places = List.filled_by(height, at => Place { draft_tier: [i32(at); lanes] })
  proof weightless_scores_nothing(height)
  Trial { places, stacks: proof_only(range_list(0, lanes).map(_ => weightless(height))) }
}

// Unlike an assignment, this reuses the trial's memory.
pub fn Trial.copy_from(edit self, other: Trial) {
  claim @stacks == other.stacks

  @stacks = other.stacks
  @places.copy_from(other.places)
  (@lifts, @overloaded_tier, @overload) = (other.lifts, other.overloaded_tier, other.overload)
  @inversions = other.inversions
}

pub inline fn Trial.total_lifts(self, lane: Lane) -> Int {
  claim result == lifts_of(@stacks[lane].draft, @stacks[lane].order)

  @lifts[lane]
}

pub inline fn Trial.score(self, lane: Lane) -> Score {
  claim result.describes(@stacks[lane].draft, @stacks[lane].order)

  Score { lifts: @lifts[lane], overloaded_tier: @overloaded_tier[lane], load: @overload[lane] }
}

pub inline fn Trial.inversion(self, lane: Lane) -> Inversion {
  claim result.describes(@stacks[lane].draft, @stacks[lane].order)

  @inversions.get(lane)
}

// Returns where the container at this tier is in the draft.
pub inline fn Trial.draft_tier(self, lane: Lane, tier: Size) -> Size {
  claim result == @stacks[lane].order[tier]

  @places[tier].draft_tier[lane]
}

// Whether the first order is permitted, and the second is overloaded or costs more.
spec fn beats(first: Loaded, second: Loaded, allowance: Int) -> Bool {
  is_permitted(first.draft, first.order)
    and (not is_permitted(second.draft, second.order)
      or cost_of(first.draft, first.order, allowance)
        < cost_of(second.draft, second.order, allowance))
}

// Which ordering gave each lane's order is kept as that ordering's number, or this for the draft.
pub const no_ordering = -1

// Takes the other's order in each lane where that's valid, and this one is overloaded, is further
// over the allowance, or ties on that and takes more lifts. It notes in those lanes of
// `ordering_numbers` that `ordering` gave the order.
pub simd fn Trial.keep_better(
  edit self,
  other: Trial,
  allowances: Row,
  ordering: Ordering,
  edit ordering_numbers: Row,
) {
  require other.places.size == @places.size
  claim every lane: Lane {
    if beats(other.stacks[lane], old @stacks[lane], allowances[lane]) {
      @stacks[lane] == other.stacks[lane] and ordering_numbers[lane] == Int(ordering)
    } else {
      @stacks[lane] == old @stacks[lane] and ordering_numbers[lane] == old ordering_numbers[lane]
    }
  }

  var is_better: Row = [0; lanes]
  for lane in 0..lanes {
    // All the inversions that are within the allowance count as equal.
    ours = max(@inversions.kilograms[lane], allowances[lane])
    theirs = max(other.inversions.kilograms[lane], allowances[lane])
    costs_less = (theirs < ours) | ((theirs == ours) & (other.lifts[lane] < @lifts[lane]))
    wins = (@overload[lane] != 0) | costs_less
    is_better[lane] = if wins & (other.overload[lane] == 0) { 1 } else { 0 }
  }

  @take_lanes(other, is_better, i32(Int(ordering)), edit ordering_numbers)
}

// Whether the second order is permitted, and the first saves fewer lifts on it than `min_saving`.
spec fn gives_way_to(first: Loaded, second: Loaded, min_saving: Int) -> Bool {
  require keeps_pins(first.draft, first.order)

  is_permitted(second.draft, second.order)
    and lifts_of(second.draft, second.order) - lifts_of(first.draft, first.order) < min_saving
}

// Goes back to the draft in each lane where that's valid, and this order saves fewer lifts than
// `min_saving`. It sets those lanes of `ordering_numbers` to `no_ordering`.
pub simd fn Trial.undo_small_savings(
  edit self,
  draft: Trial,
  min_saving: MinSaving,
  edit ordering_numbers: Row,
) {
  require draft.places.size == @places.size
  claim every lane: Lane {
    if gives_way_to(old @stacks[lane], draft.stacks[lane], min_saving) {
      @stacks[lane] == draft.stacks[lane] and ordering_numbers[lane] == no_ordering
    } else {
      @stacks[lane] == old @stacks[lane] and ordering_numbers[lane] == old ordering_numbers[lane]
    }
  }

  var is_small: Row = [0; lanes]
  for lane in 0..lanes {
    saving = draft.lifts[lane] - @lifts[lane]
    is_small[lane] = if (draft.overload[lane] == 0) & (saving < min_saving) { 1 } else { 0 }
  }

  @take_lanes(draft, is_small, no_ordering, edit ordering_numbers)
}

// Takes the other's order in the chosen lanes, where it has to be valid, and sets those lanes of
// `ordering_numbers` to `ordering_number`.
inline fn Trial.take_lanes(
  edit self,
  other: Trial,
  is_chosen: Row,
  ordering_number: i32,
  edit ordering_numbers: Row,
) {
  proved require other.places.size == @places.size
  proved require every lane: Lane { is_chosen[lane] == 0 or other.overload[lane] == 0 }
  claim every lane: Lane {
    if is_chosen[lane] != 0 {
      @stacks[lane] == other.stacks[lane] and ordering_numbers[lane] == ordering_number
    } else {
      @stacks[lane] == old @stacks[lane] and ordering_numbers[lane] == old ordering_numbers[lane]
    }
  }

  spec before = self
  for lane in 0..lanes {
    @lifts[lane] = if is_chosen[lane] != 0 { other.lifts[lane] } else { @lifts[lane] }
    @overload[lane] = if is_chosen[lane] != 0 { 0 } else { @overload[lane] }
    ordering_numbers[lane] = if is_chosen[lane] != 0 {
      ordering_number
    } else {
      ordering_numbers[lane]
    }
  }

  @inversions = Inversions {
    kilograms: blend(is_chosen, other.inversions.kilograms, @inversions.kilograms),
    heavy_tier: blend(is_chosen, other.inversions.heavy_tier, @inversions.heavy_tier),
    light_tier: blend(is_chosen, other.inversions.light_tier, @inversions.light_tier),
  }

  for at, edit place in @places {
    theirs = other.places[at]
    place.draft_tier = blend(is_chosen, theirs.draft_tier, place.draft_tier)
    place.port = blend(is_chosen, theirs.port, place.port)
    place.lifts = blend(is_chosen, theirs.lifts, place.lifts)
  }

  @stacks = proof_only(blended_stacks(is_chosen, other.stacks, @stacks))
  proof blend_has_places(
    @places, is_chosen, other.places, other.stacks, before.places, before.stacks,
  )
  prove every lane: Lane {
    is_scored(@lifts, @overloaded_tier, @overload, lane, @stacks[lane])
  }
}

inline fn blend(takes_first: Row, first: Row, second: Row) -> Row {
  claim every lane: Lane {
    result[lane] == if takes_first[lane] != 0 { first[lane] } else { second[lane] }
  }

  var blended = second
  for lane in 0..lanes {
    blended[lane] = if takes_first[lane] != 0 { first[lane] } else { second[lane] }
  }

  blended
}

// The containers that the first `count` of these stacks have for a port, and their lifts there.
pub spec fn unloaded_from(stacks: [Loaded], count: Int, port: Int) -> Int {
  require 0 <= count <= stacks.size, every stack in stacks { keeps_pins(stack.draft, stack.order) }
  decreases count

  if count == 0 { return 0 }
  unloaded_from(stacks, count - 1, port) + unloaded_at(stacks[count - 1].containers(), port)
}

pub spec fn lifts_from(stacks: [Loaded], count: Int, port: Int) -> Int {
  require 0 <= count <= stacks.size, every stack in stacks { keeps_pins(stack.draft, stack.order) }
  decreases count

  if count == 0 { return 0 }
  lifts_from(stacks, count - 1, port) + lifts_at(stacks[count - 1].containers(), port)
}

// Whether a port's totals have grown by those of the first `count` stacks.
pub spec fn has_added(
  totals: PortTotals,
  earlier: PortTotals,
  drafted: [Loaded],
  proposed: [Loaded],
  count: Int,
  port: Int,
) -> Bool {
  require 0 <= count <= drafted.size,
    every stack in drafted { keeps_pins(stack.draft, stack.order) }
  require count <= proposed.size, every stack in proposed { keeps_pins(stack.draft, stack.order) }

  totals.unloaded == earlier.unloaded + unloaded_from(drafted, count, port)
    and totals.draft_lifts == earlier.draft_lifts + lifts_from(drafted, count, port)
    and totals.proposed_lifts == earlier.proposed_lifts + lifts_from(proposed, count, port)
}

// Adds the first `lane_count` lanes to each port's totals. `proposed` has the same containers.
pub simd fn Trial.add_totals(self, proposed: Trial, lane_count: Size, edit by_port: [PortTotals]) {
  require proposed.places.size == @places.size
  proved require lane_count <= lanes
  proved require every lane: Lane { proposed.stacks[lane].draft == @stacks[lane].draft }
  claim every port in 0..by_port.size {
    has_added(by_port[port], old by_port[port], @stacks, proposed.stacks, lane_count, port)
  }

  // It goes through just the ports that these stacks have, in order. It starts from one before the
  // first, which adds nothing.
  var port: i32 = -1
  loop {
    invariant -1 <= port < i32.max_value()
    invariant has_added_below(by_port, old by_port, @stacks, proposed.stacks, lane_count, port)

    var unloaded: Row = [0; lanes], before: Row = [0; lanes], after: Row = [0; lanes]
    var next: Row = [i32.max_value(); lanes]
    for at, place in @places {
      // Each lane has counted this port's containers so far, and passed over no later port.
      invariant every lane: Lane {
        has_tallied(@stacks[lane], at, port, unloaded[lane], next[lane])
      }

      other = proposed.places[at]
      proof lifts_follow(@places, @stacks, at, port, before)
      proof lifts_follow(proposed.places, proposed.stacks, at, port, after)

      // These can't wrap, since none is more than the stack's height.
      for lane in 0..lanes {
        unloaded[lane] = unloaded[lane] +% if place.port[lane] == port { 1 } else { 0 }
        before[lane] |= if place.port[lane] == port { place.lifts[lane] } else { 0 }
        after[lane] |= if other.port[lane] == port { other.lifts[lane] } else { 0 }
        next[lane] = if place.port[lane] > port {
          min(next[lane], place.port[lane])
        } else {
          next[lane]
        }
      }
    }

    proof rows_add_up(
      @stacks, proposed.stacks, @places.size, port, unloaded, next, before, after, lane_count,
    )
    if port >= 0 {
      by_port[port].add(PortTotals {
        unloaded: sum_of(unloaded, lane_count),
        draft_lifts: sum_of(before, lane_count),
        proposed_lifts: sum_of(after, lane_count),
      })
    }

    var least = i32.max_value()
    for lane in 0..lanes { least = min(least, next[lane]) }
    proof ports_between_add_nothing(@stacks, proposed.stacks, lane_count, port, least)
    if least == i32.max_value() { return }
    port = least
  }
}

inline fn sum_of(row: Row, lane_count: Size) -> Int {
  claim result == lane_sum(row, min(lane_count, lanes))

  var sum = 0
  for lane in 0..lanes {
    invariant sum == lane_sum(row, min(lane_count, lane))

    sum += if lane < lane_count { Int(row[lane]) } else { 0 }
  }

  sum
}

// Records and scores the order that each of the batch's lanes is in.
pub simd fn Trial.record(edit self, batch: Batch) {
  require @places.size == batch.tiers.size
  claim @stacks == batch.stacks

  var lifts = [0; lanes]
  for at, tier in batch.tiers {
    invariant every lane: Lane {
      every done in 0..at { has_place(@places[done], lane, batch.stacks[lane], done) }
    }

    invariant every lane: Lane { lifts[lane] == shares_below(batch.stacks[lane], at) }

    in_the_way = count_in_the_way(batch.tiers, at)
    proof counts_are_shares(batch.tiers, batch.total_weight, batch.stacks, at, in_the_way)
    @places[at] = Place { draft_tier: tier.draft_tier, port: tier.port, lifts: in_the_way }
    for lane in 0..lanes { lifts[lane] = lifts[lane] +% Int(in_the_way[lane]) }
  }

  @lifts = lifts
  (@overloaded_tier, @overload) =
    find_overloads(batch.tiers, proof_only(batch.total_weight), batch.stacks)
  @inversions = find_inversions(batch.tiers, proof_only(batch.total_weight), batch.stacks)
  @stacks = batch.stacks
}

// The lowest container for each port costs a lift for each one above it that goes further.
inline fn count_in_the_way(tiers: [Tier], at: Size) -> Row {
  proved require tiers.size < 1 << 31
  claim every lane: Lane { result[lane] == lifts_to_reach(tiers, lane, at) }

  port = tiers[at].port
  var in_the_way: Row = [0; lanes]
  for above in tiers[at + 1..] {
    // This can't wrap, since a tier's number fits in a lane.
    for lane in 0..lanes {
      in_the_way[lane] = in_the_way[lane] +% if above.port[lane] > port[lane] { 1 } else { 0 }
    }
  }

  for passed, below in tiers[..at] {
    invariant every lane: Lane {
      in_the_way[lane]
        == if has_port_below(tiers, lane, at, passed) {
          0
        } else {
          going_further(tiers, lane, at, tiers.size)
        }
    }

    for lane in 0..lanes {
      in_the_way[lane] = if below.port[lane] == port[lane] { 0 } else { in_the_way[lane] }
    }
  }

  in_the_way
}

// Returns the draft tier of each lane's lowest overloaded container, and the load on it. That load
// is 0 if there's no such container.
inline fn find_overloads(
  tiers: [Tier],
  total_weight: ProofOnly<Row>,
  stacks: ProofOnly<List<Loaded>>,
) -> (Row, Row) {
  proved require holds_all(tiers, total_weight, stacks)
  claim every lane: Lane { is_overload_of(stacks[lane], result.0[lane], result.1[lane]) }

  var draft_tiers: Row = [0; lanes], loads: Row = [0; lanes], above: Row = [0; lanes]
  for at, tier in reverse tiers {
    invariant every lane: Lane {
      has_searched(stacks[lane], at, draft_tiers[lane], loads[lane], above[lane])
    }

    for lane in 0..lanes {
      with_own = above[lane] +% tier.weight[lane]  // At most the stack's weight, so it can't wrap.
      is_overloaded = with_own > tier.strength[lane]
      draft_tiers[lane] = if is_overloaded { tier.draft_tier[lane] } else { draft_tiers[lane] }
      loads[lane] = if is_overloaded { above[lane] } else { loads[lane] }
      above[lane] = with_own
    }

    prove every lane: Lane {
      has_searched(stacks[lane], at, draft_tiers[lane], loads[lane], above[lane])
    }
  }

  prove every lane: Lane { is_overload_of(stacks[lane], draft_tiers[lane], loads[lane]) } by {
    search_ends(stacks[lane], draft_tiers[lane], loads[lane], above[lane])
  }

  (draft_tiers, loads)
}

// Compares each container with the lightest one below it. A tie never replaces what was found
// first, so the lowest pair is kept.
inline fn find_inversions(
  tiers: [Tier],
  total_weight: ProofOnly<Row>,
  stacks: ProofOnly<List<Loaded>>,
) -> Inversions {
  proved require holds_all(tiers, total_weight, stacks)
  claim every lane: Lane {
    result.get(lane).describes(stacks[lane].draft, stacks[lane].order)
  }

  var worst = Inversions {}, lightest: Row = [max_kilograms; lanes], lightest_tier: Row = [0; lanes]
  for at, tier in tiers {
    invariant every lane: Lane {
      is_lightest(stacks[lane], at, lightest[lane], lightest_tier[lane])
    }

    invariant every lane: Lane { has_compared(stacks[lane], at, worst.get(lane)) }

    for lane in 0..lanes {
      excess = tier.weight[lane] -% lightest[lane]  // Neither is negative, so it can't wrap.
      is_worse = excess > worst.kilograms[lane]
      worst.kilograms[lane] = max(worst.kilograms[lane], excess)
      worst.heavy_tier[lane] = if is_worse { tier.draft_tier[lane] } else { worst.heavy_tier[lane] }
      worst.light_tier[lane] = if is_worse { lightest_tier[lane] } else { worst.light_tier[lane] }
      lightest[lane] = min(lightest[lane], tier.weight[lane])
      lightest_tier[lane] = if excess < 0 { tier.draft_tier[lane] } else { lightest_tier[lane] }
    }
  }

  worst
}
