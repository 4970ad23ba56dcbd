part of trial

// Whether a lane of this place describes the container at tier `at` of the stack.
spec fn has_place(place: Place, lane: Lane, stack: Loaded, at: Int) -> Bool {
  keeps_pins(stack.draft, stack.order)
    and 0 <= at < stack.draft.size
    and place.draft_tier[lane] == stack.order[at]
    and place.port[lane] == stack.containers()[at].port
    and place.lifts[lane] == share_of_lifts(stack.containers(), at)
}

spec fn has_places(places: [Place], lane: Lane, stack: Loaded) -> Bool {
  keeps_pins(stack.draft, stack.order)
    and places.size == stack.draft.size
    and places.size < 1 << 31
    and every at in 0..places.size { has_place(places[at], lane, stack, at) }
}

spec fn is_overload_of(stack: Loaded, tier: Int, load: Int) -> Bool {
  Loaded { draft, order } = stack
  keeps_pins(draft, order)
    and (load == 0) == is_permitted(draft, order)
    and (load == 0 or is_lowest_overload(draft, order, tier, load))
}

spec fn is_scored(lifts: [Int; lanes], tiers: Row, loads: Row, lane: Lane, stack: Loaded) -> Bool {
  is_overload_of(stack, tiers[lane], loads[lane])
    and lifts[lane] == lifts_of(stack.draft, stack.order)
}

proof fn weightless_scores_nothing(height: Size) {
  require height <= Size.max_items()

  spec stack = weightless(height)
  claim every at in 0..height { share_of_lifts(stack.containers(), at) == 0 }
  claim lifts_of(stack.draft, stack.order) == 0
  claim is_permitted(stack.draft, stack.order)

  if height > 0 { share_is_count(stack.containers(), 0) }
  sum_bounds(range_list(0, height), at => share_of_lifts(stack.containers(), at), 0, 0)
}

spec fn is_blend(place: Place, takes_first: Row, first: Place, second: Place) -> Bool {
  every lane: Lane {
    taken = if takes_first[lane] != 0 { first } else { second }
    place.draft_tier[lane] == taken.draft_tier[lane]
      and place.port[lane] == taken.port[lane]
      and place.lifts[lane] == taken.lifts[lane]
  }
}

spec fn blended_stacks(takes_first: Row, first: [Loaded], second: [Loaded]) -> [Loaded] {
  require first.size == lanes, second.size == lanes
  claim result.size == lanes
  claim every lane: Lane {
    result[lane] == if takes_first[lane] != 0 { first[lane] } else { second[lane] }
  }

  range_list(0, lanes).map(lane => if takes_first[lane] != 0 { first[lane] } else { second[lane] })
}

proof fn blend_has_places(
  places: [Place],
  takes_first: Row,
  first: [Place],
  first_stacks: [Loaded],
  second: [Place],
  second_stacks: [Loaded],
) {
  require first_stacks.size == lanes, second_stacks.size == lanes
  require first.size == places.size, second.size == places.size
  require every lane: Lane { has_places(first, lane, first_stacks[lane]) }
  require every lane: Lane { has_places(second, lane, second_stacks[lane]) }
  require every at in 0..places.size { is_blend(places[at], takes_first, first[at], second[at]) }
  claim every lane: Lane {
    has_places(places, lane, blended_stacks(takes_first, first_stacks, second_stacks)[lane])
  }
}

// How many containers above `at` and below `end` go further than the one at `at`.
spec fn going_further(tiers: [Tier], lane: Lane, at: Int, end: Int) -> Int {
  require 0 <= at < end <= tiers.size
  decreases end
  claim 0 <= result < end

  if end == at + 1 { return 0 }
  going_further(tiers, lane, at, end - 1)
    + if tiers[end - 1].port[lane] > tiers[at].port[lane] { 1 } else { 0 }
}

spec fn has_port_below(tiers: [Tier], lane: Lane, at: Int, end: Int) -> Bool {
  require 0 <= end <= at < tiers.size

  any below in 0..end { tiers[below].port[lane] == tiers[at].port[lane] }
}

spec fn lifts_to_reach(tiers: [Tier], lane: Lane, at: Int) -> Int {
  require 0 <= at < tiers.size

  if has_port_below(tiers, lane, at, at) { 0 } else { going_further(tiers, lane, at, tiers.size) }
}

spec fn shares_below(stack: Loaded, end: Int) -> Int {
  require keeps_pins(stack.draft, stack.order)

  range_list(0, end).sum(tier => share_of_lifts(stack.containers(), tier))
}

proof fn count_is_share(tiers: [Tier], lane: Lane, stack: Loaded, at: Int) {
  require holds(tiers, lane, stack.draft, stack.order), 0 <= at < tiers.size
  claim lifts_to_reach(tiers, lane, at) == share_of_lifts(stack.containers(), at)
}

// The bound shows that adding up the shares doesn't wrap.
proof fn shares_are_bounded(tiers: [Tier], lane: Lane, stack: Loaded, end: Int) {
  require holds(tiers, lane, stack.draft, stack.order), 0 <= end <= tiers.size < 1 << 31
  decreases end
  claim 0 <= shares_below(stack, end) <= end * (1 << 31)

  if end > 0 {
    shares_are_bounded(tiers, lane, stack, end - 1)
    count_is_share(tiers, lane, stack, end - 1)
  }
}

proof fn counts_are_shares(
  tiers: [Tier],
  total_weight: Row,
  stacks: [Loaded],
  at: Int,
  counts: Row,
) {
  require holds_all(tiers, total_weight, stacks), 0 <= at < tiers.size
  require every lane: Lane { counts[lane] == lifts_to_reach(tiers, lane, at) }
  claim every lane: Lane {
    counts[lane] == share_of_lifts(stacks[lane].containers(), at)
  }

  claim every lane: Lane {
    shares_below(stacks[lane], at + 1) == shares_below(stacks[lane], at) + counts[lane]
      and 0 <= shares_below(stacks[lane], at + 1) <= 1 << 62
  } by {
    shares_are_bounded(tiers, lane, stacks[lane], at + 1)
  }
}

spec fn bears_load(stack: Loaded, at: Int) -> Bool {
  require keeps_pins(stack.draft, stack.order), 0 <= at < stack.draft.size

  weight_from(stack.draft, stack.order, at + 1) <= stack.draft[stack.order[at]].limit
}

// What `find_overloads` knows of a lane, once it has looked at the tiers from `start` to the top.
spec fn has_searched(stack: Loaded, start: Int, tier: Int, load: Int, above: Int) -> Bool {
  Loaded { draft, order } = stack
  if not (keeps_pins(draft, order) and 0 <= start <= draft.size) { return false }
  if above != weight_from(draft, order, start) { return false }
  if load == 0 {
    return every at in start..draft.size { bears_load(stack, at) }
  }

  if not (0 <= tier < draft.size) { return false }
  lowest = new_tier(draft, order, tier)
  start <= lowest
    and load == weight_from(draft, order, lowest + 1)
    and not bears_load(stack, lowest)
    and every at in start..lowest { bears_load(stack, at) }
}

proof fn search_ends(stack: Loaded, tier: Int, load: Int, above: Int) {
  require has_searched(stack, 0, tier, load, above)
  claim is_overload_of(stack, tier, load)

  prove every at in 0..stack.draft.size {
    load_on(stack.containers(), at) == weight_from(stack.draft, stack.order, at + 1)
  } by {
    weight_is_sum(stack.draft, stack.order, at + 1)
  }
}
