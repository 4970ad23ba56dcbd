// What claims say about an order of a draft's containers. An order lists the tier that each
// container has in the draft, from the bottom up. Nothing here is built.
import ./stack { Container, inversion, is_valid, load_on, max_kilograms, total_lifts }

// The order that changes nothing.
pub spec fn as_drafted(draft: [Container]) -> [Size] {
  require draft.size <= Size.max_items()
  claim result.size == draft.size and every at in 0..result.size { result[at] == at }

  range_list(0, draft.size).map(tier => Size(tier))
}

// Whether `tiers` has each of the draft's tiers once.
pub spec fn is_rearrangement(draft: [Container], tiers: [Size]) -> Bool {
  tiers.size == draft.size
    and (every at in 0..tiers.size { tiers[at] < draft.size })
    and every high in 0..tiers.size {
      every low in 0..high { tiers[low] != tiers[high] }
    }
}

pub spec fn arranged(draft: [Container], tiers: [Size]) -> [Container] {
  require is_rearrangement(draft, tiers)

  tiers.map(tier => draft[tier])
}

// Whether the order has every container once, with the pinned ones where they were.
pub spec fn keeps_pins(draft: [Container], tiers: [Size]) -> Bool {
  is_rearrangement(draft, tiers) and every at in 0..tiers.size {
    if draft[tiers[at]].is_pinned { tiers[at] == at }
  }
}

pub spec fn is_permitted(draft: [Container], tiers: [Size]) -> Bool {
  keeps_pins(draft, tiers) and is_valid(arranged(draft, tiers))
}

pub spec fn lifts_of(draft: [Container], tiers: [Size]) -> Int {
  require is_rearrangement(draft, tiers)

  total_lifts(arranged(draft, tiers))
}

pub spec fn inversion_of(draft: [Container], tiers: [Size]) -> Int {
  require is_rearrangement(draft, tiers)
  claim 0 <= result <= max_kilograms

  inversion(arranged(draft, tiers))
}

// Whether no container below `end` outweighs a lower one by more than `most`.
pub spec fn has_no_pair_over(draft: [Container], tiers: [Size], end: Int, most: Int) -> Bool {
  require is_rearrangement(draft, tiers), end <= tiers.size

  every high in 0..end {
    every low in 0..high { draft[tiers[high]].weight - draft[tiers[low]].weight <= most }
  }
}

pub proof fn inversion_bounds_pairs(draft: [Container], tiers: [Size], most: Int) {
  require is_rearrangement(draft, tiers), most >= 0
  claim has_no_pair_over(draft, tiers, tiers.size, most) == (inversion_of(draft, tiers) <= most)
}

// Permitted orders are compared by how far they're over the allowance, and then by their lifts.
pub spec fn cost_of(draft: [Container], tiers: [Size], allowance: Int) -> (Int, Int) {
  require is_rearrangement(draft, tiers)

  (max(inversion_of(draft, tiers) - allowance, 0), lifts_of(draft, tiers))
}

// Whether the containers at these two tiers of the draft give the order's inversion. Of the pairs
// that do, they have the lowest light container, and then the lowest heavy one.
pub spec fn is_worst_pair(draft: [Container], tiers: [Size], heavy: Int, light: Int) -> Bool {
  require is_rearrangement(draft, tiers)

  if not (0 <= heavy < draft.size and 0 <= light < draft.size) { return false }
  (light_at, heavy_at) = (new_tier(draft, tiers, light), new_tier(draft, tiers, heavy))
  worst = inversion_of(draft, tiers)
  light_at < heavy_at
    and draft[heavy].weight - draft[light].weight == worst
    and every high in 0..tiers.size {
      every low in 0..high {
        if draft[tiers[high]].weight - draft[tiers[low]].weight == worst {
          (light_at, heavy_at) <= (low, high)
        }
      }
    }
}

pub proof fn nothing_moves(draft: [Container]) {
  require draft.size <= Size.max_items()
  claim keeps_pins(draft, as_drafted(draft)) and arranged(draft, as_drafted(draft)) == draft
}

// Whether the order's lowest overloaded container is the one at `tier` in the draft, and has this
// load on it.
pub spec fn is_lowest_overload(draft: [Container], tiers: [Size], tier: Int, load: Int) -> Bool {
  require is_rearrangement(draft, tiers)

  if not (0 <= tier < draft.size) { return false }
  (stack, at) = (arranged(draft, tiers), new_tier(draft, tiers, tier))
  load == load_on(stack, at)
    and load > draft[tier].limit
    and every below in 0..at { load_on(stack, below) <= stack[below].limit }
}

// The weight of the order's containers from this tier to the top.
pub spec fn weight_from(draft: [Container], tiers: [Size], at: Int) -> Int {
  decreases tiers.size - at
  claim result >= 0

  if not (0 <= at < tiers.size and tiers[at] < draft.size) { return 0 }
  draft[tiers[at]].weight + weight_from(draft, tiers, at + 1)
}

// The weight of the heaviest of those.
pub spec fn heaviest_from(draft: [Container], tiers: [Size], at: Int) -> Int {
  decreases tiers.size - at
  claim 0 <= result <= max_kilograms

  if not (0 <= at < tiers.size and tiers[at] < draft.size) { return 0 }
  max(draft[tiers[at]].weight, heaviest_from(draft, tiers, at + 1))
}

proof fn heaviest_is_most(draft: [Container], tiers: [Size], at: Int) {
  require is_rearrangement(draft, tiers), 0 <= at <= tiers.size
  decreases tiers.size - at

  spec heaviest = heaviest_from(draft, tiers, at)
  claim every above in at..tiers.size { draft[tiers[above]].weight <= heaviest }
  claim heaviest == 0 or any above in at..tiers.size { draft[tiers[above]].weight == heaviest }

  if at < tiers.size { heaviest_is_most(draft, tiers, at + 1) }
}

pub proof fn weight_is_sum(draft: [Container], tiers: [Size], at: Int) {
  require is_rearrangement(draft, tiers), 0 <= at <= tiers.size
  decreases tiers.size - at
  claim weight_from(draft, tiers, at) == arranged(draft, tiers)[at..].sum(above => above.weight)

  if at < tiers.size { weight_is_sum(draft, tiers, at + 1) }
}

pub proof fn weight_falls(draft: [Container], tiers: [Size], low: Int, high: Int) {
  require is_rearrangement(draft, tiers), 0 <= low <= high <= tiers.size
  decreases high - low
  claim weight_from(draft, tiers, high) <= weight_from(draft, tiers, low)

  if low < high { weight_falls(draft, tiers, low + 1, high) }
}

// Where a container of the draft ends up. No container is lost, so there always is such a tier.
pub spec fn new_tier(draft: [Container], tiers: [Size], tier: Int) -> Int {
  require is_rearrangement(draft, tiers), 0 <= tier < draft.size
  claim 0 <= result < tiers.size and tiers[result] == tier

  proof pigeonhole_in_range(tiers, each => each, 0, draft.size)

  tiers.find_where(each => each == tier) else 0
}

pub proof fn pins_stay(draft: [Container], tiers: [Size]) {
  require keeps_pins(draft, tiers)
  claim every at in 0..draft.size { draft[tiers[at]].is_pinned == draft[at].is_pinned } by {
    prove tiers[new_tier(draft, tiers, at)] == at
  }

  claim every at in 0..draft.size {
    if draft[at].is_pinned { tiers[at] == at }
  }
}

pub proof fn swap_keeps_pins(draft: [Container], tiers: [Size], low: Int, high: Int) {
  require keeps_pins(draft, tiers), 0 <= low <= high < tiers.size
  require low == high or not (draft[low].is_pinned or draft[high].is_pinned)
  claim keeps_pins(draft, tiers.swapped(low, high))
}

// A swap only changes the weight from the tiers between the two.
pub proof fn swap_moves_weight(draft: [Container], tiers: [Size], low: Int, high: Int, at: Int) {
  require is_rearrangement(draft, tiers), 0 <= low <= high < tiers.size, 0 <= at <= tiers.size
  decreases tiers.size - at
  claim weight_from(draft, tiers.swapped(low, high), at)
    == weight_from(draft, tiers, at)
      + if low < at <= high { draft[tiers[low]].weight - draft[tiers[high]].weight } else { 0 }

  if at < tiers.size { swap_moves_weight(draft, tiers, low, high, at + 1) }
}

pub proof fn swap_keeps_heaviest(draft: [Container], tiers: [Size], low: Int, high: Int, at: Int) {
  require is_rearrangement(draft, tiers), 0 <= at <= low <= high < tiers.size
  claim heaviest_from(draft, tiers.swapped(low, high), at) == heaviest_from(draft, tiers, at)

  heaviest_is_most(draft, tiers, at)
  heaviest_is_most(draft, tiers.swapped(low, high), at)
}

// Two orders that agree below a tier have the same weight from there up, and the same heaviest.
pub proof fn same_weight_left(draft: [Container], first: [Size], second: [Size], at: Int) {
  require is_rearrangement(draft, first), is_rearrangement(draft, second), 0 <= at <= draft.size
  require every below in 0..at { first[below] == second[below] }
  decreases draft.size - at
  claim weight_from(draft, first, at) == weight_from(draft, second, at)
  claim heaviest_from(draft, first, at) == heaviest_from(draft, second, at)

  if at < draft.size {
    high = new_tier(draft, second, first[at])
    swap_moves_weight(draft, second, at, high, at)
    swap_keeps_heaviest(draft, second, at, high, at)
    same_weight_left(draft, first, second.swapped(at, high), at + 1)
  }
}
