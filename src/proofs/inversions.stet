part of trial

// Whether this is the lightest weight below `end`, and `tier` is where the draft has the lowest
// container with it. Nothing outweighs `max_kilograms`, so that needs no container.
spec fn is_lightest(stack: Loaded, end: Int, weight: Int, tier: Int) -> Bool {
  require keeps_pins(stack.draft, stack.order), 0 <= end <= stack.draft.size

  Loaded { draft, order } = stack
  if not (every at in 0..end { weight <= draft[order[at]].weight }) { return false }
  if weight == max_kilograms { return true }
  if not (0 <= tier < draft.size) { return false }
  lowest = new_tier(draft, order, tier)
  lowest < end
    and draft[tier].weight == weight
    and every at in 0..lowest { weight < draft[order[at]].weight }
}

// What `find_inversions` knows of a lane, once it has looked at the tiers below `end`. The lowest
// heavy container of any worst pair goes with the lowest light one of any.
spec fn has_compared(stack: Loaded, end: Int, worst: Inversion) -> Bool {
  require keeps_pins(stack.draft, stack.order), 0 <= end <= stack.draft.size

  Loaded { draft, order } = stack
  Inversion { kilograms, heavy_tier, light_tier } = worst
  if kilograms < 0 or not has_no_pair_over(draft, order, end, kilograms) { return false }
  if kilograms == 0 { return true }
  if not (0 <= heavy_tier < draft.size and 0 <= light_tier < draft.size) { return false }
  heavy_at = new_tier(draft, order, heavy_tier)
  heavy_at < end
    and draft[heavy_tier].weight - draft[light_tier].weight == kilograms
    and is_lightest(stack, heavy_at, draft[light_tier].weight, light_tier)
    and has_no_pair_over(draft, order, heavy_at, kilograms - 1)
}
