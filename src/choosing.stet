// Chooses between two orders of each lane's stack.
part of trial

// Which ordering gave each lane's order is kept as that ordering's number, or this for the draft.
pub const no_ordering = -1

// Whether the first order is permitted, and the second is overloaded or costs more.
spec fn beats(first: Loaded, second: Loaded, allowance: Int) -> Bool {
  is_permitted(first.draft, first.order)
    and (not is_permitted(second.draft, second.order)
      or cost_of(first.draft, first.order, allowance)
        < cost_of(second.draft, second.order, allowance))
}

// Takes the other's order in each lane where that's valid, and this one is overloaded, is further
// over the allowance, or ties on that and takes more lifts. It notes in those lanes of
// `ordering_numbers` that `ordering` gave the order.
pub simd fn Trial.keep_better(
  edit self,
  other: Trial,
  allowances: Row,
  ordering: Ordering,
  edit ordering_numbers: Row,
) {
  require other.places.size == @places.size
  claim every lane: Lane {
    if beats(other.stacks[lane], old @stacks[lane], allowances[lane]) {
      @stacks[lane] == other.stacks[lane] and ordering_numbers[lane] == Int(ordering)
    } else {
      @stacks[lane] == old @stacks[lane] and ordering_numbers[lane] == old ordering_numbers[lane]
    }
  }

  var is_better: Row = [0; lanes]
  for lane in 0..lanes {
    // All the inversions that are within the allowance count as equal.
    ours = max(@inversions.kilograms[lane], allowances[lane])
    theirs = max(other.inversions.kilograms[lane], allowances[lane])
    costs_less = (theirs < ours) | ((theirs == ours) & (other.lifts[lane] < @lifts[lane]))
    wins = (@overload[lane] != 0) | costs_less
    is_better[lane] = if wins & (other.overload[lane] == 0) { 1 } else { 0 }
  }

  @take_lanes(other, is_better, i32(Int(ordering)), edit ordering_numbers)
}

// Whether the second order is permitted, and the first saves fewer lifts on it than `min_saving`.
spec fn gives_way_to(first: Loaded, second: Loaded, min_saving: Int) -> Bool {
  require keeps_pins(first.draft, first.order)

  is_permitted(second.draft, second.order)
    and lifts_of(second.draft, second.order) - lifts_of(first.draft, first.order) < min_saving
}

// Goes back to the draft in each lane where that's valid, and this order saves fewer lifts than
// `min_saving`. It sets those lanes of `ordering_numbers` to `no_ordering`.
pub simd fn Trial.undo_small_savings(
  edit self,
  draft: Trial,
  min_saving: MinSaving,
  edit ordering_numbers: Row,
) {
  require draft.places.size == @places.size
  claim every lane: Lane {
    if gives_way_to(old @stacks[lane], draft.stacks[lane], min_saving) {
      @stacks[lane] == draft.stacks[lane] and ordering_numbers[lane] == no_ordering
    } else {
      @stacks[lane] == old @stacks[lane] and ordering_numbers[lane] == old ordering_numbers[lane]
    }
  }

  var is_small: Row = [0; lanes]
  for lane in 0..lanes {
    saving = draft.lifts[lane] - @lifts[lane]
    is_small[lane] = if (draft.overload[lane] == 0) & (saving < min_saving) { 1 } else { 0 }
  }

  @take_lanes(draft, is_small, no_ordering, edit ordering_numbers)
}

// Takes the other's order in the chosen lanes, where it has to be valid, and sets those lanes of
// `ordering_numbers` to `ordering_number`.
inline fn Trial.take_lanes(
  edit self,
  other: Trial,
  is_chosen: Row,
  ordering_number: i32,
  edit ordering_numbers: Row,
) {
  proved require other.places.size == @places.size
  proved require every lane: Lane { is_chosen[lane] == 0 or other.overload[lane] == 0 }
  claim every lane: Lane {
    if is_chosen[lane] != 0 {
      @stacks[lane] == other.stacks[lane] and ordering_numbers[lane] == ordering_number
    } else {
      @stacks[lane] == old @stacks[lane] and ordering_numbers[lane] == old ordering_numbers[lane]
    }
  }

  spec before = self
  for lane in 0..lanes {
    @lifts[lane] = if is_chosen[lane] != 0 { other.lifts[lane] } else { @lifts[lane] }
    @overload[lane] = if is_chosen[lane] != 0 { 0 } else { @overload[lane] }
    ordering_numbers[lane] = if is_chosen[lane] != 0 {
      ordering_number
    } else {
      ordering_numbers[lane]
    }
  }

  @inversions = Inversions {
    kilograms: blend(is_chosen, other.inversions.kilograms, @inversions.kilograms),
    heavy_tier: blend(is_chosen, other.inversions.heavy_tier, @inversions.heavy_tier),
    light_tier: blend(is_chosen, other.inversions.light_tier, @inversions.light_tier),
  }

  for at, edit place in @places {
    theirs = other.places[at]
    place.draft_tier = blend(is_chosen, theirs.draft_tier, place.draft_tier)
    place.port = blend(is_chosen, theirs.port, place.port)
    place.lifts = blend(is_chosen, theirs.lifts, place.lifts)
  }

  @stacks = proof_only(blended_stacks(is_chosen, other.stacks, @stacks))
  proof blend_has_places(
    @places, is_chosen, other.places, other.stacks, before.places, before.stacks,
  )
  prove every lane: Lane {
    is_scored(@lifts, @overloaded_tier, @overload, lane, @stacks[lane])
  }
}

inline fn blend(takes_first: Row, first: Row, second: Row) -> Row {
  claim every lane: Lane {
    result[lane] == if takes_first[lane] != 0 { first[lane] } else { second[lane] }
  }

  var blended = second
  for lane in 0..lanes {
    blended[lane] = if takes_first[lane] != 0 { first[lane] } else { second[lane] }
  }

  blended
}
