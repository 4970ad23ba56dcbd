// An order of each lane's stack, and how it turned out: its lifts, its overload and its inversion.
// The parts of this module score a trial, choose between two, and add up their lifts by port.
import ./network { Batch, Lane, Loaded, Row, Tier, holds, holds_all, lanes, weightless }
import ./ordering { Ordering }
import ./orders {
  cost_of, has_no_pair_over, inversion_bounds_pairs, inversion_of, is_lowest_overload, is_permitted,
  is_worst_pair, keeps_pins, lifts_of, new_tier, weight_from, weight_is_sum,
}
import ./stack {
  Container, MinSaving, Overload, PortTotals, lifts_accounted, lifts_at, load_on, max_kilograms,
  share_is_count, share_of_lifts, unloaded_at,
}

part choosing, scoring, totals
part proofs/inversions, proofs/scores, proofs/totals

// An order's inversion. Unless that's 0, the tiers say where its worst pair are in the draft.
pub data Inversion { kilograms: i32 = 0, heavy_tier: i32 = 0, light_tier: i32 = 0 }

pub spec fn Inversion.describes(self, draft: [Container], order: [Size]) -> Bool {
  keeps_pins(draft, order)
    and @kilograms == inversion_of(draft, order)
    and (@kilograms == 0 or is_worst_pair(draft, order, @heavy_tier, @light_tier))
}

// One for each lane.
data Inversions {
  kilograms: Row = [0; lanes],
  heavy_tier: Row = [0; lanes],
  light_tier: Row = [0; lanes],
}

inline fn Inversions.get(self, lane: Lane) -> Inversion {
  Inversion {
    kilograms: @kilograms[lane],
    heavy_tier: @heavy_tier[lane],
    light_tier: @light_tier[lane],
  }
}

// How one order of a stack turned out. The overload is the lowest one, and its `tier` says where
// that container is in the draft.
pub data Score { lifts: Int = 0, overloaded_tier: i32 = 0, load: i32 = 0 }

// Whether this is the true score of an order of the draft.
pub spec fn Score.describes(self, draft: [Container], order: [Size]) -> Bool {
  keeps_pins(draft, order)
    and @lifts == lifts_of(draft, order)
    and (@load == 0) == is_permitted(draft, order)
    and (@load == 0 or is_lowest_overload(draft, order, @overloaded_tier, @load))
}

pub inline fn Score.overload(self) -> Overload? {
  claim (result is none) == (@load == 0)
  claim if result is some(found) { found.tier == @overloaded_tier and found.load == @load }

  if @load == 0 { none } else { Overload { tier: @overloaded_tier, load: @load } }
}

// One tier of a trial: its container's tier in the draft and its port, and the lifts that dig it
// out. Only the lowest container for each port takes any, since the others come off on the way.
data Place { draft_tier: Row = [0; lanes], port: Row = [0; lanes], lifts: Row = [0; lanes] }

// An order of each lane's stack, and how it turned out.
pub type Trial {
  places: List<Place>,
  lifts: [Int; lanes] = [0; lanes],
  overloaded_tier: Row = [0; lanes],
  overload: Row = [0; lanes],  // The load on that container, or 0 if none is overloaded.
  inversions: Inversions = Inversions {},
  pub readonly stacks: ProofOnly<List<Loaded>>,
}
  claim @stacks.size == lanes
  claim every lane: Lane { has_places(@places, lane, @stacks[lane]) }
  claim every lane: Lane {
    is_scored(@lifts, @overloaded_tier, @overload, lane, @stacks[lane])
  }
  claim every lane: Lane {
    @inversions.get(lane).describes(@stacks[lane].draft, @stacks[lane].order)
  }

pub fn Trial.new(height: Size) -> Trial {
  require height < 1 << 31

  places = List.filled_by(height, at => Place { draft_tier: [i32(at); lanes] })
  proof weightless_scores_nothing(height)
  Trial { places, stacks: proof_only(range_list(0, lanes).map(_ => weightless(height))) }
}

// Unlike an assignment, this reuses the trial's memory.
pub fn Trial.copy_from(edit self, other: Trial) {
  claim @stacks == other.stacks

  @stacks = other.stacks
  @places.copy_from(other.places)
  (@lifts, @overloaded_tier, @overload) = (other.lifts, other.overloaded_tier, other.overload)
  @inversions = other.inversions
}

pub inline fn Trial.total_lifts(self, lane: Lane) -> Int {
  claim result == lifts_of(@stacks[lane].draft, @stacks[lane].order)

  @lifts[lane]
}

pub inline fn Trial.score(self, lane: Lane) -> Score {
  claim result.describes(@stacks[lane].draft, @stacks[lane].order)

  Score { lifts: @lifts[lane], overloaded_tier: @overloaded_tier[lane], load: @overload[lane] }
}

pub inline fn Trial.inversion(self, lane: Lane) -> Inversion {
  claim result.describes(@stacks[lane].draft, @stacks[lane].order)

  @inversions.get(lane)
}

// Returns where the container at this tier is in the draft.
pub inline fn Trial.draft_tier(self, lane: Lane, tier: Size) -> Size {
  claim result == @stacks[lane].order[tier]

  @places[tier].draft_tier[lane]
}
