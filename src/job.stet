// What a run has been asked to do, and how that's done for a plan or for one piece of it.
import ./listing { Listing }
import ./plan { Plan }
import ./proposed
import ./report { Excerpt }
import ./route { Route }
import ./stack { Kilograms, MinSaving, any_saving }
import ./stowage

pub data Job {
  route: Route,
  max_inversion: Kilograms,
  min_saving: MinSaving?,  // The report names it if it was given, even if it's only 1.
  is_summary: Bool,
  is_saved: Bool,
  piece_size: Size,
}

// The parts of the report, and those of the proposed plan that are still to be saved.
pub data Results { excerpts: List<Excerpt> = [], proposed: List<List<u8>> = [] }

// Reorders the plan's stacks. Returns what the report says about them, and their proposed rows if
// those are to be saved. `scratch` and `spare_rows` have memory that can be reused.
pub fn Job.solve(
  self,
  plan: Plan,
  edit scratch: Listing,
  take spare_rows: List<u8> = [],
) -> (Excerpt, List<u8>) {
  stowed = stowage.stow(plan.drafts, @route.names.size, @min_saving else any_saving)
  excerpt = Excerpt.of(plan, stowed, @is_summary, edit scratch)
  (excerpt, if @is_saved { proposed.rows(plan, stowed, spare_rows) } else { [] })
}

// Solves a plan that was read all at once.
pub fn Job.solve_whole(self, take plan: Plan) -> Results {
  var scratch = Listing.new()
  (excerpt, rows) = @solve(plan, edit scratch)
  Results {
    excerpts: [excerpt],
    proposed: if @is_saved { [plan.header.proposed().into_bytes(), rows] } else { [] },
  }
}
