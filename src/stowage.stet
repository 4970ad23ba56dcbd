// Searches and decides for every stack of a plan, and adds up the extra lifts at each port.
import ./decision { Proposal, Verdict, decide }
import ./network { Lane, Score }
import ./ordering { Ordering }
import ./orders { arranged, is_permitted, is_rearrangement }
import ./search { Findings, search }
import ./stack { Container, Overload, PortTotals, Stacks, is_valid, lifts_at, total_lifts }

// What became of one stack.
pub data Outcome {
  verdict: Verdict = :kept,
  ordering: Ordering = :unloading,  // The one that was used, if the stack is changed.
  draft: Score = Score {},
  lifts: Int = 0,
  unloading: Score = Score {},
  heavy_low: Score = Score {},
}

// Unloading order conflicts with the weights if it would save lifts, but overloads a container.
// This returns that overload.
pub inline fn Outcome.conflict(self) -> Overload? {
  if (@verdict is not :flagged) & (@unloading.lifts < @lifts) {
    @unloading.overload()
  } else {
    none
  }
}

// `orders` lines up with the drafts' containers. For each place, it has the draft tier of the
// container that ends up there.
pub data Stowage { outcomes: List<Outcome>, orders: List<Size>, by_port: List<PortTotals> }

pub fn Stowage.order(self, drafts: Stacks, index: Size) -> [Size] {
  from self

  @orders[drafts.bounds[index]..drafts.bounds[index + 1]]
}

pub fn stow(drafts: Stacks, port_count: Size) -> Stowage {
  claim result.outcomes.size == drafts.count()
  tested claim every index, outcome in result.outcomes {
    follows_rules(drafts.get(index), result.order(drafts, index), outcome.verdict)
  }

  claim result.by_port.size == port_count
  tested claim every port, totals in result.by_port {
    (totals.draft_lifts, totals.proposed_lifts)
      == lifts_before(drafts, result, port, drafts.count())
  }

  var outcomes = List.filled(drafts.count(), Outcome {})
  var orders = List<Size>.filled(drafts.containers.size, 0)
  var is_placed = List.filled(drafts.containers.size, false)
  var by_port = List.filled(port_count, PortTotals {})
  search(drafts, (indexes, findings) => {
    findings.draft.add_totals(findings.best, indexes.size, edit by_port)
    for lane, index in indexes {
      (start, end) = (drafts.bounds[index], drafts.bounds[index + 1])
      draft = drafts.containers[start..end]
      outcomes[index] =
        settle(draft, findings, lane, edit orders[start..end], edit is_placed[start..end])
    }
  })

  Stowage { outcomes, orders, by_port }
}

// The lifts at this port for the stacks before `end`, as drafted and as proposed.
spec fn lifts_before(drafts: Stacks, stowage: Stowage, port: Int, end: Int) -> (Int, Int) {
  decreases end

  if end <= 0 { return (0, 0) }
  (draft, order) = (drafts.get(end - 1), stowage.order(drafts, end - 1))
  (drafted, proposed) = lifts_before(drafts, stowage, port, end - 1)
  (drafted + lifts_at(draft, port), proposed + lifts_at(arranged(draft, order), port))
}

// What a planner relies on, whatever the search does.
spec fn follows_rules(draft: [Container], order: [Size], verdict: Verdict) -> Bool {
  is_unchanged = every at, tier in order { tier == at }
  is_rearrangement(draft, order)
    and verdict.is_changed == not is_unchanged
    and (if verdict is :flagged { not is_valid(draft) } else { is_permitted(draft, order) })
    and (is_unchanged
      or not is_valid(draft)
      or total_lifts(arranged(draft, order)) < total_lifts(draft))
}

// Takes one stack's best order out of its lane, and has it checked.
inline fn settle(
  draft: [Container],
  findings: Findings,
  lane: Lane,
  edit order: [Size],
  edit is_placed: [Bool],
) -> Outcome {
  for at, edit tier in order { tier = findings.best.draft_tier(lane, at) }

  ordering = findings.best_ordering(lane)
  saves_lifts = findings.best.total_lifts(lane) < findings.draft.total_lifts(lane)
  proposal = ordering.map(_ => Proposal { tiers: order, saves_lifts })
  verdict = decide(draft, proposal, edit is_placed)
  if verdict.is_changed != (ordering is not none) {
    panic("the search changed a stack for no gain")
  }

  Outcome {
    verdict,
    ordering: ordering else :unloading,
    draft: findings.draft.score(lane),
    lifts: findings.best.total_lifts(lane),
    unloading: findings.under(:unloading).score(lane),
    heavy_low: findings.under(:heavy_low).score(lane),
  }
}
