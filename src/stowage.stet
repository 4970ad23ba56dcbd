// Searches and decides for every stack of a plan, and adds up the extra lifts at each port.
import ./decision { Decision, Verdict, decide, keeps_pins }
import ./search { Finding }
import ./stack { Container, Overload, add_lifts, count_lifts, is_valid, lifts_at, total_lifts }

// What became of one stack.
pub data Outcome { finding: Finding, decision: Decision }

// Returns an outcome for each draft.
pub fn stow(drafts: [List<Container>]) -> List<Outcome> {
  claim result.size == drafts.size
  claim every index, draft in drafts { follows_rules(draft, result[index].decision) }

  findings = search.search(drafts)
  var outcomes = List<Outcome>()
  for index, draft in drafts {
    finding = findings[index]
    decision = decide(draft, finding.best.map(best => best.containers))
    outcomes.push(Outcome { finding, decision })
  }

  outcomes
}

// What a planner relies on, whatever the search does.
spec fn follows_rules(draft: [Container], decision: Decision) -> Bool {
  order = decision.containers
  is_permutation(order, draft)
    and keeps_pins(draft, order)
    and (if decision.verdict is :flagged { order == draft } else { is_valid(order) })
    and (order == draft or not is_valid(draft) or total_lifts(order) < total_lifts(draft))
}

// Unloading order conflicts with the weights if it would save lifts, but overloads a container.
// This returns that overload.
pub fn Outcome.conflict(self) -> Overload? {
  if @decision.verdict is :flagged { return none }
  unloading = @finding.score(:unloading)
  overload = try unloading.overload
  if unloading.lifts < count_lifts(@decision.containers) { overload } else { none }
}

pub fn count(outcomes: [Outcome], verdict: Verdict) -> Size {
  outcomes.count(outcome => outcome.decision.verdict == verdict)
}

pub fn draft_lifts(drafts: [List<Container>], port_count: Size) -> List<Int> {
  claim result.size == port_count
  claim every port, lifts in result { lifts == drafts.sum(draft => lifts_at(draft, port)) }

  var by_port = List.filled(port_count, 0)
  for draft in drafts { add_lifts(draft, edit by_port) }
  by_port
}

pub fn proposed_lifts(outcomes: [Outcome], port_count: Size) -> List<Int> {
  claim result.size == port_count
  claim every port, lifts in result {
    lifts == outcomes.sum(outcome => lifts_at(outcome.decision.containers, port))
  }

  var by_port = List.filled(port_count, 0)
  for outcome in outcomes { add_lifts(outcome.decision.containers, edit by_port) }
  by_port
}
