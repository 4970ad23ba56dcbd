// Writes the report for the planner.
import unicode { format_table }
import ./decision { Verdict }
import ./plan { Plan }
import ./route { Route }
import ./stack { Container, Overload, count_lifts, find_overload }
import ./stowage { Outcome }

type Table = List<List<Text>>

// The totals come last, so that they're what's left on the screen after a long report.
pub fn full(route: Route, plan: Plan, outcomes: [Outcome]) -> Text {
  join([changed_stacks(plan, outcomes), conflicts(plan, outcomes), summary(route, plan, outcomes)])
}

// Even a summary names the flagged stacks, since they aren't safe to load.
pub fn summary(route: Route, plan: Plan, outcomes: [Outcome]) -> Text {
  join([flagged_stacks(plan, outcomes), verdicts(outcomes), ports(route, plan, outcomes)])
}

fn join(sections: [Text]) -> Text { sections.filter(text => not text.is_empty()).join("\n") }

// A section that has only its header row is left out.
fn section(title: Str, rows: Table, alignments: [unicode.Align]) -> Text {
  if rows.size == 1 { "" } else { "{title}\n{format_table(rows, alignments)}" }
}

fn changed_stacks(plan: Plan, outcomes: [Outcome]) -> Text {
  var rows: Table = [["Stack", "Result", "Draft", "Proposed", "Ordering", "From the bottom up"]]
  for index, outcome in outcomes {
    decision = outcome.decision
    if not decision.verdict.is_changed { continue }
    best = outcome.finding.best else panic("a changed stack had a proposal")
    rows.push([
      plan.stack_names[index],
      decision.verdict.name,
      count_lifts(plan.drafts[index]).with_commas(),
      count_lifts(decision.containers).with_commas(),
      best.ordering.title,
      decision.containers.map(container => plan.id(container)).join(" "),
    ])
  }

  section("Changed stacks, and their extra lifts", rows, [:left, :left, :right, :right])
}

fn conflicts(plan: Plan, outcomes: [Outcome]) -> Text {
  var rows: Table = [["Stack", "Unloading", "Proposed", "Heavy low", "Unloading order would put"]]
  for index, outcome in outcomes {
    overload = outcome.conflict() else continue
    heavy_low = outcome.finding.score(:heavy_low)
    rows.push([
      plan.stack_names[index],
      outcome.finding.score(:unloading).lifts.with_commas(),
      count_lifts(outcome.decision.containers).with_commas(),
      if heavy_low.overload is none { heavy_low.lifts.with_commas() } else { "overloads" },
      describe(overload, plan.drafts[index], plan),
    ])
  }

  title = "Conflicts: unloading order would take fewer extra lifts, but breaks a load limit"
  section(title, rows, [:left, :right, :right, :right])
}

fn flagged_stacks(plan: Plan, outcomes: [Outcome]) -> Text {
  var rows: Table = [["Stack", "As drafted"]]
  for index, outcome in outcomes {
    if outcome.decision.verdict is not :flagged { continue }
    draft = plan.drafts[index]
    overload = find_overload(draft) else panic("a flagged stack is overloaded")
    rows.push([plan.stack_names[index], describe(overload, draft, plan)])
  }

  section("FLAGGED: no valid order was found, so these are still overloaded", rows, [])
}

fn describe(overload: Overload, draft: [Container], plan: Plan) -> Text {
  container = draft[overload.tier]
  id = plan.id(container)
  name = if container.is_pinned { "{id} (pinned)" } else { "{id}" }
  "{overload.load.with_commas()} kg on {name}, limit {container.limit.with_commas()} kg"
}

fn verdicts(outcomes: [Outcome]) -> Text {
  var rows: Table = []
  for verdict in Verdict.all {
    rows.push([verdict.name, stowage.count(outcomes, verdict).with_commas(), verdict.meaning])
  }

  section("Stacks", rows, [:left, :right])
}

fn ports(route: Route, plan: Plan, outcomes: [Outcome]) -> Text {
  before = stowage.draft_lifts(plan.drafts, route.names.size)
  after = stowage.proposed_lifts(outcomes, route.names.size)
  var unloaded = List.filled(route.names.size, 0)
  for draft in plan.drafts {
    for container in draft { unloaded[container.port] += 1 }
  }

  var rows: Table = [["Port", "Unloaded", "Draft", "Proposed", "Saved"]]
  for port, name in route.names {
    rows.push(port_row(name, unloaded[port], before[port], after[port]))
  }

  rows.push(port_row("Total", unloaded.sum(), before.sum(), after.sum()))
  section("Extra lifts at each port", rows, [:left, :right, :right, :right, :right])
}

fn port_row(name: Str, unloaded: Int, before: Int, after: Int) -> List<Text> {
  var row: List<Text> = [name]
  for number in [unloaded, before, after, before - after] { row.push(number.with_commas()) }
  row
}
