// Writes the report for the planner.
import unicode { format_table }
import ./decision { Verdict }
import ./plan { Plan }
import ./route { Route }
import ./stack { Container, Overload }
import ./stowage { Stowage }

type Table = List<List<Text>>

// The totals come last, so that they're what's left on the screen after a long report.
pub fn full(route: Route, plan: Plan, stowage: Stowage) -> Text {
  join([changed_stacks(plan, stowage), conflicts(plan, stowage), summary(route, plan, stowage)])
}

// Even a summary names the flagged stacks, since they aren't safe to load.
pub fn summary(route: Route, plan: Plan, stowage: Stowage) -> Text {
  join([flagged_stacks(plan, stowage), verdicts(stowage), ports(route, stowage)])
}

fn join(sections: [Text]) -> Text { sections.filter(text => not text.is_empty()).join("\n") }

// A section that has only its header row is left out.
fn section(title: Str, rows: Table, alignments: [unicode.Align]) -> Text {
  if rows.size == 1 { "" } else { "{title}\n{format_table(rows, alignments)}" }
}

fn changed_stacks(plan: Plan, stowage: Stowage) -> Text {
  var rows: Table = [["Stack", "Result", "Draft", "Proposed", "Ordering", "From the bottom up"]]
  for index, outcome in stowage.outcomes {
    if not outcome.verdict.is_changed { continue }
    draft = plan.drafts.get(index)
    rows.push([
      plan.grid.text(plan.stack_name(index)),
      outcome.verdict.name,
      outcome.draft.lifts.with_commas(),
      outcome.lifts.with_commas(),
      outcome.ordering.title,
      stowage.order(plan.drafts, index).map(tier => plan.grid.text(plan.id(draft[tier]))).join(" "),
    ])
  }

  section("Changed stacks, and their extra lifts", rows, [:left, :left, :right, :right])
}

fn conflicts(plan: Plan, stowage: Stowage) -> Text {
  var rows: Table = [["Stack", "Unloading", "Proposed", "Heavy low", "Unloading order would put"]]
  for index, outcome in stowage.outcomes {
    overload = outcome.conflict() else continue
    heavy_low = outcome.heavy_low
    rows.push([
      plan.grid.text(plan.stack_name(index)),
      outcome.unloading.lifts.with_commas(),
      outcome.lifts.with_commas(),
      if heavy_low.overload is none { heavy_low.lifts.with_commas() } else { "overloads" },
      describe(overload, plan.drafts.get(index), plan),
    ])
  }

  title = "Conflicts: unloading order would take fewer extra lifts, but breaks a load limit"
  section(title, rows, [:left, :right, :right, :right])
}

fn flagged_stacks(plan: Plan, stowage: Stowage) -> Text {
  var rows: Table = [["Stack", "As drafted"]]
  for index, outcome in stowage.outcomes {
    if outcome.verdict is not :flagged { continue }
    draft = plan.drafts.get(index)
    overload = outcome.draft.overload else panic("a flagged stack is overloaded")
    rows.push([plan.grid.text(plan.stack_name(index)), describe(overload, draft, plan)])
  }

  section("FLAGGED: no valid order was found, so these are still overloaded", rows, [])
}

fn describe(overload: Overload, draft: [Container], plan: Plan) -> Text {
  container = draft[overload.tier]
  id = plan.grid.text(plan.id(container))
  name = if container.is_pinned { "{id} (pinned)" } else { "{id}" }
  "{overload.load.with_commas()} kg on {name}, limit {container.limit.with_commas()} kg"
}

fn verdicts(stowage: Stowage) -> Text {
  var rows: Table = []
  for verdict in Verdict.all {
    rows.push([verdict.name, stowage.count(verdict).with_commas(), verdict.meaning])
  }

  section("Stacks", rows, [:left, :right])
}

fn ports(route: Route, stowage: Stowage) -> Text {
  before = stowage.by_port.map(totals => totals.draft_lifts)
  after = stowage.by_port.map(totals => totals.proposed_lifts)
  unloaded = stowage.by_port.map(totals => totals.unloaded)

  var rows: Table = [["Port", "Unloaded", "Draft", "Proposed", "Saved"]]
  for port, name in route.names {
    rows.push(port_row(name, unloaded[port], before[port], after[port]))
  }

  rows.push(port_row("Total", unloaded.sum(), before.sum(), after.sum()))
  section("Extra lifts at each port", rows, [:left, :right, :right, :right, :right])
}

fn port_row(name: Str, unloaded: Int, before: Int, after: Int) -> List<Text> {
  var row: List<Text> = [name]
  for number in [unloaded, before, after, before - after] { row.push(number.with_commas()) }
  row
}
