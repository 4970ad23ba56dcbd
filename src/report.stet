// Writes the report for the planner.
import cores
import io
import unicode { format_table }
import ./decision { Verdict }
import ./listing {
  Headings, Layout, Listing, count_mark, ordering_mark, overloads_mark, verdict_mark,
}
import ./plan { Plan }
import ./route { Route }
import ./stack { Container, MinSaving, Overload, PortTotals }
import ./stowage { Stowage }
import ./trial { Inversion }

// The tables that have a row for each stack of some kind, in the order that they're printed.
type Section = changed | conflicts | weight_conflicts | over_limit | flagged

fn Section.title(self) -> Str {
  match self {
    :changed => "Changed stacks, and their extra lifts"
    :conflicts => "Conflicts: unloading order would take fewer extra lifts, but breaks a load limit"
    :weight_conflicts =>
      "Weight conflicts: unloading order would take fewer extra lifts, but puts heavy over light"
    :over_limit => "Over the inversion limit, in kg"
    :flagged => "FLAGGED: no valid order was found, so these are still overloaded"
  }
}

fn Section.headings(self) -> Headings {
  match self {
    :changed => Headings {
      name: "Stack",
      marks: [("Result", :left), ("Draft", :right), ("Proposed", :right), ("Ordering", :left)],
      remark: "From the bottom up",
    }
    :conflicts => Headings {
      name: "Stack",
      marks: [("Unloading", :right), ("Proposed", :right), ("Heavy low", :right)],
      remark: "Unloading order would put",
    }
    :weight_conflicts => Headings {
      name: "Stack",
      marks: [("Unloading", :right), ("Proposed", :right), ("Allowance", :right)],
      remark: "Unloading order would put",
    }
    :over_limit => Headings {
      name: "Stack",
      marks: [("Limit", :right), ("Draft", :right), ("Proposed", :right)],
      remark: "Worst pair",
    }
    :flagged => Headings { name: "Stack", marks: [], remark: "As drafted" }
  }
}

// All that the report says about some of a plan's stacks.
pub type Excerpt {
  listings: List<Listing>,  // One for each section.
  counts: [Size; Verdict.all.size],
  by_port: List<PortTotals>,
}

// Even a summary names the flagged stacks, since they aren't safe to load. It also names those
// that a repair took over their allowance.
pub fn Excerpt.of(
  plan: Plan,
  stowage: Stowage,
  is_summary: Bool,
  edit scratch: Listing,
) -> Excerpt {
  claim result.by_port == stowage.by_port
  claim every verdict: Verdict {
    result.counts[Int(verdict)] == stowage.outcomes.count(outcome => outcome.verdict == verdict)
  }

  var counts: [Size; Verdict.all.size] = [0; Verdict.all.size]
  for outcome in stowage.outcomes { counts[Int(outcome.verdict)] += 1 }

  listings = Section.all.map(section => {
    match section {
      :changed | :conflicts | :weight_conflicts if is_summary => {}
      :changed => list_changed(plan, stowage, edit scratch)
      :conflicts => list_conflicts(plan, stowage, edit scratch)
      :weight_conflicts => list_weight_conflicts(plan, stowage, edit scratch)
      :over_limit => list_over_limit(plan, stowage, is_summary, edit scratch)
      :flagged => list_flagged(plan, stowage, edit scratch)
    }

    scratch.take_rows()
  })

  Excerpt { listings, counts, by_port: stowage.by_port }
}

pub fn count(excerpts: [Excerpt], verdict: Verdict) -> Size {
  excerpts.sum(excerpt => excerpt.counts[Int(verdict)])
}

simd fn list_changed(plan: Plan, stowage: Stowage, edit rows: Listing) {
  for index, outcome in stowage.outcomes {
    if not outcome.verdict.is_changed { continue }
    rows.start_row(plan.grid(), plan.stack_name(index), [
      verdict_mark(outcome.verdict),
      count_mark(outcome.draft.lifts),
      count_mark(outcome.lifts),
      ordering_mark(outcome.ordering),
    ])

    draft = plan.drafts.get(index)
    order = stowage.order(plan.drafts, index)
    rows.add_cells(plan.grid(), plan.header.position(:container), order, tier => draft[tier].row)
    rows.end_row()
  }
}

fn list_conflicts(plan: Plan, stowage: Stowage, edit rows: Listing) {
  for index, outcome in stowage.outcomes {
    overload = outcome.conflict() else continue
    heavy_low = outcome.heavy_low
    rows.start_row(plan.grid(), plan.stack_name(index), [
      count_mark(outcome.unloading.lifts),
      count_mark(outcome.lifts),
      if heavy_low.overload() is none { count_mark(heavy_low.lifts) } else { overloads_mark() },
    ])

    describe(overload, plan, index, edit rows)
    rows.end_row()
  }
}

fn list_weight_conflicts(plan: Plan, stowage: Stowage, edit rows: Listing) {
  for index, outcome in stowage.outcomes {
    inversion = outcome.weight_conflict() else continue
    rows.start_row(plan.grid(), plan.stack_name(index), [
      count_mark(outcome.unloading.lifts),
      count_mark(outcome.lifts),
      count_mark(outcome.allowance()),
    ])

    describe_pair(inversion, plan, index, edit rows)
    rows.end_row()
  }
}

fn list_over_limit(plan: Plan, stowage: Stowage, is_summary: Bool, edit rows: Listing) {
  for index, outcome in stowage.outcomes {
    inversion = outcome.over_limit() else continue
    if is_summary and inversion.kilograms <= outcome.draft_inversion { continue }
    rows.start_row(plan.grid(), plan.stack_name(index), [
      count_mark(outcome.inversion_limit),
      count_mark(outcome.draft_inversion),
      count_mark(inversion.kilograms),
    ])

    describe_pair(inversion, plan, index, edit rows)
    rows.end_row()
  }
}

fn list_flagged(plan: Plan, stowage: Stowage, edit rows: Listing) {
  for index, outcome in stowage.outcomes {
    overload = outcome.flag() else continue
    rows.start_row(plan.grid(), plan.stack_name(index), [])
    describe(overload, plan, index, edit rows)
    rows.end_row()
  }
}

fn describe(overload: Overload, plan: Plan, index: Size, edit rows: Listing) {
  container = plan.drafts.get(index)[overload.tier]
  rows.add_count(overload.load)
  rows.add(" kg on ")
  rows.add_cell(plan.grid(), plan.id(container))
  if container.is_pinned { rows.add(" (pinned)") }
  rows.add(", limit ")
  rows.add_count(container.limit)
  rows.add(" kg")
}

fn describe_pair(inversion: Inversion, plan: Plan, index: Size, edit rows: Listing) {
  draft = plan.drafts.get(index)
  describe_weight(draft[inversion.heavy_tier], plan, edit rows)
  rows.add(" over ")
  describe_weight(draft[inversion.light_tier], plan, edit rows)
}

inline fn describe_weight(container: Container, plan: Plan, edit rows: Listing) {
  rows.add_cell(plan.grid(), plan.id(container))
  rows.add(" (")
  rows.add_count(container.weight)
  rows.add(" kg)")
}

// The totals come last, so that they're what's left on the screen after a long report.
pub fn print(
  route: Route,
  excerpts: [Excerpt],
  min_saving: MinSaving?,
  write: concurrent fn([u8]) fails io.Error,
) {
  for section in Section.all {
    var listings = List<read Listing>()
    for excerpt in excerpts {
      rows = excerpt.listings[Int(section)]
      if rows.row_count > 0 { listings.push(rows) }
    }

    if not listings.is_empty() { print_section(section, listings, write) }
  }

  stacks = verdicts(excerpts, min_saving)
  write("Stacks\n{stacks}\nExtra lifts at each port\n{ports(route, excerpts)}")
}

// Shorter writes cost the system more, and longer ones only take more memory.
const batch_size = 256 << 10

// The cores lay out batches of rows, and take turns to write them.
fn print_section(
  section: Section,
  listings: [read Listing],
  write: concurrent fn([u8]) fails io.Error,
) {
  layout = Layout.new(section.headings(), listings)
  write("{section.title()}\n{layout.header_row}")

  size = listings.sum(rows => layout.room_for(rows))
  batches = listings.chunks(listings.size.ceil_div(size.ceil_div(batch_size))).list()
  if batches.size == 1 {
    write(layout.lines(listings))
  } else {
    _ = cores.fold(
      batches,
      :in_order,
      0,
      batch => layout.lines(batch),
      (edit _, take lines) => write(lines),
    )
  }

  write("\n")
}

type Table = List<List<Text>>

fn verdicts(excerpts: [Excerpt], min_saving: MinSaving?) -> Text {
  var rows: Table = []
  for verdict in Verdict.all {
    rows.push([verdict.name, count(excerpts, verdict).with_commas(), meaning(verdict, min_saving)])
  }

  format_table(rows, [:left, :right])
}

fn meaning(verdict: Verdict, min_saving: MinSaving?) -> Text {
  if verdict is :kept and min_saving is some(lifts) {
    return "valid, and no order was found that saves {lifts.with_commas()} or more"
  }

  verdict.meaning
}

fn ports(route: Route, excerpts: [Excerpt]) -> Text {
  var rows: Table = [["Port", "Unloaded", "Draft", "Proposed", "Saved"]], voyage = PortTotals {}
  for port, name in route.names {
    totals = totals_at(excerpts, port)
    rows.push(port_row(name, totals))
    voyage.add(totals)
  }

  rows.push(port_row("Total", voyage))
  format_table(rows, [:left, :right, :right, :right, :right])
}

fn totals_at(excerpts: [Excerpt], port: Size) -> PortTotals {
  spec parts = excerpts.map(excerpt => excerpt.by_port.get(port) else PortTotals {})
  claim result.unloaded == parts.sum(part => part.unloaded)
  claim result.draft_lifts == parts.sum(part => part.draft_lifts)
  claim result.proposed_lifts == parts.sum(part => part.proposed_lifts)

  var totals = PortTotals {}
  for excerpt in excerpts { totals.add(excerpt.by_port[port]) }
  totals
}

fn port_row(name: Str, totals: PortTotals) -> List<Text> {
  PortTotals { unloaded, draft_lifts: before, proposed_lifts: after } = totals
  var row: List<Text> = [name]
  for number in [unloaded, before, after, before - after] { row.push(number.with_commas()) }
  row
}
