// The whole command, written plainly, to compare the fast one with. It reads the plan a row at a
// time with the csv library, orders each stack with the model, and prints with `format_table`.
import csv
import unicode { format_table }
import ./decision { Verdict }
import ./model
import ./ordering { Ordering }
import ./stack { Container, Kilograms, MinSaving }

const columns: List<Text> = [
  "stack", "tier", "container", "destination", "weight_kg", "limit_kg", "pinned",
]

pub data Output { report: Text, proposed: Text, flagged: Size }
pub data Mistake { line: Size, message: Text }

data Name { text: Text, look: Text }

data Row {
  stack: Name,
  id: Name,
  tier: Int,
  tier_cell: Text,
  max_inversion: Kilograms?,
  line: Size,
}

data Plan { names: List<Text>, drafts: List<List<Container>>, rows: List<Row>, ports: List<Text> }

data Result {
  verdict: Verdict,
  order: List<Container>,
  limit: Kilograms?,
  ordering: Ordering? = none,
}

type Table = List<List<Text>>

pub fn run(
  text: Str,
  ports: [Text],
  is_summary: Bool,
  max_inversion: Kilograms? = none,
  min_saving: MinSaving? = none,
) -> Output {
  {
    plan = read_plan(text, ports)
    results = plan.drafts.map(draft => {
      plan.solve(draft, plan.own_limit(draft) else max_inversion, min_saving)
    })

    var sections = List<Text>()
    if not is_summary {
      sections = [
        plan.changed_stacks(results),
        plan.conflicts(results),
        plan.weight_conflicts(results),
      ]
    }

    sections.push(plan.over_limit(results, is_summary))
    sections.extend([
      plan.flagged_stacks(results),
      verdicts(results, min_saving),
      plan.totals(results),
    ])
    Output {
      report: sections.filter(part => not part.is_empty()).join("\n"),
      proposed: plan.rewrite(text, results),
      flagged: results.count(each => each.verdict is :flagged),
    }
  } catch csv.ParseError(e) {
    fail Mistake { line: e.line, message: "{e.kind.message()}" }
  }
}

fn refuse_hidden_row(cells: [Text], width: Size, line: Size) {
  texts = cells.map(text => text.replace("\r", "\n"))

  // These are the commas on each line, if a quote that stands alone is a ditto mark.
  var commas: List<Int> = [-1]
  for text in texts {
    commas[commas.size - 1] += 1
    if not (text.starts_with(",") or text.starts_with("\n")) { continue }
    for byte in text.bytes {
      if byte == '\n' { commas.push(0) }
      if byte == ',' { commas[commas.size - 1] += 1 }
    }
  }

  if texts.any(text => text.has('\n') and text.count(",") >= width - 1)
      or commas.count(count => count >= width - 1) >= 2 {
    fail Mistake { line, message: "a quoted cell looks like more than one row" }
  }
}

// Returns the names of the columns.
fn read_header(headings: [Text], line: Size) -> List<Text> {
  refuse_hidden_row(headings, headings.size, line)
  known: List<Text> = columns + ["max_inversion_kg", "stack_result"]
  var names = List<Text>()
  for heading in headings {
    name = unicode.trim(heading).lower_ascii()
    if known.has(name) and names.has(name) {
      fail Mistake { line, message: "the header has more than one {name} column" }
    }

    names.push(name)
  }

  if columns.first_where(name => not names.has(name)) is some(missing) {
    fail Mistake { line, message: "the header has no {missing} column" }
  }

  for at, name in names {
    if name.contains("inversion") and not names.has("max_inversion_kg") {
      message = "heading \"{unicode.trim(headings[at])}\" isn't max_inversion_kg"
      fail Mistake { line, message }
    }
  }

  names
}

data Record { names: [Text], cells: [Text], line: Size }

fn read_plan(text: Str, ports: [Text]) -> Plan {
  var reader = csv.reader(text, ',')
  _ = reader.next()
  names = read_header(reader.row, reader.line)

  var plan = Plan { names: [], drafts: [], rows: [], ports }
  while reader.next() {
    refuse_hidden_row(reader.row, names.size, reader.line)
    if reader.row.size != names.size {
      fail csv.ParseError { line: reader.line, kind: :wrong_cell_count }
    }

    plan.add_row(Record { names, cells: reader.row, line: reader.line })
  }

  for index, edit draft in plan.drafts {
    draft.sort_by(container => plan.rows[container.row].tier)
    name = plan.names[index]
    for at, container in draft {
      Row { tier, line, .. } = plan.rows[container.row]
      if at > 0 and plan.rows[draft[at - 1].row].tier == tier {
        fail Mistake { line, message: "stack {name} already has a container at tier {tier}" }
      }

      if draft[..at + 1].sum(each => each.weight) > 1_000_000_000 {
        fail Mistake { line, message: "stack {name} weighs over 1,000,000,000 kg" }
      }
    }
  }

  plan
}

fn cell(record: Record, column: Str) -> Text {
  if record.names.find(column) is some(at) { unicode.trim(record.cells[at]) } else { "" }
}

// The look is what's left without invisible characters, the spaces at the ends, the kinds of the
// other spaces, case, and the way that accents are written.
fn Name.new(text: Str) -> Name {
  visible = text.char_list().filter(each => not unicode.is_default_ignorable(each))
  spaced = visible.map(each => if each.is_space() { " " } else { "{each}" }).join("")
  Name { text, look: unicode.nfd(unicode.fold_full(unicode.nfd(spaced.trim()))) }
}

fn Name.quoted(self) -> Text {
  parts = @text.char_list().map(each => {
    is_hidden = unicode.is_default_ignorable(each) or (each.is_space() and each != ' ')
    if is_hidden { "<U+{Int(each).hex(4).upper_ascii()}>" } else { "{each}" }
  })

  "\"{parts.join("")}\""
}

fn bad_cell(record: Record, column: Str, problem: Str) -> Mistake {
  Mistake { line: record.line, message: "{column} \"{cell(record, column)}\" {problem}" }
}

fn kilograms(record: Record, column: Str) -> Int {
  if cell(record, column).parse_digits(10) is some(n) and n <= 1_000_000_000 { return n }
  fail bad_cell(record, column, "isn't a whole number from 0 to 1,000,000,000")
}

fn Plan.add_row(edit self, record: Record) {
  line = record.line
  (stack, id) = (Name(cell(record, "stack")), Name(cell(record, "container")))
  if stack.text.is_empty() { fail Mistake { line, message: "stack is blank" } }
  if @rows.first_where(row => row.stack.look == stack.look and row.stack != stack) is some(first) {
    message = "stack {stack.quoted()} looks like {first.stack.quoted()} on line {first.line}"
    fail Mistake { line, message }
  }

  if id.text.is_empty() { fail Mistake { line, message: "container is blank" } }
  if @rows.first_where(row => row.id.look == id.look) is some(first) {
    fail Mistake { line, message: "container {id.quoted()} is already on line {first.line}" }
  }

  port = @ports.find(cell(record, "destination"))
    else fail bad_cell(record, "destination", "isn't in --ports")
  weight = kilograms(record, "weight_kg")
  limit = kilograms(record, "limit_kg")
  pin = cell(record, "pinned").lower_ascii()
  if not (pin == "" or pin == "no" or pin == "yes") {
    fail bad_cell(record, "pinned", "isn't yes, no or blank")
  }

  tier_cell = cell(record, "tier")
  tier = tier_cell.parse_digits(10) else fail bad_cell(record, "tier", "isn't a whole number")
  var max_inversion: Kilograms? = none
  if cell(record, "max_inversion_kg") != "" {
    max_inversion = kilograms(record, "max_inversion_kg")
  }

  index = @names.find(stack.text) else @names.size
  if index == @names.size {
    @names.push(stack.text)
    @drafts.push([])
  }

  @drafts[index].push(Container { row: @rows.size, port, weight, limit, is_pinned: pin == "yes" })
  @rows.push(Row { stack, id, tier, tier_cell, max_inversion, line })
}

fn Plan.own_limit(self, draft: [Container]) -> Kilograms? {
  draft.filter_map(container => @rows[container.row].max_inversion).min()
}

fn Plan.lifts(self, order: [Container]) -> Int { model.sail(order, @ports.size).sum() }

fn Plan.solve(self, draft: [Container], limit: Kilograms?, min_saving: MinSaving?) -> Result {
  best = model.propose(draft, limit, min_saving, @ports.size)
    else return Result { verdict: :flagged, order: draft, limit }
  if best.ordering is none { return Result { verdict: :kept, order: draft, limit } }
  verdict: Verdict = if model.is_safe(draft) { :improved } else { :repaired }
  Result { verdict, order: best.containers, limit, ordering: best.ordering }
}

fn Plan.rewrite(self, text: Str, results: [Result]) -> Text {
  var rows = csv.rows(text, ',')
  names = rows[0].map(heading => unicode.trim(heading).lower_ascii())
  tier_at = names.find("tier") else panic("the plan has a tier column")
  result_at = names.find("stack_result") else names.size
  if result_at == names.size {
    for edit row in rows { row.push("stack_result") }
  }

  for index, outcome in results {
    for at, container in outcome.order {
      edit row = rows[container.row + 1]
      row[tier_at] = @rows[@drafts[index][at].row].tier_cell
      row[result_at] = outcome.verdict.name
    }
  }

  var writer = csv.Writer.for_programs(',', line_ending: :lf)
  writer.write_row(rows[0])
  for row in rows[1..] {
    for text_of_cell in row { writer.write_cell(text_of_cell) }
    writer.end_row()
  }

  if text.starts_with("\u{feff}") { "\u{feff}{writer.take_text()}" } else { writer.take_text() }
}

fn section(title: Str, rows: Table, alignments: [unicode.Align]) -> Text {
  if rows.size == 1 { "" } else { "{title}\n{format_table(rows, alignments)}" }
}

fn Plan.changed_stacks(self, results: [Result]) -> Text {
  var rows: Table = [["Stack", "Result", "Draft", "Proposed", "Ordering", "From the bottom up"]]
  for index, outcome in results {
    ordering = outcome.ordering else continue
    rows.push([
      @names[index],
      outcome.verdict.name,
      @lifts(@drafts[index]).with_commas(),
      @lifts(outcome.order).with_commas(),
      ordering.title,
      outcome.order.map(container => @rows[container.row].id.text).join(" "),
    ])
  }

  section("Changed stacks, and their extra lifts", rows, [:left, :left, :right, :right])
}

fn Plan.conflicts(self, results: [Result]) -> Text {
  var rows: Table = [["Stack", "Unloading", "Proposed", "Heavy low", "Unloading order would put"]]
  for index, outcome in results {
    unloading = model.arrange(@drafts[index], :unloading, none)
    heavy_low = model.arrange(@drafts[index], :heavy_low, none)
    if outcome.verdict is :flagged or model.is_safe(unloading) { continue }
    if @lifts(unloading) >= @lifts(outcome.order) { continue }
    rows.push([
      @names[index],
      @lifts(unloading).with_commas(),
      @lifts(outcome.order).with_commas(),
      if model.is_safe(heavy_low) { @lifts(heavy_low).with_commas() } else { "overloads" },
      @describe_overload(unloading),
    ])
  }

  title = "Conflicts: unloading order would take fewer extra lifts, but breaks a load limit"
  section(title, rows, [:left, :right, :right, :right])
}

fn Plan.weight_conflicts(self, results: [Result]) -> Text {
  var rows: Table = [["Stack", "Unloading", "Proposed", "Allowance", "Unloading order would put"]]
  for index, outcome in results {
    unloading = model.arrange(@drafts[index], :unloading, none)
    if not model.is_safe(unloading) or @lifts(unloading) >= @lifts(outcome.order) { continue }
    allowance = model.allowance(@drafts[index], outcome.limit) else continue
    if model.inversion(unloading) <= allowance { continue }
    rows.push([
      @names[index],
      @lifts(unloading).with_commas(),
      @lifts(outcome.order).with_commas(),
      allowance.with_commas(),
      @describe_pair(unloading),
    ])
  }

  title =
    "Weight conflicts: unloading order would take fewer extra lifts, but puts heavy over light"
  section(title, rows, [:left, :right, :right, :right])
}

fn Plan.over_limit(self, results: [Result], is_summary: Bool) -> Text {
  var rows: Table = [["Stack", "Limit", "Draft", "Proposed", "Worst pair"]]
  for index, outcome in results {
    limit = outcome.limit else continue
    (before, after) = (model.inversion(@drafts[index]), model.inversion(outcome.order))
    if after <= limit or (is_summary and after <= before) { continue }
    rows.push([
      @names[index],
      limit.with_commas(),
      before.with_commas(),
      after.with_commas(),
      @describe_pair(outcome.order),
    ])
  }

  section("Over the inversion limit, in kg", rows, [:left, :right, :right, :right])
}

fn Plan.describe_pair(self, order: [Container]) -> Text {
  (heavy, light) = model.worst_pair(order) else panic("it has an inversion")
  [heavy, light]
    .map(each => "{@rows[each.row].id.text} ({each.weight.with_commas()} kg)")
    .join(" over ")
}

fn Plan.flagged_stacks(self, results: [Result]) -> Text {
  var rows: Table = [["Stack", "As drafted"]]
  for index, outcome in results {
    if outcome.verdict is not :flagged { continue }
    rows.push([@names[index], @describe_overload(outcome.order)])
  }

  section("FLAGGED: no valid order was found, so these are still overloaded", rows, [])
}

fn Plan.describe_overload(self, order: [Container]) -> Text {
  (container, load) = model.lowest_overload(order) else panic("it's overloaded")
  id = @rows[container.row].id.text
  name = if container.is_pinned { "{id} (pinned)" } else { "{id}" }
  "{load.with_commas()} kg on {name}, limit {container.limit.with_commas()} kg"
}

fn verdicts(results: [Result], min_saving: MinSaving?) -> Text {
  var rows: Table = []
  for verdict in Verdict.all {
    count = results.count(each => each.verdict == verdict)
    rows.push([verdict.name, count.with_commas(), verdict.meaning])
  }

  if min_saving is some(least) {
    rows[0][2] = "valid, and no order was found that saves {least.with_commas()} or more"
  }

  section("Stacks", rows, [:left, :right])
}

fn Plan.totals(self, results: [Result]) -> Text {
  before = @drafts.map(draft => model.sail(draft, @ports.size))
  after = results.map(outcome => model.sail(outcome.order, @ports.size))
  var rows: Table = [["Port", "Unloaded", "Draft", "Proposed", "Saved"]]
  for port, name in @ports {
    unloaded = @drafts.sum(draft => draft.count(container => container.port == port))
    rows.push(
      port_row(name, unloaded, before.sum(each => each[port]), after.sum(each => each[port]))
    )
  }

  rows.push(port_row("Total", @rows.size, before.flatten().sum(), after.flatten().sum()))
  section("Extra lifts at each port", rows, [:left, :right, :right, :right, :right])
}

fn port_row(name: Str, unloaded: Int, before: Int, after: Int) -> List<Text> {
  var row: List<Text> = [name]
  for number in [unloaded, before, after, before - after] { row.push(number.with_commas()) }
  row
}
