// Reads and writes a plan, which is a CSV file with a row for each container.
import csv
import ./decision { Verdict }
import ./route { Route }
import ./stack { Container, Kilograms, Stacks, max_kilograms }
import ./stowage { Stowage }

type Column = stack | tier | container | destination | weight_kg | limit_kg | pinned

// The column that's added to a proposed plan, so that a flag travels with its stack.
const result_column = "stack_result"

// What the search doesn't need to know about a container. `tier_cell` is the tier as it was
// written, such as 02.
data Row { id: Text, tier: Int, tier_cell: Text, line: Size }

pub type Plan {
  pub readonly stack_names: List<Text>,  // In the order that they first appear.
  pub readonly drafts: Stacks,           // One for each name.
  rows: List<Row>,
}

pub data PlanError { line: Size, message: Text }

pub fn Plan.id(self, container: Container) -> Str { @rows[container.row].id }

pub fn Plan.parse(text: Str, route: Route) -> Plan {
  (stack_names, unsorted, rows) = read_rows(text, route) catch csv.ParseError(e) {
    fail PlanError { line: e.line, message: "{e.kind.message()}" }
  }

  var drafts = Stacks { containers: [], bounds: [0] }
  for index, containers in unsorted {
    draft = containers.sorted_by(container => rows[container.row].tier)
    check_stack(stack_names[index], draft, rows)
    drafts.containers.extend(draft)
    drafts.bounds.push(drafts.containers.size)
  }

  Plan { stack_names, drafts, rows }
}

// Leaves each stack's containers in the order of their rows.
fn read_rows(text: Str, route: Route) -> (List<Text>, List<List<Container>>, List<Row>) {
  var reader = csv.named_reader(text, ',')
  reader.rename_columns(column_name)
  positions = find_columns(reader)

  var stack_names = List<Text>(), drafts = List<List<Container>>(), rows = List<Row>()
  var stack_indexes = Map<Text, Size>(), first_lines = Map<Text, Size>()
  while reader.next() {
    cells = Cells { texts: reader.row, positions, line: reader.line }
    stack_name = cells.name(:stack)
    id = cells.name(:container)
    first_line = first_lines.get_or_insert(id, cells.line)
    if first_line != cells.line {
      fail cells.error(:container, "is already on line {first_line}")
    }

    index = stack_indexes.get_or_insert(stack_name, drafts.size)
    if index == drafts.size {
      stack_names.push(stack_name)
      drafts.push([])
    }

    drafts[index].push(cells.container(rows.size, route))
    rows.push(Row { id, tier: cells.tier(), tier_cell: cells.get(:tier), line: cells.line })
  }

  (stack_names, drafts, rows)
}

fn column_name(heading: Str) -> Text { heading.trim().lower_ascii() }

// Returns the position of each `Column` in the header.
fn find_columns(reader: csv.Reader) -> List<Size> {
  var positions = List<Size>()
  for column in Column.all {
    position = reader.names.find(column.name)
      else fail PlanError { line: reader.line, message: "the header has no {column.name} column" }

    positions.push(position)
  }

  positions
}

fn check_stack(name: Str, draft: [Container], rows: [Row]) {
  var weight = 0
  for at, container in draft {
    Row { tier, line, .. } = rows[container.row]
    if at > 0 and rows[draft[at - 1].row].tier == tier {
      fail PlanError { line, message: "stack {name} already has a container at tier {tier}" }
    }

    weight += container.weight
    if weight > max_kilograms {
      fail PlanError { line, message: "stack {name} weighs over {max_kilograms.with_commas()} kg" }
    }
  }
}

// One row of the file.
type Cells { texts: [Text], positions: [Size], line: Size }

fn Cells.get(self, column: Column) -> Str { @texts[@positions[Int(column)]].trim() }

fn Cells.error(self, column: Column, problem: Str) -> PlanError {
  PlanError { line: @line, message: "{column.name} \"{@get(column)}\" {problem}" }
}

fn Cells.name(self, column: Column) -> Str {
  name = @get(column)
  if name.is_empty() {
    fail PlanError { line: @line, message: "{column.name} is blank" }
  }

  name
}

fn Cells.tier(self) -> Int {
  @get(:tier).parse_digits(10) else fail @error(:tier, "isn't a whole number")
}

fn Cells.kilograms(self, column: Column) -> Kilograms {
  if @get(column).parse_digits(10) is some(number) and number <= max_kilograms { return number }
  fail @error(column, "isn't a whole number from 0 to {max_kilograms.with_commas()}")
}

fn Cells.is_pinned(self) -> Bool {
  cell = @get(:pinned)
  if cell.is_empty() or cell.equals_no_case_ascii("no") { return false }
  if cell.equals_no_case_ascii("yes") { return true }
  fail @error(:pinned, "isn't yes, no or blank")
}

fn Cells.container(self, row: Size, route: Route) -> Container {
  port = route.find(@get(:destination)) else fail @error(:destination, "isn't in --ports")
  Container {
    row,
    port,
    weight: @kilograms(:weight_kg),
    limit: @kilograms(:limit_kg),
    is_pinned: @is_pinned(),
  }
}

// Where a row's container ends up.
data Placement { tier_cell: Str, verdict: Verdict }

// Returns `text`, which this plan was parsed from, with each container's new tier and its stack's
// verdict. The rows stay in their order, and all their other cells are kept.
pub fn Plan.rewrite(self, text: Str, stowage: Stowage) -> Text {
  var placements: List<Placement?> = List.filled(@rows.size, none)
  for index, outcome in stowage.outcomes {
    draft = @drafts.get(index)
    for at, tier in stowage.order(@drafts, index) {
      tier_cell = @rows[draft[at].row].tier_cell[..]
      placements[draft[tier].row] = Placement { tier_cell, verdict: outcome.verdict }
    }
  }

  write_rows(text, placements) catch _ { panic("the plan has been read once already") }
}

fn write_rows(text: Str, placements: [Placement?]) -> Text {
  var reader = csv.named_reader(text, ','), header = copy reader.names
  names = header.map(heading => column_name(heading))
  tier_at = names.find(Column.tier.name) else panic("the plan has a tier column")
  result_at = names.find(result_column) else header.size
  if result_at == header.size { header.push(result_column) }

  var writer = csv.Writer.for_programs(',', line_ending: :lf)
  writer.write_row(header)
  for placement in placements {
    Placement { tier_cell, verdict } = placement else panic("every container has a place")
    if not reader.next() { panic("every container has a row") }
    for at in 0..header.size {
      writer.write_cell(
        if at == tier_at {
          tier_cell
        } else if at == result_at {
          verdict.name
        } else {
          reader.row[at]
        }
      )
    }

    writer.end_row()
  }

  // A spreadsheet that wrote a byte-order mark needs it to read accents.
  if text.starts_with("\u{feff}") { "\u{feff}{writer.take_text()}" } else { writer.take_text() }
}
