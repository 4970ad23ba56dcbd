// Reads a plan, which is a CSV file with a row for each container.
//
// A plan with several mistakes is refused for the first, in this order:
// 1. The header's.
// 2. That of the earliest row that has one. `read_row` has the order within a row.
// 3. That of the earliest stack that has one: a repeated tier, or too much weight.
import ./grid { Grid, Span }
import ./header { Column, Header, PlanError }
import ./names { Keys, quoted }
import ./route { Route }
import ./runs { Reading }
import ./stack { Container, Kilograms, Port, Stacks, max_kilograms, not_kilograms, parse_kilograms }

pub type Plan {
  pub readonly header: Header,
  pub readonly written: Grid,  // The cells as they were written.
  trimmed: Grid?,
  pub readonly drafts: Stacks,  // As they first appear.
}

// The cells without the spaces around them.
pub inline fn Plan.grid(self) -> read Grid {
  if @trimmed is some(grid) { grid } else { @written }
}

pub inline fn Plan.cell(self, row: Size, column: Column) -> Span {
  @grid().span(row, @header.position(column))
}

fn Plan.text(self, row: Size, column: Column) -> Str { @grid().text(@cell(row, column)) }

pub inline fn Plan.id(self, container: Container) -> Span { @cell(container.row, :container) }

pub inline fn Plan.stack_name(self, index: Size) -> Span {
  @cell(@drafts.containers[@drafts.bounds[index]].row, :stack)
}

// Reads a whole plan, or fails with its first mistake. `max_inversion` is the limit for the stacks
// that don't have their own.
pub fn Plan.parse(text: Str, route: Route, max_inversion: Kilograms) -> Plan {
  header_end = header.find_end(text) else text.size
  var plan =
    Plan.split(Header.parse(text[..header_end]), Buffers { bytes: text.bytes[header_end..] })

  numbering = plan.number_stacks()
  own_limits = plan.read_rows(route, plan.find_look_alike(numbering.first_rows))
  plan.join_runs(numbering)
  plan.sort_stacks()
  plan.set_inversion_limits(own_limits, max_inversion)
  plan
}

// Reads the rows in `buffers.bytes`, which are some of a plan's. It takes each run of rows with one
// stack's name to be a whole stack, and doesn't look for names that look alike. It fails if there's
// any other mistake, but only `parse` can say which is the plan's first.
pub fn Plan.parse_piece(
  header: Header,
  take buffers: Buffers,
  route: Route,
  max_inversion: Kilograms,
) -> Plan {
  var plan = Plan.split(header, buffers)
  reading = plan.read_usual_runs(route)
  if reading is :gave_up { plan.drafts = plan.read_any_runs(route) }
  if reading is not :checked { plan.sort_stacks() }
  plan.set_inversion_limits(plan.read_own_limits(), max_inversion)
  plan.refuse_broken_row()
  plan
}

// A plan's largest lists. Reusing them for the next piece saves clearing and fetching new ones.
pub data Buffers {
  bytes: List<u8> = [],
  starts: List<Size> = [],
  drafts: Stacks = Stacks { containers: [], bounds: [0] },
}

fn Plan.split(header: Header, take buffers: Buffers) -> Plan {
  Buffers { bytes, starts, drafts } = take buffers
  written = Grid.read(header.next_line(), header.headings.size, bytes, starts)
  trimmed = written.trimmed()
  Plan { header, written, trimmed, drafts }
}

pub fn Plan.into_buffers(take self) -> Buffers {
  (bytes, starts) = (take @written).into_lists()
  Buffers { bytes, starts, drafts: take @drafts }
}

// Each spelling of a stack's name has an index, in the order that they first appear.
data Numbering { stack_of_row: List<Size>, first_rows: List<Size> }

fn Plan.number_stacks(self) -> Numbering {
  var indexes = Map<[u8], Size>(), first_rows = List<Size>()
  stack_of_row = List.filled_by(@grid().row_count, row => {
    index = indexes.get_or_insert(@grid().get(@cell(row, :stack)), first_rows.size)
    if index == first_rows.size { first_rows.push(row) }
    index
  })

  Numbering { stack_of_row, first_rows }
}

// Two rows whose names in this column look alike. The mistake is in the later one, `again`.
data Alike { column: Column, first: Size, again: Size }

// Returns the earliest name that looks like one before it. Within a row, that's the stack's before
// the container's. `stack_rows` has each stack's first row.
fn Plan.find_look_alike(self, stack_rows: [Size]) -> Alike? {
  stacks = @find_alike(:stack, stack_rows.size, index => stack_rows[index])
  ids = @find_alike(:container, @grid().row_count, row => row)
  [stacks, ids].filter_map(found => found).min_by(found => found.again)
}

// Returns the first two, by the later one, of the rows that `row_of` gives for `0..count`.
fn Plan.find_alike(self, column: Column, count: Size, row_of: fn(Size) -> Size) -> Alike? {
  keys = Keys.of(@grid(), @header.position(column), count, row_of)
  var first_rows = Map<[u8], Size>()
  for at in 0..count {
    row = row_of(at)
    first = first_rows.get_or_insert(keys.get(at), row)
    if first != row { return Alike { column, first, again: row } }
  }

  none
}

// Fills `drafts` with the runs of rows, and returns each row's own inversion limit. It fails with
// the first mistake in any row, which may be `alike`.
fn Plan.read_rows(edit self, route: Route, alike: Alike?) -> List<Kilograms?> {
  // A look-alike is certain to refuse the plan, but an earlier row may have a mistake of its own.
  // So the rows are checked as far as it, and nothing is kept from them.
  if alike is some(pair) {
    for row in 0..=pair.again { _ = @read_row(row, route, pair) }
  }

  // Only the slow reading names a mistake, and it stops at the first.
  if @read_usual_runs(route) is :gave_up { @drafts = @read_any_runs(route) }

  // If the quick reading was enough, the only cells that can still be wrong are these.
  own_limits = @read_own_limits()
  @refuse_broken_row()
  own_limits
}

// Unless it gives up, this fills `drafts` with a stack for each run of rows that have the same
// stack's name.
fn Plan.read_usual_runs(edit self, route: Route) -> Reading {
  var stacks = replace(edit @drafts, Stacks { containers: [], bounds: [] })
  reading = runs.read_usual(@grid(), @header, route, edit stacks)
  if reading is not :gave_up { @drafts = stacks }
  reading
}

// Returns the same runs, however the rows are written, or fails at the first row with a mistake.
fn Plan.read_any_runs(self, route: Route) -> Stacks {
  var stacks = Stacks { containers: [], bounds: [] }, previous: [u8] = []
  for row in 0..@written.row_count {
    stacks.containers.push(@read_row(row, route))
    name = @grid().get(@cell(row, :stack))
    if name != previous { stacks.bounds.push(row) }
    previous = name
  }

  stacks.bounds.push(@written.row_count)
  stacks
}

// Puts together the runs that have the same stack.
fn Plan.join_runs(edit self, numbering: Numbering) {
  var heights = List<Size>.filled(numbering.first_rows.size, 0)
  for index in numbering.stack_of_row { heights[index] += 1 }

  var joined = Stacks { containers: @drafts.containers, bounds: [0] }
  for index, height in heights { joined.bounds.push(joined.bounds[index] + height) }

  var next = copy joined.bounds
  for container in @drafts.containers {
    edit at = next[numbering.stack_of_row[container.row]]
    joined.containers[at] = container
    at += 1
  }

  @drafts = joined
}

// Returns each row's max_inversion_kg, or nothing if the plan has no such column.
fn Plan.read_own_limits(self) -> List<Kilograms?> {
  if not @header.has(:max_inversion_kg) { return [] }
  List.filled_by(@written.row_count, row => @inversion_limit(row))
}

// A stack's limit is the smallest on its rows, or else `max_inversion`.
fn Plan.set_inversion_limits(edit self, by_row: [Kilograms?], max_inversion: Kilograms) {
  var limits = List.filled(@drafts.count(), max_inversion)
  if @header.has(:max_inversion_kg) {
    for index, edit limit in limits {
      var smallest: Kilograms? = none
      for container in @drafts.get(index) {
        if by_row[container.row] is some(own) { smallest = min(own, smallest else own) }
      }

      limit = smallest else max_inversion
    }
  }

  @drafts.inversion_limits = limits
}

// The grid stops at a row that isn't CSV or may hide another, so that mistake comes after any in
// the grid's own rows.
fn Plan.refuse_broken_row(self) {
  if @written.error is some(error) { fail error }
}

// Puts each stack in the order of its tiers, and checks it.
fn Plan.sort_stacks(edit self) {
  tiers = List.filled_by(@written.row_count, row => @tier(row))
  for index in 0..@drafts.count() {
    (start, end) = (@drafts.bounds[index], @drafts.bounds[index + 1])
    @drafts.containers[start..end].sort_by(container => tiers[container.row])
    @check_stack(@drafts.get(index), tiers)
  }
}

fn Plan.check_stack(self, draft: [Container], tiers: [Int]) {
  var weight = 0
  for at, container in draft {
    tier = tiers[container.row]
    if at > 0 and tiers[draft[at - 1].row] == tier {
      fail @stack_error(container.row, "already has a container at tier {tier}")
    }

    weight += container.weight
    if weight > max_kilograms {
      fail @stack_error(container.row, "weighs over {max_kilograms.with_commas()} kg")
    }
  }
}

fn Plan.stack_error(self, row: Size, problem: Str) -> PlanError {
  PlanError { line: @written.line(row), message: "stack {@text(row, :stack)} {problem}" }
}

// Fails with the row's first mistake, in the order that the cells are read here.
fn Plan.read_row(self, row: Size, route: Route, alike: Alike? = none) -> Container {
  @check_name(row, :stack, alike)
  @check_name(row, :container, alike)
  container = Container {
    row,
    port: route.find(@text(row, :destination))
      else fail @error(row, :destination, "isn't in --ports"),
    weight: @kilograms(row, :weight_kg),
    limit: @kilograms(row, :limit_kg),
    is_pinned: @is_pinned(row),
  }

  _ = @tier(row)
  if @header.has(:max_inversion_kg) { _ = @inversion_limit(row) }
  container
}

inline fn Plan.inversion_limit(self, row: Size) -> Kilograms? {
  if @cell(row, :max_inversion_kg).size == 0 { none } else { @kilograms(row, :max_inversion_kg) }
}

fn Plan.tier(self, row: Size) -> Int {
  @grid().get(@cell(row, :tier)).parse_digits(10)
    else fail @error(row, :tier, "isn't a whole number")
}

fn Plan.is_pinned(self, row: Size) -> Bool {
  cell = @text(row, :pinned)
  if cell.is_empty() or cell.equals_no_case_ascii("no") { return false }
  if cell.equals_no_case_ascii("yes") { return true }
  fail @error(row, :pinned, "isn't yes, no or blank")
}

fn Plan.check_name(self, row: Size, column: Column, alike: Alike?) {
  if @cell(row, column).size == 0 {
    fail PlanError { line: @written.line(row), message: "{column.name} is blank" }
  }

  if alike is some(pair) and pair.again == row and pair.column == column { fail @alike_error(pair) }
}

fn Plan.alike_error(self, alike: Alike) -> PlanError {
  (first, again) = (@text(alike.first, alike.column), @text(alike.again, alike.column))
  problem = if alike.column is :stack { "looks like {quoted(first)}" } else { "is already" }
  PlanError {
    line: @written.line(alike.again),
    message: "{alike.column.name} {quoted(again)} {problem} on line {@written.line(alike.first)}",
  }
}

fn Plan.kilograms(self, row: Size, column: Column) -> Kilograms {
  parse_kilograms(@grid().get(@cell(row, column))) else fail @error(row, column, not_kilograms)
}

fn Plan.error(self, row: Size, column: Column, problem: Str) -> PlanError {
  PlanError {
    line: @written.line(row),
    message: "{column.name} \"{@text(row, column)}\" {problem}",
  }
}
