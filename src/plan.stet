// Reads a plan, which is a CSV file with a row for each container.
import ./grid { Grid, Span }
import ./header { Column, Header, PlanError }
import ./route { Route }
import ./runs { read_usual }
import ./stack { Container, Kilograms, Port, Stacks, max_kilograms }

pub type Plan {
  pub readonly header: Header,
  pub readonly written: Grid,  // The cells as they were written.
  trimmed: Grid?,
  pub readonly drafts: Stacks,  // As they first appear.
}

// The cells without the spaces around them.
pub inline fn Plan.grid(self) -> read Grid {
  if @trimmed is some(grid) { grid } else { @written }
}

pub inline fn Plan.cell(self, row: Size, column: Column) -> Span {
  @grid().span(row, @header.position(column))
}

fn Plan.text(self, row: Size, column: Column) -> Str { @grid().text(@cell(row, column)) }

pub inline fn Plan.id(self, container: Container) -> Span { @cell(container.row, :container) }

pub inline fn Plan.stack_name(self, index: Size) -> Span {
  @cell(@drafts.containers[@drafts.bounds[index]].row, :stack)
}

// Reads a whole plan, or fails with its first mistake. Those in a row come before any in a stack.
pub fn Plan.parse(text: Str, route: Route) -> Plan {
  header_end = header.find_end(text) else text.size
  var plan =
    Plan.split(Header.parse(text[..header_end]), Buffers { bytes: text.bytes[header_end..] })

  if plan.find_repeated_id() is some((first, again)) {
    for row in 0..again { _ = plan.read_row(row, route) }
    plan.check_name(again, :stack)
    fail plan.error(again, :container, "is already on line {plan.written.line(first)}")
  }

  _ = plan.read_runs(route)
  plan.join_runs()
  plan.sort_stacks()
  plan
}

// Reads the rows in `buffers.bytes`, which are some of a plan's. It takes each run of rows with one
// stack's name to be a whole stack, and doesn't look for repeated ids. A mistake's line is counted
// as if these rows came first.
pub fn Plan.parse_piece(header: Header, take buffers: Buffers, route: Route) -> Plan {
  var plan = Plan.split(header, buffers)
  if not plan.read_runs(route) { plan.sort_stacks() }
  plan
}

// A plan's largest lists. Reusing them for the next piece saves clearing and fetching new ones.
pub data Buffers {
  bytes: List<u8> = [],
  starts: List<Size> = [],
  drafts: Stacks = Stacks { containers: [], bounds: [0] },
}

fn Plan.split(header: Header, take buffers: Buffers) -> Plan {
  Buffers { bytes, starts, drafts } = take buffers
  written = Grid.read(header.text, header.headings.size, bytes, starts)
  trimmed = written.trimmed()
  Plan { header, written, trimmed, drafts }
}

pub fn Plan.into_buffers(take self) -> Buffers {
  (bytes, starts) = (take @written).into_lists()
  Buffers { bytes, starts, drafts: take @drafts }
}

// Returns the first two rows that have the same id, by the later one.
fn Plan.find_repeated_id(self) -> (Size, Size)? {
  var first_rows = Map<[u8], Size>()
  for row in 0..@grid().row_count {
    first = first_rows.get_or_insert(@grid().get(@cell(row, :container)), row)
    if first != row { return (first, row) }
  }

  none
}

// Fills `drafts` with a stack for each run of rows that have the same stack's name. Returns true if
// it's known that each run's tiers are rising, and that none is too heavy.
fn Plan.read_runs(edit self, route: Route) -> Bool {
  var stacks = replace(edit @drafts, Stacks { containers: [], bounds: [] })
  are_ready = read_usual(@grid(), @header, route, edit stacks) else {
    stacks = @read_any_runs(route)
    false
  }

  if @written.error is some(error) { fail PlanError.of(error) }
  @drafts = stacks
  are_ready
}

fn Plan.read_any_runs(self, route: Route) -> Stacks {
  var stacks = Stacks { containers: [], bounds: [] }, previous: [u8] = []
  for row in 0..@written.row_count {
    stacks.containers.push(@read_row(row, route))
    name = @grid().get(@cell(row, :stack))
    if name != previous { stacks.bounds.push(row) }
    previous = name
  }

  stacks.bounds.push(@written.row_count)
  stacks
}

// Puts together the runs that have the same stack.
fn Plan.join_runs(edit self) {
  var indexes = Map<[u8], Size>(), heights = List<Size>()
  stack_of_run = List.filled_by(@drafts.count(), run => {
    index = indexes.get_or_insert(@grid().get(@stack_name(run)), heights.size)
    if index == heights.size { heights.push(0) }
    heights[index] += @drafts.get(run).size
    index
  })

  var joined = Stacks { containers: @drafts.containers, bounds: [0] }
  for index, height in heights { joined.bounds.push(joined.bounds[index] + height) }

  var next = copy joined.bounds
  for run, index in stack_of_run {
    for container in @drafts.get(run) {
      joined.containers[next[index]] = container
      next[index] += 1
    }
  }

  @drafts = joined
}

// Puts each stack in the order of its tiers, and checks it.
fn Plan.sort_stacks(edit self) {
  tiers = List.filled_by(@written.row_count, row => @tier(row))
  for index in 0..@drafts.count() {
    (start, end) = (@drafts.bounds[index], @drafts.bounds[index + 1])
    @drafts.containers[start..end].sort_by(container => tiers[container.row])
    @check_stack(@drafts.get(index), tiers)
  }
}

fn Plan.check_stack(self, draft: [Container], tiers: [Int]) {
  var weight = 0
  for at, container in draft {
    tier = tiers[container.row]
    if at > 0 and tiers[draft[at - 1].row] == tier {
      fail @stack_error(container.row, "already has a container at tier {tier}")
    }

    weight += container.weight
    if weight > max_kilograms {
      fail @stack_error(container.row, "weighs over {max_kilograms.with_commas()} kg")
    }
  }
}

fn Plan.stack_error(self, row: Size, problem: Str) -> PlanError {
  PlanError { line: @written.line(row), message: "stack {@text(row, :stack)} {problem}" }
}

// Fails with the row's first mistake, if it has one.
fn Plan.read_row(self, row: Size, route: Route) -> Container {
  @check_name(row, :stack)
  @check_name(row, :container)
  container = Container {
    row,
    port: route.find(@text(row, :destination))
      else fail @error(row, :destination, "isn't in --ports"),
    weight: @kilograms(row, :weight_kg),
    limit: @kilograms(row, :limit_kg),
    is_pinned: @is_pinned(row),
  }

  _ = @tier(row)
  container
}

fn Plan.tier(self, row: Size) -> Int {
  @grid().get(@cell(row, :tier)).parse_digits(10)
    else fail @error(row, :tier, "isn't a whole number")
}

fn Plan.is_pinned(self, row: Size) -> Bool {
  cell = @text(row, :pinned)
  if cell.is_empty() or cell.equals_no_case_ascii("no") { return false }
  if cell.equals_no_case_ascii("yes") { return true }
  fail @error(row, :pinned, "isn't yes, no or blank")
}

fn Plan.check_name(self, row: Size, column: Column) {
  if @cell(row, column).size > 0 { return }
  fail PlanError { line: @written.line(row), message: "{column.name} is blank" }
}

fn Plan.kilograms(self, row: Size, column: Column) -> Kilograms {
  if @text(row, column).parse_digits(10) is some(number) and number <= max_kilograms {
    return number
  }

  fail @error(row, column, "isn't a whole number from 0 to {max_kilograms.with_commas()}")
}

fn Plan.error(self, row: Size, column: Column, problem: Str) -> PlanError {
  PlanError {
    line: @written.line(row),
    message: "{column.name} \"{@text(row, column)}\" {problem}",
  }
}
