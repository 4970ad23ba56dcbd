// Reads a plan, which is a CSV file with a row for each container.
import hint
import ./grid { Grid, Span }
import ./header { Column, Header, PlanError }
import ./route { Route }
import ./stack { Container, Kilograms, Port, Stacks, max_kilograms }

pub type Plan {
  pub readonly header: Header,
  pub readonly grid: Grid,
  pub readonly drafts: Stacks = Stacks { containers: [], bounds: [0] },  // As they first appear.
}

// Finds a cell, without the spaces around it.
pub inline fn Plan.cell(self, row: Size, column: Column) -> Span {
  @grid.span(row, @header.position(column))
}

pub inline fn Plan.id(self, container: Container) -> Span { @cell(container.row, :container) }

pub inline fn Plan.stack_name(self, index: Size) -> Span {
  @cell(@drafts.containers[@drafts.bounds[index]].row, :stack)
}

// Reads a whole plan, or fails with its first mistake. Those in a row come before any in a stack.
pub fn Plan.parse(text: Str, route: Route) -> Plan {
  header_end = header.find_end(text) else text.size
  var plan = Plan.split(Header.parse(text[..header_end]), text.bytes[header_end..])

  if plan.find_repeated_id() is some((first, again)) {
    _ = plan.read_rows(again, route)
    _ = plan.name(again, :stack)
    fail plan.error(again, :container, "is already on line {plan.grid.line(first)}")
  }

  rows = plan.read_rows(plan.grid.row_count, route)
  if plan.grid.error is some(error) { fail PlanError.of(error) }
  plan.drafts = plan.sorted(plan.join_runs(rows.runs), rows.tiers)
  plan
}

// Reads some of a plan's rows. It takes each run of rows with one stack's name to be a whole stack,
// and doesn't look for repeated ids. A mistake's line is counted as if these rows came first.
pub fn Plan.parse_piece(header: Header, take body: List<u8>, route: Route) -> Plan {
  var plan = Plan.split(header, body)
  Rows { runs, tiers, are_runs_ready } = plan.read_rows(plan.grid.row_count, route)
  if plan.grid.error is some(error) { fail PlanError.of(error) }
  plan.drafts = if are_runs_ready { runs } else { plan.sorted(runs, tiers) }
  plan
}

fn Plan.split(header: Header, take body: List<u8>) -> Plan {
  Plan { header, grid: Grid.read(header.text, header.headings.size, body) }
}

// Returns the first two rows that have the same id, by the later one.
fn Plan.find_repeated_id(self) -> (Size, Size)? {
  var first_rows = Map<[u8], Size>()
  for row in 0..@grid.row_count {
    first = first_rows.get_or_insert(@grid.get(@cell(row, :container)), row)
    if first != row { return (first, row) }
  }

  none
}

// Each row's container and tier. A run is some rows together that have the same stack.
data Rows {
  runs: Stacks,
  tiers: List<Int>,
  are_runs_ready: Bool,  // Each run's tiers are rising, and it isn't too heavy.
}

simd fn Plan.read_rows(self, count: Size, route: Route) -> Rows {
  blank = Container { row: 0, port: 0, weight: 0, limit: 0, is_pinned: false }
  var containers = List.filled(count, blank), tiers = List.filled(count, 0)
  var bounds = List<Size>.filled(count + 1, 0), run_count: Size = 0
  var previous = Span { start: 0, end: 0 }, previous_tier = 0, run_weight = 0, are_runs_ready = true
  for row in 0..count {
    stack = @name(row, :stack)
    _ = @name(row, :container)
    containers[row] = Container {
      row,
      port: @port(row, route),
      weight: @kilograms(row, :weight_kg),
      limit: @kilograms(row, :limit_kg),
      is_pinned: @is_pinned(row),
    }

    tier = @grid.number(@cell(row, :tier)) else fail @error(row, :tier, "isn't a whole number")
    tiers[row] = tier

    // Where a run ends can't be predicted, so each row is noted, and kept only if it starts one.
    continues = @grid.are_equal(stack, previous)
    bounds[run_count] = row
    run_count += Int(not continues)
    run_weight = run_weight * Int(continues) + containers[row].weight
    are_runs_ready =
      are_runs_ready & ((not continues) | (tier > previous_tier)) & (run_weight <= max_kilograms)
    (previous, previous_tier) = (stack, tier)
  }

  bounds[run_count] = count
  bounds.truncate(run_count + 1)
  Rows { runs: Stacks { containers, bounds }, tiers, are_runs_ready }
}

// Puts together the runs that have the same stack.
fn Plan.join_runs(self, runs: Stacks) -> Stacks {
  var indexes = Map<[u8], Size>(), heights = List<Size>()
  stack_of_run = List.filled_by(runs.count(), run => {
    containers = runs.get(run)
    index = indexes.get_or_insert(@grid.get(@cell(containers[0].row, :stack)), heights.size)
    if index == heights.size { heights.push(0) }
    heights[index] += containers.size
    index
  })

  var joined = Stacks { containers: runs.containers, bounds: [0] }
  for index, height in heights { joined.bounds.push(joined.bounds[index] + height) }

  var next = copy joined.bounds
  for run, index in stack_of_run {
    for container in runs.get(run) {
      joined.containers[next[index]] = container
      next[index] += 1
    }
  }

  joined
}

// Puts each stack in the order of its tiers, and checks it.
fn Plan.sorted(self, take stacks: Stacks, tiers: [Int]) -> Stacks {
  var sorted = stacks
  for index in 0..sorted.count() {
    edit stack = sorted.containers[sorted.bounds[index]..sorted.bounds[index + 1]]
    stack.sort_by(container => tiers[container.row])
    @check_stack(stack, tiers)
  }

  sorted
}

fn Plan.check_stack(self, draft: [Container], tiers: [Int]) {
  var weight = 0
  for at, container in draft {
    tier = tiers[container.row]
    if at > 0 and tiers[draft[at - 1].row] == tier {
      fail @stack_error(container.row, "already has a container at tier {tier}")
    }

    weight += container.weight
    if weight > max_kilograms {
      fail @stack_error(container.row, "weighs over {max_kilograms.with_commas()} kg")
    }
  }
}

fn Plan.stack_error(self, row: Size, problem: Str) -> PlanError {
  PlanError { line: @grid.line(row), message: "stack {@grid.text(@cell(row, :stack))} {problem}" }
}

fn Plan.error(self, row: Size, column: Column, problem: Str) -> PlanError {
  hint.no_inline()
  cell = @grid.text(@cell(row, column))
  PlanError { line: @grid.line(row), message: "{column.name} \"{cell}\" {problem}" }
}

inline fn Plan.name(self, row: Size, column: Column) -> Span {
  name = @cell(row, column)
  if name.size() == 0 {
    fail PlanError { line: @grid.line(row), message: "{column.name} is blank" }
  }

  name
}

inline fn Plan.port(self, row: Size, route: Route) -> Port {
  cell = @cell(row, :destination)
  route.find_short(@grid.word(cell), cell.size())
    else route.find(@grid.text(cell))
    else fail @error(row, :destination, "isn't in --ports")
}

inline fn Plan.kilograms(self, row: Size, column: Column) -> Kilograms {
  if @grid.number(@cell(row, column)) is some(number) and number <= max_kilograms { return number }
  fail @error(row, column, "isn't a whole number from 0 to {max_kilograms.with_commas()}")
}

const yes_word = "yes".bytes.load_le64_padded()
const no_word = "no".bytes.load_le64_padded()

inline fn Plan.is_pinned(self, row: Size) -> Bool {
  cell = @cell(row, :pinned)
  lower_case = @grid.word(cell) | 0x20_2020
  is_yes = (cell.size() == 3) & ((lower_case & 0xff_ffff) == yes_word)
  is_no = (cell.size() == 2) & ((lower_case & 0xffff) == no_word)
  if not (is_yes | is_no | (cell.size() == 0)) {
    fail @error(row, :pinned, "isn't yes, no or blank")
  }

  is_yes
}
