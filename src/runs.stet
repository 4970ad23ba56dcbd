// Reads the usual kind of row quickly. For a few dozen rows at a time, one loop copies out the
// short cells, another converts them in vectors, and the last two build the containers and find the
// runs. Each loop is small enough for its values to stay in registers.
import ./cells
import ./grid { Grid, span_at }
import ./header { Column, Header }
import ./lists { resize }
import ./route { Route }
import ./stack { Container, Stacks, max_kilograms }

const stage_size = 64
const lanes = 8

// A column's cells in the rows that are being read. A word has a cell's first eight bytes, until
// it's converted.
data Cells {
  words: [u64; stage_size] = [0; stage_size],
  sizes: [Int; stage_size] = [0; stage_size],
}

data Stage {
  tiers: Cells = Cells {},
  ports: Cells = Cells {},
  weights: Cells = Cells {},
  limits: Cells = Cells {},
  pins: Cells = Cells {},
}

// What's known of the runs so far.
data Progress {
  run_count: Size = 0,
  name_start: Size = 0,
  name_size: Int = 0,
  tier: u64 = 0,
  has_fallen: Bool = false,  // A row's tier wasn't above that of the one before it in its run.
  total_weight: Int = 0,
}

// How far `read_usual` got.
pub type Reading =
  | checked    // Each run's tiers are rising and none is too heavy, so it's ready as a stack.
  | unchecked  // Every row was read, but a run may need sorting or have a mistake.
  | gave_up    // A row has a mistake, or a number of more than eight digits.

// Fills `runs` with a stack for each run of rows that have the same stack's name. It doesn't look
// at max_inversion_kg.
pub fn read_usual(grid: Grid, header: Header, route: Route, edit runs: Stacks) -> Reading {
  blank = Container { row: 0, port: 0, weight: 0, limit: 0, is_pinned: false }
  resize(edit runs.containers, grid.row_count, blank)
  resize(edit runs.bounds, grid.row_count + 1, 0)

  var stage = Stage {}, progress = Progress {}
  for first in 0..grid.row_count by stage_size {
    end = min(first + stage_size, grid.row_count)
    rows = Rows { grid, first, count: end - first }
    stage.gather(rows, header)
    if not stage.convert(rows.count) { return :gave_up }
    weight = stage.build(rows, header, route, edit runs.containers[first..end]) else return :gave_up
    progress.total_weight += weight
    if not progress.find_runs(rows, header, stage.tiers, edit runs.bounds) { return :gave_up }
  }

  runs.bounds[progress.run_count] = grid.row_count
  runs.bounds.truncate(progress.run_count + 1)
  if progress.has_fallen or progress.total_weight > max_kilograms { :unchecked } else { :checked }
}

type StageCount = Int where 1 <= it <= stage_size

data Rows { grid: read Grid, first: Size, count: StageCount }

inline fn Rows.each(self, visit: fn(Size, [Size])) { @grid.each_row(@first, @count, visit) }

inline fn Rows.position(self, header: Header, column: Column) -> Size {
  @grid.checked(header.position(column))
}

inline fn Cells.set(edit self, at: Size, bytes: [u8], starts: [Size], column: Size) {
  cell = span_at(starts, column)
  @words[at] = bytes.load_le64(cell.start)
  @sizes[at] = cell.size
}

fn Stage.gather(edit self, rows: Rows, header: Header) {
  (tier, port) = (rows.position(header, :tier), rows.position(header, :destination))
  (weight, limit) = (rows.position(header, :weight_kg), rows.position(header, :limit_kg))
  (pin, bytes) = (rows.position(header, :pinned), rows.grid.bytes[..])
  rows.each((at, starts) => {
    @tiers.set(at, bytes, starts, tier)
    @ports.set(at, bytes, starts, port)
    @weights.set(at, bytes, starts, weight)
    @limits.set(at, bytes, starts, limit)
    @pins.set(at, bytes, starts, pin)
  })
}

// Turns each word into a number, or a port's key. Returns false if any in the first `count` rows
// can't be.
simd fn Stage.convert(edit self, count: StageCount) -> Bool {
  var faults = [u64(0); lanes]
  for group in 0..stage_size / lanes {
    var found = [u64(0); lanes]
    @tiers.read_numbers(group, edit found)
    @weights.read_numbers(group, edit found)
    @limits.read_numbers(group, edit found)
    for lane in 0..lanes {
      at = group * lanes + lane
      @ports.words[at] = cells.key(@ports.words[at], @ports.sizes[at])
      is_answer = cells.is_yes_or_no(@pins.words[at], @pins.sizes[at])
      faults[lane] |= if at >= count { 0 } else if is_answer { found[lane] } else { 1 }
    }
  }

  faults == [u64(0); lanes]
}

inline fn Cells.read_numbers(edit self, group: Size, edit faults: [u64; lanes]) {
  for lane in 0..lanes {
    at = group * lanes + lane
    digits = cells.digits(@words[at], @sizes[at])
    faults[lane] |= cells.faults(digits)
    @words[at] = cells.value(digits)
  }
}

// Builds the containers of rows that `convert` has accepted. Returns their weight, or none if one
// isn't for a port on the route.
fn Stage.build(
  self,
  rows: Rows,
  header: Header,
  route: Route,
  edit containers: [Container],
) -> Int? {
  require containers.size <= stage_size

  var weight = 0, are_all_found = true
  first = rows.first
  for at, edit container in containers {
    port = route.find_by_key(@ports.words[at]) else {
      are_all_found = false
      0
    }

    // `convert` accepts only yes, no or blank as a pin, so the cell's size is enough to say which.
    container = Container {
      row: first + at,
      port,
      weight: Int(@weights.words[at]),
      limit: Int(@limits.words[at]),
      is_pinned: @pins.sizes[at] == "yes".size,
    }

    weight += container.weight
  }

  if are_all_found { return weight }
  column = header.position(:destination)
  for at, edit container in containers {
    container.port = try route.find(rows.grid.text(rows.grid.span(first + at, column)))
  }

  weight
}

// Returns false if a row has a blank name or id.
simd fn Progress.find_runs(
  edit self,
  rows: Rows,
  header: Header,
  tiers: Cells,
  edit bounds: [Size],
) -> Bool {
  (name, id) = (rows.position(header, :stack), rows.position(header, :container))
  (bytes, first) = (rows.grid.bytes[..], rows.first)
  var count = @run_count, last_start = @name_start, last_size = @name_size, last_tier = @tier
  var falls = 0, least_size = 1
  rows.each((at, starts) => {
    (start, size, tier) = (starts[name], span_at(starts, name).size, tiers.words[at])
    least_size = min(least_size, min(size, span_at(starts, id).size))

    // Where a run ends can't be predicted, so each row is noted, and kept only if it starts one.
    is_new = Int(size != last_size) | Int(cells.differ(bytes, last_start, start, size))
    bounds[count] = first + at
    count += is_new
    falls |= Int(tier <= last_tier) & ~is_new
    (last_start, last_size, last_tier) = (start, size, tier)
  })

  (@run_count, @name_start, @name_size, @tier) = (count, last_start, last_size, last_tier)
  @has_fallen = @has_fallen or falls != 0
  least_size > 0
}
