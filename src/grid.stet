// Splits rows of CSV into cells. Plain rows are split where they lie, 64 bytes at a time, and any
// others go through the csv library.
import csv
import masks
import unicode
import ./dittos { hidden_row, hides_row }
import ./header { PlanError, byte_order_mark }

// The bytes that follow the last cell, so that a cell can be read or copied in whole blocks.
pub const slack = 128

const block_size = 64

// Where some bytes are. Plain Ints cost no guards in the loops that work these out.
pub data Span { start: Int, size: Int }

pub inline fn Span.end(self) -> Int { @start + @size }

pub type Grid {
  pub readonly bytes: List<u8>,     // Each cell, with one more byte after it. Then `slack`.
  pub readonly starts: List<Size>,  // Where each cell starts, and where one more would.
  pub readonly width: Size,
  pub readonly row_count: Size,

  // A plain grid's cells have only printable ASCII that never needs quotes.
  pub readonly is_plain: Bool,
  may_have_spaces: Bool,
  first_line: Size,
  lines: List<Size> = [],  // Each row's line, unless the grid is plain.

  // The mistake that came after the last of these rows.
  pub readonly error: PlanError? = none,
}

// Splits `body`, which is whole rows. It starts on the plan's `first_line`, and each row should
// have `width` cells. `spare` is a list whose memory can be reused.
pub fn Grid.read(
  first_line: Size,
  width: Size,
  take body: List<u8>,
  take spare: List<Size> = [],
) -> Grid {
  var bytes = body, starts = spare, survey = split(edit bytes, edit starts)
  if survey.has_odd_bytes and has_only_crlf_rows(bytes) {
    bytes = bytes.replace("\r\n", "\n")
    survey = split(edit bytes, edit starts)
  }

  is_plain = not survey.has_odd_bytes
    and starts.size - 1 == survey.row_count * width
    and ends_each_row(bytes, starts, width)
  if not is_plain { return parse(first_line, width, bytes) }

  bytes.grow_by(slack, 0)
  Grid {
    bytes,
    starts,
    width,
    row_count: survey.row_count,
    is_plain,
    may_have_spaces: survey.has_spaces,
    first_line,
  }
}

// Returns the grid's bytes and starts, for their memory to be reused.
pub fn Grid.into_lists(take self) -> (List<u8>, List<Size>) { (take @bytes, take @starts) }

// Whether each CR is part of a row's ending.
fn has_only_crlf_rows(bytes: [u8]) -> Bool {
  bytes.has('\r') and not bytes.has('"') and not bytes.contains("\r\r\n")
}

fn ends_each_row(bytes: [u8], starts: [Size], width: Size) -> Bool {
  require width > 0

  for next in width..starts.size by width {
    if bytes[starts[next] - 1] != '\n' { return false }
  }

  true
}

data Survey { row_count: Size, has_spaces: Bool, has_odd_bytes: Bool }

// Fills `starts` with 0, and then the position after each comma and LF. It also ends the last row,
// if that has no ending.
fn split(edit bytes: List<u8>, edit starts: List<Size>) -> Survey {
  // An LF would make a stray CR look like part of an ending.
  if bytes.last() is some(last) and last != '\n' and last != '\r' { bytes.push('\n') }

  size = bytes.size
  bytes.grow_to(size.round_up(block_size), '.')
  survey = split_blocks(bytes, edit starts)
  bytes.truncate(size)
  survey
}

// Taking a fixed number of starts from each block saves a branch that can't be predicted. Any that
// aren't real are overwritten by the next block's.
const usual_starts = 12

// `starts` is given room before each stretch of this many bytes.
const stretch_size = 16 * block_size

simd fn split_blocks(bytes: [u8], edit starts: List<Size>) -> Survey {
  var count: Size = 1, row_count = 0, spaces = [u8(0); block_size], odd = [u8(0); block_size]
  starts.grow_to(1, 0)
  starts[0] = 0
  for stretch in 0..bytes.size by stretch_size {
    starts.grow_to(count + stretch_size, 0)
    edit room = starts[..]
    for start in stretch..min(stretch + stretch_size, bytes.size) by block_size {
      block = bytes[start..start + block_size]
      for at in 0..block_size {
        spaces[at] |= if block[at] == ' ' { 0xff } else { 0 }
        odd[at] |= if is_odd(block[at]) { 0xff } else { 0 }
      }

      line_ends = masks.bitmask_x64(at => block[at] == '\n')
      separators = masks.bitmask_x64(at => block[at] == ',') | line_ends
      list_bits(separators, start + 1, edit room[count..count + block_size])
      count += separators.count_ones()
      row_count += line_ends.count_ones()
    }
  }

  starts.truncate(count)
  none_found = [u8(0); block_size]
  Survey { row_count, has_spaces: spaces != none_found, has_odd_bytes: odd != none_found }
}

inline fn list_bits(bits: u64, offset: Size, edit slots: [Size]) {
  var left = bits
  for slot in 0..usual_starts {
    slots[slot] = offset + masks.first_set_bit(left)
    left = masks.clear_first_set_bit(left)
  }

  for slot in usual_starts..bits.count_ones() {
    slots[slot] = offset + masks.first_set_bit(left)
    left = masks.clear_first_set_bit(left)
  }
}

// A backslash is here because the csv library quotes `\.` at the start of a row.
inline fn is_odd(byte: u8) -> Bool {
  is_printable = (byte -% ' ') <= '~' - ' '
  (not (is_printable | (byte == '\n'))) | (byte == '"') | (byte == '\\')
}

fn parse(first_line: Size, width: Size, body: [u8]) -> Grid {
  var grid = Grid {
    bytes: [],
    starts: [0],
    width,
    row_count: 0,
    is_plain: false,
    may_have_spaces: true,
    first_line,
  }

  grid.add_rows(body) catch e {
    error = match e {
      csv.ParseError(error) => PlanError.of(error)
      PlanError(error) => error
    }

    grid.error = PlanError { ..error, line: grid.line_in_plan(error.line) }
  }

  grid.bytes.grow_by(slack, 0)
  grid
}

// A mistake's line is counted from the start of `body`.
fn Grid.add_rows(edit self, body: [u8]) {
  text = body.utf8() else fail csv.ParseError { line: 1, kind: :invalid_utf8 }

  // The reader drops a leading byte-order mark. Here that's part of a cell, so it's given another.
  marked = if text.starts_with(byte_order_mark) { "{byte_order_mark}{text}" } else { "" }
  var reader = csv.reader(if marked.is_empty() { text } else { marked[..] }, ',')
  while reader.next() {
    (cells, line) = (reader.row[..], reader.line)
    if hides_row(cells, @width) { fail PlanError { line, message: hidden_row } }
    if cells.size != @width { fail csv.ParseError { line, kind: :wrong_cell_count } }

    for cell in cells {
      @bytes.extend(cell)
      @bytes.push(',')
      @starts.push(@bytes.size)
    }

    @lines.push(@line_in_plan(line))
    @row_count += 1
  }
}

fn Grid.line_in_plan(self, line_in_body: Size) -> Size { @first_line + line_in_body - 1 }

pub fn Grid.line(self, row: Size) -> Size {
  if @is_plain { @first_line + row } else { @lines[row] }
}

// One column of a grid. A loop that has one in a local needn't go back to the grid for each cell.
pub data GridColumn { bytes: [u8], starts: [Size], width: Size }

pub inline fn Grid.column(self, position: Size) -> GridColumn {
  GridColumn { bytes: @bytes, starts: @starts[min(position, @starts.size)..], width: @width }
}

pub inline fn GridColumn.span(self, row: Int) -> Span { span_at(@starts, row * @width) }

pub inline fn span_at(starts: [Size], cell: Int) -> Span {
  Span { start: starts[cell], size: starts[cell + 1] - starts[cell] - 1 }
}

// Where a cell starts. It ends a byte before the next one's start.
pub spec fn Grid.start_of(self, row: Int, column: Int) -> Int {
  @starts.get(row * @width + column) else 0
}

pub spec fn Grid.between(self, start: Int, end: Int) -> [u8] {
  if 0 <= start <= end <= @bytes.size { @bytes[start..end] } else { [] }
}

pub spec fn Grid.cell(self, row: Int, column: Int) -> [u8] {
  @between(@start_of(row, column), @start_of(row, column + 1) - 1)
}

pub inline fn Grid.span(self, row: Size, column: Size) -> Span { @column(column).span(row) }

// Calls `visit` for each of these rows, with its place among them and a list that begins with the
// starts of its cells.
pub inline fn Grid.each_row(self, first: Size, count: Size, visit: fn(Size, [Size])) {
  width = @width
  var rest = @starts[first * width..]
  for at in 0..count {
    invariant (first + at) * width <= @starts.size and rest == @starts[(first + at) * width..]

    if rest.size <= width { panic("each row has all its cells") }
    visit(at, rest)
    rest = rest[width..]
  }
}

// Returns the position of a column, having tested it so that the loop that uses it needn't.
pub inline fn Grid.checked(self, position: Int) -> Size {
  if not (0 <= position < @width) { panic("a grid is as wide as its header") }
  position
}

// Returns a copy without the spaces around its cells, or none if they have no spaces.
pub fn Grid.trimmed(self) -> Grid? {
  if not @may_have_spaces { return none }

  var bytes = List<u8>(), starts: List<Size> = [0]
  bytes.reserve(@bytes.size)
  starts.reserve(@starts.size)
  for cell in 1..@starts.size {
    bytes.extend(@without_spaces(span_at(@starts, cell - 1)))
    bytes.push(',')
    starts.push(bytes.size)
  }

  if bytes.size + slack == @bytes.size { return none }
  bytes.grow_by(slack, 0)
  Grid { ..self, bytes, starts, may_have_spaces: false }
}

inline fn Grid.without_spaces(self, cell: Span) -> [u8] {
  if @is_plain { @get(cell).trim() } else { unicode.trim(@text(cell)).bytes }
}

pub inline fn Grid.get(self, span: Span) -> [u8] { @bytes[span.start..span.end()] }

pub fn Grid.text(self, span: Span) -> Str {
  @get(span).utf8() else panic("a grid's cells are UTF-8")
}

// Copies a span to `out[at..]`, and returns where it ends. One that fits in a block is copied as a
// whole block, which is quicker, so there has to be room for that on both sides.
pub inline fn copy_span<block>(bytes: [u8], span: Span, edit out: [u8], at: Int) -> Int {
  claim 0 <= span.start <= span.start + span.size <= bytes.size
  claim 0 <= at <= result <= out.size
    and out[..result] == (old out)[..at] + bytes[span.start..span.start + span.size]

  if 0 <= span.size <= block {
    out[at..at + block].copy_from(bytes[span.start..span.start + block])
  } else {
    out[at..at + span.size].copy_from(bytes[span.start..span.end()])
  }

  at + span.size
}
