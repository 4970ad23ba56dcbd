// Splits rows of CSV into cells. Plain rows are split where they lie, 64 bytes at a time, and any
// others go through the csv library.
import csv
import masks

// The bytes that follow the last cell, so that a cell can be read or copied in whole blocks.
pub const slack = 128

const block_size = 64

// Where a cell is among a grid's bytes.
pub data Span { start: Size, end: Size }

pub inline fn Span.size(self) -> Int { @end - @start }

pub type Grid {
  pub readonly bytes: List<u8>,     // Each cell, with one more byte after it. Then `slack`.
  pub readonly starts: List<Size>,  // Where each cell starts, and where one more would.
  pub readonly width: Size,
  pub readonly row_count: Size,

  // A plain grid's cells have only printable ASCII that never needs quotes.
  pub readonly is_plain: Bool,
  may_have_spaces: Bool,
  first_line: Size,
  lines: List<Size> = [],  // Each row's line, unless the grid is plain.

  // The mistake that came after the last of these rows.
  pub readonly error: csv.ParseError? = none,
}

// Splits `body`, which is whole rows. `header` is the text before it, and has `width` cells.
pub fn Grid.read(header: Str, width: Size, take body: List<u8>) -> Grid {
  var bytes = body, survey = Survey.of(edit bytes)
  if survey.has_odd_bytes and has_only_crlf_rows(bytes) {
    bytes = bytes.replace("\r\n", "\n")
    survey = Survey.of(edit bytes)
  }

  if not survey.has_odd_bytes and survey.cell_count == survey.row_count * width {
    starts = survey.starts()
    if ends_each_row(bytes, starts, width) {
      bytes.grow_by(slack, 0)
      return Grid {
        bytes,
        starts,
        width,
        row_count: survey.row_count,
        is_plain: true,
        may_have_spaces: survey.has_spaces,
        first_line: header.count("\n") + 1,
      }
    }
  }

  parse(header, width, bytes)
}

// Whether each CR is part of a row's ending.
fn has_only_crlf_rows(bytes: [u8]) -> Bool {
  bytes.has('\r') and not bytes.has('"') and not bytes.contains("\r\r\n")
}

fn ends_each_row(bytes: [u8], starts: [Size], width: Size) -> Bool {
  var has_ended = true, next = width
  while next < starts.size {
    has_ended = has_ended & (bytes[starts[next] - 1] == '\n')
    next += width
  }

  has_ended
}

// What a first look at some rows finds.
data Survey {
  separators: List<u64>,  // A bit for each comma and LF.
  cell_count: Size,
  row_count: Size,
  has_spaces: Bool,
  has_odd_bytes: Bool,
}

// Also ends the last row, if it has no ending.
fn Survey.of(edit bytes: List<u8>) -> Survey {
  // An LF would make a stray CR look like part of an ending.
  if bytes.last() is some(last) and last != '\n' and last != '\r' { bytes.push('\n') }

  size = bytes.size
  bytes.grow_to(size.round_up(block_size), '.')
  survey = survey_blocks(bytes)
  bytes.truncate(size)
  survey
}

simd fn survey_blocks(bytes: [u8]) -> Survey {
  var separators = List<u64>.filled(bytes.size / block_size, 0), cell_count = 0, row_count = 0
  var spaces = [u8(0); 32], odd = [u8(0); 32]
  for index, edit found in separators {
    block = bytes[index * block_size..index * block_size + block_size]
    line_ends = masks.bitmask_x64(at => block[at] == '\n')
    found = masks.bitmask_x64(at => block[at] == ',') | line_ends
    cell_count += found.count_ones()
    row_count += line_ends.count_ones()
    for half in 0..2 {
      for at in 0..32 {
        byte = block[32 * half + at]
        spaces[at] |= if byte == ' ' { 0xff } else { 0 }
        odd[at] |= if is_odd(byte) { 0xff } else { 0 }
      }
    }
  }

  Survey {
    separators,
    cell_count,
    row_count,
    has_spaces: spaces != [u8(0); 32],
    has_odd_bytes: odd != [u8(0); 32],
  }
}

// A backslash is here because the csv library quotes `\.` at the start of a row.
inline fn is_odd(byte: u8) -> Bool {
  is_printable = (byte -% ' ') <= '~' - ' '
  (not (is_printable | (byte == '\n'))) | (byte == '"') | (byte == '\\')
}

simd fn Survey.starts(self) -> List<Size> {
  // Taking a fixed number from each block saves a branch that can't be predicted. Any that aren't
  // real are overwritten by the next block's.
  at_once = 12
  var starts = List<Size>.filled(@cell_count + 1 + block_size, 0), count: Size = 1
  for index, found in @separators {
    edit slots = starts[count..count + block_size]
    after = index * block_size + 1
    var left = found
    for slot in 0..at_once {
      slots[slot] = after + masks.first_set_bit(left)
      left = masks.clear_first_set_bit(left)
    }

    for slot in at_once..found.count_ones() {
      slots[slot] = after + masks.first_set_bit(left)
      left = masks.clear_first_set_bit(left)
    }

    count += found.count_ones()
  }

  starts.truncate(count)
  starts
}

fn parse(header: Str, width: Size, body: [u8]) -> Grid {
  var grid = Grid {
    bytes: [],
    starts: [0],
    width,
    row_count: 0,
    is_plain: false,
    may_have_spaces: true,
    first_line: 0,
  }

  grid.add_rows(header, body) catch e { grid.error = e }
  grid.bytes.grow_by(slack, 0)
  grid
}

fn Grid.add_rows(edit self, header: Str, body: [u8]) {
  text = concat([header.bytes, body]).into_text()
    else fail csv.ParseError { line: 1, kind: :invalid_utf8 }

  var reader = csv.named_reader(text, ',')
  while reader.next() {
    for cell in reader.row {
      @bytes.extend(cell)
      @bytes.push(',')
      @starts.push(@bytes.size)
    }

    @lines.push(reader.line)
    @row_count += 1
  }
}

pub fn Grid.line(self, row: Size) -> Size {
  if @is_plain { @first_line + row } else { @lines[row] }
}

pub inline fn Grid.span(self, row: Size, column: Size) -> Span {
  cell = row * @width + column
  Span { start: @starts[cell], end: @starts[cell + 1] - 1 }
}

// Returns a copy without the spaces around its cells, or none if they have no spaces.
pub fn Grid.trimmed(self) -> Grid? {
  if not @may_have_spaces { return none }

  var bytes = List<u8>(), starts: List<Size> = [0]
  bytes.reserve(@bytes.size)
  starts.reserve(@starts.size)
  for cell in 1..@starts.size {
    bytes.extend(@bytes[@starts[cell - 1]..@starts[cell] - 1].trim())
    bytes.push(',')
    starts.push(bytes.size)
  }

  if bytes.size + slack == @bytes.size { return none }
  bytes.grow_by(slack, 0)
  Grid { ..self, bytes, starts, may_have_spaces: false }
}

pub inline fn Grid.get(self, span: Span) -> [u8] { @bytes[span.start..span.end] }

pub fn Grid.text(self, span: Span) -> Str {
  @get(span).utf8() else panic("a grid's cells are UTF-8")
}

// Returns a cell's first sixteen bytes, with zeros after its end.
pub inline fn Grid.head(self, span: Span) -> (u64, u64) {
  (low, high) = head_masks[min(span.size(), 16)]
  window = @bytes[span.start..span.start + 16]
  (window.load_le64(0) & low, window.load_le64(8) & high)
}

const head_masks: List<(u64, u64)> =
  List.filled_by(17, size => (low_bytes(size), low_bytes(size - 8)))

fn low_bytes(count: Int) -> u64 {
  if count >= 8 { u64.max_value() } else { (u64(1) << (8 * max(count, 0))) - 1 }
}

// Copies a span to `out[at..]`, and returns where it ends. It may overwrite up to `slack` bytes
// after that, so `out` needs room for them.
pub inline fn Grid.copy_to<block>(self, span: Span, edit out: [u8], at: Size) -> Size {
  if span.size() <= block {
    out[at..at + block].copy_from(@bytes[span.start..span.start + block])
  } else {
    out[at..at + span.size()].copy_from(@get(span))
  }

  at + span.size()
}
