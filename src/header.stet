// A plan's first row, which says where its columns are.
import csv
import unicode
import ./dittos { hidden_row, hides_row }
import ./quotes

pub type Column =
  | stack
  | tier
  | container
  | destination
  | weight_kg
  | limit_kg
  | pinned
  | max_inversion_kg

// The column that's added to a proposed plan, so that a flag travels with its stack.
const result_column = "stack_result"

pub const byte_order_mark = "\u{feff}"

pub data PlanError { line: Size, message: Text }

pub fn PlanError.of(error: csv.ParseError) -> PlanError {
  PlanError { line: error.line, message: "{error.kind.message()}" }
}

pub type Header {
  pub readonly text: Text,  // All that comes before the first container's row.
  pub readonly headings: List<Text>,
  pub readonly positions: [Size; Column.all.size],  // One that's left out is past the last heading.

  // Where a proposed plan has its results. That's past the last heading if the draft has none.
  pub readonly result_at: Size,
}

pub inline fn Header.position(self, column: Column) -> Size { @positions[Int(column)] }

// Only max_inversion_kg may be left out.
pub fn Header.has(self, column: Column) -> Bool { @position(column) < @headings.size }

pub fn Header.next_line(self) -> Size { @text.count("\n") + 1 }

// Returns where the header ends, or none if it goes on to the end of `bytes`.
pub fn find_end(bytes: [u8]) -> Size? {
  mark_size = if bytes.starts_with(byte_order_mark) { byte_order_mark.size } else { 0 }
  start = bytes.skip(mark_size, ascii_set("\r\n"))  // Blank lines may come before it.
  start + try quotes.find_row_end(bytes[start..])
}

// `text` is the plan as far as `find_end`.
pub fn Header.parse(text: Str) -> Header {
  var reader = csv.reader(text, ',')
  _ = reader.next() catch e { fail PlanError.of(e) }
  (headings, line) = (reader.row, reader.line)
  if hides_row(headings, headings.size) { fail PlanError { line, message: hidden_row } }

  names = headings.map(heading => unicode.trim(heading).lower_ascii())
  for at, name in names {
    if is_passed_through(name) or not names[..at].has(name) { continue }
    fail PlanError { line, message: "the header has more than one {name} column" }
  }

  var positions: [Size; Column.all.size] = [0; Column.all.size]
  for column in Column.all {
    position = names.find(column.name)
    if position is none and column is not :max_inversion_kg {
      fail PlanError { line, message: "the header has no {column.name} column" }
    }

    positions[Int(column)] = position else headings.size
  }

  // A mistyped heading would pass through, and its limits would be ignored.
  if not names.has(Column.max_inversion_kg.name)
      and names.find_where(name => name.contains("inversion")) is some(at) {
    heading = unicode.trim(headings[at])
    fail PlanError { line, message: "heading \"{heading}\" isn't max_inversion_kg" }
  }

  Header { text, headings, positions, result_at: names.find(result_column) else headings.size }
}

fn is_passed_through(name: Str) -> Bool { Column.from_name(name) is none and name != result_column }

// Returns the first row of a proposed plan.
pub fn Header.proposed(self) -> Text {
  var headings = copy @headings, writer = csv.Writer.for_programs(',', line_ending: :lf)
  if @result_at == headings.size { headings.push(result_column) }
  writer.write_row(headings)

  // A spreadsheet that wrote a byte-order mark needs it to read accents.
  mark = if @text.starts_with(byte_order_mark) { byte_order_mark } else { "" }
  "{mark}{writer.take_text()}"
}
