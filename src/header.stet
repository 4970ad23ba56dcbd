// A plan's first row, which says where its columns are.
import csv
import unicode
import ./dittos { hidden_row, hides_row }
import ./quotes

pub type Column =
  | stack
  | tier
  | container
  | destination
  | weight_kg
  | limit_kg
  | pinned
  | max_inversion_kg

// The column that's added to a proposed plan, so that a flag travels with its stack.
const result_column = "stack_result"

pub const byte_order_mark = "\u{feff}"

pub data PlanError { line: Size, message: Text }

pub fn PlanError.of(error: csv.ParseError) -> PlanError {
  PlanError { line: error.line, message: "{error.kind.message()}" }
}

pub type Header {
  pub readonly text: Text,  // All that comes before the first container's row.
  pub readonly headings: List<Text>,
  pub readonly positions: [Size; Column.all.size],  // One that's left out is past the last heading.

  // Where a proposed plan has its results. That's past the last heading if the draft has none.
  pub readonly result_at: Size,
}

pub inline fn Header.position(self, column: Column) -> Size { @positions[Int(column)] }

// Only max_inversion_kg may be left out.
pub fn Header.has(self, column: Column) -> Bool { @position(column) < @headings.size }

pub fn Header.next_line(self) -> Size { @text.count("\n") + 1 }

// Returns where the header ends, or none if it goes on to the end of `bytes`.
pub fn find_end(bytes: [u8]) -> Size? {
  mark_size = if bytes.starts_with(byte_order_mark) { byte_order_mark.size } else { 0 }
  start = bytes.skip(mark_size, ascii_set("\r\n"))  // Blank lines may come before it.
  start + try quotes.find_row_end(bytes[start..])
}

// `text` is the plan as far as `find_end`.
pub fn Header.parse(text: Str) -> Header {
  var reader = csv.reader(text, ',')
  _ = reader.next() catch e { fail PlanError.of(e) }
  (headings, line) = (reader.row, reader.line)
  names = headings.map(heading => unicode.trim(heading).lower_ascii())
  if first_mistake(headings, names) is some(message) { fail PlanError { line, message } }

  var positions: [Size; Column.all.size] = [0; Column.all.size]
  for column in Column.all {
    positions[Int(column)] = names.find(column.name) else names.size
  }

  Header { text, headings, positions, result_at: names.find(result_column) else names.size }
}

// `names` has each heading as it's compared: trimmed, and in lower case.
fn first_mistake(headings: [Text], names: [Text]) -> Text? {
  if hides_row(headings, headings.size) { return hidden_row }
  repeated_column(names) else missing_column(names) else mistyped_column(headings, names)
}

fn repeated_column(names: [Text]) -> Text? {
  for at, name in names {
    if is_passed_through(name) or not names[..at].has(name) { continue }
    return "the header has more than one {name} column"
  }

  none
}

fn missing_column(names: [Text]) -> Text? {
  for column in Column.all {
    if column is :max_inversion_kg or names.has(column.name) { continue }
    return "the header has no {column.name} column"
  }

  none
}

// A mistyped max_inversion_kg would pass through, and its limits would be ignored.
fn mistyped_column(headings: [Text], names: [Text]) -> Text? {
  if names.has(Column.max_inversion_kg.name) { return none }
  at = try names.find_where(name => name.contains("inversion"))
  "heading \"{unicode.trim(headings[at])}\" isn't max_inversion_kg"
}

fn is_passed_through(name: Str) -> Bool { Column.from_name(name) is none and name != result_column }

// Returns the first row of a proposed plan.
pub fn Header.proposed(self) -> Text {
  var headings = copy @headings, writer = csv.Writer.for_programs(',', line_ending: :lf)
  if @result_at == headings.size { headings.push(result_column) }
  writer.write_row(headings)

  // A spreadsheet that wrote a byte-order mark needs it to read accents.
  mark = if @text.starts_with(byte_order_mark) { byte_order_mark } else { "" }
  "{mark}{writer.take_text()}"
}
