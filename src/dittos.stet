// Notices rows that are hidden in a quoted cell. That's legal CSV, but it's what a ditto mark on
// each of two rows turns into, and the hidden container's weight would be left out of its stack.

pub const hidden_row = "a quoted cell looks like more than one row"

const line_breaks = ascii_set("\r\n")

// Whether a row with these cells may hold another. The header has `width` cells.
pub fn hides_row(cells: [Text], width: Size) -> Bool {
  cells.any(cell => looks_like_rows(cell, width)) or is_rows_with_dittos(cells, width)
}

pub fn looks_like_rows(cell: [u8], width: Size) -> Bool {
  if cell.size < width { return false }  // Most cells are too short to be worth searching.
  cell.find_in(line_breaks) is not none and has_commas_of_row(cell, width)
}

// Ditto marks side by side share a row's commas among several cells, so that no one cell has them
// all. Here two rows of five cells are read as one, in which each mark opens or closes a cell:
//
//     a,1,",","
//     b,2,",","
//
// Its cells are `a`, `1`, `,`, `\nb,2,` and `,`. Joining those that may follow a ditto mark, with a
// blank for each other, gives `,,,,\nb,2,,,`. That's the lines as they were typed, less some text,
// and both have a whole row's commas.
fn is_rows_with_dittos(cells: [Text], width: Size) -> Bool {
  if cells.count(cell => may_follow_ditto(cell)) < 2 { return false }
  typed = cells.map(cell => if may_follow_ditto(cell) { cell } else { "" }).join(",")
  typed.split_in(line_breaks).filter(line => has_commas_of_row(line, width)).size > 1
}

expect is_rows_with_dittos(["a", "1", ",", "\nb,2,", ","], 5)

// Whether the quote that opened this cell stood alone, as a ditto mark does.
fn may_follow_ditto(cell: Str) -> Bool { cell.get(0) is some(',' | '\r' | '\n') }

fn has_commas_of_row(text: [u8], width: Size) -> Bool {
  text.count(byte => byte == ',') >= width - 1
}
