// Notices rows that are hidden in a quoted cell. That's legal CSV, but it's what a ditto mark on
// each of two rows turns into, and the hidden container's weight would be left out of its stack.

pub const hidden_row = "a quoted cell looks like more than one row"

// Whether a row with these cells may hold another. The header has `width` cells.
pub fn hides_row(cells: [Text], width: Size) -> Bool {
  cells.any(cell => looks_like_rows(cell, width))
}

fn looks_like_rows(cell: [u8], width: Size) -> Bool {
  cell.find_in(line_breaks) is not none and has_commas_of_row(cell, width)
}

const line_breaks = ascii_set("\r\n")

fn has_commas_of_row(text: [u8], width: Size) -> Bool {
  text.count(byte => byte == ',') >= width - 1
}
