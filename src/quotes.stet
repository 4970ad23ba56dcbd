// Says which of a plan's bytes are in a quoted cell, without reading the cells.
//
// Each quote either opens or closes one. A quote in a cell's text is written twice, which closes
// the cell and opens it again at once. `starts_quoted` says whether the first byte is in a quoted
// cell.

pub simd fn ends_quoted(bytes: [u8], starts_quoted: Bool = false) -> Bool {
  var is_quoted = u8(starts_quoted)
  for byte in bytes { is_quoted ^= u8(byte == '"') }
  is_quoted == 1
}

// Returns the position after the first LF that isn't in a quoted cell.
pub fn find_row_end(bytes: [u8], starts_quoted: Bool = false) -> Size? {
  var end: Size = 0, is_quoted = starts_quoted
  while bytes[end..].find('\n') is some(line_size) {
    is_quoted = ends_quoted(bytes[end..end + line_size], is_quoted)
    end += line_size + 1
    if not is_quoted { return end }
  }

  none
}

// Whether any text that's in quotes passes the check. The last may have no closing quote.
pub fn any_quoted_text(bytes: [u8], starts_quoted: Bool, check: fn([u8]) -> Bool) -> Bool {
  var is_quoted = starts_quoted
  for text in bytes.split('"') {
    if is_quoted and check(text) { return true }
    is_quoted = not is_quoted
  }

  false
}

test find_row_end {
  "a,b\nc\n", false            => 4
  "\"a\n\"\"b\n\",c\nd", false => 11
  "a\nb\"\nc", true            => 5
  "a,\"b\nc\n", false          => none
}

test "only text that's in quotes is checked" {
  (wanted, is_quoted) = each(("a,", false), ("b", true), (",c,", false), ("d", true))
  starts_quoted = each(false, true)
  expect any_quoted_text(`a,"b",c,"d`, starts_quoted, text => text == wanted.bytes)
    == (is_quoted != starts_quoted)
}
