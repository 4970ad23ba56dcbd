// Finds where to cut a long plan: after its header, and then only where a new stack starts.
import csv
import unicode
import ./dittos { looks_like_rows }
import ./header { Header }
import ./quotes
import ./source { Source }

// The search for a cut gives up on a stack that doesn't end within this many bytes.
const max_stack_size = 1 << 30

pub data NoCut {}

// Fails unless the header ends within the first `size` bytes.
pub fn read_header(source: Source, size: Size) -> Header {
  var start = List<u8>()
  source.read(0, min(size, source.size()), edit start)
  end = header.find_end(start) else fail NoCut {}
  Header.parse(start[..end].utf8() else fail NoCut {})
}

// Replaces what's in `bytes` with a piece of about this size. A row starts at `start`, so the
// quotes from there on show which line breaks are in a cell.
pub fn read_piece(source: Source, header: Header, start: Size, size: Size, edit bytes: List<u8>) {
  place = min(start + size, source.size())
  source.read(start, place, edit bytes)
  bytes.append(read_to_new_stack(source, header, place, quotes.ends_quoted(bytes)))
}

// Returns the bytes from this place until a stack starts, soon after it, or else the plan ends.
fn read_to_new_stack(source: Source, header: Header, place: Size, starts_quoted: Bool) -> List<u8> {
  var size = 1024, bytes = List<u8>()
  while size <= max_stack_size {
    source.read(place, min(place + size, source.size()), edit bytes)
    if find_new_stack(bytes, starts_quoted, header) is some(offset) { return bytes[..offset] }
    if place + size >= source.size() { return bytes }
    size *= 4
  }

  fail NoCut {}
}

// Returns the start of a row whose stack differs from the one before it. The first and last rows
// may be cut off, so they aren't looked at.
fn find_new_stack(bytes: [u8], starts_quoted: Bool, header: Header) -> Size? {
  // A stray quote would make the rest of the plan one piece, so this gives up at a hidden row.
  width = header.headings.size
  if quotes.any_quoted_text(bytes, starts_quoted, text => looks_like_rows(text, width)) {
    fail NoCut {}
  }

  var start = try quotes.find_row_end(bytes, starts_quoted), previous: List<u8>? = none
  while quotes.find_row_end(bytes[start..]) is some(row_size) {
    if stack_on(bytes[start..start + row_size], header) is some(name) {
      if previous is some(before) and name != before { return start }
      previous = name
    }

    start += row_size
  }

  none
}

// Returns none for a blank line, or a row whose stack can't be read.
fn stack_on(row: [u8], header: Header) -> List<u8>? {
  (text, column) = (try row.utf8(), header.position(:stack))
  if not text.has('"') {
    name = unicode.trim(try text.split(',').get(column))
    return if name.is_empty() { none } else { copy name.bytes }
  }

  rows = csv.rows(text, ',') catch _ { return none }
  copy unicode.trim(try (try rows.first()).get(column)).bytes
}
