// Finds where to cut a long plan: after its header, and then only where a new stack starts.
import csv
import unicode
import ./header { Header }
import ./dittos { looks_like_rows }
import ./source { Source }

// The search for a cut gives up on a stack that doesn't end within this many bytes.
const max_stack_size = 1 << 30

pub data NoCut {}

// Fails unless the header ends within the first `size` bytes.
pub fn read_header(source: Source, size: Size) -> Header {
  var start = List<u8>()
  source.read(0, min(size, source.size()), edit start)
  end = header.find_end(start) else fail NoCut {}
  Header.parse(start[..end].utf8() else fail NoCut {})
}

// Replaces what's in `bytes` with a piece of about this size. A row starts at `start`, so the
// quotes from there on show which line breaks are in a cell.
pub fn read_piece(source: Source, header: Header, start: Size, size: Size, edit bytes: List<u8>) {
  place = min(start + size, source.size())
  source.read(start, place, edit bytes)
  bytes.append(read_to_new_stack(source, header, place, has_open_quote(bytes)))
}

simd fn has_open_quote(bytes: [u8]) -> Bool {
  var is_open = u8(0)
  for byte in bytes { is_open ^= u8(byte == '"') }
  is_open == 1
}

// Returns the bytes from this place until a stack starts, soon after it, or else the plan ends.
fn read_to_new_stack(source: Source, header: Header, place: Size, starts_quoted: Bool) -> List<u8> {
  var size = 1024, bytes = List<u8>()
  while size <= max_stack_size {
    source.read(place, min(place + size, source.size()), edit bytes)
    if find_new_stack(bytes, starts_quoted, header) is some(offset) { return bytes[..offset] }
    if place + size >= source.size() { return bytes }
    size *= 4
  }

  fail NoCut {}
}

// Returns the start of a row whose stack differs from the one before it. The first and last rows
// may be cut off, so they aren't looked at.
fn find_new_stack(bytes: [u8], starts_quoted: Bool, header: Header) -> Size? {
  starts = row_starts(bytes, starts_quoted, header.headings.size)
  var previous: List<u8>? = none
  for next in 1..starts.size {
    start = starts[next - 1]
    name = stack_on(bytes[start..starts[next]], header) else continue
    if previous is some(before) and name != before { return start }
    previous = name
  }

  none
}

// Returns the position after each LF that isn't in a quoted cell.
fn row_starts(bytes: [u8], starts_quoted: Bool, width: Size) -> List<Size> {
  var starts = List<Size>(), is_quoted = starts_quoted, at = 0
  for part in bytes.split('"') {
    if not is_quoted {
      for offset, byte in part {
        if byte == '\n' { starts.push(at + offset + 1) }
      }
    } else if looks_like_rows(part, width) {
      fail NoCut {}  // Otherwise a stray quote would make the rest of the plan one piece.
    }

    (is_quoted, at) = (not is_quoted, at + part.size + 1)
  }

  starts
}

// Returns none for a blank line, or a row whose stack can't be read.
fn stack_on(row: [u8], header: Header) -> List<u8>? {
  (text, column) = (try row.utf8(), header.position(:stack))
  if not text.has('"') {
    name = unicode.trim(try text.split(',').get(column))
    return if name.is_empty() { none } else { copy name.bytes }
  }

  rows = csv.rows(text, ',') catch _ { return none }
  copy unicode.trim(try (try rows.first()).get(column)).bytes
}
