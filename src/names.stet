// Says which names look alike. A planner would take two such names for one.
import unicode
import ./grid { Grid, Span, slack, span_at }

// Two names look alike exactly if they have the same key.
fn key(name: Str) -> Text {
  var visible = ""
  for each_one in name.chars {
    if unicode.is_default_ignorable(each_one) { continue }
    visible.push_char(if each_one.is_space() { ' ' } else { each_one })
  }

  unicode.name_key(visible)
}

// The keys of some names, one after another. Each has one more byte after it, and `slack` follows.
pub type Keys { pub readonly bytes: List<u8>, starts: List<Size> }

// The names are in this column, in the rows that `row_of` gives for `0..count`. The grid's cells
// have no spaces around them.
pub inline fn Keys.of(grid: Grid, column: Size, count: Size, row_of: fn(Size) -> Size) -> Keys {
  names = grid.column(column)
  var bytes = List<u8>(), starts = List<Size>.filled(count + 1, 0)
  for at in 0..count {
    name = names.span(row_of(at))

    // The key of printable ASCII is just its lower case, which is made below for all at once.
    if grid.is_plain or grid.get(name).all(byte => byte is ' '..='~') {
      bytes.extend(grid.get(name))
    } else {
      bytes.extend(key(grid.text(name)))
    }

    bytes.push(',')
    starts[at + 1] = bytes.size
  }

  bytes.grow_by(slack, 0)
  make_lower_ascii(edit bytes)
  Keys { bytes, starts }
}

simd fn make_lower_ascii(edit bytes: [u8]) {
  for edit byte in bytes { byte = byte.lower_ascii() }
}

pub inline fn Keys.span(self, at: Size) -> Span { span_at(@starts, at) }

pub inline fn Keys.get(self, at: Size) -> [u8] { @bytes[@starts[at]..@starts[at + 1] - 1] }

// Returns the name in quotes, with each invisible character and unusual space written as its code.
pub fn quoted(name: Str) -> Text {
  var text = ""
  for each_one in name.chars {
    if unicode.is_default_ignorable(each_one) or (each_one.is_space() and each_one != ' ') {
      text.add("<U+{Int(each_one).hex(4).upper_ascii()}>")
    } else {
      text.push_char(each_one)
    }
  }

  "\"{text}\""
}
