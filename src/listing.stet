// Holds the rows of one of the report's long tables, compactly, until every row has been seen and
// the columns' widths are known. They're laid out just as `unicode.format_table` would do it.
//
// A row has a stack's name, then some marks, and then a remark.
import leb128
import unicode { Align }
import ./decision { Verdict }
import ./grid { Grid, GridColumn, Span, copy_span, slack }
import ./ordering { Ordering }

const max_marks = 4
const gap = 2  // The spaces between two columns.
const block = 32
const short_cell = 16

// A short cell: a position among `labels`, or a count that has been put after them.
pub type Mark = Size

const labels: List<Str> = Verdict.all.map(verdict => verdict.name)
  + Ordering.all.map(ordering => ordering.title)
  + ["overloads"]

pub fn verdict_mark(verdict: Verdict) -> Mark { Int(verdict) }
pub fn ordering_mark(ordering: Ordering) -> Mark { Verdict.all.size + Int(ordering) }
pub fn overloads_mark() -> Mark { labels.size - 1 }
pub fn count_mark(count: Size) -> Mark { labels.size + count }

fn mark_text(mark: Mark) -> Text {
  if mark < labels.size { labels[mark] } else { (mark - labels.size).with_commas() }
}

// Nearly all marks but kilograms are below this, and their text is looked up.
const common_marks = 128
const common_widths: List<Size> = List.filled_by(common_marks, mark => mark_text(mark).size)

inline fn mark_width(mark: Mark) -> Size {
  if mark < common_marks { return common_widths[mark] }
  ShortCount.of(mark - labels.size)?.size else mark_text(mark).size
}

pub type Listing {
  pub readonly row_count: Size = 0,

  // Each row's name and remark. The first `text_size` bytes are in use, and `slack` more follow.
  text: List<u8> = [],
  text_size: Size = 0,

  // For each row, in LEB128: its name's size and width, its marks, and its remark's size.
  numbers: List<u8> = [],
  name_width: Size = 0,
  mark_widths: [Size; max_marks] = [0; max_marks],
  remark_start: Size = 0,
}

pub fn Listing.new() -> Listing { Listing {} }

pub inline fn Listing.start_row(edit self, grid: Grid, name: Span, marks: [Mark]) {
  start = @text_size
  @add_cell(grid, name)
  size = @text_size - start
  width = if grid.is_plain { size } else { display_width(@text[start..@text_size]) }
  @name_width = max(@name_width, width)
  @add_number(size)
  @add_number(width)
  for column, mark in marks {
    @mark_widths[column] = max(@mark_widths[column], mark_width(mark))
    @add_number(mark)
  }

  @remark_start = @text_size
}

pub inline fn Listing.end_row(edit self) {
  @add_number(@text_size - @remark_start)
  @row_count += 1
}

inline fn Listing.add_number(edit self, number: Int) {
  if number < 0x80 { @numbers.push(u8(number)) } else { leb128.put(edit @numbers, u64(number)) }
}

inline fn Listing.make_room(edit self, size: Int) {
  if @text_size + size + slack > @text.size { @text.grow_to(2 * (@text_size + size + slack), 0) }
}

// Adds printable text to the row's remark.
pub inline fn Listing.add(edit self, text: [u8]) {
  @make_room(text.size)
  @text[@text_size..@text_size + text.size].copy_from(text)
  @text_size += text.size
}

// Adds one of the plan's cells, with whatever isn't safe to print replaced.
pub inline fn Listing.add_cell(edit self, grid: Grid, cell: Span) {
  if grid.is_plain {
    @make_room(cell.size)
    @text_size = copy_span<16>(grid.bytes, cell, edit @text, @text_size)
  } else {
    @add_odd_cell(grid.text(cell))
  }
}

// Adds the cell that `row_of` picks from this column for each item, with spaces between them.
pub inline fn Listing.add_cells<T>(
  edit self,
  grid: Grid,
  column: Size,
  items: [T],
  row_of: fn(T) -> Size,
) {
  if grid.is_plain and @add_short_cells(grid.column(column), items, row_of) { return }
  for at, item in items {
    if at > 0 { @add(" ") }
    @add_cell(grid, grid.span(row_of(item), column))
  }
}

// Returns false, having added nothing, if any cell is long.
inline fn Listing.add_short_cells<T>(
  edit self,
  cells: GridColumn,
  items: [T],
  row_of: fn(T) -> Size,
) -> Bool {
  require not items.is_empty()

  @make_room(items.size * short_cell)
  edit room = @text[..]
  var at: Int = @text_size
  for item in items {
    cell = cells.span(row_of(item))
    if not (0 <= cell.size < short_cell) { return false }
    edit slot = room[at..at + short_cell]
    slot.copy_from(cells.bytes[cell.start..cell.start + short_cell])
    slot[cell.size] = ' '
    at += cell.size + 1
  }

  @text_size = at - 1
  true
}

fn Listing.add_odd_cell(edit self, cell: Str) {
  if cell.bytes.all(byte => byte is ' '..='~') { return @add(cell) }
  @add(unicode.format_table([[cell]], []).trim_suffix("\n"))
}

fn display_width(text: [u8]) -> Size {
  unicode.display_width(text.utf8() else panic("a name is UTF-8"))
}

// Adds a number with commas.
pub inline fn Listing.add_count(edit self, count: Size) {
  short = ShortCount.of(count) else return @add(count.with_commas())
  @make_room(8)
  @text.store_le64(@text_size, short.word)
  @text_size += short.size
}

// A number under a million, with its comma, as the first `size` bytes of a word.
data ShortCount { word: u64, size: Size }

inline fn ShortCount.of(count: Size) -> ShortCount? {
  if count >= 1_000_000 { return none }

  // All of "ddd,ddd" is made, and the leading zeros are shifted out, with the comma if need be.
  word = three_digits(count / 1000) | (u64(',') << 24) | (three_digits(count % 1000) << 32)
  skipped = Int(count < 100_000)
    + Int(count < 10_000)
    + 2 * Int(count < 1000)
    + Int(count < 100)
    + Int(count < 10)
  ShortCount { word: word >> (8 * skipped), size: 7 - skipped }
}

inline fn three_digits(number: Int) -> u64 {
  u64(number / 100 + ((number / 10 % 10) << 8) + ((number % 10) << 16)) | 0x30_3030
}

// Returns the rows, in a listing that has no room to spare. This one is left empty, to be reused.
pub fn Listing.take_rows(edit self) -> Listing {
  if @row_count == 0 { return Listing {} }
  rows = Listing {
    row_count: @row_count,
    text: @text[..@text_size + slack],
    text_size: @text_size,
    numbers: @numbers[..],
    name_width: @name_width,
    mark_widths: @mark_widths,
  }

  @numbers.clear()
  self = Listing { text: @text.take(), numbers: @numbers.take() }
  rows
}

// A column of marks. `common` has each common mark's text, padded to the column and its gap.
type MarkColumn { width: Size, align: Align, common: List<[u8; block]> }

fn MarkColumn.new(width: Size, align: Align) -> MarkColumn {
  common = List.filled_by(common_marks, mark => {
    var padded = [u8(' '); block]
    text = mark_text(mark)
    start = if align is :right { max(width - text.size, 0) } else { 0 }
    padded[start..start + text.size].copy_from(text)
    padded
  })

  MarkColumn { width, align, common }
}

fn MarkColumn.padded(self, text: Str) -> Text {
  aligned = if @align is :right { text.pad_start(@width) } else { text.pad_end(@width) }
  aligned.pad_end(@width + gap)
}

pub data Headings { name: Str, marks: List<(Str, Align)>, remark: Str }

// The columns of a table that's made of several listings.
pub type Layout { name_width: Size, columns: List<MarkColumn>, pub readonly header_row: Text }

pub fn Layout.new(headings: Headings, listings: [read Listing]) -> Layout {
  name_width = max(headings.name.size, listings.map(listing => listing.name_width).max() else 0)
  var columns = List<MarkColumn>(), header_row = headings.name.pad_end(name_width + gap)
  for at, (heading, align) in headings.marks {
    widest = listings.map(listing => listing.mark_widths[at]).max() else 0
    column = MarkColumn.new(max(heading.size, widest), align)
    header_row.add(column.padded(heading))
    columns.push(column)
  }

  Layout { name_width, columns, header_row: "{header_row}{headings.remark}\n" }
}

// Returns at least the size of the listing's lines.
pub fn Layout.room_for(self, listing: Listing) -> Size {
  most_added = @name_width + gap + @columns.sum(column => column.width + gap) + 1
  listing.text_size + listing.row_count * most_added
}

pub fn Layout.lines(self, listings: [read Listing]) -> List<u8> {
  var out = List<u8>.filled(listings.sum(listing => @room_for(listing)) + slack, 0), size = 0
  for listing in listings { size += @write(listing, edit out[size..]) }
  out.truncate(size)
  out
}

// Writes the listing's lines at the start of `out`, and returns their size.
simd fn Layout.write(self, listing: Listing, edit out: [u8]) -> Int {
  (text, numbers, columns) = (listing.text[..], listing.numbers[..], @columns[..])
  name_room = @name_width + gap
  var at = 0, text_at = 0, numbers_at = 0
  for _ in 0..listing.row_count {
    name = Span { start: text_at, size: next_number(numbers, edit numbers_at) }
    at = copy_span<block>(text, name, edit out, at)

    spaces = name_room - next_number(numbers, edit numbers_at)
    if spaces <= block { out[at..at + block].fill(' ') } else { out[at..at + spaces].fill(' ') }
    at += spaces

    for column in columns {
      mark = next_number(numbers, edit numbers_at)
      if mark < common_marks {
        out[at..at + block].copy_from(column.common[mark])
      } else {
        column.write_uncommon(mark, edit out[at..])
      }

      at += column.width + gap
    }

    remark = Span { start: name.end(), size: next_number(numbers, edit numbers_at) }
    at = copy_span<slack>(text, remark, edit out, at)
    out[at] = '\n'
    (at, text_at) = (at + 1, remark.end())
  }

  at
}

fn MarkColumn.write_uncommon(self, mark: Mark, edit out: [u8]) {
  short = ShortCount.of(mark - labels.size)
    else return out[..@width + gap].copy_from(@padded(mark_text(mark)))

  start = if @align is :right { @width - short.size } else { 0 }
  out[..block].fill(' ')
  out[start..start + short.size].copy_from(short.word.le_bytes()[..short.size])
}

inline fn next_number(numbers: [u8], edit at: Int) -> Size {
  first = numbers[at]
  if first >= 0x80 {
    return Int(leb128.read(numbers, edit at) else panic("`put` wrote it"))
  }

  at += 1
  first
}
