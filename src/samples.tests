// The text of plans, for tests. Each oddity is in only some generated plans, so that many are
// plain.
import random { Rng }

pub const header = "stack,tier,container,destination,weight_kg,limit_kg,pinned\n"

// A plan for the ports A and B, with each stack's rows together. Each container outweighs the one
// before it, so the first 25 stacks are valid and any later ones are flagged.
pub fn stacks_of_three(count: Size) -> Text {
  rows = List.filled_by(3 * count, row => {
    "S{row / 3},{row % 3},C{row},{["A", "B"][row % 2]},{row},150,\n"
  })

  header + rows.join("")
}

pub const ports: List<Text> = ["A", "SGSIN", "SGSINSG", "SGSINSGS", "Port of Rotterdam", "Málaga"]

// Text that has to be quoted, takes other than a column for each byte, or isn't safe to print.
const odd_texts: List<Text> = [
  "a,b",
  "\"",
  "a\nb",
  "\r\n.",
  "é",
  "東京",
  "e\u{301}",
  "\u{200e}",
  "\u{feff}",
  "\t.",
  "\u{7f}",
  "\\.",
  "\u{0}",
  "\u{202e}",
]

// Unicode's spaces, apart from those that would need quotes.
const all_spaces = " \t\u{b}\u{c}\u{85}\u{a0}\u{1680}\u{2000}\u{2001}\u{2002}\u{2003}\u{2004}"
  + "\u{2005}\u{2006}\u{2007}\u{2008}\u{2009}\u{200a}\u{2028}\u{2029}\u{202f}\u{205f}\u{3000}"

pub const spaces: List<Text> = all_spaces.char_list().map(space => "{space}")

const bad_cells: List<Text> = [
  "", " ", "x", "-1", "1.5", "1:", "/1", "1000000001", "1000000000", "99999999999999999999", "yess",
  "SGSI", "a\"b", "\"", "a\rb", "1,2", "\n", "\"1,2,3,4\n5,6,7,8\"",
]

data Style {
  headings: List<Text>,
  has_spaces: Bool,
  has_odd_spaces: Bool,
  has_odd_text: Bool,
  has_long_cells: Bool,
  has_extra_quotes: Bool,
  has_blank_lines: Bool,
  line_ending: Text,
}

pub fn one_of(edit rng: Rng, texts: [Text]) -> Text { texts[rng.below(texts.size)] }

fn any_style(edit rng: Rng) -> Style {
  var headings: List<Text> = [
    "stack", "tier", "container", "destination", "weight_kg", "limit_kg", "pinned",
  ]
  if rng.chance(0.4) { headings.push("max_inversion_kg") }
  if rng.chance(0.05) { headings.push("inversion_note") }
  while rng.chance(0.3) { headings.push("note") }
  if rng.chance(0.3) { headings.push("stack_result") }
  if rng.chance(0.4) { rng.shuffle(edit headings) }
  Style {
    headings,
    has_spaces: rng.chance(0.3),
    has_odd_spaces: rng.chance(0.3),
    has_odd_text: rng.chance(0.2),
    has_long_cells: rng.chance(0.3),
    has_extra_quotes: rng.chance(0.1),
    has_blank_lines: rng.chance(0.1),
    line_ending: if rng.chance(0.2) { "\r\n" } else { "\n" },
  }
}

// Returns a name that no other number gets.
fn Style.name(self, edit rng: Rng, number: Int) -> Text {
  prefix = if @has_long_cells { "N".repeat(rng.below(70)) } else { "N" }
  if not @has_odd_text or rng.chance(0.8) { return "{prefix}{number}" }
  if number < odd_texts.size { return odd_texts[number] }
  "{one_of(edit rng, odd_texts)}{prefix}{number}"
}

fn Style.number(self, edit rng: Rng, number: Int) -> Text {
  number.zero_pad(if @has_long_cells { rng.below(20) } else { rng.below(3) })
}

// Adds the cells of one stack's rows.
fn Style.add_stack(self, edit rng: Rng, number: Int, edit rows: List<List<Text>>) {
  name = @name(edit rng, number)
  scale = if rng.chance(0.5) { 1 } else { rng.between(1, 3_000_000) }
  height = if rng.chance(0.03) { rng.between(11, 40) } else { rng.between(1, 10) }
  var tiers = List.filled_by(height, tier => 3 * tier * scale)
  if rng.chance(0.1) { rng.shuffle(edit tiers) }

  // A draft that's heavy low has no inversion to raise its allowance.
  var weights = List.filled_by(height, _ => scale * rng.below(6))
  if rng.chance(0.3) { weights.sort_by(weight => -weight) }
  for at, tier in tiers {
    id = @name(edit rng, rows.size)
    rows.push(@headings.map(heading => match heading[..] {
      "stack" => name
      "tier" => @number(edit rng, tier)
      "container" => id
      "destination" => ports[rng.below(if @has_odd_text { ports.size } else { ports.size - 1 })]
      "weight_kg" => @number(edit rng, weights[at])
      "limit_kg" => @number(edit rng, scale * rng.below(8 * height))
      "max_inversion_kg" if rng.chance(0.7) => ""
      "max_inversion_kg" => @number(edit rng, scale * rng.below(6))
      "pinned" => one_of(edit rng, if rng.chance(0.1) { ["yes", "YES"] } else { ["", "no", "nO"] })
      else => if rng.chance(0.5) { "" } else { @name(edit rng, rng.below(30)) }
    }))
  }
}

fn Style.written(self, edit rng: Rng, cell: Str) -> Text {
  sides = if @has_spaces { rng.below(4) } else { 0 }
  space = if @has_odd_spaces { one_of(edit rng, spaces) } else { " " }
  spaced = "{space.repeat(sides / 2)}{cell}{space.repeat(sides % 2)}"
  needs_quotes = cell.bytes.any(byte => byte is ',' | '"' | '\n' | '\r')
  if not (needs_quotes or (@has_extra_quotes and rng.chance(0.1))) { return spaced }
  "\"{spaced.replace("\"", "\"\"")}\""
}

// Gives one row a name that looks like another row's, or like its own.
fn Style.respell(self, edit rng: Rng, edit rows: List<List<Text>>) {
  column = @headings.find(one_of(edit rng, ["stack", "container"])) else panic("it has both")
  name = rows[rng.below(rows.size)][column]
  rows[rng.below(rows.size)][column] =
    one_of(edit rng, [name.lower_ascii(), "{name}\u{200b}", "\u{ad}\u{a0}{name}"])
}

// Returns a plan for `ports`, with up to `max_stacks` stacks. About one in three has a mistake.
pub fn any_plan(seed: u32, max_stacks: Size) -> Text {
  var rng = random.new(seed), rows = List<List<Text>>()
  style = any_style(edit rng)
  for number in 0..rng.between(1, max_stacks) { style.add_stack(edit rng, number, edit rows) }

  if rng.chance(0.1) { rng.shuffle(edit rows) }
  if rng.chance(0.1) { rows.swap(rng.below(rows.size), rng.below(rows.size)) }
  while rng.chance(0.15) { style.respell(edit rng, edit rows) }
  rows.insert(0, style.headings.map(h => if rng.chance(0.1) { h.upper_ascii() } else { h }))

  var written = rows.map(row => row.map(cell => style.written(edit rng, cell)))
  while rng.chance(0.3) {
    // A cell is damaged, or repeats another row's.
    column = rng.below(style.headings.size)
    other = written[rng.below(written.size)][column]
    cell = if rng.chance(0.5) { one_of(edit rng, bad_cells) } else { other }
    written[rng.below(written.size)][column] = cell
  }

  var text = if rng.chance(0.1) { "\u{feff}" } else { "" }
  for at, row in written {
    if style.has_blank_lines and rng.chance(0.2) { text.add(style.line_ending) }
    text.add(row.join(","))
    if at + 1 < written.size or rng.chance(0.8) { text.add(style.line_ending) }
  }

  text
}
