// Generates pairs of names. Whether they look alike is known from how they were made, so this needs
// none of Unicode's tables.
import random { Rng }
import ./samples { one_of, spaces }

// Each row has some ways to write one character. No two rows look alike, however they're joined.
const characters: List<List<Text>> = [
  ["a", "A"],
  ["e", "E"],
  ["i", "I"],
  ["o", "O"],
  ["z", "Z"],
  ["k", "K", "\u{212a}"],
  ["ss", "SS", "ß", "ẞ"],
  ["σ", "ς", "Σ"],
  ["\u{430}", "\u{410}"],
  ["\u{10428}", "\u{10400}"],
  ["é", "É", "e\u{301}", "E\u{301}"],
  ["è", "È", "e\u{300}"],
  ["İ", "i\u{307}"],
  ["ı"],
  ["ệ", "Ệ", "ê\u{323}", "e\u{323}\u{302}", "E\u{302}\u{323}"],
  ["ᾴ", "α\u{345}\u{301}", "ΆΙ"],
  ["한", "\u{1112}\u{1161}\u{11ab}"],
  ["0"],
  ["2"],
  ["²"],
  ["-"],
  ["\u{2010}"],
  ["\u{7f}"],
  ["@"],
  ["`"],
  ["["],
  ["\{"],
  ["_"],
]

const invisibles: List<Text> = [
  "\u{ad}",
  "\u{34f}",
  "\u{61c}",
  "\u{115f}",
  "\u{180e}",
  "\u{200b}",
  "\u{200d}",
  "\u{200e}",
  "\u{202e}",
  "\u{2060}",
  "\u{3164}",
  "\u{fe0f}",
  "\u{feff}",
  "\u{e0041}",
  "\u{e0fff}",
]

// What a name looks like: for each character, its row in `characters`, or none for a space.
type Look = List<Size?>

fn any_look(edit rng: Rng, is_ascii: Bool) -> Look {
  var look: Look = []
  size = rng.between(1, if rng.chance(0.3) { 40 } else { 4 })
  while look.size < size {
    row = rng.below(characters.size)
    if is_ascii and not characters[row][0].is_ascii() { continue }
    while not look.is_empty() and rng.chance(0.15) { look.push(none) }
    look.push(row)
  }

  look
}

// Changes one character, or puts in a space.
fn nearly(edit rng: Rng, look: Look) -> Look {
  var other = copy look
  at = rng.below(look.size)
  if at > 0 and rng.chance(0.3) {
    other.insert(at, none)
  } else {
    other[at] = rng.below(characters.size)
  }

  other
}

fn spell(edit rng: Rng, look: Look) -> Text {
  prefers_ascii = rng.chance(0.5)
  var name = ""
  for character in look {
    ways = if character is some(row) { characters[row] } else { spaces }
    usual = ways.filter(way => way.bytes.all(byte => byte is ' '..='~'))
    name.add(one_of(edit rng, if prefers_ascii and not usual.is_empty() { usual } else { ways }))
  }

  if rng.chance(0.7) { name } else { with_invisibles(edit rng, name) }
}

// They go anywhere, even between a letter and its accent, and may shield spaces at either end.
fn with_invisibles(edit rng: Rng, name: Str) -> Text {
  var text = ""
  if rng.chance(0.3) {
    text.add(one_of(edit rng, invisibles) + one_of(edit rng, spaces))
  }

  for character in name.chars {
    text.push_char(character)
    while rng.chance(0.2) { text.add(one_of(edit rng, invisibles)) }
  }

  if rng.chance(0.3) {
    text.add(one_of(edit rng, spaces) + one_of(edit rng, invisibles))
  }

  text
}

// Neither name has a space at either end, or needs quotes to be read.
pub data Pair { first: Text, second: Text, look_alike: Bool }

pub fn any_pair(edit rng: Rng) -> Pair {
  is_ascii = rng.chance(0.5)
  look = any_look(edit rng, is_ascii)
  other = if rng.chance(0.6) { look } else { nearly(edit rng, look) }
  Pair { first: spell(edit rng, look), second: spell(edit rng, other), look_alike: look == other }
}
