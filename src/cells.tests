fn word_of(cell: Str) -> u64 { "{cell},7777777".bytes.load_le64(0) }

test "a number is read as the library reads it, whatever its length and wherever a bad byte is" {
  for size in 0..=20 {
    number = "90817263549081726354"[..size]
    var cells: List<Text> = [number, "0".repeat(size), "9".repeat(size)]
    for at in 0..size {
      for bad in ["/", ":", "a", "-", "é", "\u{0}"] {
        cells.push("{number[..at]}{bad}{number[at + 1..]}")
      }
    }

    for cell in cells {
      found = digits(word_of(cell), cell.size)
      expected = if cell.size <= max_digits { cell.parse_digits(10) } else { none }
      expect (if faults(found) == 0 { some(Int(value(found))) } else { none }) == expected
    }
  }
}

test "an answer is yes, no or blank, in either case" {
  for cell in ["yes", "YeS", "", "no", "NO"] { expect is_yes_or_no(word_of(cell), cell.size) }
  for cell in ["y", "ye", "yess", "xno", "n", "\u{0}", "\u{1}", "yesyesyes"] {
    expect not is_yes_or_no(word_of(cell), cell.size)
  }
}

test "only a short cell has a key, and it's its own" {
  short: List<Text> = ["A", "A\u{0}", "A,", "B", "SGSINSG", "SGSINSH"]
  keys = Set.of(short.map(cell => key(word_of(cell), cell.size)))
  expect keys.size == short.size and not keys.has(no_key)
  expect key(word_of(""), 0) == no_key and key(word_of("SGSINSGS"), 8) == no_key
}

test "cells are the same only if every byte is" {
  for size in 0..=40 {
    name = "n".repeat(size)
    padding = " ".repeat(32)
    expect not differ("{name},{name};{padding}", 0, size + 1, size)
    for at in 0..size {
      expect differ("{name},{name[..at]}m{name[at + 1..]},{padding}", 0, size + 1, size)
    }
  }
}
