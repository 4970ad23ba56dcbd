import sim

const header = "a,b,c\n"

fn grid_of(body: Str) -> Grid { Grid.read(header, 3, body.bytes) }

// Lists each row's line and cells, and then any mistake.
fn contents(grid: Grid) -> (List<(Size, List<Text>)>, csv.ParseError?) {
  rows = List.filled_by(grid.row_count, row => {
    cells: List<Text> = List.filled_by(3, column => grid.text(grid.whole_span(row, column)))
    (grid.line(row), cells)
  })

  (rows, grid.error)
}

test "only rows that need no quotes are plain, with either ending or none" {
  expect grid_of(each("", "1,2,3", "1, 2,\n,,\n", "1,2,3\r\n4,5,6\r\n")).is_plain
  expect not grid_of(each("1,2,\"3\"", "1,2,é", "1,2,3\r", "1,2\n3,4,5,6\n", "\n1,2,3\n")).is_plain
}

test "any rows are split as the csv library splits them" (size: u8) {
  var body = ""
  for _ in 0..size % 40 {
    body.add(sim.one_of(["1,2,3", ",,", ",a long cell that runs on from one block to the next,"]))
    if Sim.below(20) == 0 {
      body.add(sim.one_of([",", "\"", "\r", "\n", " ", "é", "\t", ",\"\n\""]))
    }

    if Sim.below(50) > 0 { body.add(sim.one_of(["\n", "\r\n"])) }
  }

  expect contents(grid_of(body)) == contents(parse(header, 3, body))
}

test "a number is read as the library reads it, whatever its length and wherever a bad byte is" {
  for size in 0..=20 {
    digits = "90817263549081726354"[..size]
    var cells: List<Text> = [digits, "0".repeat(size), "9".repeat(size)]
    for at in 0..size {
      for bad in ["/", ":", "a", "-", "é", "\u{0}"] {
        cells.push("{digits[..at]}{bad}{digits[at + 1..]}")
      }
    }

    for cell in cells {
      grid = grid_of("7,{cell},7")
      expect grid.number(grid.span(0, 1)) == cell.parse_digits(10)
    }
  }
}

test "cells are equal only if every byte is" {
  for size in 0..=20 {
    name = "n".repeat(size)
    var others: List<Text> = [name, "{name}n", "{name}\u{0}"]
    for at in 0..size { others.push("{name[..at]}m{name[at + 1..]}") }
    for other in others {
      grid = grid_of("{name},{other},x")
      expect grid.are_equal(grid.span(0, 0), grid.span(0, 1)) == (name == other)
      expect grid.are_equal(grid.span(0, 1), grid.span(0, 0)) == (name == other)
    }
  }
}
