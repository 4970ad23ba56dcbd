import sim

fn grid_of(body: Str) -> Grid { Grid.read(2, 3, body.bytes) }

// Lists each row's line and cells, and then any mistake.
fn contents(grid: Grid) -> (List<(Size, List<Text>)>, PlanError?) {
  rows = List.filled_by(grid.row_count, row => {
    cells: List<Text> = List.filled_by(3, column => grid.text(grid.span(row, column)))
    (grid.line(row), cells)
  })

  (rows, grid.error)
}

test "only rows that need no quotes are plain, with either ending or none" {
  expect grid_of(each("", "1,2,3", "1, 2,\n,,\n", "1,2,3\r\n4,5,6\r\n")).is_plain
  expect not grid_of(each("1,2,\"3\"", "1,2,é", "1,2,3\r", "1,2\n3,4,5,6\n", "\n1,2,3\n")).is_plain
}

test "any rows are split as the csv library splits them" (size: u8) {
  var body = ""
  for _ in 0..size % 40 {
    body.add(sim.one_of(["1,2,3", ",,", ",a long cell that runs on from one block to the next,"]))
    if Sim.below(20) == 0 {
      body.add(sim.one_of([",", "\"", "\r", "\n", " ", "é", "\t", ",\"\n\""]))
    }

    if Sim.below(50) > 0 { body.add(sim.one_of(["\n", "\r\n"])) }
  }

  expect contents(grid_of(body)) == contents(parse(2, 3, body))
}

test "the spaces around a cell can be left out" {
  expect grid_of("1,2 2,3\n").trimmed() is none
  expect contents(try grid_of(" 1,2 2  , \n").trimmed()).0 == [(2, ["1", "2 2", ""])]
}
