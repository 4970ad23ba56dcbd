import sim

const headings = Headings {
  name: "Stack",
  marks: [("Left", :left), ("Right", :right)],
  remark: "End",
}

fn printed(listings: [Listing]) -> Text {
  all = List<read Listing>.filled_by(listings.size, at => listings[at])
  layout = Layout.new(headings, all)
  layout.header_row + layout.lines(all).utf8_lossy()
}

fn any_count() -> Size {
  power = Int(10).pow(Sim.below(13))
  sim.one_of([power - 1, power, Sim.below(power), Sim.below(200)])
}

test "several listings are laid out as one table would be" (size: u8) {
  var rows: List<List<Text>> = [["Stack", "Left", "Right", "End"]], listings: List<Listing> = []
  var listing = Listing {}
  for _ in 0..size % 12 {
    name = "{"n".repeat(Sim.below(sim.one_of([20, 150])))}{sim.one_of(["1", "1", "1", "東", "\u{200e}", "\u{1b}", "e\u{301}"])}"
    grid = Grid.read(2, 2, "{name},\n".bytes)
    (ordering, lifts, load) = (sim.one_of(Ordering.all), any_count(), any_count())
    listing.start_row(grid, grid.span(0, 0), [ordering_mark(ordering), count_mark(lifts)])
    listing.add_count(load)
    listing.add(" on ")
    listing.add_cells(grid, 0, [0, 0], row => row)
    listing.end_row()
    rows.push([name, ordering.title, lifts.with_commas(), "{load.with_commas()} on {name} {name}"])
    if Sim.below(3) == 0 { listings.push(listing.take_rows()) }
  }

  listings.push(listing.take_rows())
  expect printed(listings) == unicode.format_table(rows, [:left, :left, :right])
}
