type Few = Int where 0 <= it < 3

fn matches(pieces: [List<Fingerprint>]) -> List<(Fingerprint, Size, Size)> {
  var found = List<(Fingerprint, Size, Size)>()
  buckets: List<Size> = List.filled_by(bucket_count, bucket => bucket)
  each_match(pieces.map(piece => Fingerprints.of(piece)), buckets, (shared, first, second) => {
    found.push((shared, first, second))
  })

  found.sorted()
}

// The parts are from a small range, so that many fingerprints are the same, or nearly so.
test "every two that are the same are found, and no others" (parts: List<List<(Few, Few, Few)>>) {
  pieces: List<List<Fingerprint>> = parts.first_items(5).map(piece => {
    piece.first_items(20)
      .map(((bucket, high, low)) => Fingerprint(((255 * bucket / 2) << 32) + (high << 19) + low))
  })

  var all = List<(Fingerprint, Size)>(), expected = List<(Fingerprint, Size, Size)>()
  for index, piece in pieces {
    for each_one in piece {
      for (other, holder) in all {
        if other == each_one { expected.push((each_one, holder, index)) }
      }

      all.push((each_one, index))
    }
  }

  expect matches(pieces) == expected.sorted()
}

test "a fingerprint depends on each byte of a name, and on nothing around it" (seed: u64) {
  name = "a name that takes three rounds to mix in"
  var lines: List<Text> = ["{name},x", "{name},y"]
  for at in 0..name.size { lines.push("{name[..at]}#{name[at + 1..]},x") }
  grid = grid.Grid.read(2, 2, lines.join("\n").bytes)
  found = List.filled_by(grid.row_count, row => fingerprint(grid.bytes, grid.span(row, 0), seed))
  expect found[0] == found[1]
  expect Set.of(found).size == grid.row_count - 1
}
