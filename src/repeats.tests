import ./header { Header }
import ./plan { Buffers }
import ./route { Route }
import ./samples

fn piece_of(rows: Str) -> Plan {
  Plan.parse_piece(Header.parse(samples.header), Buffers { bytes: rows.bytes }, Route.parse("A"), 0)
}

test "names that only share a fingerprint aren't taken for a repeat" {
  // A name whose key starts with the seed's bytes is multiplied by zero.
  seed = "seedseed".bytes.load_le64(0)
  pieces = ["S,1,SEEDSEED1,A,1,1,\nS,2,SEEDSEED2,A,1,1,\n", "T,1,SEEDSEED3,A,1,1,\n"]
  expect pieces.map(rows => names_with(0, piece_of(rows), seed).size) == [2, 1]

  names = pieces.map(rows => fingerprints_of(piece_of(rows), seed))
  refuse(names, seed, index => piece_of(pieces[index]))
}
