// Looks for two containers or two stacks that look alike, among the pieces of a plan. A stack whose
// rows aren't together counts as two. Only fingerprints are kept, so a piece is read again if one
// of its names may be a repeat.
import cores
import ./fingerprints { Fingerprint, Fingerprints, bucket_count, fingerprint }
import ./header { Column }
import ./names { Keys }
import ./plan { Plan }

pub data Repeat {}

// All the pieces of a plan need the same seed.
pub fn fingerprints_of(piece: Plan, seed: u64) -> Fingerprints {
  Fingerprints.of(list_fingerprints(piece, seed))
}

// Fails if there's a repeat. `read_again` is given a piece's position in `pieces`.
pub fn refuse<E: Copy>(
  pieces: [Fingerprints],
  seed: u64,
  read_again: concurrent fn(Size) -> Plan fails E,
) {
  buckets: List<Size> = List.filled_by(bucket_count, bucket => bucket)
  _ = cores.map(buckets.chunks(16).list(), some_buckets => {
    fingerprints.each_match(pieces, some_buckets, (shared, first, second) => {
      var found = names_with(shared, read_again(first), seed)
      if second != first { found.append(names_with(shared, read_again(second), seed)) }
      if Set.of(found).size < found.size { fail Repeat {} }
    })
  })
}

// Returns the keys of the piece's ids and stacks that have this fingerprint.
fn names_with(wanted: Fingerprint, piece: Plan, seed: u64) -> List<(Column, List<u8>)> {
  ((ids, stacks), id_count) = (keys_of(piece), piece.grid().row_count)
  var found = List<(Column, List<u8>)>()
  for at, each_one in list_fingerprints(piece, seed) {
    if each_one != wanted { continue }
    found.push(
      if at < id_count { (:container, ids.get(at)) } else { (:stack, stacks.get(at - id_count)) }
    )
  }

  found
}

// Returns the fingerprint of each row's id, and then of each stack's name. Those have another seed,
// since a stack may have the same name as a container.
simd fn list_fingerprints(piece: Plan, seed: u64) -> List<Fingerprint> {
  ((ids, stacks), id_count) = (keys_of(piece), piece.grid().row_count)
  var all = List<Fingerprint>.filled(id_count + piece.drafts.count(), 0)
  for row, edit id in all[..id_count] { id = fingerprint(ids.bytes, ids.span(row), seed) }
  for index, edit name in all[id_count..] {
    name = fingerprint(stacks.bytes, stacks.span(index), ~seed)
  }

  all
}

// Returns the keys of each row's id, and of each stack's name.
fn keys_of(plan: Plan) -> (Keys, Keys) {
  (grid, drafts) = (plan.grid(), plan.drafts)
  (
    Keys.of(grid, plan.header.position(:container), grid.row_count, row => row),
    Keys.of(grid, plan.header.position(:stack), drafts.count(), index => drafts.get(index)[0].row),
  )
}
