// Works through a long plan a piece at a time, on every core. Each piece is some whole stacks.
//
// That gives the same answers as reading the plan whole, if the plan has no mistake and each
// stack's rows are together. For any other plan it fails, and the caller has to read that one
// whole.
import cores
import system { OpenFile }
import ./cuts
import ./fingerprints { Fingerprint, Fingerprints, bucket_count, fingerprint }
import ./grid { Span }
import ./header { Column, Header }
import ./job { Job, Results }
import ./listing { Listing }
import ./names { Keys }
import ./plan { Buffers, Plan }
import ./report { Excerpt }
import ./source { Source }

// A piece of this size stays in a core's own cache, along with all that's made from it.
pub const usual_size = 256 << 10

pub data NotInPieces {}

// What every piece needs.
type Shared { source: read Source, job: read Job, header: Header, seed: u64 }

data Piece { span: Span, kit: Kit }  // Its bytes are in the kit's buffers.

data Solved { span: Span, excerpt: Excerpt, proposed: List<u8>, names: Fingerprints }

data Gathered {
  results: Results = Results {},
  spans: List<Span> = [],
  names: List<Fingerprints> = [],
  written: Size = 0,
}

// The lists that the cores have finished with.
locked port Spares = Shelf

port type Shelf { kits: List<Kit> = [], rows: List<List<u8>> = [] }

pub data Kit { buffers: Buffers = Buffers {}, listing: Listing = Listing.new() }

pub fn Shelf.borrow_kit(edit self) -> Kit { @kits.pop() else Kit {} }

pub fn Shelf.borrow_rows(edit self) -> List<u8> { @rows.pop() else [] }

pub fn Shelf.return_kit(edit self, take kit: Kit) { @kits.push(kit) }

pub fn Shelf.return_rows(edit self, take rows: List<u8>) { @rows.push(rows) }

// If there's an `out`, the proposed plan is written there, and isn't kept.
pub fn solve(source: Source, job: Job, out: read OpenFile?) -> Results {
  source.while_unchanged(() => {
    shared = Shared {
      source,
      job,
      header: cuts.read_header(source, job.piece_size),
      seed: Random.bytes(8).load_le64(0),
    }

    gathered = with Spares = Shelf {} { shared.solve_all(out) }
    shared.refuse_repeats(gathered.spans, gathered.names)
    take gathered.results
  })
}

fn Shared.solve_all(self, out: read OpenFile?) -> Gathered {
  var start = Gathered {}
  start.add_proposed(@header.proposed().into_bytes(), out)
  (gathered, _) = cores.fold_stream(
    Size(@header.text.size),
    (edit at) => @next_piece(edit at),
    :in_order,
    start,
    (take piece) => @solve(piece),
    (edit so_far, take solved) => so_far.add(solved, out),
  )

  gathered
}

fn Shared.next_piece(self, edit at: Size) -> Piece? {
  if at == @source.size() { return none }
  var kit = Spares.borrow_kit()
  cuts.read_piece(@source, @header, at, @job.piece_size, edit kit.buffers.bytes)
  span = Span { start: at, size: kit.buffers.bytes.size }
  at = span.end()
  Piece { span, kit }
}

fn Shared.parse(self, take buffers: Buffers) -> Plan {
  Plan.parse_piece(@header, buffers, @job.route, @job.max_inversion)
}

fn Shared.read(self, piece: Span) -> Plan {
  var buffers = Buffers {}
  @source.read(piece.start, piece.end(), edit buffers.bytes)
  @parse(buffers)
}

fn Shared.solve(self, take piece: Piece) -> Solved {
  Piece { span, kit } = take piece
  spare_rows = Spares.borrow_rows()
  plan = @parse(take kit.buffers)
  var listing = take kit.listing
  names = Fingerprints.of(@fingerprints(plan))
  (excerpt, rows) = @job.solve(plan, edit listing, spare_rows)
  Spares.return_kit(Kit { buffers: plan.into_buffers(), listing })
  Solved { span, excerpt, proposed: rows, names }
}

fn Gathered.add(edit self, take solved: Solved, out: read OpenFile?) {
  Solved { span, excerpt, proposed: rows, names } = take solved
  @spans.push(span)
  @names.push(names)
  @results.excerpts.push(excerpt)
  @add_proposed(rows, out)
}

fn Gathered.add_proposed(edit self, take rows: List<u8>, out: read OpenFile?) {
  file = out else return @results.proposed.push(rows)
  file.write_at(@written, rows)
  @written += rows.size
  Spares.return_rows(rows)
}

// Returns the keys of each row's id, and of each stack's name.
fn keys_of(plan: Plan) -> (Keys, Keys) {
  (grid, drafts) = (plan.grid(), plan.drafts)
  (
    Keys.of(grid, plan.header.position(:container), grid.row_count, row => row),
    Keys.of(grid, plan.header.position(:stack), drafts.count(), index => drafts.get(index)[0].row),
  )
}

// Returns the fingerprint of each row's id, and then of each stack's name. Those have another seed,
// since a stack may have the same name as a container.
simd fn Shared.fingerprints(self, plan: Plan) -> List<Fingerprint> {
  ((ids, stacks), seed, id_count) = (keys_of(plan), @seed, plan.grid().row_count)
  var all = List<Fingerprint>.filled(id_count + plan.drafts.count(), 0)
  for row, edit id in all[..id_count] { id = fingerprint(ids.bytes, ids.span(row), seed) }
  for index, edit name in all[id_count..] {
    name = fingerprint(stacks.bytes, stacks.span(index), ~seed)
  }

  all
}

// Fails if two containers or two stacks look alike, as they do if a stack's rows aren't together.
fn Shared.refuse_repeats(self, spans: [Span], names: [Fingerprints]) {
  buckets: List<Size> = List.filled_by(bucket_count, bucket => bucket)
  _ = cores.map(buckets.chunks(16).list(), some_buckets => {
    fingerprints.each_match(names, some_buckets, (shared, first, second) => {
      var found = @names_with(shared, spans[first])
      if second != first { found.append(@names_with(shared, spans[second])) }
      if Set.of(found).size < found.size { fail NotInPieces {} }
    })
  })
}

// Reads a piece again, and returns the keys of its ids and stacks that have this fingerprint.
fn Shared.names_with(self, wanted: Fingerprint, piece: Span) -> List<(Column, List<u8>)> {
  plan = @read(piece)
  ((ids, stacks), id_count) = (keys_of(plan), plan.grid().row_count)
  var found = List<(Column, List<u8>)>()
  for at, each_one in @fingerprints(plan) {
    if each_one != wanted { continue }
    found.push(
      if at < id_count { (:container, ids.get(at)) } else { (:stack, stacks.get(at - id_count)) }
    )
  }

  found
}
