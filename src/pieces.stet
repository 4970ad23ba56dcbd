// Works through a long plan a piece at a time, on every core. Each piece is some whole stacks.
//
// That gives the same answers as reading the plan whole, if the plan has no mistake and each
// stack's rows are together. For any other plan it fails, and the caller has to read that one
// whole.
import cores
import system { OpenFile }
import ./cuts
import ./fingerprints { Fingerprints }
import ./grid { Span }
import ./header { Header }
import ./job { Job, Results }
import ./listing { Listing }
import ./plan { Buffers, Plan }
import ./repeats
import ./report { Excerpt }
import ./source { Source }

// A piece of this size stays in a core's own cache, along with all that's made from it.
pub const usual_size = 256 << 10

// What every piece needs.
type Shared { source: read Source, job: read Job, header: Header, seed: u64 }

data Piece { span: Span, kit: Kit }  // Its bytes are in the kit's buffers.

data Solved { span: Span, excerpt: Excerpt, proposed: List<u8>, names: Fingerprints }

data Gathered {
  results: Results = Results {},
  spans: List<Span> = [],
  names: List<Fingerprints> = [],
  written: Size = 0,
}

// The lists that the cores have finished with.
locked port Spares = Shelf

port type Shelf { kits: List<Kit> = [], rows: List<List<u8>> = [] }

pub data Kit { buffers: Buffers = Buffers {}, listing: Listing = Listing.new() }

pub fn Shelf.borrow_kit(edit self) -> Kit { @kits.pop() else Kit {} }

pub fn Shelf.borrow_rows(edit self) -> List<u8> { @rows.pop() else [] }

pub fn Shelf.return_kit(edit self, take kit: Kit) { @kits.push(kit) }

pub fn Shelf.return_rows(edit self, take rows: List<u8>) { @rows.push(rows) }

// If there's an `out`, the proposed plan is written there, and isn't kept.
pub fn solve(source: Source, job: Job, out: read OpenFile?) -> Results {
  source.while_unchanged(() => {
    shared = Shared {
      source,
      job,
      header: cuts.read_header(source, job.piece_size),
      seed: Random.bytes(8).load_le64(0),
    }

    gathered = with Spares = Shelf {} { shared.solve_all(out) }
    repeats.refuse(gathered.names, shared.seed, index => shared.read(gathered.spans[index]))
    take gathered.results
  })
}

fn Shared.solve_all(self, out: read OpenFile?) -> Gathered {
  var start = Gathered {}
  start.add_proposed(@header.proposed().into_bytes(), out)
  (gathered, _) = cores.fold_stream(
    Size(@header.text.size),
    (edit at) => @next_piece(edit at),
    :in_order,
    start,
    (take piece) => @solve(piece),
    (edit so_far, take solved) => so_far.add(solved, out),
  )

  gathered
}

fn Shared.next_piece(self, edit at: Size) -> Piece? {
  if at == @source.size() { return none }
  var kit = Spares.borrow_kit()
  cuts.read_piece(@source, @header, at, @job.piece_size, edit kit.buffers.bytes)
  span = Span { start: at, size: kit.buffers.bytes.size }
  at = span.end()
  Piece { span, kit }
}

fn Shared.parse(self, take buffers: Buffers) -> Plan {
  Plan.parse_piece(@header, buffers, @job.route, @job.max_inversion)
}

fn Shared.read(self, piece: Span) -> Plan {
  var buffers = Buffers {}
  @source.read(piece.start, piece.end(), edit buffers.bytes)
  @parse(buffers)
}

fn Shared.solve(self, take piece: Piece) -> Solved {
  Piece { span, kit } = take piece
  spare_rows = Spares.borrow_rows()
  plan = @parse(take kit.buffers)
  var listing = take kit.listing
  names = repeats.fingerprints_of(plan, @seed)
  (excerpt, rows) = @job.solve(plan, edit listing, spare_rows)
  Spares.return_kit(Kit { buffers: plan.into_buffers(), listing })
  Solved { span, excerpt, proposed: rows, names }
}

fn Gathered.add(edit self, take solved: Solved, out: read OpenFile?) {
  Solved { span, excerpt, proposed: rows, names } = take solved
  @spans.push(span)
  @names.push(names)
  @results.excerpts.push(excerpt)
  @add_proposed(rows, out)
}

fn Gathered.add_proposed(edit self, take rows: List<u8>, out: read OpenFile?) {
  file = out else return @results.proposed.push(rows)
  file.write_at(@written, rows)
  @written += rows.size
  Spares.return_rows(rows)
}
