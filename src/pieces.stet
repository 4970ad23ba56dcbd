// Works through a long plan a piece at a time, on every core. Each piece is some whole stacks.
//
// That gives the same answers as reading the plan whole, if the plan has no mistake and each
// stack's rows are together. For any other plan it fails, and the caller has to read that one
// whole.
import cores
import csv
import system { OpenFile }
import unicode
import ./fingerprints { Fingerprint, Fingerprints, bucket_count, fingerprint }
import ./grid { Span }
import ./header { Column, Header }
import ./job { Job, Results }
import ./listing { Listing }
import ./names { Keys }
import ./plan { Buffers, Plan }
import ./quotes { looks_like_rows }
import ./report { Excerpt }
import ./source { Source }

// A piece of this size stays in a core's own cache, along with all that's made from it.
pub const usual_size = 256 << 10

// A stack that doesn't end within this many bytes is left for the caller.
const max_stack_size = 1 << 30

pub data NotInPieces {}

// What every piece needs.
type Shared { source: read Source, job: read Job, header: Header, seed: u64 }

data Piece { span: Span, kit: Kit }  // Its bytes are in the kit's buffers.

data Solved { span: Span, excerpt: Excerpt, proposed: List<u8>, names: Fingerprints }

data Gathered {
  results: Results = Results {},
  spans: List<Span> = [],
  names: List<Fingerprints> = [],
  written: Size = 0,
}

// The lists that the cores have finished with.
locked port Spares = Shelf

port type Shelf { kits: List<Kit> = [], rows: List<List<u8>> = [] }

pub data Kit { buffers: Buffers = Buffers {}, listing: Listing = Listing.new() }

pub fn Shelf.borrow_kit(edit self) -> Kit { @kits.pop() else Kit {} }

pub fn Shelf.borrow_rows(edit self) -> List<u8> { @rows.pop() else [] }

pub fn Shelf.return_kit(edit self, take kit: Kit) { @kits.push(kit) }

pub fn Shelf.return_rows(edit self, take rows: List<u8>) { @rows.push(rows) }

// If there's an `out`, the proposed plan is written there, and isn't kept.
pub fn solve(source: Source, job: Job, out: read OpenFile?) -> Results {
  source.while_unchanged(() => {
    shared = Shared {
      source,
      job,
      header: read_header(source, job),
      seed: Random.bytes(8).load_le64(0),
    }

    gathered = with Spares = Shelf {} { shared.solve_all(out) }
    shared.refuse_repeats(gathered.spans, gathered.names)
    take gathered.results
  })
}

fn read_header(source: Source, job: Job) -> Header {
  var start = List<u8>()
  source.read(0, min(job.piece_size, source.size()), edit start)
  end = header.find_end(start) else fail NotInPieces {}
  Header.parse(start[..end].utf8() else fail NotInPieces {})
}

fn Shared.solve_all(self, out: read OpenFile?) -> Gathered {
  var start = Gathered {}
  start.add_proposed(@header.proposed().into_bytes(), out)
  (gathered, _) = cores.fold_stream(
    Size(@header.text.size),
    (edit at) => @next_piece(edit at),
    :in_order,
    start,
    (take piece) => @solve(piece),
    (edit so_far, take solved) => so_far.add(solved, out),
  )

  gathered
}

// Reads the next piece. It starts with a row, so its quotes show which line breaks are in a cell.
fn Shared.next_piece(self, edit at: Size) -> Piece? {
  if at == @source.size() { return none }
  (start, place) = (at, min(at + @job.piece_size, @source.size()))
  var kit = Spares.borrow_kit()
  edit bytes = kit.buffers.bytes
  @source.read(start, place, edit bytes)
  bytes.append(@read_to_new_stack(place, has_open_quote(bytes)))
  at += bytes.size
  Piece { span: Span { start, size: at - start }, kit }
}

simd fn has_open_quote(bytes: [u8]) -> Bool {
  var is_open = u8(0)
  for byte in bytes { is_open ^= u8(byte == '"') }
  is_open == 1
}

// Returns the bytes from this place until a stack starts, soon after it, or else the plan ends.
fn Shared.read_to_new_stack(self, place: Size, starts_quoted: Bool) -> List<u8> {
  var size = 1024, bytes = List<u8>()
  while size <= max_stack_size {
    @source.read(place, min(place + size, @source.size()), edit bytes)
    if find_new_stack(bytes, starts_quoted, @header) is some(offset) { return bytes[..offset] }
    if place + size >= @source.size() { return bytes }
    size *= 4
  }

  fail NotInPieces {}
}

// Returns the start of a row whose stack differs from the one before it. The first and last rows
// may be cut off, so they aren't looked at.
fn find_new_stack(bytes: [u8], starts_quoted: Bool, header: Header) -> Size? {
  starts = row_starts(bytes, starts_quoted, header.headings.size)
  var previous: List<u8>? = none
  for next in 1..starts.size {
    start = starts[next - 1]
    name = stack_on(bytes[start..starts[next]], header) else continue
    if previous is some(before) and name != before { return start }
    previous = name
  }

  none
}

// Returns the position after each LF that isn't in a quoted cell.
fn row_starts(bytes: [u8], starts_quoted: Bool, width: Size) -> List<Size> {
  var starts = List<Size>(), is_quoted = starts_quoted, at = 0
  for part in bytes.split('"') {
    if not is_quoted {
      for offset, byte in part {
        if byte == '\n' { starts.push(at + offset + 1) }
      }
    } else if looks_like_rows(part, width) {
      fail NotInPieces {}  // Otherwise a stray quote would make the rest of the plan one piece.
    }

    (is_quoted, at) = (not is_quoted, at + part.size + 1)
  }

  starts
}

// Returns none for a blank line, or a row whose stack can't be read.
fn stack_on(row: [u8], header: Header) -> List<u8>? {
  (text, column) = (try row.utf8(), header.position(:stack))
  if not text.has('"') {
    name = unicode.trim(try text.split(',').get(column))
    return if name.is_empty() { none } else { copy name.bytes }
  }

  rows = csv.rows(text, ',') catch _ { return none }
  copy unicode.trim(try (try rows.first()).get(column)).bytes
}

fn Shared.parse(self, take buffers: Buffers) -> Plan {
  Plan.parse_piece(@header, buffers, @job.route, @job.max_inversion)
}

fn Shared.read(self, piece: Span) -> Plan {
  var buffers = Buffers {}
  @source.read(piece.start, piece.end(), edit buffers.bytes)
  @parse(buffers)
}

fn Shared.solve(self, take piece: Piece) -> Solved {
  Piece { span, kit } = take piece
  spare_rows = Spares.borrow_rows()
  plan = @parse(take kit.buffers)
  var listing = take kit.listing
  names = Fingerprints.of(@fingerprints(plan))
  (excerpt, rows) = @job.solve(plan, edit listing, spare_rows)
  Spares.return_kit(Kit { buffers: plan.into_buffers(), listing })
  Solved { span, excerpt, proposed: rows, names }
}

fn Gathered.add(edit self, take solved: Solved, out: read OpenFile?) {
  Solved { span, excerpt, proposed: rows, names } = take solved
  @spans.push(span)
  @names.push(names)
  @results.excerpts.push(excerpt)
  @add_proposed(rows, out)
}

fn Gathered.add_proposed(edit self, take rows: List<u8>, out: read OpenFile?) {
  file = out else return @results.proposed.push(rows)
  file.write_at(@written, rows)
  @written += rows.size
  Spares.return_rows(rows)
}

// Returns the keys of each row's id, and of each stack's name.
fn keys_of(plan: Plan) -> (Keys, Keys) {
  (grid, drafts) = (plan.grid(), plan.drafts)
  (
    Keys.of(grid, plan.header.position(:container), grid.row_count, row => row),
    Keys.of(grid, plan.header.position(:stack), drafts.count(), index => drafts.get(index)[0].row),
  )
}

// Returns the fingerprint of each row's id, and then of each stack's name. Those have another seed,
// since a stack may have the same name as a container.
simd fn Shared.fingerprints(self, plan: Plan) -> List<Fingerprint> {
  ((ids, stacks), seed, id_count) = (keys_of(plan), @seed, plan.grid().row_count)
  var all = List<Fingerprint>.filled(id_count + plan.drafts.count(), 0)
  for row, edit id in all[..id_count] { id = fingerprint(ids.bytes, ids.span(row), seed) }
  for index, edit name in all[id_count..] {
    name = fingerprint(stacks.bytes, stacks.span(index), ~seed)
  }

  all
}

// Fails if two containers or two stacks look alike, as they do if a stack's rows aren't together.
fn Shared.refuse_repeats(self, spans: [Span], names: [Fingerprints]) {
  buckets: List<Size> = List.filled_by(bucket_count, bucket => bucket)
  _ = cores.map(buckets.chunks(16).list(), some_buckets => {
    fingerprints.each_match(names, some_buckets, (shared, first, second) => {
      var found = @names_with(shared, spans[first])
      if second != first { found.append(@names_with(shared, spans[second])) }
      if Set.of(found).size < found.size { fail NotInPieces {} }
    })
  })
}

// Reads a piece again, and returns the keys of its ids and stacks that have this fingerprint.
fn Shared.names_with(self, wanted: Fingerprint, piece: Span) -> List<(Column, List<u8>)> {
  plan = @read(piece)
  ((ids, stacks), id_count) = (keys_of(plan), plan.grid().row_count)
  var found = List<(Column, List<u8>)>()
  for at, each_one in @fingerprints(plan) {
    if each_one != wanted { continue }
    found.push(
      if at < id_count { (:container, ids.get(at)) } else { (:stack, stacks.get(at - id_count)) }
    )
  }

  found
}
