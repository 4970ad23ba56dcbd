// Works through a long plan a piece at a time, on every core. Each piece is some whole stacks.
//
// That gives the same answers as reading the plan whole, if the plan has no mistake and each
// stack's rows are together. For any other plan it fails, and the caller has to read that one
// whole.
import cores
import csv
import system { OpenFile }
import ./fingerprints { Fingerprint, Fingerprints, bucket_count, fingerprint }
import ./grid { Span, slack }
import ./header { Column, Header }
import ./plan { Plan }
import ./proposed
import ./report { Excerpt }
import ./route { Route }
import ./source { Source }
import ./stowage

// A piece of this size stays in a core's own cache, along with all that's made from it.
pub const usual_size = 256 << 10

// A stack that doesn't fit in a piece of this size is left for the caller.
const max_size = 1 << 30

pub data NotInPieces {}

pub data Job { route: Route, is_summary: Bool, is_saved: Bool, piece_size: Size }

pub data Results { excerpts: List<Excerpt> = [], proposed: List<List<u8>> = [] }

// What every piece needs.
type Shared { source: read Source, job: read Job, header: Header, seed: u64 }

data Piece { span: Span, bytes: List<u8> }
data Solved { span: Span, excerpt: Excerpt, proposed: List<u8>, names: Fingerprints }

data Gathered {
  results: Results = Results {},
  spans: List<Span> = [],
  names: List<Fingerprints> = [],
  written: Size = 0,
}

// If there's an `out`, the proposed plan is written there, and isn't kept.
pub fn solve(source: Source, job: Job, out: read OpenFile?) -> Results {
  source.while_unchanged(() => {
    shared = Shared {
      source,
      job,
      header: read_header(source, job),
      seed: Random.bytes(8).load_le64(0),
    }

    var start = Gathered {}
    start.add_proposed(shared.header.proposed().into_bytes(), out)
    (gathered, _) = cores.fold_stream(
      Size(shared.header.text.size),
      (edit at) => shared.next_piece(edit at),
      :in_order,
      start,
      (take piece) => shared.solve(piece),
      (edit so_far, take solved) => so_far.add(solved, out),
    )

    shared.refuse_repeats(gathered.spans, gathered.names)
    take gathered.results
  })
}

fn read_header(source: Source, job: Job) -> Header {
  start = source.read(0, min(job.piece_size, source.size()), 0)
  end = header.find_end(start) else fail NotInPieces {}
  Header.parse(start[..end].utf8() else fail NotInPieces {})
}

fn Shared.next_piece(self, edit at: Size) -> Piece? {
  if at == @source.size() { return none }

  var size = @job.piece_size
  while size <= max_size {
    end = min(at + size, @source.size())
    var bytes = @source.read(at, end, 2 * slack)
    kept = if end == @source.size() { bytes.size } else { last_stack_start(bytes, @header) }
    if kept > 0 {
      bytes.truncate(kept)
      at += kept
      return Piece { span: Span { start: at - kept, end: at }, bytes }
    }

    size *= 2
  }

  fail NotInPieces {}
}

// Finds where the rows of the last stack seem to start, since it may go on past these bytes. A line
// break in a quoted cell can mislead this. But then a piece ends with its quote open, or two pieces
// have the same stack, and both of those are refused.
fn last_stack_start(bytes: [u8], header: Header) -> Size {
  var end = bytes.find_last('\n') else return 0
  var last_name: List<u8>? = none
  while bytes[..end].find_last('\n') is some(before) {
    if stack_on(bytes[before + 1..end + 1], header) is some(name) {
      if last_name is some(last) and name != last { return end + 1 }
      last_name = name
    }

    end = before
  }

  0
}

// Returns none for a line that isn't a whole row.
fn stack_on(line: [u8], header: Header) -> List<u8>? {
  column = header.position(:stack)
  if not line.has('"') {
    name = (try line.split(',').get(column)).trim()
    return if name.is_empty() { none } else { copy name }
  }

  rows = csv.rows(try line.utf8(), ',') catch _ { return none }
  copy (try (try rows.first()).get(column)).trim().bytes
}

fn Shared.solve(self, take piece: Piece) -> Solved {
  plan = Plan.parse_piece(@header, take piece.bytes, @job.route)
  stowed = stowage.stow(plan.drafts, @job.route.names.size)
  Solved {
    span: piece.span,
    names: Fingerprints.of(@fingerprints(plan)),
    excerpt: Excerpt.of(plan, stowed, @job.is_summary),
    proposed: if @job.is_saved { proposed.rows(plan, stowed) } else { [] },
  }
}

fn Gathered.add(edit self, take solved: Solved, out: read OpenFile?) {
  Solved { span, excerpt, proposed: rows, names } = take solved
  @spans.push(span)
  @names.push(names)
  @results.excerpts.push(excerpt)
  @add_proposed(rows, out)
}

fn Gathered.add_proposed(edit self, take rows: List<u8>, out: read OpenFile?) {
  file = out else return @results.proposed.push(rows)
  file.write_at(@written, rows)
  @written += rows.size
}

// Returns the fingerprint of each row's id, and then of each stack's name. Those have another seed,
// since a stack may have the same name as a container.
simd fn Shared.fingerprints(self, plan: Plan) -> List<Fingerprint> {
  row_count = plan.grid().row_count
  var all = List<Fingerprint>.filled(row_count + plan.drafts.count(), 0)
  for row, edit id in all[..row_count] {
    id = fingerprint(plan.grid(), plan.cell(row, :container), @seed)
  }

  for index, edit name in all[row_count..] {
    name = fingerprint(plan.grid(), plan.stack_name(index), ~@seed)
  }

  all
}

// Fails if a container is in the plan twice, or a stack's rows aren't all together.
fn Shared.refuse_repeats(self, spans: [Span], names: [Fingerprints]) {
  buckets: List<Size> = List.filled_by(bucket_count, bucket => bucket)
  _ = cores.map(buckets.chunks(16).list(), some_buckets => {
    fingerprints.each_match(names, some_buckets, (shared, first, second) => {
      var found = @names_with(shared, spans[first])
      if second != first { found.append(@names_with(shared, spans[second])) }
      if Set.of(found).size < found.size { fail NotInPieces {} }
    })
  })
}

// Reads a piece again, and returns its ids and stacks' names that have this fingerprint.
fn Shared.names_with(self, wanted: Fingerprint, piece: Span) -> List<(Column, Text)> {
  plan = Plan.parse_piece(@header, @source.read(piece.start, piece.end, 2 * slack), @job.route)
  var found = List<(Column, Text)>()
  for at, each_one in @fingerprints(plan) {
    if each_one != wanted { continue }
    found.push(
      if at < plan.grid().row_count {
        (:container, plan.grid().text(plan.cell(at, :container)))
      } else {
        (:stack, plan.grid().text(plan.stack_name(at - plan.grid().row_count)))
      }
    )
  }

  found
}
