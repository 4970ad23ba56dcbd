// The draft's bytes, which any core can read a part of.
import io
import system { Stdin }
import ./lists { resize }

// A pipe can be read only once, so all that comes through it is kept.
pub type Source = file(io.File, Size) | memory(List<u8>)

// Opens the file, or standard input if there's no path.
pub fn Source.open(path: Path?) -> Source {
  if path is none and io.open_stdin() is some(file) { return of_file(file) }
  if path is some(named) and is_regular_file(named) { return of_file(io.open(named)) }
  :memory(io.reader_or_stdin(path).read_all())
}

// Describes the file that `Source.open` would read. Returns none if that's missing, or if standard
// input isn't redirected from a file.
pub fn stat(path: Path?) -> io.Stat? {
  if path is some(named) { return io.stat(named) }
  if Stdin.stat_file() is :ok(found) { found } else { none }
}

fn of_file(take file: io.File) -> Source {
  size = file.size()
  :file(file, size)
}

// Any failure is left for the read to report.
fn is_regular_file(path: Path) -> Bool {
  stat = io.stat(path) catch _ { return false }
  stat?.kind is :file
}

pub fn Source.size(self) -> Size {
  match self {
    :file(_, size) => size
    :memory(bytes) => bytes.size
  }
}

// Replaces what's in `bytes` with the draft's from `start` to `end`.
pub fn Source.read(self, start: Size, end: Size, edit bytes: List<u8>) {
  resize(edit bytes, end - start, 0)
  match self {
    :file(file, _) => if file.read_at(start, edit bytes) < bytes.size { fail file.error(:changed) }
    :memory(all) => bytes.copy_from(all[start..end])
  }
}

// Calls `f`, and fails if the file changed meanwhile, or no longer has the size that it was opened
// with.
pub fn Source.while_unchanged<T: Owned, E>(self, f: fn() -> T fails E | io.Error) -> T {
  match self {
    :file(file, size) => file.fail_if_changed(() => {
      if file.size() != size { fail file.error(:changed) }
      f()
    })
    :memory(_) => f()
  }
}

// A file that changes meanwhile is read again.
pub fn Source.read_all(take self) -> List<u8> {
  match take self {
    :file(file, _) => file.read_all()
    :memory(bytes) => bytes
  }
}
