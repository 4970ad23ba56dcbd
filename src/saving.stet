// Saves a file whole or not at all, as `io.save_with` does, but syncs it while it's being written.
// The disk then works alongside the cores, and little is left for the last sync.
import cores
import io
import sockets
import system { Disk, FsError, OpenFile }
import tasks
import unix { FileInfo }

const new_file_mode = 0o666  // Less the umask.
const sync_interval = 1ms
const time_to_clean_up = 2s

// Whether `save` can take this path. A link, a pipe or a device needs `io.save_or_print`.
pub fn can_save(path: Path) -> Bool {
  text = path.display()
  is_device = text.starts_with("/dev/") and not text.starts_with("/dev/shm/")
  if is_device or text.ends_with("/") { return false }
  stat = io.stat_no_follow(path) catch _ { return false }
  stat is none or stat?.kind is :file
}

pub data NotSaved {}

// The file that a save has replaced, if there was one. It has no name now, but is still open.
pub type Replaced { file: io.File? = none }

pub fn Replaced.nothing() -> Replaced { Replaced {} }

// Calls `fill` to write a hidden file, which then replaces `path`. If `fill` returns none, this
// fails and leaves `path` as it was.
pub fn save<T: Owned>(path: Path, fill: fn(OpenFile) -> T?) -> (T, Replaced) {
  name = path.name() else fail NotSaved {}
  :ok(folder) = FileInfo.open_parent(path, :manage) else fail NotSaved {}
  :ok(file) = Disk.draft(folder, name.bytes, :writable, new_file_mode) else fail NotSaved {}

  (filled, has_synced) = tasks.race(() => fill(file), () => keep_syncing(file))
  replaced = Replaced { file: io.open(path) catch _ { none } }
  if take filled is some(answer) and has_synced and sync(file) and publish(file) {
    io.sync_parent(path)
    return (answer, replaced)
  }

  _ = as_cleanup(() => Disk.unlink(file))
  fail NotSaved {}
}

// Runs a save to `path`. A signal such as Ctrl-C cancels it, so that it removes its hidden file,
// and then ends the program.
pub fn until_stopped<R>(path: Path, work: fn() -> R) -> R {
  // A pipe or a device has no hidden file, and a write to it may block where it can't be canceled.
  earlier = io.stat(path) catch _ { none }
  if earlier is some(stat) and stat.kind is not :file { return work() }

  (answer, received) = sockets.until_signal([:int, :term, :hup], time_to_clean_up, work)
  signal = received else return answer
  Signals.exit_with_signal(signal)
  tasks.quit(signal.exit_code())
}

// Freeing a long file takes a good part of the time that it took to write. The system would do that
// in the rename, but now does it on another thread while `work` runs.
pub fn Replaced.free_during<E>(take self, work: fn() fails E) {
  file = @file else return work()
  _ = tasks.all(work, () => {
    // If this fails, the file is closed when it's dropped.
    cores.without_blocking(() => { _ = Disk.close(file.handle) }) catch _ {}
  })
}

// Syncs the file again and again until the task is canceled. Returns false if a sync fails.
fn keep_syncing(file: OpenFile) -> Bool {
  while not tasks.is_canceled() {
    next = Clock.monotonic() + sync_interval
    if tasks.uncanceled(forever, () => Disk.sync_yielding(file, false)) is not :done {
      return false
    }

    // A quick sync had little to do, so it's worth waiting for more.
    if Clock.monotonic() < next { _ = tasks.sleep(sync_interval) }
  }

  true
}

fn sync(file: OpenFile) -> Bool { Disk.sync(file, true) is :done }

fn publish(file: OpenFile) -> Bool { Disk.publish(file, false, false) is :done }
