// Saves a file whole or not at all, as `io.save_with` does, but syncs it while it's being written.
// The disk then works alongside the cores, and little is left for the last sync.
import cores
import io
import system { Disk, FsError, OpenFile }
import tasks
import unix { FileInfo }

const new_file_mode = 0o666  // Less the umask.
const sync_interval = 1ms

// Whether `save` can take this path. A link, a pipe or a device needs `io.save_or_print`.
pub fn can_save(path: Path) -> Bool {
  text = path.display()
  is_device = text.starts_with("/dev/") and not text.starts_with("/dev/shm/")
  if is_device or text.ends_with("/") { return false }
  stat = io.stat_no_follow(path) catch _ { return false }
  stat is none or stat?.kind is :file
}

pub data NotSaved {}

// The file that a save has replaced, if there was one. It has no name now, but is still open.
pub type Replaced { file: io.File? = none }

pub fn Replaced.nothing() -> Replaced { Replaced {} }

// Calls `fill` to write a hidden file, which then replaces `path`. If `fill` returns none, this
// fails and leaves `path` as it was.
pub fn save<T: Owned>(path: Path, fill: fn(OpenFile) -> T?) -> (T, Replaced) {
  name = path.name() else fail NotSaved {}
  :ok(folder) = FileInfo.open_parent(path, :manage) else fail NotSaved {}
  :ok(file) = Disk.draft(folder, name.bytes, :writable, new_file_mode) else fail NotSaved {}

  (filled, has_synced) = tasks.race(() => fill(file), () => keep_syncing(file))
  replaced = Replaced { file: io.open(path) catch _ { none } }
  if take filled is some(answer) and has_synced and sync(file) and publish(file) {
    io.sync_parent(path)
    return (answer, replaced)
  }

  _ = Disk.unlink(file)
  fail NotSaved {}
}

// Freeing a long file takes a good part of the time that it took to write. The system would do that
// in the rename, but now does it on another thread while `work` runs.
pub fn Replaced.free_during<E>(take self, work: fn() fails E) {
  file = @file else return work()
  _ = tasks.all(work, () => {
    // If this fails, the file is closed when it's dropped.
    cores.without_blocking(() => { _ = Disk.close(file.handle) }) catch _ {}
  })
}

// Syncs the file again and again until the task is canceled. Returns false if a sync fails.
fn keep_syncing(file: OpenFile) -> Bool {
  while not tasks.is_canceled() {
    next = Clock.monotonic() + sync_interval
    if tasks.uncanceled(forever, () => Disk.sync_yielding(file, false)) is not :done {
      return false
    }

    // A quick sync had little to do, so it's worth waiting for more.
    if Clock.monotonic() < next { _ = tasks.sleep(sync_interval) }
  }

  true
}

fn sync(file: OpenFile) -> Bool { Disk.sync(file, true) is :done }

fn publish(file: OpenFile) -> Bool { Disk.publish(file, false, false) is :done }
