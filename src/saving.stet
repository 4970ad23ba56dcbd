// Saves a file whole or not at all, as `io.save_with` does, but syncs it while it's being written.
// The disk then works alongside the cores, and little is left for the last sync.
import io
import system { Disk, FsError, OpenFile }
import tasks
import unix { FileInfo }

const new_file_mode = 0o666  // Less the umask.
const sync_interval = 1ms

// Whether `save` can take this path. A link, a pipe or a device needs `io.save_or_print`.
pub fn can_save(path: Path) -> Bool {
  text = path.display()
  is_device = text.starts_with("/dev/") and not text.starts_with("/dev/shm/")
  if is_device or text.ends_with("/") { return false }
  stat = io.stat_no_follow(path) catch _ { return false }
  stat is none or stat?.kind is :file
}

pub data NotSaved {}

// Calls `fill` to write a hidden file, which then replaces `path`. If `fill` returns none, this
// fails and leaves `path` as it was.
pub fn save<T: Owned>(path: Path, fill: fn(OpenFile) -> T?) -> T {
  name = path.name() else fail NotSaved {}
  :ok(folder) = FileInfo.open_parent(path, :manage) else fail NotSaved {}
  :ok(file) = Disk.draft(folder, name.bytes, :writable, new_file_mode) else fail NotSaved {}

  (filled, has_synced) = tasks.race(() => fill(file), () => keep_syncing(file))
  if take filled is some(answer) and has_synced and sync(file) and publish(file) {
    io.sync_parent(path)
    return answer
  }

  _ = Disk.unlink(file)
  fail NotSaved {}
}

// Syncs the file again and again until the task is canceled. Returns false if a sync fails.
fn keep_syncing(file: OpenFile) -> Bool {
  while tasks.sleep(sync_interval) is :woke {
    if tasks.uncanceled(forever, () => Disk.sync_yielding(file, false)) is not :done {
      return false
    }
  }

  true
}

fn sync(file: OpenFile) -> Bool { Disk.sync(file, true) is :done }

fn publish(file: OpenFile) -> Bool { Disk.publish(file, false, false) is :done }
