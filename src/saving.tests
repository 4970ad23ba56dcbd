import system { FakeDisk }

const earlier = "an earlier plan"
const parts: List<Text> = ["the first piece, ", "the second, ", "and the last"]

fn disk_with_earlier_plan() -> FakeDisk {
  var disk = FakeDisk.new()
  disk.files["plan.csv"] = copy earlier.bytes
  disk
}

with Fs, Disk, FileInfo, FileControl = disk_with_earlier_plan()

// Pauses before each part, so that the file is synced as it grows.
fn write_parts(file: OpenFile, count: Size) {
  var size = 0
  for part in parts[..count] {
    _ = tasks.sleep(2 * sync_interval)
    file.write_at(size, part)
    size += part.size
  }
}

// Returns true if `save` says that it saved all the parts.
fn is_saved() -> Bool {
  _ = save("plan.csv", file => {
    write_parts(file, parts.size) catch _ { return none }
    true
  }) catch _ {
    return false
  }

  true
}

// The fake disk keeps a removed file under a key that starts with NUL, in case the power fails.
fn expect_only(contents: Str) {
  expect Fs.files.keys().filter(name => not name.starts_with("\u{0}")) == ["plan.csv"]
  expect Fs.files["plan.csv"] == contents.bytes
}

test "a save replaces the earlier file, and survives a power cut" {
  expect is_saved()
  Disk.restart(each(0..10))
  expect_only(parts.join(""))
}

test "a save that's given up partway leaves just the earlier file" {
  count = each(0..=parts.size)
  expect save<Bool>("plan.csv", file => {
    write_parts(file, count) catch _ { panic("the disk works") }
    none
  }) fails NotSaved {}

  expect_only(earlier)
}

test "a disk that fills up at any byte leaves just the earlier file" {
  Fs.free_bytes = each(0..parts.join("").size)
  expect not is_saved()
  expect_only(earlier)
}

// A failed sync loses its writes, and the next sync doesn't say so.
test "one failed sync after the last write leaves just the earlier file" {
  expect save<Bool>("plan.csv", file => {
    write_parts(file, parts.size) catch _ { panic("the disk works") }
    Fs.failing_syncs = 1
    _ = tasks.sleep(2 * sync_interval)
    true
  }) fails NotSaved {}

  expect_only(earlier)
}

test "any one change that fails leaves just the earlier file, until the new one has its name" {
  Fs.failing_changes = [each(0..20)]
  was_saved = is_saved()
  is_replaced = Disk.publish.calls.any(call => call.result is :done)
  expect is_replaced or not was_saved
  expect_only(if is_replaced { parts.join("") } else { earlier })
}

test "after a power cut at any point, the file is the earlier one or all of the new one" {
  Disk.power_loss_after = each(0..20)
  was_saved = is_saved()
  Disk.restart(each(0..10))
  contents = Fs.files["plan.csv"]
  expect contents == parts.join("").bytes or (contents == earlier.bytes and not was_saved)
}
