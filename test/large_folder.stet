// Checks and times the calls on names, in a folder of 100,000 and in a chain of folders.
import lazytime { Volume }
import ../demo/backup { Backup }
import ../device { Device }
import ../simulated_disk { SimulatedDisk }
import ./support { ensure, report, start }

const few = 1000
const many = 100_000
const depth = 5000

// These are the longest names, and differ only at the end. They don't come in order.
fn name_of(index: Size) -> Text { "{index * 7919 % many}".pad_start(255, 'x') }

fn list_changes(edit volume: Volume, count: Size) {
  var since = Clock.monotonic()
  first = volume.folder_changes_since("/a", none)
  report("folder_changes_since, at first", 1, edit since)
  ensure(first.present.size == count + 1, "the first list has the wrong files")

  file = volume.make(:file, "/a/new.txt", start)
  since = Clock.monotonic()
  changes = volume.folder_changes_since("/a", first.checkpoint)
  ensure(Clock.monotonic() - since < 500ms, "a folder's list was slow")
  report("folder_changes_since", 1, edit since)
  ensure(changes.present == [0, file] and changes.gone.is_empty(), "a neighbor was listed")
  volume.remove(file, start)
}

fn use_folder(count: Size) {
  Console.print("In a folder of {count.with_commas()}:")
  lazytime.format(u32(count + 3), 1)
  var volume = lazytime.mount(), backup = Backup {}
  for path in ["/a", "/b"] { _ = volume.make(:folder, path, start) }

  var since = Clock.monotonic()
  for index in 0..count { _ = volume.make(:file, "/a/{name_of(index)}", start) }
  report("make", count, edit since)
  for index in 0..count {
    ensure(volume.look_up("/a/{name_of(index)}") == index + 2, "it moved")
  }

  report("look_up", count, edit since)
  entries = volume.list("/a", start)
  report("list", 1, edit since)
  ensure(entries.size == count and entries.map(entry => entry.name).is_sorted(), "a bad listing")
  list_changes(edit volume, count)
  backup.update(edit volume, start)

  since = Clock.monotonic()
  for index in 0..count { volume.move(index + 2, "/b/{name_of(index)}", start) }
  report("move", count, edit since)
  volume = lazytime.mount()
  report("mount, all in doubt", 1, edit since)
  for index in 0..count by 2 { volume.move(index + 2, "/b/{name_of(index + 1)}", start) }
  report("move, replacing", count / 2, edit since)

  volume.move(1, "/a/b", start)
  backup.update(edit volume, start)
  ensure(backup.files.size == count / 2 + 2, "the backup has the wrong files")
  for index in 0..count by 2 {
    ensure(backup.path_of(index + 2) == "/a/b/{name_of(index + 1)}", "the backup has a wrong path")
  }

  since = Clock.monotonic()
  for index in 0..count by 2 { volume.remove(index + 2, start) }
  report("remove", count / 2, edit since)
  ensure(volume.files() == [0, 1] and volume.list("/a/b", start).is_empty(), "a file was left")
}

// A path has no limit, so nothing may recurse on its depth.
fn use_chain() {
  lazytime.format(depth, 2)
  var volume = lazytime.mount(), path = ""
  for _ in 0..depth {
    path.add("/d")
    _ = volume.make(:folder, path, start)
  }

  volume = lazytime.mount()
  ensure(volume.path_of(depth - 1) == path and volume.look_up(path) == depth - 1, "a wrong path")
  ensure(volume.folder_changes_since("/d", none).present.size == depth, "a folder wasn't listed")
  var is_refused = false
  volume.move(0, "{path}/x", start) catch :into_itself { is_refused = true }
  ensure(is_refused, "a folder was moved into itself")
}

fn main() {
  with Device = SimulatedDisk.new(20_000) {
    for count in [few, many] { use_folder(count) }
    use_chain()
  }
}
