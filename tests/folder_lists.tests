// Asks for one folder's list.
import bytes { Bytes }
import json { Json }
import lazytime { FolderCheckpoint, Volume }
import ../device { Device }
import ../simulated_disk { SimulatedDisk }
import ../test/support { numbers }
import ./helpers { listed, office, start }

with Device = SimulatedDisk.new(100)

// Returns `office` with /archive/c.txt (5), /docs2 (6), /docs2/d.txt (7) and an unnamed file (8),
// all synced, and the checkpoint of a first list for /docs.
fn larger_office(file_count: u32 = 256) -> (Volume, FolderCheckpoint) {
  var (volume, _) = office(file_count: file_count)
  _ = volume.make(:file, "/archive/c.txt", start)
  _ = volume.make(:folder, "/docs2", start)
  _ = volume.make(:file, "/docs2/d.txt", start)
  _ = volume.create(start)
  for file in [5, 7, 8] { volume.write(file, 0, "x", start) }
  volume.sync()
  checkpoint = volume.folder_changes_since("/docs", none).checkpoint
  (volume, checkpoint)
}

// Returns what a backup of this path is told is present, and what's gone.
fn listed_in(edit volume: Volume, path: Str, last: FolderCheckpoint?) -> (List<Size>, List<Size>) {
  changes = volume.folder_changes_since(path, last)
  (changes.present, changes.gone)
}

test "a first list has everything inside, the next has nothing, and neither leaves a trace" {
  var (volume, checkpoint) = larger_office()
  before = (Device.writes, Device.flushes, volume.stat(0))
  expect listed_in(edit volume, "/docs", none) == ([0, 1, 2, 3], [])
  expect listed_in(edit volume, "/docs/sub", none) == ([2, 3], [])
  expect listed_in(edit volume, "/", none) == (numbers(0, 8), [])

  // The call takes no clock, so a read shows the volume that a second has passed.
  _ = volume.read_all(1, start + 1s)
  expect listed_in(edit volume, "/docs", checkpoint) == ([], [])
  expect (Device.writes, Device.flushes, volume.stat(0)) == before

  volume.unmount()
  volume = lazytime.mount()
  expect listed_in(edit volume, "/docs", checkpoint) == ([], [])
}

test "each edit inside is listed while the clock stands still, and the volume's list has them all" {
  var (volume, checkpoint) = larger_office()
  whole = volume.changes_since(none).checkpoint
  for file in [3, 5, 7, 8] { volume.write(file, 0, "y", start) }
  changes = volume.folder_changes_since("/docs", checkpoint)
  expect changes.present == [3]
  expect listed_in(edit volume, "/docs", changes.checkpoint) == ([], [])

  volume.write(3, 0, "z", start)
  expect listed_in(edit volume, "/docs", changes.checkpoint) == ([3], [])
  expect listed(edit volume, whole) == ([3, 5, 7, 8], [])
}

test "a replaced file is gone, even once its number is used outside" {
  var (volume, checkpoint) = larger_office()
  expect volume.make(:file, "/docs/a.tmp", start) == 9
  volume.write(9, 0, "new!", start)
  volume.move(9, "/docs/a.txt", start)
  expect listed_in(edit volume, "/docs", checkpoint) == ([0, 9], [1])

  expect volume.make(:file, "/archive/e.txt", start) == 1
  expect listed_in(edit volume, "/docs", checkpoint) == ([0, 9], [1, 4])
}

test "a file that comes in is present, and one that leaves is gone" {
  var (volume, checkpoint) = larger_office()
  volume.move(5, "/docs/sub/c.txt", start)
  volume.move(1, "/archive/a.txt", start)
  expect listed_in(edit volume, "/docs", checkpoint) == ([0, 2, 5], [1, 4])
}

test "after a crash, only the doubted numbers that are inside are present" {
  var (volume, checkpoint) = larger_office()
  volume.write(3, 0, "BEE", start)
  volume.write(5, 0, "y", start)
  volume.sync_contents()
  Device.cut_power(:lose_all)
  volume = lazytime.mount()
  expect listed_in(edit volume, "/docs", checkpoint) == ([0, 1, 2, 3], numbers(4, 32))
}

test "a bad path, a superseded mount and a foreign checkpoint are refused, without a write" {
  var (earlier, checkpoint) = larger_office()
  last: FolderCheckpoint? = if each(true, false) { checkpoint } else { none }
  var before = (Device.writes, Device.flushes)
  expect earlier.folder_changes_since(each("docs", "/docs/", ""), last) fails :bad_path
  expect earlier.folder_changes_since("/nowhere", last) fails :no_such_path
  expect earlier.folder_changes_since("/docs/a.txt", last) fails :not_a_folder
  expect (Device.writes, Device.flushes) == before

  _ = lazytime.mount()
  before = (Device.writes, Device.flushes)
  expect earlier.folder_changes_since(each("/docs", "/nowhere"), last) fails :superseded
  expect (Device.writes, Device.flushes) == before

  lazytime.renew_id(8)
  var volume = lazytime.mount()
  before = (Device.writes, Device.flushes)
  expect volume.folder_changes_since("/docs", checkpoint) fails :foreign_checkpoint
  expect volume.folder_changes_since("/nowhere", checkpoint) fails :no_such_path
  expect listed_in(edit volume, "/docs", none) == ([0, 1, 2, 3], [])
  expect (Device.writes, Device.flushes) == before
}

// test/large_folder.stet times this.
test "a new file doesn't put its 100,000 neighbors in the list, or in the checkpoint"
    with Device = SimulatedDisk.new(16_000) {
  set_time_limit(120s)
  var (volume, _) = larger_office(file_count: 100_032)
  for name in 0..100_000 { _ = volume.make(:file, "/docs/sub/{name}", start) }
  volume.sync()
  first = volume.folder_changes_since("/docs", none)
  expect first.present == numbers(0, 4) + numbers(9, 100_009) and first.gone == []
  expect first.checkpoint.folders.size == 2

  expect volume.make(:file, "/docs/sub/new.txt", start) == 100_009
  expect listed_in(edit volume, "/docs", first.checkpoint) == ([2, 100_009], [])
}

fn remount(edit volume: Volume) {
  volume.sync()
  volume = lazytime.mount()
}

test "a folder brings in all that's in it, and takes it all out again" {
  var (volume, checkpoint) = larger_office()
  volume.move(6, "/archive/deep", start)
  checkpoint = volume.folder_changes_since("/docs", checkpoint).checkpoint
  volume.move(4, "/docs/sub/archive", start)
  if each(false, true) { remount(edit volume) }
  changes = volume.folder_changes_since("/docs", checkpoint)
  expect changes.present == [2, 4, 5, 6, 7] and changes.gone == []

  volume.move(2, "/sub", start)
  if each(false, true) { remount(edit volume) }
  expect listed_in(edit volume, "/docs", changes.checkpoint) == ([0], [2, 3, 4, 5, 6, 7])
}

test "a folder's contents come and go with it after a crash, though their group isn't in doubt" {
  var (volume, _) = office(gap: 32)
  (archive, sub, file) = (132, 66, 99)
  checkpoints =
    ["/docs", "/archive"].map(path => volume.folder_changes_since(path, none).checkpoint)
  volume.move(sub, "/archive/sub", start)
  Device.cut_power(:lose_all)
  volume = lazytime.mount()
  expect not volume.stale_files().has(file)
  expect volume.folder_changes_since("/docs", checkpoints[0]).gone.has(file)
  expect volume.folder_changes_since("/archive", checkpoints[1]).present == [sub, file, archive]
}

test "a folder that's renamed inside, or leaves and comes back, doesn't list what's in it" {
  var (volume, checkpoint) = larger_office()
  volume.move(2, each("/docs/renamed", "/sub"), start)
  volume.move(2, "/docs/2026", start)
  expect listed_in(edit volume, "/docs", checkpoint) == ([0, 2], [])
}

test "a file that was made and removed since the checkpoint is gone, and its neighbors aren't" {
  var (volume, checkpoint) = larger_office()
  volume.remove(volume.make(:file, "/docs/brief", start), start)
  expect listed_in(edit volume, "/docs", checkpoint) == ([0], [9])
}

test "another folder that takes the path is listed whole, and the first is gone" {
  var (volume, checkpoint) = larger_office()
  volume.move(0, "/old", start)
  expect volume.folder_changes_since("/docs", checkpoint) fails :no_such_path
  volume.move(4, "/docs", start)
  if each(false, true) { remount(edit volume) }
  expect listed_in(edit volume, "/docs", checkpoint) == ([4, 5], [0, 1, 2, 3])
}

test "so is one that takes the path without changing, because a folder above it moved" {
  var (volume, _) = larger_office()
  volume.move(6, "/archive/sub", start)
  checkpoint = volume.folder_changes_since("/docs/sub", none).checkpoint
  volume.move(0, "/old", start)
  volume.move(4, "/docs", start)
  if each(false, true) { remount(edit volume) }
  expect listed_in(edit volume, "/docs/sub", checkpoint) == ([6, 7], [0, 2, 3, 4])
}

test "a checkpoint carries over to another path" {
  var (volume, checkpoint) = larger_office()
  expect listed_in(edit volume, "/docs/sub", checkpoint) == ([], [0, 1])
  expect listed_in(edit volume, "/", checkpoint) == ([4, 5, 6, 7], [])
  volume.move(0, "/papers", start)
  expect listed_in(edit volume, "/papers", checkpoint) == ([0], [])
}

test "a file is only inside the top folder once it has a name" {
  var (volume, _) = larger_office()
  checkpoint = volume.folder_changes_since("/", none).checkpoint
  volume.touch(8, start)
  expect listed_in(edit volume, "/", checkpoint) == ([], [8])
  volume.move(8, "/found", start)
  expect listed_in(edit volume, "/", checkpoint) == ([8], [])
}

data BackupState { checkpoint: FolderCheckpoint }
BackupState is Json, Bytes

test "a backup can save its checkpoint as JSON or as bytes" {
  var (volume, _) = larger_office()
  checkpoint = volume.folder_changes_since(each("/", "/docs"), none).checkpoint
  state = BackupState { checkpoint }
  expect json.try_decode<BackupState>(json.encode(state)) == state
  expect bytes.try_decode<BackupState>(bytes.encode(state)) == state
}

test "a checkpoint from later than the volume has reached is refused" {
  var (volume, checkpoint) = larger_office()
  if each(true, false) { checkpoint.point.mount += 1 } else { checkpoint.point.stamp += 1 }
  expect volume.folder_changes_since("/docs", checkpoint) fails :foreign_checkpoint
}

test "no checkpoint, however damaged, makes a number that's outside present" (folders: Set<Size?>) {
  var (volume, checkpoint) = larger_office()
  checkpoint.folders = folders
  (present, gone) = listed_in(edit volume, "/docs", checkpoint)
  expect present.all(file => file <= 3) and gone.all(file => file > 3)
}
