// Moves files and folders.
import lazytime { Place, Status }
import ../device { Device, block_size }
import ../inner/layout
import ../simulated_disk { SimulatedDisk }
import ./helpers { fill_disk, listed, office, start }

with Device = SimulatedDisk.new(100)

test "a move changes the folder and both of its parents, and nothing inside it" {
  var (volume, checkpoint) = office()
  before = [0, 2, 3, 4].map(file => volume.stat(file).changed)
  volume.move(2, "/archive/2026", start)
  after = [0, 2, 3, 4].map(file => volume.stat(file).changed)
  expect after[0] > before[0] and after[1] > before[1] and after[3] > before[3]
  expect after[2] == before[2] and volume.path_of(3) == "/archive/2026/b.txt"
  expect volume.look_up("/docs/sub") fails :no_such_path
  expect listed(edit volume, checkpoint) == ([0, 2, 4], [])
}

test "a folder of 10,000 files moves in as many writes as a folder of one"
    with Device = SimulatedDisk.new(2000) {
  var (volume, _) = office(file_count: 10_240)
  for name in 0..each(0, 10_000) { _ = volume.make(:file, "/docs/sub/{name}", start) }
  volume.sync()
  checkpoint = volume.changes_since(none).checkpoint

  // It writes the map and the name.
  writes = Device.writes
  volume.move(2, "/archive/2026", start)
  expect Device.writes == writes + 2 and listed(edit volume, checkpoint) == ([0, 2, 4], [])
}

test "a file that's renamed keeps its number, bytes and access time" {
  var (volume, checkpoint) = office()
  _ = volume.read_all(1, start + 1s)
  volume.move(1, "/docs/A.txt", start + 2s)
  expect volume.stat(1) == Status { size: 3, accessed: 1s.micros(), changed: 2s.micros() }
  expect listed(edit volume, checkpoint) == ([0, 1], [])

  Device.cut_power(:lose_all)
  volume = lazytime.mount()
  expect volume.look_up("/docs/A.txt") == 1 and volume.read_all(1, start) == "old".bytes
  expect volume.look_up("/docs/a.txt") fails :no_such_path
}

test "a move names a file that had no name" {
  var (volume, checkpoint) = office()
  volume.write(volume.create(start), 0, "loose", start)
  volume.move(5, "/archive/found", start)
  expect listed(edit volume, checkpoint) == ([4, 5], [])

  Device.cut_power(:lose_all)
  volume = lazytime.mount()
  expect volume.place_of(5) == Place { folder: 4, name: "found" }
  expect volume.read_all(5, start) == "loose".bytes
}

test "a move that's refused, or is to its own path, writes nothing and changes nothing" {
  var (volume, checkpoint) = office()
  before = (Device.writes, Device.flushes)
  expect volume.move(each(1, 2), "/archive", start) fails :name_taken
  expect volume.move(4, "/docs/a.txt", start) fails :name_taken
  for path in ["/docs/x", "/docs/sub", "/docs/sub/x"] {
    expect volume.move(0, path, start) fails :into_itself
  }

  expect volume.move(1, "/", start) fails :bad_path
  expect volume.move(1, "/nowhere/x", start) fails :no_such_path
  expect volume.move(1, "/docs/a.txt/x", start) fails :not_a_folder
  expect volume.move(5, "/x", start) fails :no_such_file
  volume.move(1, "/docs/a.txt", start)
  volume.move(0, "/docs", start)
  expect (Device.writes, Device.flushes) == before and listed(edit volume, checkpoint) == ([], [])
}

test "a full disk only refuses to move a file that has no name yet" {
  var (volume, _) = office()
  _ = fill_disk(edit volume)
  for file in 5..8 { volume.move(file, "/{file}", start) }

  before = (Device.writes, Device.flushes)
  expect volume.move(8, "/8", start) fails :disk_full
  expect (Device.writes, Device.flushes) == before
  expect volume.move(2, "/archive/" + "x".repeat(255), start) succeeds
}

test "a file that's moved onto another replaces it" {
  var (volume, checkpoint) = office()
  expect volume.make(:file, "/docs/a.tmp", start) == 5
  volume.write(5, 0, "new?", start)
  volume.write(5, 3, "!", start)
  volume.move(5, "/docs/a.txt", start)
  expect volume.look_up("/docs/a.txt") == 5 and volume.read_all(5, start) == "new!".bytes
  expect volume.look_up("/docs/a.tmp") fails :no_such_path
  expect listed(edit volume, checkpoint) == ([0, 5], [1])
  expect volume.create(start) == 1 and volume.path_of(1) is none
}

test "a document can be replaced again and again, in the same space" {
  var (volume, _) = office()
  is_named = each(true, false)
  for version in 0..100 {
    file = if is_named { volume.make(:file, "/tmp", start) } else { volume.create(start) }
    volume.write(file, 0, "{version}", start)
    volume.move(file, "/docs/a.txt", start)
  }

  // Of the 90 blocks after the records, the names take one, and so does each of the two files.
  expect fill_disk(edit volume) == 87
  volume = lazytime.mount()
  expect volume.read_all(volume.look_up("/docs/a.txt"), start) == "99".bytes
}

test "a mount finishes a replacement that stopped just after it took effect" {
  var (volume, checkpoint) = office()
  (file, other, path) = each((1, 3, "/docs/sub/b.txt"), (3, 1, "/docs/a.txt"))

  // It reads two blocks, marks the group in two calls, flushes, and saves the name in three.
  Device.fail_after(8)
  expect volume.move(file, path, start) fails :device_failed
  for _ in 0..2 {
    Device.cut_power(:lose_all)
    volume = lazytime.mount()
    expect volume.look_up(path) == file and volume.stat(other) fails :no_such_file
    expect volume.changes_since(checkpoint).gone.has(other)
  }
}

test "two files with one name are refused, unless a crash in a replacement explains it" {
  var (volume, _) = office()
  Device.fail_after(8)
  expect volume.move(3, "/docs/a.txt", start) fails :device_failed
  Device.cut_power(:lose_all)
  expect Device.write(layout.map_block, [u8(0); block_size]) is :done
  expect lazytime.mount() fails :damaged
}
