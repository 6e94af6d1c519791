// Makes, finds and removes files and folders by name.
import lazytime { Entry, Place, Status }
import ../device { Device, block_size }
import ../inner/layout { first_record_block, record_size }
import ../inner/tree { Link }
import ../simulated_disk { SimulatedDisk }
import ./helpers { at, fill_disk, listed, office, start, volume_with_files }

with Device = SimulatedDisk.new(100)

test "a listing is in byte order, and only moves the folder's access time" {
  var (volume, checkpoint) = office()
  before = (Device.writes, Device.flushes)
  expect volume.list("/", start) == [
    Entry { name: "archive", number: 4, kind: :folder },
    Entry { name: "docs", number: 0, kind: :folder },
  ]

  expect volume.list("/docs", start + 1s).size == 2 and volume.list("/archive", start) == []
  expect volume.stat(0) == Status { size: 0, accessed: 1s.micros(), changed: 0 }
  expect volume.stat(1).accessed == 0 and volume.stat(2).accessed == 0
  expect (Device.writes, Device.flushes) == before and listed(edit volume, checkpoint) == ([], [])

  expect volume.make(:file, "/docs/é", start) == 5 and volume.make(:file, "/docs/A.txt", start) == 6
  expect volume.list("/docs", start) == [
    Entry { name: "A.txt", number: 6, kind: :file },
    Entry { name: "a.txt", number: 1, kind: :file },
    Entry { name: "sub", number: 2, kind: :folder },
    Entry { name: "é", number: 5, kind: :file },
  ]

  expect listed(edit volume, checkpoint) == ([0, 5, 6], [])
}

test "a listing's access time is saved by age" {
  var (volume, _) = office()
  _ = volume.list("/docs", start + 1s)
  volume.flush_aged(start + 2h)
  Device.cut_power(:lose_all)
  volume = lazytime.mount()
  expect volume.stat(0).accessed == 1s.micros()
}

test "a listing that can't read the header moves no time, and can be tried again" {
  var (volume, _) = office()
  Device.read.answer_next(:failed)
  expect volume.list("/docs", start + 1s) fails :device_failed
  expect volume.stat(0).accessed == 0 and volume.list("/docs", start + 1s).size == 2
}

test "looking up and asking write nothing, move no time and aren't looks" {
  var (volume, checkpoint) = office()
  volume.touch(4, start + 4ms)
  volume.touch(3, start + 4ms)
  before = (Device.writes, Device.flushes)
  expect volume.look_up("/docs/sub/b.txt") == 3 and volume.path_of(3) == "/docs/sub/b.txt"
  expect volume.kind_of(3) == :file and volume.place_of(3) == Place { folder: 2, name: "b.txt" }
  expect volume.kind_of(0) == :folder and volume.place_of(0) == Place { folder: none, name: "docs" }
  expect (Device.writes, Device.flushes) == before

  volume.touch(3, start + 5ms)
  expect volume.stat(3) == Status { size: 3, accessed: 0, changed: 4000 }
  expect volume.stat(2) == Status { size: 0, accessed: 0, changed: 0 }
  expect listed(edit volume, checkpoint) == ([3, 4], [])
}

test "a file made the old way has only a kind, and a vacant number has nothing" {
  var (volume, _) = office()
  expect volume.create(start) == 5 and volume.kind_of(5) == :file
  expect volume.place_of(5) is none and volume.path_of(5) is none

  vacant = each(6, 256)
  expect volume.kind_of(vacant) fails :no_such_file and volume.path_of(vacant) fails :no_such_file
  expect volume.place_of(vacant) fails :no_such_file
}

test "names are there at the next mount, even without a sync" {
  var (volume, _) = office()
  longest = "/archive/" + "x".repeat(255)
  expect volume.make(:file, longest, start) == 5
  volume.remove(1, start)
  Device.cut_power(:lose_all)

  volume = lazytime.mount()
  expect volume.files() == [0, 2, 3, 4, 5] and volume.look_up(longest) == 5
  expect volume.read_all(volume.look_up("/docs/sub/b.txt"), start) == "bee".bytes
  expect volume.look_up("/docs/a.txt") fails :no_such_path and volume.kind_of(2) == :folder
}

test "making and removing change the folder, and editing doesn't" {
  var (volume, checkpoint) = office()
  volume.write(3, 0, "longer", start + 1s)
  expect listed(edit volume, checkpoint) == ([3], [])

  expect volume.make(:folder, "/archive/new", start + 2s) == 5
  expect volume.stat(5) == Status { size: 0, accessed: 2s.micros(), changed: 2s.micros() }
  expect volume.stat(4) == Status { size: 0, accessed: 0, changed: 2s.micros() }
  volume.remove(3, start + 3s)
  expect volume.stat(2).changed == 3s.micros()
    and listed(edit volume, checkpoint) == ([2, 4, 5], [3])
  expect volume.make(:folder, "/docs/sub/b.txt", start) == 3
}

test "a folder's new time waits in memory, and its group is marked" {
  var (volume, checkpoint) = office(gap: 32)
  writes = Device.write.calls.size
  if each(true, false) {
    _ = volume.make(:file, "/docs/c", start)
  } else {
    volume.remove(33, start)
  }

  expect not Device.write.calls[writes..].any(call => call.args.block == first_record_block)

  Device.cut_power(:lose_all)
  volume = lazytime.mount()
  expect volume.stat(0).may_be_stale and volume.changes_since(checkpoint).present.has(0)
}

test "each refusal has its own problem, and writes nothing" {
  var (volume, checkpoint) = office()
  var buffer = [u8(0); 1]
  before = (Device.writes, Device.flushes)
  kind = each(lazytime.Kind.all)
  for path in ["docs/x", "/docs//x", "/docs/x/", "/docs/..", "/", "/docs/" + "x".repeat(256)] {
    expect volume.make(kind, path, start) fails :bad_path and volume.look_up(path) fails :bad_path
  }

  expect volume.make(kind, "/nowhere/x", start) fails :no_such_path
  expect volume.look_up("/Docs") fails :no_such_path
  expect volume.make(kind, "/docs/a.txt/x", start) fails :not_a_folder
  expect volume.make(kind, each("/docs/sub", "/docs/a.txt"), start) fails :name_taken
  expect volume.list("/docs/a.txt", start) fails :not_a_folder
  expect volume.list("/Docs", start) fails :no_such_path
  expect volume.list("/docs/", start) fails :bad_path and volume.list("", start) fails :bad_path
  expect volume.remove(2, start) fails :folder_not_empty
  expect volume.read(0, 0, edit buffer, start) fails :is_a_folder
  expect volume.read_all(0, start) fails :is_a_folder
  expect volume.write(0, 0, each("x", ""), start) fails :is_a_folder
  expect volume.resize(0, each(0, 1), start) fails :is_a_folder
  expect (Device.writes, Device.flushes) == before and listed(edit volume, checkpoint) == ([], [])
}

test "a call that could be refused in two ways always gets the same one"
    with Device = SimulatedDisk.new(4) {
  // These take every number, and their names take the only free block.
  now = at(9h)
  var volume = volume_with_files(0, room: 8)
  expect volume.make(:folder, "/d", now) == 0
  for file in 1..8 { expect volume.make(:file, "/{file}", now) == file }

  expect volume.make(:file, "/x", now) fails :no_free_record
  expect volume.move(8, "bad", now) fails :no_such_file
  expect volume.resize(0, 1 << 37, now) fails :is_a_folder
  expect volume.resize(1, 1 << 37, now) fails :file_too_large
  expect volume.write(1, 1 << 37, "", now) succeeds
  expect volume.write(1, 0, "x", now) fails :disk_full
}

test "a full disk refuses a name that needs a block, and still removes" {
  var (volume, _) = office()
  _ = volume.make(:file, "/docs/" + "x".repeat(255), start)
  _ = fill_disk(edit volume)
  for name in ["c", "d"] { _ = volume.make(:file, "/{name}", start) }

  checkpoint = volume.changes_since(none).checkpoint
  before = (Device.writes, Device.flushes)
  expect volume.make(:file, "/e", start) fails :disk_full
  expect (Device.writes, Device.flushes) == before and listed(edit volume, checkpoint) == ([], [])
  expect volume.remove(3, start) succeeds and volume.remove(2, start) succeeds
  expect volume.make(:file, "/e", start) == 2
}

test "removing every name gives all the space back" {
  var (volume, _) = office()
  for name in 0..20 { _ = volume.make(:file, "/archive/{name}", start) }
  for file in volume.files().reversed() { volume.remove(file, start) }

  // The header, the map and the records take ten blocks.
  expect fill_disk(edit volume) == 90
}

test "a volume whose names don't make a tree is refused" {
  _ = office()
  var bytes = [u8(0); block_size]
  expect Device.read(first_record_block, edit bytes) is :done
  sector = layout.decode_record(bytes[..record_size]).storage?.name_sector else panic("it's named")
  expect sector % 8 == 0 and Device.read(sector / 8, edit bytes) is :done

  // This takes the place of /docs. It's inside itself, in a file, in nothing, or a second /archive.
  folders: List<Size?> = [2, 1, 5, none]
  place = Place { folder: each(folders), name: "archive" }
  layout.encode_link(Link { kind: :folder, place }, edit bytes[..512])
  expect Device.write(sector / 8, bytes) is :done
  expect lazytime.mount() fails :damaged
}
