// Mounts one device twice. The newest mount wins.
import lazytime { Volume }
import ../device { Device }
import ../inner/layout { header_block }
import ../simulated_disk { SimulatedDisk }
import ../test/support { numbers }
import ./every_call { Call, busy_volume, make_call }
import ./helpers { listed, office, start, volume_with_files }

with Device = SimulatedDisk.new(1000)

test "an earlier mount can't make an edit that a later one's backup would miss" {
  var earlier = volume_with_files(64)
  var later = lazytime.mount()
  checkpoint = later.changes_since(none).checkpoint
  later.unmount()

  before = (Device.writes, Device.flushes)
  expect earlier.write(0, 0, "new", start) fails :superseded
  expect (Device.writes, Device.flushes) == before

  var next = lazytime.mount()
  expect next.read_all(0, start) == "old".bytes
  changes = next.changes_since(checkpoint)
  expect changes.present == [] and changes.gone == []
}

test "an earlier mount can't take the blocks that a later one gave to another file" {
  var earlier = volume_with_files(64)
  var later = lazytime.mount()
  bytes = List.filled(5000, u8(2))
  later.write(1, 0, bytes, start)
  later.unmount()

  expect earlier.write(40, 0, List.filled(5000, u8(3)), start) fails :superseded
  expect earlier.unmount() fails :superseded

  var next = lazytime.mount()
  expect next.read_all(1, start) == bytes and next.read_all(40, start) == "old".bytes
}

test "a mount can't write to the volume that a format put in its place" {
  var earlier = volume_with_files(64)
  lazytime.format(64, 8, blocks_per_group: 1)
  expect earlier.touch(0, start) fails :superseded
  expect lazytime.mount().files() == []
}

test "a new id supersedes a mount, and keeps its files" {
  var earlier = volume_with_files(64)
  lazytime.renew_id(8)
  expect earlier.touch(0, start) fails :superseded
  expect lazytime.mount().files() == numbers(0, 64)
}

// Returns `busy_volume` with two groups, nothing left to save, and no vacant number but 63.
fn two_busy_groups() -> Volume {
  var volume = busy_volume(file_count: 64)
  for _ in 6..63 { _ = volume.create(start) }
  volume.sync()
  volume
}

// Checks that this call finds the mount superseded, and that every call after it is refused too.
fn expect_superseded(take volume: Volume, first: Call) {
  var into = [u8(0); 10]
  before = (Device.writes, Device.flushes)
  expect make_call(edit volume, first, edit into) fails :superseded

  expect volume.stat(0) fails :superseded and volume.changes_since(none) fails :superseded
  expect volume.files() fails :superseded and volume.stale_files() fails :superseded
  expect volume.look_up("/docs") fails :superseded and volume.kind_of(0) fails :superseded
  expect volume.place_of(0) fails :superseded and volume.path_of(0) fails :superseded
  expect volume.write(1, 0, "", start) fails :superseded
  expect volume.touch(64, start) fails :superseded
  for call in Call.all {
    expect make_call(edit volume, call, edit into) fails :superseded
  }

  expect volume.unmount() fails :superseded
  expect (Device.writes, Device.flushes) == before and into == [u8(0); 10]
}

test "every call of an earlier mount is refused, and the later one treats it as crashed" {
  var earlier = two_busy_groups()
  checkpoint = earlier.changes_since(none).checkpoint
  earlier.write(1, 0, "new", start)

  var later = lazytime.mount()
  expect_superseded(earlier, each(Call.all))
  changes = later.changes_since(checkpoint)
  expect changes.present == numbers(0, 32) and changes.gone == []
}

type Takeover = mount | unfinished_mount | format | unfinished_format | renew_id

test "every call is refused, whatever took the device and whatever the mount was holding" {
  var earlier = two_busy_groups()
  earlier.remove(62, start)
  if each(false, true) { earlier.sync() }

  match each(Takeover.all) {
    :mount => lazytime.mount().unmount()
    :unfinished_mount => {
      Device.flush.answer_next(:failed)
      expect lazytime.mount() fails :device_failed
    }
    :format => {
      // The new volume's first mount has the same number as the old one's.
      lazytime.format(64, 8, blocks_per_group: 1)
      _ = lazytime.mount()
    }
    :unfinished_format => {
      Device.flush.answer_next(:failed)
      expect lazytime.format(64, 8) fails :device_failed
    }
    :renew_id => lazytime.renew_id(8)
  }

  expect_superseded(earlier, each(Call.all))
}

test "a change that can't read the header ends the mount, and writes nothing" {
  var volume = volume_with_files(64)
  before = (Device.writes, Device.flushes)
  Device.read.answer_next(each(:failed, :timed_out, :canceled, :malformed))
  expect volume.touch(0, start) fails :device_failed
  expect volume.touch(0, start) fails :needs_remount
  expect (Device.writes, Device.flushes) == before
}

test "a call reads the header just once" {
  var volume = two_busy_groups(), into = [u8(0); 10]
  volume.remove(62, start)
  reads = Device.read.calls.size
  make_call(edit volume, each(Call.all), edit into)
  expect Device.read.calls[reads..].count(call => call.args.block == header_block) == 1
}

test "a mount that fails before it writes doesn't supersede an earlier one" {
  var earlier = volume_with_files(64)
  Device.fail_after(each(0..4))
  expect lazytime.mount() fails :device_failed
  Device.repair()
  expect earlier.touch(0, start) succeeds
}

test "an earlier mount gives a backup no list, and its last checkpoint hides no later edit" {
  var earlier = volume_with_files(64)
  earlier.touch(0, start + 9000h)
  earlier.sync()
  checkpoint = earlier.changes_since(none).checkpoint
  var later = lazytime.mount()
  later.write(40, 0, "new", start)

  changes = later.changes_since(checkpoint)
  expect changes.present == [40]
  expect earlier.changes_since(each(checkpoint, changes.checkpoint)) fails :superseded
}

test "a backup's list that can't read the header isn't a look, and can be tried again" {
  var volume = volume_with_files(64)
  Device.read.answer_next(each(:failed, :timed_out, :canceled, :malformed))
  if each(true, false) {
    expect volume.changes_since(none) fails :device_failed
  } else {
    expect volume.folder_changes_since("/", none) fails :device_failed
  }

  volume.touch(0, start + 1us)
  expect volume.stat(0).changed == 0 and volume.changes_since(none).present == numbers(0, 64)
}

test "an earlier mount doesn't go by its own names, even to refuse a call or to do nothing" {
  var (earlier, checkpoint) = office()
  var later = lazytime.mount()
  later.write(1, 0, "new", start)

  before = (Device.writes, Device.flushes)
  match each(0..4) {
    0 => expect earlier.make(:file, each("/docs/c.txt", "/docs/a.txt"), start) fails :superseded
    1 => expect earlier.move(1, each("/archive/a.txt", "/docs/a.txt"), start) fails :superseded
    2 => expect earlier.list(each("/docs", "/nowhere"), start) fails :superseded
    else => expect earlier.changes_since(checkpoint) fails :superseded
  }

  expect (Device.writes, Device.flushes) == before and earlier.look_up("/docs") fails :superseded
  expect listed(edit later, checkpoint) == ([1], [])
}

test "an earlier mount doesn't go by its own files, even to refuse a call or to do nothing" {
  lazytime.format(256, 7, blocks_per_group: 1)
  var earlier = lazytime.mount(), into = [u8(0); 10]
  _ = earlier.make(:file, "/log", start)
  _ = earlier.make(:folder, "/d", start)
  _ = earlier.make(:file, "/d/k", start)
  earlier.sync()

  var later = lazytime.mount()
  later.write(0, 0, "secret", start)
  later.remove(2, start)
  expect later.create(start) == 2 and later.make(:file, "/new", start) == 3
  later.sync()

  before = (Device.writes, Device.flushes)
  match each(0..8) {
    0 => expect earlier.resize(0, each(0, 100_000_000, 1 << 37), start) fails :superseded
    1 => expect earlier.write(0, 0, "", start) fails :superseded
    2 => expect earlier.read(each(1, 3), 0, edit into, start) fails :superseded
    3 => expect earlier.read_all(each(1, 3), start) fails :superseded
    4 => expect earlier.write(3, 0, "x", start) fails :superseded
    5 => expect earlier.touch(3, start) fails :superseded
    6 => expect earlier.move(3, "/x", start) fails :superseded
    else => expect earlier.remove(each(1, 3), start) fails :superseded
  }

  expect (Device.writes, Device.flushes) == before and earlier.stat(0) fails :superseded
}

test "an earlier mount doesn't say that a volume is full after a later one has emptied it" {
  lazytime.format(1, 7)
  var earlier = lazytime.mount()
  _ = earlier.create(start)
  earlier.sync()
  var later = lazytime.mount()
  later.remove(0, start)

  before = (Device.writes, Device.flushes)
  expect earlier.create(start) fails :superseded
  expect (Device.writes, Device.flushes) == before and earlier.stat(0) fails :superseded
}
