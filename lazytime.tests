import ./simulated_disk { SimulatedDisk }
import ./test/support { numbers }
import ./tests/helpers { at, volume_with_files }

with Device = SimulatedDisk.new(1000)

test "created files are there at the next mount" {
  format(40, 1)
  var volume = mount()
  for file in 0..40 { expect volume.create(at(5ms)) == file }
  expect volume.create(at(5ms)) fails :no_free_record
  volume.unmount()

  var again = mount()
  expect again.files() == numbers(0, 40)
  expect again.stat(39) == Status { size: 0, accessed: 4000, changed: 4000 }
  expect again.stat(40) fails :no_such_file
}

test "formatting removes the old files" {
  format(40, 1)
  var volume = mount()
  _ = volume.create(at(0s))
  format(40, 2)
  var again = mount()
  expect again.files() == [] and again.stat(0) fails :no_such_file
}

test "a device without a volume, or without room for one, is refused" {
  expect mount() fails :not_formatted
  expect format(32 * 998 + 1, 1) fails :device_too_small
  expect format(32 * 998, 1) succeeds

  Device.block_count.answer_next(1 << 32)
  expect format(1, 1) fails :device_too_large
  Device.block_count.answer_next(0)
  expect mount() fails :not_formatted
}

fn overwrite_header(header: Header) {
  var disk = Disk.erase_header()
  save_header(edit disk, header)
}

test "a header that doesn't fit its records or its device is refused" {
  format(40, 1)
  var volume = mount()
  _ = volume.create(at(0s))

  overwrite_header(Header { ..volume.header, mount: 0 })
  expect mount() fails :damaged
  overwrite_header(Header { ..volume.header, block_count: 1001 })
  expect mount() fails :damaged
  overwrite_header(Header { ..volume.header, mount: 0xffff_ffff })
  expect mount() fails :too_many_mounts
}

test "a change that the device fails ends the mount" {
  format(40, 1)
  var volume = mount()
  Device.write.answer_next(each(:failed, :timed_out, :canceled, :malformed))
  expect volume.create(at(0s)) fails :device_failed
  expect volume.create(at(0s)) fails :needs_remount
  expect volume.stat(0) fails :needs_remount
}

test "a file can be overwritten, extended, cut short and removed" {
  var volume = volume_with_files(2), buffer = [u8(0); 4]
  volume.write(0, 1, "dd", at(1s))
  volume.write(0, 5, "!", at(1s))
  expect volume.read_all(0, at(1s)) == "odd\0\0!".bytes

  volume.resize(0, 1, at(1s))
  volume.resize(0, 3, at(1s))
  expect volume.read(0, 0, edit buffer, at(1s)) == 3 and buffer == ['o', 0, 0, 0]
  expect volume.read(0, 99, edit buffer, at(1s)) == 0

  volume.remove(0, at(2s))
  expect volume.read_all(0, at(2s)) fails :no_such_file
  expect volume.files() == [1] and volume.create(at(2s)) == 0 and volume.stat(0).size == 0
}

test "a call that's refused, or has nothing to do, changes nothing" {
  var volume = volume_with_files(1)
  before = volume.stat(0)
  writes = Device.writes
  free_blocks = volume.space.block_count()

  expect volume.write(0, max_file_size, "x", at(1s)) fails :file_too_large
  expect volume.write(0, 1 << 56, "x", at(1s)) fails :file_too_large
  expect volume.resize(0, max_file_size, at(1s)) fails :disk_full
  expect volume.touch(1, at(1s)) fails :no_such_file
  volume.write(0, 99, "", at(1s))
  volume.resize(0, 3, at(1s))
  expect volume.stat(0) == before and Device.writes == writes
  expect volume.space.block_count() == free_blocks
}

test "removed files give their blocks back" {
  var volume = volume_with_files(1)
  for _ in 0..3 {
    volume.resize(0, 511 * block_size, at(1s))
    volume.remove(0, at(1s))
    _ = volume.create(at(1s))
  }

  expect volume.space.block_count() == 997
}

test "a file can be emptied and written again on a full disk" with Device = SimulatedDisk.new(8) {
  // The last file's second extent ends up before its first, and all five data blocks are in use.
  var volume = volume_with_files(4)
  for file in 0..2 { volume.resize(file, 0, at(1s)) }
  volume.resize(3, 2 * block_size, at(1s))
  volume.resize(0, 1, at(1s))

  bytes = volume.read_all(3, at(1s))
  volume.resize(3, 0, at(1s))
  expect volume.write(3, 0, bytes, at(1s)) succeeds
  expect volume.read_all(3, at(1s)) == bytes
}

test "a pruned disk refuses growth until enough of its free blocks are in a row"
    with Device = SimulatedDisk.new(20) {
  now = at(9h)
  var volume = volume_with_files(10, text: "o", room: 256, now: now)
  for file in 0..10 by 2 { volume.remove(file, now) }
  expect volume.space.block_count() == 5
  expect volume.resize(1, 4097, now) fails :disk_full and volume.resize(1, 4096, now) succeeds

  volume.remove(9, now)
  expect volume.resize(1, 12_288, now) succeeds and volume.resize(1, 12_289, now) fails :disk_full
}

test "a read that the device fails leaves the volume usable" {
  var volume = volume_with_files(1)

  // The device fails to read either the header or the file's bytes.
  Device.fail_after(each(0, 1))
  expect volume.read_all(0, at(1s)) fails :device_failed
  Device.repair()
  expect volume.stat(0).accessed == 0 and volume.read_all(0, at(1s)) == "old".bytes
}

test "every kind of change shows a later time, though the clock stands still" {
  var volume = volume_with_files(1)
  before = volume.stat(0).changed
  match each(0..6) {
    0 => volume.write(0, 0, "x", at(0s))
    1 => volume.write(0, 3, "x", at(0s))
    2 => volume.resize(0, 1, at(0s))
    3 => volume.resize(0, 9, at(0s))
    4 => volume.touch(0, at(0s))
    else => {
      volume.remove(0, at(0s))
      _ = volume.create(at(0s))
    }
  }

  expect volume.stat(0).changed == before + 1
}

test "a crash puts the changed groups in doubt, until each file changes again" {
  var volume = volume_with_files(140, blocks_per_group: 2)
  _ = volume.read_all(0, at(1s))
  volume.write(139, 0, "new", at(1s))
  Device.cut_power(:keep_all)
  volume = mount()
  expect volume.read_all(139, at(0s)) == "new".bytes
  expect volume.stat(139) == Status { size: 3, accessed: 0, changed: 0, may_be_stale: true }
  expect volume.stale_files() == numbers(128, 140)

  volume.touch(128, at(2s))
  volume.sync()
  Device.cut_power(:lose_all)
  volume = mount()
  expect volume.stale_files() == numbers(129, 140)
}

test "groups grow until the map fits in its block" with Device = SimulatedDisk.new(40_000) {
  format(32 * layout.max_groups + 1, 1, blocks_per_group: 1)
  expect load(Options {}).header.blocks_per_group == 2
}

test "a map that marks a group past the last is refused" {
  _ = volume_with_files(64, blocks_per_group: 2)
  var bytes = [u8(0); block_size]
  bytes[0] = 0b10
  blocks.write(layout.map_block, bytes)
  expect mount() fails :damaged
}

test "without a crash, a backup hears of exactly what changed, even within a tick" {
  var volume = volume_with_files(4)
  first = volume.changes_since(none)
  expect first.present == [0, 1, 2, 3] and first.gone == []

  _ = volume.read_all(0, at(0s))
  volume.write(1, 0, "new", at(0s))
  volume.remove(2, at(0s))
  if each(false, true) {
    volume.unmount()
    volume = mount()
  }

  second = volume.changes_since(first.checkpoint)
  expect second.present == [1] and second.gone == [2]
  expect volume.changes_since(second.checkpoint) == Changes { ..second, present: [], gone: [] }
}

test "a backup hears once of an edit whose time was lost, however many mounts later" {
  var volume = volume_with_files(100, blocks_per_group: 2)
  before = volume.changes_since(none).checkpoint
  volume.write(70, 0, "new", at(1s))
  volume.sync_contents()
  for _ in 0..3 {
    Device.cut_power(:lose_all)
    volume = mount()
  }

  changes = volume.changes_since(before)
  expect changes.present == numbers(64, 100)
  expect volume.changes_since(changes.checkpoint).present == []
}

test "a backup hears that a crash undid what it had copied" {
  format(2, 1)
  var volume = mount()
  volume.write(volume.create(at(0s)), 0, "old", at(0s))
  volume.write(0, 0, "new", at(0s))
  _ = volume.create(at(0s))
  before = volume.changes_since(none).checkpoint

  Device.cut_power(:lose_all)
  volume = mount()
  changes = volume.changes_since(before)
  expect changes.present == [0] and changes.gone == [1]
}

test "a backup hears of an edit after a crash that also set the clock back" {
  var volume = volume_with_files(100, blocks_per_group: 2)
  volume.touch(0, at(9000h))
  before = volume.changes_since(none).checkpoint
  Device.cut_power(:lose_all)
  volume = mount()
  volume.write(99, 0, "new", at(1s))
  expect volume.changes_since(before).present == numbers(0, 64) + [99]
}

test "a checkpoint from another volume, or from the future, is refused" {
  var volume = volume_with_files(1)
  real = volume.changes_since(none).checkpoint
  foreign = each(
    Checkpoint { ..real, volume_id: 2 },
    Checkpoint { ..real, mount: real.mount + 1 },
    Checkpoint { ..real, stamp: real.stamp + 1 },
  )

  expect volume.changes_since(foreign) fails :foreign_checkpoint
}

test "a crash can't bring a file back after its blocks went to another" {
  var volume = volume_with_files(2)
  volume.resize(1, 0, at(1s))
  if each(true, false) { volume.remove(0, at(1s)) } else { volume.resize(0, 0, at(1s)) }

  // Two blocks are read, the other file's bytes reach the cache, and the power fails before they're
  // flushed.
  Device.fail_after(3)
  expect volume.write(1, 0, "new", at(1s)) fails :device_failed
  Device.cut_power(:random(u64(each(0..20))))
  volume = mount()
  expect not volume.files().has(0) or volume.stat(0).size == 0
}

test "a backup that's refused hasn't looked at any time" {
  var volume = volume_with_files(1)
  foreign = Checkpoint { volume_id: 2, mount: 1, stamp: 0 }
  expect volume.changes_since(foreign) fails :foreign_checkpoint
  volume.touch(0, at(123us))
  expect volume.stat(0).changed == 0
}

test "a recovery is durable, so the next crash doesn't doubt the same files again" {
  var volume = volume_with_files(1)
  volume.touch(0, at(1s))
  Device.cut_power(:lose_all)
  volume = mount()
  before = volume.changes_since(none).checkpoint

  Device.cut_power(:lose_all)
  volume = mount()
  expect volume.changes_since(before).present == []
}

test "a format is durable, and keeps none of the old volume's marks" {
  var volume = volume_with_files(100, blocks_per_group: 2)
  volume.touch(99, at(1s))
  format(1, 2)
  Device.cut_power(:lose_all)
  volume = mount()
  expect volume.changes_since(none).checkpoint.volume_id == 2
}

test "once a change has failed, even the calls that only look are refused" {
  var volume = volume_with_files(1)
  Device.flush.answer_next(:failed)
  expect volume.touch(0, at(1s)) fails :device_failed
  expect volume.files() fails :needs_remount and volume.stale_files() fails :needs_remount
  expect volume.changes_since(none) fails :needs_remount
  expect volume.read_all(0, at(1s)) fails :needs_remount
}
