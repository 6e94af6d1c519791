// Restores images of a disk, and gives volumes new ids.
import lazytime { Checkpoint }
import ../device { Device, block_size }
import ../inner/layout { header_block }
import ../simulated_disk { PowerCut, SimulatedDisk }
import ../test/support { numbers }
import ./helpers { start, volume_with_files }

test "a backup that was taken after a disk's image is refused once that's restored" {
  var disk = SimulatedDisk.new(100)
  var volume = with Device = edit disk { volume_with_files(64) }
  image = copy disk
  stale = with Device = edit disk {
    volume.write(0, 0, "new", start)
    checkpoint = volume.changes_since(none).checkpoint
    volume.unmount()
    checkpoint
  }

  disk = image
  with Device = edit disk { lazytime.renew_id(8) }
  disk.cut_power(:lose_all)
  with Device = edit disk {
    volume = lazytime.mount()
    expect volume.changes_since(stale) fails :foreign_checkpoint
    volume.touch(1, start)
    for _ in 0..2 {
      volume.unmount()
      volume = lazytime.mount()
      expect volume.changes_since(stale) fails :foreign_checkpoint
    }

    full = volume.changes_since(none)
    expect full.present == numbers(0, 64) and volume.read_all(0, start) == "old".bytes
    expect full.checkpoint.volume_id == 8

    volume.touch(40, start)
    next = volume.changes_since(full.checkpoint)
    expect next.present == [40] and next.gone == []
  }
}

test "wherever the power fails, a new id costs no file and no doubt" (cut: PowerCut) {
  var crashed = SimulatedDisk.new(100)
  with Device = edit crashed {
    var volume = volume_with_files(64)
    volume.write(0, 0, "new", start)
    volume.sync_contents()
  }

  crashed.cut_power(:lose_all)
  var calls = 0, is_renewed = false
  while not is_renewed {
    var disk = copy crashed
    disk.fail_after(calls)
    with Device = edit disk {
      {
        lazytime.renew_id(8)
        is_renewed = true
      } catch :device_failed {}
    }

    disk.cut_power(cut)
    with Device = edit disk {
      var volume = lazytime.mount()
      id = volume.changes_since(none).checkpoint.volume_id
      expect id == 8 or (id == 7 and not is_renewed)
      expect volume.files() == numbers(0, 64) and volume.stale_files() == numbers(0, 32)
      expect volume.read_all(0, start) == "new".bytes
    }

    calls += 1
  }

  // It reads the header, writes it and flushes, and the last run had no failure.
  expect calls == 4
}

test "a new id leaves each file's times as they were" with Device = SimulatedDisk.new(100) {
  var volume = volume_with_files(64)
  volume.touch(0, start + 1s)
  volume.sync_contents()
  Device.cut_power(:lose_all)
  volume = lazytime.mount()
  volume.touch(1, start + 2s)
  _ = volume.read_all(40, start + 3s)
  before = numbers(0, 64).map(file => volume.stat(file))
  volume.unmount()

  lazytime.renew_id(8)
  volume = lazytime.mount()
  expect numbers(0, 64).map(file => volume.stat(file)) == before
}

test "the id that a volume has is refused, and its mount goes on"
    with Device = SimulatedDisk.new(100) {
  var volume = volume_with_files(64)
  before = (Device.writes, Device.flushes)
  expect lazytime.renew_id(7) fails :same_volume_id
  expect (Device.writes, Device.flushes) == before

  volume.write(0, 0, "new", start)
  expect volume.read_all(0, start) == "new".bytes and volume.unmount() succeeds
}

test "a blank device can't be given an id" {
  var disk = SimulatedDisk.new(each(0, 100))
  with Device = edit disk { expect lazytime.renew_id(8) fails :not_formatted }
  expect disk.writes == 0 and disk.flushes == 0
}

test "a damaged header can't be given an id" with Device = SimulatedDisk.new(100) {
  lazytime.format(64, 7)
  var bytes = [u8(0); block_size]
  expect Device.read(header_block, edit bytes) is :done
  header = layout.Header { ..layout.decode_header(bytes), block_count: each(3, 101) }
  expect Device.write(header_block, layout.encode_header(header)) is :done

  before = (Device.writes, Device.flushes)
  expect lazytime.renew_id(each(7, 8)) fails :damaged and lazytime.mount() fails :damaged
  expect (Device.writes, Device.flushes) == before
}

test "ids that differ in any one bit are different ids" with Device = SimulatedDisk.new(100) {
  var volume = volume_with_files(64)
  real = volume.changes_since(none).checkpoint
  other_id = real.volume_id ^ (1 << each(0..64))
  expect volume.changes_since(Checkpoint { ..real, volume_id: other_id }) fails :foreign_checkpoint

  lazytime.renew_id(other_id)
  expect volume.touch(0, start) fails :superseded
  volume = lazytime.mount()
  expect volume.changes_since(real) fails :foreign_checkpoint
  expect volume.changes_since(none).checkpoint.volume_id == other_id
}
