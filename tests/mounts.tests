// Mounts one device twice. The newest mount wins.
import lazytime
import ../device { Device }
import ../simulated_disk { SimulatedDisk }
import ./helpers { start, synced_volume, ten_bytes }

with Device = SimulatedDisk.new(100)

test "an earlier mount can't make an edit that a later one's backup would miss" {
  var earlier = synced_volume()
  var later = lazytime.mount()
  checkpoint = later.changes_since(none).checkpoint
  later.unmount()

  before = (Device.writes, Device.flushes)
  expect earlier.write(0, 0, ten_bytes(2), start) fails :superseded
  expect (Device.writes, Device.flushes) == before

  var next = lazytime.mount()
  expect next.read_all(0, start) == ten_bytes(1)
  changes = next.changes_since(checkpoint)
  expect changes.present == [] and changes.gone == []
}

test "an earlier mount can't take the blocks that a later one gave to another file" {
  var earlier = synced_volume()
  var later = lazytime.mount()
  bytes = List.filled(5000, u8(2))
  later.write(1, 0, bytes, start)
  later.unmount()

  expect earlier.write(40, 0, List.filled(5000, u8(3)), start) fails :superseded
  expect earlier.unmount() fails :superseded

  var next = lazytime.mount()
  expect next.read_all(1, start) == bytes and next.read_all(40, start) == ten_bytes(1)
}

test "a mount can't write to the volume that a format put in its place" {
  var earlier = synced_volume()
  lazytime.format(64, 8, blocks_per_group: 1)
  expect earlier.touch(0, start) fails :superseded
  expect lazytime.mount().files() == []
}
