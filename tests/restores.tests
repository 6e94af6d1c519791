// Restores images of a disk, and gives volumes new ids.
import lazytime
import ../device { Device }
import ../simulated_disk { SimulatedDisk }
import ./helpers { files_below, start, synced_volume, ten_bytes }

test "a backup that was taken after a disk's image is refused once that's restored" {
  var disk = SimulatedDisk.new(100)
  var volume = with Device = edit disk { synced_volume() }
  image = copy disk
  stale = with Device = edit disk {
    volume.write(0, 0, ten_bytes(2), start)
    checkpoint = volume.changes_since(none).checkpoint
    volume.unmount()
    checkpoint
  }

  disk = image
  with Device = edit disk { lazytime.renew_id(8) }
  disk.cut_power(:lose_all)
  with Device = edit disk {
    volume = lazytime.mount()
    expect volume.changes_since(stale) fails :foreign_checkpoint
    volume.touch(1, start)
    for _ in 0..2 {
      volume.unmount()
      volume = lazytime.mount()
      expect volume.changes_since(stale) fails :foreign_checkpoint
    }

    full = volume.changes_since(none)
    expect full.present == files_below(64) and volume.read_all(0, start) == ten_bytes(1)
    expect full.checkpoint.volume_id == 8

    volume.touch(40, start)
    next = volume.changes_since(full.checkpoint)
    expect next.present == [40] and next.gone == []
  }
}
