// Saves a document as README.md shows, after earlier saves that didn't finish.
import lazytime { Volume }
import ../demo/save { save }
import ../device { Device }
import ../simulated_disk { SimulatedDisk }
import ./helpers { start }

// No save here makes more calls to the device than this.
const max_calls = 30

fn volume_with_document() -> Volume {
  lazytime.format(256, 7, blocks_per_group: 1)
  var volume = lazytime.mount()
  _ = volume.make(:folder, "/docs", start)
  volume.write(volume.make(:file, "/docs/a.txt", start), 0, "old", start)
  volume.sync()
  volume
}

fn save_document(edit volume: Volume, bytes: [u8]) {
  save(edit volume, "/docs/a.txt", "/docs/a.tmp", bytes, start)
}

fn document(edit volume: Volume) -> List<u8> {
  volume.read_all(volume.look_up("/docs/a.txt"), start)
}

fn expect_clean_save(edit volume: Volume) {
  save_document(edit volume, "new!")
  expect volume.list("/docs", start).map(entry => entry.name) == ["a.txt"]
  expect document(edit volume) == "new!".bytes and volume.files().size == 2
}

test "a save works after one or two that the power cut short"
    with Device = SimulatedDisk.new(1000) {
  var volume = volume_with_document()
  versions = [List.filled(10_000, u8(1)), copy "new!".bytes]
  for bytes in versions[..each(1, 2)] {
    before = document(edit volume)
    calls = each(0..=max_calls)
    var is_finished = true
    Device.fail_after(calls)
    save_document(edit volume, bytes) catch :device_failed { is_finished = false }
    expect is_finished or calls < max_calls

    Device.cut_power(:lose_all)
    volume = lazytime.mount()
    found = document(edit volume)
    expect found == bytes or (found == before and not is_finished)
  }

  expect_clean_save(edit volume)
}

test "a save works after one that didn't fit" with Device = SimulatedDisk.new(1000) {
  var volume = volume_with_document()
  expect save_document(edit volume, List.filled(10_000_000, u8(1))) fails :disk_full
  expect document(edit volume) == "old".bytes
  expect_clean_save(edit volume)
}
