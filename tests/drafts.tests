// Saves a document as README.md shows, after earlier saves that didn't finish.
import lazytime { Volume }
import random
import tasks
import ../demo/save { save }
import ../device { Device }
import ../simulated_disk { PowerCut, SimulatedDisk }
import ./helpers { fill_disk, start, volume_with_files }

// No save here makes more calls to the device than this.
const max_calls = 30

fn volume_with_document() -> Volume {
  var volume = volume_with_files(0, room: 256)
  _ = volume.make(:folder, "/docs", start)
  volume.write(volume.make(:file, "/docs/a.txt", start), 0, "old", start)
  volume.sync()
  volume
}

fn save_document(edit volume: Volume, bytes: [u8]) {
  save(edit volume, "/docs/a.txt", "/docs/a.tmp", bytes, start)
}

fn document(edit volume: Volume) -> List<u8> {
  volume.read_all(volume.look_up("/docs/a.txt"), start)
}

fn expect_clean_save(edit volume: Volume) {
  save_document(edit volume, "new!")
  expect volume.list("/docs", start).map(entry => entry.name) == ["a.txt"]
  expect document(edit volume) == "new!".bytes and volume.files().size == 2
}

test "a save works after one or two that the power cut short"
    with Device = SimulatedDisk.new(1000) {
  var volume = volume_with_document()
  versions = [List.filled(10_000, u8(1)), copy "new!".bytes]
  for bytes in versions[..each(1, 2)] {
    before = document(edit volume)
    calls = each(0..=max_calls)
    var is_finished = true
    Device.fail_after(calls)
    save_document(edit volume, bytes) catch :device_failed { is_finished = false }
    expect is_finished or calls < max_calls

    Device.cut_power(:lose_all)
    volume = lazytime.mount()
    found = document(edit volume)
    expect found == bytes or (found == before and not is_finished)
  }

  expect_clean_save(edit volume)
}

test "a save works after one that didn't fit" with Device = SimulatedDisk.new(1000) {
  var volume = volume_with_document()
  expect save_document(edit volume, List.filled(10_000_000, u8(1))) fails :disk_full
  expect document(edit volume) == "old".bytes
  expect_clean_save(edit volume)
}

test "a save needs its folder but no document, and doesn't empty a folder at the draft's path"
    with Device = SimulatedDisk.new(1000) {
  var volume = volume_with_files(0, room: 256)
  expect save_document(edit volume, "one") fails :no_such_path
  _ = volume.make(:folder, "/docs", start)
  expect save_document(edit volume, "one") succeeds

  _ = volume.make(:folder, "/docs/a.tmp", start)
  kept = volume.make(:file, "/docs/a.tmp/k", start)
  expect save_document(edit volume, "two") fails :folder_not_empty
  expect document(edit volume) == "one".bytes

  volume.remove(kept, start)
  expect save_document(edit volume, "two") succeeds
  expect document(edit volume) == "two".bytes and volume.files().size == 2
}

// Tries a save that may meet a power cut, a failed device, a deadline or a full disk, and mounts
// again if that's needed. Returns whether the save finished.
fn try_save(
  edit disk: SimulatedDisk,
  edit volume: Volume,
  bytes: [u8],
  edit rng: random.Rng,
) -> Bool {
  disk.fail_after(rng.below(max_calls * 2))
  time_limit = if rng.chance(0.3) { rng.below(max_calls) * 1ms } else { forever }
  with Device = edit disk {
    tasks.limit_waits(time_limit, () => save_document(edit volume, bytes))
  } catch problem {
    disk.repair()
    if problem is :too_late | :disk_full { return false }
    expect problem == :device_failed
    cuts: List<PowerCut> = [:lose_all, :keep_all, :random(rng.next())]
    if rng.chance(0.75) { disk.cut_power(cuts[rng.below(cuts.size)]) }
    volume = with Device = edit disk { lazytime.mount() }
    return false
  }

  disk.repair()
  true
}

test "a save works and leaves nothing behind, however the earlier ones ended" (seed: u64) {
  var rng = random.new(seed), disk = SimulatedDisk.new(27)
  var volume = with Device = edit disk { volume_with_document() }
  var saved = copy "old".bytes
  for version in 0..=rng.below(8) {
    // The longest of these never fits.
    bytes = List.filled([0, 1, 5000, 28_000, 65_000][rng.below(5)], u8(version))
    is_finished = try_save(edit disk, edit volume, bytes, edit rng)
    found = with Device = edit disk { document(edit volume) }
    expect found == bytes or (found == saved and not is_finished)
    if is_finished { expect volume.files().size == 2 }
    saved = found
  }

  // Of the 17 blocks after the records, the names take one, and so does the document.
  with Device = edit disk {
    expect_clean_save(edit volume)
    expect fill_disk(edit volume) == 15
  }
}
