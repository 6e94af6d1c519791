// Flushes by age, with a clock that may go back and with neighbors that share a record block.
import lazytime { Status, Volume }
import random
import ../device { Device }
import ../simulated_disk { SimulatedDisk }
import ./helpers { at, volume_with_files }

with Device = SimulatedDisk.new(1000)

// Reads file 0, and then reads and touches file 1.
fn volume_after_use(first: Moment, second: Moment) -> Volume {
  var volume = volume_with_files(2, text: "", room: 256, now: at(9h))
  _ = volume.read_all(0, first)
  _ = volume.read_all(1, second)
  volume.touch(1, second)
  volume
}

test "a time that's due is saved after the clock goes back, though a neighbor's was held first" {
  (first, second, flushed) =
    each((at(9h + 50m), at(9h + 1m), at(10h + 1m)), (at(9h + 1m), at(9h + 50m), at(9h + 10m)))
  var volume = volume_after_use(first, second)
  volume.flush_aged(flushed)
  Device.cut_power(:lose_all)
  volume = lazytime.mount()
  expect volume.stat(1) == Status { size: 0, accessed: second.micros(), changed: second.micros() }
}

test "while the clock goes forward, a block waits for its oldest time and is written once" {
  var volume = volume_after_use(at(9h + 1m), at(9h + 50m))
  (writes, flushes) = (Device.writes, Device.flushes)
  volume.flush_aged(at(9h + 55m))
  expect (Device.writes, Device.flushes) == (writes, flushes)
  volume.flush_aged(at(10h + 1m))
  expect (Device.writes, Device.flushes) == (writes + 1, flushes + 1)

  Device.cut_power(:lose_all)
  volume = lazytime.mount()
  expect volume.stat(0).accessed == at(9h + 1m).micros()
  expect volume.stat(1).accessed == at(9h + 50m).micros()
    and volume.stat(1).changed == at(9h + 50m).micros()
}

// One of a file's two times, and what the clock showed when it was first held.
data HeldTime { file: Size, is_change: Bool, stamp: Int, since: Moment }

fn time_of(edit volume: Volume, file: Size, is_change: Bool) -> Int {
  status = volume.stat(file)
  if is_change { status.changed } else { status.accessed }
}

test "every due time survives a power cut, whatever the clock and the neighbors did" (seed: u64) {
  var rng = random.new(seed)
  var volume = volume_with_files(34, text: "", room: 256, now: at(9h))
  var held = List<HeldTime>()
  for _ in 0..=rng.below(8) {
    // Each file is used just once in each way, so that a time is never replaced by a later one.
    (file, is_change, now) =
      ([0, 1, 2, 32, 33][rng.below(5)], rng.chance(0.5), at(9h + rng.below(13) * 10m))
    if held.any(time => time.file == file and time.is_change == is_change) { continue }
    if is_change { volume.touch(file, now) } else { _ = volume.read_all(file, now) }
    held.push(HeldTime {
      file,
      is_change,
      stamp: time_of(edit volume, file, is_change),
      since: now,
    })
  }

  flushes = List.filled_by(1 + rng.below(2), _ => at(9h + rng.below(19) * 10m))
  for now in flushes { volume.flush_aged(now) }
  Device.cut_power(:lose_all)
  volume = lazytime.mount()
  for time in held {
    if flushes.any(now => now >= time.since + 1h or now < time.since) {
      expect time_of(edit volume, time.file, time.is_change) == time.stamp
    }
  }
}

test "a lone edit costs three writes for its time: a mark, its record and an unmarking" {
  var volume = volume_with_files(1, text: "o", room: 256, now: at(9h))
  (writes, flushes) = (Device.writes, Device.flushes)
  volume.write(0, 0, "x", at(9h + 1m))
  expect (Device.writes, Device.flushes) == (writes + 2, flushes + 1)
  volume.flush_aged(at(10h + 1m))
  expect (Device.writes, Device.flushes) == (writes + 4, flushes + 3)

  Device.cut_power(:lose_all)
  volume = lazytime.mount()
  expect volume.stat(0).changed == at(9h + 1m).micros() and volume.stale_files() == []
}
