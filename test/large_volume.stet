// Checks and times each call on a volume of a million files.
import lazytime { Volume }
import random
import ../device { Device }
import ../simulated_disk { SimulatedDisk }
import ./support { ensure, numbers, report, start }

const file_count = 1_000_000

// Only every tenth file has contents, since the simulated disk keeps them in memory.
const spacing = 10

fn fill() -> Volume {
  lazytime.format(file_count, 1)
  var volume = lazytime.mount(), since = Clock.monotonic()
  for _ in 0..file_count { _ = volume.create(start) }
  report("create", file_count, edit since)
  for file in 0..file_count by spacing { volume.write(file, 0, "draft", start) }
  report("write, growing", file_count / spacing, edit since)
  volume.sync()
  volume
}

fn work(edit volume: Volume) {
  var rng = random.new(1), buffer = [u8(0); 5], since = Clock.monotonic()
  for call in 0..file_count {
    _ = volume.read(rng.below(file_count / spacing) * spacing, 0, edit buffer, start + call * 1ms)
  }

  report("read", file_count, edit since)
  now = start + 20m
  for _ in 0..file_count {
    file = rng.below(file_count)
    before = volume.stat(file).changed
    volume.touch(file, now)
    ensure(volume.stat(file).changed > before, "a time didn't advance")
  }

  report("stat, touch and stat", file_count, edit since)
  for _ in 0..1000 { volume.flush_aged(now) }
  report("flush_aged, all held and none due", 1000, edit since)
  volume.flush_aged(now + 2h)
  report("flush_aged, all due", 1, edit since)
}

// Gives the device a new id under a mount, and returns the next one.
fn renew(take earlier: Volume) -> Volume {
  var since = Clock.monotonic()
  lazytime.renew_id(2)
  report("renew_id", 1, edit since)
  var is_superseded = false
  earlier.touch(file_count - 1, start) catch :superseded { is_superseded = true }
  ensure(is_superseded, "an earlier mount changed a file")

  volume = lazytime.mount()
  ensure(volume.files().size == file_count, "a file was lost")
  volume
}

fn main() {
  var disk = SimulatedDisk.new(200_000)
  checkpoint = with Device = edit disk {
    var volume = fill()
    work(edit volume)
    last = volume.changes_since(none).checkpoint
    var since = Clock.monotonic()
    for file in 0..file_count / 2 by spacing { volume.write(file, 0, "final", start + 3h) }
    report("write, in place", file_count / 2 / spacing, edit since)
    last
  }

  disk.cut_power(:random(1))
  with Device = edit disk {
    var since = Clock.monotonic()
    var volume = lazytime.mount()
    report("mount, half in doubt", 1, edit since)
    changes = volume.changes_since(checkpoint)
    report("changes_since", 1, edit since)

    // The edits end inside a group of 256 files, which is listed whole.
    expected = numbers(0, (file_count / 2).round_up(256))
    ensure(changes.present == expected, "the wrong files were listed")
    volume = renew(volume)
    since = Clock.monotonic()
    for file in 0..file_count { volume.remove(file, start + 4h) }
    report("remove", file_count, edit since)
    ensure(volume.files().is_empty(), "a file was left")
  }
}
