// Crashes volumes that use most or all of the map's bits, and checks the exact list for a backup.
import lazytime { Checkpoint, Volume }
import random
import ../device { Device }
import ../simulated_disk { SimulatedDisk }
import ./support { numbers, start }

data Shape { file_count: u32, blocks_per_group: u32, files_per_group: Size }

const shapes = [
  Shape { file_count: 140_000, blocks_per_group: 1, files_per_group: 32 },
  // The last group and its last block are both short.
  Shape { file_count: 100_001, blocks_per_group: 3, files_per_group: 96 },
  // This has a group for every bit, and with one more file the groups have to double.
  Shape { file_count: 1_048_576, blocks_per_group: 1, files_per_group: 32 },
  Shape { file_count: 1_048_577, blocks_per_group: 1, files_per_group: 64 },
]

data WrongList { file_count: u32, expected: Size, listed: Size }

// Edits some files long enough ago for their times to be saved, and others just before a crash.
// The backup has to hear of the first ones, of the whole groups of the others, and of nothing else.
fn check_crash(
  edit disk: SimulatedDisk,
  shape: Shape,
  edit checkpoint: Checkpoint,
  saved: [Size],
  held: [Size],
) {
  with Device = edit disk {
    var volume = lazytime.mount()
    for file in saved { volume.touch(file, start) }
    for file in held { volume.touch(file, start + 30m) }
    volume.flush_aged(start + 1h)
  }

  disk.cut_power(:lose_all)
  changes = with Device = edit disk {
    var volume = lazytime.mount()
    volume.changes_since(checkpoint)
  }

  saved_files = Set.of(saved)
  held_groups = Set.of(held.map(file => file / shape.files_per_group))
  expected = numbers(0, shape.file_count).filter(file => {
    saved_files.has(file) or held_groups.has(file / shape.files_per_group)
  })

  if changes.present != expected or not changes.gone.is_empty() {
    fail WrongList {
      file_count: shape.file_count,
      expected: expected.size,
      listed: changes.present.size,
    }
  }

  checkpoint = changes.checkpoint
}

data MissedEdit { file_count: u32, file: Size, calls: Size }

// Overwrites files all over the map and syncs, with the power failing at each call to the device in
// turn, and tearing what's in its cache. A file whose bytes then differ has to be listed.
fn check_every_cut(edit disk: SimulatedDisk, shape: Shape) {
  last = Int(shape.file_count) - 1
  files: List<Size> = [0, last / 2, last]
  var calls = 0, is_finished = false
  while not is_finished {
    var volume = with Device = edit disk { lazytime.mount() }
    checkpoint = with Device = edit disk {
      for file in files { volume.write(file, 0, "old", start) }
      volume.sync()
      volume.changes_since(none).checkpoint
    }

    disk.fail_after(calls)
    with Device = edit disk {
      {
        for file in files { volume.write(file, 0, "new", start) }
        volume.sync()
        is_finished = true
      } catch :device_failed {}
    }

    disk.cut_power(:random(u64(calls)))
    with Device = edit disk {
      volume = lazytime.mount()
      listed = volume.changes_since(checkpoint).present
      for file in files {
        if volume.read_all(file, start) != "old".bytes and not listed.has(file) {
          fail MissedEdit { file_count: shape.file_count, file, calls }
        }
      }
    }

    calls += 1
  }
}

fn fill(shape: Shape) -> Volume {
  lazytime.format(shape.file_count, 1, shape.blocks_per_group)
  var volume = lazytime.mount()
  for _ in 0..shape.file_count { _ = volume.create(start) }
  volume.sync()
  volume
}

fn main() {
  var rng = random.new(1)
  for shape in shapes {
    var disk = SimulatedDisk.new(40_000)
    var checkpoint = with Device = edit disk {
      var volume = fill(shape)
      volume.changes_since(none).checkpoint
    }

    files = numbers(0, shape.file_count)
    last = files.size - 1
    check_crash(edit disk, shape, edit checkpoint, [], [last])
    check_crash(edit disk, shape, edit checkpoint, [last], [0])
    check_crash(edit disk, shape, edit checkpoint, [], files)
    check_crash(edit disk, shape, edit checkpoint, files, [])
    for _ in 0..3 {
      saved = files.filter(_ => rng.below(shape.files_per_group) == 0)
      held = files.filter(_ => rng.below(shape.files_per_group * 2) == 0)
      check_crash(edit disk, shape, edit checkpoint, saved, held)
    }

    check_every_cut(edit disk, shape)
  }
}
