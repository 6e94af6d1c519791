// A program that uses the package: one edit that a crash nearly hides, and then a day at an office.
import lazytime { Options }
import random
import ../device { Device }
import ../simulated_disk { SimulatedDisk }

const office_files = 2000

fn survive_a_crash() {
  var disk = SimulatedDisk.new(1000)
  var now = Moment.from_seconds(1_800_000_000)
  last_backup = with Device = edit disk {
    lazytime.format(file_count: 1000, volume_id: 1, blocks_per_group: 1)
    var volume = lazytime.mount()
    for _ in 0..100 { volume.write(volume.create(now), 0, "draft", now) }
    volume.sync()
    backup = volume.changes_since(none)
    Console.print("The first backup copies {backup.present.size} files.")

    now += 1m
    for text in ["fixed", "final"] {
      volume.write(99, 0, text, now)
      Console.print("File 99 says {text}, and changed at {volume.stat(99).changed}.")
    }

    // The edit is durable, but its time is only in memory.
    volume.sync_contents()
    backup.checkpoint
  }

  disk.cut_power(:lose_all)
  Console.print("The power fails.")
  with Device = edit disk {
    var volume = lazytime.mount()
    text = volume.read_all(99, now).utf8_lossy()
    Console.print("File 99 says {text}, but its time is back at {volume.stat(99).changed}.")
    Console.print("The next backup still copies it: {volume.changes_since(last_backup).present}.")
    volume.unmount()
  }
}

// Runs eight hours of five calls a second, and then cuts the power. Any file may be read, but the
// edits go to the newest tenth.
fn office_day(max_age: Duration) {
  var disk = SimulatedDisk.new(3000), rng = random.new(1), edits = 0
  var now = Moment.from_seconds(1_800_000_000)
  var volume = with Device = edit disk {
    lazytime.format(file_count: office_files, volume_id: 2)
    var fresh = lazytime.mount(Options { max_age })
    for _ in 0..office_files { fresh.write(fresh.create(now), 0, "draft", now) }
    fresh.sync()
    fresh
  }

  setup_writes = disk.writes
  with Device = edit disk {
    for _ in 0..8 * 3600 * 5 {
      now += 200ms
      if rng.chance(0.02) {
        volume.write(office_files - 1 - rng.below(office_files / 10), 0, "final", now)
        edits += 1
      } else {
        _ = volume.read_all(rng.below(office_files), now)
      }

      volume.flush_aged(now)
    }
  }

  time_writes = disk.writes - setup_writes - edits
  disk.cut_power(:lose_all)
  in_doubt = with Device = edit disk { lazytime.mount().stale_files().size }
  print_row(["{max_age}", edits.with_commas(), time_writes.with_commas(), "{in_doubt}"])
}

fn print_row(cells: [Text]) {
  Console.print(cells.map(cell => cell.pad_start(16)).join(""))
}

fn main() {
  survive_a_crash()
  Console.print("\nA day of 144,000 reads and edits on 2,000 files, which ends in a crash:")
  print_row(["max_age", "content writes", "time writes", "files in doubt"])
  for max_age in [0s, 30s, 1h] { office_day(max_age) }
}
