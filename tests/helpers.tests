// What the tests of second mounts, restores and names share.
import lazytime { Checkpoint, Volume }
import ../device { Device }

pub const start = Moment.epoch()

// Returns the first mount of a volume with id 7, and two groups of 32 files. Each file has ten
// bytes of 1, and there's nothing left to save.
pub fn synced_volume() -> Volume {
  lazytime.format(64, 7, blocks_per_group: 1)
  var volume = lazytime.mount()
  for _ in 0..64 { volume.write(volume.create(start), 0, ten_bytes(1), start) }
  volume.sync()
  volume
}

pub fn ten_bytes(byte: u8) -> List<u8> { List.filled(10, byte) }

pub fn files_below(end: Size) -> List<Size> { List.filled_by(end, file => file) }

// Returns a synced volume with /docs (0), /docs/a.txt (1), /docs/sub (2), /docs/sub/b.txt (3) and
// /archive (4), and a backup's checkpoint. A `gap` puts that many unnamed files between each two.
pub fn office(gap: Size = 0, file_count: u32 = 256) -> (Volume, Checkpoint) {
  lazytime.format(file_count, 7, blocks_per_group: 1)
  var volume = lazytime.mount()
  for at, path in ["/docs", "/docs/a.txt", "/docs/sub", "/docs/sub/b.txt", "/archive"] {
    if at > 0 {
      for _ in 0..gap { _ = volume.create(start) }
    }

    _ = volume.make(if path.ends_with(".txt") { :file } else { :folder }, path, start)
  }

  volume.write(volume.look_up("/docs/a.txt"), 0, "old", start)
  volume.write(volume.look_up("/docs/sub/b.txt"), 0, "bee", start)
  volume.sync()
  checkpoint = volume.changes_since(none).checkpoint
  (volume, checkpoint)
}

// Returns what a backup is told is present, and what's gone.
pub fn listed(edit volume: Volume, checkpoint: Checkpoint) -> (List<Size>, List<Size>) {
  changes = volume.changes_since(checkpoint)
  (changes.present, changes.gone)
}

// Adds unnamed files until no block is free, and returns how many blocks they took.
pub fn fill_disk(edit volume: Volume) -> Size {
  var count = 0
  loop {
    volume.resize(volume.create(start), 1, start) catch :disk_full { return count }
    count += 1
  }
}
