// The clock and the volumes that most of the tests start from.
import lazytime { Checkpoint, GroupSize, Volume }

pub const start = Moment.epoch()

pub fn at(time: Duration) -> Moment { start + time }

// Returns the first mount of a volume with id 7, whose files each hold `text`. There's nothing left
// to save. It has no number to spare unless it's given more `room`.
pub fn volume_with_files(
  count: u32,
  text: Str = "old",
  room: u32? = none,
  blocks_per_group: GroupSize = 1,
  now: Moment = start,
) -> Volume {
  lazytime.format(room else count, 7, blocks_per_group)
  var volume = lazytime.mount()
  for _ in 0..count { volume.write(volume.create(now), 0, text, now) }
  volume.sync()
  volume
}

// Returns a synced volume with /docs (0), /docs/a.txt (1), /docs/sub (2), /docs/sub/b.txt (3) and
// /archive (4), and a backup's checkpoint. A `gap` puts that many unnamed files between each two.
pub fn office(gap: Size = 0, file_count: u32 = 256) -> (Volume, Checkpoint) {
  lazytime.format(file_count, 7, blocks_per_group: 1)
  var volume = lazytime.mount()
  for index, path in ["/docs", "/docs/a.txt", "/docs/sub", "/docs/sub/b.txt", "/archive"] {
    if index > 0 {
      for _ in 0..gap { _ = volume.create(start) }
    }

    _ = volume.make(if path.ends_with(".txt") { :file } else { :folder }, path, start)
  }

  volume.write(volume.look_up("/docs/a.txt"), 0, "old", start)
  volume.write(volume.look_up("/docs/sub/b.txt"), 0, "bee", start)
  volume.sync()
  checkpoint = volume.changes_since(none).checkpoint
  (volume, checkpoint)
}

// Returns what a backup is told is present, and what's gone.
pub fn listed(edit volume: Volume, checkpoint: Checkpoint) -> (List<Size>, List<Size>) {
  changes = volume.changes_since(checkpoint)
  (changes.present, changes.gone)
}

// Adds unnamed files until no block is free, and returns how many blocks they took.
pub fn fill_disk(edit volume: Volume) -> Size {
  var count = 0
  loop {
    volume.resize(volume.create(start), 1, start) catch :disk_full { return count }
    count += 1
  }
}
