// What the tests of second mounts and of restores share.
import lazytime { Volume }
import ../device { Device }

pub const start = Moment.epoch()

// Returns the first mount of a volume with id 7, and two groups of 32 files. Each file has ten
// bytes of 1, and there's nothing left to save.
pub fn synced_volume() -> Volume {
  lazytime.format(64, 7, blocks_per_group: 1)
  var volume = lazytime.mount()
  for _ in 0..64 { volume.write(volume.create(start), 0, ten_bytes(1), start) }
  volume.sync()
  volume
}

pub fn ten_bytes(byte: u8) -> List<u8> { List.filled(10, byte) }

pub fn files_below(end: Size) -> List<Size> { List.filled_by(end, file => file) }
