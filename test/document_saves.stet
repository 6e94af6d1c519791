// Times saves of a document, which should take about as long whatever else a volume holds or has
// held. Each time is compared with that of the same saves on an empty volume.
import lazytime { Volume }
import random
import ../device { Device, block_size }
import ./support { start }

const text = List.filled(100_000, u8('x'))
const zeros = [u8(0); block_size]
const batches = 10
const saves_per_batch = 1000

// This leaves room for a busy machine, and for a large volume's misses in the processor's caches.
const max_slowdown = 4

data TooSlow { label: Text, time: Duration, usual: Duration }

// A device in memory that stores no block of zeros.
type SparseDisk { size: Size, stored: Map<Size, List<u8>> = Map() }

SparseDisk is Device {
  fn block_count(self) -> Size { @size }

  fn read(self, block: Size, edit bytes: [u8]) -> Device.read {
    if @stored.get(block) is some(found) { bytes.copy_from(found) } else { bytes.fill(0) }
    :done
  }

  fn write(edit self, block: Size, bytes: [u8]) -> Device.write {
    if bytes == zeros { @stored.swap_remove(block) } else { @stored[block] = copy bytes }
    :done
  }

  fn flush(self) -> Device.flush { :done }
}

fn new_volume(file_count: u32) -> Volume {
  lazytime.format(file_count, 1)
  lazytime.mount()
}

// Saves go round one document of each size. Each is followed by a removal, while any are left.
fn time_batch(edit volume: Volume, sizes: [Size], edit to_remove: List<Size>) -> Duration {
  var time = 0s
  for save in 0..saves_per_batch {
    began = Clock.monotonic()
    size = sizes[save % sizes.size]
    draft = volume.make(:file, "/doc.tmp", start)
    volume.write(draft, 0, text[..size], start)
    volume.move(draft, "/doc{size}", start)
    time += Clock.monotonic() - began
    if to_remove.pop() is some(file) { volume.remove(file, start) }
  }

  time
}

// The two volumes take turns, and the middle batch of each is compared, so a pause harms neither.
fn check_saves(
  label: Str,
  edit volume: Volume,
  sizes: [Size] = [100_000],
  take to_remove: List<Size> = [],
) {
  var empty_disk = SparseDisk { size: 1000 }, nothing = List<Size>()
  var empty = with Device = edit empty_disk { new_volume(32) }
  var times = List<Duration>(), usual_times = List<Duration>()
  for _ in 0..batches {
    usual_times.push(with Device = edit empty_disk { time_batch(edit empty, sizes, edit nothing) })
    times.push(time_batch(edit volume, sizes, edit to_remove))
  }

  (time, usual) = (times.sorted()[batches / 2], usual_times.sorted()[batches / 2])
  Console.print("{label.pad_end(52)}{time} for 1,000, and {usual} when empty")
  if time > usual * max_slowdown { fail TooSlow { label, time, usual } }
}

fn check_remounted(edit volume: Volume) {
  volume.sync()
  volume = lazytime.mount()
  check_saves("  after a mount", edit volume)
}

fn among_small_files() {
  with Device = SparseDisk { size: 200_000 } {
    var volume = new_volume(100_010), rng = random.new(1)
    for file in 0..100_000 {
      volume.write(volume.make(:file, "/{file}", start), 0, "mail", start)
    }

    for file in 0..100_000 by 2 { volume.remove(file, start) }
    check_saves("every other of 100,000 small files removed", edit volume)
    check_remounted(edit volume)
    check_saves("  of five documents", edit volume, [1000, 10_000, 30_000, 60_000, 100_000])

    var left: List<Size> = List.filled_by(50_000, half => half * 2 + 1)
    rng.shuffle(edit left)
    check_saves("  while more are removed", edit volume, to_remove: left)
  }
}

fn among_large_files() {
  with Device = SparseDisk { size: 1 << 29 } {
    var volume = new_volume(2000)
    for _ in 0..100 {
      volume.resize(volume.create(start), (1 << 30) - block_size, start)
    }

    check_saves("100 files of a gigabyte", edit volume)
    check_remounted(edit volume)
  }
}

// Mixes small files with large ones, and removes some at random. The documents may be older than
// all of them.
fn after_any_history(seed: u64) {
  var rng = random.new(seed)
  with Device = SparseDisk { size: 1 << (21 + rng.below(11)) } {
    var volume = new_volume(50_010), nothing = List<Size>(), kept = List<Size>()
    sizes: List<Size> = List.filled_by(1 + rng.below(3), _ => 1 + rng.below(text.size))
    if rng.chance(0.5) { _ = time_batch(edit volume, sizes, edit nothing) }

    small_size = block_size << rng.below(3)
    large_size = small_size << rng.below(14)
    for file in 0..50_000 {
      size = if file % 5000 == 0 { large_size } else { 1 + rng.below(small_size) }
      volume.resize(volume.create(start), size, start)
    }

    one_in = 2 + rng.below(20)
    for file in volume.files() {
      if volume.place_of(file) is not none { continue }
      if rng.below(one_in) == 0 { volume.remove(file, start) } else { kept.push(file) }
    }

    if rng.chance(0.5) { volume = lazytime.mount() }
    if rng.chance(0.7) { kept.clear() }
    rng.shuffle(edit kept)
    check_saves("drawn history {seed}", edit volume, sizes, to_remove: kept)
  }
}

// The document and its draft take turns at the first number and the last.
fn among_many_numbers() {
  with Device = SparseDisk { size: 100_000 } {
    var volume = new_volume(3_000_002)
    _ = volume.make(:file, "/doc1", start)
    for _ in 0..3_000_000 { _ = volume.create(start) }
    check_saves("3,000,000 files between the document and its draft", edit volume, [1])
  }
}

fn main() {
  among_small_files()
  among_large_files()
  among_many_numbers()
  for seed in 0..16 { after_any_history(u64(seed)) }
}
