// When held times reach the disk. Single cases come first, and then two models of rule 4 in
// NOTES.md.
import random
import ./simulated_disk { SimulatedDisk }
import ./test/support { numbers }
import ./tests/helpers { at, volume_with_files }

with Device = SimulatedDisk.new(1000)

fn blocks_written_since(writes: Int) -> List<Size> {
  Device.write.calls[writes..].map(call => call.args.block)
}

fn saved_times(file: FileNumber) -> Times { load(Options {}).timeline.peek(file) }

test "reads move the access time, and neither write nor flush" {
  var volume = volume_with_files(40, blocks_per_group: 2)
  before = (Device.writes, Device.flushes)
  for file in 0..40 { _ = volume.read_all(file, at(1000h)) }
  expect (Device.writes, Device.flushes) == before
  expect volume.stat(39) == Status { size: 3, accessed: 1000h.micros(), changed: 0 }
}

test "held times are saved free with a neighbor's record" {
  var volume = volume_with_files(40, blocks_per_group: 2)
  _ = volume.read_all(0, at(1s))
  volume.write(1, 0, "new", at(2s))
  volume.touch(32, at(2s))
  expect saved_times(0).accessed == 0 and saved_times(1).changed == 0

  writes = Device.writes
  volume.resize(31, 2, at(3s))
  expect blocks_written_since(writes) == [first_record_block]
  expect saved_times(0).accessed == 1s.micros() and saved_times(1).changed == 2s.micros()
  expect volume.backlog.all() == [1]
}

test "unmounting saves the held times, and syncing contents doesn't" {
  var volume = volume_with_files(40, blocks_per_group: 2)
  _ = volume.read_all(33, at(1s))
  volume.write(0, 0, "new", at(2s))
  volume.sync_contents()
  expect saved_times(0).changed == 0

  volume.unmount()
  Device.cut_power(:lose_all)
  var again = mount()
  expect again.stat(33).accessed == 1s.micros() and again.stat(0).changed == 2s.micros()
}

test "aged times are flushed in block order, and younger ones wait" {
  var volume = volume_with_files(160, blocks_per_group: 2)
  for file in [130, 3, 70, 4] { _ = volume.read_all(file, at(1m)) }
  _ = volume.read_all(40, at(30m))

  writes = Device.writes
  flushes = Device.flushes
  volume.flush_aged(at(61m - 1us))
  expect Device.writes == writes and Device.flushes == flushes

  volume.flush_aged(at(61m))
  expect blocks_written_since(writes) == [0, 2, 4].map(block => first_record_block + block)
  Device.cut_power(:lose_all)
  expect saved_times(130).accessed == 1m.micros() and saved_times(40).accessed == 0
}

test "a file that's read all day has its time saved once an hour" {
  var volume = volume_with_files(1)
  writes = Device.writes
  for minute in 1..=24 * 60 + 1 {
    volume.flush_aged(at(minute * 1m))
    _ = volume.read_all(0, at(minute * 1m))
  }

  expect Device.writes == writes + 24
}

test "an aged time survives a crash, even if it was saved with a neighbor's record" {
  var volume = volume_with_files(2)
  volume.resize(1, 0, at(0s))
  _ = volume.read_all(0, at(1m))

  // A lock file comes and goes all day, so no block is ever due and the group is never quiet.
  for minute in 10..=24 * 60 by 10 {
    now = at(minute * 1m)
    volume.remove(1, now)
    _ = volume.create(now)
    volume.flush_aged(now)
  }

  Device.cut_power(:lose_all)
  volume = mount()
  expect volume.stat(0).accessed == 1m.micros()
}

test "a record that's been flushed isn't flushed again" {
  var volume = volume_with_files(1)
  volume.resize(0, 2, at(1m))
  expected = (Device.writes, Device.flushes + 1)
  for _ in 0..3 { volume.flush_aged(at(2m)) }
  expect (Device.writes, Device.flushes) == expected
}

test "setting the clock back doesn't keep a time in memory" {
  var volume = volume_with_files(1)
  _ = volume.read_all(0, at(9000h))
  volume.flush_aged(at(1s))
  expect saved_times(0).accessed == 9000h.micros()
}

test "only a group's first change writes the map" {
  var volume = volume_with_files(100, blocks_per_group: 2)
  writes = Device.writes
  for file in 0..100 { volume.touch(file, at(1s)) }
  expect blocks_written_since(writes) == [layout.map_block, layout.map_block]
}

test "a group is unmarked once it has been quiet for the whole age" {
  var volume = volume_with_files(100, blocks_per_group: 2)
  for file in [0, 64] { volume.touch(file, at(1m)) }
  volume.touch(65, at(30m))
  _ = volume.read_all(32, at(30m))
  volume.flush_aged(at(61m))
  Device.cut_power(:lose_all)
  volume = mount()
  expect volume.stale_files() == numbers(64, 100) and volume.stat(0).changed == 1m.micros()
}

test "a group that only seems quiet, because the clock went back, stays marked" {
  var volume = volume_with_files(33, blocks_per_group: 2)
  volume.touch(32, at(10h))
  volume.touch(0, at(1h))
  volume.flush_aged(at(10h))
  Device.cut_power(:lose_all)
  volume = mount()
  expect volume.stale_files() == numbers(0, 33)
}

test "a file that's changed again after the clock went back is due by that change's age" {
  var volume = volume_with_files(1)
  volume.touch(0, at(10h))
  volume.touch(0, at(1h))
  volume.flush_aged(at(10h))
  Device.cut_power(:lose_all)
  volume = mount()
  expect volume.stale_files() == [] and volume.stat(0).changed == 10h.micros()
}

test "a lone edit costs three writes for its time: a mark, its record and an unmarking" {
  var volume = volume_with_files(1, text: "o", room: 256, now: at(9h))
  (writes, flushes) = (Device.writes, Device.flushes)
  volume.write(0, 0, "x", at(9h + 1m))
  expect (Device.writes, Device.flushes) == (writes + 2, flushes + 1)
  volume.flush_aged(at(10h + 1m))
  expect (Device.writes, Device.flushes) == (writes + 4, flushes + 3)

  Device.cut_power(:lose_all)
  volume = mount()
  expect volume.stat(0).changed == at(9h + 1m).micros() and volume.stale_files() == []
}

// Reads file 0, and then reads and touches file 1.
fn volume_after_use(first: Moment, second: Moment) -> Volume {
  var volume = volume_with_files(2, text: "", room: 256, now: at(9h))
  _ = volume.read_all(0, first)
  _ = volume.read_all(1, second)
  volume.touch(1, second)
  volume
}

test "a time that's due is saved after the clock goes back, though a neighbor's was held first" {
  (first, second, flushed) =
    each((at(9h + 50m), at(9h + 1m), at(10h + 1m)), (at(9h + 1m), at(9h + 50m), at(9h + 10m)))
  var volume = volume_after_use(first, second)
  volume.flush_aged(flushed)
  Device.cut_power(:lose_all)
  volume = mount()
  expect volume.stat(1) == Status { size: 0, accessed: second.micros(), changed: second.micros() }
}

test "while the clock goes forward, a block waits for its oldest time and is written once" {
  var volume = volume_after_use(at(9h + 1m), at(9h + 50m))
  (writes, flushes) = (Device.writes, Device.flushes)
  volume.flush_aged(at(9h + 55m))
  expect (Device.writes, Device.flushes) == (writes, flushes)
  volume.flush_aged(at(10h + 1m))
  expect (Device.writes, Device.flushes) == (writes + 1, flushes + 1)

  Device.cut_power(:lose_all)
  volume = mount()
  expect volume.stat(0).accessed == at(9h + 1m).micros()
  expect volume.stat(1).accessed == at(9h + 50m).micros()
    and volume.stat(1).changed == at(9h + 50m).micros()
}

// The first model checks each time that was due after a power cut, with a clock that may go back.
// This is one of a file's two times, and what the clock showed when it was first held.
data HeldTime { file: Size, is_change: Bool, stamp: Int, since: Moment }

fn time_of(edit volume: Volume, file: Size, is_change: Bool) -> Int {
  status = volume.stat(file)
  if is_change { status.changed } else { status.accessed }
}

test "every due time survives a power cut, whatever the clock and the neighbors did" (seed: u64) {
  var rng = random.new(seed)
  var volume = volume_with_files(34, text: "", room: 256, now: at(9h))
  var held = List<HeldTime>()
  for _ in 0..=rng.below(8) {
    // Each file is used just once in each way, so that a time is never replaced by a later one.
    (file, is_change, now) =
      ([0, 1, 2, 32, 33][rng.below(5)], rng.chance(0.5), at(9h + rng.below(13) * 10m))
    if held.any(time => time.file == file and time.is_change == is_change) { continue }
    if is_change { volume.touch(file, now) } else { _ = volume.read_all(file, now) }
    held.push(HeldTime {
      file,
      is_change,
      stamp: time_of(edit volume, file, is_change),
      since: now,
    })
  }

  flushes = List.filled_by(1 + rng.below(2), _ => at(9h + rng.below(19) * 10m))
  for now in flushes { volume.flush_aged(now) }
  Device.cut_power(:lose_all)
  volume = mount()
  for time in held {
    if flushes.any(now => now >= time.since + 1h or now < time.since) {
      expect time_of(edit volume, time.file, time.is_change) == time.stamp
    }
  }
}

// The second model predicts which records each call writes, and the times that are then on disk.
const record_blocks = 5
const file_count = record_blocks * records_per_block - 7
const max_ages = [0s, 5s, 20s]

// The clock always reaches a new tick, so each call moves a time to exactly the clock's.
const clock_moves = [1s, 1s, 2s, 5s]

data FileTimes { accessed: Int, changed: Int }

type Model {
  rng: random.Rng,
  max_age: Duration,
  now: Moment,
  times: List<FileTimes>,
  saved: List<FileTimes>,
  held_since: List<Moment?>,
}

fn Model.hold(edit self, file: Size) {
  block = file / records_per_block
  @held_since[block] = @held_since[block] else @now
}

// Makes one call, and returns the record blocks that it should have written, in order.
fn Model.take_step(edit self, edit volume: Volume) -> List<Int> {
  @now += clock_moves[@rng.below(clock_moves.size)]
  file = @rng.below(file_count)
  match @rng.below(12) {
    0..=2 => {
      _ = volume.read_all(file, @now)
      @times[file].accessed = @now.micros()
      @hold(file)
      []
    }
    step if step <= 5 => {
      if step == 3 { volume.touch(file, @now) } else { volume.write(file, 0, "x", @now) }
      @times[file].changed = @now.micros()
      @hold(file)
      []
    }
    6 => {
      volume.resize(file, volume.stat(file).size % 2 + 1, @now)
      @times[file].changed = @now.micros()
      [file / records_per_block]
    }
    7 => {
      volume.sync_contents()
      []
    }
    8 => {
      volume.sync()
      @held_for(0s)
    }
    else => {
      volume.flush_aged(@now)
      @held_for(@max_age)
    }
  }
}

fn Model.held_for(self, age: Duration) -> List<Int> {
  all_blocks = numbers(0, record_blocks)
  all_blocks.filter(block => @held_since[block] is some(since) and @now - since >= age)
}

fn Model.note_saved(edit self, block: Int) {
  @held_since[block] = none
  for file, times in @times {
    if file / records_per_block == block { @saved[file] = times }
  }
}

fn times_on_disk() -> List<FileTimes> {
  var bytes = List.filled(record_blocks * block_size, u8(0))
  for block in 0..record_blocks {
    at = block * block_size
    expect Device.read(first_record_block + block, edit bytes[at..at + block_size]) is :done
  }

  List.filled_by(file_count, file => {
    times = layout.decode_record(bytes[file * record_size..(file + 1) * record_size]).times
    FileTimes { accessed: times.accessed, changed: times.changed }
  })
}

fn record_blocks_written_since(writes: Int) -> List<Int> {
  written = blocks_written_since(writes).map(block => block - first_record_block)
  written.filter(block => 0 <= block < record_blocks)
}

test "a time is saved with a neighbor or once it's old enough, and never otherwise" (seed: u64) {
  max_age = each(max_ages)
  format(file_count, 1, blocks_per_group: 2)
  var volume = mount(Options { max_age })
  for _ in 0..file_count {
    volume.resize(volume.create(Moment.epoch()), 1, Moment.epoch())
  }

  times = List.filled(file_count, FileTimes { accessed: 0, changed: 0 })
  var model = Model {
    rng: random.new(seed),
    max_age,
    now: Moment.epoch(),
    times,
    saved: times,
    held_since: List.filled(record_blocks, none),
  }

  for _ in 0..60 {
    writes = Device.writes
    expected = model.take_step(edit volume)
    expect record_blocks_written_since(writes) == expected
    for block in expected { model.note_saved(block) }
    expect times_on_disk() == model.saved
  }
}
