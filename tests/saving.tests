// Predicts which records each call writes, and the times that are then on disk, from rule 4 in
// NOTES.md.
import lazytime { Options, Volume }
import random
import ../device { Device, block_size }
import ../inner/layout { first_record_block, record_size, records_per_block }
import ../simulated_disk { SimulatedDisk }

with Device = SimulatedDisk.new(200)

const record_blocks = 5
const file_count = record_blocks * records_per_block - 7
const max_ages = [0s, 5s, 20s]

// The clock always reaches a new tick, so each call moves a time to exactly the clock's.
const clock_moves = [1s, 1s, 2s, 5s]

data FileTimes { accessed: Int, changed: Int }

type Model {
  rng: random.Rng,
  max_age: Duration,
  now: Moment,
  times: List<FileTimes>,
  saved: List<FileTimes>,
  held_since: List<Moment?>,
}

fn Model.hold(edit self, file: Size) {
  block = file / records_per_block
  @held_since[block] = @held_since[block] else @now
}

// Makes one call, and returns the record blocks that it should have written, in order.
fn Model.take_step(edit self, edit volume: Volume) -> List<Int> {
  @now += clock_moves[@rng.below(clock_moves.size)]
  file = @rng.below(file_count)
  match @rng.below(12) {
    0..=2 => {
      _ = volume.read_all(file, @now)
      @times[file].accessed = @now.micros()
      @hold(file)
      []
    }
    step if step <= 5 => {
      if step == 3 { volume.touch(file, @now) } else { volume.write(file, 0, "x", @now) }
      @times[file].changed = @now.micros()
      @hold(file)
      []
    }
    6 => {
      volume.resize(file, volume.stat(file).size % 2 + 1, @now)
      @times[file].changed = @now.micros()
      [file / records_per_block]
    }
    7 => {
      volume.sync_contents()
      []
    }
    8 => {
      volume.sync()
      @held_for(0s)
    }
    else => {
      volume.flush_aged(@now)
      @held_for(@max_age)
    }
  }
}

fn Model.held_for(self, age: Duration) -> List<Int> {
  all_blocks = List.filled_by(record_blocks, block => block)
  all_blocks.filter(block => @held_since[block] is some(since) and @now - since >= age)
}

fn Model.note_saved(edit self, block: Int) {
  @held_since[block] = none
  for file, times in @times {
    if file / records_per_block == block { @saved[file] = times }
  }
}

fn times_on_disk() -> List<FileTimes> {
  var bytes = List.filled(record_blocks * block_size, u8(0))
  for block in 0..record_blocks {
    at = block * block_size
    expect Device.read(first_record_block + block, edit bytes[at..at + block_size]) is :done
  }

  List.filled_by(file_count, file => {
    times = layout.decode_record(bytes[file * record_size..(file + 1) * record_size]).times
    FileTimes { accessed: times.accessed, changed: times.changed }
  })
}

fn record_blocks_written_since(writes: Int) -> List<Int> {
  written = Device.write.calls[writes..].map(call => call.args.block - first_record_block)
  written.filter(block => 0 <= block < record_blocks)
}

test "a time is saved with a neighbor or once it's old enough, and never otherwise" (seed: u64) {
  max_age = each(max_ages)
  lazytime.format(file_count, 1, blocks_per_group: 2)
  var volume = lazytime.mount(Options { max_age })
  for _ in 0..file_count {
    volume.resize(volume.create(Moment.epoch()), 1, Moment.epoch())
  }

  times = List.filled(file_count, FileTimes { accessed: 0, changed: 0 })
  var model = Model {
    rng: random.new(seed),
    max_age,
    now: Moment.epoch(),
    times,
    saved: times,
    held_since: List.filled(record_blocks, none),
  }

  for _ in 0..60 {
    writes = Device.writes
    expected = model.take_step(edit volume)
    expect record_blocks_written_since(writes) == expected
    for block in expected { model.note_saved(block) }
    expect times_on_disk() == model.saved
  }
}
