// Predicts every stamp that a user's calls get, from rule 5 in NOTES.md alone.
import lazytime { Checkpoint, FolderCheckpoint, Options, Status, Tick, Volume }
import random
import ../device { Device }
import ../simulated_disk { SimulatedDisk }
import ./helpers { at, volume_with_files }

with Device = SimulatedDisk.new(100)

const ticks: List<Tick> = [1us, 7us, 1ms, 4ms, 1s]
const clock_moves = [0s, 0s, 0s, 1us, 5us, 123us, 3ms, 1s, -2us, -5ms]
const file_count = 3

type Model {
  rng: random.Rng,
  now: Moment,
  tick: Tick = 4ms,
  files: Map<Size, Status> = Map(),
  latest: Int = 0,
  // The change times that `stat` showed, with their files.
  shown: Set<(Size, Int)> = Set(),
  // The latest change time as of each backup and each later mount.
  shown_for_all: Set<Int> = Set(),
}

fn Model.plain_stamp(self) -> Int {
  max(@now.micros().floor_div(@tick.micros()) * @tick.micros(), @latest)
}

fn Model.note_change(edit self, file: Size, size: Size) {
  plain = @plain_stamp()
  is_repeat = @shown.has((file, plain)) or @shown_for_all.has(plain)
  @latest = if is_repeat { max(@now.micros(), @latest + 1) } else { plain }
  accessed = @files.get(file)?.accessed else @latest
  @files[file] = Status { size, accessed, changed: @latest }
}

fn Model.look(edit self, edit volume: Volume, file: Size) {
  status = volume.stat(file)
  expect status == @files.get(file)
  @shown.add((file, status.changed))
}

fn Model.take_step(edit self, edit volume: Volume) {
  @now += clock_moves[@rng.below(clock_moves.size)]
  file = @rng.below(file_count)
  status = @files.get(file) else return @note_change(volume.create(@now), 0)
  match @rng.below(16) {
    0..=3 => @look(edit volume, file)
    4 | 5 => {
      volume.touch(file, @now)
      @note_change(file, status.size)
    }
    6 | 7 => {
      size = @rng.below(3)
      volume.write(file, 0, List.filled(size, u8(1)), @now)
      if size > 0 { @note_change(file, max(size, status.size)) }
    }
    8 => {
      size = @rng.below(3)
      volume.resize(file, size, @now)
      if size != status.size { @note_change(file, size) }
    }
    9 => {
      volume.remove(file, @now)
      @note_change(file, 0)
      _ = @files.swap_remove(file)
    }
    10 | 11 => {
      _ = volume.read_all(file, @now)
      @files[file] = Status { ..status, accessed: @plain_stamp() }
    }
    12 => {
      if @rng.chance(0.5) {
        _ = volume.changes_since(none)
      } else {
        _ = volume.folder_changes_since("/", none)
      }

      @shown_for_all.add(@latest)
    }
    else => @make_other_call(edit volume)
  }
}

// None of these counts as a look.
fn Model.make_other_call(edit self, edit volume: Volume) {
  match @rng.below(6) {
    0 => _ = volume.files()
    1 => _ = volume.stale_files()
    2 => volume.flush_aged(@now + 2h)
    3 => volume.sync()
    4 => volume.sync_contents()
    else => {
      foreign = Checkpoint { volume_id: 2, mount: 1, stamp: 0 }
      expect volume.changes_since(foreign) fails :foreign_checkpoint
      last = FolderCheckpoint { point: foreign, folders: Set() }
      expect volume.folder_changes_since("/", last) fails :foreign_checkpoint
      expect volume.folder_changes_since("/nowhere", none) fails :no_such_path
    }
  }
}

test "every stamp is the one that the rule gives, with any tick and over several mounts" (
  seed: u64,
) {
  var model = Model { rng: random.new(seed), now: at(each(-2s, 0s, 500_000h)) }
  lazytime.format(file_count, 1)
  for _ in 0..4 {
    model.tick = ticks[model.rng.below(ticks.size)]
    var volume = lazytime.mount(Options { tick: model.tick })
    for _ in 0..40 { model.take_step(edit volume) }
    for file in volume.files() { model.look(edit volume, file) }
    volume.unmount()
    model.shown_for_all.add(model.latest)
  }
}

// Numbers 0 and 1 are folders, named for their numbers, and the others are files that come and go.
fn Model.take_named_step(edit self, edit volume: Volume, edit folders: Map<Size, Size>) {
  @now += clock_moves[@rng.below(clock_moves.size)]
  file = @rng.below(4)
  folder = @rng.below(2)
  path = "/{folder}/x"
  other = folders.keys().first_where(number => folders[number] == folder)
  var changed = List<Size>()
  match @rng.below(8) {
    0 | 1 | 2 => if @files.has(file) { @look(edit volume, file) }
    3 => {
      _ = volume.list("/{folder}", @now)
      @files[folder] = Status { ..@files[folder], accessed: @plain_stamp() }
    }
    4 => if other is some(number) {
      volume.remove(number, @now)
      changed = [folder, number]
    }
    else => if folders.get(file) is some(left) {
      volume.move(file, path, @now)
      if left != folder {
        changed = [left, folder] + (if other is some(n) { [n] } else { [] }) + [file]
      }
    } else if other is none {
      changed = [folder, volume.make(:file, path, @now)]
    }
  }

  for number in changed { @note_change(number, 0) }
  @files.retain((number, _) => volume.files().has(number))
  folders.clear()
  for number in volume.files() {
    if volume.place_of(number)?.folder is some(parent) { folders[number] = parent }
  }
}

test "a call that changes several numbers gives each the rule's stamp in turn" (seed: u64) {
  var model = Model { rng: random.new(seed), now: at(each(-2s, 500_000h)) }
  model.tick = ticks[model.rng.below(ticks.size)]
  lazytime.format(4, 1)
  var volume = lazytime.mount(Options { tick: model.tick }), folders = Map<Size, Size>()
  for folder in 0..2 {
    model.note_change(volume.make(:folder, "/{folder}", model.now), 0)
  }

  for _ in 0..80 { model.take_named_step(edit volume, edit folders) }
  for file in volume.files() { model.look(edit volume, file) }
}

test "a file that nobody looked at shares another's fine stamp, until the next tick" {
  lazytime.format(2, 1)
  var volume = lazytime.mount()
  for _ in 0..2 { _ = volume.create(at(4ms)) }
  _ = volume.stat(0)
  volume.touch(0, at(4123us))
  volume.touch(1, at(4500us))
  expect volume.stat(0).changed == 4123 and volume.stat(1).changed == 4123

  volume.touch(1, at(8500us))
  expect volume.stat(1).changed == 8000
}

test "times are rounded to the tick of the mount" {
  (tick, rounded) = each((Tick(1us), 2_345_678), (Tick(10ms), 2_340_000), (Tick(1s), 2_000_000))
  lazytime.format(1, 1)
  var volume = lazytime.mount(Options { tick })
  file = volume.create(at(2_345_678us))
  expect volume.stat(file) == Status { size: 0, accessed: rounded, changed: rounded }
}

test "a time that was seen in one mount advances in the next, even within its tick" {
  lazytime.format(1, 1)
  var volume = lazytime.mount()
  file = volume.create(at(4ms))
  expect volume.stat(file).changed == 4000
  volume.sync()
  Device.cut_power(:lose_all)

  volume = lazytime.mount()
  volume.touch(file, at(4ms))
  expect volume.stat(file).changed == 4001
}

test "a removed file's time keeps stamps ahead of a corrected clock, even in the next mount" {
  var volume = volume_with_files(2, text: "", room: 256, now: at(9h))
  volume.touch(0, at(19h))
  volume.remove(0, at(19h))
  volume.unmount()

  volume = lazytime.mount()
  _ = volume.read_all(1, at(9h + 1m))
  expect volume.create(at(9h + 1m)) == 0
  ahead = at(19h).micros()
  expect volume.stat(1) == Status { size: 0, accessed: ahead, changed: at(9h).micros() }
  expect volume.stat(0) == Status { size: 0, accessed: ahead + 1, changed: ahead + 1 }
}
