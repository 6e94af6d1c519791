// Runs random work on a volume and on a plain model of its promises, and stops it at every call to
// the device. The model only knows what a user could.
import lazytime { Checkpoint, Volume }
import random
import ../device { Device }
import ../simulated_disk { PowerCut, SimulatedDisk }
import ./sessions { CrashModel, cut_at_every_call, options, pick, stop_at_random }

// These share and cross record blocks and groups. The other records hold empty files.
const busy_files = [0, 1, 32, 64, 69]
const file_count = 70
const sizes = [0, 1, 600, 4096, 5000, 13_000]
const clock_moves = [0s, 0s, 0s, 1us, 3ms, 4s, 11s, -1ms, -15s]

type Files = Map<Size, List<u8>>
type Version = List<u8>?
type Backup { files: Files = Map(), checkpoint: Checkpoint? = none, edited: Set<Size> = Set() }
type Look { stamp: Int, has_changed: Bool = false }

type Model {
  rng: random.Rng,
  volume_id: u64,
  now: Moment = Moment.from_seconds(1_800_000_000),
  files: Files = Map(),
  // For each number that has changed since the last sync, what it held then and at each step since.
  unsynced: Map<Size, List<Version>> = Map(),
  looks: Map<Size, Look> = Map(),
  backups: [Backup; 2] = [Backup {}, Backup {}],
}

// A file's bytes all carry its number, so that another file's can be told from them.
fn Model.bytes_for(edit self, file: Size, size: Size) -> List<u8> {
  List.filled(size, u8(1 + file * 3 + @rng.below(3)))
}

fn Model.note_edit(edit self, file: Size) {
  if edit @looks.get(file) is some(look) { look.has_changed = true }
  for edit backup in @backups { backup.edited.add(file) }
}

// Call this before the change, since a crash may keep part of one that fails.
fn Model.allow(edit self, file: Size, version: Version) {
  @unsynced.get_or_insert(file, [@files.get(file)]).push(version)
}

fn Model.change(edit self, edit volume: Volume, picked: Size) {
  var stored = copy @files.get(picked) else return @create(edit volume)
  size = pick(edit @rng, sizes)
  match @rng.below(8) {
    0 => volume.touch(picked, @now)
    1 => {
      @allow(picked, none)
      volume.remove(picked, @now)
      _ = @files.swap_remove(picked)
    }
    2 | 3 => {
      if stored.size == size { return volume.resize(picked, size, @now) }

      // If a crash undoes the cut, later growth may already have zeroed what was cut off.
      if size < stored.size {
        stored[size..].fill(0)
        @allow(picked, stored)
      }

      stored.truncate(size)
      stored.grow_to(size, 0)
      @allow(picked, stored)
      volume.resize(picked, size, @now)
      @files[picked] = stored
    }
    else => {
      at = pick(edit @rng, [0, 0, 1, 4096])
      bytes = @bytes_for(picked, size)
      if size == 0 { return volume.write(picked, at, bytes, @now) }
      stored.grow_to(at + size, 0)
      stored[at..at + size].copy_from(bytes)
      @allow(picked, stored)
      volume.write(picked, at, bytes, @now)
      @files[picked] = stored
    }
  }

  @note_edit(picked)
}

fn Model.create(edit self, edit volume: Volume) {
  file = busy_files.first_where(number => not @files.has(number)) else panic("one is missing")
  @allow(file, List<u8>())
  created = volume.create(@now)
  expect created == file
  @files[file] = []
  @note_edit(file)
}

fn Model.look(edit self, edit volume: Volume, file: Size) {
  if not @files.has(file) { return }
  stamp = volume.stat(file).changed
  if @looks.get(file) is some(look) {
    expect if look.has_changed { stamp > look.stamp } else { stamp == look.stamp }
  }

  @looks[file] = Look { stamp }
}

// A backup that copies only what it's told to has to end up equal to the volume.
fn Model.back_up(edit self, edit volume: Volume, which: Size) {
  edit backup = @backups[which]
  if backup.checkpoint is some(last) and last.volume_id != @volume_id {
    // If the header can't be read, that ends the session, as it does in any other call.
    _ = volume.changes_since(last) catch :foreign_checkpoint { backup.checkpoint = none }
    expect backup.checkpoint is none
  }

  // A list from none has every file, and doesn't say what's gone.
  if backup.checkpoint is none { backup = Backup {} }
  changes = volume.changes_since(backup.checkpoint)
  for file in changes.present { backup.files[file] = volume.read_all(file, @now) }
  for file in changes.gone { _ = backup.files.swap_remove(file) }
  expect backup.files == @files
  for file in backup.edited { expect changes.present.has(file) or changes.gone.has(file) }
  backup.edited.clear()
  backup.checkpoint = changes.checkpoint
}

// Whether a file has the size of one of its versions, and in each place a byte that one had there.
// The versions on the other side of a removal are another file's.
fn is_mix_of(found: Version, versions: [Version]) -> Bool {
  if versions.has(found) { return true }
  bytes = found else return false
  versions.split_where(version => version is none).any(life => {
    life.any(version => version?.size == bytes.size)
      and List
        .filled_by(bytes.size, at => at)
        .all(at => life.any(version => version?.get(at) == bytes[at]))
  })
}

Model is CrashModel {
  fn take_step(edit self, edit volume: Volume) {
    @now += pick(edit @rng, clock_moves)
    file = pick(edit @rng, busy_files)
    match @rng.below(16) {
      0..=6 => @change(edit volume, file)
      7 | 8 => @look(edit volume, file)
      9 => if @files.get(file) is some(bytes) {
        found = volume.read_all(file, @now)
        expect found == bytes
      }
      10 | 11 => @back_up(edit volume, @rng.below(2))
      12 | 13 => volume.flush_aged(@now)
      step => {
        if step == 14 { volume.sync() } else { volume.sync_contents() }
        @unsynced.clear()
      }
    }
  }

  fn check_recovery(edit self, edit volume: Volume) {
    found = Map.of(volume.files(), file => (file, volume.read_all(file, @now)))
    for file in 0..file_count {
      if @unsynced.get(file) is some(versions) {
        expect is_mix_of(found.get(file), versions)
      } else {
        expect found.get(file) == @files.get(file)
      }
    }

    stale = volume.stale_files()
    for file, bytes in found {
      expect bytes.all(byte => byte == 0 or (Int(byte) - 1) / 3 == file)
      look = @looks.get(file) else continue
      if (look.has_changed or @files.get(file) != bytes) and not stale.has(file) {
        expect volume.stat(file).changed > look.stamp
      }
    }

    @files = found
    @unsynced.clear()
    @looks.clear()
  }

  fn check_end(edit self, edit volume: Volume) {
    for which in 0..2 { @back_up(edit volume, which) }
  }
}

fn begin(seed: u64) -> (Model, SimulatedDisk) {
  var model = Model { rng: random.new(seed), volume_id: seed }, disk = SimulatedDisk.new(100)
  with Device = edit disk {
    lazytime.format(file_count, seed, blocks_per_group: u32(1 + seed % 2))
    var volume = lazytime.mount(options)
    for _ in 0..file_count { model.files[volume.create(model.now)] = [] }
    for which in 0..2 { model.back_up(edit volume, which) }
    volume.unmount()
  }

  (model, disk)
}

// Gives the volume one new id after another, until the device lets that succeed.
fn Model.renew_id(edit self, edit disk: SimulatedDisk) {
  var is_renewed = false
  while not is_renewed {
    @volume_id +%= 1
    disk.fail_after(@rng.below(5))
    with Device = edit disk {
      {
        lazytime.renew_id(@volume_id)
        is_renewed = true
      } catch :device_failed {}
    }

    stop_at_random(edit disk, edit @rng)
  }
}

test "the promises hold through a long run without failures" (seed: u64) {
  var (model, disk) = begin(seed)
  with Device = edit disk {
    expect model.run_session(300)
    model.finish()
  }
}

test "the promises hold through one crash after another, even during recovery" (seed: u64) {
  var (model, disk) = begin(seed)
  for _ in 0..12 {
    most_calls = pick(edit model.rng, [15, 150])
    disk.fail_after(model.rng.below(most_calls))
    with Device = edit disk { _ = model.run_session(40) }
    stop_at_random(edit disk, edit model.rng)
  }

  with Device = edit disk { model.finish() }
}

test "the promises hold wherever the power fails" {
  (first_model, first_disk) = begin(u64(each(0..6)))
  cut_at_every_call(
    first_model,
    first_disk,
    run: (edit model, edit disk) => with Device = edit disk { model.run_session(50) },
    check: (edit model, edit disk) => with Device = edit disk { model.finish() },
  )
}

// The proofs leave this out, since they take what a mount reads to be durable.
test "the promises hold if the program stops, and the power fails before the next one flushes" {
  (first_model, first_disk) = begin(u64(each(0..4)))
  cut_at_every_call(
    first_model,
    first_disk,
    run: (edit model, edit disk) => {
      is_finished = with Device = edit disk { model.run_session(50) }

      // The mount reads the header, the map and three blocks of records, and writes the header.
      flushes = disk.flushes
      disk.fail_after(6)
      with Device = edit disk { expect not model.run_session(0) }
      expect disk.flushes == flushes + 1
      is_finished
    },
    check: (edit model, edit disk) => with Device = edit disk { model.finish() },
  )
}

test "the promises hold while earlier mounts go on making calls" (seed: u64) {
  var (model, disk) = begin(seed)

  // Each has the model as it last knew it, which is what it may still answer from.
  var earlier = List<(Model, Volume)>()
  for _ in 0..6 {
    var volume = with Device = edit disk { lazytime.mount(options) }
    with Device = edit disk { model.check_recovery(edit volume) }
    for _ in 0..15 {
      with Device = edit disk { model.take_step(edit volume) }
      for edit other in earlier {
        if not model.rng.chance(0.2) { continue }
        before = (disk.writes, disk.flushes)
        with Device = edit disk {
          other.0.take_step(edit other.1) catch :superseded {}
        }

        expect (disk.writes, disk.flushes) == before
      }
    }

    earlier.push((model, volume))
  }

  with Device = edit disk { model.finish() }
}

test "the promises hold through restores of images that were taken at any moment" (seed: u64) {
  var (model, disk) = begin(seed)
  var images = List<(Model, SimulatedDisk)>()
  for _ in 0..8 {
    disk.fail_after(model.rng.below(150))
    with Device = edit disk { _ = model.run_session(30) }
    stop_at_random(edit disk, edit model.rng)
    images.push((model, disk))
    if model.rng.chance(0.5) { continue }

    // The files go back to the image's, and the backups hear nothing of it.
    (imaged, image) = pick(edit model.rng, images)
    model = Model { ..model, files: imaged.files, unsynced: imaged.unsynced, looks: imaged.looks }
    disk = image
    model.renew_id(edit disk)
  }

  with Device = edit disk { model.finish() }
}

test "a format that's cut short leaves the old volume, none, or the new one" (cut: PowerCut) {
  for calls in 0..=10 {
    var (_, disk) = begin(0)
    disk.fail_after(calls)
    with Device = edit disk {
      lazytime.format(file_count, 1) catch :device_failed {}
    }

    disk.cut_power(cut)
    with Device = edit disk {
      var volume = lazytime.mount() catch :not_formatted { continue }
      changes = volume.changes_since(none)
      expect changes.present.size == if changes.checkpoint.volume_id == 0 { file_count } else { 0 }
    }
  }
}
