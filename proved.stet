// Laws about several calls. This file is only here for its proofs, and users can't import it.
import ./inner/disk { Disk }
import ./lazytime { Checkpoint, FolderCheckpoint, Kind, Options, Volume }

// This brings every pub module under lazytime's claim about who may write to the device.
import ./simulated_disk

// Every call that a user can make on a mounted volume, apart from those that can't edit it.
pub type Call =
  | create(Moment)
  | make(Kind, Text, Moment)
  | move(Size, Text, Moment)
  | list(Text, Moment)
  | remove(Size, Moment)
  | read(Size, Size, Size, Moment)
  | read_all(Size, Moment)
  | write(Size, Size, List<u8>, Moment)
  | resize(Size, Size, Moment)
  | touch(Size, Moment)
  | stat(Size)
  | changes_since(Checkpoint?)
  | folder_changes_since(Text, FolderCheckpoint?)
  | flush_aged(Moment)
  | sync_contents
  | sync

pub type Event = call(Call) | crash(Options)

// Every way to change what a number holds. `rename` is any call that gives some number a name,
// another name or none. That changes the number, and the folders that it was in and is in.
pub type Change =
  | create
  | write(Size, List<u8>)
  | resize(Size)
  | touch
  | remove
  | rename(Size, Call)

// A file shows a later time after a change, whatever other calls succeed or fail in between. If the
// change removes it, the second time is that of the next file to get its number.
pub fn stat_twice(
  edit volume: Volume,
  file: Size,
  earlier: [Call],
  change: Change,
  now: Moment,
  later: [Call],
) -> Bool {
  claim if succeeds { result }

  first = volume.stat(file).changed
  for call in earlier {
    invariant file < volume.times().file_count() and volume.times().peek(file).changed >= first
    invariant volume.times().peek(file).changed > first or volume.times().was_looked_at(file)

    make_call(edit volume, call) catch _ {}
  }

  if not make_change(edit volume, file, change, now) { return true }
  for call in later {
    make_call(edit volume, call) catch _ {}
  }

  volume.stat(file).changed > first
}

// A file that changes after a backup is in the next one's list, whatever other calls succeed or
// fail, and however often the power fails. A crash during a call is a call that fails, then a
// crash.
pub fn back_up_twice(
  edit volume: Volume,
  last: Checkpoint?,
  file: Size,
  earlier: [Event],
  change: Change,
  now: Moment,
  later: [Event],
) -> ProofOnly<Bool> {
  // `mount` claims this, and every method keeps it.
  proved require volume.is_started()

  claim if succeeds { result }

  checkpoint = volume.changes_since(last).checkpoint
  was_honest = live_through(edit volume, earlier)
  if not make_change(edit volume, file, change, now) { return proof_only(true) }
  stayed_honest = live_through(edit volume, later)
  changes = volume.changes_since(checkpoint) catch :foreign_checkpoint {
    return proof_only(not (was_honest and stayed_honest))
  }

  proof_only(
    if was_honest and stayed_honest { changes.present.has(file) or changes.gone.has(file) }
  )
}

// A file that a crash has put in doubt is in the list of any backup from an earlier mount, whatever
// other calls succeed or fail. The law above needs a change after the backup. This one doesn't, so
// it covers a crash that undoes what the backup had already copied.
pub fn back_up_after_doubt(
  edit volume: Volume,
  last: Checkpoint,
  file: Size,
  calls: [Call],
) -> Bool {
  // `load` claims this of each file in a marked group.
  proved require volume.times().is_doubted(file)
  proved require last.mount < volume.times().mount

  claim if succeeds { result }

  for call in calls {
    make_call(edit volume, call) catch _ {}
  }

  changes = volume.changes_since(last)
  changes.present.has(file) or changes.gone.has(file)
}

// The same for a backup of one folder, where the file is present if it's inside by then.
pub fn back_up_folder_twice(
  edit volume: Volume,
  path: Str,
  last: FolderCheckpoint?,
  file: Size,
  earlier: [Event],
  change: Change,
  now: Moment,
  later: [Event],
) -> ProofOnly<Bool> {
  proved require volume.is_started()

  claim if succeeds { result }

  checkpoint = volume.folder_changes_since(path, last).checkpoint
  was_honest = live_through(edit volume, earlier)
  if not make_change(edit volume, file, change, now) { return proof_only(true) }
  stayed_honest = live_through(edit volume, later)
  changes = volume.folder_changes_since(path, checkpoint) catch :foreign_checkpoint {
    return proof_only(not (was_honest and stayed_honest))
  }

  proof_only(
    if was_honest and stayed_honest {
      if volume.is_inside(file, path) { changes.present.has(file) } else { changes.gone.has(file) }
    }
  )
}

// Whatever has come into a folder since its last list is present in the next, and whatever has left
// is gone, whatever was moved and whatever other calls succeed or fail.
pub fn come_or_leave(
  edit volume: Volume,
  path: Str,
  last: FolderCheckpoint?,
  file: Size,
  calls: [Call],
) -> ProofOnly<Bool> {
  proved require volume.is_started() and file < volume.times().file_count()

  claim if succeeds { result }

  checkpoint = volume.folder_changes_since(path, last).checkpoint
  spec was_inside = volume.is_inside(file, path)
  for call in calls {
    // Until a number changes, the checkpoint's folders still tell whether it was inside.
    invariant volume.is_past(checkpoint.point) and file < volume.times().file_count()
    invariant volume.owes(file, checkpoint.point)
      or volume.is_covered_by(file, checkpoint) == was_inside

    make_call(edit volume, call) catch _ {}
  }

  changes = volume.folder_changes_since(path, checkpoint)
  spec is_inside = volume.is_inside(file, path)
  proof_only(
    is_inside == was_inside
      or if is_inside { changes.present.has(file) } else { changes.gone.has(file) }
  )
}

// Returns whether each crash left what a power cut could.
fn live_through(edit volume: Volume, events: [Event]) -> ProofOnly<Bool> {
  claim if result { volume.keeps_debts_of(old volume) }

  spec var is_honest = true
  for event in events {
    // This is the induction: one call or one crash at a time, no backup loses what it's owed.
    invariant if is_honest { volume.keeps_debts_of(old volume) }

    match event {
      :call(call) => make_call(edit volume, call) catch _ {}
      :crash(options) => {
        was_honest = crash(edit volume, options)
        spec is_honest = is_honest and was_honest
      }
    }
  }

  proof_only(is_honest)
}

// Cuts the power and mounts the volume again, as `mount` does, and either half of that may fail.
// Returns whether the device kept its promises, by giving back what a power cut could have left.
fn crash(edit volume: Volume, options: Options) -> ProofOnly<Bool> {
  claim if result { volume.keeps_debts_of(old volume) }

  next = lazytime.load(options) catch _ { return proof_only(true) }
  spec is_honest = volume.could_leave(next)
  proof if is_honest { lazytime.crash_keeps_debts(volume, next) }
  volume = next
  volume.start() catch _ {}
  proof_only(is_honest)
}

// Returns false if there was nothing to do.
fn make_change(edit volume: Volume, file: Size, change: Change, now: Moment) -> Bool {
  claim volume.times().follows((old volume).times())
  claim volume.keeps_debts_of(old volume)
  claim if succeeds and result and (old volume).times().was_looked_at(file) {
    volume.times().peek(file).changed > (old volume).times().peek(file).changed
  }

  // A change that's made has to be listed.
  claim every checkpoint: Checkpoint {
    if succeeds and result and (old volume).is_past(checkpoint) { volume.owes(file, checkpoint) }
  }

  // So does one that's cut short, if it got as far as the file's bytes.
  claim if Disk.write_contents called and change is not :rename(_, _) {
    every checkpoint: Checkpoint {
      if (old volume).is_past(checkpoint) { volume.owes(file, checkpoint) }
    }
  }

  match change {
    :create => return volume.create(now) == file
    :write(at, bytes) => {
      volume.write(file, at, bytes, now)
      return not bytes.is_empty()
    }
    :resize(size) => {
      if volume.read_all(file, now).size == size { return false }
      volume.resize(file, size, now)
    }
    :touch => volume.touch(file, now)
    :remove => volume.remove(file, now)
    :rename(renamed, call) => {
      was = copy volume.link_of(renamed)
      make_call(edit volume, call)
      link = volume.link_of(renamed)
      return link != was
        and (file == renamed or was?.place.folder == file or link?.place.folder == file)
    }
  }

  true
}

fn make_call(edit volume: Volume, call: Call) {
  claim volume.times().follows((old volume).times())
  claim volume.keeps_debts_of(old volume)
  claim volume.has_stamped_names_since(old volume)

  match call {
    :create(now) => _ = volume.create(now)
    :make(kind, path, now) => _ = volume.make(kind, path, now)
    :move(file, path, now) => volume.move(file, path, now)
    :list(path, now) => _ = volume.list(path, now)
    :remove(file, now) => volume.remove(file, now)
    :read(file, at, size, now) => {
      var bytes = List.filled(size, u8(0))
      _ = volume.read(file, at, edit bytes, now)
    }
    :read_all(file, now) => _ = volume.read_all(file, now)
    :write(file, at, bytes, now) => volume.write(file, at, bytes, now)
    :resize(file, size, now) => volume.resize(file, size, now)
    :touch(file, now) => volume.touch(file, now)
    :stat(file) => _ = volume.stat(file)
    :changes_since(last) => _ = volume.changes_since(last)
    :folder_changes_since(path, last) => _ = volume.folder_changes_since(path, last)
    :flush_aged(now) => volume.flush_aged(now)
    :sync_contents => volume.sync_contents()
    :sync => volume.sync()
  }
}
