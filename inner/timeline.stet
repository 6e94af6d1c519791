// The times of every file, as they stand in memory, and the rule for issuing change stamps.

// Microseconds since the start of 1970. A Moment won't do, since its arithmetic stops at the end of
// its range, where there would be no later stamp to issue.
pub type Stamp = Int where it >= 0

pub type Tick = Duration where it > 0s

// What a file's record says about time.
pub data Times {
  accessed: Stamp = 0,
  changed: Stamp = 0,
  // The number of the mount in which the file last changed, or was last doubted after a crash.
  mount: u32 = 0,
  // Whether a crash may have lost a later change time.
  may_be_stale: Bool = false,
}

// A point in a volume's history. Mounts are compared first, because a crash loses the latest
// stamps, and the next mount may issue them again.
pub data Position { mount: u32, stamp: Stamp }

type Entry { times: Times, is_seen: Bool }

pub type Timeline {
  pub readonly tick: Tick,
  pub readonly mount: u32,
  // No stamp is issued below this one, even if the clock goes back.
  pub readonly latest: Stamp,
  // Whether `latest` has been given out as a position, which counts as looking at every file.
  is_latest_seen: Bool,
  entries: List<Entry>,
}
  claim every entry in @entries { entry.times.changed <= @latest }

pub fn Timeline.new(saved: [Times], mount: u32, tick: Tick) -> Timeline {
  var latest: Stamp = 0, entries = List<Entry>()
  for times in saved {
    latest = max(latest, times.changed)
    entries.push(Entry { times, is_seen: false })
  }

  // Anyone may have looked at the saved times during an earlier mount.
  Timeline { tick, mount, latest, is_latest_seen: mount > 1, entries }
}

pub fn Timeline.file_count(self) -> Size { @entries.size }

// Returns a file's times for saving. Use `look` for any that a caller will see.
pub fn Timeline.peek(self, file: Size) -> Times { @entries[file].times }

pub fn Timeline.look(edit self, file: Size) -> Times {
  @entries[file].is_seen = true
  @entries[file].times
}

// Returns a position that's before every change still to come.
pub fn Timeline.look_at_all(edit self) -> Position {
  @is_latest_seen = true
  Position { mount: @mount, stamp: @latest }
}

pub fn Timeline.is_after(self, file: Size, position: Position) -> Bool {
  times = @peek(file)
  times.mount > position.mount or (times.mount == position.mount and times.changed > position.stamp)
}

pub fn Timeline.note_change(edit self, file: Size, now: Moment) {
  // A stamp that nobody has looked at only moves with the clock's tick.
  claim if not (old self).was_looked_at(file) and not (old self).were_all_looked_at() {
    @peek(file).changed == (old self).coarse_stamp(now)
  }

  // Even one that was looked at does, if that's enough to make it later.
  claim if (old self).coarse_stamp(now) > old @latest {
    @peek(file).changed == (old self).coarse_stamp(now)
  }

  var stamp = @coarse_stamp(now)
  entry = @entries[file]
  would_repeat_seen_stamp =
    (entry.is_seen and stamp == entry.times.changed) or (@is_latest_seen and stamp == @latest)

  if would_repeat_seen_stamp { stamp = max(now.micros(), @latest + 1) }

  @latest = stamp
  @is_latest_seen = false
  times = Times { accessed: entry.times.accessed, changed: stamp, mount: @mount }
  @entries[file] = Entry { times, is_seen: false }
}

// Returns whether the access time moved.
pub fn Timeline.note_access(edit self, file: Size, now: Moment) -> Bool {
  stamp = @coarse_stamp(now)
  replace(edit @entries[file].times.accessed, stamp) != stamp
}

// Records that a crash may have lost a change to this file. That puts it after every position from
// an earlier mount, without making up a change time for it.
pub fn Timeline.doubt(edit self, file: Size) {
  @entries[file].times.mount = @mount
  @entries[file].times.may_be_stale = true
}

fn Timeline.coarse_stamp(self, now: Moment) -> Stamp {
  claim result >= @latest and result > now.micros() - @tick.micros()
  claim result == @latest
    or (result % @tick.micros() == 0 and 0 <= now.micros() - result < @tick.micros())

  micros = now.micros()
  if micros <= @latest { @latest } else { max(micros - micros % @tick.micros(), @latest) }
}

// Whether anyone has looked at this file since it last changed.
pub spec fn Timeline.was_looked_at(self, file: Size) -> Bool {
  file < @entries.size and @entries[file].is_seen
}

// Whether a position has been taken since any file last changed.
pub spec fn Timeline.were_all_looked_at(self) -> Bool { @is_latest_seen }
