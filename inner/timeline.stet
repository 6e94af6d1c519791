// The times of every file, as they stand in memory, and the rule for issuing change stamps.

// Microseconds since the start of 1970. A Moment won't do, since its arithmetic stops at the end of
// its range, where there would be no later stamp to issue.
pub type Stamp = Int where it >= 0

pub type Tick = Duration where it > 0s

// What a file's record says about time.
pub data Times {
  accessed: Stamp = 0,
  changed: Stamp = 0,
  // The number of the mount in which the file last changed, or was last doubted after a crash.
  mount: u32 = 0,
  // Whether a crash may have lost a later change time.
  may_be_stale: Bool = false,
}

// A point in a volume's history. Mounts are compared first, because a crash loses the latest
// stamps, and the next mount may issue them again.
pub data Position { mount: u32, stamp: Stamp }

// One number's times, and whether anyone has looked at them since it last changed.
type Slot { times: Times, is_seen: Bool }

pub type Timeline {
  pub readonly tick: Tick,
  pub readonly mount: u32,
  // No stamp is issued below this one, even if the clock goes back.
  pub readonly latest: Stamp,
  // Whether `latest` has been given out as a position, which counts as looking at every file.
  is_latest_seen: Bool,
  slots: List<Slot>,
}
  claim every slot in @slots { slot.times.changed <= @latest and slot.times.mount <= @mount }
  claim @latest == 0 or any slot in @slots { slot.times.changed == @latest }

pub fn Timeline.new(saved: [Times], mount: u32, tick: Tick) -> Timeline {
  proved require every times in saved { times.mount <= mount }

  claim result.tick == tick and result.mount == mount and result.file_count() == saved.size
  claim every file, times in saved {
    result.peek(file) == times and not result.was_looked_at(file)
  }

  claim result.latest == 0 or any times in saved { times.changed == result.latest }
  claim result.were_all_looked_at() == (mount > 1)

  var latest: Stamp = 0, slots = List<Slot>()
  for times in saved {
    latest = max(latest, times.changed)
    slots.push(Slot { times, is_seen: false })
  }

  // Anyone may have looked at the saved times during an earlier mount.
  Timeline { tick, mount, latest, is_latest_seen: mount > 1, slots }
}

pub fn Timeline.file_count(self) -> Size { @slots.size }

// Returns a file's times for saving. Use `look` for any that a caller will see.
pub fn Timeline.peek(self, file: Size) -> Times { @slots[file].times }

pub fn Timeline.look(edit self, file: Size) -> Times {
  @slots[file].is_seen = true
  @slots[file].times
}

// Returns a position that's before every change still to come.
pub fn Timeline.look_at_all(edit self) -> Position {
  @is_latest_seen = true
  Position { mount: @mount, stamp: @latest }
}

pub fn Timeline.is_after(self, file: Size, position: Position) -> Bool {
  times = @peek(file)
  times.mount > position.mount or (times.mount == position.mount and times.changed > position.stamp)
}

pub fn Timeline.note_change(edit self, file: Size, now: Moment) {
  claim @is_change_of(old self, file, now)

  // A stamp that nobody has looked at only moves with the clock's tick.
  claim if not (old self).was_looked_at(file) and not (old self).were_all_looked_at() {
    @peek(file).changed == (old self).coarse_stamp(now)
  }

  // Even one that was looked at does, if that's enough to make it later.
  claim if (old self).coarse_stamp(now) > old @latest {
    @peek(file).changed == (old self).coarse_stamp(now)
  }

  var stamp = @coarse_stamp(now)
  slot = @slots[file]
  would_repeat_seen_stamp =
    (slot.is_seen and stamp == slot.times.changed) or (@is_latest_seen and stamp == @latest)

  if would_repeat_seen_stamp { stamp = max(now.micros(), @latest + 1) }

  @latest = stamp
  @is_latest_seen = false
  times = Times { accessed: slot.times.accessed, changed: stamp, mount: @mount }
  @slots[file] = Slot { times, is_seen: false }
}

// Returns whether the access time moved.
pub fn Timeline.note_access(edit self, file: Size, now: Moment) -> Bool {
  stamp = @coarse_stamp(now)
  replace(edit @slots[file].times.accessed, stamp) != stamp
}

// Records that a crash may have lost a change to this file. That puts it after every position from
// an earlier mount, without making up a change time for it.
pub fn Timeline.doubt(edit self, file: Size) {
  @slots[file].times.mount = @mount
  @slots[file].times.may_be_stale = true
}

pub fn Timeline.doubt_range(edit self, first_file: Size, end_file: Size) {
  claim @follows(old self) and @has_no_look_since(old self)
  claim @were_all_looked_at() == (old self).were_all_looked_at()
  claim every file in 0..@file_count() {
    if first_file <= file < end_file {
      @is_doubted(file)
    } else {
      @peek(file) == (old self).peek(file)
    }
  }

  for file in first_file..end_file { @doubt(file) }
}

fn Timeline.coarse_stamp(self, now: Moment) -> Stamp {
  claim result == @plain_stamp(now)
  claim result >= @latest and result > now.micros() - @tick.micros()
  claim result == @latest
    or (result % @tick.micros() == 0 and 0 <= now.micros() - result < @tick.micros())

  micros = now.micros()
  if micros <= @latest { @latest } else { max(micros - micros % @tick.micros(), @latest) }
}

pub spec fn Timeline.times_of(self, file: Size) -> Times {
  require file < @slots.size

  @slots[file].times
}

// Whether anyone has looked at this file since it last changed.
pub spec fn Timeline.was_looked_at(self, file: Size) -> Bool {
  file < @slots.size and @slots[file].is_seen
}

// Whether this mount found that a crash may have lost a change to this file.
pub spec fn Timeline.is_doubted(self, file: Size) -> Bool {
  file < @slots.size and @times_of(file).may_be_stale and @times_of(file).mount == @mount
}

// Whether a position has been taken since any file last changed.
pub spec fn Timeline.were_all_looked_at(self) -> Bool { @is_latest_seen }

// The clock rounded down to the tick, or the latest change time if that's later.
pub spec fn Timeline.plain_stamp(self, now: Moment) -> Int {
  max(now.micros() - now.micros().floor_mod(@tick.micros()), @latest)
}

// Whether a change to this file would repeat a time that was looked at, if it got this stamp.
pub spec fn Timeline.has_shown(self, file: Size, stamp: Int) -> Bool {
  (@was_looked_at(file) and stamp == @times_of(file).changed)
    or (@were_all_looked_at() and stamp == @latest)
}

// Whether this is `before` with one change to one file, stamped as rule 5 in NOTES.md says.
pub spec fn Timeline.is_change_of(self, before: Timeline, file: Size, now: Moment) -> Bool {
  plain = before.plain_stamp(now)
  stamp = if before.has_shown(file, plain) { max(now.micros(), before.latest + 1) } else { plain }
  file < @slots.size
    and @slots.size == before.slots.size
    and @times_of(file).changed == stamp
    and @times_of(file).mount == @mount
    and @latest == stamp
    and not @was_looked_at(file)
    and not @were_all_looked_at()
    and @tick == before.tick
    and @mount == before.mount
    and every other, slot in @slots { other == file or slot == before.slots[other] }
}

// Whether this file has changed since `before`, to a time later than any that it had shown then.
pub spec fn Timeline.has_changed(self, before: Timeline, file: Size) -> Bool {
  earliest = before.latest + if before.has_shown(file, before.latest) { 1 } else { 0 }
  file < @slots.size and @times_of(file).mount == @mount and @times_of(file).changed >= earliest
}

// Whether this can come after `before` in one mount: no change time has gone back, and a look is
// only forgotten once the time that it saw has advanced.
pub spec fn Timeline.follows(self, before: Timeline) -> Bool {
  @slots.size == before.slots.size
    and @tick == before.tick
    and @mount == before.mount
    and @latest >= before.latest
    and (@latest > before.latest or @is_latest_seen or not before.is_latest_seen)
    and every file, slot in @slots {
      was = before.slots[file]
      slot.times.changed >= was.times.changed
        and (slot.times.changed > was.times.changed or slot.is_seen or not was.is_seen)
        and (slot.times.mount == was.times.mount or slot.times.mount == @mount)
    }
}

pub spec fn Timeline.has_no_look_since(self, before: Timeline) -> Bool {
  (before.is_latest_seen or not @is_latest_seen)
    and every file, slot in @slots { before.was_looked_at(file) or not slot.is_seen }
}
