// Laws about several calls. This file is only here for its proofs, and users can't import it.
import ./inner/timeline { Position, Timeline }

// Everything that can be done to the times of a mounted volume.
pub type Step = look(Size) | look_at_all | change(Size, Moment) | access(Size, Moment) | doubt(Size)

// Looks at a file, and looks again after it has changed, with anything at all in between.
pub fn look_twice(
  edit timeline: Timeline,
  file: Size,
  earlier: [Step],
  now: Moment,
  later: [Step],
) -> (Int, Int) {
  claim result.1 > result.0

  first = timeline.look(file).changed
  for step in earlier {
    invariant file < timeline.file_count() and timeline.peek(file).changed >= first
    invariant timeline.peek(file).changed > first or timeline.was_looked_at(file)

    take_step(edit timeline, step)
  }

  timeline.note_change(file, now)
  for step in later { take_step(edit timeline, step) }

  (first, timeline.look(file).changed)
}

// A file that changes after a position was taken stays after it, whatever else happens.
pub fn change_after_position(
  edit timeline: Timeline,
  file: Size,
  earlier: [Step],
  now: Moment,
  later: [Step],
) -> Bool {
  claim result

  position = timeline.look_at_all()
  for step in earlier {
    invariant timeline.mount == position.mount and timeline.latest >= position.stamp
    invariant timeline.latest > position.stamp or timeline.were_all_looked_at()

    take_step(edit timeline, step)
  }

  timeline.note_change(file, now)
  for step in later { take_step(edit timeline, step) }

  timeline.is_after(file, position)
}

// A file that's doubted after a crash stays after every position from an earlier mount.
pub fn doubt_after_position(
  edit timeline: Timeline,
  file: Size,
  position: Position,
  later: [Step],
) -> Bool {
  require position.mount < timeline.mount

  claim result

  timeline.doubt(file)
  for step in later { take_step(edit timeline, step) }

  timeline.is_after(file, position)
}

fn take_step(edit timeline: Timeline, step: Step) {
  match step {
    :look(file) => _ = timeline.look(file)
    :look_at_all => _ = timeline.look_at_all()
    :change(file, now) => timeline.note_change(file, now)
    :access(file, now) => _ = timeline.note_access(file, now)
    :doubt(file) => timeline.doubt(file)
  }
}
