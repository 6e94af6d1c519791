// The record blocks that have newer times in memory than on disk.

import bitset { BitSet }

data Period { earliest: Moment, latest: Moment }
data Hold { block: Size, since: Moment }

pub type Backlog {
  held: BitSet,
  // The held blocks that have a new change time, and not just new access times.
  changed: BitSet,
  // When each held block got its unsaved times. If any of them is due, one at an end is.
  held_during: List<Period>,
  // Every time that's held, with its block and what the clock showed.
  holds: ProofOnly<List<Hold>> = proof_only([]),
}
  claim every block: Size {
    if @changed.has(block) { @held.has(block) }
  }
  claim every hold in @holds {
    @held.has(hold.block)
      and hold.block < @held_during.size
      and @held_during[hold.block].earliest <= hold.since <= @held_during[hold.block].latest
  }
  claim every block, period in @held_during {
    if @held.has(block) {
      @holds.has(Hold { block, since: period.earliest })
        and @holds.has(Hold { block, since: period.latest })
    }
  }

pub fn Backlog.new(block_count: Size) -> Backlog {
  held_during =
    List.filled(block_count, Period { earliest: Moment.epoch(), latest: Moment.epoch() })
  Backlog { held: BitSet.new(), changed: BitSet.new(), held_during }
}

// A block keeps its age if it's already held, or a busy one would never be saved.
pub fn Backlog.hold(edit self, block: Size, now: Moment) {
  edit period = @held_during[block]
  period = if @held.add(block) {
    Period { earliest: now, latest: now }
  } else {
    Period { earliest: min(period.earliest, now), latest: max(period.latest, now) }
  }

  @holds = proof_only(@holds + [Hold { block, since: now }])
}

pub fn Backlog.hold_change(edit self, block: Size, now: Moment) {
  @hold(block, now)
  @changed.add(block)
}

pub fn Backlog.forget(edit self, block: Size) {
  @held.remove(block)
  @changed.remove(block)
  @holds = proof_only(@holds.filter(hold => hold.block != block))
}

pub fn Backlog.has_change(self, block: Size) -> Bool { @changed.has(block) }

pub fn Backlog.has_change_in(self, first_block: Size, end_block: Size) -> Bool {
  claim result == any block in first_block..end_block { @has_change(block) }

  for block in first_block..end_block {
    if @has_change(block) { return true }
  }

  false
}

// Returns the blocks in order.
pub fn Backlog.all(self) -> List<Size> { @held.list() }

// Returns the blocks that have a time that's due, in order.
pub fn Backlog.due(self, max_age: Duration, now: Moment) -> List<Size> {
  claim every at in 1..result.size { result[at - 1] < result[at] }
  claim every block: Size { result.has(block) == @is_due(block, max_age, now) }

  var due = @all()
  due.retain(block => {
    period = @held_during[block]
    is_old(period.earliest, max_age, now) or is_old(period.latest, max_age, now)
  })

  due
}

// If the clock has gone back past `since`, the age is unknown. That counts as old, or a correction
// of a year would hold a time for a year.
pub fn is_old(since: Moment, max_age: Duration, now: Moment) -> Bool {
  now < since or now - since >= max_age
}

// Whether any one of a block's times is due, going by its own age alone.
pub spec fn Backlog.is_due(self, block: Size, max_age: Duration, now: Moment) -> Bool {
  any hold in @holds {
    hold.block == block and not (0 <= now.micros() - hold.since.micros() < max_age.micros())
  }
}
