// The map on disk that marks the groups whose change times a crash could leave stale.
//
// A group's mark is durable before any of its files changes, and is only taken off once their
// contents and records are durable too.

import ../device { Device, block_size, sector_size }
import ./backlog { is_old }
import ./blocks
import ./disk { Block, Disk, History, durable }
import ./layout { map_block, max_groups }
import ./problem { Problem }

// The marks are kept just as they are on disk, so there's nothing to lose in loading or saving
// them.
pub type StaleMap { pub readonly marks: Block, last_change: List<Moment> }

pub fn load(edit disk: Disk, group_count: Size) -> StaleMap {
  claim if succeeds {
    disk.histories == old disk.histories + [durable(result.marks)]
  }

  var marks = [u8(0); block_size]
  disk.load(map_block, edit marks)
  map = StaleMap { marks, last_change: List.filled(group_count, Moment.epoch()) }
  for group in group_count..max_groups {
    if map.is_marked(group) { fail Problem.damaged }
  }

  map
}

pub fn StaleMap.is_marked(self, group: Size) -> Bool {
  claim result == @has(group)

  (@marks[group / 8] & (1 << (group % 8))) != 0
}

// Call this before each change. It only writes for a group's first one.
pub fn StaleMap.mark(edit self, edit disk: Disk, group: Size, now: Moment) {
  proved require @is_durable(disk) and not disk.has_failed

  claim disk.has_failed == fails
  claim never fails Problem.too_late
  claim @is_durable(disk) and disk.keeps_all_but(old disk, map_block)
  claim if succeeds { @has(group) }
  claim before blocks.write(block, _) { block == map_block }
  claim every other: Size {
    @has(other) == ((old self).has(other) or (succeeds and other == group))
  }

  claim if succeeds and not (old self).has(group) { Device.write(map_block) returned :done }
  claim if succeeds {
    after Device.write(_, _) returned _ { Device.flush returned :done }
  }

  @last_change[group] = now
  if @is_marked(group) { return }
  var marks = @marks
  set_mark(edit marks, group, true)
  save(edit disk, marks)
  @marks = marks
}

// Makes all writes so far durable, and only then unmarks the groups. The caller has to have written
// their changed records.
pub fn StaleMap.flush_and_unmark(edit self, edit disk: Disk, groups: [Size]) {
  proved require @is_durable(disk) and not disk.has_failed

  claim disk.has_failed == fails
  claim never fails Problem.too_late
  claim @is_durable(disk) and disk.keeps_all_but(old disk, map_block)
  claim every group in 0..max_groups {
    if @has(group) != (old self).has(group) {
      groups.has(group) and not @has(group) and disk.is_flushed_but(map_block)
    }
  }

  claim if succeeds {
    every group in groups { not @has(group) }
  }

  claim if succeeds { disk.is_flushed() }
  claim before Device.write(_, _) { Device.flush returned :done }

  disk.flush()
  if groups.is_empty() { return }
  for group in groups { set_mark(edit @marks, group, false) }
  save(edit disk, @marks)
}

// Returns the marked groups in order.
pub fn StaleMap.groups(self) -> List<Size> {
  claim every group in 0..@last_change.size { result.has(group) == @has(group) }

  var groups = List<Size>()
  for group in 0..@last_change.size {
    if @is_marked(group) { groups.push(group) }
  }

  groups
}

// Returns the marked groups that haven't changed for `max_age`. A busier one stays marked, since it
// would cost two writes to unmark it and mark it again.
pub fn StaleMap.quiet_groups(self, max_age: Duration, now: Moment) -> List<Size> {
  @groups().filter(group => is_old(@last_change[group], max_age, now))
}

fn set_mark(edit marks: Block, group: Size, is_on: Bool) {
  claim group < max_groups
  claim every other in 0..max_groups {
    has_mark(marks, other) == if other == group { is_on } else { has_mark(old marks, other) }
  }

  bit: u8 = 1 << (group % 8)
  if is_on { marks[group / 8] |= bit } else { marks[group / 8] &= ~bit }
}

fn save(edit disk: Disk, marks: Block) {
  proved require not disk.has_failed

  disk.write(map_block, marks)
  disk.flush()
}

pub spec fn StaleMap.has(self, group: Int) -> Bool { has_mark(@marks, group) }

pub spec fn StaleMap.group_count(self) -> Int { @last_change.size }

// Whether each of these marks would survive a power cut.
pub spec fn StaleMap.is_durable(self, disk: Disk) -> Bool {
  map_block < disk.histories.size and every version in disk.histories[map_block].versions {
    every group in 0..max_groups {
      if @has(group) { has_mark(version, group) }
    }
  }
}

// Whether a version of the map's block marks this group.
pub spec fn has_mark(marks: Block, group: Int) -> Bool {
  opaque

  claim if result { 0 <= group < max_groups }

  0 <= group < max_groups and ((marks[group / 8] >> (group % 8)) & 1) == 1
}

pub proof fn mark_survives(history: History, found: Block, group: Size) {
  require history.could_leave(found) and group < max_groups
  require every version in history.versions { has_mark(version, group) }

  claim has_mark(found, group)
}
