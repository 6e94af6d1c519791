// The map on disk that marks the groups whose change times a crash could leave stale.
//
// A group's mark is durable before any of its files changes, and is only taken off once their
// contents and records are durable too.

import bitset { BitSet }
import ../device { Device, block_size }
import ./backlog { is_old }
import ./blocks
import ./layout { map_block }
import ./problem { Problem }

pub type StaleMap { marked: BitSet, last_change: List<Moment> }

pub fn load(group_count: Size) -> StaleMap {
  var bytes = [u8(0); block_size]
  blocks.read(map_block, edit bytes)
  marked = BitSet.of_words(List.filled_by(block_size / 8, word => bytes.load_le64(word * 8)))
  if marked.first_from(group_count) is not none { fail Problem.damaged }
  StaleMap { marked, last_change: List.filled(group_count, Moment.epoch()) }
}

// Call this before each change. It only writes for a group's first one.
pub fn StaleMap.mark(edit self, group: Size, now: Moment) {
  claim if succeeds { @has(group) }
  claim if succeeds and not (old self).has(group) { Device.write(map_block) returned :done }
  claim if succeeds {
    after Device.write(_, _) returned _ { Device.flush returned :done }
  }

  @last_change[group] = now
  if @marked.add(group) { save(@marked) }
}

// Makes all writes so far durable, and only then unmarks the groups. The caller has to have written
// their changed records.
pub fn StaleMap.flush_and_unmark(edit self, groups: [Size]) {
  claim before Device.write(_, _) { Device.flush returned :done }

  blocks.flush()
  if groups.is_empty() { return }
  for group in groups { @marked.remove(group) }
  save(@marked)
}

// Returns the marked groups in order.
pub fn StaleMap.groups(self) -> List<Size> { @marked.list() }

// Returns the marked groups that haven't changed for `max_age`. A busier one stays marked, since it
// would cost two writes to unmark it and mark it again.
pub fn StaleMap.quiet_groups(self, max_age: Duration, now: Moment) -> List<Size> {
  @groups().filter(group => is_old(@last_change[group], max_age, now))
}

fn save(marked: BitSet) {
  var bytes = [u8(0); block_size]
  for index, word in marked.key() { bytes.store_le64(index * 8, word) }
  blocks.write(map_block, bytes)
  blocks.flush()
}

pub spec fn StaleMap.has(self, group: Size) -> Bool { @marked.has(group) }
