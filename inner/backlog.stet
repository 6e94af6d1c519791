// The record blocks that have newer times in memory than on disk.

import bitset { BitSet }

pub type Backlog { held: BitSet }

pub fn Backlog.new() -> Backlog { Backlog { held: BitSet.new() } }

pub fn Backlog.hold(edit self, block: Size) { @held.add(block) }

pub fn Backlog.forget(edit self, block: Size) { @held.remove(block) }

// Returns the blocks in order.
pub fn Backlog.all(self) -> List<Size> { @held.list() }
