// A device's free blocks, kept as runs, so that no call's cost grows with a run's length or with
// how many blocks are in use.

import sorted { SortedMap, SortedSet }

// A device has fewer than 2^32 blocks.
const max_width = 32

// A run is as long as it can be, so no two touch. Each is known by its end, which is the block
// after its last, since that stays the same as blocks are taken from its start.
pub type FreeRuns {
  starts: SortedMap<Size, Size>,
  // The runs again, by the number of bits in their length.
  ends_by_width: List<SortedSet<Size>>,
}

pub fn FreeRuns.new() -> FreeRuns {
  FreeRuns { starts: SortedMap(), ends_by_width: List.filled_by(max_width + 1, _ => SortedSet()) }
}

pub fn FreeRuns.block_count(self) -> Size { @starts.iter().map((end, start) => end - start).sum() }

// Frees blocks that are all in use.
pub fn FreeRuns.add(edit self, start: Size, length: Size) {
  first = @starts.get(start) else start
  @move_start(start, from: first, to: start)
  end = start + length
  joined_end = if @run_after(end) is some((next, next_end)) and next == end {
    next_end
  } else {
    end
  }

  @move_start(joined_end, from: end, to: first)
}

// Returns false, and takes nothing, unless the blocks are all free.
pub fn FreeRuns.take_at(edit self, start: Size, length: Size) -> Bool {
  (first, end) = @run_after(start) else return false
  if start < first or start + length > end { return false }
  @move_start(end, from: first, to: start + length)
  @move_start(start, from: start, to: first)
  true
}

// Takes the lowest 2^power free blocks in a row, so that small files don't break up the long runs.
pub fn FreeRuns.take_lowest(edit self, power: Size) -> Size? {
  end = try @ends_by_width[power + 1..].filter_map(ends => ends.first()).min()
  start = @starts.get(end) else panic("each end has a start")
  @move_start(end, from: start, to: start + (1 << power))
  start
}

// Returns the start and the end of the run that has this block, or else of the next one.
fn FreeRuns.run_after(self, block: Size) -> (Size, Size)? {
  for run in @starts.iter().greater_than(block) { return (run.value, run.key) }
  none
}

// A run that starts at its end is none at all, so this also makes runs and drops them.
fn FreeRuns.move_start(edit self, end: Size, from: Size, to: Size) {
  if from == to { return }
  if to == end { _ = @starts.remove(end) } else { _ = @starts.put(end, to) }
  (old_width, new_width) = (u32(end - from).bit_width(), u32(end - to).bit_width())
  if old_width == new_width { return }
  if from < end { _ = @ends_by_width[old_width].remove(end) }
  if to < end { _ = @ends_by_width[new_width].add(end) }
}
