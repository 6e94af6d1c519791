// A disk in memory, with a write cache that a power cut can lose, reorder or tear.

pub module

import random
import ./device { Device, block_size, sector_size }

// A full cache is written back without being asked, as a real one is.
const cache_capacity = 1024

// What a power cut does to the writes that haven't been flushed. With `random`, each write is kept,
// lost or torn, as the seed decides.
pub type PowerCut = lose_all | keep_all | random(u64)

type CachedWrite { block: Size, bytes: List<u8> }

pub type SimulatedDisk {
  // A block that has never been written is empty here, and reads as zeros.
  durable: List<List<u8>>,
  cache: List<CachedWrite> = [],
  newest_in_cache: Map<Size, Size> = Map(),
  calls_until_failure: Size? = none,
  pub readonly reads: Int = 0,
  pub readonly writes: Int = 0,
  pub readonly flushes: Int = 0,
}

pub fn SimulatedDisk.new(block_count: Size) -> SimulatedDisk {
  SimulatedDisk { durable: List.filled(block_count, List<u8>()) }
}

// Lets this many more reads, writes and flushes succeed, and fails the rest until `cut_power` or
// `repair`. A write that fails still reaches the cache, so its caller can't assume either outcome.
pub fn SimulatedDisk.fail_after(edit self, calls: Size) { @calls_until_failure = calls }

// Ends the failures, and leaves the cache as it is.
pub fn SimulatedDisk.repair(edit self) { @calls_until_failure = none }

// Cuts the power and restores it. Drop the volume that was mounted, and mount it again.
pub fn SimulatedDisk.cut_power(edit self, cut: PowerCut) {
  match cut {
    :lose_all => {}
    :keep_all => @write_back()
    :random(seed) => @write_back_some(seed)
  }

  @cache.clear()
  @newest_in_cache.clear()
  @repair()
}

fn SimulatedDisk.write_back(edit self) {
  for edit cached in @cache { swap(edit @durable[cached.block], edit cached.bytes) }
  @cache.clear()
  @newest_in_cache.clear()
}

fn SimulatedDisk.write_back_some(edit self, seed: u64) {
  var rng = random.new(seed)
  for cached in @cache {
    // The write is lost, torn or kept whole.
    sector_chance = F64(rng.below(3)) / 2.0
    edit stored = @durable[cached.block]
    stored.grow_to(block_size, 0)
    for at in 0..block_size by sector_size {
      if rng.chance(sector_chance) {
        stored[at..at + sector_size].copy_from(cached.bytes[at..at + sector_size])
      }
    }
  }
}

// Counts one call toward the planned failure, and returns whether that call succeeds.
fn SimulatedDisk.survives_call(edit self) -> Bool {
  left = @calls_until_failure else return true
  if left == 0 { return false }
  @calls_until_failure = left - 1
  true
}

pub SimulatedDisk is Device {
  fn block_count(self) -> Size { @durable.size }

  fn read(edit self, block: Size, edit bytes: [u8]) -> Device.read {
    @reads += 1
    if block >= @durable.size or not @survives_call() { return :failed }
    if @newest_in_cache.get(block) is some(at) {
      bytes.copy_from(@cache[at].bytes)
    } else if @durable[block].is_empty() {
      bytes.fill(0)
    } else {
      bytes.copy_from(@durable[block])
    }

    :done
  }

  fn write(edit self, block: Size, bytes: [u8]) -> Device.write {
    @writes += 1
    if block >= @durable.size { return :failed }
    if @cache.size >= cache_capacity { @write_back() }
    @newest_in_cache[block] = @cache.size
    @cache.push(CachedWrite { block, bytes: copy bytes })
    if @survives_call() { :done } else { :failed }
  }

  fn flush(edit self) -> Device.flush {
    @flushes += 1
    if not @survives_call() { return :failed }
    @write_back()
    :done
  }
}
