// Stores files' contents in extents, and tracks which blocks and names' sectors are free.

import ../device { Device, block_size }
import ./blocks
import ./disk { Disk }
import ./free_runs { FreeRuns }
import ./layout { Storage, FileSize, Sector, sectors_per_block }
import ./problem { Problem }

const all_sectors: u8 = 0xff

// This isn't saved. Each mount works it out from the records, so a crash can't leak blocks.
pub type FreeSpace {
  free: FreeRuns,
  // For each block of names that has room for more, a bit for each free sector.
  free_sectors: Map<Size, u8> = Map(),
}

pub fn FreeSpace.new(first_block: Size, end_block: Size) -> FreeSpace {
  var free = FreeRuns.new()
  free.add(first_block, end_block - first_block)
  FreeSpace { free }
}

pub fn FreeSpace.block_count(self) -> Size { @free.block_count() }

// Takes the blocks and the name's sector of a file that was found on disk.
pub fn FreeSpace.adopt(edit self, storage: Storage) {
  for extent in 0..extent_count(storage.size) {
    if not @free.take_at(storage.starts[extent], 1 << extent) { fail Problem.damaged }
  }

  if storage.name_sector is some(sector) { @adopt_sector(sector) }
}

// Takes a sector for a name. It only starts a block of names if the others are full.
pub fn FreeSpace.take_sector(edit self) -> Sector {
  if @free_sectors.is_empty() { @free_sectors[@grow(Storage {}, 1).starts[0]] = all_sectors }
  first_free = @free_sectors.value_at(0).trailing_zeros()
  sector = Sector(@free_sectors.key_at(0) * sectors_per_block + first_free)
  @adopt_sector(sector)
  sector
}

// Frees a name's sector, and its block too if that has no other name.
pub fn FreeSpace.release_sector(edit self, sector: Sector) {
  block = sector / sectors_per_block
  edit sectors = @free_sectors.get_or_insert(block, 0)
  sectors |= bit_of(sector)
  if sectors != all_sectors { return }
  @free_sectors.swap_remove(block)
  @free.add(block, 1)
}

fn FreeSpace.adopt_sector(edit self, sector: Sector) {
  block = sector / sectors_per_block
  if not @free_sectors.has(block) and @free.take_at(block, 1) { @free_sectors[block] = all_sectors }
  edit sectors = @free_sectors.get(block) else fail Problem.damaged
  if (sectors & bit_of(sector)) == 0 { fail Problem.damaged }
  sectors &= ~bit_of(sector)
  if sectors == 0 { @free_sectors.swap_remove(block) }
}

fn bit_of(sector: Sector) -> u8 { 1 << (sector % sectors_per_block) }

// Returns the storage with a larger size, and the extents for it. A failure takes no blocks.
pub fn FreeSpace.grow(edit self, storage: Storage, size: FileSize) -> Storage {
  require size >= storage.size

  var grown = Storage { ..storage, size }
  end_extent = extent_count(size)

  // The longest goes first, or a short one could break up the only run that it fits in. Since each
  // length divides the longer ones, this finds room whenever there's any way to.
  for extent in reverse extent_count(storage.size)..end_extent {
    start = @free.take_lowest(extent) else {
      @release(grown, extent + 1, end_extent)
      fail Problem.disk_full
    }

    grown.starts[extent] = u32(start)
  }

  grown
}

// Frees the extents that a file doesn't need at a smaller size.
pub fn FreeSpace.shrink(edit self, storage: Storage, size: FileSize) {
  @release(storage, extent_count(size), extent_count(storage.size))
}

fn FreeSpace.release(edit self, storage: Storage, first_extent: Size, end_extent: Size) {
  for extent in first_extent..end_extent { @free.add(storage.starts[extent], 1 << extent) }
}

// Fills `into` with the file's bytes from `at` on.
pub fn read(storage: Storage, at: Size, edit into: [u8]) {
  require at + into.size <= storage.size

  var done = 0
  while done < into.size {
    decreases into.size - done

    block = disk_block(storage, (at + done) / block_size)
    offset = (at + done) % block_size
    length = min(block_size - offset, into.size - done)
    if length == block_size {
      blocks.read(block, edit into[done..done + length])
    } else {
      var buffer = [u8(0); block_size]
      blocks.read(block, edit buffer)
      into[done..done + length].copy_from(buffer[offset..offset + length])
    }

    done += length
  }
}

// Stores `bytes` at `at`, and zeros in any gap between `old_size` and `at`. What the disk holds
// past `old_size` may be another file's, so it's never kept.
pub fn write(disk: Disk, storage: Storage, old_size: Size, at: Size, bytes: [u8]) {
  require at + bytes.size <= storage.size

  claim before blocks.write(block, _) { block >= disk.loaded }
  claim before Device.write(block, _) { block >= disk.loaded }
  claim never fails Problem.too_late

  end = at + bytes.size
  for index in min(at, old_size) / block_size..end.ceil_div(block_size) {
    block = disk_block(storage, index)
    block_start = index * block_size
    block_end = block_start + block_size
    if at <= block_start and block_end <= end {
      disk.write_contents(block, bytes[block_start - at..block_end - at])
      continue
    }

    var buffer = [u8(0); block_size]
    if old_size > block_start {
      blocks.read_even_if_late(block, edit buffer)
      if old_size < block_end { buffer[old_size - block_start..].fill(0) }
    }

    from = max(at, block_start)
    to = min(end, block_end)
    if from < to {
      buffer[from - block_start..to - block_start].copy_from(bytes[from - at..to - at])
    }

    disk.write_contents(block, buffer)
  }
}

pub fn extent_count(size: FileSize) -> Size { u64(size.ceil_div(block_size)).bit_width() }

// Extent k holds the file's blocks from 2^k - 1 on.
fn disk_block(storage: Storage, index: Size) -> Size {
  extent = u64(index + 1).bit_width() - 1
  Int(storage.starts[extent]) + index + 1 - (1 << extent)
}
