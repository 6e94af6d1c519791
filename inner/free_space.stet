// Tracks which blocks and names' sectors are free.

import ./extents { extent_count }
import ./free_runs { FreeRuns }
import ./layout { FileSize, Sector, Storage, sectors_per_block }
import ./problem { Problem }

const all_sectors: u8 = 0xff

// This isn't saved. Each mount works it out from the records, so a crash can't leak blocks.
pub type FreeSpace {
  free: FreeRuns,
  // For each block of names that has room for more, a bit for each free sector.
  free_sectors: Map<Size, u8> = Map(),
}

pub fn FreeSpace.new(first_block: Size, end_block: Size) -> FreeSpace {
  var free = FreeRuns.new()
  free.add(first_block, end_block - first_block)
  FreeSpace { free }
}

pub fn FreeSpace.block_count(self) -> Size { @free.block_count() }

// Takes the blocks and the name's sector of a file that was found on disk.
pub fn FreeSpace.adopt(edit self, storage: Storage) {
  for extent in 0..extent_count(storage.size) {
    if not @free.take_at(storage.starts[extent], 1 << extent) { fail Problem.damaged }
  }

  if storage.name_sector is some(sector) { @adopt_sector(sector) }
}

// Frees the blocks and the name's sector of a file that's gone.
pub fn FreeSpace.release(edit self, storage: Storage) {
  @shrink(storage, 0)
  if storage.name_sector is some(sector) { @release_sector(sector) }
}

// Returns the storage with a larger size, and the extents for it. A failure takes no blocks.
pub fn FreeSpace.grow(edit self, storage: Storage, size: FileSize) -> Storage {
  require size >= storage.size

  var grown = Storage { ..storage, size }
  end_extent = extent_count(size)

  // The longest goes first, or a short one could break up the only run that it fits in. Since each
  // length divides the longer ones, this finds room whenever there's any way to.
  for extent in reverse extent_count(storage.size)..end_extent {
    start = @free.take_lowest(extent) else {
      @release_extents(grown, extent + 1, end_extent)
      fail Problem.disk_full
    }

    grown.starts[extent] = u32(start)
  }

  grown
}

// Frees the extents that a file doesn't need at a smaller size.
pub fn FreeSpace.shrink(edit self, storage: Storage, size: FileSize) {
  @release_extents(storage, extent_count(size), extent_count(storage.size))
}

fn FreeSpace.release_extents(edit self, storage: Storage, first_extent: Size, end_extent: Size) {
  for extent in first_extent..end_extent { @free.add(storage.starts[extent], 1 << extent) }
}

// Takes a sector for a name. It only starts a block of names if the others are full.
pub fn FreeSpace.take_sector(edit self) -> Sector {
  if @free_sectors.is_empty() {
    block = @free.take_lowest(power: 0) else fail Problem.disk_full
    @free_sectors[block] = all_sectors
  }

  first_free = @free_sectors.value_at(0).trailing_zeros()
  sector = Sector(@free_sectors.key_at(0) * sectors_per_block + first_free)
  @adopt_sector(sector)
  sector
}

// Frees a name's sector, and its block too if that has no other name.
fn FreeSpace.release_sector(edit self, sector: Sector) {
  block = sector / sectors_per_block
  edit sectors = @free_sectors.get_or_insert(block, 0)
  sectors |= bit_of(sector)
  if sectors != all_sectors { return }
  @free_sectors.swap_remove(block)
  @free.add(block, 1)
}

fn FreeSpace.adopt_sector(edit self, sector: Sector) {
  block = sector / sectors_per_block
  if not @free_sectors.has(block) and @free.take_at(block, 1) { @free_sectors[block] = all_sectors }
  edit sectors = @free_sectors.get(block) else fail Problem.damaged
  if (sectors & bit_of(sector)) == 0 { fail Problem.damaged }
  sectors &= ~bit_of(sector)
  if sectors == 0 { @free_sectors.swap_remove(block) }
}

fn bit_of(sector: Sector) -> u8 { 1 << (sector % sectors_per_block) }
