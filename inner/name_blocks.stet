// Reads and writes the blocks that hold names.
//
// A name only counts while a record points to its sector, so one that a crash leaves half made
// takes no space.

import ../device { block_size, sector_size }
import ./blocks
import ./disk { Disk }
import ./layout { Contents, Sector, sectors_per_block }
import ./problem { Problem }
import ./tree { Link, Tree }

// The block's other sectors are written back as they were, so a torn write can't harm them.
pub fn save(disk: Disk, sector: Sector, link: Link) {
  var bytes = [u8(0); block_size]
  blocks.read(sector / sectors_per_block, edit bytes)
  at = sector % sectors_per_block * sector_size
  layout.encode_link(link, edit bytes[at..at + sector_size])
  disk.write_contents(sector / sectors_per_block, bytes)
}

// Returns the tree of the names that these records point to.
pub fn load(records: [Contents?]) -> Tree {
  var tree = Tree.new(), bytes = [u8(0); block_size], loaded: Size? = none
  for (sector, number) in sectors_in_order(records) {
    block = sector / sectors_per_block
    if loaded != block { blocks.read(block, edit bytes) }
    loaded = block

    at = sector % sectors_per_block * sector_size
    link = layout.decode_link(bytes[at..at + sector_size])
    if tree.number_at(link.place) is not none { fail Problem.damaged }
    tree.add(number, link)
  }

  if not tree.is_connected() { fail Problem.damaged }
  tree
}

// Returns each name's sector with its number, so that each block is only read once.
fn sectors_in_order(records: [Contents?]) -> List<(Sector, Size)> {
  var sectors = List<(Sector, Size)>()
  for number, contents in records {
    if contents?.name_sector is some(sector) { sectors.push((sector, number)) }
  }

  sectors.sort()
  sectors
}
