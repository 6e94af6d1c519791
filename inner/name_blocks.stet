// Reads and writes the blocks that hold names.
//
// A name only counts while a record points to its sector, so one that a crash leaves half made
// takes no space.

import ../device { block_size, sector_size }
import ./blocks
import ./disk { Disk }
import ./layout { Storage, Sector, sectors_per_block }
import ./problem { Problem }
import ./tree { Link, Tree }

// The block's other sectors are written back as they were, so a torn write can't harm them.
pub fn save(disk: Disk, sector: Sector, link: Link) {
  var bytes = [u8(0); block_size]
  blocks.read_even_if_late(sector / sectors_per_block, edit bytes)
  at = sector % sectors_per_block * sector_size
  layout.encode_link(link, edit bytes[at..at + sector_size])
  disk.write_contents(sector / sectors_per_block, bytes)
}

// Returns the tree of the names that these records point to. It also returns any file that was
// replaced just before a crash, and still has its record. That isn't in the tree.
pub fn load(records: [Storage?]) -> (Tree, List<Size>) {
  var tree = Tree.new(), replaced = List<Size>()
  var bytes = [u8(0); block_size], loaded: Size? = none
  for (sector, number) in sectors_in_order(records) {
    block = sector / sectors_per_block
    if loaded != block { blocks.read(block, edit bytes) }
    loaded = block

    at = sector % sectors_per_block * sector_size
    link = layout.decode_link(bytes[at..at + sector_size])
    if tree.number_at(link.place) is some(other) {
      other_link = tree.link_of(other) else panic("a number that's in a place has a link")
      if other_link.replaces(link) {
        replaced.push(number)
        continue
      }

      if not link.replaces(other_link) { fail Problem.damaged }
      replaced.push(other)
    }

    tree.put(number, link)
  }

  if not tree.is_connected() { fail Problem.damaged }
  (tree, replaced)
}

// Returns each name's sector with its number, so that each block is only read once.
fn sectors_in_order(records: [Storage?]) -> List<(Sector, Size)> {
  var sectors = List<(Sector, Size)>()
  for number, storage in records {
    if storage?.name_sector is some(sector) { sectors.push((sector, number)) }
  }

  sectors.sort()
  sectors
}
