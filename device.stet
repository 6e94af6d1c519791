// The block device that a volume lives on.

pub module

pub const block_size = 4096

// A power cut may tear a block, but each of its sectors is either all old or all new.
pub const sector_size = 512

// A read returns what was last written. A write may wait in a cache, from which a power cut loses
// any of the waiting sectors in any order. Once `flush` has answered `:done`, everything that a
// read would return is durable.
pub port Device {
  block_count() readonly -> Size

  read(block: Size, edit bytes: [u8]) within forever -> done | failed
    require bytes.size == block_size

  write(block: Size, bytes: [u8]) keeps within forever -> done | failed
    require bytes.size == block_size

  flush() keeps within forever -> done | failed
}
