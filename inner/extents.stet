// Reads and writes a file's bytes, which are kept in extents of 1, 2, 4, 8 … blocks.

import ../device { Device, block_size }
import ./blocks
import ./disk { Disk }
import ./layout { FileSize, Storage }
import ./problem { Problem }

// Fills `into` with the file's bytes from `at` on.
pub fn read(storage: Storage, at: Size, edit into: [u8]) {
  require at + into.size <= storage.size

  var done = 0
  while done < into.size {
    decreases into.size - done

    block = disk_block(storage, (at + done) / block_size)
    offset = (at + done) % block_size
    length = min(block_size - offset, into.size - done)
    if length == block_size {
      blocks.read(block, edit into[done..done + length])
    } else {
      var buffer = [u8(0); block_size]
      blocks.read(block, edit buffer)
      into[done..done + length].copy_from(buffer[offset..offset + length])
    }

    done += length
  }
}

// Stores `bytes` at `at`, and zeros in any gap between `old_size` and `at`. What the disk holds
// past `old_size` may be another file's, so it's never kept.
pub fn write(disk: Disk, storage: Storage, old_size: Size, at: Size, bytes: [u8]) {
  require at + bytes.size <= storage.size

  claim before blocks.write(block, _) { block >= disk.loaded }
  claim before Device.write(block, _) { block >= disk.loaded }
  claim never fails Problem.too_late

  end = at + bytes.size
  for index in min(at, old_size) / block_size..end.ceil_div(block_size) {
    block = disk_block(storage, index)
    block_start = index * block_size
    block_end = block_start + block_size
    if at <= block_start and block_end <= end {
      disk.write_contents(block, bytes[block_start - at..block_end - at])
      continue
    }

    var buffer = [u8(0); block_size]
    if old_size > block_start {
      blocks.read_even_if_late(block, edit buffer)
      if old_size < block_end { buffer[old_size - block_start..].fill(0) }
    }

    from = max(at, block_start)
    to = min(end, block_end)
    if from < to {
      buffer[from - block_start..to - block_start].copy_from(bytes[from - at..to - at])
    }

    disk.write_contents(block, buffer)
  }
}

pub fn extent_count(size: FileSize) -> Size { u64(size.ceil_div(block_size)).bit_width() }

// Extent k holds the file's blocks from 2^k - 1 on.
pub fn disk_block(storage: Storage, index: Size) -> Size {
  extent = u64(index + 1).bit_width() - 1
  Int(storage.starts[extent]) + index + 1 - (1 << extent)
}
