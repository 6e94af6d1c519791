import random
import ../device { block_size }
import ./extents { disk_block }

test "files that grow in turn get blocks of their own" {
  var space = FreeSpace(10, 20)
  first = space.grow(Storage {}, 1)
  second = space.grow(Storage {}, 1)
  grown = space.grow(first, 3 * block_size)
  expect List.filled_by(3, index => disk_block(grown, index)) == [10, 12, 13]
  expect disk_block(second, 0) == 11 and space.block_count() == 6
}

test "growth that doesn't fit takes nothing, and freed blocks are used again" {
  var space = FreeSpace(10, 17)
  small = space.grow(Storage {}, 1)
  expect space.grow(Storage {}, 7 * block_size) fails :disk_full
  expect space.block_count() == 6

  space.shrink(small, 0)
  expect space.grow(Storage {}, 7 * block_size) succeeds
}

test "a file whose blocks are taken, or outside the free space, isn't adopted" {
  var space = FreeSpace(10, 20), storage = Storage { size: 1 }
  storage.starts[0] = 10
  space.adopt(storage)

  storage.starts[0] = each(9, 10, 20, 0xffff_ffff)
  expect space.adopt(storage) fails :damaged
}

test "eight names share a block, which is free again once they've all gone" {
  var space = FreeSpace(10, 12)
  for sector in 80..96 { expect space.take_sector() == sector }
  expect space.take_sector() fails :disk_full

  for sector in 81..89 { space.release_sector(sector) }
  expect space.grow(Storage {}, 1) fails :disk_full
  space.release_sector(80)
  expect space.grow(Storage {}, 1).starts[0] == 10 and space.take_sector() == 88
}

test "releasing a file frees its blocks and its name" {
  var space = FreeSpace(10, 20)
  storage = space.grow(Storage { name_sector: space.take_sector() }, 2 * block_size)
  expect space.block_count() == 6
  space.release(storage)
  expect space.block_count() == 10
}

test "a name whose sector is taken, or isn't in a block of names, isn't adopted" {
  var space = FreeSpace(10, 20), storage = Storage { size: 1, name_sector: 89 }
  storage.starts[0] = 10
  space.adopt(storage)
  space.adopt(Storage { name_sector: 88 })
  expect space.block_count() == 8

  expect space.adopt(Storage { name_sector: each(1, 79, 80, 89, 160) }) fails :damaged
  storage.starts[0] = 11
  expect space.adopt(Storage { ..storage, name_sector: none }) fails :damaged
  expect space.take_sector() == 90
}

test "a freed block joins the free ones before it, even if a search has passed them" {
  var space = FreeSpace(0, 20)
  singles = List.filled_by(3, _ => space.grow(Storage {}, 1))
  space.shrink(singles[0], 0)
  expect space.grow(singles[2], 2 * block_size).starts[1] == 3

  space.shrink(singles[1], 0)
  expect space.grow(singles[2], 2 * block_size).starts[1] == 0
}

test "a file isn't adopted if only the end of an extent is taken, or outside the free space" {
  var space = FreeSpace(10, 20), other = Storage { size: 1 }
  other.starts[0] = 15
  space.adopt(other)

  var storage = Storage { size: 2 * block_size }
  storage.starts[0] = 10
  storage.starts[1] = each(14, 19)
  expect space.adopt(storage) fails :damaged
}

// Whether these extents could all be put in the free blocks, by trying every place for each.
fn can_place(is_free: [Bool], extents: [Int]) -> Bool {
  extent = extents.first() else return true
  for start in 0..=is_free.size - (1 << extent) {
    end = start + (1 << extent)
    if not is_free[start..end].all(it => it) { continue }
    var left = copy is_free
    left[start..end].fill(false)
    if can_place(left, extents[1..]) { return true }
  }

  false
}

// Returns which blocks no file has, and expects that no two files share one.
fn unused_blocks(files: [Storage], block_count: Size) -> List<Bool> {
  var is_free = List.filled(block_count, true)
  for storage in files {
    for index in 0..(1 << extent_count(storage.size)) - 1 {
      expect replace(edit is_free[disk_block(storage, index)], false)
    }
  }

  is_free
}

test "growth is refused just when its extents can't be placed in the unused blocks" (seed: u64) {
  var rng = random.new(seed), files = List.filled(8, Storage {})
  block_count = 4 + rng.below(28)
  var space = FreeSpace(0, block_count)
  for _ in 0..100 {
    is_free = unused_blocks(files, block_count)
    expect space.block_count() == is_free.count(it => it)

    edit storage = files[rng.below(files.size)]
    size = [0, 0, 1, 1, 1, 2, 4, 8][rng.below(8)] * block_size
    if size <= storage.size {
      space.shrink(storage, size)
      storage.size = size
      continue
    }

    first_new = extent_count(storage.size)
    if can_place(is_free, List.filled_by(extent_count(size) - first_new, at => first_new + at)) {
      storage = space.grow(storage, size)
    } else {
      expect space.grow(storage, size) fails :disk_full
    }
  }
}
