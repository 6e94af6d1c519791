with Device = SimulatedDisk.new(4)

fn fill_block(block: Size, byte: u8) { expect Device.write(block, [byte; block_size]) == :done }

// Returns the first byte of each sector.
fn sectors_of(block: Size) -> List<u8> {
  var bytes = [u8(9); block_size]
  expect Device.read(block, edit bytes) == :done
  List.filled_by(8, sector => bytes[sector * sector_size])
}

test "a write is read back at once, but only a flushed one is sure to survive" {
  fill_block(0, 1)
  expect Device.flush() == :done
  fill_block(0, 2)
  fill_block(1, 3)
  expect sectors_of(0) == [2; 8]

  Device.cut_power(:lose_all)
  expect sectors_of(0) == [1; 8] and sectors_of(1) == [0; 8]

  fill_block(1, 3)
  Device.cut_power(:keep_all)
  expect sectors_of(1) == [3; 8]
}

test "random power cuts lose, keep and tear writes in every combination" {
  var outcomes = Set<(Size, Size)>()
  for seed in 0..100 {
    for block in 0..2 { fill_block(block, 0) }
    expect Device.flush() == :done
    for block in 0..2 { fill_block(block, 1) }
    Device.cut_power(:random(u64(seed)))
    outcomes.add((sectors_of(0).count(byte => byte == 1), sectors_of(1).count(byte => byte == 1)))
  }

  expect outcomes.has_all(Set.of([(0, 0), (0, 8), (8, 0), (8, 8)]))
  expect outcomes.any(((first, _)) => 0 < first < 8)
}

test "a planned failure lasts until the disk is repaired" {
  Device.fail_after(1)
  fill_block(0, 1)
  expect Device.write(1, [u8(2); block_size]) == :failed and Device.flush() == :failed
  Device.repair()
  expect sectors_of(1) == [2; 8]
}

test "a block past the end is refused" {
  var bytes = [u8(0); block_size]
  expect Device.write(4, bytes) == :failed and Device.read(4, edit bytes) == :failed
}

test "a full cache is written back" {
  for _ in 0..cache_capacity { fill_block(0, 1) }
  fill_block(0, 2)
  Device.cut_power(:lose_all)
  expect sectors_of(0) == [1; 8]
}
