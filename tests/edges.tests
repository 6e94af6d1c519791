// Gives a volume the extremes of its options and its clock, and damaged blocks to mount.
import lazytime { GroupSize, Options, Tick, Volume }
import random
import ../device { Device, block_size, sector_size }
import ../inner/layout { first_record_block, record_size }
import ../simulated_disk { SimulatedDisk }
import ./helpers { office, start }
import ./tree_helpers { walk }

test "a volume with no room for files still mounts" with Device = SimulatedDisk.new(2) {
  lazytime.format(0, 1)
  var volume = lazytime.mount()
  expect volume.create(start) fails :no_free_record
  expect volume.changes_since(none).present == []
  volume.flush_aged(start)
  expect volume.unmount() succeeds
}

test "any options and any clock give later times, which the next mount reads" (
  tick: Tick,
  max_age: Duration,
  blocks_per_group: GroupSize,
  clock: List<Moment>,
) with Device = SimulatedDisk.new(10) {
  lazytime.format(33, 1, blocks_per_group)
  var volume = lazytime.mount(Options { tick, max_age })
  file = volume.create(start)
  checkpoint = volume.changes_since(none).checkpoint
  for now in clock + [start + forever, start + forever, start - forever] {
    before = volume.stat(file).changed
    volume.write(file, 0, "x", now)
    expect volume.stat(file).changed > before and volume.read_all(file, now) == "x".bytes
    volume.flush_aged(now)
  }

  status = volume.stat(file)
  volume.unmount()
  volume = lazytime.mount()
  expect volume.stat(file) == status and volume.changes_since(checkpoint).present == [file]
}

// Changes one byte of the header, the map or the first five records, up to their third extent.
fn damage(edit rng: random.Rng) {
  var bytes = [u8(0); block_size]
  block = rng.below(first_record_block + 1)
  at = rng.below(44) + if block == first_record_block { rng.below(5) * record_size } else { 0 }
  expect Device.read(block, edit bytes) is :done
  bytes[at] = if rng.chance(0.5) { bytes[at] ^ (1 << rng.below(8)) } else { u8(rng.below(256)) }
  expect Device.write(block, bytes) is :done
}

fn use_every_file(edit volume: Volume) {
  for file in volume.files() {
    size = volume.stat(file).size
    expect volume.read_all(file, start).size == size

    // Damage can make the volume so small that it has no block for an empty file.
    volume.resize(file, 3, start) catch :disk_full {
      expect size == 0
      continue
    }

    volume.write(file, 0, "new", start)
    expect volume.read_all(file, start) == "new".bytes
    volume.remove(file, start)
  }

  volume.sync()
}

test "a damaged volume is refused or can be used, and never panics" (seed: u64) {
  var rng = random.new(seed), sound = SimulatedDisk.new(60)
  with Device = edit sound {
    lazytime.format(40, 1, blocks_per_group: 1)
    var volume = lazytime.mount()
    for file in 0..4 { volume.resize(volume.create(start), file * 5000, start) }
    volume.sync_contents()
  }

  for _ in 0..10 {
    var disk = copy sound
    with Device = edit disk {
      for _ in 0..=rng.below(2) { damage(edit rng) }
      var volume = lazytime.mount() catch problem {
        expect problem is :damaged | :not_formatted
        continue
      }

      use_every_file(edit volume)
    }
  }
}

// Changes one byte of the first five records, or of the names that they point to.
fn damage_tree(edit rng: random.Rng, name_block: Size) {
  var bytes = [u8(0); block_size]
  (block, at) = if rng.chance(0.3) {
    (first_record_block, rng.below(5) * record_size + rng.below(36))
  } else {
    (name_block, rng.below(5) * sector_size + rng.below(16))
  }

  expect Device.read(block, edit bytes) is :done
  choices: List<u8> = [bytes[at] ^ (1 << rng.below(8)), u8(rng.below(7)), 'f', 'd', '/']
  bytes[at] = choices[rng.below(choices.size)]
  expect Device.write(block, bytes) is :done
}

test "a damaged tree is refused or can be used, and never panics" (seed: u64) {
  var rng = random.new(seed), sound = SimulatedDisk.new(20)
  with Device = edit sound { _ = office(file_count: 32) }
  for _ in 0..10 {
    var disk = copy sound
    with Device = edit disk {
      for _ in 0..=rng.below(2) { damage_tree(edit rng, first_record_block + 1) }
      var volume = lazytime.mount() catch :damaged { continue }
      nodes = walk(edit volume)
      for path in nodes.keys().sorted().reversed() {
        volume.move(nodes[path].number, "/moved", start)
        volume.remove(nodes[path].number, start)
      }

      expect volume.list("/", start) == []
    }
  }
}
