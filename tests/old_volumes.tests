// Volumes from before files had names.
import codec
import lazytime { Checkpoint }
import sha256 { Sha256 }
import ../device { Device, block_size }
import ../simulated_disk { SimulatedDisk }
import ./helpers { listed, start }

with Device = SimulatedDisk.new(100)

// Leaves files 0 to 63 and no vacant number, and returns a backup's checkpoint.
fn write_old_volume() -> Checkpoint {
  lazytime.format(64, 7, blocks_per_group: 1)
  var volume = lazytime.mount()
  for file in 0..64 {
    volume.write(volume.create(start), 0, "file {file}", start + file * 1s)
  }

  volume.resize(3, 9000, start + 2m)
  volume.remove(5, start + 3m)
  volume.touch(volume.create(start + 4m), start + 5m)
  checkpoint = volume.changes_since(none).checkpoint
  volume.unmount()
  checkpoint
}

fn digest_of_disk() -> Text {
  var hash = Sha256.new(), bytes = [u8(0); block_size]
  for block in 0..Device.block_count() {
    expect Device.read(block, edit bytes) is :done
    hash.add(bytes)
  }

  codec.hex(hash.digest())
}

// The version before names gave these answers, so don't update them to suit a later one.
test "a volume without names gets the same bytes as it used to, in as many writes" {
  expect write_old_volume() == Checkpoint { volume_id: 7, mount: 1, stamp: 5m.micros() }
  expect Device.writes == 208 and Device.flushes == 74
  expect digest_of_disk() == "c2dc41940a9356e5a23a865aa0ee233c67f2c3995be2915014e13d3227a9bd83"
}

test "an old volume mounts with its checkpoint good, and takes names without a vacant number" {
  checkpoint = write_old_volume()
  var volume = lazytime.mount()
  expect volume.list("/", start) == [] and volume.place_of(40) is none
  expect volume.make(:folder, "/docs", start) fails :no_free_record
  volume.move(40, "/report", start)
  expect listed(edit volume, checkpoint) == ([40], [])

  volume.unmount()
  volume = lazytime.mount()
  expect volume.look_up("/report") == 40 and volume.read_all(40, start) == "file 40".bytes
}

test "an old volume takes a name with its last free block" with Device = SimulatedDisk.new(70) {
  _ = write_old_volume()
  var volume = lazytime.mount()
  volume.resize(5, 1, start)
  expect volume.move(40, "/report", start) fails :disk_full
  volume.resize(5, 0, start)
  expect volume.move(40, "/report", start) succeeds
}
