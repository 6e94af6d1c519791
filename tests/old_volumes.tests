// Volumes from before files had names.
import codec
import lazytime { Checkpoint }
import sha256 { Sha256 }
import ../device { Device, block_size }
import ../simulated_disk { SimulatedDisk }
import ./helpers { start }

with Device = SimulatedDisk.new(100)

// Leaves files 0 to 63 and no vacant number, and returns a backup's checkpoint.
fn write_old_volume() -> Checkpoint {
  lazytime.format(64, 7, blocks_per_group: 1)
  var volume = lazytime.mount()
  for file in 0..64 {
    volume.write(volume.create(start), 0, "file {file}", start + file * 1s)
  }

  volume.resize(3, 9000, start + 2m)
  volume.remove(5, start + 3m)
  volume.touch(volume.create(start + 4m), start + 5m)
  checkpoint = volume.changes_since(none).checkpoint
  volume.unmount()
  checkpoint
}

fn digest_of_disk() -> Text {
  var hash = Sha256.new(), bytes = [u8(0); block_size]
  for block in 0..Device.block_count() {
    expect Device.read(block, edit bytes) is :done
    hash.add(bytes)
  }

  codec.hex(hash.digest())
}

// The version before names gave these answers, so don't update them to suit a later one.
test "a volume without names gets the same bytes as it used to, in as many writes" {
  expect write_old_volume() == Checkpoint { volume_id: 7, mount: 1, stamp: 5m.micros() }
  expect Device.writes == 208 and Device.flushes == 74
  expect digest_of_disk() == "c2dc41940a9356e5a23a865aa0ee233c67f2c3995be2915014e13d3227a9bd83"
}
