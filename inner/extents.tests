import ../device { Device }
import ../simulated_disk { SimulatedDisk }
import ./free_space { FreeSpace }
import ./layout

with Device = SimulatedDisk.new(64)

test extent_count {
  0                    => 0
  1                    => 1
  4096                 => 1
  4097                 => 2
  3 * 4096             => 2
  3 * 4096 + 1         => 3
  layout.max_file_size => layout.max_extents
}

// These steps reach the edges of blocks and of extents.
type Place = Int where 0 <= it <= 9
const places = [0, 1, 100, 4095, 4096, 4097, 8192, 12_287, 12_288, 12_289]

test "contents match a plain list, on a disk that's full of old bytes" (
  writes: List<(Place, Place)>,
) {
  for block in 0..64 { blocks.write(block, [u8(0xee); block_size]) }
  var space = FreeSpace(0, 64), storage = Storage {}, model = List<u8>()
  for count, (from, length) in writes {
    at = places[from]
    bytes = List.filled_by(places[length], index => u8((index + count) % 200))
    storage = space.grow(storage, max(storage.size, at + bytes.size))
    write(Disk.new(), storage, model.size, at, bytes)
    model.grow_to(storage.size, 0)
    model[at..at + bytes.size].copy_from(bytes)

    start = min(places[length], model.size)
    var found = List.filled(model.size, u8(0xdd))
    read(storage, 0, edit found[..start])
    read(storage, start, edit found[start..])
    expect found == model
  }
}
