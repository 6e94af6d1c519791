import ../simulated_disk { SimulatedDisk }
import ./layout { max_groups }

with Device = SimulatedDisk.new(2)

test "a mark is where volumes already on disk have it, and is found after a power cut" {
  group = each(0, 7, 8, 63, 64, 4095, 4096, 4374, max_groups - 1)
  var map = load(max_groups)
  map.mark(group, Moment.epoch())
  Device.cut_power(:lose_all)

  var expected = [u8(0); block_size], bytes = [u8(0); block_size]
  expected[group / 8] = 1 << (group % 8)
  blocks.read(map_block, edit bytes)
  expect bytes == expected
  expect load(group + 1).groups() == [group] and load(group) fails :damaged
}

test "unmarking some groups leaves the rest, all over the map" {
  blocks.write(map_block, [u8(0xff); block_size])
  var map = load(max_groups)
  groups: List<Size> = List.filled_by(max_groups, group => group)
  expect map.groups() == groups

  map.flush_and_unmark(groups.filter(group => group % 3 == 0))
  Device.cut_power(:lose_all)
  expect load(max_groups).groups() == groups.filter(group => group % 3 != 0)
}
