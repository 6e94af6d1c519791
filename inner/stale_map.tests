import ../simulated_disk { SimulatedDisk }
import ./blocks
import ./layout { max_groups }

with Device = SimulatedDisk.new(2)

fn mount(group_count: Size) -> (Disk, StaleMap) {
  var disk = Disk.new(), header = [u8(0); block_size]
  disk.load(0, edit header)
  map = load(edit disk, group_count)
  (disk, map)
}

fn saved_groups(group_count: Size) -> List<Size> { mount(group_count).1.groups() }

test "a mark is where volumes already on disk have it, and is found after a power cut" {
  group = each(0, 7, 8, 63, 64, 4095, 4096, 4374, max_groups - 1)
  var (disk, map) = mount(max_groups)
  map.mark(edit disk, group, Moment.epoch())
  Device.cut_power(:lose_all)

  var expected = [u8(0); block_size], bytes = [u8(0); block_size]
  expected[group / 8] = 1 << (group % 8)
  blocks.read(map_block, edit bytes)
  expect bytes == expected
  expect saved_groups(group + 1) == [group] and saved_groups(group) fails :damaged
}

test "unmarking some groups leaves the rest, all over the map" {
  blocks.write(map_block, [u8(0xff); block_size])
  var (disk, map) = mount(max_groups)
  groups: List<Size> = List.filled_by(max_groups, group => group)
  expect map.groups() == groups

  map.flush_and_unmark(edit disk, groups.filter(group => group % 3 == 0))
  Device.cut_power(:lose_all)
  expect saved_groups(max_groups) == groups.filter(group => group % 3 != 0)
}
