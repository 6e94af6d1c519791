import ./simulated_disk { SimulatedDisk }

with Device = SimulatedDisk.new(1000)

fn at(time: Duration) -> Moment { Moment.epoch() + time }

test "created files are there at the next mount" {
  format(40, 1)
  var volume = mount()
  for file in 0..40 { expect volume.create(at(5ms)) == file }
  expect volume.create(at(5ms)) fails :no_free_record

  var again = mount()
  expect again.files() == List.filled_by(40, file => file)
  expect again.stat(39) == Status { size: 0, accessed: 4000, changed: 4000 }
  expect again.stat(40) fails :no_such_file
}

test "formatting removes the old files" {
  format(40, 1)
  var volume = mount()
  _ = volume.create(at(0s))
  format(40, 2)
  var again = mount()
  expect again.files() == [] and again.stat(0) fails :no_such_file
}

test "a device without a volume, or without room for one, is refused" {
  expect mount() fails :not_formatted
  expect format(32 * 998 + 1, 1) fails :device_too_small
  expect format(32 * 998, 1) succeeds

  Device.block_count.answer_next(1 << 32)
  expect format(1, 1) fails :device_too_large
  Device.block_count.answer_next(0)
  expect mount() fails :not_formatted
}

test "a header that doesn't fit its records or its device is refused" {
  format(40, 1)
  var volume = mount()
  _ = volume.create(at(0s))

  save_header(Header { ..volume.header, mount: 0 })
  expect mount() fails :damaged
  save_header(Header { ..volume.header, block_count: 1001 })
  expect mount() fails :damaged
  save_header(Header { ..volume.header, mount: 0xffff_ffff })
  expect mount() fails :too_many_mounts
}

test "a change that the device fails ends the mount" {
  format(40, 1)
  var volume = mount()
  Device.write.answer_next(each(:failed, :timed_out, :canceled, :malformed))
  expect volume.create(at(0s)) fails :device_failed
  expect volume.create(at(0s)) fails :needs_remount
  expect volume.stat(0) fails :needs_remount
}
