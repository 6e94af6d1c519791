// The package's only calls that reach the device, with any answer but `:done` as a failure.
//
// A change that stops partway ends the mount. So the calls that a change makes run as cleanups,
// which carry on for 5 s after the task's deadline or cancel.

import ../device { Device, block_size }
import ./layout { header_block, map_block }
import ./problem { Problem }

// This stops as soon as the task is late, so it's for a call that hasn't changed anything. Without
// `inline`, a short read from the simulated disk copies its whole block, and takes 3 times as long.
pub inline fn read(block: Size, edit bytes: [u8]) {
  require bytes.size == block_size

  claim if succeeds {
    any Device.read(asked, found) returned :done { asked == block and found == bytes }
  }

  if Device.read(block, edit bytes) is not :done { fail blame(if_late: :too_late) }
}

pub fn read_even_if_late(block: Size, edit bytes: [u8]) {
  require bytes.size == block_size

  claim if succeeds {
    any Device.read(asked, found) returned :done { asked == block and found == bytes }
  }

  claim never fails Problem.too_late

  as_cleanup(() => {
    if Device.read(block, edit bytes) is not :done { fail blame(if_late: :out_of_time) }
  })
}

pub fn write(block: Size, bytes: [u8]) {
  require bytes.size == block_size

  claim if succeeds { Device.write(block, bytes) returned :done }
  claim never fails Problem.too_late

  as_cleanup(() => {
    if Device.write(block, bytes) is not :done { fail blame(if_late: :out_of_time) }
  })
}

pub fn flush() {
  claim if succeeds { Device.flush returned :done }
  claim never fails Problem.too_late

  as_cleanup(() => {
    if Device.flush() is not :done { fail blame(if_late: :out_of_time) }
  })
}

// Refuses a late task, which might not have the time to finish a change. Having read the header
// doesn't show that it's in time, since a task that was busy at its deadline gets one more call.
pub fn check_in_time() {
  if probe(map_block) is not :done { fail blame(if_late: :too_late) }
}

// Whether the task has been told of its deadline or of a cancel. Only then is a call answered with
// `:canceled`. Unlike `check_in_time`, this doesn't mind if the device fails.
pub fn is_late() -> Bool { probe(header_block) is :canceled }

// Reads a block only for the answer, which shows whether the task is late. `tasks.is_canceled`
// would need a grant from every program that imports this package.
fn probe(block: Size) -> Device.read {
  var bytes = [u8(0); block_size]
  Device.read(block, edit bytes)
}

// The failed call's own answer can't tell whose fault it was. A device may time out by itself, or
// say that it failed when its own wait was interrupted.
fn blame(if_late: Problem) -> Problem {
  if is_late() { if_late } else { :device_failed }
}
