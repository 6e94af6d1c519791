// The package's only calls that reach the device, with any answer but `:done` as a failure.

import ../device { Device, block_size }
import ./problem { Problem }

pub fn read(block: Size, edit bytes: [u8]) {
  require bytes.size == block_size

  claim if succeeds {
    any Device.read(asked, found) returned :done { asked == block and found == bytes }
  }

  if Device.read(block, edit bytes) is not :done { fail Problem.device_failed }
}

pub fn write(block: Size, bytes: [u8]) {
  require bytes.size == block_size

  claim if succeeds { Device.write(block, bytes) returned :done }

  if Device.write(block, bytes) is not :done { fail Problem.device_failed }
}

pub fn flush() {
  claim if succeeds { Device.flush returned :done }

  if Device.flush() is not :done { fail Problem.device_failed }
}
