// Makes calls from tasks that are past their deadline or canceled, or that become so partway.
import lazytime { Checkpoint, Problem, Volume }
import sim
import tasks
import ../device { Device }
import ../simulated_disk { SimulatedDisk }
import ./helpers { listed, start }

with Device = SimulatedDisk.new(1000)

// Passes each call on to the enclosing device, after a delay.
type SlowDevice { read_time: Duration = 0s, write_time: Duration = 0s, flush_time: Duration = 0s }

SlowDevice is Device {
  forward block_count

  fn read(self, block: Size, edit bytes: [u8]) -> Device.read {
    if tasks.sleep(@read_time) is :woke { Device.read(block, edit bytes) } else { :canceled }
  }

  fn write(self, block: Size, bytes: [u8]) -> Device.write {
    if tasks.sleep(@write_time) is :woke { Device.write(block, bytes) } else { :canceled }
  }

  fn flush(self) -> Device.flush {
    if tasks.sleep(@flush_time) is :woke { Device.flush() } else { :canceled }
  }
}

type Stop = deadline | cancel

// Runs `work` in a task that's stopped after a time, and returns whether it succeeded. A refusal
// mustn't blame the device or ask for a remount.
fn succeeds_if_stopped(stop: Stop, time: Duration, work: fn() fails Problem) -> Bool {
  {
    match stop {
      :deadline => tasks.limit_waits(time, work)
      :cancel => tasks.cancel_when(work, () => { _ = tasks.sleep(time) })
    }
  } catch problem {
    expect problem is not :device_failed | :needs_remount
    return false
  }

  true
}

// The same, in a task that has already been stopped.
fn succeeds_late(stop: Stop, work: fn() fails Problem) -> Bool {
  succeeds_if_stopped(stop, 10ms, () => {
    expect tasks.sleep(1h) is not :woke
    work()
  })
}

// Returns a volume of 100 files that holds a change time for 1 and an access time for 2.
fn volume_with_held_times() -> (Volume, Checkpoint) {
  lazytime.format(256, 7, blocks_per_group: 1)
  var volume = lazytime.mount()
  for _ in 0..100 { volume.write(volume.create(start), 0, "o", start) }
  volume.sync()
  checkpoint = volume.changes_since(none).checkpoint
  volume.touch(1, start + 1m)
  _ = volume.read_all(2, start + 1m)
  (volume, checkpoint)
}

test "a late write costs neither the mount nor the times that it holds" {
  var (volume, checkpoint) = volume_with_held_times()
  is_written = succeeds_late(each(Stop.all), () => volume.write(0, 0, "x", start + 1m))
  volume.unmount()

  volume = lazytime.mount()
  expect volume.stale_files() == [] and volume.stat(2).accessed == 1m.micros()
  expect volume.read_all(0, start) == (if is_written { "x" } else { "o" }).bytes
  expect listed(edit volume, checkpoint).0 == if is_written { [0, 1] } else { [1] }
}

test "a late read, listing, backup's list, flush or sync doesn't end the mount" {
  var (volume, checkpoint) = volume_with_held_times()
  call = each(0..7)
  _ = succeeds_late(each(Stop.all), () => match call {
    0 => _ = volume.read_all(0, start + 1m)
    1 => _ = volume.list("/", start + 1m)
    2 => _ = volume.changes_since(checkpoint)
    3 => _ = volume.folder_changes_since("/", none)
    4 => volume.flush_aged(start + 2h)
    5 => volume.sync_contents()
    else => volume.sync()
  })

  volume.unmount()
  volume = lazytime.mount()
  expect volume.stale_files() == [] and volume.stat(2).accessed == 1m.micros()
}

test "a deadline that passes during a flush doesn't end the mount" {
  sim.set_max_delay(0ms)
  lazytime.format(256, 7, blocks_per_group: 1)
  var volume = lazytime.mount()
  with Device = SlowDevice { flush_time: 10ms } {
    is_made = succeeds_if_stopped(:deadline, 5ms, () => { _ = volume.make(:file, "/a", start) })
    expect volume.list("/", start).map(entry => entry.name) == if is_made { ["a"] } else { [] }
    _ = volume.make(:file, "/b", start)
    volume.unmount()
  }

  expect lazytime.mount().stale_files() == []
}
