// Makes calls from tasks that are past their deadline or canceled, or that become so partway.
import lazytime { Checkpoint, Problem, Volume }
import sim
import tasks
import ../device { Device, block_size }
import ../simulated_disk { SimulatedDisk }
import ./every_call { Call, busy_volume, make_call }
import ./helpers { at, fill_disk, listed, start, volume_with_files }

with Device = SimulatedDisk.new(1000)

// Passes each call on to the enclosing device, after a delay.
type SlowDevice { read_time: Duration = 0s, write_time: Duration = 0s, flush_time: Duration = 0s }

SlowDevice is Device {
  forward block_count

  fn read(self, block: Size, edit bytes: [u8]) -> Device.read {
    if waits(@read_time) { Device.read(block, edit bytes) } else { :canceled }
  }

  fn write(self, block: Size, bytes: [u8]) -> Device.write {
    if waits(@write_time) { Device.write(block, bytes) } else { :canceled }
  }

  fn flush(self) -> Device.flush {
    if waits(@flush_time) { Device.flush() } else { :canceled }
  }
}

type TouchyDevice {}

TouchyDevice is Device {
  forward block_count, write, flush

  fn read(self, block: Size, edit bytes: [u8]) -> Device.read {
    if waits(1s) { Device.read(block, edit bytes) } else { :failed }
  }
}

fn waits(time: Duration) -> Bool { time == 0s or tasks.sleep(time) is :woke }

type Stop = deadline | cancel

// Runs `work` in a task that's stopped after a time, and returns whether it succeeded. It may
// only be refused for being late.
fn succeeds_if_stopped(stop: Stop, time: Duration, work: fn() fails Problem) -> Bool {
  {
    match stop {
      :deadline => tasks.limit_waits(time, work)
      :cancel => tasks.cancel_when(work, () => { _ = tasks.sleep(time) })
    }
  } catch :too_late {
    return false
  }

  true
}

// The same, in a task that has already been stopped.
fn succeeds_late(stop: Stop, work: fn() fails Problem) -> Bool {
  succeeds_if_stopped(stop, 10ms, () => {
    expect tasks.sleep(1h) is not :woke
    work()
  })
}

// Returns a volume of 100 files that holds a change time for 1 and an access time for 2.
fn volume_with_held_times() -> (Volume, Checkpoint) {
  var volume = volume_with_files(100, text: "o", room: 256)
  checkpoint = volume.changes_since(none).checkpoint
  volume.touch(1, start + 1m)
  _ = volume.read_all(2, start + 1m)
  (volume, checkpoint)
}

test "a late write costs neither the mount nor the times that it holds" {
  var (volume, checkpoint) = volume_with_held_times()
  is_written = succeeds_late(each(Stop.all), () => volume.write(0, 0, "x", start + 1m))
  volume.unmount()

  volume = lazytime.mount()
  expect volume.stale_files() == [] and volume.stat(2).accessed == 1m.micros()
  expect volume.read_all(0, start) == (if is_written { "x" } else { "o" }).bytes
  expect listed(edit volume, checkpoint).0 == if is_written { [0, 1] } else { [1] }
}

test "a late read, listing, backup's list, flush or sync doesn't end the mount" {
  var (volume, checkpoint) = volume_with_held_times()
  call = each(0..7)
  _ = succeeds_late(each(Stop.all), () => match call {
    0 => _ = volume.read_all(0, start + 1m)
    1 => _ = volume.list("/", start + 1m)
    2 => _ = volume.changes_since(checkpoint)
    3 => _ = volume.folder_changes_since("/", none)
    4 => volume.flush_aged(start + 2h)
    5 => volume.sync_contents()
    else => volume.sync()
  })

  volume.unmount()
  volume = lazytime.mount()
  expect volume.stale_files() == [] and volume.stat(2).accessed == 1m.micros()
}

test "a deadline that passes during a flush doesn't end the mount" {
  sim.set_max_delay(0ms)
  lazytime.format(256, 7, blocks_per_group: 1)
  var volume = lazytime.mount()
  with Device = SlowDevice { flush_time: 10ms } {
    is_made = succeeds_if_stopped(:deadline, 5ms, () => { _ = volume.make(:file, "/a", start) })
    expect volume.list("/", start).map(entry => entry.name) == if is_made { ["a"] } else { [] }
    _ = volume.make(:file, "/b", start)
    volume.unmount()
  }

  expect lazytime.mount().stale_files() == []
}

test "a change has 5 s after its deadline to finish, and then ends the mount" {
  sim.set_max_delay(0ms)
  var (volume, _) = volume_with_held_times()
  with Device = SlowDevice { flush_time: 6s } {
    expect tasks.limit_waits(1001ms, () => volume.sync_contents()) succeeds
    expect tasks.limit_waits(999ms, () => volume.sync_contents()) fails :out_of_time
  }

  expect volume.stat(0) fails :needs_remount
}

test "a change with no deadline may take any time" {
  var (volume, _) = volume_with_held_times()
  with Device = slow_device(1h) { expect volume.make(:file, "/a", start) succeeds }
}

test "a device that fails after the deadline has passed still ends the mount" {
  sim.set_max_delay(0ms)
  var (volume, _) = volume_with_held_times()

  Device.write.answer_next(:failed)
  with Device = SlowDevice { write_time: 10ms } {
    expect tasks.limit_waits(
      5ms,
      () => volume.write(64, 0, [u8(0); block_size], start),
    ) fails :device_failed
  }

  expect volume.stat(0) fails :needs_remount
}

test "a call that's late before it starts keeps the mount, even if the header can't be read" {
  var (volume, _) = volume_with_held_times()
  Device.fail_after(0)
  expect not succeeds_late(each(Stop.all), () => volume.touch(0, start))
  Device.repair()
  expect volume.touch(0, start) succeeds
}

test "a device that calls an interrupted read a failure isn't blamed" {
  var (volume, _) = volume_with_held_times()
  with Device = TouchyDevice {} {
    expect not succeeds_if_stopped(each(Stop.all), 500ms, () => volume.touch(0, start))
  }

  expect volume.touch(0, start) succeeds
}

test "a late call on an earlier mount fails as superseded" {
  var (earlier, _) = volume_with_held_times()
  _ = lazytime.mount()
  (call, stop) = (each(Call.all), each(Stop.all))
  var into = [u8(0); 3]
  expect succeeds_late(stop, () => make_call(edit earlier, call, edit into)) fails :superseded
}

test "a late format, new id or mount leaves the volume and its mount alone" {
  var (volume, _) = volume_with_held_times()
  call = each(0..3)
  is_made = succeeds_late(each(Stop.all), () => match call {
    0 => lazytime.format(256, 8)
    1 => lazytime.renew_id(8)
    else => _ = lazytime.mount()
  })

  expect not is_made and volume.unmount() succeeds
}

test "a mount that has superseded another goes on with its recovery, past its deadline" {
  sim.set_max_delay(0ms)
  _ = volume_with_held_times()
  with Device = SlowDevice { flush_time: 10ms } {
    expect tasks.limit_waits(5ms, () => lazytime.mount()) succeeds
  }
}

test "a late unmount still saves the held times" {
  var mounted: Volume? = volume_with_held_times().0
  expect succeeds_late(each(Stop.all), () => (mounted.take() else panic("it's mounted")).unmount())
  var next = lazytime.mount()
  expect next.stale_files() == [] and next.stat(2).accessed == 1m.micros()
}

test "lateness comes ahead of a change's other refusals, but doesn't stop a call that only reads" {
  now = at(9h)
  var volume = volume_with_files(2, text: "o", room: 256, now: now)
  expect not succeeds_late(:deadline, () => volume.touch(200, now))
  expect succeeds_late(:deadline, () => { _ = volume.read_all(200, now) }) fails :no_such_file
  expect succeeds_late(:deadline, () => { _ = volume.list("/", now) })
  expect succeeds_late(:deadline, () => { _ = volume.changes_since(none) })
}

test "a call inside the caller's own cleanup isn't late while that has time left" {
  now = at(9h)
  var volume = volume_with_files(2, text: "o", room: 256, now: now)
  expect succeeds_late(:deadline, () => as_cleanup(() => volume.write(0, 0, "x", now)))
  expect volume.read_all(0, now) == "x".bytes
}

// Runs `work` in a task that's 6 s past its deadline, when its cleanups have no time left.
fn succeeds_after_cleanup_time(work: fn() fails Problem) -> Bool {
  succeeds_late(:deadline, () => {
    expect tasks.uncanceled(forever, () => tasks.sleep(6s)) is :woke
    work()
  })
}

test "once a cleanup has no time left, a call in it is refused, and an unmount is a crash" {
  now = at(9h + 1m)
  var volume = volume_with_files(2, text: "o", room: 256, now: at(9h))
  volume.touch(0, now)
  expect not succeeds_after_cleanup_time(() => as_cleanup(() => volume.write(0, 0, "x", now)))
  expect volume.read_all(0, now) == "o".bytes

  var mounted: Volume? = volume
  expect not succeeds_after_cleanup_time(
    () => (mounted.take() else panic("it's mounted")).unmount()
  )
  Device.cut_power(:lose_all)
  var next = lazytime.mount()
  expect next.stale_files() == [0, 1] and next.stat(0).changed == at(9h).micros()
}

const block_count = 14

data Outcome { writes: Int, flushes: Int, bytes: List<u8> }

// Carries on with a mount, and returns all that the device then shows. A lost time, a look, or a
// block or a number that was taken would change it.
fn outcome_of(take volume: Volume) -> Outcome {
  _ = volume.make(:file, "/last", start)
  _ = fill_disk(edit volume)
  volume.unmount()
  var bytes = List.filled(block_count * block_size, u8(0))
  for block in 0..block_count {
    expect Device.read(block, edit bytes[block * block_size..][..block_size]) is :done
  }

  Outcome { writes: Device.writes, flushes: Device.flushes, bytes }
}

// The outcome if the call is made with no deadline, or if there's no call at all.
fn plain_outcome(call: Call?) -> Outcome {
  with Device = SimulatedDisk.new(block_count) {
    var volume = busy_volume(), into = [u8(0); 3]
    if call is some(made) { make_call(edit volume, made, edit into) }
    outcome_of(volume)
  }
}

fn slow_device(time: Duration) -> SlowDevice {
  SlowDevice { read_time: time, write_time: time, flush_time: time }
}

test "a call does all that it would have or nothing, wherever a deadline or a cancel comes" {
  sim.set_max_delay(0ms)
  (call, stop) = (each(Call.all), each(Stop.all))
  (if_made, if_refused) = (plain_outcome(call), plain_outcome(none))

  // The task is stopped between two calls to the device, or during one, until the work ends first.
  var time = 0ms, was_in_time = false
  while not was_in_time {
    with Device = SimulatedDisk.new(block_count) {
      var volume = busy_volume(), into = [u8(0); 3]
      began = Clock.monotonic()
      is_made = with Device = slow_device(10ms) {
        succeeds_if_stopped(stop, time, () => make_call(edit volume, call, edit into))
      }

      was_in_time = Clock.monotonic() - began < time
      expect is_made or not was_in_time
      expect outcome_of(volume) == if is_made { if_made } else { if_refused }
    }

    time += 5ms
  }
}

test "a call that's late before it starts costs nothing, however late and however slow the device" {
  sim.set_max_delay(0ms)
  (call, stop) = (each(Call.all), each(Stop.all))
  (if_made, if_refused) = (plain_outcome(call), plain_outcome(none))

  // A task that was busy at its deadline hasn't been told of it.
  is_told = each(true, false)
  for (lateness, device_time) in [(0s, 10ms), (0s, 3s), (0s, 1h), (4985ms, 10ms), (1m, 0s)] {
    with Device = SimulatedDisk.new(block_count) {
      var volume = busy_volume(), into = [u8(0); 3]
      is_made = with Device = slow_device(device_time) {
        succeeds_if_stopped(stop, 1ms, () => {
          if is_told { _ = tasks.sleep(1h) }
          expect tasks.uncanceled(forever, () => tasks.sleep(lateness + 2ms)) is :woke
          make_call(edit volume, call, edit into)
        })
      }

      expect outcome_of(volume) == if is_made { if_made } else { if_refused }
    }
  }
}
