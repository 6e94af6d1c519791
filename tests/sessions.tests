// Runs a model's random work on a volume, and crashes it. crashes.tests and tree_crashes.tests each
// have a model of their own, and only share these ways of driving one.
import lazytime { Options, Problem, Volume }
import random
import ../simulated_disk { PowerCut, SimulatedDisk }

pub const options = Options { max_age: 10s }

pub trait CrashModel {
  // Checks what a new mount holds, and carries on from that.
  check_recovery(edit self, edit volume: Volume) fails Problem

  // Does one piece of random work, and checks its answers.
  take_step(edit self, edit volume: Volume) fails Problem

  // Checks all that's left to, once the work is over.
  check_end(edit self, edit volume: Volume) fails Problem
}

// Mounts the volume and works on it, until the steps are done or the device fails. It doesn't
// unmount. Returns whether the steps were all done.
pub fn CrashModel.run_session(edit self, steps: Size) -> Bool {
  {
    var volume = lazytime.mount(options)
    @check_recovery(edit volume)
    for _ in 0..steps { @take_step(edit volume) }
  } catch Problem(problem) {
    expect problem == :device_failed
    return false
  }

  true
}

// Mounts the volume for the last time, and checks it.
pub fn CrashModel.finish(edit self) {
  var volume = lazytime.mount(options)
  @check_recovery(edit volume)
  @check_end(edit volume)
}

// Calls `run` on fresh copies, with the device failing at each call in turn, until it returns that
// it got to its end. After each run, `check` gets what each kind of power cut would leave.
pub fn cut_at_every_call<Model: Copy>(
  first_model: Model,
  first_disk: SimulatedDisk,
  run: fn(edit Model, edit SimulatedDisk) -> Bool,
  check: fn(edit Model, edit SimulatedDisk) fails Problem,
) {
  var calls = 0, is_finished = false
  while not is_finished {
    var model = copy first_model, disk = copy first_disk
    disk.fail_after(calls)
    is_finished = run(edit model, edit disk)
    for cut in [PowerCut.lose_all, :keep_all, :random(u64(calls)), :random(u64(calls + 1000))] {
      var model_after = copy model, disk_after = copy disk
      disk_after.cut_power(cut)
      check(edit model_after, edit disk_after)
    }

    calls += 1
  }

  expect calls > 50
}

// Ends a session with any kind of power cut, or with none. Then only the program stops, and the
// cache is still there to be lost later.
pub fn stop_at_random(edit disk: SimulatedDisk, edit rng: random.Rng) {
  cuts: List<PowerCut?> = [none, :lose_all, :keep_all, :random(rng.next())]
  if pick(edit rng, cuts) is some(cut) { disk.cut_power(cut) } else { disk.repair() }
}

pub fn pick<T: Copy>(edit rng: random.Rng, items: [T]) -> T { items[rng.below(items.size)] }
