// Makes calls from a task that was computing when its deadline passed, and so hasn't heard of it
// yet. That takes a real clock.
import lazytime
import tasks
import ../device { Device }
import ../simulated_disk { SimulatedDisk }
import ./support { ensure, start }

fn compute_for(time: Duration) {
  began = Clock.monotonic()
  while Clock.monotonic() - began < time {}
}

fn main() {
  with Device = SimulatedDisk.new(100) {
    lazytime.format(1, 1)
    var volume = lazytime.mount()
    file = volume.create(start)

    // After the second of these, even a cleanup has no time left.
    for time in [20ms, 5100ms] {
      tasks.limit_waits(10ms, () => {
        compute_for(time)
        volume.write(file, 0, "x", start)
      }) catch :too_late {}
    }

    ensure(volume.stat(file).size == 0, "a late write wasn't refused")
    volume.unmount()
  }
}
