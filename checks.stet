// The states of a mount, and what a call checks before it does anything else.
part of lazytime

// A call that finds any state but `ready` is refused, so the mount has ended.
type MountState =
  | ready
  // From `begin_writing` to `end_writing`. A change that stops partway never leaves this, since
  // memory and disk may then disagree, and another flush can succeed without the lost writes.
  | writing
  // The device failed in the checks for a change, before it had begun.
  | failed
  // A call has found that the device is no longer this mount's.
  | superseded

fn Volume.check_usable(self) {
  match @state {
    :ready => {}
    :writing | :failed => fail Problem.needs_remount
    :superseded => fail Problem.superseded
  }
}

fn Volume.check_newest(edit self) {
  claim if succeeds { has_found(@header) and identical(self, old self) }
  claim fails Problem.superseded or identical(self, old self)
  claim succeeds
    or fails Problem.superseded
    or fails Problem.device_failed
    or fails Problem.too_late

  if is_on_device(@header) { return }
  @state = :superseded
  fail Problem.superseded
}

// A call that may write begins with this, ahead of any refusal. If the device fails here, that ends
// the mount, as it would later in the call.
fn Volume.check_changeable(edit self) {
  claim if succeeds {
    has_found(@header) and identical(self, old self) and @state == :ready
  }

  claim if old @state != :ready { fails and @state == old @state }
  claim if old @state == :superseded { fails Problem.superseded }
  claim if fails Problem.too_late { identical(self, old self) }
  claim @has_same_files(old self)
  claim succeeds
    or fails Problem.superseded
    or fails Problem.needs_remount
    or fails Problem.device_failed
    or fails Problem.too_late

  @check_usable()
  {
    @check_newest()
    check_in_time()
  } catch :device_failed {
    @state = :failed
    fail Problem.device_failed
  }
}

// Nothing may refuse a call after this, since any failure ends the mount.
fn Volume.begin_writing(edit self) {
  proved require @state == :ready

  claim @is_writing() and @has_same_files(old self)

  @state = :writing
}

fn Volume.end_writing(edit self) {
  proved require @is_writing()

  @state = :ready
}

// Whatever supersedes a mount changes the header before any other block.
fn is_on_device(header: Header) -> Bool {
  claim if succeeds and result { has_found(header) }

  var bytes = [u8(0); block_size]
  blocks.read(layout.header_block, edit bytes) catch :too_late {
    // Being superseded comes ahead of being late. But nothing here may cost a late call the mount.
    blocks.read_even_if_late(layout.header_block, edit bytes) catch _ { fail Problem.too_late }
  }

  found = layout.decode_header(bytes) catch _ { return false }
  found == header
}

// Refuses a late task, which might not have the time to finish a change. Having read the header
// doesn't show that it's in time, since a task that was busy at its deadline gets one more call.
fn check_in_time() {
  var bytes = [u8(0); block_size]
  blocks.read(layout.map_block, edit bytes)
}
