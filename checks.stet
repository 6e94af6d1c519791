// The states of a mount, and what a call checks before it does anything else.
//
// Each call on a mounted volume begins with one of three checks, ahead of any refusal of its own.
// Each includes the one above it.
//
//     The check         Is for a call that          And checks that
//     check_not_ended   is answered from memory     the mount's state is `ready`
//     check_can_read    reads, or gives a list      the device still has this mount's header
//     check_can_write   may write or flush          the task isn't late
part of lazytime

// A call that finds any state but `ready` is refused, so the mount has ended.
type MountState =
  | ready
  // From `begin_writing` to `end_writing`. A change that stops partway never leaves this, since
  // memory and disk may then disagree, and another flush can succeed without the lost writes.
  | writing
  // The device failed in the checks for a change, before it had begun.
  | failed
  // A call has found that the device is no longer this mount's.
  | superseded

fn Volume.check_not_ended(self) {
  match @state {
    :ready => {}
    :writing | :failed => fail Problem.needs_remount
    :superseded => fail Problem.superseded
  }
}

fn Volume.check_can_read(edit self) {
  claim if succeeds { has_found(@header) and @state == :ready }
  claim succeeds == (device_has_header returned true)
  claim (old @state == :ready) == (device_has_header called)
  claim fails Problem.superseded or identical(self, old self)
  claim if old @state != :ready { identical(self, old self) }
  claim if old @state == :superseded { fails Problem.superseded }
  claim succeeds
    or fails Problem.superseded
    or (fails Problem.needs_remount and old @state != :ready)
    or fails Problem.device_failed
    or fails Problem.too_late

  @check_not_ended()
  if device_has_header(@header) { return }
  @state = :superseded
  fail Problem.superseded
}

// If the device fails here, that ends the mount, as it would later in the call.
fn Volume.check_can_write(edit self) {
  claim if succeeds {
    has_found(@header) and identical(self, old self) and @state == :ready
  }

  claim if old @state != :ready { fails and @state == old @state }
  claim if old @state == :superseded { fails Problem.superseded }
  claim if fails Problem.too_late { identical(self, old self) }
  claim @has_same_files(old self)
  claim succeeds
    or fails Problem.superseded
    or fails Problem.needs_remount
    or fails Problem.device_failed
    or fails Problem.too_late

  {
    @check_can_read()
    blocks.check_in_time()
  } catch :device_failed {
    @state = :failed
    fail Problem.device_failed
  }
}

// Whatever supersedes a mount changes the header before any other block.
fn device_has_header(header: Header) -> Bool {
  claim if succeeds and result { has_found(header) }

  var bytes = [u8(0); block_size]
  blocks.read(layout.header_block, edit bytes) catch :too_late {
    // Being superseded comes ahead of being late. But nothing here may cost a late call the mount.
    blocks.read_even_if_late(layout.header_block, edit bytes) catch _ { fail Problem.too_late }
  }

  found = layout.decode_header(bytes) catch _ { return false }
  found == header
}

// Nothing may refuse a call after this, since any failure ends the mount.
fn Volume.begin_writing(edit self) {
  proved require @state == :ready

  claim @is_writing() and @has_same_files(old self)

  @state = :writing
}

fn Volume.end_writing(edit self) {
  proved require @is_writing()

  @state = :ready
}
