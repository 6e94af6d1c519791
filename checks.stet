// What a call checks before it does anything else.
part of lazytime

fn Volume.check_usable(self) {
  if @is_superseded { fail Problem.superseded }
  if @needs_remount { fail Problem.needs_remount }
}

fn Volume.check_newest(edit self) {
  claim if succeeds { has_found(@header) and identical(self, old self) }
  claim fails Problem.superseded or identical(self, old self)
  claim succeeds
    or fails Problem.superseded
    or fails Problem.device_failed
    or fails Problem.too_late

  if is_on_device(@header) { return }
  @is_superseded = true
  @needs_remount = true
  fail Problem.superseded
}

// A call that may write begins with this, ahead of any refusal. If the device fails here, that ends
// the mount, as it would later in the call.
fn Volume.check_changeable(edit self) {
  claim if succeeds {
    has_found(@header) and identical(self, old self) and not @needs_remount
  }

  claim if old @is_superseded { fails Problem.superseded and @is_superseded }
  claim if old @needs_remount { fails and @needs_remount }
  claim if fails Problem.too_late { identical(self, old self) }
  claim @has_same_files(old self)
  claim succeeds
    or fails Problem.superseded
    or fails Problem.needs_remount
    or fails Problem.device_failed
    or fails Problem.too_late

  @check_usable()
  {
    @check_newest()
    check_in_time()
  } catch :device_failed {
    @needs_remount = true
    fail Problem.device_failed
  }
}

// Nothing may refuse a call after this, since any failure ends the mount.
fn Volume.begin_writing(edit self) {
  proved require not @needs_remount

  claim @is_writing() and @has_same_files(old self)

  @needs_remount = true
}

fn Volume.end_writing(edit self) {
  proved require not @disk.has_failed and not @is_superseded

  @needs_remount = false
}

// Whatever supersedes a mount changes the header before any other block.
fn is_on_device(header: Header) -> Bool {
  claim if succeeds and result { has_found(header) }

  var bytes = [u8(0); block_size]
  blocks.read(layout.header_block, edit bytes) catch :too_late {
    // Being superseded comes ahead of being late. But nothing here may cost a late call the mount.
    blocks.read_even_if_late(layout.header_block, edit bytes) catch _ { fail Problem.too_late }
  }

  found = layout.decode_header(bytes) catch _ { return false }
  found == header
}

// Refuses a late task, which might not have the time to finish a change. Having read the header
// doesn't show that it's in time, since a task that was busy at its deadline gets one more call.
fn check_in_time() {
  var bytes = [u8(0); block_size]
  blocks.read(layout.map_block, edit bytes)
}
