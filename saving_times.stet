// Holds new times in memory, and saves them: with a neighbor's record, by age, or in a sync.
part of lazytime

// Saves the times that have been held for `max_age`, or since later than `now`, in block order, and
// makes every saved time durable. It also unmarks the groups that have gone that long without a
// change. Nothing else looks at ages, so call this from a timer.
pub fn Volume.flush_aged(edit self, now: Moment) fails Problem uses Device {
  claim before Volume.save_block(_, block) {
    (old @backlog).is_due(block, old @max_age, now)
      and every Volume.save_block(_, earlier) returned _ { earlier < block }
  }

  claim if succeeds {
    every block: Size { not @backlog.is_due(block, @max_age, now) }
  }

  // A time that's no longer held is safe from a power cut, however it came to be saved.
  claim if succeeds { @disk.is_flushed() }

  @check_can_write()
  @begin_writing()
  due = @backlog.due(@max_age, now)
  for at, record_block in due {
    invariant every block: Size {
      if @backlog.is_due(block, @max_age, now) { due[at..].has(block) }
    }

    invariant every Volume.save_block(_, earlier) returned _ { due[..at].has(earlier) }

    @save_block(record_block)
  }

  settled = @stale_map.quiet_groups(@max_age, now).filter(group => not @holds_change_in(group))

  // Even if nothing was due, an old time may have been saved with a neighbor and not flushed.
  if @disk.is_dirty or not settled.is_empty() { @flush_and_unmark(settled) }
  @end_writing()
}

// Makes every file's contents and size durable, but leaves the held times in memory.
pub fn Volume.sync_contents(edit self) fails Problem uses Device {
  claim if succeeds { Device.flush returned :done }

  @check_can_write()
  @begin_writing()
  @disk.flush()
  @end_writing()
}

// Makes everything durable, including the held times.
pub fn Volume.sync(edit self) fails Problem uses Device {
  claim if succeeds {
    every file in 0..@storage.size {
      every version in @history_of(file).versions { summary_in(version, file) == @summary(file) }
    }
  }

  @check_can_write()
  @begin_writing()
  held = @backlog.all()
  for at, record_block in held {
    invariant every block: Size {
      if @backlog.has_change(block) { held[at..].has(block) }
    }

    @save_block(record_block)
  }

  @flush_and_unmark(@stale_map.groups())
  @end_writing()
}

// Starts a change to a file, which ends with `end_writing`.
fn Volume.begin_change(edit self, file: FileNumber, now: Moment) {
  proved require file < @storage.size and @state == :ready

  claim never fails Problem.too_late
  claim if succeeds { @stale_map.has(@header.group_of(file)) }
  claim if succeeds {
    @is_writing() and @backlog.has_change(file / records_per_block)
  }

  claim if succeeds { @timeline.is_change_of(old @timeline, file, now) }
  claim before blocks.write(block, _) { block == layout.map_block }

  // These only spare the prover from reading through this helper for each call, which is too slow.
  claim before Device.read { old @state == :ready }
  claim before Device.write { old @state == :ready }
  claim before Device.flush { old @state == :ready }

  @begin_writing()
  @note_change(file, now)
}

// Every change to a file or a folder is marked and stamped here, before any of it is written.
fn Volume.note_change(edit self, file: FileNumber, now: Moment) {
  require file < @storage.size
  proved require @is_writing()

  claim never fails Problem.too_late
  claim if succeeds { @is_writing() and @stale_map.has(@header.group_of(file)) }
  claim if succeeds {
    every block: Size {
      @backlog.has_change(block)
        == ((old @backlog).has_change(block) or block == file / records_per_block)
    }
  }

  claim if succeeds { @timeline.is_change_of(old @timeline, file, now) }
  claim @storage == old @storage and identical(@tree, old @tree)
  claim before blocks.write(block, _) { block == layout.map_block }

  // These only spare the prover from reading through this helper for each call, which is too slow.
  claim before Device.read { (old self).is_writing() }
  claim before Device.write { (old self).is_writing() }
  claim before Device.flush { (old self).is_writing() }

  @stale_map.mark(edit @disk, @header.group_of(file), now)
  @timeline.note_change(file, now)
  @backlog.hold_change(file / records_per_block, now)
}

fn Volume.note_access(edit self, file: FileNumber, now: Moment) {
  claim @timeline.peek(file).accessed == (old @timeline).plain_stamp(now)
  claim every block: Size {
    @backlog.has_change(block) == (old @backlog).has_change(block)
  }

  if @timeline.note_access(file, now) { @backlog.hold(file / records_per_block, now) }
}

fn Volume.save_record(edit self, file: FileNumber, storage: Storage?) {
  proved require @is_writing() and @backlog.has_change(file / records_per_block)

  claim never fails Problem.too_late
  claim if succeeds { @is_writing() }
  claim before blocks.write(block, _) { block == first_record_block + file / records_per_block }
  claim @storage == (old @storage).with_item_at(file, storage)

  // These only spare the prover from reading through this helper for each call, which is too slow.
  claim before Device.read { (old self).is_writing() }
  claim before Device.write { (old self).is_writing() }

  @set_storage(file, storage)
  @save_block(file / records_per_block)
}

// Writes a block of records from memory, which saves every time that's held for any of them.
fn Volume.save_block(edit self, record_block: Size) {
  proved require @is_writing()

  claim never fails Problem.too_late
  claim if succeeds { @is_writing() }
  claim every block: Size {
    @backlog.has_change(block)
      == ((old @backlog).has_change(block) and (fails or block != record_block))
  }

  // These only spare the prover from reading through this helper for each call, which is too slow.
  claim before Device.read { (old self).is_writing() }
  claim before Device.write { (old self).is_writing() }

  @disk.write(first_record_block + record_block, @encode_block(record_block))
  @backlog.forget(record_block)
}

fn Volume.encode_block(self, record_block: Size) -> Block {
  claim every file in 0..@storage.size {
    if file / records_per_block == record_block { summary_in(result, file) == @summary(file) }
  }

  var bytes = [u8(0); block_size]
  (first_file, end_file) = @header.files_of(record_block)
  for file in first_file..end_file {
    invariant every done in first_file..file { summary_in(bytes, done) == @summary(done) }

    at = (file - first_file) * record_size
    layout.encode_record(@timeline.peek(file), @storage[file], edit bytes[at..at + record_size])
  }

  bytes
}

fn Volume.holds_change_in(self, group: Size) -> Bool {
  claim every block in 0..@header.record_blocks() {
    if block / @header.blocks_per_group == group and @backlog.has_change(block) { result }
  }

  (first_block, end_block) = @header.blocks_of(group)
  @backlog.has_change_in(first_block, end_block)
}

fn Volume.flush_and_unmark(edit self, groups: [Size]) {
  proved require @is_writing()
  proved require every block in 0..@header.record_blocks() {
    if @backlog.has_change(block) { not groups.has(block / @header.blocks_per_group) }
  }

  claim never fails Problem.too_late
  claim if succeeds {
    @is_writing() and every group in groups { not @stale_map.has(group) }
  }

  claim if succeeds { @disk.is_flushed() }
  claim every group: Size {
    if @stale_map.has(group) { (old @stale_map).has(group) }
  }

  @stale_map.flush_and_unmark(edit @disk, groups)
}
