// The calls that make, read, change and remove a file by its number.
part of lazytime

pub data Status {
  size: Size,
  accessed: Stamp,
  changed: Stamp,
  // Whether a crash may have lost a later change time. The file's next change clears this.
  may_be_stale: Bool = false,
}

// Makes an empty file that has no name, with the lowest free number.
pub fn Volume.create(edit self, now: Moment) -> FileNumber fails Problem uses Device {
  claim if succeeds {
    (old @storage)[result] is none and @storage[result] == Storage {}
  }

  claim if succeeds { @timeline.is_change_of(old @timeline, result, now) }
  claim if succeeds { is_later_if_seen(old @timeline, @timeline, result) }
  claim if succeeds {
    @timeline.peek(result).accessed == @timeline.peek(result).changed
  }

  claim before blocks.write(block, _) {
    block == layout.map_block or Volume.begin_change returned _
  }

  claim if succeeds {
    every Volume.begin_change(file: begun) returned _ { begun == result }
  }

  @check_can_write()
  file = @lowest_vacant()
  @begin_change(file, now)
  _ = @timeline.note_access(file, now)
  @save_record(file, Storage {})
  @end_writing()
  file
}

// Removes a file or an empty folder, and frees its name. This never needs free space.
pub fn Volume.remove(edit self, file: FileNumber, now: Moment) fails Problem uses Device {
  claim if succeeds {
    if (old @tree).folder_of(file) is some(folder) {
      any between: Timeline {
        between.is_change_of(old @timeline, folder, now)
          and @timeline.is_change_of(between, file, now)
      }
    } else {
      @timeline.is_change_of(old @timeline, file, now)
    }
  }

  claim if succeeds { @timeline.has_changed(old @timeline, file) }
  claim if succeeds { is_later_if_seen(old @timeline, @timeline, file) }
  claim @has_stamped_names_since(old self)
  claim FreeSpace.grow never called
  claim FreeSpace.take_sector never called
  claim before blocks.write(block, _) {
    block == layout.map_block
      or (Volume.note_change(file: file) returned _
        and if (old @tree).folder_of(file) is some(folder) {
          Volume.note_change(file: folder) returned _
        })
  }

  @check_can_write()
  @check_exists(file)
  if @tree.has_names_in(file) { fail Problem.folder_not_empty }
  @begin_writing()
  if @tree.folder_of(file) is some(folder) { @note_change(folder, now) }
  @note_change(file, now)
  @discard(file)
  @end_writing()
}

// Fills as much of `into` as the file has from `at` on, and returns how many bytes that was. The
// new access time stays in memory.
pub fn Volume.read(edit self, file: FileNumber, at: Size, edit into: [u8], now: Moment) -> Size
    fails Problem uses Device {
  claim Device.write never called
  claim Device.flush never called
  claim if succeeds {
    @timeline.peek(file).accessed == (old @timeline).plain_stamp(now)
  }

  @check_can_read()
  storage = @file_storage_of(file)
  start = min(at, storage.size)
  length = min(into.size, storage.size - start)
  extents.read(storage, start, edit into[..length])
  @note_access(file, now)
  length
}

pub fn Volume.read_all(edit self, file: FileNumber, now: Moment) -> List<u8> fails Problem
    uses Device {
  claim Device.write never called
  claim Device.flush never called
  claim if succeeds { result.size == @storage[file]?.size }
  claim if succeeds {
    @timeline.peek(file).accessed == (old @timeline).plain_stamp(now)
  }

  @check_can_read()
  storage = @file_storage_of(file)
  var bytes = List.filled(storage.size, u8(0))
  extents.read(storage, 0, edit bytes)
  @note_access(file, now)
  bytes
}

// Stores bytes at `at`, after zeros if that's past the end. Unless the file grows, its record isn't
// written, and the new change time stays in memory.
pub fn Volume.write(edit self, file: FileNumber, at: Size, bytes: [u8], now: Moment) fails Problem
    uses Device {
  claim if succeeds and not bytes.is_empty() { @timeline.is_change_of(old @timeline, file, now) }
  claim if Disk.write_contents called { @timeline.is_change_of(old @timeline, file, now) }
  claim if succeeds and not bytes.is_empty() { is_later_if_seen(old @timeline, @timeline, file) }
  claim before blocks.write(block, _) {
    block == layout.map_block or Volume.begin_change(file: file) returned _
  }

  claim if old @storage.get(file) is some(some(before)) and at + bytes.size <= before.size {
    Volume.save_block never called
  }

  claim before Volume.save_record {
    extents.write returned _ and after extents.write returned _ { Disk.flush returned _ }
  }

  @check_can_write()
  storage = @file_storage_of(file)
  if bytes.is_empty() { return }
  if at + bytes.size > storage.size { return @grow(file, storage, at, bytes, now) }

  @begin_change(file, now)
  extents.write(@disk, storage, storage.size, at, bytes)
  @end_writing()
}

// Cuts a file short, or extends it with zeros.
pub fn Volume.resize(edit self, file: FileNumber, size: Size, now: Moment) fails Problem
    uses Device {
  claim if succeeds and old @storage[file] is some(before) and before.size != size {
    @timeline.is_change_of(old @timeline, file, now)
      and is_later_if_seen(old @timeline, @timeline, file)
  }

  claim if Disk.write_contents called { @timeline.is_change_of(old @timeline, file, now) }
  claim before blocks.write(block, _) {
    block == layout.map_block or Volume.begin_change(file: file) returned _
  }

  claim before Volume.save_record {
    if old @storage.get(file) is some(some(before)) and size > before.size {
      extents.write returned _ and after extents.write returned _ { Disk.flush returned _ }
    }
  }

  @check_can_write()
  storage = @file_storage_of(file)
  if size == storage.size { return }
  if size > storage.size { return @grow(file, storage, size, [], now) }

  @begin_change(file, now)
  @save_record(file, Storage { ..storage, size })
  @release_blocks(storage, size)
  @end_writing()
}

// Counts as a change to a file, but leaves its contents alone.
pub fn Volume.touch(edit self, file: FileNumber, now: Moment) fails Problem uses Device {
  claim if succeeds { @timeline.is_change_of(old @timeline, file, now) }
  claim if succeeds { is_later_if_seen(old @timeline, @timeline, file) }
  claim before blocks.write(block, _) { block == layout.map_block }

  @check_can_write()
  @check_exists(file)
  @begin_change(file, now)
  @end_writing()
}

// Returns a file's size and times. Its next change will have a strictly later change time.
pub fn Volume.stat(edit self, file: FileNumber) -> Status fails Problem {
  claim if succeeds {
    result.changed == @timeline.peek(file).changed and @timeline.was_looked_at(file)
  }

  claim @timeline.were_all_looked_at() == (old @timeline).were_all_looked_at()
  claim every other: Size {
    other == file or @timeline.was_looked_at(other) == (old @timeline).was_looked_at(other)
  }

  @check_not_ended()
  size = @storage_of(file).size
  times = @timeline.look(file)
  Status {
    size,
    accessed: times.accessed,
    changed: times.changed,
    may_be_stale: times.may_be_stale,
  }
}

// Returns the number of every file and folder, in order.
pub fn Volume.files(self) -> List<FileNumber> fails Problem {
  @check_not_ended()
  @vacant.in_use(@storage.size)
}

// Returns the files whose change time a crash may have left stale, in order.
pub fn Volume.stale_files(self) -> List<FileNumber> fails Problem {
  claim if succeeds {
    every file, storage in @storage {
      result.has(file) == (storage is not none and @timeline.times_of(file).may_be_stale)
    }
  }

  @files().filter(file => @timeline.peek(file).may_be_stale)
}

fn Volume.check_exists(self, file: FileNumber) {
  if file >= @storage.size or @storage[file] is none { fail Problem.no_such_file }
}

fn Volume.storage_of(self, file: FileNumber) -> Storage {
  if file >= @storage.size { fail Problem.no_such_file }
  @storage[file] else fail Problem.no_such_file
}

// The same, for a call that a folder refuses.
fn Volume.file_storage_of(self, file: FileNumber) -> Storage {
  storage = @storage_of(file)
  if @tree.kind_of(file) == :folder { fail Problem.is_a_folder }
  storage
}

fn Volume.lowest_vacant(self) -> FileNumber { @vacant.lowest() else fail Problem.no_free_record }

// Changes a number's storage in memory alone. With none, the number becomes vacant.
fn Volume.set_storage(edit self, file: FileNumber, storage: Storage?) {
  proved require @backlog.has_change(file / records_per_block)

  @storage[file] = storage
  if storage is none { @vacant.add(file) } else { @vacant.remove(file) }
}

// Extends a file so that it ends with `bytes`, which start at `at`.
fn Volume.grow(edit self, file: FileNumber, storage: Storage, at: Size, bytes: [u8], now: Moment) {
  proved require file < @storage.size and @state == :ready

  claim never fails Problem.too_late

  // These only spare the prover from reading through this helper for each call, which is too slow.
  claim before Device.write { old @state == :ready }
  claim before Device.flush { old @state == :ready }
  claim before Device.read { old @state == :ready }

  claim if succeeds or Disk.write_contents called {
    @timeline.is_change_of(old @timeline, file, now)
  }

  claim before blocks.write(block, _) {
    block == layout.map_block or Volume.begin_change(file: file) returned _
  }

  claim before Volume.save_record {
    extents.write returned _ and after extents.write returned _ { Disk.flush returned _ }
  }

  size = layout.FileSize.of(at + bytes.size) else fail Problem.file_too_large
  grown = @space.grow(storage, size)
  @begin_change(file, now)
  extents.write(@disk, grown, storage.size, at, bytes)

  // If the record got there first, a crash would show the new blocks' old bytes.
  @disk.flush()
  @save_record(file, grown)
  @end_writing()
}

// Frees the blocks that a file's record has just given up.
fn Volume.release_blocks(edit self, old_storage: Storage, size: layout.FileSize) {
  proved require @is_writing()

  claim never fails Problem.too_late
  claim if succeeds { @is_writing() }
  claim before FreeSpace.shrink { Disk.flush returned _ }

  if extents.extent_count(size) == extents.extent_count(old_storage.size) { return }

  // Until that record is durable, a crash would give the blocks back to this file.
  @disk.flush()
  @space.shrink(old_storage, size)
}

// Makes a number vacant, and frees its blocks and its name.
fn Volume.discard(edit self, file: FileNumber) {
  proved require @is_writing() and @backlog.has_change(file / records_per_block)

  claim never fails Problem.too_late
  claim if succeeds { @is_writing() and @storage[file] is none }
  claim before FreeSpace.release { Disk.flush returned _ }
  claim identical(@timeline, old @timeline)
  claim if (old @tree).link_of(file) is none { identical(@tree, old @tree) }
  claim every other: Size {
    @tree.link_of(other) == (old @tree).link_of(other)
      or (other == file and @tree.link_of(other) is none)
  }

  // These only spare the prover from reading through this helper for each call, which is too slow.
  claim before Device.read { (old self).is_writing() }
  claim before Device.write { (old self).is_writing() }
  claim before Device.flush { (old self).is_writing() }

  storage = @storage[file] else panic("the number isn't vacant")
  @save_record(file, none)
  if storage.size == 0 and storage.name_sector is none { return }

  // Until that record is durable, a crash would give the blocks and the name back to this file.
  @disk.flush()
  @space.release(storage)
  @tree.remove(file)
}
