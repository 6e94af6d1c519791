// Making a volume, mounting it and unmounting it.
//
// `mount` has two halves. `load` only reads, and works out in memory what a crash left. Then
// `start` takes the device over, and saves that recovery.
part of lazytime

pub data Options {
  // Times are rounded down to this, unless that would repeat one that someone has looked at.
  tick: Tick = 4ms,
  // How long `flush_aged` lets a time stay in memory.
  max_age: Duration = 1h,
}

// Makes a volume with room for `file_count` files, in place of any other, but doesn't wipe the old
// files' bytes. The id tells it from other volumes, even earlier ones on this device, so choose it
// at random. Larger groups cost fewer writes to the map, and put more files in doubt after a crash.
// They're made larger than asked if the map wouldn't fit in a block.
pub fn format(file_count: u32, volume_id: u64, blocks_per_group: GroupSize = 8) fails Problem
    uses Device {
  block_count = u32.of(Device.block_count()) else fail Problem.device_too_large
  smallest_group = u32(layout.record_blocks_for(file_count).ceil_div(layout.max_groups))
  header = Header {
    volume_id,
    block_count,
    file_count,
    blocks_per_group: max(blocks_per_group, smallest_group),
    mount: 0,
  }

  if header.first_data_block() > block_count { fail Problem.device_too_small }
  if blocks.is_late() { fail Problem.too_late }

  // The old header goes first and the new one comes last, so half a volume is never mounted.
  var disk = Disk.erase_header()
  zeros = [u8(0); block_size]
  for block in layout.map_block..header.first_data_block() { blocks.write(block, zeros) }
  disk.flush()
  save_header(edit disk, header)
}

// Gives the volume another id, so that every earlier checkpoint is refused and every earlier mount
// is superseded. Run this on a device that was restored from an image, before mounting it. Choose
// the id at random, and choose another if the call has to be tried again.
pub fn renew_id(volume_id: u64) fails Problem uses Device {
  claim if succeeds {
    Device.write returned :done and after Device.write returned _ { Device.flush returned :done }
  }

  // It only writes the header that it found, with another id, so a power cut can't cost a file.
  claim before Device.write(block, written) {
    block == layout.header_block
      and any Device.read(asked, found) returned :done {
        asked == block and layout.renews(written, found, volume_id)
      }
  }

  var disk = Disk.new()
  header = load_header(edit disk)
  if header.volume_id == volume_id { fail Problem.same_volume_id }
  save_header(edit disk, Header { ..header, volume_id })
}

// Reads every record and name into memory, and recovers from a crash if there was one. An earlier
// mount of the device is superseded, and treated as crashed.
pub fn mount(options: Options = Options {}) -> Volume fails Problem uses Device {
  claim if succeeds {
    result.timeline.tick == options.tick and result.max_age == options.max_age
  }

  claim if succeeds {
    result.timeline.were_all_looked_at() == (result.header.mount > 1)
  }

  claim if succeeds { result.is_started() }
  claim never uses Device except [load, Volume.start]

  // The laws about a crash speak of what `load` returns, so the caller has to get just that.
  claim if succeeds {
    any load(_) returned loaded { result.has_same_files(loaded) }
  }

  var volume = load(options)
  volume.start()
  volume
}

// Dropping a volume without this is the same as a crash.
pub fn Volume.unmount(take self) fails Problem uses Device {
  claim never uses Device except [Volume.sync]

  // A refusal would lose the held times, so even a late task tries.
  as_cleanup(() => @sync())
}

// Reads a volume for its next mount, and doubts the files that a crash may have left stale.
internal fn load(options: Options) -> Volume {
  claim Device.write never called
  claim if succeeds { result.is_just_loaded() }
  claim if succeeds {
    result.timeline.tick == options.tick and result.max_age == options.max_age
  }

  claim if succeeds {
    result.timeline.were_all_looked_at() == (result.header.mount > 1)
  }

  var disk = Disk.new()
  var header = load_header(edit disk)
  header.mount = header.mount.checked_add(1) else fail Problem.too_many_mounts
  var volume = load_volume(disk, header, options)
  volume.doubt_marked_groups()
  volume.load_names()
  volume
}

fn load_header(edit disk: Disk) -> Header {
  if Device.block_count() == 0 { fail Problem.not_formatted }
  var bytes = [u8(0); block_size]
  disk.load(layout.header_block, edit bytes)
  header = layout.decode_header(bytes)
  if header.block_count > Device.block_count() { fail Problem.damaged }
  header
}

fn load_volume(take disk: Disk, header: Header, options: Options) -> Volume {
  proved require not disk.has_failed
  proved require disk.histories.size == 1 and disk.histories[0] == durable(disk.histories[0].latest)
  proved require layout.describes(disk.histories[0].latest, header)
  proved require layout.mount_in(disk.histories[0].latest) == Int(header.mount) - 1

  claim if succeeds { result.agrees_with_loaded_blocks() }
  claim if succeeds {
    result.header == header and result.max_age == options.max_age
  }

  claim if succeeds { result.timeline.tick == options.tick }
  claim if succeeds { result.timeline.were_all_looked_at() == (header.mount > 1) }

  map = stale_map.load(edit disk, header.group_count())
  var times = List<Times>(), storage = List<Storage?>(), vacant = Vacancies.new()
  var space = FreeSpace(header.first_data_block(), header.block_count)
  var bytes = [u8(0); block_size]
  for file in 0..Int(header.file_count) {
    invariant disk.loaded == first_record_block + file.ceil_div(records_per_block)
    invariant times.size == file and storage.size == file
    invariant disk.histories[layout.map_block] == durable(map.marks)
    invariant file == 0 or disk.histories[disk.loaded - 1] == durable(bytes)
    invariant every block in first_record_block..disk.loaded {
      disk.histories[block] == durable(disk.histories[block].latest)
    }

    invariant every done in 0..file {
      summary_in(disk.histories[first_record_block + done / records_per_block].latest, done)
        == layout.summarize(times[done], storage[done])
    }

    at = file % records_per_block * record_size
    if at == 0 {
      disk.load(first_record_block + file / records_per_block, edit bytes)
    }

    record = layout.decode_record(bytes[at..at + record_size])
    if record.times.mount >= header.mount { fail Problem.damaged }
    if record.storage is some(present) { space.adopt(present) } else { vacant.add(file) }
    times.push(record.times)
    storage.push(record.storage)
  }

  Volume {
    disk,
    header,
    max_age: options.max_age,
    timeline: Timeline(times, header.mount, options.tick),
    backlog: Backlog(header.record_blocks()),
    stale_map: map,
    storage,
    vacant,
    space,
  }
}

// Moves the doubt from the map to the times of each marked group, where it lasts through any number
// of mounts once they're saved. Vacant records are doubted too, since a crash may undo a `create`.
fn Volume.doubt_marked_groups(edit self) {
  claim every file in 0..@storage.size {
    if @stale_map.has(@header.group_of(file)) {
      @timeline.is_doubted(file)
    } else {
      @timeline.peek(file) == (old @timeline).peek(file)
    }
  }

  for record_block in 0..@header.record_blocks() {
    invariant every file in 0..@storage.size {
      if file / records_per_block < record_block and @stale_map.has(@header.group_of(file)) {
        @timeline.is_doubted(file)
      } else {
        @timeline.peek(file) == (old @timeline).peek(file)
      }
    }

    if not @stale_map.is_marked(record_block / @header.blocks_per_group) { continue }
    (first_file, end_file) = @header.files_of(record_block)
    @backlog.hold_change(record_block, Moment.epoch())
    @timeline.doubt_range(first_file, end_file)
  }
}

// Reads the tree, and removes a file that a crash left half replaced. The move marked its group, so
// it's in doubt, and `start` saves its record before anything can use its number or its space.
fn Volume.load_names(edit self) {
  (names, replaced) = name_blocks.load(@storage)
  @tree = names
  for file in replaced {
    if not @backlog.has_change(file / records_per_block) { fail Problem.damaged }
    @space.release(@storage_of(file))
    @set_storage(file, none)
  }
}

// Makes a mount's first writes.
internal fn Volume.start(edit self) {
  claim if succeeds { @is_started() }
  claim @has_same_files(old self)

  // The header that `check_can_write` looks for isn't there yet.
  @check_not_ended()
  @begin_writing()

  // The mount's number is durable before any record or caller has it, so it's never used twice.
  save_header(edit @disk, @header)
  @end_writing()
  if @stale_map.groups().is_empty() { return }

  // Any earlier mount is superseded by now, so it's too far along to refuse a late task.
  as_cleanup(() => @sync()) catch :too_late { fail Problem.out_of_time }
}

fn save_header(edit disk: Disk, header: Header) {
  proved require not disk.has_failed

  disk.write(layout.header_block, layout.encode_header(header))
  disk.flush()
}
