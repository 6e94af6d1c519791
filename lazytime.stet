// A small file system that keeps access and change times in memory, and saves them alongside other
// work. A volume lives on the `Device` that surrounds each call.

pub module

import bitset { BitSet }
import ./device { Device, block_size }
import ./inner/blocks
import ./inner/extents { FreeSpace }
import ./inner/layout { Contents, Header, first_record_block, record_size, records_per_block }
import ./inner/problem
import ./inner/timeline { Timeline, Times }

pub type Tick = timeline.Tick

pub type Problem = problem.Problem

// Microseconds since the start of 1970.
pub type Stamp = timeline.Stamp

// A file's place among the records. As with an inode, a new file may get a removed one's number.
pub type FileNumber = Size

pub const max_file_size = layout.max_file_size

pub data Options {
  // Times are rounded down to this, unless that would repeat one that someone has looked at.
  tick: Tick = 4ms,
}

pub data Status { size: Size, accessed: Stamp, changed: Stamp }

pub unique type Volume {
  header: Header,
  timeline: Timeline,
  contents: List<Contents?>,
  vacant: BitSet,
  // No record before this one is vacant.
  first_vacant: Size = 0,
  space: FreeSpace,
  // This is set while the disk is being changed, so it stays set if that fails. Memory and disk may
  // then disagree, and a flush that's tried again can succeed without the writes that it lost.
  needs_remount: Bool = false,
}

// Erases the device, and makes a volume with room for `file_count` files. The id tells it from
// other volumes, so choose it at random.
pub fn format(file_count: u32, volume_id: u64) fails Problem uses device.Device {
  block_count = u32.of(Device.block_count()) else fail Problem.device_too_large
  header = Header { volume_id, block_count, file_count, blocks_per_group: 1, mount: 0 }
  if header.first_data_block() > block_count { fail Problem.device_too_small }

  // The old header goes first and the new one comes last, so half a volume is never mounted.
  zeros = [u8(0); block_size]
  blocks.write(layout.header_block, zeros)
  blocks.flush()
  for block in layout.map_block..header.first_data_block() { blocks.write(block, zeros) }
  blocks.flush()
  save_header(header)
}

pub fn mount(options: Options = Options {}) -> Volume fails Problem uses device.Device {
  var header = load_header()
  header.mount = header.mount.checked_add(1) else fail Problem.too_many_mounts
  volume = load_volume(header, options)
  save_header(header)
  volume
}

// Makes an empty file, with the lowest free number.
pub fn Volume.create(edit self, now: Moment) -> FileNumber fails Problem uses device.Device {
  @check_usable()
  file = @vacant.first_from(@first_vacant) else fail Problem.no_free_record
  @change(file, now)
  _ = @timeline.note_access(file, now)
  @vacant.remove(file)
  @first_vacant = file + 1
  @save_record(file, Contents {})
  @needs_remount = false
  file
}

// Returns a file's size and times. Its next change will have a strictly later change time.
pub fn Volume.stat(edit self, file: FileNumber) -> Status fails Problem {
  size = @contents_of(file).size
  times = @timeline.look(file)
  Status { size, accessed: times.accessed, changed: times.changed }
}

// Returns the number of every file, in order.
pub fn Volume.files(self) -> List<FileNumber> fails Problem {
  @check_usable()
  @vacant.complement(@contents.size).list()
}

fn Volume.check_usable(self) {
  if @needs_remount { fail Problem.needs_remount }
}

fn Volume.contents_of(self, file: FileNumber) -> Contents {
  @check_usable()
  if file >= @contents.size { fail Problem.no_such_file }
  @contents[file] else fail Problem.no_such_file
}

// Every change to a file starts here, and its caller ends it by clearing `needs_remount`.
fn Volume.change(edit self, file: FileNumber, now: Moment) {
  @needs_remount = true
  @timeline.note_change(file, now)
}

fn Volume.save_record(edit self, file: FileNumber, contents: Contents?) {
  @contents[file] = contents
  @save_block(file / records_per_block)
}

// Writes a block of records from memory.
fn Volume.save_block(edit self, record_block: Size) {
  var bytes = [u8(0); block_size]
  first = record_block * records_per_block
  for file in first..min(first + records_per_block, @contents.size) {
    at = (file - first) * record_size
    layout.encode_record(@timeline.peek(file), @contents[file], edit bytes[at..at + record_size])
  }

  blocks.write(first_record_block + record_block, bytes)
}

fn save_header(header: Header) {
  blocks.write(layout.header_block, layout.encode_header(header))
  blocks.flush()
}

fn load_header() -> Header {
  if Device.block_count() == 0 { fail Problem.not_formatted }
  var bytes = [u8(0); block_size]
  blocks.read(layout.header_block, edit bytes)
  header = layout.decode_header(bytes)
  if header.block_count > Device.block_count() { fail Problem.damaged }
  header
}

fn load_volume(header: Header, options: Options) -> Volume {
  var times = List<Times>(), contents = List<Contents?>(), vacant = BitSet.new()
  var space = FreeSpace(header.first_data_block(), header.block_count)
  var bytes = [u8(0); block_size]
  for file in 0..Int(header.file_count) {
    at = file % records_per_block * record_size
    if at == 0 {
      blocks.read(first_record_block + file / records_per_block, edit bytes)
    }

    record = layout.decode_record(bytes[at..at + record_size])
    if record.times.mount >= header.mount { fail Problem.damaged }
    if record.contents is some(present) { space.adopt(present) } else { vacant.add(file) }
    times.push(record.times)
    contents.push(record.contents)
  }

  Volume { header, timeline: Timeline(times, header.mount, options.tick), contents, vacant, space }
}
