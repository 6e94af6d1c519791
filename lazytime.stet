// A small file system that keeps access and change times in memory, and saves them alongside other
// work. A volume lives on the `Device` that surrounds each call.

pub module

part backups, mounting, naming, saving_times, specs

import ./device { Device, block_size }
import ./inner/backlog { Backlog }
import ./inner/blocks
import ./inner/disk { Block, Disk, History, durable }
import ./inner/extents { FreeSpace }
import ./inner/layout {
  Contents, Header, Sector, Summary, first_record_block, record_size, records_per_block, summary_in,
}
import ./inner/name_blocks
import ./inner/paths
import ./inner/problem
import ./inner/stale_map { StaleMap }
import ./inner/timeline { Position, Timeline, Times }
import ./inner/tree { Link, Tree }
import ./inner/vacancies { Vacancies }

// Every write to a formatted volume goes through a Disk, which is where the proofs see it.
claim never uses Device.write except [Disk.write, Disk.write_contents, format]
claim never uses name_blocks.save except [Volume.save_name]

pub type Problem = problem.Problem

// A Duration above zero.
pub type Tick = timeline.Tick

// Microseconds since the start of 1970.
pub type Stamp = timeline.Stamp

// A file's or a folder's place among the records. As with an inode, a new one may get a removed
// one's number.
pub type FileNumber = Size

// Either `:file` or `:folder`.
pub type Kind = tree.Kind

// 1 to 255 bytes of text, with no slash or zero byte, and neither `.` nor `..`.
pub type Name = paths.Name

// A `name`, and the number of the `folder` that it's in, which is none for the top one.
pub type Place = tree.Place

// A `name` in a folder's listing, with its `number` and `kind`.
pub type Entry = tree.Entry

// A number of record blocks, each of which holds 32 files' records.
pub type GroupSize = layout.GroupSize

pub const max_file_size = layout.max_file_size

pub data Status {
  size: Size,
  accessed: Stamp,
  changed: Stamp,
  // Whether a crash may have lost a later change time. The file's next change clears this.
  may_be_stale: Bool = false,
}

pub unique type Volume {
  disk: Disk,
  header: Header,
  max_age: Duration,
  timeline: Timeline,
  backlog: Backlog,
  stale_map: StaleMap,
  contents: List<Contents?>,
  vacant: Vacancies,
  space: FreeSpace,
  tree: Tree = Tree.new(),
  // This is set while the disk is being changed, so it stays set if that fails. Memory and disk may
  // then disagree, and a flush that's tried again can succeed without the writes that it lost.
  needs_remount: Bool = false,
  // Whether a call has found that the device is no longer this mount's.
  is_superseded: Bool = false,
}
  claim @timeline.file_count() == @header.file_count and @contents.size == @header.file_count
  claim @timeline.mount == @header.mount
  claim every file: Size {
    @vacant.has(file) == (file < @contents.size and @contents[file] is none)
  }
  claim @disk.loaded == @header.first_data_block()
  claim @stale_map.group_count() == @header.group_count()

  // These hold even when a call fails, and the power can fail at any call to the device. So
  // wherever it does, each file's group is marked on disk, or its record there agrees with memory.
  claim @stale_map.is_durable(@disk)
  claim every file in 0..@contents.size {
    @stale_map.has(@header.group_of(file))
      or every version in @history_of(file).versions { summary_in(version, file) == @summary(file) }
  }

  claim every version in @disk.histories[layout.header_block].versions {
    layout.describes(version, @header) and layout.mount_in(version) >= Int(@header.mount) - 1
  }

  // The backlog knows of each record that has fallen behind memory, and keeps its group marked.
  claim every file in 0..@contents.size {
    @backlog.has_change(file / records_per_block)
      or summary_in(@history_of(file).latest, file) == @summary(file)
  }
  claim every block in 0..@header.record_blocks() {
    if @backlog.has_change(block) { @stale_map.has(block / @header.blocks_per_group) }
  }

  claim if @disk.has_failed or @is_superseded { @needs_remount }
  claim every pub method {
    if old @needs_remount { fails and @needs_remount }
  }
  claim every pub method {
    if old @is_superseded { fails Problem.superseded and @is_superseded }
  }

  // A call only writes, flushes or reads a file's bytes once it has found its own mount's header on
  // the device. `start` is what puts that there. The helpers that write have rules of their own on
  // these calls, without which the prover reads through them and runs out of time.
  claim every pub method except [start] {
    before Device.write { has_found((old self).header) }
  }
  claim every pub method except [start] {
    before Device.flush { has_found((old self).header) }
  }
  claim every pub method {
    before Device.read(block, _) { block == layout.header_block or has_found((old self).header) }
  }

  // Until then it doesn't succeed or refuse either, since all that it remembers may be out of date.
  // The exceptions are the questions that README.md says are answered from memory.
  claim every pub method except [
    start,
    stat,
    files,
    stale_files,
    look_up,
    kind_of,
    place_of,
    path_of,
  ] {
    has_found((old self).header)
      or fails Problem.superseded
      or fails Problem.needs_remount
      or fails Problem.device_failed
      or fails Problem.too_late
  }

  // A call that's refused for being late costs nothing, not even the mount.
  claim every pub method {
    if fails Problem.too_late { identical(self, old self) }
  }

  claim every method { @header == old @header and @max_age == old @max_age }
  claim every method {
    if (old self).is_started() { @is_started() }
  }
  claim every method { @timeline.follows(old @timeline) }
  claim every method except [stat, changes_since, folder_changes_since, take_checkpoint] {
    @timeline.has_no_look_since(old @timeline)
  }
  claim every pub method except [make, move, remove] { identical(@tree, old @tree) }

// Makes an empty file that has no name, with the lowest free number.
pub fn Volume.create(edit self, now: Moment) -> FileNumber fails Problem uses Device {
  claim if succeeds {
    (old @contents)[result] is none and @contents[result] == Contents {}
  }

  claim if succeeds { @timeline.is_change_of(old @timeline, result, now) }
  claim if succeeds { is_later_if_seen(old @timeline, @timeline, result) }
  claim if succeeds {
    @timeline.peek(result).accessed == @timeline.peek(result).changed
  }

  claim before blocks.write(block, _) {
    block == layout.map_block or Volume.begin_change returned _
  }

  claim if succeeds {
    every Volume.begin_change(file: begun) returned _ { begun == result }
  }

  @check_changeable()
  file = @lowest_vacant()
  @begin_change(file, now)
  _ = @timeline.note_access(file, now)
  @save_record(file, Contents {})
  @end_writing()
  file
}

// Removes a file or an empty folder, and frees its name. This never needs free space.
pub fn Volume.remove(edit self, file: FileNumber, now: Moment) fails Problem uses Device {
  claim if succeeds {
    if (old @tree).folder_of(file) is some(folder) {
      any between: Timeline {
        between.is_change_of(old @timeline, folder, now)
          and @timeline.is_change_of(between, file, now)
      }
    } else {
      @timeline.is_change_of(old @timeline, file, now)
    }
  }

  claim if succeeds { @timeline.has_changed(old @timeline, file) }
  claim if succeeds { is_later_if_seen(old @timeline, @timeline, file) }
  claim @has_stamped_names_since(old self)
  claim FreeSpace.grow never called
  claim before blocks.write(block, _) {
    block == layout.map_block
      or (Volume.note_change(file: file) returned _
        and if (old @tree).folder_of(file) is some(folder) {
          Volume.note_change(file: folder) returned _
        })
  }

  @check_changeable()
  _ = @contents_of(file)
  if @tree.has_names_in(file) { fail Problem.folder_not_empty }
  @begin_writing()
  if @tree.folder_of(file) is some(folder) { @note_change(folder, now) }
  @note_change(file, now)
  @discard(file)
  @end_writing()
}

// Fills as much of `into` as the file has from `at` on, and returns how many bytes that was. The
// new access time stays in memory.
pub fn Volume.read(edit self, file: FileNumber, at: Size, edit into: [u8], now: Moment) -> Size
    fails Problem uses Device {
  claim Device.write never called
  claim Device.flush never called
  claim if succeeds {
    @timeline.peek(file).accessed == (old @timeline).plain_stamp(now)
  }

  @check_usable()
  @check_newest()
  contents = @file_contents_of(file)
  start = min(at, contents.size)
  length = min(into.size, contents.size - start)
  extents.read(contents, start, edit into[..length])
  @note_access(file, now)
  length
}

pub fn Volume.read_all(edit self, file: FileNumber, now: Moment) -> List<u8> fails Problem
    uses Device {
  claim Device.write never called
  claim Device.flush never called
  claim if succeeds { result.size == @contents[file]?.size }
  claim if succeeds {
    @timeline.peek(file).accessed == (old @timeline).plain_stamp(now)
  }

  @check_usable()
  @check_newest()
  contents = @file_contents_of(file)
  var bytes = List.filled(contents.size, u8(0))
  extents.read(contents, 0, edit bytes)
  @note_access(file, now)
  bytes
}

// Stores bytes at `at`, after zeros if that's past the end. Unless the file grows, its record isn't
// written, and the new change time stays in memory.
pub fn Volume.write(edit self, file: FileNumber, at: Size, bytes: [u8], now: Moment) fails Problem
    uses Device {
  claim if succeeds and not bytes.is_empty() { @timeline.is_change_of(old @timeline, file, now) }
  claim if Disk.write_contents called { @timeline.is_change_of(old @timeline, file, now) }
  claim if succeeds and not bytes.is_empty() { is_later_if_seen(old @timeline, @timeline, file) }
  claim before blocks.write(block, _) {
    block == layout.map_block or Volume.begin_change(file: file) returned _
  }

  claim if old @contents.get(file) is some(some(before)) and at + bytes.size <= before.size {
    Volume.save_block never called
  }

  claim before Volume.save_record {
    extents.write returned _ and after extents.write returned _ { Disk.flush returned _ }
  }

  @check_changeable()
  contents = @file_contents_of(file)
  if bytes.is_empty() { return }
  if at + bytes.size > contents.size { return @grow(file, contents, at, bytes, now) }

  @begin_change(file, now)
  extents.write(@disk, contents, contents.size, at, bytes)
  @end_writing()
}

// Cuts a file short, or extends it with zeros.
pub fn Volume.resize(edit self, file: FileNumber, size: Size, now: Moment) fails Problem
    uses Device {
  claim if succeeds and old @contents[file] is some(before) and before.size != size {
    @timeline.is_change_of(old @timeline, file, now)
      and is_later_if_seen(old @timeline, @timeline, file)
  }

  claim if Disk.write_contents called { @timeline.is_change_of(old @timeline, file, now) }
  claim before blocks.write(block, _) {
    block == layout.map_block or Volume.begin_change(file: file) returned _
  }

  claim before Volume.save_record {
    if old @contents.get(file) is some(some(before)) and size > before.size {
      extents.write returned _ and after extents.write returned _ { Disk.flush returned _ }
    }
  }

  @check_changeable()
  contents = @file_contents_of(file)
  if size == contents.size { return }
  if size > contents.size { return @grow(file, contents, size, [], now) }

  @begin_change(file, now)
  @save_record(file, Contents { ..contents, size })
  @release_blocks(contents, size)
  @end_writing()
}

// Counts as a change to a file, but leaves its contents alone.
pub fn Volume.touch(edit self, file: FileNumber, now: Moment) fails Problem uses Device {
  claim if succeeds { @timeline.is_change_of(old @timeline, file, now) }
  claim if succeeds { is_later_if_seen(old @timeline, @timeline, file) }
  claim before blocks.write(block, _) { block == layout.map_block }

  @check_changeable()
  _ = @contents_of(file)
  @begin_change(file, now)
  @end_writing()
}

// Returns a file's size and times. Its next change will have a strictly later change time.
pub fn Volume.stat(edit self, file: FileNumber) -> Status fails Problem {
  claim if succeeds {
    result.changed == @timeline.peek(file).changed and @timeline.was_looked_at(file)
  }

  claim @timeline.were_all_looked_at() == (old @timeline).were_all_looked_at()
  claim every other: Size {
    other == file or @timeline.was_looked_at(other) == (old @timeline).was_looked_at(other)
  }

  size = @contents_of(file).size
  times = @timeline.look(file)
  Status {
    size,
    accessed: times.accessed,
    changed: times.changed,
    may_be_stale: times.may_be_stale,
  }
}

// Returns the number of every file and folder, in order.
pub fn Volume.files(self) -> List<FileNumber> fails Problem {
  @check_usable()
  @vacant.in_use(@contents.size)
}

// Returns the files whose change time a crash may have left stale, in order.
pub fn Volume.stale_files(self) -> List<FileNumber> fails Problem {
  claim if succeeds {
    every file, contents in @contents {
      result.has(file) == (contents is not none and @timeline.times_of(file).may_be_stale)
    }
  }

  @files().filter(file => @timeline.peek(file).may_be_stale)
}

fn Volume.check_usable(self) {
  if @is_superseded { fail Problem.superseded }
  if @needs_remount { fail Problem.needs_remount }
}

fn Volume.check_newest(edit self) {
  claim if succeeds { has_found(@header) and identical(self, old self) }
  claim fails Problem.superseded or identical(self, old self)
  claim succeeds
    or fails Problem.superseded
    or fails Problem.device_failed
    or fails Problem.too_late

  if is_on_device(@header) { return }
  @is_superseded = true
  @needs_remount = true
  fail Problem.superseded
}

// A call that may write begins with this, ahead of any refusal. If the device fails here, that ends
// the mount, as it would later in the call.
fn Volume.check_changeable(edit self) {
  claim if succeeds {
    has_found(@header) and identical(self, old self) and not @needs_remount
  }

  claim if old @is_superseded { fails Problem.superseded and @is_superseded }
  claim if old @needs_remount { fails and @needs_remount }
  claim if fails Problem.too_late { identical(self, old self) }
  claim @has_same_files(old self)
  claim succeeds
    or fails Problem.superseded
    or fails Problem.needs_remount
    or fails Problem.device_failed
    or fails Problem.too_late

  @check_usable()
  {
    @check_newest()
    check_in_time()
  } catch :device_failed {
    @needs_remount = true
    fail Problem.device_failed
  }
}

fn Volume.contents_of(self, file: FileNumber) -> Contents {
  @check_usable()
  if file >= @contents.size { fail Problem.no_such_file }
  @contents[file] else fail Problem.no_such_file
}

// The same, for a call that a folder refuses.
fn Volume.file_contents_of(self, file: FileNumber) -> Contents {
  contents = @contents_of(file)
  if @tree.kind_of(file) == :folder { fail Problem.is_a_folder }
  contents
}

fn Volume.lowest_vacant(self) -> FileNumber { @vacant.lowest() else fail Problem.no_free_record }

// Nothing may refuse a call after this, since any failure ends the mount.
fn Volume.begin_writing(edit self) {
  proved require not @needs_remount

  claim @is_writing() and @has_same_files(old self)

  @needs_remount = true
}

fn Volume.end_writing(edit self) {
  proved require not @disk.has_failed and not @is_superseded

  @needs_remount = false
}

// Extends a file so that it ends with `bytes`, which start at `at`.
fn Volume.grow(
  edit self,
  file: FileNumber,
  contents: Contents,
  at: Size,
  bytes: [u8],
  now: Moment,
) {
  proved require file < @contents.size and not @needs_remount

  claim never fails Problem.too_late
  claim before Device.write { not old @needs_remount }
  claim before Device.flush { not old @needs_remount }
  claim before Device.read { not old @needs_remount }
  claim if succeeds or Disk.write_contents called {
    @timeline.is_change_of(old @timeline, file, now)
  }

  claim before blocks.write(block, _) {
    block == layout.map_block or Volume.begin_change(file: file) returned _
  }

  claim before Volume.save_record {
    extents.write returned _ and after extents.write returned _ { Disk.flush returned _ }
  }

  size = layout.FileSize.of(at + bytes.size) else fail Problem.file_too_large
  grown = @space.grow(contents, size)
  @begin_change(file, now)
  extents.write(@disk, grown, contents.size, at, bytes)

  // If the record got there first, a crash would show the new blocks' old bytes.
  @disk.flush()
  @save_record(file, grown)
  @end_writing()
}

// Makes a number vacant, and frees its blocks and its name.
fn Volume.discard(edit self, file: FileNumber) {
  proved require @is_writing() and @backlog.has_change(file / records_per_block)

  claim never fails Problem.too_late
  claim if succeeds { @is_writing() and @contents[file] is none }
  claim identical(@timeline, old @timeline)
  claim if (old @tree).link_of(file) is none { identical(@tree, old @tree) }
  claim every other: Size {
    @tree.link_of(other) == (old @tree).link_of(other)
      or (other == file and @tree.link_of(other) is none)
  }

  claim before Device.read { (old self).is_writing() }
  claim before Device.write { (old self).is_writing() }
  claim before Device.flush { (old self).is_writing() }

  contents = @contents[file] else panic("the number isn't vacant")
  @save_record(file, none)
  @release_blocks(contents, 0)
  if contents.name_sector is some(sector) { @release_name(file, sector) }
}

// Frees the blocks that a file's record has just given up.
fn Volume.release_blocks(edit self, old_contents: Contents, size: layout.FileSize) {
  proved require @is_writing()

  claim never fails Problem.too_late
  claim if succeeds { @is_writing() }
  claim before FreeSpace.shrink { Disk.flush returned _ }

  if extents.extent_count(size) == extents.extent_count(old_contents.size) { return }

  // Until that record is durable, a crash would give the blocks back to this file.
  @disk.flush()
  @space.shrink(old_contents, size)
}

// Whatever supersedes a mount changes the header before any other block.
fn is_on_device(header: Header) -> Bool {
  claim if succeeds and result { has_found(header) }

  var bytes = [u8(0); block_size]
  blocks.read(layout.header_block, edit bytes) catch :too_late {
    // Being superseded comes ahead of being late. But nothing here may cost a late call the mount.
    blocks.read_even_if_late(layout.header_block, edit bytes) catch _ { fail Problem.too_late }
  }

  found = layout.decode_header(bytes) catch _ { return false }
  found == header
}

// Refuses a late task, which might not have the time to finish a change. Having read the header
// doesn't show that it's in time, since a task that was busy at its deadline gets one more call.
fn check_in_time() {
  var bytes = [u8(0); block_size]
  blocks.read(layout.map_block, edit bytes)
}
