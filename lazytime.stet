// A small file system that keeps access and change times in memory, and saves them alongside other
// work. A volume lives on the `Device` that surrounds each call.
//
// This file has the volume, and the claims that hold for all of its calls. The rest is in parts:
//
//     mounting       format, renew_id, mount and unmount
//     checks         a mount's states, and what a call checks first
//     files          the calls on a file, by its number
//     naming         the calls on paths and folders
//     backups        the lists of what has changed
//     saving_times   flush_aged, the syncs, and how a time is held until then
//     specs          the terms that the claims use

pub module

part mounting, checks, files, naming, backups, saving_times, specs

import ./device { Device, block_size }
import ./inner/backlog { Backlog }
import ./inner/blocks
import ./inner/disk { Block, Disk, History, durable }
import ./inner/extents
import ./inner/free_space { FreeSpace }
import ./inner/layout {
  Header, Sector, Storage, Summary, first_record_block, record_size, records_per_block, summary_in,
}
import ./inner/name_blocks
import ./inner/paths
import ./inner/problem
import ./inner/stale_map { StaleMap }
import ./inner/timeline { Position, Timeline, Times }
import ./inner/tree { Link, Tree }
import ./inner/vacancies { Vacancies }

// Every write to a formatted volume goes through a Disk, which is where the proofs see it.
claim never uses Device.write except [Disk.write, Disk.write_contents, format]
claim never uses name_blocks.save except [Volume.save_name]

pub type Problem = problem.Problem

// A Duration above zero.
pub type Tick = timeline.Tick

// Microseconds since the start of 1970.
pub type Stamp = timeline.Stamp

// A file's or a folder's place among the records. As with an inode, a new one may get a removed
// one's number.
pub type FileNumber = Size

// Either `:file` or `:folder`.
pub type Kind = tree.Kind

// 1 to 255 bytes of text, with no slash or zero byte, and neither `.` nor `..`.
pub type Name = paths.Name

// A `name`, and the number of the `folder` that it's in, which is none for the top one.
pub type Place = tree.Place

// A `name` in a folder's listing, with its `number` and `kind`.
pub type Entry = tree.Entry

// A number of record blocks, each of which holds 32 files' records.
pub type GroupSize = layout.GroupSize

pub const max_file_size = layout.max_file_size

pub unique type Volume {
  disk: Disk,
  header: Header,
  max_age: Duration,
  timeline: Timeline,
  backlog: Backlog,
  stale_map: StaleMap,
  // This is none for a vacant number.
  storage: List<Storage?>,
  vacant: Vacancies,
  space: FreeSpace,
  tree: Tree = Tree.new(),
  state: MountState = :ready,
}
  claim @timeline.file_count() == @header.file_count and @storage.size == @header.file_count
  claim @timeline.mount == @header.mount
  claim every file: Size {
    @vacant.has(file) == (file < @storage.size and @storage[file] is none)
  }
  claim @disk.loaded == @header.first_data_block()
  claim @stale_map.group_count() == @header.group_count()

  // These hold even when a call fails, and the power can fail at any call to the device. So
  // wherever it does, each file's group is marked on disk, or its record there agrees with memory.
  claim @stale_map.is_durable(@disk)
  claim every file in 0..@storage.size {
    @stale_map.has(@header.group_of(file))
      or every version in @history_of(file).versions { summary_in(version, file) == @summary(file) }
  }

  claim every version in @disk.histories[layout.header_block].versions {
    layout.describes(version, @header) and layout.mount_in(version) >= Int(@header.mount) - 1
  }

  // The backlog knows of each record that has fallen behind memory, and keeps its group marked.
  claim every file in 0..@storage.size {
    @backlog.has_change(file / records_per_block)
      or summary_in(@history_of(file).latest, file) == @summary(file)
  }
  claim every block in 0..@header.record_blocks() {
    if @backlog.has_change(block) { @stale_map.has(block / @header.blocks_per_group) }
  }

  // A mount that has ended stays that way.
  claim if @disk.has_failed { @state != :ready }
  claim every pub method {
    if old @state != :ready { fails and @state == old @state }
  }
  claim every pub method {
    if old @state == :superseded { fails Problem.superseded }
  }

  // A call only writes, flushes or reads a file's bytes once it has found its own mount's header on
  // the device. `start` is what puts that there.
  claim every pub method except [start] {
    before Device.write { has_found((old self).header) }
  }
  claim every pub method except [start] {
    before Device.flush { has_found((old self).header) }
  }
  claim every pub method {
    before Device.read(block, _) { block == layout.header_block or has_found((old self).header) }
  }

  // Until then it doesn't succeed or refuse either, since all that it remembers may be out of date.
  // The exceptions are the questions that README.md says are answered from memory.
  claim every pub method except [
    start,
    stat,
    files,
    stale_files,
    look_up,
    kind_of,
    place_of,
    path_of,
  ] {
    has_found((old self).header)
      or fails Problem.superseded
      or fails Problem.needs_remount
      or fails Problem.device_failed
      or fails Problem.too_late
  }

  // A call that's refused for being late costs nothing, not even the mount.
  claim every pub method {
    if fails Problem.too_late { identical(self, old self) }
  }

  claim every method { @header == old @header and @max_age == old @max_age }
  claim every method {
    if (old self).is_started() { @is_started() }
  }
  claim every method { @timeline.follows(old @timeline) }
  claim every method except [stat, changes_since, folder_changes_since, take_checkpoint] {
    @timeline.has_no_look_since(old @timeline)
  }
  claim every pub method except [make, move, remove] { identical(@tree, old @tree) }
