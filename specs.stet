// The terms that this module's claims and proved.stet use, and the lemmas about a crash.
part of lazytime

// Lets the laws in proved.stet speak of a volume's times.
internal spec fn Volume.times(self) -> Timeline { @timeline }

// Lets them compare a number's kind, folder and name, even if it's vacant.
internal fn Volume.link_of(self, file: Size) -> read Link? { @tree.link_of(file) }

// Whether a backup that has this checkpoint has to hear of this file.
internal spec fn Volume.owes(self, file: Size, checkpoint: Checkpoint) -> Bool {
  file < @timeline.file_count()
    and (@timeline.times_of(file).mount, Int(@timeline.times_of(file).changed))
      > (checkpoint.mount, Int(checkpoint.stamp))
}

// Whether a number is the folder at this path, or is in it at any depth.
internal spec fn Volume.is_inside(self, file: Size, path: Str) -> Bool {
  folder = @tree.find_folder(path) catch _ { return false }
  @tree.is_inside(file, folder)
}

// Whether a number is one of a checkpoint's folders, or is now in one of them.
internal spec fn Volume.is_covered_by(self, file: Size, checkpoint: FolderCheckpoint) -> Bool {
  @tree.is_covered_by(file, checkpoint.folders)
}

// Whether a backup of a folder has to hear of a number that's now inside it, or now isn't.
internal spec fn Volume.owes_folder(
  self,
  file: Size,
  is_inside: Bool,
  last: FolderCheckpoint?,
) -> Bool {
  since = last else return is_inside
  @owes(file, since.point) or is_inside != @is_covered_by(file, since)
}

// Whether every change to come will be after this checkpoint, in this mount or a later one.
internal spec fn Volume.is_past(self, checkpoint: Checkpoint) -> Bool {
  given = (checkpoint.mount, checkpoint.stamp)
  reached = (@timeline.mount, @timeline.latest)
  checkpoint.volume_id == @header.volume_id
    and (given < reached or (given == reached and @timeline.were_all_looked_at()))
    and (checkpoint.mount < @header.mount or @is_started())
}

// If someone had looked at the file's change time, it's now strictly later.
spec fn is_later_if_seen(before: Timeline, after: Timeline, file: Size) -> Bool {
  if before.was_looked_at(file) {
    file < after.file_count() and after.times_of(file).changed > before.times_of(file).changed
  } else {
    true
  }
}

// Whether each number whose name differs has been stamped as changed since `before`, along with the
// folders that it was in and is in.
internal spec fn Volume.has_stamped_names_since(self, before: Volume) -> Bool {
  every file: Size {
    if @tree.link_of(file) != before.tree.link_of(file) {
      @timeline.has_changed(before.timeline, file)
        and (if before.tree.folder_of(file) is some(left) {
          @timeline.has_changed(before.timeline, left)
        })
        and (if @tree.folder_of(file) is some(entered) {
          @timeline.has_changed(before.timeline, entered)
        })
    }
  }
}

// Whether each number that changes, if this one is put in this place, has been stamped since
// `before`.
spec fn Volume.has_stamped(self, before: Volume, file: Size, place: Place) -> Bool {
  every other: Size {
    if before.tree.is_changed_by(file, place, other) {
      @timeline.has_changed(before.timeline, other)
    }
  }
}

// Whether a crash would put in doubt each number that changes if this one is put in this place.
spec fn Volume.has_marked(self, file: Size, place: Place) -> Bool {
  every other: Size {
    if @tree.is_changed_by(file, place, other) {
      other < @storage.size and @stale_map.has(@header.group_of(other))
    }
  }
}

// Whether this call has read the device's header, and found this id and this mount's number there.
spec fn has_found(header: Header) -> Bool {
  any Device.read(block, bytes) returned :done {
    block == layout.header_block
      and layout.describes(bytes, header)
      and layout.mount_in(bytes) == header.mount
  }
}

// Whether a change is under way, and nothing has stopped it.
spec fn Volume.is_writing(self) -> Bool { @state == :writing and not @disk.has_failed }

// A file's change time and size, as they stand in memory.
spec fn Volume.summary(self, file: Size) -> Summary {
  require file < @timeline.file_count() and file < @storage.size

  layout.summarize(@timeline.times_of(file), @storage[file])
}

spec fn Volume.history_of(self, file: Size) -> History {
  require first_record_block + file / records_per_block < @disk.histories.size

  @disk.histories[first_record_block + file / records_per_block]
}

// Whether this mount's number is durable.
internal spec fn Volume.is_started(self) -> Bool {
  every version in @disk.histories[layout.header_block].versions {
    layout.mount_in(version) >= @header.mount
  }
}

spec fn Volume.agrees_with_loaded_blocks(self) -> Bool {
  layout.mount_in(@disk.histories[layout.header_block].latest) == Int(@header.mount) - 1
    and @stale_map.marks == @disk.histories[layout.map_block].latest
}

internal spec fn Volume.is_just_loaded(self) -> Bool {
  @agrees_with_loaded_blocks() and every file in 0..@storage.size {
    if @stale_map.has(@header.group_of(file)) { @timeline.is_doubted(file) }
  }
}

// Whether each number has the same times, doubt, storage and name in both.
spec fn Volume.has_same_files(self, other: Volume) -> Bool {
  @header == other.header
    and identical(@timeline, other.timeline)
    and @storage == other.storage
    and identical(@tree, other.tree)
}

// Whether each backup that had to hear of a file still has to, and still will of changes to come.
internal spec fn Volume.keeps_debts_of(self, before: Volume) -> Bool {
  every checkpoint: Checkpoint {
    if before.is_past(checkpoint) {
      @is_past(checkpoint) and every file: Size {
        if before.owes(file, checkpoint) { @owes(file, checkpoint) }
      }
    }
  }
}

// Whether `next` read what a power cut could have left of this volume.
internal spec fn Volume.could_leave(self, next: Volume) -> Bool { @disk.could_leave(next.disk) }

// After a crash, each file is either in doubt, or has just the change time and size that it had in
// memory.
internal proof fn crash_hides_nothing(before: Volume, after: Volume) {
  require after.is_just_loaded() and before.could_leave(after)

  claim after.header == Header { ..before.header, mount: after.header.mount }
  claim after.header.mount >= Int(before.header.mount) + if before.is_started() { 1 } else { 0 }
  claim every file in 0..before.storage.size {
    after.timeline.is_doubted(file) or after.summary(file) == before.summary(file)
  }

  header_survives(before, after)
  prove every file in 0..before.storage.size {
    after.timeline.is_doubted(file) or after.summary(file) == before.summary(file)
  } by {
    file_survives(before, after, file)
  }
}

internal proof fn crash_keeps_debts(before: Volume, after: Volume) {
  require after.is_just_loaded() and before.could_leave(after)

  claim after.keeps_debts_of(before)

  crash_hides_nothing(before, after)
}

proof fn header_survives(before: Volume, after: Volume) {
  require after.is_just_loaded() and before.could_leave(after)

  claim after.header == Header { ..before.header, mount: after.header.mount }
  claim after.header.mount >= Int(before.header.mount) + if before.is_started() { 1 } else { 0 }

  found = after.disk.histories[layout.header_block].latest
  version = before.disk.histories[layout.header_block].source_of(found, 0)
  prove found[..32] == version[..32]
}

proof fn file_survives(before: Volume, after: Volume, file: Size) {
  require after.is_just_loaded() and before.could_leave(after)
  require after.header == Header { ..before.header, mount: after.header.mount }
  require file < before.storage.size

  claim after.timeline.is_doubted(file) or after.summary(file) == before.summary(file)

  group = before.header.group_of(file)
  if before.stale_map.has(group) {
    stale_map.mark_survives(before.disk.histories[layout.map_block], after.stale_map.marks, group)
  } else {
    layout.record_survives(
      before.history_of(file),
      after.history_of(file).latest,
      file,
      before.summary(file),
    )
  }
}
