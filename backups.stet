// The lists that tell a backup what has changed, on the whole volume or in one folder.
part of lazytime

// A point in one volume's history. A backup keeps it, and passes it to the next `changes_since`.
pub data Checkpoint { volume_id: u64, mount: u32, stamp: Stamp }

// Both lists are in order. After a crash they may have more than really changed, but never less.
pub data Changes {
  // The files that may have been created or changed.
  present: List<FileNumber>,
  // The numbers that may have had a file, and have none now.
  gone: List<FileNumber>,
  checkpoint: Checkpoint,
}

// A point in one folder's history. A backup keeps it, and passes it to the next
// `folder_changes_since`.
pub data FolderCheckpoint {
  point: Checkpoint,
  // The folder, and those inside it that held anything. The top folder is none. Moving a folder
  // changes nothing in it, so only this can tell that its contents have come in or left.
  folders: Set<FileNumber?>,
}

// Both lists are in order. After a crash they may have more than really changed, but never less.
pub data FolderChanges {
  // The numbers inside the folder that have come into it, or may have been created or changed.
  present: List<FileNumber>,
  // The numbers that may have been inside it, and aren't now.
  gone: List<FileNumber>,
  checkpoint: FolderCheckpoint,
}

// Lists the files that may differ from how they were at a checkpoint, or every file if there's none
// yet. Leave the volume alone until they've been copied, or one may be removed or replaced first.
pub fn Volume.changes_since(edit self, last: Checkpoint?) -> Changes fails Problem uses Device {
  claim Device.write never called
  claim Device.flush never called
  claim fails
    == (not device_has_header returned true or (last is some(since) and not @has_reached(since)))

  claim if old @state == :ready { device_has_header called }
  claim if fails Problem.foreign_checkpoint { last is some(since) and not @has_reached(since) }
  claim if fails and (old @state == :superseded or @state != :superseded) {
    identical(self, old self)
  }

  // This doesn't use `has_reached`, so that a slip there can't get past it.
  claim if succeeds and last is some(since) {
    since.volume_id == @header.volume_id
      and (since.mount, since.stamp) <= (result.checkpoint.mount, result.checkpoint.stamp)
  }

  claim if succeeds {
    @has_reached(result.checkpoint) and (@is_past(result.checkpoint) or not @is_started())
  }

  claim if succeeds {
    result.checkpoint.mount == @header.mount and result.checkpoint.stamp == @timeline.latest
  }

  claim if succeeds {
    every file, storage in @storage {
      is_listed = if last is some(since) { @owes(file, since) } else { storage is not none }
      result.present.has(file) == (is_listed and storage is not none)
        and result.gone.has(file) == (is_listed and storage is none)
    }
  }

  claim if succeeds {
    every file in result.present + result.gone { file < @storage.size }
  }

  // This comes first, or a newer mount's checkpoint would be called foreign and thrown away.
  @check_can_read()
  checkpoint = @take_checkpoint(last)
  since = last else return Changes { present: @files(), gone: [], checkpoint }
  var changes = Changes { present: [], gone: [], checkpoint }
  for file, storage in @storage {
    if not @may_have_changed(file, since) { continue }
    if storage is none { changes.gone.push(file) } else { changes.present.push(file) }
  }

  changes
}

// The same for one folder and all that's in it, at any depth. `last` comes from that path's last
// list, even if another folder has the path by now. Leave the volume alone until the list has been
// copied, or a number in it may be reused outside the folder.
pub fn Volume.folder_changes_since(edit self, path: Str, last: FolderCheckpoint?) -> FolderChanges
    fails Problem uses Device {
  claim Device.write never called
  claim Device.flush never called
  claim fails
    == (not device_has_header returned true
      or not Tree.find_folder returned _
      or (last is some(since) and not @has_reached(since.point)))

  claim if fails Problem.foreign_checkpoint {
    last is some(since) and not @has_reached(since.point)
  }

  claim if fails and (old @state == :superseded or @state != :superseded) {
    identical(self, old self)
  }

  claim every file in 0..@storage.size {
    @timeline.times_of(file) == (old @timeline).times_of(file)
  }

  claim if succeeds {
    @has_reached(result.checkpoint.point)
      and (@is_past(result.checkpoint.point) or not @is_started())
  }

  // Nothing outside is offered, and nothing inside is called gone, whatever `last` holds.
  claim if succeeds {
    (every file in result.present { @is_inside(file, path) })
      and every file in result.gone { not @is_inside(file, path) }
  }

  claim if succeeds {
    every file: Size {
      @is_covered_by(file, result.checkpoint) == @is_inside(file, path)
    }
  }

  claim if succeeds {
    every file in 0..@storage.size {
      is_inside = @is_inside(file, path)
      result.present.has(file) == (is_inside and @owes_folder(file, is_inside, last))
        and result.gone.has(file) == (not is_inside and @owes_folder(file, is_inside, last))
    }
  }

  claim if succeeds { result.present.is_sorted() and result.gone.is_sorted() }
  claim if succeeds {
    every file in result.present + result.gone { file < @storage.size }
  }

  @check_can_read()
  folders = @tree.folders_within(@tree.find_folder(path))
  point = @take_checkpoint(last?.point)
  var present = List<FileNumber>(), gone = List<FileNumber>()
  for file in 0..@storage.size {
    invariant present.is_sorted() and every done in present { done < file }
    invariant gone.is_sorted() and every done in gone { done < file }

    is_inside = @tree.is_covered_by(file, folders)

    // An unchanged number has the same folder as it had then, which tells whether it was inside.
    is_listed = if last is some(since) {
      @may_have_changed(file, since.point) or is_inside != @tree.is_covered_by(file, since.folders)
    } else {
      is_inside
    }

    if not is_listed { continue }
    if is_inside { present.push(file) } else { gone.push(file) }
  }

  FolderChanges { present, gone, checkpoint: FolderCheckpoint { point, folders } }
}

// Returns the checkpoint that follows a backup's last. That counts as a look at every file.
fn Volume.take_checkpoint(edit self, last: Checkpoint?) -> Checkpoint {
  if last is some(since) and not @has_reached(since) { fail Problem.foreign_checkpoint }
  position = @timeline.look_at_all()
  Checkpoint { volume_id: @header.volume_id, mount: position.mount, stamp: position.stamp }
}

// Going by a checkpoint of another volume, or of a later time, would skip changes.
fn Volume.has_reached(self, checkpoint: Checkpoint) -> Bool {
  checkpoint.volume_id == @header.volume_id
    and (checkpoint.mount, checkpoint.stamp) <= (@timeline.mount, @timeline.latest)
}

fn Volume.may_have_changed(self, file: FileNumber, since: Checkpoint) -> Bool {
  @timeline.is_after(file, Position { mount: since.mount, stamp: since.stamp })
}
