// The calls that give files and folders names, and find them by name.
//
// A change to the tree takes effect in a write to one sector. The group of every number that it
// changes is marked first, and it's flushed before the call returns. So a crash can only undo the
// change that was under way, and a backup hears of that either way.
part of lazytime

// Makes an empty file or folder, with the lowest free number, in a folder that exists.
pub fn Volume.make(edit self, kind: Kind, path: Str, now: Moment) -> FileNumber fails Problem
    uses Device {
  claim if succeeds {
    (old @storage)[result] is none and @timeline.has_changed(old @timeline, result)
  }

  claim if succeeds { @disk.is_flushed() }
  claim @has_stamped_names_since(old self)

  @check_can_write()
  place = @tree.find_free_place(path)
  file = @lowest_vacant()
  sector = @space.take_sector()
  @begin_writing()
  @note_move(file, place, now)
  @note_access(file, now)
  @save_name(file, sector, Link { kind, place })
  @end_writing()
  file
}

// Gives a file or a folder another path, or a file its first. It keeps its number, its bytes and
// its access time. A file that's moved onto another file replaces and removes it.
pub fn Volume.move(edit self, file: FileNumber, path: Str, now: Moment) fails Problem uses Device {
  claim @has_stamped_names_since(old self)
  claim never uses Volume.save_name except [Volume.save_move]
  claim never uses Volume.discard except [Volume.save_move]

  // Nothing else changes, so nothing inside a moved folder does.
  claim if succeeds {
    every other in 0..@storage.size {
      @timeline.times_of(other) == (old @timeline).times_of(other)
        or (@tree.link_of(file) is some(moved)
          and (old @tree).is_changed_by(file, moved.place, other))
    }
  }

  @check_can_write()
  storage = @storage_of(file)
  link = @tree.plan_move(file, path) else return
  sector = storage.name_sector else @space.take_sector()
  @begin_writing()
  @note_move(file, link.place, now)
  @save_move(file, sector, link, now)
  @end_writing()
}

// Returns what a folder holds, in the byte order of the names. The new access time stays in memory.
pub fn Volume.list(edit self, path: Str, now: Moment) -> List<Entry> fails Problem uses Device {
  claim Device.write never called
  claim Device.flush never called

  @check_can_read()
  folder = @tree.find_folder(path)
  if folder is some(number) { @note_access(number, now) }
  @tree.list(folder)
}

pub fn Volume.look_up(self, path: Str) -> FileNumber fails Problem uses nothing {
  @check_not_ended()
  @tree.look_up(path)
}

pub fn Volume.kind_of(self, file: FileNumber) -> Kind fails Problem uses nothing {
  claim if succeeds { result == (@link_of(file)?.kind else :file) }

  @check_not_ended()
  @check_exists(file)
  @tree.kind_of(file)
}

// Returns a number's folder and name, or none for a file that has no name.
pub fn Volume.place_of(self, file: FileNumber) -> Place? fails Problem uses nothing {
  claim if succeeds { result == @link_of(file)?.place }

  @check_not_ended()
  @check_exists(file)
  @tree.link_of(file)?.place
}

// Returns none for a file that has no name.
pub fn Volume.path_of(self, file: FileNumber) -> Text? fails Problem uses nothing {
  @check_not_ended()
  @check_exists(file)
  @tree.path_of(file)
}

// Marks and stamps each number that changes if this one is put in this place.
fn Volume.note_move(edit self, file: FileNumber, place: Place, now: Moment) {
  proved require @is_writing()

  claim never fails Problem.too_late
  claim if succeeds {
    @is_writing() and @backlog.has_change(file / records_per_block) and @has_marked(file, place)
  }

  claim if succeeds { @has_stamped(old self, file, place) }
  claim if succeeds {
    every other in 0..@storage.size {
      @tree.is_changed_by(file, place, other)
        or @timeline.times_of(other) == (old @timeline).times_of(other)
    }
  }

  claim @storage == old @storage and identical(@tree, old @tree)
  claim before blocks.write(block, _) { block == layout.map_block }

  // These only spare the prover from reading through this helper for each call, which is too slow.
  claim before Device.read { (old self).is_writing() }
  claim before Device.write { (old self).is_writing() }
  claim before Device.flush { (old self).is_writing() }

  changed = @tree.changed_by(file, place)
  for at, number in changed {
    invariant every done in changed[..at] {
      @backlog.has_change(done / records_per_block) and @timeline.has_changed(old @timeline, done)
    }

    @note_change(number, now)
  }
}

fn Volume.save_move(edit self, file: FileNumber, sector: Sector, take link: Link, now: Moment) {
  proved require @is_writing() and @backlog.has_change(file / records_per_block)
  proved require @has_marked(file, link.place) and @tree.number_at(link.place) != file

  claim never fails Problem.too_late
  claim if succeeds { @is_writing() }
  claim @tree.has_put(old @tree, file, link) or (fails and identical(@tree, old @tree))
  claim identical(@timeline, old @timeline)
  claim before Volume.save_name { Disk.flush returned _ }
  claim before Volume.discard { Volume.save_name returned _ }

  // These only spare the prover from reading through this helper for each call, which is too slow.
  claim before Device.write { (old self).is_writing() }
  claim before Device.flush { (old self).is_writing() }
  claim before Device.read { (old self).is_writing() }

  replaced = @tree.number_at(link.place)

  // If the name got there first, a crash could show it with only some of the file's bytes.
  @disk.flush()
  @save_name(file, sector, link)

  // The move is durable by now, so if a crash stops the rest, `load_names` finishes it.
  other = replaced else return

  // The other file's block is about to fall behind again, even if it has just been saved.
  @backlog.hold_change(other / records_per_block, now)
  prove @tree.link_of(other) is none
  @discard(other)
}

// Makes a name durable, in place of any that the number had. A vacant number becomes an empty file
// or folder.
fn Volume.save_name(edit self, file: FileNumber, sector: Sector, take link: Link) {
  proved require @is_writing() and @backlog.has_change(file / records_per_block)
  proved require @has_marked(file, link.place)

  claim never fails Problem.too_late
  claim if succeeds { @is_writing() and @disk.is_flushed() }
  claim @tree.has_put(old @tree, file, link) or (fails and identical(@tree, old @tree))
  claim identical(@stale_map, old @stale_map) and identical(@timeline, old @timeline)
  claim if succeeds {
    name_blocks.save returned _ and after name_blocks.save returned _ { Disk.flush returned _ }
  }

  claim before Volume.save_record {
    name_blocks.save returned _ and after name_blocks.save returned _ { Disk.flush returned _ }
  }

  // These only spare the prover from reading through this helper for each call, which is too slow.
  claim before Device.write { (old self).is_writing() }
  claim before Device.flush { (old self).is_writing() }
  claim before Device.read { (old self).is_writing() }

  name_blocks.save(@disk, sector, link)

  // If a record pointed to a new sector any sooner, a crash could show what that held before.
  @disk.flush()
  @tree.put(file, link)
  storage = @storage[file] else Storage {}
  if storage.name_sector == sector { return }
  @save_record(file, Storage { ..storage, name_sector: sector })
  @disk.flush()
}
