// The calls that give files and folders names, and find them by name.
//
// A change to the tree takes effect in a write to one sector. The group of every number that it
// changes is marked first, and it's flushed before the call returns. So a crash can only undo the
// change that was under way, and a backup hears of that either way.
part of lazytime

// Makes an empty file or folder, with the lowest free number, in a folder that exists.
pub fn Volume.make(edit self, kind: Kind, path: Str, now: Moment) -> FileNumber fails Problem
    uses Device {
  // This comes before any refusal, since a superseded mount's names may be out of date.
  @begin_writing()
  (place, file, sector) = {
    (@tree.find_free_place(path), @lowest_vacant(), @space.take_sector())
  } catch refusal {
    @end_writing()
    fail refusal
  }

  @note_change(file, now)
  _ = @timeline.note_access(file, now)
  if place.folder is some(folder) { @note_change(folder, now) }
  @first_vacant = file + 1
  @save_name(file, sector, Link { kind, place })
  @save_record(file, Contents { name_sector: sector })
  @disk.flush()
  @end_writing()
  file
}

// Gives a file or a folder another path, or a file its first. It keeps its number, its bytes and
// its access time. A file that's moved onto another file replaces and removes it.
pub fn Volume.move(edit self, file: FileNumber, path: Str, now: Moment) fails Problem uses Device {
  contents = @contents_of(file)
  @begin_writing()
  (link, sector) = {
    planned = @tree.plan_move(file, path) else return @end_writing()
    (planned, contents.name_sector else @space.take_sector())
  } catch refusal {
    @end_writing()
    fail refusal
  }

  left = @tree.folder_of(file)
  replaced = @tree.number_at(link.place)
  @note_change(file, now)
  if left is some(folder) { @note_change(folder, now) }
  if link.place.folder is some(folder) and folder != left { @note_change(folder, now) }
  if replaced is some(other) { @note_change(other, now) }

  // If the name got there first, a crash could show it with only some of the file's bytes.
  @disk.flush()
  @save_name(file, sector, link)
  if contents.name_sector is none {
    @save_record(file, Contents { ..contents, name_sector: sector })
    @disk.flush()
  }

  // The move is durable by now, so if a crash stops this, `load_names` finishes it.
  if replaced is some(other) { @discard(other) }
  @end_writing()
}

// Returns what a folder holds, in the byte order of the names. The new access time stays in memory.
pub fn Volume.list(edit self, path: Str, now: Moment) -> List<Entry> fails Problem uses Device {
  claim Device.write never called
  claim Device.flush never called
  claim if succeeds { has_found(@header) }

  @check_usable()
  @check_newest()
  folder = @tree.find_folder(path)
  if folder is some(number) { @note_access(number, now) }
  @tree.list(folder)
}

pub fn Volume.look_up(self, path: Str) -> FileNumber fails Problem {
  @check_usable()
  @tree.look_up(path)
}

pub fn Volume.kind_of(self, file: FileNumber) -> Kind fails Problem {
  _ = @contents_of(file)
  @tree.kind_of(file)
}

// Returns a number's folder and name, or none for a file that has no name.
pub fn Volume.place_of(self, file: FileNumber) -> Place? fails Problem {
  _ = @contents_of(file)
  @tree.link_of(file)?.place
}

// Returns none for a file that has no name.
pub fn Volume.path_of(self, file: FileNumber) -> Text? fails Problem {
  _ = @contents_of(file)
  @tree.path_of(file)
}

// Makes a name durable, in place of any that the number had. A record mustn't point to a new sector
// until then, or a crash could show what the sector held before.
fn Volume.save_name(edit self, file: FileNumber, sector: Sector, take link: Link) {
  name_blocks.save(@disk, sector, link)
  @disk.flush()
  @tree.put(file, link)
}

// Frees the name of a file whose record has just been written as vacant.
fn Volume.release_name(edit self, file: FileNumber, sector: Sector) {
  // Until that record is durable, a crash would give the sector back to this file.
  if @disk.is_dirty { @disk.flush() }
  @space.release_sector(sector)
  @tree.remove(file)
}

// Reads the tree, and removes a file that a crash left half replaced. The move marked its group, so
// it's in doubt, and `start` saves its record before anything can use its number or its space.
fn Volume.load_names(edit self) {
  (names, replaced) = name_blocks.load(@contents)
  @tree = names
  for file in replaced {
    if not @backlog.has_change(file / records_per_block) { fail Problem.damaged }
    contents = @contents_of(file)
    @space.shrink(contents, 0)
    if contents.name_sector is some(sector) { @space.release_sector(sector) }
    @contents[file] = none
    @vacant.add(file)
  }
}
