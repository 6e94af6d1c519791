// An incremental backup of a volume's tree. The tests of crashes use this too.
import lazytime { Checkpoint, FileNumber, Kind, Place, Volume }

pub data Saved { kind: Kind, place: Place?, bytes: List<u8> }

pub data Backup { files: Map<FileNumber, Saved> = Map(), checkpoint: Checkpoint? = none }

// Leave the volume alone while this runs. If it fails with `foreign_checkpoint`, start again with
// `Backup {}`.
pub fn Backup.update(edit self, edit volume: Volume, now: Moment) {
  changes = volume.changes_since(@checkpoint)
  apply_changes(edit @files, edit volume, changes.present, changes.gone, now)
  @checkpoint = changes.checkpoint
}

// Copies what's present, and drops what's gone. If a call fails, `files` is left as it was.
pub fn apply_changes(
  edit files: Map<FileNumber, Saved>,
  edit volume: Volume,
  present: [FileNumber],
  gone: [FileNumber],
  now: Moment,
) {
  var copied = Map<FileNumber, Saved>()
  for file in present {
    kind = volume.kind_of(file)
    bytes = if kind == :file { volume.read_all(file, now) } else { List<u8>() }
    copied[file] = Saved { kind, place: volume.place_of(file), bytes }
  }

  for file in gone { files.swap_remove(file) }
  for file, saved in copied { files[file] = saved }
}

// Paths are worked out and never kept, since what's inside a moved folder isn't listed.
pub fn Backup.path_of(self, file: FileNumber) -> Text? {
  var place = try @files[file].place
  var path = "/{place.name}"
  while place.folder is some(folder) {
    place = try @files[folder].place
    path = "/{place.name}{path}"
  }

  path
}
