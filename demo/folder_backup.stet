// An incremental backup of one folder. The tests of crashes use this too.
import lazytime { FileNumber, FolderCheckpoint, Volume }
import ./backup { Saved, apply_changes }

pub data FolderBackup {
  path: Text,
  files: Map<FileNumber, Saved> = Map(),
  checkpoint: FolderCheckpoint? = none,
}

// Leave the volume alone while this runs. If it fails with `foreign_checkpoint`, start again with
// `FolderBackup { path }`.
pub fn FolderBackup.update(edit self, edit volume: Volume, now: Moment) {
  changes = volume.folder_changes_since(@path, @checkpoint)
  apply_changes(edit @files, edit volume, changes.present, changes.gone, now)
  @checkpoint = changes.checkpoint
}

// The folders above the backup's own aren't copied, so their names come from its path.
pub fn FolderBackup.path_of(self, file: FileNumber) -> Text? {
  var place = try @files[file].place
  var path = "/{place.name}"
  while place.folder is some(folder) and @files.has(folder) {
    place = try @files[folder].place
    path = "/{place.name}{path}"
  }

  @path.cut_last('/').0 + path
}
