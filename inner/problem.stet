// Why a call on a volume can fail.

pub table Problem    | message: Str {
  no_such_file       | "there's no file with that number"
  no_free_record     | "the volume has as many files as it was formatted for"
  disk_full          | "the disk has no free run of blocks that's long enough"
  file_too_large     | "a file has to be smaller than 64 GiB"
  device_failed      | "the device failed"
  needs_remount      | "an earlier change was left unfinished, so mount the volume again"
  device_too_small   | "the device is too small for that many files"
  device_too_large   | "a device has to have fewer than 2^32 blocks"
  not_formatted      | "the device holds no volume"
  damaged            | "the volume is damaged"
  too_many_mounts    | "the volume has been mounted 2^32 - 1 times, which is the limit"
  foreign_checkpoint | "that checkpoint isn't from this volume's history"
  superseded         | "the device has been mounted again or given another id since this mount"
  same_volume_id     | "the volume already has that id"
  bad_path           | "that isn't a path of names, each after a slash"
  no_such_path       | "there's nothing at that path"
  not_a_folder       | "the path has a file where it needs a folder"
  name_taken         | "there's already something at that path"
  into_itself        | "a folder can't be moved into itself"
  folder_not_empty   | "a folder has to be empty to be removed"
  is_a_folder        | "a folder has no bytes to read, write or resize"
  too_late           | "the task is past its deadline or canceled, so nothing was changed"
  out_of_time        | "a change was still unfinished 5 s after its task's deadline or cancel"
}

pub Problem is Shown {
  fn text(self) -> Text { @message }
}
