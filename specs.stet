// The terms that the claims in lazytime.stet and proved.stet use.
part of lazytime

// Lets the laws in proved.stet speak of a volume's times.
internal spec fn Volume.times(self) -> Timeline { @timeline }

// Whether a backup that has this checkpoint has to hear of this file.
internal spec fn Volume.owes(self, file: Size, checkpoint: Checkpoint) -> Bool {
  file < @timeline.file_count()
    and (@timeline.peek(file).mount, Int(@timeline.peek(file).changed))
      > (checkpoint.mount, Int(checkpoint.stamp))
}

// Whether every change to come will be after this checkpoint.
internal spec fn Volume.is_past(self, checkpoint: Checkpoint) -> Bool {
  given = (checkpoint.mount, checkpoint.stamp)
  reached = (@timeline.mount, @timeline.latest)
  given < reached or (given == reached and @timeline.were_all_looked_at())
}

// If someone had looked at the file's change time, it's now strictly later.
spec fn is_later_if_seen(before: Timeline, after: Timeline, file: Size) -> Bool {
  if before.was_looked_at(file) {
    file < after.file_count() and after.peek(file).changed > before.peek(file).changed
  } else {
    true
  }
}

// A file's change time and size, as they stand in memory.
spec fn Volume.summary(self, file: Size) -> Summary {
  require file < @timeline.file_count() and file < @contents.size

  layout.summarize(@timeline.times_of(file), @contents[file])
}

spec fn Volume.history_of(self, file: Size) -> History {
  require first_record_block + file / records_per_block < @disk.histories.size

  @disk.histories[first_record_block + file / records_per_block]
}
