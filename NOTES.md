# Notes

## Open questions
- **Should `changes_since` find out that its mount is superseded?** It answers from memory, as the
  owner allowed, until another call has found that. So a backup on such a mount can get an empty
  list though the newer mount has made edits, even from a checkpoint with an id that's since been
  renewed. Its next list on a current mount has those edits, or is refused. Finding out would cost a
  block read, and its callers would need a `Device` around it.

## Rules that must always hold
1. If I look at a file's change time and the file then changes, I see a strictly later time, for as
   long as the volume is mounted and whatever the clock does.
2. My next incremental backup is told of every file that differs from my last one, however often and
   whenever the power failed in between.
3. Reading a file never writes to the disk.
4. A change that only moves a time doesn't write the file's record. The time is saved with a
   neighbor's record, or once it's old enough, in block order. Either way, `flush_aged` leaves it
   durable once it's that old.
5. A stamp is the clock rounded down to the mount's tick, or the latest change time on the volume if
   that's later, even if that's another file's fine one. There's one exception: a change that would
   repeat a time that was looked at gets a new fine stamp. That's the clock's exact time, or a
   microsecond after the latest if that's later. `stat` looks at one file's time, and
   `changes_since` and every mount but the first look at the latest time on behalf of every file.
6. A crash never costs me what I had synced, except for bytes that I later overwrote, cut off or
   removed. It never shows me another file's bytes.
7. A mount that has been superseded never writes to the disk, and never gives me a file's bytes.
8. After `renew_id`, no backup carries on from a checkpoint with the old id, and no file is lost,
   wherever the power fails.

## Other rules
- Writing no bytes, or resizing to the same size, isn't a change. A call that's refused changes
  nothing, and doesn't count as a look.
- Writing past the end, or resizing upward, fills the gap with zeros.
- A new file gets the lowest free number, which may be a removed file's.
- If the device fails during any call but a read, every later call fails with `needs_remount`. The
  next mount treats it as a crash, and the interrupted change may be partly done.
- After a crash, a file that changed since the last sync may have any size that it had since, and a
  mix of the bytes that it had. If a cut is undone, what was cut off may read as zeros.
- Each of a file's extents needs a free run of its own length, so growth can be refused even with
  enough free blocks. It's only refused if there's no way to fit the new extents in those runs.
- The latest change time on the volume counts removed files too. It starts at 1970, so no stamp is
  earlier.
- If the clock is set far ahead and then corrected, change times stay ahead, even at the next mount,
  and advance a microsecond at a time. Until the clock catches up, reads get that time too.
- If the clock goes back past the moment that a time was first held, that time is due at once.
- Only `changes_since` serves a backup across a crash. A crash can take a time back, and the file's
  next change takes it off `stale_files` and may give it the very time that was seen before.
- The map doesn't cover access times, so a crash may quietly lose those that were younger than
  `max_age` at the last `flush_aged`.
- A file's `may_be_stale` lasts through later mounts, until the file next changes.
- After a crash, `gone` may have numbers that never held a file, since a lost `create` leaves no
  trace.
- A checkpoint with another volume's id, or from later than the volume has reached, is refused.
- Mounting writes to the disk, even if nothing else does.
- A mount is superseded by any header on the device but its own. So a damaged header is enough, and
  so is a mount, a format or a `renew_id` that fails after it has written there.
- A superseded mount loses the times that it was holding, as in a crash.
