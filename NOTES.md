# Notes

## Open questions
- **Does the map cover access times?** It can't, since marking a group is a write and a read may not
  cause one. So the map covers change times, and a crash may quietly lose the access times that were
  younger than `max_age` at the last `flush_aged`.
- **How much of a file system is wanted?** The spec is about times, so files have numbers, contents
  and two times, but no names, folders or owners.
- **What if the clock is set far ahead, and then corrected?** Change times never go back, even at
  the next mount, so they stay ahead and advance a microsecond at a time. No edit is missed.

## Rules that must always hold
1. If I look at a file's change time and the file then changes, I see a strictly later time, for as
   long as the volume is mounted and whatever the clock does.
2. My next incremental backup is told of every file that differs from my last one, however often and
   whenever the power failed in between.
3. Reading a file never writes to the disk.
4. A change that only moves a time doesn't write the file's record. The time is saved with a
   neighbor's record, or once it's old enough, in block order. Either way, `flush_aged` leaves it
   durable once it's that old.
5. A stamp is the clock rounded down to the mount's tick, or the latest change time on the volume if
   that's later, even if that's another file's fine one. There's one exception: a change that would
   repeat a time that was looked at gets a new fine stamp. That's the clock's exact time, or a
   microsecond after the latest if that's later. `stat` looks at one file's time, and
   `changes_since` and every mount but the first look at the latest time on behalf of every file.
6. A crash never costs me what I had synced, and never shows me another file's bytes.

## Other rules
- Writing no bytes, or resizing to the same size, isn't a change. A call that's refused changes
  nothing, and doesn't count as a look.
- Writing past the end, or resizing upward, fills the gap with zeros.
- A new file gets the lowest free number, which may be a removed file's.
- If the device fails during any call but a read, every later call fails with `needs_remount`. The
  next mount treats it as a crash, and the interrupted change may be partly done.
- After a crash, a file that changed since the last sync may have any size that it had since, and a
  mix of the bytes that it had. If a cut is undone, what was cut off may read as zeros.
- Each of a file's extents needs a free run of its own length, so growth can be refused even with
  enough free blocks. It's only refused if there's no way to fit the new extents in those runs.
- The latest change time on the volume counts removed files too. It starts at 1970, so no stamp is
  earlier.
- If the clock goes back past the moment that a time was first held, that time is due at once.
- A file's `may_be_stale` lasts through later mounts, until the file next changes.
- After a crash, `gone` may have numbers that never held a file, since a lost `create` leaves no
  trace.
- A checkpoint with another volume's id, or from later than the volume has reached, is refused. After
  restoring an image of the disk, start backups again from `none`.
- Mounting writes to the disk, even if nothing else does.
