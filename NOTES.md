# Notes

## Rules that must always hold
1. If I look at a file's change time and the file then changes, I see a strictly later time, for as
   long as the volume is mounted and whatever the clock does.
2. My next incremental backup is told of every file and folder that differs from my last one, and
   ends up with the same tree and bytes as the volume, whatever was moved, and however often and
   whenever the power failed in between. A backup of one folder gets the same for what's inside it,
   and its list never offers me anything to copy that's outside.
3. Reading, listing, looking up and asking for a backup's list never write to the disk.
4. A change that only moves a time doesn't write the file's record. The time is saved with a
   neighbor's record, or once it's old enough, in block order. Either way, `flush_aged` leaves it
   durable once it's that old, or the clock is back before it was held, whichever neighbors were
   used. A time that's set again while it's held is due by either moment, whichever comes first.
5. A stamp is the clock rounded down to the mount's tick, or the latest change time on the volume if
   that's later, even if that's another file's fine one or a removed file's. The latest starts at
   1970. There's one exception: a change that would repeat a time that was looked at gets a new fine
   stamp. That's the clock's exact time, or a microsecond after the latest if that's later. `stat`
   looks at one file's time. A backup's list, even for one folder, and every mount but the first
   look at the latest time on behalf of every file.
6. A crash never costs me what I had synced, except for bytes that I later overwrote, cut off,
   removed or replaced. It never shows me another file's bytes.
7. A mount that has been superseded never writes to the disk, never tells me that a change
   succeeded, and never gives me a file's bytes, a folder's listing or a backup's list.
8. After `renew_id`, no backup carries on from a checkpoint with the old id, and no file is lost,
   wherever the power fails.
9. Wherever the power fails, every named file has exactly one path, and a document that I saved by
   replacing it is the old one or the new one, whole. The tree is one that the volume really had, no
   earlier than its last sync of either kind, with no stray file and no space lost.
10. Removing a file or an empty folder never needs free space.
11. A volume that an earlier version wrote mounts, with its checkpoints good. Names cost no writes
    and no space on a volume that never uses them.
12. Unmounting aside, a call that's late or canceled before it starts never costs me the mount, or a
    time that it holds. A call inside my own cleanup isn't late while that cleanup has time left.

## Other rules

### Files and names
- A call that's refused changes nothing, and doesn't count as a look.
- Writing no bytes, or resizing to the same size, isn't a change. A folder refuses even those,
  though it has a size of 0 and can be touched.
- Writing past the end, or resizing upward, fills the gap with zeros.
- Growth is only refused with `disk_full` if there's no way to fit its new runs in the free ones.
- On a full disk, `make` and a file's first move are refused with `disk_full` unless a block of
  names has room. Other moves need no space.
- A path is checked whole before any of it is looked up, so `/nowhere/..` is a bad path. Only a name
  has a limit, so a path may be of any length or depth.
- Moving a folder onto a taken name inside itself is refused as a move into itself.

### Times
- A call that changes several numbers stamps them in turn: the folder that's left, the folder that's
  entered, the file that's replaced, and last the number itself.
- If the clock is set far ahead and then corrected, change times stay ahead, even at the next mount,
  and advance a microsecond at a time. Until the clock catches up, reads get that time too.

### Crashes
- After a crash, a file that changed since the last sync may have any size that it had since, and a
  mix of the bytes that it had. If a cut is undone, what was cut off may read as zeros.
- A file's `may_be_stale` lasts through later mounts, until the file next changes. That takes it off
  `stale_files`, and may give it the very time that was seen before the crash.
- The map doesn't cover access times, so a crash may quietly lose those that were younger than
  `max_age` at the last `flush_aged`.

### Backups' lists
- After a crash, `gone` may have numbers that never held a file, since a lost `create` leaves no
  trace. In a folder's list, it also has every number outside the folder that may have changed.
- A folder's list doesn't have what's in a folder that was only renamed inside it, or that left and
  came back.
- A folder's list is refused for its path ahead of its checkpoint.
- A folder's checkpoint isn't refused for another path. The list then turns a copy of the first
  folder into a copy of the second, so a backup can follow a folder that was renamed.

### Failures, late calls and second mounts
- If the device fails or times out by itself during any call but a read, a listing or a backup's
  list, every later call fails with `needs_remount`. The next mount treats it as a crash, and the
  interrupted change may be partly done.
- A read of the device that fails once its task is late, before any change has begun, is refused
  with `too_late`, since the device may only have been interrupted.
- A late call still waits for the header, for up to 5 s, so that it can fail as superseded first.
- `format`, `renew_id` and `mount` may be refused with `too_late` too, until they begin to write.
- A mount is superseded by any header on the device but its own. So a damaged header is enough, and
  so is a mount, a format or a `renew_id` that fails after it has written there.
