# Reviews

The five bugs below have since been fixed, and so has the second review's gap 3, the leftover draft.
The other gaps stay.

## 2027-01-09, at abcd388

Two bugs were found. Neither loses data or makes a backup miss an edit.

### Bugs

**1. A superseded mount answers some calls from its old memory, and a `resize` reports a success
that didn't happen.**

```stet
lazytime.format(256, 7, 1)
var earlier = lazytime.mount()
log = earlier.make(:file, "/log", now)
folder = earlier.make(:folder, "/d", now)
inner = earlier.make(:file, "/d/k", now)
earlier.sync()

var later = lazytime.mount()
later.write(log, 0, "secret", now)
later.remove(inner, now)
_ = later.create(now)
added = later.make(:file, "/new", now)
later.sync()
```

| Call on `earlier` | What it did |
|-|-|
| `resize(log, 0, now)` | Succeeded, though the file still holds `secret`. |
| `read_all(added, now)`, `write(added, 0, "x", now)`, `move(added, "/x", now)` | Failed with `no_such_file`, though the file exists. |
| `remove(folder, now)` | Failed with `folder_not_empty`, though it's empty. |
| `resize(log, 100_000_000, now)`, on a disk of 1,000 blocks | Failed with `disk_full`. |

Each should fail with `superseded`. README.md says so of "any call of it that would read or change
a file", and of `move` by name, and these aren't among the calls that it says answer from memory.
The caller is told that a file was emptied, or doesn't exist, with no sign that it should mount
again. None of them ended the mount: `stat` still answered afterward.

**2. Once many small files have been removed, every save of a document is up to 2,500 times
slower.** On a `SimulatedDisk` of 2,000,000 blocks, format for 1,000,010 numbers, make `/0` to
`/999999`, and write 4 bytes to each. Then save a document 20,000 times as README.md shows: `make`
`/doc.tmp`, write 100,000 bytes to it, and `move` it onto `/doc`. In a build by `stet build`:

| The 20,000 saves | Took |
|-|-|
| before any file is removed | 0.05 to 0.08 s |
| after a random third of the small files are removed | 47 s |
| after every other one is removed instead | 135 s |

They should take about as long as before, since the saves are the same and more than half of the
disk is free. A million files is the size that README.md times, and pruning old mail or logs is
ordinary work. The cost of each save grows with the volume (0.09 ms among 10,000 files, 0.9 ms among
100,000 and 8 ms among a million, with every other one removed), and mounting again doesn't help.

### Gaps for the owner to decide

Each was tried and seen. README.md or NOTES.md already names all but the first.

1. **A folder's backup can send an outside file if the volume changes while it copies.** Take the
   list for `/accounts`, with `/accounts/tmp` (2) present. Remove that file, and make
   `/hr/salaries`, which gets number 2. Copying the list then copies the salaries. The list was
   right when it was given, and the sample's `update` lets no change in between. But the ticket's
   backup runs over a slow line, and README.md only warns against changes under the whole volume's
   backup. The comments on `changes_since` and `folder_changes_since` allow them.
2. **A folder's list that's applied without keeping its checkpoint can lose files from the backup.**
   Move `/accounts/2026` out, apply the list but keep the older checkpoint, move the folder back and
   update. The backup has the folder without its ledger, and nothing fails.
3. **A restore without `renew_id` isn't noticed.** After an image was restored and mounted twice,
   the old checkpoint was accepted. The volume held `old`, and the updated backup held `new`.
4. **Calls of two mounts that overlap can hide an edit.** A `write` that found its own header was
   let through after a later mount's backup. That backup's next list didn't have the file.
5. **Damage to the map isn't noticed,** as there are no checksums. With the map zeroed after an
   overwrite, the next mount succeeded and the backup kept the old bytes.
6. **After a crash, new bytes can show a time that was seen with older ones.** With the clock still,
   `two` and then `333` both showed the same change time, and `stale_files` was empty by then.
7. **One call with the clock ten years ahead dates everything after it,** even in the next mount. A
   new file's change and access times were both ten years ahead.
8. **A cut that a crash undoes can leave a file that never existed.** A synced `0123456789` was cut
   to 2 bytes, and its first byte overwritten with `x`. It came back as `x1` and eight zero bytes.

### What else was tried, with nothing found

- README.md's first sample and both backups, from another project by `stet add`, and the demo.
- 6,000 random runs of 25 mounts each, with device failures, torn writes, full disks, full records,
  several ticks and ages, and a clock that stands still or goes back. In about 640,000 updates, the
  volume's backup and six folders' backups equaled the volume. Synced bytes survived, no file showed
  another's, and a time that was seen always advanced.
- Odd names (255 bytes, a byte order mark, a newline, both spellings of `é`) and their order after a
  mount, bad paths, a volume with no numbers, and a checkpoint with a 64-bit id through JSON.
- A device of 2^32 - 1 blocks with a file of the largest size, and a byte more than that.

### What's called proved

In a scratch copy, two slips left every claim proved: a `make` that also stamps an unrelated file,
and a `stat` that shows the wrong access time. README.md now says that those parts are only tested,
and that the limits of the proofs about backups apply to a folder's list too.

## 2027-01-09, at 5f5a6dd

A second review of the same code, so the bugs above are still open. Three more were found. None
loses a file's bytes or makes a backup miss an edit.

### Bugs

**1. One call from a task that's past its deadline ends the mount for everyone, and blames a healthy
device.** On a `SimulatedDisk`, make 100 files, `sync`, and take a checkpoint. Then:

```stet
volume.touch(1, now)
_ = volume.read_all(2, now + 1m)
_ = tasks.within(10ms, () => {
  _ = tasks.sleep(1s)  // The request has used up its time on something else.
  volume.write(0, 0, "x", now) catch e { Console.print(e.name) }
})
```

The `write` should either succeed, or be refused and leave the volume usable. NOTES.md says that a
refused call changes nothing, and only ends a mount "if the device fails". This device got no call.

The `write` failed with `device_failed`, and then `stat` and `unmount`, outside the deadline, failed
with `needs_remount`. At the next mount, file 2 had lost its access time, and all 100 files were
stale and in the backup's list. Without the sleep, none was stale and the list had 2. A late
`flush_aged` or `sync` also ends the mount. Wrapping the `write` in `as_cleanup` avoids it, but
README.md says nothing of deadlines or canceled tasks.

**2. Saves get slower with every gigabyte that the volume holds, about 1,000 times at a terabyte.**
This looks like bug 2 above, but takes few files and no pruning, so try a fix on both. Use a device
of 2^29 blocks that's kept in memory and doesn't store blocks of zeros, and format it for 2,000
numbers. Save a document 10,000 times: `make` `/doc.tmp`, write 100,000 bytes to it, and `move` it
onto `/doc`. Then add files, each by `make` and a `resize` to 2^30 - 4096 bytes, and save again. In
a build by `stet build`:

| The 10,000 saves | Took |
|-|-|
| on the empty volume | 0.06 s |
| after 100 of those files | 3.6 s |
| after 1,000 of them | 73 s |
| after an unmount and a mount | 43 s |

They should take about as long each time, since the saves are the same and half of the disk is free.
A terabyte of scans or videos is ordinary for an office.

**3. Once the clock has gone back, whether a time is saved when it's due depends on its neighbors.**
With the default `max_age` of an hour, create files 0 and 1 at 9:00, and `sync`. Make these calls,
and then cut the power with `:lose_all`.

| Read 0 at | Read and touch 1 at | `flush_aged` at | Why file 1's times should be durable |
|-|-|-|-|
| 9:01 | 9:50 | 9:10 | NOTES.md: a time is due at once if the clock goes back past when it was first held. |
| 9:50 | 9:01 | 10:01, 10:40, 10:49 | Rule 4: they're more than an hour old. |

In both runs, file 1 came back with both times at 9:00, and as `may_be_stale`. Without the read of
file 0, both times survived. The harm is small: the times are saved late, and the group stays marked
until they are.

### Gaps for the owner to decide

Each was tried and seen.

1. **Mounting beside a running server loses files that the server had synced.** README.md says that
   overlapping calls need a lock, but also that a backup's mount "stops the server", and speaks of
   just one call carrying on. Two processes shared a file as their device. The server made, wrote
   and synced a file every 10 ms, while a backup mounted, read and unmounted. With a million
   numbers, 7 to 20 synced files were gone in each of 20 runs, and with 100,000, one or two in 19 of
   20. The volume then mounted without complaint.
2. **Two servers that start together are never superseded,** which is the same gap but lasts. In
   each of 10 runs, both made and synced 100 files with no failure, and 100 of the 200 were gone.
3. **One interrupted save blocks every later one, if it's done as README.md shows.** The draft stays
   at `/docs/a.tmp`, so the next `make` fails with `name_taken` until someone removes it. That
   followed a power cut at 9 of the save's 19 calls to the device, and a `write` that was refused
   with `disk_full`. README.md doesn't say to remove a leftover draft.
4. **A disk that's 98% free can refuse a file of 1 MB.** NOTES.md names the rule. Fill 100,000
   blocks with small named files, and remove all but every hundredth. With 863 numbers left in use,
   no file could grow past 520,192 bytes, even after a new mount. With every other one removed, none
   could grow past 4,096. There's no call that compacts a volume.
5. **Scattered edits cost three writes each for their times,** where saving each time at once would
   take one. On 100,000 files with the defaults, one edit a minute for eight hours, with
   `flush_aged` every minute for a day, took 480 writes of contents, 1,440 other writes and 1,440
   flushes. That's the very complaint in SPEC.md. The demo's edits all go to one tenth of 2,000
   files.
6. **Nothing can be rescued from a failing disk.** One that refuses writes can't be mounted to be
   read. And one flipped bit in one file's name sector had the whole volume refused as `damaged`.
7. **A format that reuses the id doesn't stop an earlier mount,** as README.md warns. That mount's
   `write` succeeded, and overwrote another file on the new volume.

### What else was tried, with nothing found

- A real file as the device, with the program killed 1,500 times during about a million saves and
  moves. The document was always whole and no older than the last save that returned. A folder's
  backup, kept as JSON between processes, always equaled a fresh one.
- Random writes, cuts and reads at the edges of extents, in files of a few MB, beside a plain model.
- Volumes that were written and left as crashed by the real earlier versions (21ace3d, 456c052 and
  7dfd601). Each mounted with its bytes and its checkpoint good. The last two leave the same image
  as today's does, and the first two refuse a volume that has names.
- 500,000 folders: making, listing, moving, mounting, removing and a folder's list, which took 0.15
  s.
- Names that are kept a terabyte into the device, and the guards that `stet review --guards` lists,
  which were read for any that a caller could trip.
