# Reviews

## 2027-01-09, at abcd388

Two bugs were found. Neither loses data or makes a backup miss an edit.

### Bugs

**1. A superseded mount answers some calls from its old memory, and a `resize` reports a success
that didn't happen.**

```stet
lazytime.format(256, 7, 1)
var earlier = lazytime.mount()
log = earlier.make(:file, "/log", now)
folder = earlier.make(:folder, "/d", now)
inner = earlier.make(:file, "/d/k", now)
earlier.sync()

var later = lazytime.mount()
later.write(log, 0, "secret", now)
later.remove(inner, now)
_ = later.create(now)
added = later.make(:file, "/new", now)
later.sync()
```

| Call on `earlier` | What it did |
|-|-|
| `resize(log, 0, now)` | Succeeded, though the file still holds `secret`. |
| `read_all(added, now)`, `write(added, 0, "x", now)`, `move(added, "/x", now)` | Failed with `no_such_file`, though the file exists. |
| `remove(folder, now)` | Failed with `folder_not_empty`, though it's empty. |
| `resize(log, 100_000_000, now)`, on a disk of 1,000 blocks | Failed with `disk_full`. |

Each should fail with `superseded`. README.md says so of "any call of it that would read or change
a file", and of `move` by name, and these aren't among the calls that it says answer from memory.
The caller is told that a file was emptied, or doesn't exist, with no sign that it should mount
again. None of them ended the mount: `stat` still answered afterward.

**2. Once many small files have been removed, every save of a document is up to 2,500 times
slower.** On a `SimulatedDisk` of 2,000,000 blocks, format for 1,000,010 numbers, make `/0` to
`/999999`, and write 4 bytes to each. Then save a document 20,000 times as README.md shows: `make`
`/doc.tmp`, write 100,000 bytes to it, and `move` it onto `/doc`. In a build by `stet build`:

| The 20,000 saves | Took |
|-|-|
| before any file is removed | 0.05 to 0.08 s |
| after a random third of the small files are removed | 47 s |
| after every other one is removed instead | 135 s |

They should take about as long as before, since the saves are the same and more than half of the
disk is free. A million files is the size that README.md times, and pruning old mail or logs is
ordinary work. The cost of each save grows with the volume (0.09 ms among 10,000 files, 0.9 ms among
100,000 and 8 ms among a million, with every other one removed), and mounting again doesn't help.

### Gaps for the owner to decide

Each was tried and seen. README.md or NOTES.md already names all but the first.

1. **A folder's backup can send an outside file if the volume changes while it copies.** Take the
   list for `/accounts`, with `/accounts/tmp` (2) present. Remove that file, and make
   `/hr/salaries`, which gets number 2. Copying the list then copies the salaries. The list was
   right when it was given, and the sample's `update` lets no change in between. But the ticket's
   backup runs over a slow line, and README.md only warns against changes under the whole volume's
   backup. The comments on `changes_since` and `folder_changes_since` allow them.
2. **A folder's list that's applied without keeping its checkpoint can lose files from the backup.**
   Move `/accounts/2026` out, apply the list but keep the older checkpoint, move the folder back and
   update. The backup has the folder without its ledger, and nothing fails.
3. **A restore without `renew_id` isn't noticed.** After an image was restored and mounted twice,
   the old checkpoint was accepted. The volume held `old`, and the updated backup held `new`.
4. **Calls of two mounts that overlap can hide an edit.** A `write` that found its own header was
   let through after a later mount's backup. That backup's next list didn't have the file.
5. **Damage to the map isn't noticed,** as there are no checksums. With the map zeroed after an
   overwrite, the next mount succeeded and the backup kept the old bytes.
6. **After a crash, new bytes can show a time that was seen with older ones.** With the clock still,
   `two` and then `333` both showed the same change time, and `stale_files` was empty by then.
7. **One call with the clock ten years ahead dates everything after it,** even in the next mount. A
   new file's change and access times were both ten years ahead.
8. **A cut that a crash undoes can leave a file that never existed.** A synced `0123456789` was cut
   to 2 bytes, and its first byte overwritten with `x`. It came back as `x1` and eight zero bytes.

### What else was tried, with nothing found

- README.md's first sample and both backups, from another project by `stet add`, and the demo.
- 6,000 random runs of 25 mounts each, with device failures, torn writes, full disks, full records,
  several ticks and ages, and a clock that stands still or goes back. In about 640,000 updates, the
  volume's backup and six folders' backups equaled the volume. Synced bytes survived, no file showed
  another's, and a time that was seen always advanced.
- Odd names (255 bytes, a byte order mark, a newline, both spellings of `é`) and their order after a
  mount, bad paths, a volume with no numbers, and a checkpoint with a 64-bit id through JSON.
- A device of 2^32 - 1 blocks with a file of the largest size, and a byte more than that.

### What's called proved

In a scratch copy, two slips left every claim proved: a `make` that also stamps an unrelated file,
and a `stat` that shows the wrong access time. README.md now says that those parts are only tested,
and that the limits of the proofs about backups apply to a folder's list too.
