// Cuts the power at each call to the device, in a save by replacing and in a pair of moves.
import lazytime { Volume }
import ../demo/backup { Backup }
import ../demo/folder_backup { FolderBackup }
import ../device { Device }
import ../simulated_disk { PowerCut, SimulatedDisk }
import ../test/support { numbers }
import ./helpers { fill_disk, office, start }
import ./tree_helpers { Node, Nodes, back_up, back_up_folder, unnamed, walk }

type Work = save | save_and_sync | save_unnamed | move_twice | move_twice_and_back_up

fn do_work(edit volume: Volume, edit backup: Backup, work: Work) {
  match work {
    :save | :save_and_sync | :save_unnamed => {
      file = if work == :save_unnamed {
        volume.create(start)
      } else {
        volume.make(:file, "/docs/a.tmp", start)
      }

      volume.write(file, 0, "new?", start)
      volume.write(file, 3, "!", start)
      volume.move(file, "/docs/a.txt", start)
      if work == :save_and_sync { volume.sync_contents() }
    }
    :move_twice | :move_twice_and_back_up => {
      volume.move(volume.look_up("/docs/sub"), "/sub", start)
      volume.move(volume.look_up("/docs"), "/sub/docs", start)
      if work == :move_twice_and_back_up { backup.update(edit volume, start) }
    }
  }
}

// Runs the work with the power failing at each call in turn, and just after the last. Each time, it
// checks what always has to hold, and gives `check` the next mount, its tree and whether it
// finished.
fn cut_everywhere(gap: Size, work: Work, check: fn(Volume, Nodes, Bool)) {
  var calls = 0, is_finished = false
  while not is_finished {
    var disk = SimulatedDisk.new(20), backup = Backup {}
    with Device = edit disk { _ = office(gap) }
    var volume = with Device = edit disk { lazytime.mount() }
    with Device = edit disk { backup.update(edit volume, start) }
    var folder_backups = ["/", "/docs", "/docs/sub"].map(path => FolderBackup { path })
    with Device = edit disk {
      for edit folder_backup in folder_backups { folder_backup.update(edit volume, start) }
    }

    disk.fail_after(calls)
    with Device = edit disk {
      {
        do_work(edit volume, edit backup, work)
        is_finished = true
      } catch :device_failed {}
    }

    for cut in [PowerCut.lose_all, :keep_all]
        + List.filled_by(12, at => PowerCut.random(u64(calls * 12 + at))) {
      var disk_after = copy disk, backup_after = copy backup
      disk_after.cut_power(cut)
      with Device = edit disk_after {
        volume = lazytime.mount()
        back_up(edit backup_after, edit volume)
        nodes = walk(edit volume)
        check(volume, nodes, is_finished)
        for folder_backup in folder_backups {
          var folder_backup_after = copy folder_backup
          back_up_folder(edit folder_backup_after, edit volume, nodes)
        }

        // After the records there are ten blocks. The names take one, and so does each file's text.
        used = 1 + volume.files().count(file => volume.stat(file).size > 0)
        expect fill_disk(edit volume) == 10 - used
      }
    }

    calls += 1
  }

  expect calls > 10
}

// The unnamed files that `office` makes.
fn gap_files(gap: Size) -> List<Size> {
  numbers(0, 4 * (gap + 1)).filter(file => file % (gap + 1) != 0)
}

test "a document that's saved by replacing it is the old one or the new one, whole" {
  gap = each(0, 32)
  work = each(Work.save, :save_and_sync, :save_unnamed)
  (old_file, new_file) = (gap + 1, 4 * (gap + 1) + 1)
  cut_everywhere(gap, work, (volume, nodes, is_finished) => {
    is_new = nodes["/docs/a.txt"].number == new_file
    if is_new or is_finished {
      expect nodes["/docs/a.txt"]
        == Node { number: new_file, kind: :file, bytes: copy "new!".bytes }
      expect not nodes.has("/docs/a.tmp") and not volume.files().has(old_file)
    } else {
      expect nodes["/docs/a.txt"] == Node { number: old_file, kind: :file, bytes: copy "old".bytes }
    }

    has_draft = work == :save_unnamed and not is_new and volume.files().has(new_file)
    expect unnamed(volume) == gap_files(gap) + if has_draft { [new_file] } else { [] }
    expect nodes.size == if nodes.has("/docs/a.tmp") { 6 } else { 5 }
  })
}

test "two moves that swap a folder with its parent leave a tree that the volume had" {
  gap = each(0, 32)
  cut_everywhere(gap, each(Work.move_twice, :move_twice_and_back_up), (volume, _, is_finished) => {
    paths = [gap + 1, 3 * (gap + 1)].map(file => volume.path_of(file) else "").join(" ")
    expect paths == "/sub/docs/a.txt /sub/b.txt"
      or not is_finished and paths is "/docs/a.txt /docs/sub/b.txt" | "/docs/a.txt /sub/b.txt"

    expect unnamed(volume) == gap_files(gap)
  })
}
