// One list of the calls on a mounted volume, for the tests that have to try them all.
import lazytime { Volume }
import ./helpers { at, office }

// Every call that uses the device, apart from `unmount`, in each way that it can go.
pub type Call =
  | create
  | make_file
  | make_folder
  | rename
  | replace
  | give_name
  | remove
  | remove_unnamed
  | overwrite
  | append
  | append_blocks
  | shorten
  | free_blocks
  | lengthen
  | touch
  | read
  | read_past_end
  | read_all
  | list
  | list_top
  | changes_since
  | folder_changes_since
  | top_changes_since
  | flush_nothing
  | flush_aged
  | sync_contents
  | sync

// Returns a volume on which any one of those calls succeeds. It's `office` with two blocks of bytes
// in file 1 and an empty, unnamed file (5). It holds an access time for file 3.
pub fn busy_volume(file_count: u32 = 32) -> Volume {
  var (volume, _) = office(file_count: file_count)
  volume.resize(1, 5000, at(1s))
  _ = volume.create(at(1s))
  volume.sync()
  _ = volume.read_all(3, at(1m))
  volume
}

// The reads that take a buffer are given `into`.
pub fn make_call(edit volume: Volume, call: Call, edit into: [u8]) {
  now = at(2h)
  match call {
    :create => _ = volume.create(now)
    :make_file => _ = volume.make(:file, "/docs/c.txt", now)
    :make_folder => _ = volume.make(:folder, "/papers", now)
    :rename => volume.move(1, "/archive/a.txt", now)
    :replace => volume.move(1, "/docs/sub/b.txt", now)
    :give_name => volume.move(5, "/c.txt", now)
    :remove => volume.remove(1, now)
    :remove_unnamed => volume.remove(5, now)
    :overwrite => volume.write(1, 4095, "xy", now)
    :append => volume.write(3, 3, "s", now)
    :append_blocks => volume.write(3, 3, List.filled(5000, u8(1)), now)
    :shorten => volume.resize(3, 1, now)
    :free_blocks => volume.resize(1, 1, now)
    :lengthen => volume.resize(5, 5000, now)
    :touch => volume.touch(1, now)
    :read => _ = volume.read(1, 0, edit into, now)
    :read_past_end => _ = volume.read(1, 5000, edit into, now)
    :read_all => _ = volume.read_all(1, now)
    :list => _ = volume.list("/docs", now)
    :list_top => _ = volume.list("/", now)
    :changes_since => _ = volume.changes_since(none)
    :folder_changes_since => _ = volume.folder_changes_since("/docs", none)
    :top_changes_since => _ = volume.folder_changes_since("/", none)
    :flush_nothing => volume.flush_aged(at(1m))
    :flush_aged => volume.flush_aged(now)
    :sync_contents => volume.sync_contents()
    :sync => volume.sync()
  }
}
