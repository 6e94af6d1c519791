// Runs random work on a volume's tree and on a plain map of paths, and crashes it again and again.
import lazytime { Kind, Problem, Volume }
import random
import ../demo/backup { Backup }
import ../demo/folder_backup { FolderBackup }
import ../device { Device }
import ../simulated_disk { SimulatedDisk }
import ./helpers { fill_disk, start }
import ./sessions { CrashModel, cut_at_every_call, options, pick, stop_at_random }
import ./tree_helpers { Node, Nodes, back_up, back_up_folder, nodes_inside, unnamed, walk }

// These share and cross groups, and need two blocks of names. The other records hold empty files.
const busy_numbers: List<Size> = [0, 1, 2, 31, 32, 33, 40, 64, 65, 66, 69]
const file_count = 70
const names = ["a", "b", "é"]
const folder_paths: List<Text> = ["/", "/a", "/b", "/a/a", "/é/b"]

// The header, the map and the records take five of the disk's blocks.
const data_blocks = 60

type Model {
  rng: random.Rng,
  now: Moment = start,
  // A file that has no name is kept under its number, with no slash.
  nodes: Nodes = Map(),
  // What `nodes` was before the call that's under way.
  previous: Nodes = Map(),
  // The numbers that have been created, written or removed without a sync or a move since.
  unsynced: Set<Size> = Set(),
  backups: [Backup; 2] = [Backup {}, Backup {}],
  folder_backups: List<FolderBackup> = folder_paths.map(path => FolderBackup { path }),
}

fn is_named(path: Str) -> Bool { path.starts_with("/") }

fn is_inside(path: Str, folder: Str) -> Bool { path.starts_with("{folder}/") }

fn parent_of(path: Str) -> Str { path.cut_last('/').0 }

// Most paths are in a folder that exists.
fn Model.pick_path(edit self) -> Text {
  is_wild = @rng.chance(0.1)
  folders = @nodes.filter((path, node) => is_named(path) and (is_wild or node.kind == :folder))
  folder = pick(edit @rng, folders.keys() + ["", if is_wild { "/nowhere" } else { "" }])
  "{folder}/{pick(edit @rng, names)}"
}

fn Model.path_problem(self, path: Str) -> Problem? {
  if parent_of(path) == "" { return none }
  node = @nodes.get(parent_of(path)) else return :no_such_path
  if node.kind == :file { :not_a_folder } else { none }
}

fn Model.lowest_vacant(self) -> Size? {
  try busy_numbers.first_where(number => not @nodes.any((_, node) => node.number == number))
}

// The numbers at these paths, and of the folders that they're in.
fn Model.with_folders(self, paths: [Text]) -> List<Size> {
  folders = paths.filter(path => is_named(path)).map(path => Text(parent_of(path)))
  (folders + paths).filter_map(path => @nodes.get(path)?.number)
}

// Checks that a call is refused for this reason, or else changes just these numbers.
fn expect_outcome(
  edit volume: Volume,
  refusal: Problem?,
  changed: [Size],
  call: fn(edit Volume) fails Problem,
) {
  checkpoint = volume.changes_since(none).checkpoint
  var found: Problem? = none
  call(edit volume) catch problem {
    if problem == :device_failed { fail problem }
    found = problem
  }

  changes = volume.changes_since(checkpoint)
  expect found == refusal
  expect Set.of(changes.present + changes.gone)
    == if refusal is none { Set.of(changed) } else { Set() }
}

fn Model.make(edit self, edit volume: Volume) {
  path = @pick_path()
  kind = pick(edit @rng, Kind.all)
  var refusal = @path_problem(path)
  if refusal is none and @nodes.has(path) { refusal = :name_taken }
  if refusal is none {
    if @lowest_vacant() is some(number) {
      @nodes[path] = Node { number, kind }
    } else {
      refusal = :no_free_record
    }
  }

  expect_outcome(edit volume, refusal, @with_folders([path]), (edit it) => {
    _ = it.make(kind, path, @now)
  })
}

fn Model.move_problem(self, from: Str, to: Str) -> Problem? {
  if @path_problem(to) is some(problem) { return problem }
  if is_inside(to, from) { return :into_itself }
  other = try @nodes.get(to)
  if to != from and (other.kind == :folder or @nodes[from].kind == :folder) {
    :name_taken
  } else {
    none
  }
}

fn Model.move(edit self, edit volume: Volume, from: Text) {
  to = @pick_path()
  number = @nodes[from].number
  refusal = @move_problem(from, to)
  changed = if to == from { List<Size>() } else { @with_folders([from, to]) }
  if refusal is none and to != from {
    @nodes.swap_remove(to)
    for path in @nodes.keys().filter(path => path == from or is_inside(path, from)) {
      node = @nodes.swap_remove(path) else panic("that's one of the keys")
      @nodes[to + path[from.size..]] = node
    }
  }

  expect_outcome(edit volume, refusal, changed, (edit it) => it.move(number, to, @now))
  if refusal is none and to != from { @unsynced.swap_remove(number) }
}

fn Model.remove(edit self, edit volume: Volume, path: Text) {
  number = @nodes[path].number
  changed = @with_folders([path])
  is_empty = not @nodes.any((other, _) => is_inside(other, path))
  if is_empty { @nodes.swap_remove(path) }
  if not is_named(path) { @unsynced.add(number) }
  refusal: Problem? = if is_empty { none } else { :folder_not_empty }
  expect_outcome(edit volume, refusal, changed, (edit it) => it.remove(number, @now))
}

fn Model.write(edit self, edit volume: Volume, path: Text) {
  bytes = List.filled(pick(edit @rng, [1, 600, 5000]), u8(@rng.below(256)))
  edit node = @nodes[path]
  number = node.number
  refusal: Problem? = if node.kind == :folder { :is_a_folder } else { none }
  if refusal is none {
    node.bytes.grow_to(bytes.size, 0)
    node.bytes[..bytes.size].copy_from(bytes)
    @unsynced.add(number)
  }

  expect_outcome(edit volume, refusal, [number], (edit it) => it.write(number, 0, bytes, @now))
}

fn Model.back_up_folders(edit self, edit volume: Volume) {
  tree = walk(edit volume)
  for edit backup in @folder_backups { back_up_folder(edit backup, edit volume, tree) }
}

// Leaves out what a crash may lose: the bytes of an unsynced number, and all of it if it's unnamed.
fn durable_part(nodes: Nodes, unsynced: Set<Size>) -> Nodes {
  var kept = nodes.filter((path, node) => is_named(path) or not unsynced.has(node.number))
  for _, edit node in kept {
    if unsynced.has(node.number) { node.bytes.clear() }
  }

  kept
}

Model is CrashModel {
  fn take_step(edit self, edit volume: Volume) {
    @now += pick(edit @rng, [0s, 0s, 1us, 11s, -15s])
    @previous = @nodes
    if @nodes.is_empty() { return @make(edit volume) }
    path = pick(edit @rng, @nodes.keys())
    match @rng.below(20) {
      0..=4 => @make(edit volume)
      5..=10 => @move(edit volume, path)
      11 | 12 => @remove(edit volume, path)
      13..=15 => @write(edit volume, path)
      16 => if @lowest_vacant() is some(number) {
        @nodes["{number}"] = Node { number, kind: :file }
        @unsynced.add(number)
        _ = volume.create(@now)
      }
      17 => {
        which = @rng.below(2)
        back_up(edit @backups[which], edit volume)
        if which == 0 { @back_up_folders(edit volume) }
      }
      18 => volume.flush_aged(@now)
      else => {
        if @rng.chance(0.5) { volume.sync() } else { volume.sync_contents() }
        @unsynced.clear()
      }
    }

    @previous = @nodes
  }

  // Checks that no more than the last call was undone, and carries on from what's there.
  fn check_recovery(edit self, edit volume: Volume) {
    var found = walk(edit volume)
    for number in unnamed(volume).filter(file => busy_numbers.has(file)) {
      found["{number}"] = Node { number, kind: :file, bytes: volume.read_all(number, @now) }
    }

    expect [@previous, @nodes].any(
      nodes => durable_part(nodes, @unsynced) == durable_part(found, @unsynced)
    )

    // A file that has replaced another is whole, even if its move didn't return.
    for path, node in found {
      if is_named(path) and @previous.get(path) is some(was) and was.number != node.number {
        expect node == @nodes[path]
      }
    }

    @nodes = found
    @previous = found
    @unsynced.clear()
  }

  // Checks every backup, and that every block is free once everything has been removed.
  fn check_end(edit self, edit volume: Volume) {
    for edit backup in @backups { back_up(edit backup, edit volume) }
    @back_up_folders(edit volume)
    for path in @nodes.keys().sorted().reversed() { volume.remove(@nodes[path].number, @now) }
    for file in volume.files() { volume.remove(file, @now) }
    expect fill_disk(edit volume) == data_blocks
  }
}

fn begin(seed: u64) -> (Model, SimulatedDisk) {
  var disk = SimulatedDisk.new(5 + data_blocks)
  with Device = edit disk {
    lazytime.format(file_count, seed, blocks_per_group: 1)
    var volume = lazytime.mount(options)
    for _ in 0..file_count { _ = volume.create(start) }
    for number in busy_numbers { volume.remove(number, start) }
    volume.unmount()
  }

  (Model { rng: random.new(seed) }, disk)
}

test "the tree is the model's through a long run without failures" (seed: u64) {
  var (model, disk) = begin(seed)
  with Device = edit disk {
    expect model.run_session(150)
    model.finish()
  }
}

fn Model.numbers_inside(self, path: Str) -> Set<Size> {
  Set.of(nodes_inside(@nodes, path).map((_, node) => node.number))
}

fn Model.folder_paths(self) -> List<Text> {
  @nodes.filter((_, node) => node.kind == :folder).keys() + ["/"]
}

test "a folder's list has just what changed, came in or left, even across a mount" (seed: u64) {
  var (model, disk) = begin(seed)
  with Device = edit disk {
    var volume = lazytime.mount(options)
    for _ in 0..12 {
      earlier = model.folder_paths().map(path => {
        (path, model.numbers_inside(path), volume.folder_changes_since(path, none).checkpoint)
      })

      whole_checkpoint = volume.changes_since(none).checkpoint
      for _ in 0..pick(edit model.rng, [1, 5, 20]) { model.take_step(edit volume) }
      if model.rng.chance(0.5) {
        volume.unmount()
        volume = lazytime.mount(options)
      }

      whole = volume.changes_since(whole_checkpoint)
      changed = Set.of(whole.present + whole.gone)
      for (path, was_inside, checkpoint) in earlier {
        if not model.folder_paths().has(path) { continue }
        inside = model.numbers_inside(path)
        changes = volume.folder_changes_since(path, checkpoint)
        expect changes.present
          == inside.keys().filter(file => changed.has(file) or not was_inside.has(file)).sorted()
        expect changes.gone == was_inside.union(changed).difference(inside).keys().sorted()
      }
    }
  }
}

test "the tree and its backups hold through one crash after another, even in recovery" (seed: u64) {
  var (model, disk) = begin(seed)
  for _ in 0..12 {
    most_calls = pick(edit model.rng, [15, 150])
    disk.fail_after(model.rng.below(most_calls))
    with Device = edit disk { _ = model.run_session(30) }
    stop_at_random(edit disk, edit model.rng)
  }

  with Device = edit disk { model.finish() }
}

test "the tree and its backups hold wherever the power fails" {
  var (first_model, first_disk) = begin(u64(each(0..6)))
  with Device = edit first_disk { expect first_model.run_session(40) }
  cut_at_every_call(
    first_model,
    first_disk,
    run: (edit model, edit disk) => with Device = edit disk { model.run_session(25) },
    check: (edit model, edit disk) => with Device = edit disk { model.finish() },
  )
}
