// Reads a whole tree back, in ways that can be compared.
import lazytime { Kind, Volume }
import ../demo/backup { Backup }
import ../demo/folder_backup { FolderBackup }
import ./helpers { start }

pub data Node { number: Size, kind: Kind, bytes: List<u8> = [] }

// What's at each path.
pub type Nodes = Map<Text, Node>

// Lists every folder from the top, and checks that each number in it has that path and no other.
pub fn walk(edit volume: Volume) -> Nodes {
  var nodes = Nodes(), waiting: List<Text> = [""]
  while waiting.pop() is some(folder) {
    for entry in volume.list(if folder == "" { "/" } else { folder }, start) {
      path = "{folder}/{entry.name}"
      expect volume.path_of(entry.number) == path and volume.look_up(path) == entry.number
      var node = Node { number: entry.number, kind: entry.kind }
      if entry.kind == :file { node.bytes = volume.read_all(entry.number, start) }
      if entry.kind == :folder { waiting.push(path) }
      nodes[path] = node
    }
  }

  expect nodes.size + unnamed(volume).size == volume.files().size
  nodes
}

pub fn unnamed(volume: Volume) -> List<Size> {
  volume.files().filter(file => volume.place_of(file) is none)
}

// Brings a backup up to date, and checks that it then has the volume's tree and bytes.
pub fn back_up(edit backup: Backup, edit volume: Volume) {
  backup.update(edit volume, start)
  var nodes = Nodes()
  for number, saved in backup.files {
    path = backup.path_of(number) else continue
    expect nodes.put(path, Node { number, kind: saved.kind, bytes: saved.bytes }) is none
  }

  found = walk(edit volume)
  expect nodes == found and backup.files.keys().sorted() == volume.files()
}

// Returns the part of a tree that's inside the folder at this path, going by paths alone.
pub fn nodes_inside(nodes: Nodes, folder: Str) -> Nodes {
  nodes.filter((path, _) => path == folder or path.starts_with("{folder.trim_suffix("/")}/"))
}

// Brings a folder's backup up to date, and checks that it then has just that part of the volume's
// tree. It has to be refused while its path has no folder.
pub fn back_up_folder(edit backup: FolderBackup, edit volume: Volume, tree: Nodes) {
  inside = nodes_inside(tree, backup.path)
  is_folder = backup.path == "/" or inside.get(backup.path)?.kind == :folder
  backup.update(edit volume, start) catch problem {
    if problem == :device_failed { fail problem }
    expect not is_folder and problem is :no_such_path | :not_a_folder
    return
  }

  var nodes = Nodes()
  for number, saved in backup.files {
    path = backup.path_of(number) else panic("all that's inside a folder has a name")
    expect nodes.put(path, Node { number, kind: saved.kind, bytes: saved.bytes }) is none
  }

  expect is_folder and nodes == inside
}
