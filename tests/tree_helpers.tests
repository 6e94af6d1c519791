// Reads a whole tree back, in ways that can be compared.
import lazytime { Kind, Volume }
import ../demo/backup { Backup }
import ./helpers { start }

pub data Node { number: Size, kind: Kind, bytes: List<u8> = [] }

// What's at each path.
pub type Nodes = Map<Text, Node>

// Lists every folder from the top, and checks that each number in it has that path and no other.
pub fn walk(edit volume: Volume) -> Nodes {
  var nodes = Nodes(), waiting: List<Text> = [""]
  while waiting.pop() is some(folder) {
    for entry in volume.list(if folder == "" { "/" } else { folder }, start) {
      path = "{folder}/{entry.name}"
      expect volume.path_of(entry.number) == path and volume.look_up(path) == entry.number
      var node = Node { number: entry.number, kind: entry.kind }
      if entry.kind == :file { node.bytes = volume.read_all(entry.number, start) }
      if entry.kind == :folder { waiting.push(path) }
      nodes[path] = node
    }
  }

  expect nodes.size + unnamed(volume).size == volume.files().size
  nodes
}

pub fn unnamed(volume: Volume) -> List<Size> {
  volume.files().filter(file => volume.place_of(file) is none)
}

// Brings a backup up to date, and checks that it then has the volume's tree and bytes.
pub fn back_up(edit backup: Backup, edit volume: Volume) {
  backup.update(edit volume, start)
  var nodes = Nodes()
  for number, saved in backup.files {
    path = backup.path_of(number) else continue
    expect nodes.put(path, Node { number, kind: saved.kind, bytes: saved.bytes }) is none
  }

  found = walk(edit volume)
  expect nodes == found and backup.files.keys().sorted() == volume.files()
}
