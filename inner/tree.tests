fn Tree.make(edit self, number: Size, kind: Kind, path: Str) {
  @put(number, Link { kind, place: @find_place(path) })
}

fn sample() -> Tree {
  var tree = Tree.new()
  tree.make(0, :folder, "/docs")
  tree.make(1, :file, "/docs/a.txt")
  tree.make(2, :folder, "/docs/sub")
  tree.make(3, :file, "/docs/sub/b.txt")
  tree
}

test "a number's path leads back to it" {
  tree = sample()
  expect tree.path_of(3) == "/docs/sub/b.txt" and tree.path_of(4) is none
  number = each(0..4)
  expect tree.path_of(number) is some(path) and tree.look_up(path) == number
}

test "a path can only go through folders that exist" {
  tree = sample()
  expect tree.find_place("/docs/new") == Place { folder: 0, name: "new" }
  expect tree.find_place("/nowhere/x") fails :no_such_path
  expect tree.find_place("/nowhere/..") fails :bad_path
  expect tree.find_place("/docs/a.txt/x") fails :not_a_folder
  expect tree.look_up("/Docs") fails :no_such_path and tree.look_up("/") fails :bad_path
  expect tree.find_folder("/") is none and tree.find_folder("/docs/sub") == 2
  expect tree.find_folder("/docs/a.txt") fails :not_a_folder
}

test "a listing is in byte order" {
  var tree = sample()

  // These last two are the other way around in UTF-16.
  for at, name in ["é", "a", "Z", "a.txt ", "😀", "～"] { tree.make(4 + at, :file, "/docs/{name}") }
  names = tree.list(0).map(entry => entry.name)
  expect names == ["Z", "a", "a.txt", "a.txt ", "sub", "é", "～", "😀"]
  expect tree.list(none) == [Entry { name: "docs", number: 0, kind: :folder }]
}

test "a folder is empty once its last name is taken away" {
  var tree = sample()
  expect tree.has_names_in(2)
  tree.remove(3)
  expect not tree.has_names_in(2) and tree.list(2) == [] and tree.link_of(3) is none
  expect tree.look_up("/docs/sub/b.txt") fails :no_such_path
}

test "a name in a file, in no folder or in a loop of folders isn't connected" {
  var tree = sample()
  expect tree.is_connected()
  tree.put(2, Link { kind: :folder, place: Place { folder: each(1, 2, 9), name: "sub" } })
  expect not tree.is_connected()
}

test "a file replaces the one whose name it takes, even when generations wrap" {
  var tree = sample()
  earlier = Link { kind: :file, place: tree.find_place("/a"), generation: each(0, 0xffff_ffff) }
  tree.put(4, earlier)
  link = tree.plan_move(1, "/a") else panic("that's another path")
  expect link.replaces(earlier) and not earlier.replaces(link)

  tree.put(1, link)
  expect tree.path_of(1) == "/a" and tree.path_of(4) is none and tree.is_connected()
}

fn Tree.numbers_inside(self, path: Str) -> List<Size> {
  folders = @folders_within(@find_folder(path))
  List.filled_by(8, number => Size(number)).filter(number => @is_covered_by(number, folders))
}

test "a folder and those within it cover just what's inside it, at any depth" {
  var tree = sample()
  tree.make(4, :folder, "/docs/sub/empty")
  tree.make(5, :folder, "/docs2")
  tree.make(6, :file, "/docs2/d.txt")
  expect tree.folders_within(0).size == 2
  expect tree.numbers_inside("/") == [0, 1, 2, 3, 4, 5, 6]
  expect tree.numbers_inside("/docs") == [0, 1, 2, 3, 4]
  expect tree.numbers_inside("/docs/sub") == [2, 3, 4]
  expect tree.numbers_inside("/docs/sub/empty") == [4]
  expect Tree.new().numbers_inside("/") == []
}
