test "a path is split at each slash" {
  expect split("/a") == ([], "a")
  expect split("/docs/.../é .txt") == (["docs", "..."], "é .txt")
}

test "a path has to start at the top, and have only names" {
  path = each("", "/", "a", "a/b", "//", "//a", "/a//b", "/a/", "/.", "/a/..", "/../a", "/a\0b")
  expect split(path) fails :bad_path
}

test "a name's limit counts bytes, and a path has none" {
  longest = "é".repeat(127) + "a"
  expect split("/{longest}".repeat(100)).1 == longest
  expect split("/{longest}a") fails :bad_path and split("/{longest}a/b") fails :bad_path
  expect split("/" + "é".repeat(128)) fails :bad_path
}
