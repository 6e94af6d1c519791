// What counts as a name, and as a path.

import ./problem { Problem }

pub const max_name_size = 255

// The top folder, which has no name. Only `list` and `folder_changes_since` take this as a path.
pub const top = "/"

pub type Name = Text where is_name(it)

pub fn is_name(text: Str) -> Bool {
  1 <= text.size <= max_name_size
    and not text.has('/')
    and not text.has(0)
    and text != "."
    and text != ".."
}

// Returns the names of the folders on the way, from the top down, and then the last name.
pub fn split(path: Str) -> (List<Str>, Name) {
  rest = path.strip_prefix(top) else fail Problem.bad_path
  var names = rest.split('/').list()
  if not names.all(is_name) { fail Problem.bad_path }
  last = names.pop() else panic("a split has at least one part")
  (names, Name(last))
}
