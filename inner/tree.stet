// The names of a volume's files and folders, as they stand in memory.

import ./paths { Name }
import ./problem { Problem }

pub type Kind = file | folder

// Where a file or a folder is. The top folder has no number, so `folder` is none there.
pub data Place { folder: Size?, name: Name }

// All that's kept about a name. It only says which folder it's in, so moving a folder changes
// nothing inside it.
pub data Link {
  kind: Kind,
  place: Place,
  // One more than that of the file that it replaced, if any. A crash can leave both files with the
  // name, and this tells which one keeps it.
  generation: u32 = 0,
}

pub fn Link.replaces(self, other: Link) -> Bool {
  @kind == :file and other.kind == :file and @generation == other.generation +% 1
}

// One line of a folder's listing.
pub data Entry { name: Text, number: Size, kind: Kind }

pub type Tree {
  links: Map<Size, Link> = Map(),
  // The numbers in each folder that isn't empty, by name.
  folders: Map<Size?, Map<Text, Size>> = Map(),
}
  // Each number that has a name is found in that place, and in no other.
  claim every number, link in @links {
    @folders.get(link.place.folder) is some(names) and names.get(link.place.name) == number
  }
  claim every folder, names in @folders {
    every name, number in names {
      @links.get(number) is some(link) and link.place.folder == folder and link.place.name == name
    }
  }

pub fn Tree.new() -> Tree { Tree {} }

pub fn Tree.link_of(self, number: Size) -> read Link? { @links.get(number) }

// Only a file can be without a name.
pub fn Tree.kind_of(self, number: Size) -> Kind { @links.get(number)?.kind else :file }

pub fn Tree.number_at(self, place: Place) -> Size? { @number_in(place.folder, place.name) }

// Returns none for a number that's in the top folder, or has no name.
pub fn Tree.folder_of(self, number: Size) -> Size? { @links.get(number)?.place.folder }

pub fn Tree.has_names_in(self, folder: Size) -> Bool { @folders.has(folder) }

pub fn Tree.path_of(self, number: Size) -> Text? {
  var names = List<Str>(), next: Size? = number
  while next is some(current) {
    link = try @links.get(current)
    names.push(link.place.name)
    next = link.place.folder
  }

  names.reverse()
  paths.top + names.join("/")
}

// Returns the place that a path leads to, whether or not anything is there.
pub fn Tree.find_place(self, path: Str) -> Place {
  (folder_names, name) = paths.split(path)
  var folder: Size? = none
  for folder_name in folder_names {
    number = @number_in(folder, folder_name) else fail Problem.no_such_path
    if @kind_of(number) != :folder { fail Problem.not_a_folder }
    folder = number
  }

  Place { folder, name }
}

pub fn Tree.find_free_place(self, path: Str) -> Place {
  place = @find_place(path)
  if @number_at(place) is not none { fail Problem.name_taken }
  place
}

pub fn Tree.look_up(self, path: Str) -> Size {
  @number_at(@find_place(path)) else fail Problem.no_such_path
}

// Returns none for the top folder.
pub fn Tree.find_folder(self, path: Str) -> Size? {
  if path == paths.top { return none }
  number = @look_up(path)
  if @kind_of(number) != :folder { fail Problem.not_a_folder }
  number
}

// Returns the link that a move would give a number, or none if it already has that path.
pub fn Tree.plan_move(self, number: Size, path: Str) -> Link? {
  claim if succeeds and result is some(link) { @number_at(link.place) != number }

  place = @find_place(path)
  var above = place.folder
  while above is some(folder) {
    if folder == number { fail Problem.into_itself }
    above = @folder_of(folder)
  }

  kind = @kind_of(number)
  other = @number_at(place) else return Link { kind, place }
  if other == number { return none }
  if kind == :folder or @kind_of(other) == :folder { fail Problem.name_taken }
  Link { kind, place, generation: @links[other].generation +% 1 }
}

// Returns what changes if a number is put in a place: the folders that it leaves and enters, the
// file that it replaces, and last the number itself.
pub fn Tree.changed_by(self, number: Size, place: Place) -> List<Size> {
  claim every other: Size { result.has(other) == @is_changed_by(number, place, other) }

  var changed = List<Size>()
  if @folder_of(number) is some(left) { changed.push(left) }
  if place.folder is some(entered) { changed.push_unique(entered) }
  if @number_at(place) is some(replaced) { changed.push(replaced) }
  changed.push(number)
  changed
}

// Returns what a folder holds, in the byte order of the names.
pub fn Tree.list(self, folder: Size?) -> List<Entry> {
  names = @folders.get(folder) else return []
  var entries = names.map((name, number) => Entry { name, number, kind: @kind_of(number) })
  entries.sort_by(entry => entry.name[..])
  entries
}

// Returns a folder, and each folder inside it that holds anything.
pub fn Tree.folders_within(self, top: Size?) -> Set<Size?> {
  claim every number: Size { @is_covered_by(number, result) == @is_inside(number, top) }

  var found = Set<Size?>(), waiting: List<Size?> = [top]
  proof @is_under_after(top, top, Steps { count: 0 })
  proof @names_stay_under(top)
  while waiting.pop() is some(folder) {
    invariant found.has(top) or waiting.has(top)
    invariant every other: Size? {
      if found.has(other) or waiting.has(other) { @is_under(other, top) }
    }

    invariant every number, link in @links {
      if found.has(link.place.folder) and @has_names_in(number) {
        found.has(number) or waiting.has(number)
      }
    }

    found.add(folder)
    waiting.extend(@full_folders_in(folder))
  }

  proof @covers_inside(found, top)
  found
}

// Whether a number is one of these folders, or has its name in one of them.
pub fn Tree.is_covered_by(self, number: Size, folders: Set<Size?>) -> Bool {
  link = @links.get(number) else return false
  folders.has(link.place.folder) or folders.has(number)
}

// Whether every name can be reached from the top, through folders alone.
pub fn Tree.is_connected(self) -> Bool {
  var reached = 0, waiting: List<Size?> = [none]
  while waiting.pop() is some(folder) {
    names = @folders.get(folder) else continue
    reached += names.size
    for _, number in names {
      if @kind_of(number) == :folder { waiting.push(number) }
    }
  }

  reached == @links.size
}

// Gives a number a name in place of any that it had, and takes that from any other that had it.
pub fn Tree.put(edit self, number: Size, take link: Link) {
  claim @has_put(old self, number, link)

  @remove(number)
  if @number_at(link.place) is some(other) { @remove(other) }
  @folders.get_or_insert(link.place.folder, Map())[link.place.name] = number
  @links[number] = link
}

// Takes away a number's name, if it has one. What's in a folder stays in it.
pub fn Tree.remove(edit self, number: Size) {
  claim if (old self).link_of(number) is none { identical(self, old self) }
  claim every other: Size {
    @link_of(other) == if other == number { none } else { (old self).link_of(other) }
  }

  link = @links.swap_remove(number) else return
  edit names = @folders[link.place.folder]
  names.swap_remove(link.place.name)
  if names.is_empty() { @folders.swap_remove(link.place.folder) }
}

fn Tree.full_folders_in(self, folder: Size?) -> List<Size?> {
  claim every other: Size? {
    result.has(other)
      == (other is some(number)
        and @has_names_in(number)
        and @links.get(number) is some(link)
        and link.place.folder == folder)
  }

  var full = List<Size?>()
  names = @folders.get(folder) else return full
  for _, number in names {
    invariant every other: Size? {
      full.has(other)
        == (other is some(done)
          and @has_names_in(done)
          and @links.get(done) is some(link)
          and link.place.folder == folder
          and not _rest.has(link.place.name))
    }

    if @has_names_in(number) { full.push(number) }
  }

  full
}

fn Tree.number_in(self, folder: Size?, name: Str) -> Size? {
  names = try @folders.get(folder)
  try names.get(name)
}

pub spec fn Tree.is_changed_by(self, number: Size, place: Place, other: Size) -> Bool {
  other == number
    or @folder_of(number) == other
    or place.folder == other
    or @number_at(place) == other
}

// Whether this is `before` with one number put in a place, which any other that was there has lost.
pub spec fn Tree.has_put(self, before: Tree, number: Size, link: Link) -> Bool {
  @link_of(number) == link and every other: Size {
    other == number
      or if before.link_of(other)?.place == link.place {
        before.number_at(link.place) == other and @link_of(other) is none
      } else {
        before.number_at(link.place) != other and @link_of(other) == before.link_of(other)
      }
  }
}

// Whether a number is this folder, or is in it at any depth.
pub spec fn Tree.is_inside(self, number: Size, top: Size?) -> Bool {
  @links.has(number) and @is_under(number, top)
}

spec fn Tree.is_under(self, from: Size?, top: Size?) -> Bool {
  any steps: Steps { @leads_up_to(from, top, steps.count) }
}

// An `any` over an Int would stop at 64 bits.
spec data Steps { count: Int }

// Whether going up this many folders from one leads to the other.
spec fn Tree.leads_up_to(self, from: Size?, top: Size?, steps: Int) -> Bool {
  if steps <= 0 { return from == top }
  number = from else return false
  link = @links.get(number) else return false
  @leads_up_to(link.place.folder, top, steps - 1)
}

// Whether these have `top`, and each folder that holds anything and is in one of them.
spec fn Tree.is_closed(self, folders: Set<Size?>, top: Size?) -> Bool {
  folders.has(top) and every number, link in @links {
    if folders.has(link.place.folder) and @has_names_in(number) { folders.has(number) }
  }
}

proof fn Tree.covers_inside(self, folders: Set<Size?>, top: Size?) {
  require @is_closed(folders, top)
  require every folder in folders { @is_under(folder, top) }

  claim every number: Size { @is_covered_by(number, folders) == @is_inside(number, top) }

  @names_stay_under(top)
  prove every number: Size, steps: Steps {
    if @links.has(number) and @leads_up_to(number, top, steps.count) {
      @is_covered_by(number, folders)
    }
  } by {
    @covers_below(folders, top, number, steps.count)
  }
}

proof fn Tree.covers_below(self, folders: Set<Size?>, top: Size?, number: Size, steps: Int) {
  require @is_closed(folders, top)

  claim if @links.has(number) and @leads_up_to(number, top, steps) {
    @is_covered_by(number, folders)
  }

  if steps > 0 and @folder_of(number) is some(folder) {
    @covers_below(folders, top, folder, steps - 1)
  }
}

proof fn Tree.names_stay_under(self, top: Size?) {
  claim every number, link in @links {
    if @is_under(link.place.folder, top) { @is_under(number, top) }
  }

  prove every number: Size, steps: Steps {
    if @links.get(number) is some(link) and @leads_up_to(link.place.folder, top, steps.count) {
      @is_under(number, top)
    }
  } by {
    @is_under_after(number, top, Steps { count: max(steps.count, 0) + 1 })
  }
}

proof fn Tree.is_under_after(self, from: Size?, top: Size?, steps: Steps) {
  claim if @leads_up_to(from, top, steps.count) { @is_under(from, top) }
}
