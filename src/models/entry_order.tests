// The model of which folders get the entries when they run short.
import io
import ../fixtures { add_file, add_folder, upload_folder }
import ../required { Document }

// The folders of an upload that's short of entries. "a-b" starts like "a", and sorts between it and
// "a/a" as text, but not name by name.
pub table Shelf | path: Str {
  a             | "a"
  a_a           | "a/a"
  a_a_a         | "a/a/a"
  a_b           | "a/b"
  dashed        | "a-b"
  dashed_a      | "a-b/a"
  b             | "b"
  b_a           | "b/a"
}

// This is already more than the limits below have room for, and longer lists are slow to build.
pub type Shelves = List<Shelf> where it.size <= 40

// Makes every shelf, with a file for each time that it's in `files`. Returns the required paths.
pub fn fill_shelves(files: [Shelf], wanted: [Shelf]) -> List<Document> {
  io.make_folders("store")
  for shelf in Shelf.all { add_folder(shelf.path) }
  for at, shelf in files { add_file("{shelf.path}/{at}", "") }
  for shelf in wanted { add_file("{shelf.path}/spec", "") }
  wanted.map(shelf => Document("{shelf.path}/spec"))
}

fn Shelf.names(self) -> List<Text> { @path.split('/').map(name => copy name) }

fn Shelf.is_within(self, outer: Shelf) -> Bool {
  @names().first_items(outer.names().size) == outer.names()
}

pub fn Shelf.is_named(self, wanted: [Shelf]) -> Bool { wanted.any(shelf => shelf.is_within(self)) }

pub fn Shelf.entry_count(self) -> Int { upload_folder().list_names(@path).size }

pub const top_entry_count = 3

// Returns how many of the `below_top` entries are left, and why each refused folder is refused.
pub fn share_out_entries(below_top: Int, wanted: [Shelf]) -> (Int, List<(Shelf, Text)>) {
  var left = below_top, refused = List<(Shelf, Text)>()
  order =
    Shelf.all.sorted_by(shelf => (not shelf.is_named(wanted), shelf.names().size, shelf.names()))
  for shelf in order {
    if refused.any(((outer, _)) => shelf.is_within(outer)) { continue }

    if shelf.entry_count() <= left {
      left -= shelf.entry_count()
    } else if left == 0 {
      refused.push((shelf, "the limit on entries was already used up"))
    } else {
      refused.push((shelf, "it would go over the limit on entries"))
      left = 0
    }
  }

  (left, refused)
}
