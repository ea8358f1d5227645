// Builds an upload from a test's generated values, beside an empty store and a file "secret".
import file_details
import io
import ./fixtures { add_file, add_folder, add_link, add_pipe, upload_folder }

// With so few names, links often meet files, folders and each other.
pub table Part | text: Str {
  a            | "a"
  b            | "b"
  c            | "c"
  parent       | ".."
  here         | "."
  secret       | "../secret"
  upload       | "up"
}

pub type Name = a | b | c
pub type Folder = top | a | b | a_b
pub type Kind = file | folder | pipe | link(Part, Part?, Part?) | outside_hard_link
pub type Small = Size where it <= 24

pub fn build(items: [(Folder, Name, Kind)]) {
  io.make_folders("store")
  io.save("secret", "secret")
  add_folder("a/b")
  add_folder("b")
  for (folder, name, kind) in items {
    path: Text = if folder is :top {
      name.name
    } else {
      "{folder.name.replace("_", "/")}/{name.name}"
    }

    if upload_folder().exists(path) { continue }

    match kind {
      :file => add_file(path, path)
      :folder => add_folder(path)
      :pipe => add_pipe(path)
      :link(first, second, third) => {
        add_link(path, [some(first), second, third].filter_map(part => part?.text).join("/"))
      }
      :outside_hard_link =>
        file_details.make_hard_link_in(io.Folder.open_to_edit("."), "secret", "up/{path}")
    }
  }
}
