// Builds uploads in the folder "up" of the test's disk, and reads back the folder "store".
import file_details
import io
import system
import unix { FileControl }
import ./patterns { Pattern }

pub fn upload_folder() -> io.Folder { io.Folder.open_or_create("up") }

fn make_parent(path: Str) {
  if path.cut_last('/') is (parent, some(_)) { upload_folder().make_folders(parent) }
}

pub fn add_folder(path: Str) { upload_folder().make_folders(path) }

pub fn add_file(path: Str, contents: [u8]) {
  make_parent(path)
  upload_folder().save(path, contents)
}

pub fn add_files(files: [(Text, Text)]) {
  for (path, contents) in files { add_file(path, contents) }
}

pub fn add_temporary_files(folder: Str, count: Int) {
  for number in 1..=count { add_file("{folder}/{number}.tmp", "") }
}

pub fn add_pipe(path: Str) {
  make_parent(path)
  upload_folder().with_parent(path, (parent, name) => {
    expect FileControl.make_pipe_in(parent.handle, system.raw_name_bytes(name), 0o644) is :done
  })
}

pub fn add_link(path: Str, target: Str) {
  make_parent(path)
  upload_folder().with_parent(path, (parent, name) => {
    raw_target = system.raw_name_bytes(target)
    expect FileControl.any_link_in(raw_target, parent.handle, system.raw_name_bytes(name)) is :done
  })
}

pub fn add_small_upload() {
  add_file("d/a", "1")
  add_link("l", "d/a")
  io.sync_tree("up")
}

// What `stored` returns once that upload has been admitted.
pub const small_tree: List<Text> = ["job/", "job/d/", "job/d/a=1", "job/l=1"]

// Moves all that's in the upload down into a new folder.
pub fn wrap_upload(wrapper: Str) {
  io.rename("up", "bare")
  io.make_folders("up")
  io.rename("bare", "up/{wrapper}")
}

pub fn set_mode(path: Str, mode: Int) {
  file_details.set_metadata(upload_folder(), path, mode: mode)
}

pub fn add_stored_file(path: Str, contents: Str) {
  store = io.Folder.open_to_edit("store")
  if path.cut_last('/') is (parent, some(_)) { store.make_folders(parent) }
  store.save(path, contents)
}

// Describes all that's in the folder "store", in order: a folder as "a/" and a file as "a=bytes".
// It also checks that there's nothing else, and that the modes are the safe ones.
pub fn stored() -> List<Text> {
  store = io.Folder.open_to_read("store")
  store.walk(enter: _ => true).map(entry => {
    mode = file_details.metadata_in(store, entry.name)?.mode
    if entry.stat.kind is :folder {
      expect mode == 0o755
      return "{entry.name}/"
    }

    expect entry.stat.kind is :file and mode == 0o644
    "{entry.name}={store.read_text(entry.name)}"
  })
}

pub fn patterns_of(texts: [Text]) -> List<Pattern> {
  texts.map(text => Pattern.read(text) else panic("a test's patterns are valid"))
}
