// Builds uploads on the test's disk, in the folder "up".
import file_details
import io
import system
import unix { FileControl }
import ./patterns { Pattern }

pub fn upload_folder() -> io.Folder { io.Folder.open_or_create("up") }

fn make_parent(path: Str) {
  if path.cut_last('/') is (parent, some(_)) { upload_folder().make_folders(parent) }
}

pub fn add_folder(path: Str) { upload_folder().make_folders(path) }

pub fn add_file(path: Str, contents: [u8]) {
  make_parent(path)
  upload_folder().save(path, contents)
}

pub fn add_pipe(path: Str) {
  make_parent(path)
  upload_folder().with_parent(path, (parent, name) => {
    expect FileControl.make_pipe_in(parent.handle, system.raw_name_bytes(name), 0o644) is :done
  })
}

pub fn add_link(path: Str, target: Str) {
  make_parent(path)
  upload_folder().with_parent(path, (parent, name) => {
    raw_target = system.raw_name_bytes(target)
    expect FileControl.any_link_in(raw_target, parent.handle, system.raw_name_bytes(name)) is :done
  })
}

// Moves all that's in the upload down into a new folder.
pub fn wrap_upload(wrapper: Str) {
  io.rename("up", "bare")
  io.make_folders("up")
  io.rename("bare", "up/{wrapper}")
}

pub fn set_mode(path: Str, mode: Int) {
  file_details.set_metadata(upload_folder(), path, mode: mode)
}

// Describes all that's in the folder "store", in order: a folder as "a/" and a file as "a=bytes".
// It also checks that there's nothing else, and that the modes are the safe ones.
pub fn stored() -> List<Text> {
  store = io.Folder.open_to_read("store")
  store.walk(enter: _ => true).map(entry => {
    mode = file_details.metadata_in(store, entry.name)?.mode
    if entry.stat.kind is :folder {
      expect mode == 0o755
      return "{entry.name}/"
    }

    expect entry.stat.kind is :file and mode == 0o644
    "{entry.name}={store.read_text(entry.name)}"
  })
}

pub fn patterns_of(texts: [Text]) -> List<Pattern> {
  texts.map(text => Pattern.read(text) else panic("a test's patterns are valid"))
}
