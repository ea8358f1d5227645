// Builds uploads on the test's disk, in the folder "up".
import file_details
import io
import system
import unix { FileControl }

pub fn upload_folder() -> io.Folder { io.Folder.open_or_create("up") }

fn make_parent(path: Str) {
  if path.cut_last('/') is (parent, some(_)) { upload_folder().make_folders(parent) }
}

pub fn add_folder(path: Str) { upload_folder().make_folders(path) }

pub fn add_file(path: Str, contents: [u8]) {
  make_parent(path)
  upload_folder().save(path, contents)
}

pub fn add_pipe(path: Str) {
  make_parent(path)
  upload_folder().with_parent(path, (parent, name) => {
    expect FileControl.make_pipe_in(parent.handle, system.raw_name_bytes(name), 0o644) is :done
  })
}

pub fn add_link(path: Str, target: Str) {
  make_parent(path)
  upload_folder().with_parent(path, (parent, name) => {
    expect FileControl.any_link_in(target, parent.handle, system.raw_name_bytes(name)) is :done
  })
}

pub fn set_mode(path: Str, mode: Int) {
  file_details.set_metadata(upload_folder(), path, mode: mode)
}
