// A simulated disk with coarse times, on which a supplier moves entries in, out and about.
import file_details
import io
import system
import unix { FileControl, FileInfo }

// Where an entry can be: in the upload, or outside it, where one of each kind is ready.
pub table Place | folder: Str | file_name: Str {
  top_file      | "up"        | "x"
  top_free      | "up"        | "y"
  first_file    | "up/a"      | "x"
  first_free    | "up/a"      | "y"
  empty_folder  | "up/a"      | "b"
  in_empty      | "up/a/b"    | "x"
  last_link     | "up/b"      | "x"
  last_free     | "up/b"      | "y"
  spare_file    | "spare"     | "file"
  spare_folder  | "spare"     | "folder"
  spare_link    | "spare"     | "link"
  spare_free    | "spare"     | "free"
}

fn Place.parent(self) -> io.Folder { io.Folder.open_to_edit(".").subfolder(@folder) }

// Returns false, and does nothing, if the move is impossible or would replace something.
pub fn try_move(from: Place, to: Place) -> Bool {
  (source, target) = (from.parent(), to.parent()) catch _ { return false }
  FileControl.rename_new_in(source.handle, from.file_name, target.handle, to.file_name) is :done
}

// A move that's made just before the program's question with this number about a file or a folder.
pub type Question = Int where 0 <= it <= 100
pub type Delivery = (Question, Place, Place)

// A supplier who is still at work, and always puts a folder's `modified` back. The disk gives all
// the changes in 10 ms the same time. `since_copying` has the moves since the last file was read.
pub data Latecomer {
  deliveries: List<Delivery>,
  questions: Int = 0,
  changed_at: Map<Int, Moment> = Map(),
  started: Moment,
  since_copying: List<(Place, Place)> = [],
}

fn Latecomer.take_turn(edit self) {
  for (question, from, to) in copy @deliveries {
    if question != @questions or not try_move(from, to) { continue }

    @since_copying.push((from, to))
    for place in [from, to] {
      folder = file_details.metadata(system.any_path(place.folder), false) catch e { panic("{e}") }
      if folder is some(seen) { @changed_at[seen.inode] = Clock.now() }
    }
  }

  @questions += 1
}

fn Latecomer.as_shown(self, seen: unix.Metadata) -> unix.Metadata {
  if seen.kind is not :folder { return seen }

  changed = @changed_at.get(seen.inode) else @started
  unix.Metadata {
    ..seen,
    size: 4096,
    links: 1,
    modified: system.FileTime.of(@started),
    changed: system.FileTime.from_nanos(changed.ms() / 10 * 10_000_000),
  }
}

pub Latecomer is FileInfo {
  fn stat(edit self, at: system.At, follow: Bool) -> FileInfo.stat {
    @take_turn()
    match FileInfo.stat(at, follow) {
      :ok(seen) => :ok(@as_shown(seen))
      :failed(reason) => :failed(reason)
    }
  }

  fn stat_of(edit self, f: system.OpenFile) -> FileInfo.stat_of {
    @take_turn()
    :ok(seen) = FileInfo.stat_of(f) else panic("it's open")
    if seen.kind is :file { @since_copying.clear() }
    :ok(@as_shown(seen))
  }

  fn read_names(edit self, folder: system.OpenFile, start: Bool) -> FileInfo.read_names {
    @take_turn()
    FileInfo.read_names(folder, start)
  }

  forward id_of, open_parent, read_folder, read_link_in, disk_space, get_attribute, read_attributes
  forward check_access, has_writer_in, real_path_of, take_cause, forget_causes
  forward are_new_files_private
}
