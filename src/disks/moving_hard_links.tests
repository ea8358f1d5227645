// A simulated disk on which a supplier adds, moves and removes the names of an outside file.
import io
import system
import unix { FileControl, FileInfo }

// The names that a supplier gives to the outside file "secret".
pub table Spot | folder: Str {
  x            | "up/a"
  y            | "up/b"
  z            | "up/b"
}

fn Spot.parent(self) -> io.Folder { io.Folder.open_to_edit(".").subfolder(@folder) }

// `bring` renames a spot to the one that the program is about to list or look at.
pub type Move = link(Spot) | remove(Spot) | rename(Spot, Spot) | bring(Spot)

// A supplier who takes a turn before each listing or look at a spot, on a disk that hides the moves
// as well as Linux can. A name that's being removed can still be looked up, with its file's new
// details, until its folder is next listed. If `is_coarse`, all moves in 10 ms get the same time.
pub data Supplier {
  turns: Deque<List<Move>> = Deque(),
  is_coarse: Bool,
  lingering: Set<Spot> = Set(),
  last_move: Moment,
}

// A move that's impossible does nothing. These are the ports' calls, since a provider can't wait.
pub fn Supplier.make(edit self, move: Move, watched: Spot) {
  here = io.Folder.open_to_edit(".")
  is_made = match move {
    :link(to) => FileControl.link_in(here.handle, "secret", to.parent().handle, to.name) is :done
    :remove(spot) => FileControl.remove_in(spot.parent().handle, spot.name) is :done
    :rename(from, to) => FileControl.rename_new_in(
      from.parent().handle,
      from.name,
      to.parent().handle,
      to.name,
    ) is :done
    :bring(spot) => return @make(:rename(spot, watched), watched)
  }

  if not is_made { return }
  if move is :remove(spot) | :rename(spot, _) { @lingering.add(spot) }
  @last_move = Clock.now()
}

fn Supplier.take_turn(edit self, watched: Spot) {
  for move in (@turns.pop_front() else []) {
    @make(move, watched) catch e { panic("{e}") }
  }
}

fn Supplier.as_shown(self, seen: unix.Metadata) -> unix.Metadata {
  if not @is_coarse or seen.kind is not :file { return seen }
  unix.Metadata { ..seen, changed: system.FileTime.from_nanos(@last_move.ms() / 10 * 10_000_000) }
}

pub Supplier is FileInfo {
  fn stat(edit self, at: system.At, follow: Bool) -> FileInfo.stat {
    :below(_, path) = at else return FileInfo.stat(at, follow)
    spot = Spot.all.first_where(spot => path == spot.name) else return FileInfo.stat(at, follow)
    @take_turn(spot)
    match FileInfo.stat(if @lingering.has(spot) { :path("secret") } else { at }, follow) {
      :ok(seen) => :ok(@as_shown(seen))
      :failed(reason) => :failed(reason)
    }
  }

  fn stat_of(edit self, f: system.OpenFile) -> FileInfo.stat_of {
    :ok(seen) = FileInfo.stat_of(f) else panic("it's open")
    :ok(@as_shown(seen))
  }

  fn read_names(edit self, folder: system.OpenFile, start: Bool) -> FileInfo.read_names {
    :ok(listed) = FileInfo.real_path_of(folder) else panic("it's open")
    if start and Spot.all.first_where(spot => listed.ends_with(spot.folder)) is some(spot) {
      @take_turn(spot)
    }

    @lingering.retain(spot => not listed.ends_with(spot.folder))
    FileInfo.read_names(folder, start)
  }

  forward id_of, open_parent, read_folder, read_link_in, disk_space, get_attribute, read_attributes
  forward check_access, has_writer_in, real_path_of, take_cause, forget_causes
  forward are_new_files_private
}
