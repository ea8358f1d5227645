// A simulated disk on which a supplier touches a file during the copying.
import file_details
import io
import system
import unix { FileInfo }

pub type Touch = appended | overwritten | emptied | dated | overwritten_and_dated_back | read

// A supplier who touches one file just after the copy with this number has been made.
pub data Writer {
  file: io.File,
  before: unix.Metadata,
  touch: Touch,
  after_copy: Int,
  copies: Int = 0,
}

fn Writer.touch_file(self) {
  match @touch {
    :appended => expect Disk.write_at(@file.handle, @before.size, "more") is :done
    :overwritten | :overwritten_and_dated_back =>
      expect Disk.write_at(@file.handle, 0, "?") is :done
    :emptied => expect Disk.resize(@file.handle, 0) is :done
    :dated => file_details.set_metadata(@file, modified: system.FileTime.from_nanos(1))
    :read => {
      var byte = [u8(0)]
      expect Disk.read_at(@file.handle, 0, edit byte) is :ok(_)
    }
  }

  if @touch is :overwritten_and_dated_back {
    file_details.set_metadata(@file, modified: @before.modified)
  }
}

pub Writer is Disk {
  fn close(edit self, f: system.OpenFile) -> Disk.close {
    // Publishing closes folders, but that's after the last look.
    if FileInfo.stat_of(f) is :ok(closed) and closed.kind is :file {
      @copies += 1
      if @copies == @after_copy {
        @touch_file() catch e { panic("{e}") }
      }
    }

    Disk.close(f)
  }

  forward open, open_like, open_to_change, open_above, save_target, draft, draft_in_turn, draft_like
  forward create_to_replace, publish, copy_range, read_at, read_at_yielding, write_at, sync
  forward sync_yielding, resize, reserve, truncate_and_reopen, size, stat_file, lock, is_locked
  forward sync_parent, unlink, keep_open, free_space, real_path
}
