// A simulated disk on which other processes hold leases.
import system

// The file "leasedN" is busy until N times `hold` has passed.
pub data Leases { started: MonotonicTime, hold: Duration }

pub Leases is Disk {
  fn open(self, at: system.At, mode: system.OpenMode, access: system.FileAccess) -> Disk.open {
    if mode is :read
        and at is :below(_, name)
        and name.strip_prefix("leased")?.to_int() is some(n) {
      if Clock.monotonic() < @started + @hold * n { return :failed(:busy) }
    }

    Disk.open(at, mode, access)
  }

  forward open_like, open_to_change, open_above, save_target, draft, draft_in_turn, draft_like
  forward create_to_replace, publish, copy_range, read_at, read_at_yielding, write_at, sync
  forward sync_yielding, resize, reserve, truncate_and_reopen, size, stat_file, lock, is_locked
  forward sync_parent, unlink, keep_open, free_space, close, real_path
}
