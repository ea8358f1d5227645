// Waits for files that another local process holds a lease on. Linux gives each holder 45 seconds
// to let go, so an upload of many such files could otherwise hold up the run for days.
import io
import tasks
import ./long_paths

const longest_wait = 1m
const retry_after = 5ms

// What's left of the time that one run may spend waiting, for all of its files together.
pub unique type LeaseWait { left: Duration }

pub fn LeaseWait.new() -> LeaseWait { LeaseWait { left: longest_wait } }

// Fails with :busy if the file is still leased when the time is used up.
pub fn LeaseWait.open(edit self, folder: io.Folder, path: Str) -> io.File {
  loop {
    started = Clock.monotonic()

    // An open that's allowed to wait blocks the core, and even a signal goes unheard until it ends.
    return tasks.limit_waits(0s, () => {
      long_paths.approach(folder, path, (nearer, rest) => nearer.open(rest))
    }) catch e {
      if e.reason is not :busy or @left <= 0s { fail e }
      if tasks.sleep(min(retry_after, @left)) is not :woke { fail folder.error(path, :canceled) }
      @left -= Clock.monotonic() - started
      continue
    }
  }
}
