// Opens paths of any length below a folder. Use this wherever a supplier chose the path.
//
// Given a path that's too long for one call to Linux, the library opens it a name at a time, and
// each of those opens costs as much as all the names before it. Here each open takes as many names
// as fit. No folder is kept open for the next path, since it might have been moved elsewhere by
// then.
import io
import ./stopping { fail_if_stopped }

// The library's limit is 4,093 bytes. A name's text is never shorter than its bytes on the disk.
const longest_step = 4_000

// Calls `action` with a folder on the way to `path`, and the rest of the path, which fits in one
// call.
pub fn approach<T: Owned, E>(
  top: io.Folder,
  path: Str,
  action: fn(io.Folder, Str) -> T fails E,
) -> T {
  (first_step, after_first) = cut_step(path) else return action(top, path)
  var folder = top.subfolder(first_step), rest = after_first
  while cut_step(rest) is some((step, after)) {
    folder = folder.subfolder(step)
    rest = after
  }

  action(folder, rest)
}

// Returns the first names of a path that's too long for one call, and the rest.
fn cut_step(path: Str) -> (Str, Str)? {
  if path.size <= longest_step { return none }

  slash = try path.bytes[..longest_step].find_last('/')
  (path[..slash], path[slash + 1..])
}

pub fn subfolder(top: io.Folder, path: Str) -> io.Folder {
  approach(top, path, (folder, rest) => folder.subfolder(rest))
}

// Calls `visit` with the folder `start` in `top`, and with each folder below that.
pub fn each_folder<E>(top: io.Folder, start: Str, visit: fn(io.Folder) fails E) {
  // Each waiting name has the size of its parent's path, so that thousands of long paths aren't
  // kept.
  var path: Text = start, waiting = List<(Size, Text)>()
  loop {
    fail_if_stopped(top)
    folder = subfolder(top, path)
    visit(folder)
    for entry in folder.list() {
      if entry.stat.kind is :folder { waiting.push((path.size, entry.name)) }
    }

    (parent_size, name) = waiting.pop() else return
    path.truncate(parent_size)
    path.add("/{name}")
  }
}
