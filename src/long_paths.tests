import file_details
import system { FakeDisk }
import unix { FileControl, FileInfo }
import ./admission { admit_with }
import ./budget { Limits }
import ./fixtures { add_file, add_folder, add_link, upload_folder }

with Fs, Disk, FileInfo, FileControl = FakeDisk.new()

fn read_by_steps(path: Str) -> Text {
  approach(upload_folder(), path, (folder, rest) => folder.read_text(rest))
}

test "a path leads to its file wherever a step ends, and whatever its names are made of" {
  name = each("d".repeat(255), "é".repeat(127), system.decode_file_name([0xff]).repeat(255))
  path = "{"x".repeat(each(1, 158, 159, 160, 161, 255))}/{"{name}/".repeat(each(15, 31))}f"
  add_file(path, "1")
  expect read_by_steps(path) == "1"
}

test "no link is followed, at any place in a step" {
  chain = List.filled(33, "d".repeat(255))
  add_file(chain.join("/") + "/f", "1")
  above = chain[..each(1..=33)].join("/")
  upload_folder().rename(above, "moved")
  add_link(above, "/here/up/moved")
  expect read_by_steps(chain.join("/") + "/f") fails io.Error { reason: :link, .. }
}

test "each folder is visited once, and no file or link is" {
  for path in ["top/a/b/c", "top/a/dd", "top/eee/f", "beside"] { add_folder(path) }
  add_file("top/a/file", "")
  add_link("top/link", "../beside")

  var visited = List<Text>()
  each_folder(upload_folder(), "top", folder => visited.push(folder.name.trim_prefix("up/")))
  expect visited.sorted()
    == ["top", "top/a", "top/a/b", "top/a/b/c", "top/a/dd", "top/eee", "top/eee/f"]
}

type DeepKind = folder | full_folder | file | too_large | link

// Counts the opens that a run makes when the last of `depth` folders has `count` entries of one
// kind. A leftover has the same folders, and so needs searching to the same depth.
fn opens_at(depth: Int, count: Int, kind: DeepKind, is_setgid: Bool) -> Int {
  for folder in ["./up", "./store"] { io.remove_tree(system.any_path(folder)) }
  last = List.filled(depth, "d".repeat(255)).join("/")
  add_folder(last)
  leftover = io.Folder.open_or_create("store/.admitting-1f")
  leftover.make_folders(last)
  if is_setgid { file_details.chmod("store", 0o2755) }

  (folder, left) = (upload_folder().subfolder(last), leftover.subfolder(last))
  folder.save("original", "")
  for number in 0..count {
    left.make_folders("{number}")
    match kind {
      :folder => folder.make_folders("{number}")
      :full_folder => folder.make_folders("{number}/inner")
      :file => folder.save("{number}", "")
      :too_large => folder.save("{number}", "1")
      :link => add_link("{last}/{number}", "original")
    }
  }

  before = Disk.open.calls.size
  expect admit_with(Limits { depth: 99, entries: 999, bytes: 0 }).is_admitted()
  expect io.list_names("store") == ["job"]
  Disk.open.calls.size - before
}

test "an entry of any kind at the end of a long path costs fewer opens than the path has names" {
  (depth, kind, is_setgid) = (48, each(DeepKind.all), each(false, true))
  expect opens_at(depth, 2, kind, is_setgid) - opens_at(depth, 1, kind, is_setgid) < depth
}
