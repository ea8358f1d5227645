import system { FakeDisk }
import unix { FileControl, FileInfo }
import ./fixtures { add_file, add_folder, add_link, upload_folder }

with Fs, Disk, FileInfo, FileControl = FakeDisk.new()

fn read_by_steps(path: Str) -> Text {
  approach(upload_folder(), path, (folder, rest) => folder.read_text(rest))
}

test "a path leads to its file wherever a step ends, and whatever its names are made of" {
  name = each("d".repeat(255), "é".repeat(127), system.decode_file_name([0xff]).repeat(255))
  path = "{"x".repeat(each(1, 158, 159, 160, 161, 255))}/{"{name}/".repeat(each(15, 31))}f"
  add_file(path, "1")
  expect read_by_steps(path) == "1"
}

test "no link is followed, at any place in a step" {
  chain = List.filled(33, "d".repeat(255))
  add_file(chain.join("/") + "/f", "1")
  above = chain[..each(1..=33)].join("/")
  upload_folder().rename(above, "moved")
  add_link(above, "/here/up/moved")
  expect read_by_steps(chain.join("/") + "/f") fails io.Error { reason: :link, .. }
}

test "each folder is visited once, and no file or link is" {
  for path in ["top/a/b/c", "top/a/dd", "top/eee/f", "beside"] { add_folder(path) }
  add_file("top/a/file", "")
  add_link("top/link", "../beside")

  var visited = List<Text>()
  each_folder(upload_folder(), "top", folder => visited.push(folder.name.trim_prefix("up/")))
  expect visited.sorted()
    == ["top", "top/a", "top/a/b", "top/a/b/c", "top/a/dd", "top/eee", "top/eee/f"]
}
