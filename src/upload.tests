import system { FakeDisk }
import ./fixtures { add_file, add_folder, add_link, add_pipe, set_mode }

with Fs, Disk, FileInfo, FileControl = FakeDisk.new()

// Describes each entry that inspection finds, in the order that it finds them.
fn inspected(depth: Size = 9, entries: Size = 99) -> List<Text> {
  found = Upload.open("up").inspect(Limits { depth, entries, bytes: 0 })
  var lines = List<Text>()
  for id: NodeId, node in found.nodes {
    lines.push(match node.content {
      :file(_) => found.path_of(id)
      :folder(_) => "{found.path_of(id)}/"
      :refused(reason) => "{found.path_of(id)} {reason.name}"
    })
  }

  lines
}

test "files and folders are found, and a pipe is refused" {
  add_file("b/two", "2")
  add_file("a", "1")
  add_pipe("b/pipe")
  expect inspected() == ["/", "a", "b/", "b/pipe pipe", "b/two"]
}

test "an entry at the depth limit is found, and nothing below the next level is looked at" {
  add_file("a/b/c/d", "")
  expect inspected(depth: 4).last() == "a/b/c/d"
  expect inspected(depth: 2) == ["/", "a/", "a/b/", "a/b/c too_deep"]
}

test "a folder with too many names is refused whole, and uses up the limit" {
  for path in ["a/1", "a/2", "a/3", "b/1"] { add_file(path, "") }
  add_folder("c")
  expect inspected(entries: 7) == ["/", "a/", "b/", "c/", "a/1", "a/2", "a/3", "b/1"]
  expect inspected(entries: 5) == ["/", "a too_many_entries", "b too_many_entries", "c/"]
  expect inspected(entries: 2) == [" too_many_entries"]
}

test "a folder that can't be read is refused" {
  add_file("a/1", "")
  set_mode("a", 0)
  expect inspected() == ["/", "a unreadable"]
}

test "a failing disk isn't blamed on the supplier" {
  add_file("a", "")
  FileInfo.read_names.answer_next(:failed(:other))
  expect inspected() fails io.Error { reason: :other, .. }
}

test "the upload itself has to be a real folder" {
  add_folder("real")
  add_link("link", "real")
  add_pipe("pipe")
  expect Upload.open("up/link") fails io.Error { reason: :link, .. }
  expect Upload.open("up/link/") fails io.Error { reason: :link, .. }
  expect Upload.open("up/pipe") fails io.Error { reason: :not_folder, .. }
  expect Upload.open("up/none") fails io.Error { reason: :missing, .. }
}
