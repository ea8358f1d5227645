import system { FakeDisk }
import unix { FileControl }
import ../fixtures { add_file, add_folder, add_link, add_pipe, set_mode }

with Fs, Disk, FileInfo, FileControl = FakeDisk.new()

test "files and folders are found, and a pipe is refused" {
  add_file("b/two", "2")
  add_file("a", "1")
  add_pipe("b/pipe")
  expect inspected() == ["/", "a", "b/", "b/pipe pipe", "b/two"]
}

test "a link is recorded and not followed" {
  add_link("etc", "/etc")
  expect inspected() == ["/", "etc -> /etc"]
}

test "an entry at the depth limit is found, and nothing below the next level is looked at" {
  add_file("a/b/c/d", "")
  expect inspected(depth: 4).last() == "a/b/c/d"
  expect inspected(depth: 2) == ["/", "a/", "a/b/", "a/b/c too_deep"]
}

test "a folder with too many names is refused whole, and uses up the limit" {
  for path in ["a/1", "a/2", "a/3", "b/1"] { add_file(path, "") }
  add_folder("c")
  expect inspected(entries: 7) == ["/", "a/", "b/", "c/", "a/1", "a/2", "a/3", "b/1"]
  expect inspected(entries: 5) == ["/", "a too_many_entries", "b entries_used_up", "c/"]
  expect inspected(entries: 2) == [" too_many_entries"]
}

test "a folder that can't be read is refused" {
  add_file("a/1", "")
  set_mode("a", 0)
  expect inspected() == ["/", "a unreadable"]
}

test "a failing disk isn't blamed on the supplier" {
  add_file("a", "")
  FileInfo.read_names.answer_next(:failed(:other))
  expect inspected() fails io.Error { reason: :other, .. }
}

test "a hard-linked file is kept only if all of its names are in the upload" {
  add_file("a", "")
  add_folder("d")
  file_details.make_hard_link("up/a", "up/d/b")
  expect inspected() == ["/", "a", "d/", "d/b"]
  expect inspected(depth: 1) == ["/", "a hard_link_escapes", "d/", "d/b too_deep"]

  file_details.make_hard_link("up/a", "outside")
  expect inspected() == ["/", "a hard_link_escapes", "d/", "d/b hard_link_escapes"]
}

test "a folder that's swapped for another before it's listed is refused" {
  add_folder("d")
  inspected_as = stamp_of("d")
  io.rename("up/d", "away")
  add_folder("d")
  var names_read = Allowance(9)
  expect Upload.open("up")
    .look_inside(["d"], inspected_as.identity, Patterns {}, edit names_read) fails Refusal.swapped
}
