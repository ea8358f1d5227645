import system { FakeDisk }
import ./fixtures { add_file, add_folder, add_link, add_pipe, patterns_of, set_mode, upload_folder }

with Fs, Disk, FileInfo, FileControl = FakeDisk.new()

// Describes each entry that inspection finds, in the order that it finds them.
fn inspected(depth: Size = 9, entries: Size = 99) -> List<Text> {
  described(Upload.open("up").inspect(Limits { depth, entries, bytes: 0 }))
}

fn described(found: Survey) -> List<Text> {
  var lines = List<Text>()
  for id: NodeId, node in found.nodes {
    lines.push(match node.content {
      :file(_) => found.path_of(id)
      :folder(_) => "{found.path_of(id)}/"
      :link(target) => "{found.path_of(id)} -> {target}"
      :refused(reason) => "{found.path_of(id)} {reason.name}"
      :skipped(_) => "{found.path_of(id)} skipped"
    })
  }

  lines
}

test "files and folders are found, and a pipe is refused" {
  add_file("b/two", "2")
  add_file("a", "1")
  add_pipe("b/pipe")
  expect inspected() == ["/", "a", "b/", "b/pipe pipe", "b/two"]
}

test "a link is recorded and not followed" {
  add_link("etc", "/etc")
  expect inspected() == ["/", "etc -> /etc"]
}

test "an entry at the depth limit is found, and nothing below the next level is looked at" {
  add_file("a/b/c/d", "")
  expect inspected(depth: 4).last() == "a/b/c/d"
  expect inspected(depth: 2) == ["/", "a/", "a/b/", "a/b/c too_deep"]
}

test "a folder with too many names is refused whole, and uses up the limit" {
  for path in ["a/1", "a/2", "a/3", "b/1"] { add_file(path, "") }
  add_folder("c")
  expect inspected(entries: 7) == ["/", "a/", "b/", "c/", "a/1", "a/2", "a/3", "b/1"]
  expect inspected(entries: 5) == ["/", "a too_many_entries", "b entries_used_up", "c/"]
  expect inspected(entries: 2) == [" too_many_entries"]
}

test "a folder that can't be read is refused" {
  add_file("a/1", "")
  set_mode("a", 0)
  expect inspected() == ["/", "a unreadable"]
}

test "a failing disk isn't blamed on the supplier" {
  add_file("a", "")
  FileInfo.read_names.answer_next(:failed(:other))
  expect inspected() fails io.Error { reason: :other, .. }
}

test "the upload itself has to be a real folder" {
  add_folder("real")
  add_link("link", "real")
  add_pipe("pipe")
  expect Upload.open("up/link") fails io.Error { reason: :link, .. }
  expect Upload.open("up/link/") fails io.Error { reason: :link, .. }
  expect Upload.open("up/pipe") fails io.Error { reason: :not_folder, .. }
  expect Upload.open("up/none") fails io.Error { reason: :missing, .. }
}

test "an upload that's swapped between the look and the open is refused" {
  add_folder("looked_at")
  add_folder("opened")
  seen = file_details.metadata("up/looked_at", false) else panic("the test made it")
  FileInfo.stat.answer_next(:ok(seen))
  expect Upload.open("up/opened") fails io.Error { reason: :changed, .. }
}

test "a socket, a device or an unknown kind of entry is refused without being opened" {
  add_file("a", "")
  seen = file_details.metadata("up/a", false) else panic("the test made it")
  (kind, reason) = each(
    (system.FileKind.socket, Refusal.socket),
    (:char_device, :device),
    (:block_device, :device),
    (:unknown, :unknown_kind),
  )

  folder = upload_folder()
  opens = Disk.open.calls.size
  FileInfo.stat.answer_next(:ok(unix.Metadata { ..seen, kind }))
  expect look_at(folder, "a") fails Refusal(reason)
  expect Disk.open.calls.size == opens
}

fn stamp_of(path: Str) -> Stamp {
  Stamp.of(file_details.metadata_in(upload_folder(), path) else panic("the test made it"))
}

fn read_with(path: Str, expected: Stamp, edit bytes_read: Allowance, add: fn([u8]) fails io.Error) {
  var lease_wait = LeaseWait()
  Upload.open("up").read_file(path, expected, edit bytes_read, edit lease_wait, add)
}

fn read_all(path: Str, expected: Stamp, edit bytes_read: Allowance) -> List<u8> {
  var contents = List<u8>()
  read_with(path, expected, edit bytes_read, chunk => contents.extend(chunk))
  contents
}

test "a file is read whole, and charged to the byte" {
  size = each(0, 1, chunk_size - 1, chunk_size, chunk_size + 1, 2 * chunk_size)
  contents = List.filled_by(size, i => u8.wrap(i % 251))
  add_file("a", contents)

  var bytes_read = Allowance(size + each(0, 1, 9))
  expect read_all("a", stamp_of("a"), edit bytes_read) == contents
  expect bytes_read.used == size
}

test "a file that doesn't fit isn't read at all" {
  add_file("a", "12345")
  var bytes_read = Allowance(4)
  expect read_all("a", stamp_of("a"), edit bytes_read) fails Refusal.too_many_bytes
  expect bytes_read.used == 0
}

type Swap = for_file | for_link | for_pipe | for_folder | for_nothing | parent_for_link | rewritten

test "a file that's swapped after inspection is refused unread" {
  add_file("d/a", "mine")
  io.make_folders("outside")
  io.save("outside/a", "ours")
  inspected_as = stamp_of("d/a")

  swap = each(Swap.all)
  if swap is not :rewritten { io.remove("up/d/a") }
  match swap {
    :for_file => add_file("d/a", "next")
    :for_link => add_link("d/a", "../../outside/a")
    :for_pipe => add_pipe("d/a")
    :for_folder => add_folder("d/a")
    :for_nothing => {}
    :parent_for_link => {
      io.remove("up/d")
      add_link("d", "../outside")
    }
    :rewritten => {
      io.open_to_write("up/d/a").write_at(0, "next")
      file_details.set_times("up/d/a", inspected_as.modified, inspected_as.modified)
    }
  }

  var bytes_read = Allowance(99)
  expect read_all("d/a", inspected_as, edit bytes_read) fails Refusal.swapped
  expect bytes_read.used == 0
}

test "a file that keeps growing is refused, and costs one byte more than it first held" {
  add_file("a", "1234")
  var bytes_read = Allowance(99)
  grow = io.open_to_write("up/a")
  expect read_with("a", stamp_of("a"), edit bytes_read, _ => grow.add("more")) fails Refusal.swapped
  expect bytes_read.used == 5
}

test "a file that's overwritten as it's read is refused" {
  add_file("a", "1234")
  var bytes_read = Allowance(99)
  writer = io.open_to_write("up/a")
  expect read_with("a", stamp_of("a"), edit bytes_read, _ => {
    writer.write_at(0, "x")
  }) fails Refusal.swapped
}

test "a file that ends before its stated size is refused" {
  add_file("a", "1234")
  var bytes_read = Allowance(99)
  Disk.read_at_yielding.answer_next(:ok(0))
  expect read_all("a", stamp_of("a"), edit bytes_read) fails Refusal.swapped
}

test "a hard-linked file is kept only if all of its names are in the upload" {
  add_file("a", "")
  add_folder("d")
  file_details.make_hard_link("up/a", "up/d/b")
  expect inspected() == ["/", "a", "d/", "d/b"]
  expect inspected(depth: 1) == ["/", "a hard_link_escapes", "d/", "d/b too_deep"]

  file_details.make_hard_link("up/a", "outside")
  expect inspected() == ["/", "a hard_link_escapes", "d/", "d/b hard_link_escapes"]
}

test "a folder or a file from another disk is refused" {
  add_file("d/a", "")
  add_file("f", "1")
  Fs.mount("up/d")
  Fs.mount("up/f")
  expect inspected() == ["/", "d mount", "f"]

  var bytes_read = Allowance(99)
  expect read_all("f", stamp_of("f"), edit bytes_read) fails Refusal.mount
}

test "a bind mount from the same disk is refused" {
  add_file("bound/a", "")
  add_file("plain/a", "")
  for mount in [7, 8, 7, 7] {
    FileInfo.id_of.answer_next(:ok(unix.FileIdentity { mount, created: none }))
  }

  expect inspected() == ["/", "bound mount", "plain/", "plain/a"]
}

test "a link that's swapped before its target is read is refused" {
  add_link("l", "first")
  inspected_as = stamp_of("l")
  io.remove("up/l")
  if each(false, true) { add_link("l", "other") } else { add_file("l", "") }
  expect read_link(upload_folder(), "l", inspected_as) fails Refusal.swapped
}

test "a folder that's swapped for another before it's listed is refused" {
  add_folder("d")
  inspected_as = stamp_of("d")
  io.rename("up/d", "away")
  add_folder("d")
  var names_read = Allowance(9)
  expect Upload.open("up")
    .look_inside(["d"], inspected_as.identity, Patterns {}, edit names_read) fails Refusal.swapped
}

test "a folder that's swapped after it's listed is refused, and nothing in it counts" {
  add_file("d/e/a", "")
  add_folder("empty")
  add_file("steady", "")
  source = Upload.open("up")
  var found = source.inspect(Limits { depth: 9, entries: 9, bytes: 0 })

  for name in ["d", "empty"] {
    io.rename("up/{name}", "./{name}")
    if each(false, true) { add_folder(name) } else { add_link(name, "../{name}") }
  }

  source.look_again(edit found)
  expect described(found)
    == ["/", "d swapped", "empty swapped", "steady", "d/e swapped", "d/e/a swapped"]
}

test "a skipped entry isn't opened, listed or read as a link, even in the later looks" {
  add_file("file.tmp", "")
  add_file("folder.tmp/a", "")
  add_link("link.tmp", "file.tmp")
  source = Upload.open("up")
  opens = Disk.open.calls.size
  patterns = Patterns { skip: patterns_of(["*.tmp"]) }
  found = source.inspect(Limits { depth: 9, entries: 3, bytes: 0 }, [], patterns)
  expect not source.has_changed_since(found, Set())
  expect described(found) == ["/", "file.tmp skipped", "folder.tmp skipped", "link.tmp skipped"]
  expect Disk.open.calls.size == opens and FileInfo.read_link_in.calls.is_empty()
}

test "a skipped name that's gone by the second look stays skipped, and no longer counts as found" {
  add_file("d/junk", "")
  source = Upload.open("up")
  patterns = Patterns { skip: patterns_of(["junk"]) }
  var found = source.inspect(Limits { depth: 9, entries: 9, bytes: 0 }, [], patterns)
  expect found.nodes[2].content is :skipped(some(_))

  if each(false, true) { io.remove("up/d/junk") } else { io.rename("up/d", "away") }
  source.look_again(edit found)
  expect found.nodes[2].content is :skipped(none)
}

test "the last look reads one batch of a flood of late entries, and looks at none of them" {
  add_file("a", "")
  source = Upload.open("up")
  found = source.inspect(Limits { depth: 9, entries: 9999, bytes: 0 })
  expect not source.has_changed_since(found, Set())

  for number in 0..2000 { Fs.write_file("up/{number}", "") }
  (listings, looks) = (FileInfo.read_names.calls.size, FileInfo.stat.calls.size)
  expect source.has_changed_since(found, Set())
  expect FileInfo.read_names.calls.size == listings + 1 and FileInfo.stat.calls.size == looks
}

test "the last look notices a rename that the folder's stamp doesn't show" {
  add_pipe("a")
  source = Upload.open("up")
  var found = source.inspect(Limits { depth: 9, entries: 9, bytes: 0 })
  io.rename("up/a", "up/b")
  found.mark_listed(found.top(), Stamp.of(file_details.metadata_of(upload_folder())))
  expect source.has_changed_since(found, Set())
}

test "a disk that fails in the last look isn't blamed on the supplier" {
  add_file("a", "")
  source = Upload.open("up")
  found = source.inspect(Limits { depth: 9, entries: 9, bytes: 0 })
  FileInfo.read_names.answer_next(:failed(:other))
  expect source.has_changed_since(found, Set()) fails io.Error { reason: :other, .. }
}
