import system { FakeDisk }
import unix { FileControl }
import ./budget { Limits }
import ./fixtures { add_file, add_folder, add_link, add_pipe, patterns_of, upload_folder }

with Fs, Disk, FileInfo, FileControl = FakeDisk.new()

fn request_for(depth: Size = 9, entries: Size = 99, patterns: Patterns = Patterns {}) -> Request {
  Request { limits: Limits { depth, entries, bytes: 0 }, patterns }
}

// Describes each entry that inspection finds, in the order that it finds them.
fn inspected(depth: Size = 9, entries: Size = 99) -> List<Text> {
  described(Upload.open("up").inspect(request_for(depth, entries)).found)
}

fn described(found: Survey) -> List<Text> {
  var lines = List<Text>()
  for id: NodeId, node in found.nodes {
    lines.push(match node.content {
      :file(_) => found.path_of(id)
      :folder(_) => "{found.path_of(id)}/"
      :link(target) => "{found.path_of(id)} -> {target}"
      :refused(reason, _) => "{found.path_of(id)} {reason.name}"
      :skipped(_) => "{found.path_of(id)} skipped"
    })
  }

  lines
}

fn stamp_of(path: Str) -> Stamp {
  Stamp.of(file_details.metadata_in(upload_folder(), path) else panic("the test made it"))
}

fn read_with(path: Str, expected: Stamp, edit bytes_read: Allowance, add: fn([u8]) fails io.Error) {
  var lease_wait = LeaseWait()
  Upload.open("up").read_file(path, expected, edit bytes_read, edit lease_wait, add)
}

fn read_all(path: Str, expected: Stamp, edit bytes_read: Allowance) -> List<u8> {
  var contents = List<u8>()
  read_with(path, expected, edit bytes_read, chunk => contents.extend(chunk))
  contents
}

test "the upload itself has to be a real folder" {
  add_folder("real")
  add_link("link", "real")
  add_pipe("pipe")
  expect Upload.open("up/link") fails io.Error { reason: :link, .. }
  expect Upload.open("up/link/") fails io.Error { reason: :link, .. }
  expect Upload.open("up/pipe") fails io.Error { reason: :not_folder, .. }
  expect Upload.open("up/none") fails io.Error { reason: :missing, .. }
}

test "an upload that's swapped between the look and the open is refused" {
  add_folder("looked_at")
  add_folder("opened")
  seen = file_details.metadata("up/looked_at", false) else panic("the test made it")
  FileInfo.stat.answer_next(:ok(seen))
  expect Upload.open("up/opened") fails io.Error { reason: :changed, .. }
}

test "a socket, a device or an unknown kind of entry is refused without being opened" {
  add_file("a", "")
  seen = file_details.metadata("up/a", false) else panic("the test made it")
  (kind, reason) = each(
    (system.FileKind.socket, Refusal.socket),
    (:char_device, :device),
    (:block_device, :device),
    (:unknown, :unknown_kind),
  )

  folder = upload_folder()
  opens = Disk.open.calls.size
  FileInfo.stat.answer_next(:ok(unix.Metadata { ..seen, kind }))
  expect look_at(folder, "a") fails Refusal(reason)
  expect Disk.open.calls.size == opens
}

test "a folder or a file from another disk is refused" {
  add_file("d/a", "")
  add_file("f", "1")
  Fs.mount("up/d")
  Fs.mount("up/f")
  expect inspected() == ["/", "d mount", "f"]

  var bytes_read = Allowance(99)
  expect read_all("f", stamp_of("f"), edit bytes_read) fails Refusal.mount
}

test "a bind mount from the same disk is refused" {
  add_file("bound/a", "")
  add_file("plain/a", "")
  for mount in [7, 8, 7, 7] {
    FileInfo.id_of.answer_next(:ok(unix.FileIdentity { mount, created: none }))
  }

  expect inspected() == ["/", "bound mount", "plain/", "plain/a"]
}

test "a link that's swapped before its target is read is refused" {
  add_link("l", "first")
  inspected_as = stamp_of("l")
  io.remove("up/l")
  if each(false, true) { add_link("l", "other") } else { add_file("l", "") }
  expect read_link(upload_folder(), "l", inspected_as) fails Refusal.swapped
}

test "a skipped entry isn't opened, listed or read as a link, even in the later looks" {
  add_file("file.tmp", "")
  add_file("folder.tmp/a", "")
  add_link("link.tmp", "file.tmp")
  upload = Upload.open("up")
  opens = Disk.open.calls.size
  patterns = Patterns { skip: patterns_of(["*.tmp"]) }
  found = upload.inspect(request_for(entries: 3, patterns: patterns)).found
  expect not upload.has_changed_at_last_look(found, Set())
  expect described(found) == ["/", "file.tmp skipped", "folder.tmp skipped", "link.tmp skipped"]
  expect Disk.open.calls.size == opens and FileInfo.read_link_in.calls.is_empty()
}
