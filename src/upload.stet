// Reads an upload, which may be hostile and may change at any moment.
//
// Every open starts again from the top folder and follows no link, and what it opens is compared
// with what was seen before. A pipe or a device is refused by its metadata, without being opened.
import file_details
import io
import system { OpenFile }
import tasks
import unix { FileInfo }
import ./budget { Allowance, Limits }
import ./leases { LeaseWait }
import ./long_paths
import ./patterns { Patterns }
import ./refusals { Refusal }
import ./required { Document }
import ./stopping { fail_if_stopped }
import ./survey { Content, Identity, Node, NodeId, Stamp, Survey }
import ./wrappers

const chunk_size = 256 * 1024

// Linux may give the same time to all the changes in one tick of its clock, which is 10 ms at most.
const longer_than_a_tick = 20ms

pub type Upload { top: io.Folder, stamp: Stamp, mount: Mount }

// The device stands in for the mount on Linux before 5.8. It misses a bind mount from the same
// disk.
type Mount = id(Int) | device(Int)

// Fails if `path` is itself a link, since the supplier may have made that name too.
pub fn Upload.open(path: Path) -> Upload {
  seen = file_details.metadata(path, false) else fail io.error(path, :missing)
  if seen.kind is :link { fail io.error(path, :link) }
  if seen.kind is not :folder { fail io.error(path, :not_folder) }

  top = io.Folder.open_to_read(path)
  if not file_details.metadata_of(top).is_same_file(seen) { fail io.error(path, :changed) }
  mount = mount_of(top.handle, seen.device) catch reason { fail io.error(path, reason) }
  Upload { top, stamp: Stamp.of(seen), mount }
}

pub fn Upload.identity(self) -> Identity { @stamp.identity }

// Looks at every entry that the limits allow, and reads no file. The folders that the documents'
// paths name go first, so that no other can take the entries that they need.
pub fn Upload.inspect(
  self,
  limits: Limits,
  documents: [Document] = [],
  patterns: Patterns = Patterns {},
  should_unwrap: Bool = false,
) -> Survey {
  claim if succeeds { result.nodes.size - 1 <= limits.entries }  // The top folder is free.

  var found = Survey(@stamp), names_read = Allowance(limits.entries)
  var listed = Set<Identity>()
  @list_folder(edit found, found.top(), limits, patterns, edit names_read, edit listed)
  wrapper = wrappers.find(found, documents, patterns, should_unwrap)
  required_paths = required.Paths(required.paths_as_sent(documents, wrapper))
  for is_first_round in [true, false] {
    invariant found.nodes.size - 1 <= names_read.used and names_read.limit == limits.entries

    // Each round goes shallowest first, and then by path. The second starts from the top again, so
    // what's inside the first round's folders keeps its place in that order.
    var waiting = Deque<NodeId>()
    waiting.push_back(found.top())
    while waiting.pop_front() is some(id) {
      if found.nodes[id].listed_as is none {
        @list_folder(edit found, id, limits, patterns, edit names_read, edit listed)
      }

      for _, child in found.nodes[id].children {
        if found.nodes[child].content is not :folder(_) { continue }
        if is_first_round and required_paths.below(found.path_of(child)).is_empty() { continue }

        waiting.push_back(child)
      }
    }
  }

  @look_again(edit found)
  found.refuse_escaping_hard_links()
  found
}

// Adds all of a folder's entries to the survey, or else refuses it.
fn Upload.list_folder(
  self,
  edit found: Survey,
  id: NodeId,
  limits: Limits,
  patterns: Patterns,
  edit names_read: Allowance,
  edit listed: Set<Identity>,
) {
  claim found.nodes.size - old found.nodes.size <= names_read.used - old names_read.used
  claim names_read.limit == old names_read.limit

  :folder(stamp) = found.nodes[id].content else return

  // A folder that's met again has been moved, perhaps to have a hard link in it counted twice.
  if listed.has(stamp.identity) { return found.refuse(id, :swapped) }

  listed.add(stamp.identity)
  path = found.names_of(id)
  was_used_up = names_read.left() == 0 and id != found.top()
  (listed_as, entries) = @look_inside(
    path,
    stamp.identity,
    patterns,
    edit names_read,
  ) catch Refusal(reason) {
    is_starved = was_used_up and reason is :too_many_entries
    return found.refuse(id, if is_starved { :entries_used_up } else { reason })
  }

  found.mark_listed(id, listed_as)
  is_too_deep = found.nodes[id].depth >= limits.depth
  for at, (name, seen) in entries {
    invariant found.nodes.size == old found.nodes.size + at

    child = found.add(id, name, seen)
    if is_too_deep and seen is not :skipped(_) { found.refuse(child, :too_deep) }
  }
}

// Returns the folder's stamp from just before it was listed, and its entries.
fn Upload.look_inside(
  self,
  path: List<Text>,
  expected: Identity,
  patterns: Patterns,
  edit names_read: Allowance,
) -> (Stamp, List<(Text, Content)>) {
  @with_folder(path.join("/"), expected, folder => {
    stamp = Stamp.of(file_details.metadata_of(folder))
    names = blaming_entry(() => list_names(folder, edit names_read))
    var entry_path = path + [""]
    entries = names.map(name => {
      entry_path[path.size] = name
      if patterns.skips(entry_path) { return (copy name, skipped_content_of(folder, name)) }
      (copy name, content_of(folder, name))
    })

    (stamp, entries)
  })
}

// Refuses each file or folder that's no longer as it was found.
//
// One look isn't enough to count a file's hard links by. Linux finds a name before it reads the
// file's details, so a name that's just being removed or moved can show the stamp that its file has
// without it. And a stamp only tells of later changes once the clock has moved on from it.
fn Upload.look_again(self, edit found: Survey) {
  claim found.nodes.size == old found.nodes.size

  if tasks.sleep(longer_than_a_tick) is not :woke { fail @top.error("", :canceled) }

  for at in 0..found.nodes.size {
    id = NodeId.at(found.nodes, at)
    if found.nodes[id].children.is_empty() { continue }

    changed = @changed_inside(found, id) catch Refusal(reason) {
      // Nothing in a refused folder may count as a hard link that was found.
      for child in found.nodes[id].children.values() + [id] { found.refuse(child, reason) }
      continue
    }

    for child in changed { found.refuse(child, :swapped) }
  }
}

fn Upload.changed_inside(self, found: Survey, id: NodeId) -> List<NodeId> {
  :folder(stamp) = found.nodes[id].content else fail Refusal.swapped
  @with_folder(found.path_of(id), stamp.identity, folder => {
    // Unlike a look at one name, a listing waits for a change that's under way in the folder.
    _ = blaming_entry(() => read_names(folder, from_start: true))
    found.nodes[id].children.values().filter(child => has_changed(folder, found.nodes[child]))
  })
}

fn has_changed(folder: io.Folder, entry: Node) -> Bool {
  match entry.content {
    :file(_) => content_of(folder, entry.name) != entry.content
    :folder(before) =>
      not (content_of(folder, entry.name) is :folder(now) and now.identity == before.identity)
    :skipped(some(_)) => skipped_content_of(folder, entry.name) != entry.content
    :link(_) | :refused(_) | :skipped(none) => false  // Nothing is copied from these.
  }
}

// The last look. True unless every folder that was listed in full is still as it was then, and so
// is each of the files in `copied`.
pub fn Upload.has_changed_since(self, found: Survey, copied: Set<NodeId>) -> Bool {
  {
    confirm_as_listed(@top, found, found.nodes[found.top()], copied)
    for id: NodeId, _ in found.nodes { @confirm_subfolders_as_listed(found, id, copied) }
  } catch Refusal(_) {
    return true
  }

  false
}

// Each is opened from its parent, since a deep path takes far longer to open than one name.
fn Upload.confirm_subfolders_as_listed(self, found: Survey, id: NodeId, copied: Set<NodeId>) {
  stamp = found.nodes[id].listed_as else return
  listed = found.nodes[id].children.values().filter(child => found.nodes[child].listed_as != none)
  if listed.is_empty() { return }

  @with_folder(found.path_of(id), stamp.identity, parent => {
    for child in listed {
      node = found.nodes[child]
      confirm_as_listed(blaming_entry(() => parent.subfolder(node.name)), found, node, copied)
    }
  })
}

// The stamp tells of any change, even one that's undone or is made during this look, unless it came
// in the tick of the clock that the stamp was taken in. The names and the links show those, and
// `look_again` has seen to the other entries. A write to a file shows only in the file's own stamp.
fn confirm_as_listed(folder: io.Folder, found: Survey, node: Node, copied: Set<NodeId>) {
  fail_if_stopped(folder)
  var names_read = Allowance(node.children.size)
  names = blaming_entry(() => list_names(folder, edit names_read))
  if names != node.children.keys() { fail Refusal.swapped }

  for name, child in node.children {
    content = found.nodes[child].content
    is_watched = content is :link(_) or copied.has(child)
    if is_watched and content_of(folder, name) != content { fail Refusal.swapped }
  }

  if node.listed_as != Stamp.of(file_details.metadata_of(folder)) { fail Refusal.swapped }
}

fn Upload.with_folder<T: Owned, E>(
  self,
  path: Str,
  expected: Identity,
  action: fn(io.Folder) -> T fails E,
) -> T {
  fail_if_stopped(@top)
  if path.is_empty() { return action(@top) }

  folder = blaming_entry(() => long_paths.subfolder(@top, path))
  if Stamp.of(file_details.metadata_of(folder)).identity != expected { fail Refusal.swapped }
  @confirm_not_mounted(folder.handle, path, expected)
  action(folder)
}

// Reads the names a batch at a time, so that a folder of millions costs no more than the limit. A
// folder that doesn't fit is refused whole, since the disk would decide which names came first.
fn list_names(folder: io.Folder, edit names_read: Allowance) -> List<Text> {
  claim if succeeds { result.size <= names_read.used - old names_read.used }
  claim names_read.used >= old names_read.used and names_read.limit == old names_read.limit

  var names = Set<Text>()  // A listing may repeat a name that's replaced meanwhile.
  loop {
    batch = read_names(folder, from_start: names.is_empty())
    if batch.is_empty() { return names.keys().sorted() }
    if not names_read.try_spend(batch.size) {
      names_read.spend(names_read.left())
      fail Refusal.too_many_entries
    }

    for at, entry in batch {
      invariant names.size + batch.size - at <= names_read.used - old names_read.used

      names.add(entry.text())
    }
  }
}

fn read_names(folder: io.Folder, from_start: Bool) -> List<unix.Entry> {
  match FileInfo.read_names(folder.handle, from_start) {
    :ok(entries) => entries
    :failed(reason) => fail folder.error("", reason)
  }
}

fn content_of(folder: io.Folder, name: Str) -> Content {
  fail_if_stopped(folder)
  look_at(folder, name) catch Refusal(reason) { :refused(reason) }
}

// All that matters of a skipped entry is whether it's a name of a file that may have others.
fn skipped_content_of(folder: io.Folder, name: Str) -> Content {
  fail_if_stopped(folder)
  metadata = blaming_entry(() => file_details.metadata_in(folder, name)) catch Refusal(_) { none }
  :skipped(if metadata is some(seen) and seen.kind is :file { Stamp.of(seen) } else { none })
}

fn look_at(folder: io.Folder, name: Str) -> Content {
  metadata = blaming_entry(() => file_details.metadata_in(folder, name)) else fail Refusal.swapped
  match metadata.kind {
    :file => :file(Stamp.of(metadata))
    :folder => :folder(Stamp.of(metadata))
    :link => :link(read_link(folder, name, Stamp.of(metadata)))
    :pipe => fail Refusal.pipe
    :socket => fail Refusal.socket
    :char_device | :block_device => fail Refusal.device
    :unknown => fail Refusal.unknown_kind
  }
}

fn read_link(folder: io.Folder, name: Str, expected: Stamp) -> Text {
  target = blaming_entry(() => {
    file_details.link_target_in(folder, name) catch e {
      if e.reason is :invalid { fail Refusal.swapped }  // It's no longer a link.
      fail e
    }
  })

  after = blaming_entry(() => file_details.metadata_in(folder, name)) else fail Refusal.swapped
  if Stamp.of(after) != expected { fail Refusal.swapped }
  system.decode_file_name(target)
}

// All that the reads of files have returned so far, in the function whose claim this is in.
pub spec fn bytes_received() -> Int { io.File.read_at.calls.sum(call => call.result else 0) }

// Passes the file's bytes to `add`, and charges `bytes_read` for each one that's read. Fails with a
// Refusal unless it's the file that was inspected, and stays unchanged to the end. What was added
// has to be thrown away then, though it's still charged.
pub fn Upload.read_file<E>(
  self,
  path: Str,
  expected: Stamp,
  edit bytes_read: Allowance,
  edit lease_wait: LeaseWait,
  add: fn([u8]) fails E,
) {
  claim bytes_read.used == old bytes_read.used + bytes_received()
  claim bytes_read.limit == old bytes_read.limit

  // Nothing is read until the open file has been checked, and it's checked again after the last
  // read.
  claim before read_chunk(_, _, _, _) {
    confirm_unchanged(expected: expected) returned _ and Upload.confirm_not_mounted returned _
  }

  claim if succeeds {
    after read_chunk(_, _, _, _) returned _ { confirm_unchanged(expected: expected) returned _ }
  }

  if expected.size > bytes_read.left() { fail Refusal.too_many_bytes }

  file = blaming_entry(() => lease_wait.open(@top, path))
  confirm_unchanged(file, expected)
  @confirm_not_mounted(file.handle, path, expected.identity)

  // Asking for one byte more shows up a file that holds more than it says.
  var buffer = List.filled(min(expected.size + 1, chunk_size), u8(0)), at = 0
  loop {
    invariant bytes_read.used == old bytes_read.used + bytes_received()

    wanted = min(buffer.size, expected.size + 1 - at)
    size = blaming_entry(() => read_chunk(file, at, edit buffer[..wanted], edit bytes_read))
    at += size
    if size == 0 or at > expected.size { break }
    add(buffer[..size])
  }

  if at != expected.size { fail Refusal.swapped }
  confirm_unchanged(file, expected)
}

// Reads as much as both `buffer` and the allowance have room for, and returns how much that was.
fn read_chunk(file: io.File, at: Int, edit buffer: [u8], edit bytes_read: Allowance) -> Size {
  claim never uses files except [io.File.read_at]
  claim io.File.read_at.calls.size <= 1
  claim before io.File.read_at(_, _, into) {
    old bytes_read.used + into.size <= old bytes_read.limit
  }

  claim every io.File.read_at(_, _, _) returned count {
    bytes_read.used == old bytes_read.used + count
  }

  claim bytes_read.used == old bytes_read.used + bytes_received()
  claim bytes_read.limit == old bytes_read.limit

  wanted = min(buffer.size, bytes_read.left())
  size = file.read_at(at, edit buffer[..wanted])
  bytes_read.spend(size)
  size
}

fn confirm_unchanged(file: io.File, expected: Stamp) {
  if Stamp.of(file_details.metadata_of(file)) != expected { fail Refusal.swapped }
}

fn Upload.confirm_not_mounted(self, opened: OpenFile, path: Str, identity: Identity) {
  mount = mount_of(opened, identity.device) catch reason { fail @top.error(path, reason) }
  if mount != @mount { fail Refusal.mount }
}

fn mount_of(opened: OpenFile, device: Int) -> Mount {
  match FileInfo.id_of(opened) {
    :ok(details) => :id(details.mount)
    :unsupported => :device(device)
    :failed(reason) => fail reason
  }
}

// Turns the failures that an upload can cause into refusals. The others, such as a failing disk,
// aren't the supplier's fault, and end the run.
fn blaming_entry<T: Owned, E>(action: fn() -> T fails E | io.Error) -> T {
  action() catch io.Error(e) {
    match e.reason {
      :missing | :link | :not_folder | :is_folder | :not_file | :changed => fail Refusal.swapped
      :denied | :busy => fail Refusal.unreadable
      else => fail e
    }
  }
}
