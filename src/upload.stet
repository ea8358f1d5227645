// Reads an upload, which may be hostile and may change at any moment. Each part has one job, and
// this file has what they share.
//
// No open follows a link, and what's opened is compared with what was seen before. Each starts
// again from the top folder, except that the last look opens a folder's subfolders from that
// folder. A pipe or a device is refused by its metadata, without being opened.
part upload/first_look, upload/second_look, upload/reading, upload/last_look

import file_details
import io
import system { OpenFile }
import tasks
import unix { FileInfo }
import ./budget { Allowance }
import ./leases { LeaseWait }
import ./long_paths
import ./patterns { Patterns }
import ./refusals { Refusal }
import ./request { Request }
import ./required
import ./stopping { fail_if_stopped }
import ./survey { Content, Identity, Node, NodeId, Stamp, Survey }
import ./wrappers

pub type Upload { top: io.Folder, stamp: Stamp, mount: Mount }

// The device stands in for the mount on Linux before 5.8. It misses a bind mount from the same
// disk.
type Mount = id(Int) | device(Int)

// Fails if `path` is itself a link, since the supplier may have made that name too.
pub fn Upload.open(path: Path) -> Upload {
  seen = file_details.metadata(path, false) else fail io.error(path, :missing)
  if seen.kind is :link { fail io.error(path, :link) }
  if seen.kind is not :folder { fail io.error(path, :not_folder) }

  top = io.Folder.open_to_read(path)
  if not file_details.metadata_of(top).is_same_file(seen) { fail io.error(path, :changed) }
  mount = mount_of(top.handle, seen.device) catch reason { fail io.error(path, reason) }
  Upload { top, stamp: Stamp.of(seen), mount }
}

pub fn Upload.identity(self) -> Identity { @stamp.identity }

fn Upload.with_folder<T: Owned, E>(
  self,
  path: Str,
  expected: Identity,
  action: fn(io.Folder) -> T fails E,
) -> T {
  fail_if_stopped(@top)
  if path.is_empty() { return action(@top) }

  folder = blaming_entry(() => long_paths.subfolder(@top, path))
  if Stamp.of(file_details.metadata_of(folder)).identity != expected { fail Refusal.swapped }
  @confirm_not_mounted(folder.handle, path, expected)
  action(folder)
}

// Reads the names a batch at a time, so that a folder of millions costs no more than the limit. A
// folder that doesn't fit is refused whole, since the disk would decide which names came first.
fn list_names(folder: io.Folder, edit names_read: Allowance) -> List<Text> {
  claim if succeeds { result.size <= names_read.used - old names_read.used }
  claim names_read.used >= old names_read.used and names_read.limit == old names_read.limit

  var names = Set<Text>()  // A listing may repeat a name that's replaced meanwhile.
  loop {
    batch = read_names(folder, from_start: names.is_empty())
    if batch.is_empty() { return names.keys().sorted() }
    if not names_read.try_spend(batch.size) {
      names_read.spend(names_read.left())
      fail Refusal.too_many_entries
    }

    for at, entry in batch {
      invariant names.size + batch.size - at <= names_read.used - old names_read.used

      names.add(entry.text())
    }
  }
}

fn read_names(folder: io.Folder, from_start: Bool) -> List<unix.Entry> {
  match FileInfo.read_names(folder.handle, from_start) {
    :ok(entries) => entries
    :failed(reason) => fail folder.error("", reason)
  }
}

fn content_of(folder: io.Folder, name: Str) -> Content {
  fail_if_stopped(folder)
  look_at(folder, name) catch Refusal(reason) { :refused(reason, was_folder: false) }
}

// All that matters of a skipped entry is whether it's a name of a file that may have others.
fn skipped_content_of(folder: io.Folder, name: Str) -> Content {
  fail_if_stopped(folder)
  metadata = blaming_entry(() => file_details.metadata_in(folder, name)) catch Refusal(_) { none }
  :skipped(if metadata is some(seen) and seen.kind is :file { Stamp.of(seen) } else { none })
}

fn look_at(folder: io.Folder, name: Str) -> Content {
  metadata = blaming_entry(() => file_details.metadata_in(folder, name)) else fail Refusal.swapped
  match metadata.kind {
    :file => :file(Stamp.of(metadata))
    :folder => :folder(Stamp.of(metadata))
    :link => :link(read_link(folder, name, Stamp.of(metadata)))
    :pipe => fail Refusal.pipe
    :socket => fail Refusal.socket
    :char_device | :block_device => fail Refusal.device
    :unknown => fail Refusal.unknown_kind
  }
}

fn read_link(folder: io.Folder, name: Str, expected: Stamp) -> Text {
  target = blaming_entry(() => {
    file_details.link_target_in(folder, name) catch e {
      if e.reason is :invalid { fail Refusal.swapped }  // It's no longer a link.
      fail e
    }
  })

  after = blaming_entry(() => file_details.metadata_in(folder, name)) else fail Refusal.swapped
  if Stamp.of(after) != expected { fail Refusal.swapped }
  system.decode_file_name(target)
}

fn Upload.confirm_not_mounted(self, opened: OpenFile, path: Str, identity: Identity) {
  mount = mount_of(opened, identity.device) catch reason { fail @top.error(path, reason) }
  if mount != @mount { fail Refusal.mount }
}

fn mount_of(opened: OpenFile, device: Int) -> Mount {
  match FileInfo.id_of(opened) {
    :ok(details) => :id(details.mount)
    :unsupported => :device(device)
    :failed(reason) => fail reason
  }
}

// Turns the failures that an upload can cause into refusals. The others, such as a failing disk,
// aren't the supplier's fault, and end the run.
fn blaming_entry<T: Owned, E>(action: fn() -> T fails E | io.Error) -> T {
  action() catch io.Error(e) {
    match e.reason {
      :missing | :link | :not_folder | :is_folder | :not_file | :changed => fail Refusal.swapped
      :denied | :busy => fail Refusal.unreadable
      else => fail e
    }
  }
}
