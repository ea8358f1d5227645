// The last look comes after the copying, and finds whether the upload has changed since inspection.
// It refuses nothing.
part of upload

// True unless every folder that was listed in full is still as it was then, and so is each of the
// files in `copied`.
pub fn Upload.has_changed_at_last_look(self, found: Survey, copied: Set<NodeId>) -> Bool {
  // Opening and listing are shared with inspection, which would refuse a folder that's gone, can't
  // be read or has too many names. Here that's just another change.
  is_unchanged = @is_all_as_listed(found, copied) catch Refusal(_) { false }
  not is_unchanged
}

fn Upload.is_all_as_listed(self, found: Survey, copied: Set<NodeId>) -> Bool {
  if not is_as_listed(@top, found, found.nodes[found.top()], copied) { return false }

  for id: NodeId, _ in found.nodes {
    if not @are_subfolders_as_listed(found, id, copied) { return false }
  }

  true
}

// Each is opened from its parent, since a deep path takes far longer to open than one name.
fn Upload.are_subfolders_as_listed(self, found: Survey, id: NodeId, copied: Set<NodeId>) -> Bool {
  stamp = found.nodes[id].listed_as else return true
  listed = found.nodes[id].children.values().filter(child => found.nodes[child].listed_as != none)
  if listed.is_empty() { return true }

  @with_folder(found.path_of(id), stamp.identity, parent => listed.all(child => {
    node = found.nodes[child]
    is_as_listed(blaming_entry(() => parent.subfolder(node.name)), found, node, copied)
  }))
}

// The stamp tells of any change, even one that's undone or is made during this look, unless it came
// in the tick of the clock that the stamp was taken in. The names and the links show those, and the
// second look has seen to the other entries. A write to a file shows only in the file's own stamp.
fn is_as_listed(folder: io.Folder, found: Survey, node: Node, copied: Set<NodeId>) -> Bool {
  fail_if_stopped(folder)
  var names_read = Allowance(node.children.size)
  names = blaming_entry(() => list_names(folder, edit names_read))
  if names != node.children.keys() { return false }

  for name, child in node.children {
    content = found.nodes[child].content
    is_watched = content is :link(_) or copied.has(child)
    if is_watched and content_of(folder, name) != content { return false }
  }

  node.listed_as == Stamp.of(file_details.metadata_of(folder))
}
