// The second look ends inspection, and refuses each file or folder that's no longer as it was
// found.
//
// One look isn't enough to count a file's hard links by. Linux finds a name before it reads the
// file's details, so a name that's just being removed or moved can show the stamp that its file has
// without it. And a stamp only tells of later changes once the clock has moved on from it.
part of upload

// Linux may give the same time to all the changes in one tick of its clock, which is 10 ms at most.
const longer_than_a_tick = 20ms

fn Upload.take_second_look(self, edit found: Survey) {
  claim found.nodes.size == old found.nodes.size and found.keeps_shape_of(old found)

  if tasks.sleep(longer_than_a_tick) is not :woke { fail @top.error("", :canceled) }

  for at in 0..found.nodes.size {
    id = NodeId.at(found.nodes, at)
    if found.nodes[id].children.is_empty() { continue }

    swapped = @swapped_inside(found, id) catch Refusal(reason) {
      // Nothing in a refused folder may count as a hard link that was found.
      for child in found.nodes[id].children.values() + [id] { found.refuse(child, reason) }
      continue
    }

    for child in swapped { found.refuse(child, :swapped) }
  }
}

fn Upload.swapped_inside(self, found: Survey, id: NodeId) -> List<NodeId> {
  :folder(stamp) = found.nodes[id].content else fail Refusal.swapped
  @with_folder(found.path_of(id), stamp.identity, folder => {
    // Unlike a look at one name, a listing waits for a change that's under way in the folder.
    _ = blaming_entry(() => read_names(folder, from_start: true))
    found.nodes[id].children.values().filter(child => is_swapped(folder, found.nodes[child]))
  })
}

fn is_swapped(folder: io.Folder, entry: Node) -> Bool {
  match entry.content {
    :file(_) => content_of(folder, entry.name) != entry.content
    :folder(before) =>
      not (content_of(folder, entry.name) is :folder(now) and now.identity == before.identity)
    :skipped(some(_)) => skipped_content_of(folder, entry.name) != entry.content
    :link(_) | :refused(_, _) | :skipped(none) => false  // Nothing is copied from these.
  }
}
