// What inspection found in an upload. Everything is decided from this record and not from the disk,
// which the supplier may still be changing.
import system { FileTime }
import unix { Metadata }
import ./refusals { Refusal }

// Which file or folder a name led to.
pub data Identity { device: Int, inode: Int }

// A file as it was at one moment. Its owner can put `modified` back after a write, but not
// `changed`, which also tells a new file from an old one whose inode it has reused.
pub data Stamp {
  identity: Identity,
  size: Int,
  mode: Int,
  links: Int,
  modified: FileTime,
  changed: FileTime,
}

pub fn Stamp.of(metadata: Metadata) -> Stamp {
  Stamp {
    identity: Identity { device: metadata.device, inode: metadata.inode },
    size: metadata.size,
    mode: metadata.mode,
    links: metadata.links,
    modified: metadata.modified,
    changed: metadata.changed,
  }
}

pub type Content =
  | file(Stamp)
  | folder(Stamp)
  | link(target: Text)
  | refused(reason: Refusal, was_folder: Bool)  // A refused folder can still be the wrapper.
  | skipped(file: Stamp?)  // The stamp is there only to count the file's hard links by.

pub type NodeId = index of Survey.nodes

// One entry of the upload. Only the top folder has no parent. A folder that was listed in full has
// `listed_as`, its stamp from just before that, even if it was refused later.
pub data Node {
  name: Text,
  parent: NodeId?,
  depth: Int,
  content: Content,
  children: Map<Text, NodeId> = Map(),
  listed_as: Stamp? = none,
}

// True if inspection found a folder here, even one that it refused.
pub fn Node.is_folder(self) -> Bool { @content is :folder(_) | :refused(_, true) }

// `has_run_out` is set once a folder has been refused for the limit on entries.
pub type Survey { pub readonly nodes: List<Node>, pub readonly has_run_out: Bool = false }
  claim @nodes.size > 0 and every _, id in @nodes[0].children { Int(id) < @nodes.size }

// True if the top has the same entries as in `earlier`, and no entry has changed in whether it's a
// folder or whether it's skipped. That's all that the wrapper depends on.
pub spec fn Survey.keeps_shape_of(self, earlier: Survey) -> Bool {
  0 < earlier.nodes.size <= @nodes.size
    and identical(@nodes[0].children, earlier.nodes[0].children)
    and every i in 0..earlier.nodes.size {
      @nodes[i].is_folder() == earlier.nodes[i].is_folder()
        and (@nodes[i].content is :skipped(_)) == (earlier.nodes[i].content is :skipped(_))
    }
}

pub fn Survey.new(top: Stamp) -> Survey {
  Survey { nodes: [Node { name: "", parent: none, depth: 0, content: :folder(top) }] }
}

pub fn Survey.top(self) -> NodeId { NodeId.at(@nodes, 0) }

pub fn Survey.add(edit self, folder: NodeId, name: Str, take content: Content) -> NodeId {
  @nodes.push(Node { name, parent: folder, depth: @nodes[folder].depth + 1, content })
  id = NodeId.at(@nodes, @nodes.size - 1)
  @nodes[folder].children[name] = id
  id
}

pub fn Survey.mark_listed(edit self, folder: NodeId, stamp: Stamp) {
  @nodes[folder].listed_as = stamp
}

// A skipped entry stays skipped, but no longer counts as a hard link that was found.
pub fn Survey.refuse(edit self, id: NodeId, reason: Refusal) {
  edit node = @nodes[id]
  node.content = if node.content is :skipped(_) {
    :skipped(none)
  } else {
    :refused(reason, node.is_folder())
  }

  if reason is :too_many_entries | :entries_used_up { @has_run_out = true }
}

// A file with several names may be anyone's, so it's kept only if all of them were found here.
// Names count together only if their whole stamps agree, since renaming a file changes its stamp,
// and one name that's moved about during inspection mustn't count twice.
pub fn Survey.refuse_escaping_hard_links(edit self) {
  claim @keeps_shape_of(old self)

  var names_found = Map<Stamp, Int>()
  for node in @nodes {
    if node.content is :file(stamp) | :skipped(some(stamp)) and stamp.links > 1 {
      names_found.increment(stamp)
    }
  }

  for edit node in @nodes {
    if node.content is :file(stamp) and stamp.links > 1 and names_found.get(stamp) != stamp.links {
      node.content = :refused(:hard_link_escapes, was_folder: false)
    }
  }
}

// Returns the entry's path below the top, which has no link in it. The top's own is empty.
pub fn Survey.path_of(self, id: NodeId) -> Text { @names_of(id).join("/") }

pub fn Survey.names_of(self, id: NodeId) -> List<Text> {
  var names = List<Text>(), at = id
  while @nodes[at].parent is some(parent) {
    names.push(@nodes[at].name)
    at = parent
  }

  names.reverse()
  names
}
