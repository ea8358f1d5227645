// Finds where a symbolic link leads, as Linux would, but in the survey and not on the disk. The
// survey holds nothing from outside the upload, so no link can reach anything there.
import ./budget { Allowance }
import ./refusals { Refusal }
import ./survey { NodeId, Survey }

const max_links_followed = 40  // Linux's limit for one path

// Returns the file or folder that `node` stands for, which is itself unless it's a link. Each link
// that's followed on the way costs one entry, so a long chain can't be reused for free.
pub fn resolve(found: Survey, node: NodeId, edit entries: Allowance) -> NodeId {
  claim if succeeds and found.nodes.get(Int(node))?.content is not some(:link(_)) { result == node }

  var links_followed = Allowance(max_links_followed)
  follow(found, node, edit links_followed, edit entries)
}

fn follow(
  found: Survey,
  node: NodeId,
  edit links_followed: Allowance,
  edit entries: Allowance,
) -> NodeId {
  claim if succeeds { found.nodes[result].content is not :link(_) }
  claim if succeeds and found.nodes[node].content is :link(_) { entries.used > old entries.used }
  claim if succeeds and found.nodes.get(Int(node))?.content is not some(:link(_)) { result == node }
  claim entries.used >= old entries.used and entries.limit == old entries.limit

  :link(target) = found.nodes[node].content else return node
  if not links_followed.try_spend(1) { fail Refusal.link_loops }
  if not entries.try_spend(1) { fail Refusal.too_many_entries }

  // An absolute path means the supplier's machine, even if it happens to lead into the upload here.
  if target.starts_with("/") { fail Refusal.link_escapes }

  var at = found.nodes[node].parent else panic("the top is a folder")
  for name in target.split('/') {
    at = follow(found, step(found, at, name), edit links_followed, edit entries)
    if found.nodes[at].content is :refused(_, _) { fail Refusal.link_to_refused }
    if found.nodes[at].content is :skipped(_) { fail Refusal.link_to_skipped }
  }

  at
}

fn step(found: Survey, from: NodeId, name: Str) -> NodeId {
  folder = found.nodes[from]
  if folder.content is not :folder(_) { fail Refusal.link_dangles }

  match name {
    "" | "." => from
    ".." => folder.parent else fail Refusal.link_escapes
    else => folder.children.get(name) else fail Refusal.link_dangles
  }
}
