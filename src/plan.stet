// Decides what the admitted tree will hold, from the survey alone.
import ./budget { Allowance }
import ./links
import ./modes { Risk }
import ./names { CleanName, Namer }
import ./patterns { Pattern, Patterns }
import ./refusals { Refusal }
import ./request { Request }
import ./survey { NodeId, Stamp, Survey }
import ./wrappers

// The file that an entry's bytes come from.
pub data Original { node: NodeId, stamp: Stamp }

pub type Fate = folder | file(Original) | wrapper | refused(Refusal) | skipped

pub type Repair = copied_from(Text) | separated | renamed(Text) | stripped(List<Risk>)

// One line of the report and, if its fate is a file or a folder, one entry of the admitted tree.
// `sent` is its path as the supplier spelled it, and `path` is the one in that tree.
pub data Entry { sent: List<Text>, path: List<CleanName>, fate: Fate, repairs: List<Repair> = [] }

// Each folder comes before the entries in it. The upload's own entries come before those that links
// add, so links only get what's left of each budget.
pub data Plan { entries: List<Entry>, entries_used: Allowance }

// An entry that has been paid for, and has yet to be decided. `inside` has the folders that it's
// being copied as a part of, and `is_linked` says whether it or one of those is a link.
data Candidate {
  node: NodeId,
  sent: List<Text> = [],
  path: List<CleanName> = [],
  inside: List<NodeId> = [],
  is_linked: Bool = false,
}

type Planner {
  request: Request,
  wrapper: Text?,
  allowance: Allowance,
  own: Deque<Candidate> = Deque(),
  linked: Deque<Candidate> = Deque(),
  decided: List<Entry> = [],
}

spec fn Planner.waiting_count(self) -> Int { @own.size + @linked.size }

pub spec fn copies_only_a_file(found: Survey, entry: Entry) -> Bool {
  :file(original) = entry.fate else return true
  found.nodes.get(Int(original.node)) is some(node) and node.content is :file(_)
}

spec fn matches_one_of(choices: [Pattern], path: [Text]) -> Bool {
  any pattern in choices { pattern.matches(path) }
}

// True if the entry stays out of the tree, or `--skip` and `--allow` have nothing against it.
pub spec fn obeys(patterns: Patterns, found: Survey, entry: Entry) -> Bool {
  match entry.fate {
    :folder => not matches_one_of(patterns.skip, entry.sent)
    :file(original) => not matches_one_of(patterns.skip, entry.sent)
      and (patterns.allow.is_empty()
        or (matches_one_of(patterns.allow, entry.sent)
          and matches_one_of(patterns.allow, entry.path)
          and matches_one_of(patterns.allow, found.names_of(original.node))))
    :wrapper | :refused(_) | :skipped => true
  }
}

// True if `path` is `sent` less the wrapper's name, and differs only in names that aren't clean.
spec fn is_moved_up(wrapper: Text?, sent: [Text], path: [CleanName]) -> Bool {
  dropped = if wrapper is none { 0 } else { 1 }
  sent.size == dropped + path.size
    and (wrapper is none or wrapper == sent[0])
    and every i in 0..path.size {
      if names.is_clean(sent[dropped + i]) { path[i] == sent[dropped + i] }
    }
}

// True if the entry is at its own path below the wrapper, or is the wrapper, or stays out.
pub spec fn is_in_place(wrapper: Text?, entry: Entry) -> Bool {
  match entry.fate {
    :folder | :file(_) => is_moved_up(wrapper, entry.sent, entry.path) and entry.path.size > 0
    :wrapper => entry.sent.size == 1 and wrapper == entry.sent[0]
    :refused(_) | :skipped => true
  }
}

// A candidate is below the wrapper, unless it's the wrapper itself or is skipped beside it.
spec fn Candidate.is_in_place(self, found: Survey, wrapper: Text?) -> Bool {
  if wrapper is none or @sent.size != 1 {
    return is_moved_up(wrapper, @sent, @path) and @path.size > 0
  }

  node = found.nodes.get(Int(@node)) else return false
  if wrapper == @sent[0] { node.is_folder() } else { node.content is :skipped(_) }
}

spec fn Planner.are_waiting_in_place(self, found: Survey) -> Bool {
  every candidate in @own { candidate.is_in_place(found, @wrapper) }
    and every candidate in @linked { candidate.is_in_place(found, @wrapper) }
}

// Fails with a Refusal if the top folder itself is refused. `wrapper` names the folder to drop.
pub fn make(found: Survey, request: Request, wrapper: Text?) -> Plan {
  proved require if wrapper is some(name) { wrappers.is_lone_folder(found, name) }
  claim if succeeds {
    result.entries.size <= result.entries_used.used <= request.limits.entries
  }

  claim if succeeds {
    every entry in result.entries {
      entry.fate is :refused(_) | :skipped
        or entry.path.size <= entry.sent.size <= request.limits.depth
    }
  }

  claim if succeeds {
    every entry in result.entries { is_in_place(wrapper, entry) }
  }

  // A pipe, a device or anything else that inspection refused is never the original of a copy.
  claim if succeeds {
    every entry in result.entries { copies_only_a_file(found, entry) }
  }

  claim if succeeds {
    every entry in result.entries { obeys(request.patterns, found, entry) }
  }

  top = found.top()
  if found.nodes[top].content is :refused(reason, _) { fail reason }

  var planner = Planner { request, wrapper, allowance: Allowance(request.limits.entries) }
  planner.open_folder(found, top, Candidate { node: top })
  while (planner.own.pop_front() else planner.linked.pop_front()) is some(candidate) {
    invariant planner.decided.size + planner.waiting_count() <= planner.allowance.used
    invariant planner.are_waiting_in_place(found)

    if is_skipped(found, request.patterns, candidate) {
      planner.decided.push(Entry { sent: candidate.sent, path: candidate.path, fate: :skipped })
      continue
    }

    entry = planner.decide(found, candidate) catch Refusal(reason) {
      Entry { sent: candidate.sent, path: candidate.path, fate: :refused(reason) }
    }

    planner.decided.push(entry)
  }

  // This comes last, since links may spend the entries that a refused folder used up in inspection.
  if found.has_run_out { planner.allowance.spend(planner.allowance.left()) }
  Plan { entries: planner.decided, entries_used: planner.allowance }
}

// In a linked folder's copy, an entry is skipped for its own path as well as for its original's.
fn is_skipped(found: Survey, patterns: Patterns, candidate: Candidate) -> Bool {
  found.nodes[candidate.node].content is :skipped(_) or patterns.skips(candidate.sent)
}

// Fails with a Refusal if the candidate is refused.
fn Planner.decide(edit self, found: Survey, candidate: Candidate) -> Entry {
  proved require @are_waiting_in_place(found) and candidate.is_in_place(found, @wrapper)
  proved require not is_skipped(found, @request.patterns, candidate)
  claim @waiting_count() - (old self).waiting_count() <= @allowance.used - old @allowance.used
  claim @allowance.limit == old @allowance.limit
  claim if succeeds { copies_only_a_file(found, result) }
  claim @are_waiting_in_place(found) and if succeeds { is_in_place(@wrapper, result) }

  // A link costs something beyond the entries that it adds.
  claim if succeeds and found.nodes.get(Int(candidate.node))?.content is some(:link(_)) {
    @waiting_count() - (old self).waiting_count() < @allowance.used - old @allowance.used
  }

  // This goes by the path as sent, since a wrapper costs a name of depth too.
  if candidate.sent.size > @request.limits.depth { fail Refusal.too_deep }

  if candidate.sent is [name] and @wrapper == name {
    @drop_wrapper(found, candidate)
  } else {
    @place(found, candidate)
  }
}

// Queues what's in the wrapper at the top of the tree.
fn Planner.drop_wrapper(edit self, found: Survey, wrapper: Candidate) -> Entry {
  proved require @are_waiting_in_place(found) and wrapper.sent is [name] and @wrapper == name

  if found.nodes[wrapper.node].content is :refused(reason, _) { fail reason }

  @open_folder(found, wrapper.node, Candidate { ..wrapper, path: [] })
  Entry { sent: wrapper.sent, path: [], fate: :wrapper }
}

// Gives the candidate its place in the tree. If it stands for a folder, that's queued too.
fn Planner.place(edit self, found: Survey, candidate: Candidate) -> Entry {
  proved require @are_waiting_in_place(found)
  proved require is_moved_up(@wrapper, candidate.sent, candidate.path) and candidate.path.size > 0

  node = links.resolve(found, candidate.node, edit @allowance)
  fate = fate_of(found, @request.patterns, candidate, node)
  if fate is :folder { @open_folder(found, node, candidate) }
  Entry {
    sent: candidate.sent,
    path: candidate.path,
    fate,
    repairs: repairs_of(found, candidate, node),
  }
}

// `node` is what the candidate stands for, which is itself unless it's a link.
fn fate_of(found: Survey, patterns: Patterns, candidate: Candidate, node: NodeId) -> Fate {
  match found.nodes[node].content {
    :file(stamp) => {
      confirm_allowed(found, patterns, candidate, node)
      :file(Original { node, stamp })
    }
    :folder(_) => :folder
    :refused(reason, _) => fail reason
    :link(_) | :skipped(_) => panic("a resolved entry is neither a link nor skipped")
  }
}

// `original` is the file that the candidate would get its bytes from. It's judged too, or a link
// could bring in any file under an allowed name.
fn confirm_allowed(found: Survey, patterns: Patterns, candidate: Candidate, original: NodeId) {
  if not patterns.allows(found.names_of(original)) {
    fail if original == candidate.node { Refusal.not_allowed } else { Refusal.link_to_refused }
  }

  if not patterns.allows(candidate.sent) or not patterns.allows(candidate.path) {
    fail Refusal.not_allowed
  }
}

// How the candidate will differ from what was sent. `node` is the file or folder that it stands
// for.
fn repairs_of(found: Survey, candidate: Candidate, node: NodeId) -> List<Repair> {
  content = found.nodes[node].content
  var repairs = List<Repair>()
  if candidate.is_linked {
    repairs.push(:copied_from(found.path_of(node)))
  } else if content is :file(stamp) and stamp.links > 1 {
    repairs.push(:separated)
  }

  if candidate.path.last() is some(name) and candidate.sent.last() != name {
    repairs.push(:renamed(name))
  }

  risks = match content {
    :file(stamp) => modes.file_risks(stamp.mode)
    :folder(stamp) => modes.folder_risks(stamp.mode)
    :link(_) | :refused(_, _) | :skipped(_) => []
  }

  if not risks.is_empty() { repairs.push(:stripped(risks)) }
  repairs
}

// Pays for all of a folder's entries, or for none of them, and queues them. A folder that several
// links lead to is paid for each time.
fn Planner.open_folder(edit self, found: Survey, folder: NodeId, place: Candidate) {
  proved require @are_waiting_in_place(found)
  proved require if @wrapper is some(name) and place.sent.is_empty() {
    folder == found.top() and place.path.is_empty() and wrappers.is_lone_folder(found, name)
  } else {
    is_moved_up(@wrapper, place.sent, place.path)
  }

  claim @waiting_count() - (old self).waiting_count() == @allowance.used - old @allowance.used
  claim @allowance.limit == old @allowance.limit
  claim @are_waiting_in_place(found)

  if place.inside.has(folder) { fail Refusal.contains_itself }

  children = found.nodes[folder].children
  if not @allowance.try_spend(children.size) { fail Refusal.too_many_entries }

  sent_names = children.keys()
  var namer = Namer(sent_names)
  for at, name in sent_names {
    invariant @waiting_count() == (old self).waiting_count() + at

    node = children.get(name) else panic("it's one of the keys")
    child = Candidate {
      node,
      sent: place.sent + [name],
      path: place.path + [namer.name_for(name)],
      inside: place.inside + [folder],
      is_linked: place.is_linked or found.nodes[node].content is :link(_),
    }

    if child.is_linked { @linked.push_back(child) } else { @own.push_back(child) }
  }
}
