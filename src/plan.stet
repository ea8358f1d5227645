// Decides what the admitted tree will hold, from the survey alone.
import ./budget { Allowance, Limits }
import ./modes { Risk }
import ./names { Namer }
import ./refusals { Refusal }
import ./survey { NodeId, Stamp, Survey }

// The file that an entry's bytes come from.
pub data Source { node: NodeId, stamp: Stamp }

pub type Fate = folder | file(Source) | refused(Refusal)

pub type Repair = renamed(Text) | stripped(List<Risk>)

// One line of the report and, unless it's refused, one file or folder of the admitted tree. `sent`
// is its path as the supplier spelled it, and `path` is the one in that tree.
pub data Entry { sent: List<Text>, path: List<Text>, fate: Fate, repairs: List<Repair> = [] }

// Each folder comes before the entries in it.
pub data Plan { entries: List<Entry>, entries_used: Allowance }

// An entry that has been paid for, and has yet to be decided.
data Candidate { node: NodeId, sent: List<Text>, path: List<Text> }

type Planner {
  limits: Limits,
  allowance: Allowance,
  waiting: Deque<Candidate> = Deque(),
  decided: List<Entry> = [],
}

// Fails with a Refusal if the top folder itself is refused.
pub fn make(found: Survey, limits: Limits) -> Plan {
  top = found.top()
  if found.nodes[top].content is :refused(reason) { fail reason }

  var planner = Planner { limits, allowance: Allowance(limits.entries) }
  planner.open_folder(found, top, Candidate { node: top, sent: [], path: [] })
  while planner.waiting.pop_front() is some(candidate) {
    entry = planner.decide(found, candidate) catch Refusal(reason) {
      Entry { sent: candidate.sent, path: candidate.path, fate: :refused(reason) }
    }

    planner.decided.push(entry)
  }

  Plan { entries: planner.decided, entries_used: planner.allowance }
}

fn Planner.decide(edit self, found: Survey, candidate: Candidate) -> Entry {
  if candidate.path.size > @limits.depth { fail Refusal.too_deep }

  node = candidate.node
  (fate, risks) = match found.nodes[node].content {
    :file(stamp) => (Fate.file(Source { node, stamp }), modes.file_risks(stamp.mode))
    :folder(stamp) => {
      @open_folder(found, node, candidate)
      (Fate.folder, modes.folder_risks(stamp.mode))
    }
    :refused(reason) => fail reason
  }

  var repairs = List<Repair>()
  if candidate.path.last() is some(name) and candidate.sent.last() != name {
    repairs.push(:renamed(name))
  }

  if not risks.is_empty() { repairs.push(:stripped(risks)) }
  Entry { sent: candidate.sent, path: candidate.path, fate, repairs }
}

// Pays for all of a folder's entries, or for none of them, and queues them.
fn Planner.open_folder(edit self, found: Survey, folder: NodeId, place: Candidate) {
  children = found.nodes[folder].children
  if not @allowance.try_spend(children.size) { fail Refusal.too_many_entries }

  var namer = Namer(children.keys())
  for name, node in children {
    path = place.path + [namer.name_for(name)]
    @waiting.push_back(Candidate { node, sent: place.sent + [name], path })
  }
}
