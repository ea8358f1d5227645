// Decides what the admitted tree will hold, from the survey alone.
import ./budget { Allowance, Limits }
import ./modes { Risk }
import ./refusals { Refusal }
import ./survey { NodeId, Stamp, Survey }

// The file that an entry's bytes come from.
pub data Source { node: NodeId, stamp: Stamp }

pub type Fate = folder | file(Source) | refused(Refusal)

pub type Repair = stripped(List<Risk>)

// One line of the report and, unless it's refused, one file or folder of the admitted tree.
pub data Entry { path: List<Text>, fate: Fate, repairs: List<Repair> = [] }

// Each folder comes before the entries in it.
pub data Plan { entries: List<Entry>, entries_used: Allowance }

// An entry that has been paid for, and has yet to be decided.
data Candidate { node: NodeId, path: List<Text> }

type Planner {
  limits: Limits,
  allowance: Allowance,
  waiting: Deque<Candidate> = Deque(),
  decided: List<Entry> = [],
}

// Fails with a Refusal if the top folder itself is refused.
pub fn make(found: Survey, limits: Limits) -> Plan {
  top = found.top()
  if found.nodes[top].content is :refused(reason) { fail reason }

  var planner = Planner { limits, allowance: Allowance(limits.entries) }
  planner.open_folder(found, top, Candidate { node: top, path: [] })
  while planner.waiting.pop_front() is some(candidate) {
    entry = planner.decide(found, candidate) catch Refusal(reason) {
      Entry { path: candidate.path, fate: :refused(reason) }
    }

    planner.decided.push(entry)
  }

  Plan { entries: planner.decided, entries_used: planner.allowance }
}

fn Planner.decide(edit self, found: Survey, candidate: Candidate) -> Entry {
  if candidate.path.size > @limits.depth { fail Refusal.too_deep }

  node = candidate.node
  (fate, risks) = match found.nodes[node].content {
    :file(stamp) => (Fate.file(Source { node, stamp }), modes.file_risks(stamp.mode))
    :folder(stamp) => {
      @open_folder(found, node, candidate)
      (Fate.folder, modes.folder_risks(stamp.mode))
    }
    :refused(reason) => fail reason
  }

  var repairs = List<Repair>()
  if not risks.is_empty() { repairs.push(:stripped(risks)) }
  Entry { path: candidate.path, fate, repairs }
}

// Pays for all of a folder's entries, or for none of them, and queues them.
fn Planner.open_folder(edit self, found: Survey, folder: NodeId, place: Candidate) {
  children = found.nodes[folder].children
  if not @allowance.try_spend(children.size) { fail Refusal.too_many_entries }

  for name, node in children {
    @waiting.push_back(Candidate { node, path: place.path + [name] })
  }
}
