// Admits one upload: inspects it, plans the tree, copies it into a draft, takes a last look at the
// upload and publishes the draft.
import io
import ./budget { Allowance }
import ./findings { Findings, judge }
import ./leases { LeaseWait }
import ./names { CleanName }
import ./patterns { Pattern, Patterns }
import ./plan { Entry }
import ./refusals { Refusal }
import ./report { Report }
import ./request { Request }
import ./required
import ./store { Draft, Store }
import ./survey { NodeId, Survey }
import ./upload { Inspection, Upload, bytes_received }
import ./wrappers

// True if the draft was given the entry in full, unless it stays out of the tree.
spec fn is_written(entry: Entry) -> Bool {
  match entry.fate {
    :folder => Draft.add_folder(path: entry.path.join("/")) returned _
    :file(_) => Draft.add_file(path: entry.path.join("/")) returned _
    :wrapper | :refused(_) | :skipped => true
  }
}

pub fn admit(upload: Upload, store: Store, name: CleanName, request: Request) -> Report {
  claim before publish_if_admitted(judged, _, _, _) { judged.request == request }

  claim if succeeds and result is :inspected(findings) {
    findings.bytes_read.used <= request.limits.bytes
  }

  // No read asks for more than the run has left, and the report shows exactly what was read.
  claim before io.File.read_at(_, _, into) { bytes_received() + into.size <= request.limits.bytes }
  claim if succeeds {
    bytes_received() == if result is :inspected(findings) { findings.bytes_read.used } else { 0 }
  }

  // The draft gets no more entries than the limit, and none that's too deep.
  claim if succeeds {
    Draft.add_file.calls.size + Draft.add_folder.calls.size <= request.limits.entries
  }

  claim before copy_entry(_, _, entry, _, _, _) {
    entry.fate is :refused(_) | :skipped
      or entry.path.size <= entry.sent.size <= request.limits.depth
  }

  // It gets nothing that's skipped, and no file that isn't allowed or is copied from one that
  // isn't.
  claim before copy_entry(_, survey, entry, _, _, _) { plan.obeys(request.patterns, survey, entry) }

  // Only what inspection found to be a regular file is copied.
  claim before copy_entry(_, survey, entry, _, _, _) { plan.copies_only_a_file(survey, entry) }

  // Each entry goes to its own path below the wrapper, and the report knows which folder that is.
  claim before copy_entry(_, survey, entry, _, _, _) {
    any Upload.inspect(_, _) returned inspection {
      wrappers.is_wrapper_of(survey, request, inspection.wrapper)
        and plan.is_in_place(inspection.wrapper, entry)
    }
  }

  claim before publish_if_admitted(judged, _, _, _) {
    any Upload.inspect(_, _) returned inspection {
      wrappers.is_wrapper_of(inspection.found, request, judged.wrapper)
    }
  }

  // The report says "admitted" just when the tree was published, and all that it keeps was written.
  claim if succeeds { result.is_admitted() == (Store.publish returned _) }
  claim if succeeds and result is :inspected(findings) {
    every entry in findings.entries { is_written(entry) }
  }

  claim before copy_entry(_, _, _, _, _, _) { Store.publish never called }

  // An admitted upload had a last look after all the copying, which was given the original of each
  // file that's kept, and the report has what it found.
  claim before copy_entry(_, _, _, _, _, _) { Upload.has_changed_at_last_look never called }
  claim if succeeds and result is :inspected(findings) and findings.is_admitted {
    any Upload.has_changed_at_last_look(_, _, copied) returned has_changed {
      has_changed == findings.has_changed and copied == originals_of(findings.entries)
    }
  }

  store.fail_if_taken(name)
  Inspection { found, wrapper, required_paths } = upload.inspect(request)
  var planned = plan.make(found, request, wrapper) catch Refusal(reason) {
    return :top_refused(request, reason)
  }

  turns = turns_for(required_paths, request.patterns)
  :inspected(store.with_draft(draft => {
    // A closure can't take what it captures, and a copy could be hundreds of megabytes.
    var entries = replace(edit planned.entries, []), bytes_read = Allowance(request.limits.bytes)
    copy_entries(upload, found, edit entries, turns, draft, edit bytes_read)

    var findings =
      judge(request, wrapper, required_paths, entries, planned.entries_used, bytes_read)
    if findings.is_admitted {
      findings.has_changed = upload.has_changed_at_last_look(found, originals_of(findings.entries))
    }

    publish_if_admitted(findings, store, draft, name)
    findings
  }))
}

// The upload's files that have a copy among `entries`.
fn originals_of(entries: [Entry]) -> Set<NodeId> {
  claim every entry in entries {
    if entry.fate is :file(original) { result.has(original.node) }
  }

  var originals = Set<NodeId>()
  for entry in entries {
    if entry.fate is :file(original) { originals.add(original.node) }
  }

  originals
}

// What's required is copied before other files, which could otherwise use up the bytes. The plan's
// order holds within each turn.
type Turn = folders | documents(required.Paths) | one_match(Pattern) | rest

fn turns_for(required_paths: required.Paths, patterns: Patterns) -> List<Turn> {
  matches = patterns.require_any.map(pattern => Turn.one_match(pattern))
  [Turn.folders, :documents(required_paths)] + matches + [Turn.rest]
}

fn Turn.includes(self, entry: Entry) -> Bool {
  match self {
    :folders => entry.fate is :folder
    :documents(paths) => paths.has(entry)
    :one_match(pattern) => required.is_match_for(entry, pattern)
    :rest => true
  }
}

// True if the turn needs nothing more once this entry has been tried.
fn Turn.is_met_by(self, tried: Entry) -> Bool {
  self is :one_match(pattern) and required.is_match_for(tried, pattern)
}

fn publish_if_admitted(findings: Findings, store: Store, draft: Draft, name: CleanName) {
  claim before Store.publish(_, _, _) {
    every document in findings.request.documents {
      any entry in findings.entries {
        entry.sent.join("/")
            == (if findings.wrapper is some(folder) { "{folder}/{document}" } else { document })
          and entry.fate is :file(_)
      }
    }
  }

  claim before Store.publish(_, _, _) {
    every pattern in findings.request.patterns.require_any {
      any entry in findings.entries {
        entry.fate is :file(original)
          and original.stamp.size > 0
          and pattern.matches(entry.sent)
          and pattern.matches(entry.path)
      }
    }
  }

  claim if succeeds { findings.is_admitted == (Store.publish returned _) }

  if findings.is_admitted { store.publish(draft, name) }
}

fn copy_entries(
  upload: Upload,
  found: Survey,
  edit entries: [Entry],
  turns: [Turn],
  draft: Draft,
  edit bytes_read: Allowance,
) {
  claim bytes_read.used == old bytes_read.used + bytes_received()
  claim bytes_read.limit == old bytes_read.limit
  claim before io.File.read_at(_, _, into) {
    old bytes_read.used + bytes_received() + into.size <= old bytes_read.limit
  }

  // Each entry is tried once at most, as it was planned, and the turn for the rest leaves none out.
  claim Draft.add_file.calls.size + Draft.add_folder.calls.size <= entries.size
  claim before copy_entry(_, survey, entry, _, _, _) {
    identical(survey, found) and any planned in old entries { identical(planned, entry) }
  }

  claim if succeeds and turns.has(:rest) {
    every entry in entries { is_written(entry) }
  }

  var lease_wait = LeaseWait(), is_tried = List.filled(entries.size, false)
  for turns_taken, turn in turns {
    invariant every i in 0..entries.size {
      if is_tried[i] { is_written(entries[i]) } else { identical(entries[i], (old entries)[i]) }
    }

    invariant if turns[..turns_taken].has(:rest) {
      every tried in is_tried { tried }
    }

    if any at in 0..entries.size { is_tried[at] and turn.is_met_by(entries[at]) } { continue }

    for at, edit entry in entries {
      invariant bytes_read.used == old bytes_read.used + bytes_received()
      invariant Draft.add_file.calls.size + Draft.add_folder.calls.size
        <= is_tried.count(tried => tried)

      invariant if turns[..turns_taken].has(:rest) {
        every tried in is_tried { tried }
      }

      invariant if turn is :rest {
        every i in 0..at { is_tried[i] }
      }

      if is_tried[at] or not turn.includes(entry) { continue }

      is_tried[at] = true
      copy_entry(upload, found, edit entry, draft, edit bytes_read, edit lease_wait)
      if turn.is_met_by(entry) { break }
    }
  }
}

// A file that can't be copied as it was inspected becomes a refused entry.
fn copy_entry(
  upload: Upload,
  found: Survey,
  edit entry: Entry,
  draft: Draft,
  edit bytes_read: Allowance,
  edit lease_wait: LeaseWait,
) {
  claim bytes_read.used == old bytes_read.used + bytes_received()
  claim bytes_read.limit == old bytes_read.limit
  claim if succeeds { is_written(entry) }

  // A file stays in the report only if its checks passed against the stamp that the plan gave.
  claim if succeeds and entry.fate is :file(original) {
    Upload.read_file(expected: original.stamp) returned _
  }

  claim before Upload.read_file(_, path, _, _, _, _) {
    old entry.fate is :file(original) and path == found.path_of(original.node)
  }

  claim Draft.add_file.calls.size + Draft.add_folder.calls.size <= 1
  claim before Draft.add_folder(_, path) {
    old entry.fate is :folder and path == (old entry).path.join("/")
  }

  claim before Draft.add_file(_, path, _) {
    old entry.fate is :file(_) and path == (old entry).path.join("/")
  }

  match entry.fate {
    :folder => draft.add_folder(entry.path.join("/"))
    :file(original) => draft.add_file(entry.path.join("/"), add => {
      path = found.path_of(original.node)
      upload.read_file(path, original.stamp, edit bytes_read, edit lease_wait, add)
    }) catch Refusal(reason) {
      entry.fate = :refused(reason)
    }
    :wrapper | :refused(_) | :skipped => {}
  }
}
