// What became of an upload that was inspected, and whether it's admitted.
import ./budget { Allowance }
import ./patterns { Pattern }
import ./plan { Entry }
import ./request { Request }
import ./required { Failure }

// `wrapper` is the name of the folder that the documents' paths start in, if that isn't the top.
// `failures` has one item for each document, which is none if it survived.
// `has_changed` is set if the last look found that the upload is no longer as it was listed.
pub type Findings {
  pub readonly request: Request,
  pub readonly wrapper: Text?,
  pub readonly entries: List<Entry>,
  pub readonly entries_used: Allowance,
  pub readonly bytes_read: Allowance,
  pub readonly failures: List<Failure?>,
  pub readonly is_admitted: Bool,
  pub has_changed: Bool = false,
}
  claim @is_admitted
    == (every document in @request.documents {
      keeps_file_at(@entries, required.path_as_sent(document, @wrapper))
    } and meets_all(@entries, @request.patterns.require_any))

spec fn keeps_file_at(entries: [Entry], path: Str) -> Bool {
  any entry in entries { entry.sent.join("/") == path and entry.fate is :file(_) }
}

fn meets_all(entries: [Entry], wanted: [Pattern]) -> Bool {
  wanted.all(pattern => entries.any(entry => required.is_match_for(entry, pattern)))
}

// Goes over the entries as the copying left them, and settles whether the upload is admitted.
pub fn judge(
  request: Request,
  wrapper: Text?,
  paths: required.Paths,
  take entries: List<Entry>,
  entries_used: Allowance,
  bytes_read: Allowance,
) -> Findings {
  proved require paths.are_of(request.documents, wrapper)

  failed = required.failures_of(paths, entries)
  prove every i in 0..request.documents.size {
    failed.has(paths.in_order[i]) == not keeps_file_at(entries, paths.in_order[i])
  }

  is_admitted = failed.is_empty() and meets_all(entries, request.patterns.require_any)
  failures = paths.in_order.map(path => copy failed.get(path))
  Findings { request, wrapper, entries, entries_used, bytes_read, failures, is_admitted }
}

pub fn Findings.has_refusals(self) -> Bool { @entries.any(entry => entry.fate is :refused(_)) }
