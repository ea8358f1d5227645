// The supplier's report. It names nothing but the upload's own entries.
import system
import ./budget { Allowance }
import ./findings { Findings }
import ./names
import ./patterns { Pattern }
import ./plan { Entry, Repair }
import ./refusals { Refusal }
import ./request { Request }
import ./required

// If the top folder itself is refused, nothing is inspected, and there are no entries or totals.
pub type Report = top_refused(request: Request, reason: Refusal) | inspected(Findings)

pub fn Report.is_admitted(self) -> Bool { self is :inspected(findings) and findings.is_admitted }

type Status = accepted | repaired | refused | skipped

fn status_of(entry: Entry) -> Status {
  match entry.fate {
    :folder | :file(_) => if entry.repairs.is_empty() { :accepted } else { :repaired }
    :wrapper => :repaired
    :refused(_) => :refused
    :skipped => :skipped
  }
}

// True if there's no ASCII control character, such as a line break or an escape.
pub spec fn is_inert(text: [u8]) -> Bool {
  every byte in text { byte >= ' ' and byte != 0x7f }
}

// This goes a line at a time, since hostile names can make a report hundreds of megabytes long.
pub fn Report.each_line<E>(self, print: fn(Str) fails E) {
  match self {
    :top_refused(request, reason) => {
      print_requirements(request, _ => uninspected, _ => uninspected, print)
      print("The upload is refused whole: {reason.message}.")
    }
    :inspected(findings) => print_findings(findings, print)
  }
}

const uninspected = "FAILED, nothing was inspected"

fn print_findings<E>(findings: Findings, print: fn(Str) fails E) {
  entries = findings.entries
  order = List.filled_by(entries.size, at => at).sorted_by(at => entries[at].sent[..])
  for at in order { print(entry_line(entries[at])) }
  if not entries.is_empty() { print("") }

  print_requirements(
    findings.request,
    at => outcome_of(findings.failures[at]),
    pattern => outcome_of_any(pattern, entries),
    print,
  )

  print(totals_line(findings))
  print("Used {usage(findings.entries_used)} entries, and read {usage(findings.bytes_read)} bytes.")
  print(verdict_line(findings))
}

// `document_outcome` is given the document's position in the request.
fn print_requirements<E>(
  request: Request,
  document_outcome: fn(Int) -> Text,
  pattern_outcome: fn(Pattern) -> Text,
  print: fn(Str) fails E,
) {
  for at, document in request.documents {
    print("required {quoted(document)}: {document_outcome(at)}")
  }

  for pattern in request.patterns.require_any {
    print("required any {quoted(pattern.text)}: {pattern_outcome(pattern)}")
  }

  if not request.documents.is_empty() or not request.patterns.require_any.is_empty() { print("") }
}

fn outcome_of(failure: required.Failure?) -> Text {
  claim is_inert(result)

  cause = failure else return "survived"
  match cause {
    :missing => "FAILED, it's missing"
    :is_folder => "FAILED, it's a folder"
    :skipped => "FAILED, it's skipped"
    :refused(reason) => "FAILED, {reason.message}"
    :folder_refused(reason) => "FAILED, its folder is refused: {reason.message}"
  }
}

fn outcome_of_any(pattern: Pattern, entries: [Entry]) -> Text {
  claim is_inert(result)

  count = entries.count(entry => required.is_match_for(entry, pattern))
  if count == 0 {
    "FAILED, no match with content survived"
  } else {
    "{count.with_commas()} survived"
  }
}

fn totals_line(findings: Findings) -> Text {
  claim is_inert(result)

  may_skip = not findings.request.patterns.skip.is_empty()
  shown = Status.all.filter(status => status is not :skipped or may_skip)
  totals = shown.map(status => {
    count = findings.entries.count(entry => status_of(entry) == status)
    "{count.with_commas()} {status.name}"
  })

  "{totals.join(", ")}."
}

fn verdict_line(findings: Findings) -> Text {
  claim is_inert(result)

  if not findings.is_admitted {
    return "The upload is refused whole: a required document failed."
  }

  if findings.has_changed {
    return "The upload is admitted, but it changed during the run and may be incomplete."
  }

  if findings.has_refusals() { return "The upload is admitted without its refused entries." }
  "The upload is admitted."
}

fn usage(allowance: Allowance) -> Text {
  claim is_inert(result)

  "{allowance.used.with_commas()} of {allowance.limit.with_commas()}"
}

fn entry_line(entry: Entry) -> Text {
  claim is_inert(result)

  slash = if entry.fate is :folder | :wrapper { "/" } else { "" }
  start = "{status_of(entry).name.pad_end(8)} {quoted(entry.sent.join("/") + slash)}"
  match entry.fate {
    :refused(reason) => "{start}: {reason.message}"
    :wrapper => "{start}: unwrapped"
    _ if entry.repairs.is_empty() => start
    else => "{start}: {entry.repairs.map(describe).join("; ")}"
  }
}

fn describe(repair: Repair) -> Text {
  claim is_inert(result)

  match repair {
    :copied_from(path) => "a plain copy of {quoted(path)}"
    :separated => "no longer a hard link"
    :renamed(name) => "renamed to {quoted(name)}"
    :stripped(risks) => "no longer {risks.map(risk => risk.label).join(", ")}"
  }
}

// Writes each byte of anything unprintable as \xhh, so that a name can't forge a line or act on a
// terminal, and the supplier can still tell exactly which one is meant.
fn quoted(path: Str) -> Text {
  claim is_inert(result)

  var text = "\""
  for c in path.chars {
    if c is '"' | '\\' {
      text.add("\\{c}")
    } else if names.is_visible(c) {
      text.push_char(c)
    } else {
      for byte in system.raw_name_bytes("{c}") { text.add("\\x{Int(byte).hex(2)}") }
    }
  }

  text + "\""
}

expect quoted("Maß 2.pdf") == `"Maß 2.pdf"`
expect quoted("a\n\"b\\\u{202e}") == `"a\x0a\"b\\\xe2\x80\xae"`
expect quoted(system.decode_file_name([0x61, 0xff])) == `"a\xff"`
