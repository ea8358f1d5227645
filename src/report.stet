// The supplier's report. It names nothing but the upload's own entries.
import system
import ./budget { Allowance }
import ./names
import ./patterns { Pattern }
import ./plan { Entry, Repair }
import ./refusals { Refusal }
import ./request { Request }
import ./required

// `folder_refusal` is set if the top folder itself was refused, and there are then no entries.
// `wrapper` is the name of the folder that the documents' paths start in, if that isn't the top.
// `has_changed` is set if the last look found that the upload is no longer as it was listed.
pub data Report {
  folder_refusal: Refusal? = none,
  request: Request,
  wrapper: Text? = none,
  entries: List<Entry>,
  entries_used: Allowance,
  bytes_read: Allowance,
  has_changed: Bool = false,
}

pub fn Report.of_refused_folder(reason: Refusal, request: Request) -> Report {
  Report {
    folder_refusal: reason,
    request,
    entries: [],
    entries_used: Allowance(request.limits.entries),
    bytes_read: Allowance(request.limits.bytes),
  }
}

pub fn Report.is_admitted(self) -> Bool {
  @folder_refusal is none
    and @failures().is_empty()
    and @request.patterns.require_any.all(
      pattern => @entries.any(entry => required.is_match_for(entry, pattern))
    )
}

fn Report.failures(self) -> Map<Text, required.Failure> {
  required.failures_of(required.paths_as_sent(@request.documents, @wrapper), @entries)
}

type Status = accepted | repaired | refused | skipped

fn status_of(entry: Entry) -> Status {
  match entry.fate {
    :folder | :file(_) => if entry.repairs.is_empty() { :accepted } else { :repaired }
    :wrapper => :repaired
    :refused(_) => :refused
    :skipped => :skipped
  }
}

pub fn Report.has_refusals(self) -> Bool { @entries.any(entry => entry.fate is :refused(_)) }

// True if there's no ASCII control character, such as a line break or an escape.
pub spec fn is_inert(text: [u8]) -> Bool {
  every byte in text { byte >= ' ' and byte != 0x7f }
}

// This goes a line at a time, since hostile names can make a report hundreds of megabytes long.
pub fn Report.each_line<E>(self, print: fn(Str) fails E) {
  order = List.filled_by(@entries.size, at => at).sorted_by(at => @entries[at].sent[..])
  for at in order { print(entry_line(@entries[at])) }
  if not @entries.is_empty() { print("") }

  failures = @failures()
  for document in @request.documents {
    failure = failures.get(required.path_as_sent(document, @wrapper))
    print("required {quoted(document)}: {@outcome_of(failure)}")
  }

  for pattern in @request.patterns.require_any {
    print("required any {quoted(pattern.text)}: {@outcome_of_any(pattern)}")
  }

  if not @request.documents.is_empty() or not @request.patterns.require_any.is_empty() { print("") }

  if @folder_refusal is none {
    print(@totals_line())
    print("Used {usage(@entries_used)} entries, and read {usage(@bytes_read)} bytes.")
  }

  print(@verdict_line())
}

const uninspected = "FAILED, nothing was inspected"

fn Report.outcome_of(self, failure: required.Failure?) -> Text {
  claim is_inert(result)

  if @folder_refusal is not none { return uninspected }

  cause = failure else return "survived"
  match cause {
    :missing => "FAILED, it's missing"
    :is_folder => "FAILED, it's a folder"
    :skipped => "FAILED, it's skipped"
    :refused(reason) => "FAILED, {reason.message}"
    :folder_refused(reason) => "FAILED, its folder is refused: {reason.message}"
  }
}

fn Report.outcome_of_any(self, pattern: Pattern) -> Text {
  claim is_inert(result)

  if @folder_refusal is not none { return uninspected }

  count = @entries.count(entry => required.is_match_for(entry, pattern))
  if count == 0 {
    "FAILED, no match with content survived"
  } else {
    "{count.with_commas()} survived"
  }
}

fn Report.totals_line(self) -> Text {
  claim is_inert(result)

  shown =
    Status.all.filter(status => status is not :skipped or not @request.patterns.skip.is_empty())
  totals = shown.map(status => {
    count = @entries.count(entry => status_of(entry) == status)
    "{count.with_commas()} {status.name}"
  })

  "{totals.join(", ")}."
}

fn Report.verdict_line(self) -> Text {
  claim is_inert(result)

  if @folder_refusal is some(reason) { return "The upload is refused whole: {reason.message}." }
  if not @is_admitted() {
    return "The upload is refused whole: a required document failed."
  }

  if @has_changed {
    return "The upload is admitted, but it changed during the run and may be incomplete."
  }

  if @has_refusals() { return "The upload is admitted without its refused entries." }
  "The upload is admitted."
}

fn usage(allowance: Allowance) -> Text {
  claim is_inert(result)

  "{allowance.used.with_commas()} of {allowance.limit.with_commas()}"
}

fn entry_line(entry: Entry) -> Text {
  claim is_inert(result)

  slash = if entry.fate is :folder | :wrapper { "/" } else { "" }
  start = "{status_of(entry).name.pad_end(8)} {quoted(entry.sent.join("/") + slash)}"
  match entry.fate {
    :refused(reason) => "{start}: {reason.message}"
    :wrapper => "{start}: unwrapped"
    _ if entry.repairs.is_empty() => start
    else => "{start}: {entry.repairs.map(describe).join("; ")}"
  }
}

fn describe(repair: Repair) -> Text {
  claim is_inert(result)

  match repair {
    :copied_from(path) => "a plain copy of {quoted(path)}"
    :separated => "no longer a hard link"
    :renamed(name) => "renamed to {quoted(name)}"
    :stripped(risks) => "no longer {risks.map(risk => risk.label).join(", ")}"
  }
}

// Writes each byte of anything unprintable as \xhh, so that a name can't forge a line or act on a
// terminal, and the supplier can still tell exactly which one is meant.
fn quoted(path: Str) -> Text {
  claim is_inert(result)

  var text = "\""
  for c in path.chars {
    if c is '"' | '\\' {
      text.add("\\{c}")
    } else if names.is_visible(c) {
      text.push_char(c)
    } else {
      for byte in system.raw_name_bytes("{c}") { text.add("\\x{Int(byte).hex(2)}") }
    }
  }

  text + "\""
}

expect quoted("Maß 2.pdf") == `"Maß 2.pdf"`
expect quoted("a\n\"b\\\u{202e}") == `"a\x0a\"b\\\xe2\x80\xae"`
expect quoted(system.decode_file_name([0x61, 0xff])) == `"a\xff"`
