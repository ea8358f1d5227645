// Admits generated uploads, and compares the tree on the disk with the rules and with a model.
import io
import system { FakeDisk }
import unix { FileControl, FileInfo }
import ./budget { Limits }
import ./fixtures { add_file, add_link, patterns_of, stored, wrap_upload }
import ./models/byte_order { Sheet, Wish, share_out_bytes }
import ./models/entry_order { Shelf, Shelves, fill_shelves, share_out_entries, top_entry_count }
import ./models/tree { expected_tree }
import ./random_uploads { Folder, Kind, Name, Small, build }
import ./required { Document }
import ./store { Overlap }

with Fs, Disk, FileInfo, FileControl = FakeDisk.new()

pub fn admit_with(
  limits: Limits,
  documents: [Document] = [],
  patterns: Patterns = Patterns {},
  should_unwrap: Bool = false,
) -> Report {
  upload = Upload.open("up")
  store = Store.open("store", "up", upload.identity())
  admit(upload, store, "job", Request { limits, documents, patterns, should_unwrap })
}

// For an upload whose top folder isn't refused.
pub fn findings_of(report: Report) -> Findings {
  :inspected(findings) = report else panic("the top folder was refused")
  findings
}

test "with room to spare, the tree is the model's" (items: List<(Folder, Name, Kind)>) {
  build(items)
  _ = admit_with(Limits { depth: 99, entries: 99_999, bytes: 99_999 })
  expect stored().sorted() == expected_tree()
}

test "under any limits, the tree keeps the rules and the report is true of it" (
  items: List<(Folder, Name, Kind)>,
  depth: Small,
  entries: Small,
  bytes: Small,
  needs_document: Bool,
) {
  build(items)
  documents: List<Document> = if needs_document { ["a/c"] } else { [] }
  report = admit_with(Limits { depth, entries, bytes }, documents)
  bytes_reported = if report is :inspected(findings) { findings.bytes_read.used } else { 0 }
  expect bytes_reported == Disk.read_at_yielding.calls.sum(call => {
    if call.result is :ok(size) { size } else { 0 }
  })

  if not report.is_admitted() {
    expect stored().is_empty()
    return
  }

  whole = expected_tree()
  expect stored().all(line => whole.has(line))

  tree = io.walk("store/job", _ => true)
  expect tree.size <= entries
  expect tree.all(entry => entry.name.split('/').count() <= depth)
  expect tree.sum(entry => if entry.stat.kind is :file { entry.stat.size } else { 0 }) <= bytes
  if needs_document { expect io.stat("store/job/a/c")?.kind == :file }

  kept = findings_of(report).entries.filter(entry => entry.fate is not :refused(_))
  expect kept.map(entry => entry.path.join("/")).sorted() == tree.map(entry => copy entry.name)
}

// Admits the upload, and then again inside a wrapper, with one more entry and one more name of
// depth.
fn expect_wrapper_changes_nothing(limits: Limits, documents: [Document]) {
  // If the top folder is refused, a wrapper would be refused by itself instead.
  :inspected(bare) = admit_with(limits, documents) else return

  tree = stored()
  io.remove_tree("store/job")
  wrap_upload("PO\t17")
  roomier = Limits { ..limits, depth: limits.depth + 1, entries: limits.entries + 1 }
  wrapped = findings_of(admit_with(roomier, documents, should_unwrap: true))
  expect stored() == tree
  expect wrapped.entries_used.used == bare.entries_used.used + 1
  expect wrapped.bytes_read == bare.bytes_read
}

test "under any limits, a wrapped upload gives the tree that a bare one does" (
  items: List<(Folder, Name, Kind)>,
  depth: Small,
  entries: Small,
  bytes: Small,
  needs_document: Bool,
) {
  build(items)
  documents: List<Document> = if needs_document { ["a/c"] } else { [] }
  expect_wrapper_changes_nothing(Limits { depth, entries, bytes }, documents)
}

// How a pattern can spell one of a path's names.
type Spelling = exact | upper_case | star_after | star_before | star

fn Spelling.of(self, name: Str) -> Text {
  match self {
    :exact => name
    :upper_case => name.upper_ascii()
    :star_after => "{name}*"
    :star_before => "*{name}"
    :star => "*"
  }
}

type SpelledPath = List<(Name, Spelling)> where 1 <= it.size <= 4

test "--unwrap loses no file that a pattern asks for, unless a bare star stood for its wrapper" (
  spelled: SpelledPath,
  left_out: Small,
  is_required: Bool,
) {
  io.make_folders("store")
  add_file(spelled.map(((name, _)) => copy name.name).join("/"), "wanted")
  parts = spelled[left_out % spelled.size..].map(((name, spelling)) => spelling.of(name.name))
  asked = patterns_of([parts.join("/")])
  patterns = if is_required { Patterns { require_any: asked } } else { Patterns { allow: asked } }
  _ = admit_with(Limits { depth: 9, entries: 9, bytes: 9 }, [], patterns, should_unwrap: true)

  is_lost = parts.size == spelled.size and parts.size > 1 and parts[0] == "*"
  expect stored().count(line => line.ends_with("=wanted")) == if is_lost { 0 } else { 1 }
}

test "required documents survive whenever their own folders fit, whatever else was sent" (
  files: Shelves,
  wanted: Shelves,
  spare: Small,
) {
  documents = fill_shelves(files, wanted)
  needed = Shelf.all.filter(shelf => shelf.is_named(wanted)).sum(shelf => shelf.entry_count())
  entries = top_entry_count + needed + spare
  expect admit_with(Limits { depth: 9, entries, bytes: 0 }, documents).is_admitted()
  expect documents.all(document => stored().has("job/{document}="))
  expect stored().size - 1 <= entries
}

test "folders get their entries in the model's order, and the report says where they ran out" (
  files: Shelves,
  wanted: Shelves,
  below_top: Small,
) {
  documents = fill_shelves(files, wanted)
  (left, refused) = share_out_entries(below_top, wanted)
  entries = top_entry_count + below_top
  findings = findings_of(admit_with(Limits { depth: 9, entries, bytes: 0 }, documents))
  expect findings.entries_used.used == entries - left

  reasons = findings.entries.filter_map(entry => {
    :refused(reason) = entry.fate else return none
    "{entry.sent.join("/")}: {reason.message}"
  })

  expect reasons.sorted() == refused.map(((shelf, reason)) => "{shelf.path}: {reason}").sorted()
}

test "inside a wrapper, folders get their entries in the same order" (
  files: Shelves,
  wanted: Shelves,
  below_top: Small,
) {
  documents = fill_shelves(files, wanted)
  limits = Limits { depth: 9, entries: top_entry_count + below_top, bytes: 0 }
  expect_wrapper_changes_nothing(limits, documents)
}

type SheetSize = Size where it <= 4
type FewSheets = List<Sheet> where it.size <= 2
type Wishes = List<Wish> where it.size <= 4

test "files get their bytes in the model's order" (
  own_sizes: [SheetSize; 5],
  wanted: FewSheets,
  wishes: Wishes,
  bytes: Small,
) {
  io.make_folders("store")
  for at, size in own_sizes { add_file(Sheet.all[at].path, "x".repeat(size)) }
  add_link(Sheet.link.path, Sheet.a_pdf.path)

  sizes = own_sizes.map(size => Int(size)) + [Int(own_sizes[0])]
  purse = share_out_bytes(bytes, sizes, wanted, wishes)
  patterns = Patterns { require_any: patterns_of(wishes.map(wish => copy wish.pattern)) }
  documents = wanted.map(sheet => Document(sheet.path))
  findings = findings_of(admit_with(Limits { depth: 9, entries: 99, bytes }, documents, patterns))
  files = findings.entries.filter(entry => entry.fate is :file(_))
  expect Set.of(files.map(entry => entry.path.join("/")))
    == Set.of(purse.kept.map(sheet => copy sheet.path))
  expect io.exists("store/job")
    == (purse.kept.has_all(Set.of(wanted)) and wishes.all(wish => purse.meets(wish)))
}

// A mount can hide a draft from UPLOAD's path too, but the simulated disk has none like that.
test "an upload isn't cleared up even if its path didn't show that it's in a draft" {
  add_file("a", "1")
  for draft in [".admitting-0", ".admitting-2"] { io.make_folders("store/{draft}/tree/d") }
  upload = Upload.open("up")
  store = Store.open("store", "up", upload.identity())
  place = each(".admitting-1", ".admitting-0/up", ".admitting-2/tree/d/up")
  io.Folder.open_to_edit(".").rename("up", "store/{place}")

  before = stored()
  request = Request { limits: Limits { depth: 9, entries: 9, bytes: 9 } }
  expect admit(upload, store, "job", request) fails Overlap.upload_in_draft
  expect stored() == before
}

test "a write that only fails when the file is closed admits nothing" {
  io.make_folders("store")
  add_file("a", "1")
  Disk.close.answer_next(:failed(:full))
  expect admit_with(Limits { depth: 9, entries: 9, bytes: 9 }) fails io.Error { reason: :full, .. }
  expect stored().is_empty()
}
