// Admits generated uploads, and compares the tree on the disk with the rules and with a model.
import file_details
import io
import sim
import system { FakeDisk }
import unix { FileControl, FileInfo }
import ./disks/late_entries { Delivery, Latecomer, Place, try_move }
import ./disks/leased_files { Leases }
import ./disks/moving_hard_links { Move, Spot, Supplier }
import ./disks/touched_file { Touch, Writer }
import ./fixtures {
  add_file, add_folder, add_link, patterns_of, stored, upload_folder, wrap_upload,
}
import ./models/byte_order { Sheet, Wish, share_out_bytes }
import ./models/entry_order { Shelf, Shelves, fill_shelves, share_out_entries, top_entry_count }
import ./models/failures { expected_failure }
import ./models/tree { expected_tree }
import ./random_uploads { Folder, Kind, Name, Small, build }
import ./store

with Fs, Disk, FileInfo, FileControl = FakeDisk.new()

pub fn admit_with(
  limits: Limits,
  documents: [Document] = [],
  patterns: Patterns = Patterns {},
  should_unwrap: Bool = false,
) -> Report {
  admit(Upload.open("up"), Store.open("store"), "job", limits, documents, patterns, should_unwrap)
}

test "with room to spare, the tree is the model's" (items: List<(Folder, Name, Kind)>) {
  build(items)
  _ = admit_with(Limits { depth: 99, entries: 99_999, bytes: 99_999 })
  expect stored().sorted() == expected_tree()
}

test "under any limits, the tree keeps the rules and the report is true of it" (
  items: List<(Folder, Name, Kind)>,
  depth: Small,
  entries: Small,
  bytes: Small,
  needs_document: Bool,
) {
  build(items)
  documents: List<Document> = if needs_document { ["a/c"] } else { [] }
  findings = admit_with(Limits { depth, entries, bytes }, documents)
  expect findings.bytes_read.used == Disk.read_at_yielding.calls.sum(call => {
    if call.result is :ok(size) { size } else { 0 }
  })

  if not findings.is_admitted() {
    expect stored().is_empty()
    return
  }

  whole = expected_tree()
  expect stored().all(line => whole.has(line))

  tree = io.walk("store/job", _ => true)
  expect tree.size <= entries
  expect tree.all(entry => entry.name.split('/').count() <= depth)
  expect tree.sum(entry => if entry.stat.kind is :file { entry.stat.size } else { 0 }) <= bytes
  if needs_document { expect io.stat("store/job/a/c")?.kind == :file }

  kept = findings.entries.filter(entry => entry.fate is not :refused(_))
  expect kept.map(entry => entry.path.join("/")).sorted() == tree.map(entry => copy entry.name)
}

// "a-b" sorts between "a" and "a/b", and "a0" just after all that's in "a".
table Step | text: Str {
  a        | "a"
  b        | "b"
  c        | "c"
  dashed   | "a-b"
  zero     | "a0"
}

type Steps = List<Step> where 1 <= it.size <= 4

test "each required document fails for the model's reason" (
  items: List<(Folder, Name, Kind)>,
  wanted: List<Steps>,
  entries: Small,
  skipped: Name?,
) {
  build(items)
  documents = wanted.map(steps => Document(steps.map(step => copy step.text).join("/")))
  patterns = Patterns {
    skip: patterns_of(if skipped is some(name) { ["*/{name.name}"] } else { [] }),
  }

  findings = admit_with(Limits { depth: 3, entries, bytes: 9 }, documents, patterns)
  failures = required.failures_of(documents, findings.entries)
  for document in documents {
    expect failures.get(document) == expected_failure(document, findings.entries)
  }
}

// Admits the upload, and then again inside a wrapper, with one more entry and one more name of
// depth.
fn expect_wrapper_changes_nothing(limits: Limits, documents: [Document]) {
  bare = admit_with(limits, documents)
  if bare.folder_refusal is not none { return }  // A wrapper is refused by itself instead.

  tree = stored()
  io.remove_tree("store/job")
  wrap_upload("PO\t17")
  roomier = Limits { ..limits, depth: limits.depth + 1, entries: limits.entries + 1 }
  wrapped = admit_with(roomier, documents, should_unwrap: true)
  expect stored() == tree
  expect wrapped.entries_used.used == bare.entries_used.used + 1
  expect wrapped.bytes_read == bare.bytes_read
}

test "under any limits, a wrapped upload gives the tree that a bare one does" (
  items: List<(Folder, Name, Kind)>,
  depth: Small,
  entries: Small,
  bytes: Small,
  needs_document: Bool,
) {
  build(items)
  documents: List<Document> = if needs_document { ["a/c"] } else { [] }
  expect_wrapper_changes_nothing(Limits { depth, entries, bytes }, documents)
}

// How a pattern can spell one of a path's names.
type Spelling = exact | upper_case | star_after | star_before | star

fn Spelling.of(self, name: Str) -> Text {
  match self {
    :exact => name
    :upper_case => name.upper_ascii()
    :star_after => "{name}*"
    :star_before => "*{name}"
    :star => "*"
  }
}

type SpelledPath = List<(Name, Spelling)> where 1 <= it.size <= 4

test "--unwrap loses no file that a pattern asks for, unless a bare star stood for its wrapper" (
  spelled: SpelledPath,
  left_out: Small,
  is_required: Bool,
) {
  io.make_folders("store")
  add_file(spelled.map(((name, _)) => copy name.name).join("/"), "wanted")
  parts = spelled[left_out % spelled.size..].map(((name, spelling)) => spelling.of(name.name))
  asked = patterns_of([parts.join("/")])
  patterns = if is_required { Patterns { require_any: asked } } else { Patterns { allow: asked } }
  _ = admit_with(Limits { depth: 9, entries: 9, bytes: 9 }, [], patterns, should_unwrap: true)

  is_lost = parts.size == spelled.size and parts.size > 1 and parts[0] == "*"
  expect stored().count(line => line.ends_with("=wanted")) == if is_lost { 0 } else { 1 }
}

test "required documents survive whenever their own folders fit, whatever else was sent" (
  files: Shelves,
  wanted: Shelves,
  spare: Small,
) {
  documents = fill_shelves(files, wanted)
  needed = Shelf.all.filter(shelf => shelf.is_named(wanted)).sum(shelf => shelf.entry_count())
  entries = top_entry_count + needed + spare
  expect admit_with(Limits { depth: 9, entries, bytes: 0 }, documents).is_admitted()
  expect documents.all(document => stored().has("job/{document}="))
  expect stored().size - 1 <= entries
}

test "folders get their entries in the model's order, and the report says where they ran out" (
  files: Shelves,
  wanted: Shelves,
  below_top: Small,
) {
  documents = fill_shelves(files, wanted)
  (left, refused) = share_out_entries(below_top, wanted)
  entries = top_entry_count + below_top
  findings = admit_with(Limits { depth: 9, entries, bytes: 0 }, documents)
  expect findings.entries_used.used == entries - left

  reasons = findings.entries.filter_map(entry => {
    :refused(reason) = entry.fate else return none
    "{entry.sent.join("/")}: {reason.message}"
  })

  expect reasons.sorted() == refused.map(((shelf, reason)) => "{shelf.path}: {reason}").sorted()
}

test "inside a wrapper, folders get their entries in the same order" (
  files: Shelves,
  wanted: Shelves,
  below_top: Small,
) {
  documents = fill_shelves(files, wanted)
  limits = Limits { depth: 9, entries: top_entry_count + below_top, bytes: 0 }
  expect_wrapper_changes_nothing(limits, documents)
}

type SheetSize = Size where it <= 4
type FewSheets = List<Sheet> where it.size <= 2
type Wishes = List<Wish> where it.size <= 4

test "files get their bytes in the model's order" (
  own_sizes: [SheetSize; 5],
  wanted: FewSheets,
  wishes: Wishes,
  bytes: Small,
) {
  io.make_folders("store")
  for at, size in own_sizes { add_file(Sheet.all[at].path, "x".repeat(size)) }
  add_link(Sheet.link.path, Sheet.a_pdf.path)

  sizes = own_sizes.map(size => Int(size)) + [Int(own_sizes[0])]
  purse = share_out_bytes(bytes, sizes, wanted, wishes)
  patterns = Patterns { require_any: patterns_of(wishes.map(wish => copy wish.pattern)) }
  documents = wanted.map(sheet => Document(sheet.path))
  findings = admit_with(Limits { depth: 9, entries: 99, bytes }, documents, patterns)
  files = findings.entries.filter(entry => entry.fate is :file(_))
  expect Set.of(files.map(entry => entry.path.join("/")))
    == Set.of(purse.kept.map(sheet => copy sheet.path))
  expect io.exists("store/job")
    == (purse.kept.has_all(Set.of(wanted)) and wishes.all(wish => purse.meets(wish)))
}

fn expect_secret_stays_out(
  names: [Spot],
  turns: [List<Move>],
  is_coarse: Bool,
  skipped: [Spot] = [],
) {
  sim.set_max_delay(0ms)  // The clock only ticks if the program waits for it.
  build([])
  var supplier = Supplier { is_coarse, last_move: Clock.now() }
  for spot in Spot.all {
    if names.has(spot) { supplier.make(:link(spot), spot) }
  }

  for turn in turns { supplier.turns.push_back(turn) }
  patterns = Patterns { skip: patterns_of(skipped.map(spot => copy spot.name)) }
  with FileInfo = edit supplier {
    _ = admit_with(Limits { depth: 9, entries: 99, bytes: 99 }, [], patterns)
  }

  expect stored() == ["job/", "job/a/", "job/a/b/", "job/b/"]
}

test "a file that has a name outside never gets in, however its other names come and go" (
  names: List<Spot>,
  turns: List<List<Move>>,
  is_coarse: Bool,
) {
  expect_secret_stays_out(names, turns, is_coarse)
}

test "a name that's removed as it's looked at doesn't count towards its file's links" {
  turns = List.filled(each(0..12), List<Move>()) + [[Move.remove(:x)]]
  expect_secret_stays_out([:x, :y], turns, each(false, true))
}

test "a name that's moved ahead of every look isn't counted twice, even on a coarse clock" {
  turn: List<Move> = [:bring(:x), :bring(:y)]
  expect_secret_stays_out([:x], List.filled(each(0..12), turn), each(false, true))
}

test "a skipped name is no way to get in a file that has a name outside" (
  names: List<Spot>,
  turns: List<List<Move>>,
  is_coarse: Bool,
  skipped: Spot,
) {
  expect_secret_stays_out(names, turns, is_coarse, [skipped])
}

test "a skipped name that's removed or moved as it's looked at doesn't count as found" {
  (count, is_coarse, skipped) = (each(0..12), each(false, true), [each(Spot.x, :y)])
  if each(false, true) {
    turns = List.filled(count, List<Move>()) + [[Move.remove(:x)]]
    expect_secret_stays_out([:x, :y], turns, is_coarse, skipped)
  } else {
    turn: List<Move> = [:bring(:x), :bring(:y)]
    expect_secret_stays_out([:x], List.filled(count, turn), is_coarse, skipped)
  }
}

fn expect_nothing_is_missed(deliveries: [Delivery]) {
  sim.set_max_delay(0ms)  // The clock only ticks if the program waits for it.
  build([])
  for path in ["steady", "x", "a/x"] { add_file(path, path) }
  add_link("b/x", "../steady")
  io.make_folders("spare/folder")
  for path in ["file", "folder/file"] { io.Folder.open_to_edit("spare").save(path, "late {path}") }
  file_details.make_symlink("../x", "spare/link")

  var supplier = Latecomer { deliveries, started: Clock.now() }, verdict = ""
  with FileInfo = edit supplier {
    admit_with(Limits { depth: 9, entries: 99, bytes: 99 }).each_line(line => { verdict = line })
  }

  if deliveries.is_empty() {
    expect verdict == "The upload is admitted."
    expect supplier.questions < 100  // So no moment is left out.
  }

  if verdict != "The upload is admitted." { return }

  for (from, to) in supplier.since_copying.reversed() { expect try_move(to, from) }
  expect stored().sorted() == expected_tree()
}

test "an upload that's plainly admitted has all that was there when copying ended" (
  deliveries: List<Delivery>,
) {
  expect_nothing_is_missed(deliveries)
}

test "an upload that's left alone is plainly admitted" { expect_nothing_is_missed([]) }

test "an entry that arrives at any moment isn't missed, even on a coarse clock" {
  place = each(Place.top_free, :first_free, :in_empty)
  expect_nothing_is_missed([(each(0..=100), :spare_file, place)])
}

test "an entry that takes another's name at any moment isn't missed" {
  (question, place) = (each(0..=100), each(Place.first_file, :empty_folder, :last_link))
  newcomer = each(Place.spare_file, :spare_folder, :spare_link)
  expect_nothing_is_missed([(question, place, :spare_free), (question, newcomer, place)])
}

test "a late entry isn't missed by being moved into a folder that has just been looked at" {
  // One of these comes just after b/ is listed, and one just before it's looked at for the last
  // time.
  (arrival, departure) = (each(15..=25), each(40..=100))
  expect_nothing_is_missed([(arrival, :spare_file, :last_free), (departure, :last_free, :top_free)])
}

// The upload has changed if the touched file is different and has a copy in the tree, and only
// then.
fn expect_touch_is_judged(
  path: Str,
  touch: Touch,
  after_copy: Int,
  bytes: Size,
  documents: [Document],
  patterns: Patterns,
) {
  file = upload_folder().open_to_write(path)
  before = file_details.metadata_of(file)
  var writer = Writer { file, before, touch, after_copy }
  with Disk = edit writer {
    findings = admit_with(Limits { depth: 9, entries: 999, bytes }, documents, patterns)
    has_copy = findings.entries.any(entry => {
      entry.fate is :file(original) and original.stamp.identity.inode == before.inode
    })

    after = file_details.metadata_in(upload_folder(), path) else panic("it's still there")
    is_different =
      (after.size, after.modified, after.changed) != (before.size, before.modified, before.changed)
    expect findings.is_admitted() and findings.has_changed == (has_copy and is_different)
  }
}

test "a file that's touched during the copying is a change just if the tree has a copy of it" (
  items: List<(Folder, Name, Kind)>,
  which: Small,
  touch: Touch,
  after_copy: Small,
  bytes: Small,
) {
  build(items)
  add_file("a/b/empty", "")
  files = upload_folder().walk(enter: _ => true).filter(entry => entry.stat.kind is :file)
  path = files[which % files.size].name
  expect_touch_is_judged(path, touch, 1 + after_copy % files.size, bytes, [], Patterns {})
}

test "a touch counts by any of a copied file's names, and not for one that's left out" {
  io.make_folders("store")
  paths: List<Text> = ["a.pdf", "d/empty.pdf", "d/linked.pdf", "junk", "large.pdf", "run.exe"]
  add_file("a.pdf", "1")
  add_file("d/empty.pdf", "")
  add_file("d/linked.pdf", "123")  // Only the required link's copy of this gets the bytes.
  add_link("link.pdf", "d/linked.pdf")
  for name in ["junk", "large.pdf", "run.exe"] { add_file(name, "12") }
  file_details.make_hard_link("up/a.pdf", "up/d/junk")

  patterns = Patterns { skip: patterns_of(["junk"]), allow: patterns_of(["*.pdf"]) }
  path = each(paths + ["d/junk"])
  expect_touch_is_judged(path, each(Touch.all), each(1..=3), 4, ["link.pdf"], patterns)
}

test "leases delay the run for one minute in all, and other files are still read after that" {
  sim.set_max_delay(0ms)  // Only the leases take any time.
  io.make_folders("store")
  for name in ["leased1", "leased2", "leased3", "plain"] { add_file(name, "") }

  most = 1m + 20ms  // Inspection has a short wait of its own.
  (hold, delay, kept) = each((10s, 30s, 3), (25s, most, 2), (45s, most, 1), (1h, most, 0))
  started = Clock.monotonic()
  with Disk = Leases { started, hold } {
    findings = admit_with(Limits { depth: 9, entries: 9, bytes: 9 })
    expect findings.entries.count(entry => entry.fate is :refused(:unreadable)) == 3 - kept
  }

  expect Clock.monotonic() - started == delay
  expect stored() == ["job/"] + List.filled_by(kept, at => "job/leased{at + 1}=") + ["job/plain="]
}

// A mount can hide a draft from UPLOAD's path too, but the simulated disk has none like that.
test "an upload isn't cleared up even if its path didn't show that it's in a draft" {
  add_file("a", "1")
  for draft in [".admitting-0", ".admitting-2"] { io.make_folders("store/{draft}/tree/d") }
  source = Upload.open("up")
  place = each(".admitting-1", ".admitting-0/up", ".admitting-2/tree/d/up")
  io.Folder.open_to_edit(".").rename("up", "store/{place}")

  before = stored()
  limits = Limits { depth: 9, entries: 9, bytes: 9 }
  expect admit(
    source,
    Store.open("store"),
    "job",
    limits,
    [],
    Patterns {},
    false,
  ) fails store.UploadInDraft {}
  expect stored() == before
}

type DeepKind = folder | full_folder | file | too_large | link

// Counts the opens that a run makes when the last of `depth` folders has `count` entries of one
// kind. A leftover has the same folders, and so needs searching to the same depth.
fn opens_at(depth: Int, count: Int, kind: DeepKind, is_setgid: Bool) -> Int {
  for folder in ["./up", "./store"] { io.remove_tree(system.any_path(folder)) }
  last = List.filled(depth, "d".repeat(255)).join("/")
  add_folder(last)
  leftover = io.Folder.open_or_create("store/.admitting-1f")
  leftover.make_folders(last)
  if is_setgid { file_details.chmod("store", 0o2755) }

  (folder, left) = (upload_folder().subfolder(last), leftover.subfolder(last))
  folder.save("original", "")
  for number in 0..count {
    left.make_folders("{number}")
    match kind {
      :folder => folder.make_folders("{number}")
      :full_folder => folder.make_folders("{number}/inner")
      :file => folder.save("{number}", "")
      :too_large => folder.save("{number}", "1")
      :link => add_link("{last}/{number}", "original")
    }
  }

  before = Disk.open.calls.size
  expect admit_with(Limits { depth: 99, entries: 999, bytes: 0 }).is_admitted()
  expect io.list_names("store") == ["job"]
  Disk.open.calls.size - before
}

test "an entry of any kind at the end of a long path costs fewer opens than the path has names" {
  (depth, kind, is_setgid) = (48, each(DeepKind.all), each(false, true))
  expect opens_at(depth, 2, kind, is_setgid) - opens_at(depth, 1, kind, is_setgid) < depth
}

test "a write that only fails when the file is closed admits nothing" {
  io.make_folders("store")
  add_file("a", "1")
  Disk.close.answer_next(:failed(:full))
  expect admit_with(Limits { depth: 9, entries: 9, bytes: 9 }) fails io.Error { reason: :full, .. }
  expect stored().is_empty()
}
