// Admits generated uploads, and compares the tree on the disk with the rules and with a model.
import file_details
import io
import sim
import system { FakeDisk }
import ./fixtures { add_file, add_folder, add_link, add_pipe, stored, upload_folder }

with Fs, Disk, FileInfo, FileControl = FakeDisk.new()

// With so few names, links often meet files, folders and each other.
table Part | text: Str {
  a        | "a"
  b        | "b"
  c        | "c"
  parent   | ".."
  here     | "."
  secret   | "../secret"
  upload   | "up"
}

type Name = a | b | c
type Folder = top | a | b | a_b
type Kind = file | folder | pipe | link(Part, Part?, Part?) | outside_hard_link
type Small = Size where it <= 24

fn build(items: [(Folder, Name, Kind)]) {
  io.make_folders("store")
  io.save("secret", "secret")
  add_folder("a/b")
  add_folder("b")
  for (folder, name, kind) in items {
    path: Text = if folder is :top {
      name.name
    } else {
      "{folder.name.replace("_", "/")}/{name.name}"
    }

    if upload_folder().exists(path) { continue }

    match kind {
      :file => add_file(path, path)
      :folder => add_folder(path)
      :pipe => add_pipe(path)
      :link(first, second, third) => {
        add_link(path, [some(first), second, third].filter_map(part => part?.text).join("/"))
      }
      :outside_hard_link =>
        file_details.make_hard_link_in(io.Folder.open_to_edit("."), "secret", "up/{path}")
    }
  }
}

fn admit_with(limits: Limits, documents: [Document] = []) -> Report {
  admit(Upload.open("up"), Store.open("store"), "job", limits, documents)
}

// The model. It leaves links to the library, which resolves them on the disk, and has no budgets.
// `inside` has the real paths of the folders that are being copied.
fn expected_below(shown: Str, inside: List<Text>) -> List<Text> {
  real_folder = inside[inside.size - 1]
  upload_folder().list_names(real_folder).flat_map(name => {
    path: Text = if real_folder.is_empty() { name } else { "{real_folder}/{name}" }
    var lines = List<Text>()
    real = file_details.resolve_inside_text("up", path, :follow) catch _ { return lines }
    kind = upload_folder().stat(real)?.kind
    if kind == :file and upload_folder().read_text(real) != "secret" {
      lines.push("{shown}{name}={upload_folder().read_text(real)}")
    } else if kind == :folder and not inside.has(real) {
      lines.push("{shown}{name}/")
      lines.append(expected_below("{shown}{name}/", inside + [real]))
    }

    lines
  })
}

test "with room to spare, the tree is the model's" (items: List<(Folder, Name, Kind)>) {
  build(items)
  _ = admit_with(Limits { depth: 99, entries: 99_999, bytes: 99_999 })
  expect stored().sorted() == (expected_below("job/", [""]) + ["job/"]).sorted()
}

test "under any limits, the tree keeps the rules and the report is true of it" (
  items: List<(Folder, Name, Kind)>,
  depth: Small,
  entries: Small,
  bytes: Small,
  needs_document: Bool,
) {
  build(items)
  documents: List<Document> = if needs_document { ["a/c"] } else { [] }
  findings = admit_with(Limits { depth, entries, bytes }, documents)
  expect findings.bytes_read.used == Disk.read_at_yielding.calls.sum(call => {
    if call.result is :ok(size) { size } else { 0 }
  })

  if not findings.is_admitted() {
    expect stored().is_empty()
    return
  }

  whole = expected_below("job/", [""])
  expect stored()[1..].all(line => whole.has(line))

  tree = io.walk("store/job", _ => true)
  expect tree.size <= entries
  expect tree.all(entry => entry.name.split('/').count() <= depth)
  expect tree.sum(entry => if entry.stat.kind is :file { entry.stat.size } else { 0 }) <= bytes
  if needs_document { expect io.stat("store/job/a/c")?.kind == :file }

  kept = findings.entries.filter(entry => entry.fate is not :refused(_))
  expect kept.map(entry => entry.path.join("/")).sorted() == tree.map(entry => copy entry.name)
}

// A disk on which the file "leasedN" is busy until N times `hold` has passed.
type Leases { started: MonotonicTime, hold: Duration }

Leases is Disk {
  fn open(self, at: system.At, mode: system.OpenMode, access: system.FileAccess) -> Disk.open {
    if mode is :read
        and at is :below(_, name)
        and name.strip_prefix("leased")?.to_int() is some(n) {
      if Clock.monotonic() < @started + @hold * n { return :failed(:busy) }
    }

    Disk.open(at, mode, access)
  }

  forward open_like, open_to_change, open_above, save_target, draft, draft_in_turn, draft_like
  forward create_to_replace, publish, copy_range, read_at, read_at_yielding, write_at, sync
  forward sync_yielding, resize, reserve, truncate_and_reopen, size, stat_file, lock, is_locked
  forward sync_parent, unlink, keep_open, free_space, close, real_path
}

test "leases delay the run for one minute in all, and other files are still read after that" {
  sim.set_max_delay(0ms)  // Only the leases take any time.
  io.make_folders("store")
  for name in ["leased1", "leased2", "leased3", "plain"] { add_file(name, "") }

  (hold, delay, kept) = each((10s, 30s, 3), (25s, 60s, 2), (45s, 60s, 1), (1h, 60s, 0))
  started = Clock.monotonic()
  with Disk = Leases { started, hold } {
    findings = admit_with(Limits { depth: 9, entries: 9, bytes: 9 })
    expect findings.entries.count(entry => entry.fate is :refused(:unreadable)) == 3 - kept
  }

  expect Clock.monotonic() - started == delay
  expect stored() == ["job/"] + List.filled_by(kept, at => "job/leased{at + 1}=") + ["job/plain="]
}

test "a write that only fails when the file is closed admits nothing" {
  io.make_folders("store")
  add_file("a", "1")
  Disk.close.answer_next(:failed(:full))
  expect admit_with(Limits { depth: 9, entries: 9, bytes: 9 }) fails io.Error { reason: :full, .. }
  expect stored().is_empty()
}
