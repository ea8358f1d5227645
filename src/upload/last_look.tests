import sim
import system { FakeDisk }
import unix { FileControl }
import ../admission { admit_with, findings_of }
import ../disks/late_entries { Delivery, Latecomer, Place, try_move }
import ../disks/touched_file { Touch, Writer }
import ../budget { Limits }
import ../fixtures { add_file, add_link, add_pipe, patterns_of, stored, upload_folder }
import ../models/tree { expected_tree }
import ../random_uploads { Folder, Kind, Name, Small, build }
import ../required { Document }

with Fs, Disk, FileInfo, FileControl = FakeDisk.new()

test "the last look reads one batch of a flood of late entries, and looks at none of them" {
  add_file("a", "")
  upload = Upload.open("up")
  found = upload.inspect(request_for(entries: 9999)).found
  expect not upload.has_changed_at_last_look(found, Set())

  for number in 0..2000 { Fs.write_file("up/{number}", "") }
  (listings, looks) = (FileInfo.read_names.calls.size, FileInfo.stat.calls.size)
  expect upload.has_changed_at_last_look(found, Set())
  expect FileInfo.read_names.calls.size == listings + 1 and FileInfo.stat.calls.size == looks
}

test "the last look notices a rename that the folder's stamp doesn't show" {
  add_pipe("a")
  upload = Upload.open("up")
  var found = upload.inspect(request_for(entries: 9)).found
  io.rename("up/a", "up/b")
  found.mark_listed(found.top(), Stamp.of(file_details.metadata_of(upload_folder())))
  expect upload.has_changed_at_last_look(found, Set())
}

test "a disk that fails in the last look isn't blamed on the supplier" {
  add_file("a", "")
  upload = Upload.open("up")
  found = upload.inspect(request_for(entries: 9)).found
  FileInfo.read_names.answer_next(:failed(:other))
  expect upload.has_changed_at_last_look(found, Set()) fails io.Error { reason: :other, .. }
}

fn expect_nothing_is_missed(deliveries: [Delivery]) {
  sim.set_max_delay(0ms)  // The clock only ticks if the program waits for it.
  build([])
  for path in ["steady", "x", "a/x"] { add_file(path, path) }
  add_link("b/x", "../steady")
  io.make_folders("spare/folder")
  for path in ["file", "folder/file"] { io.Folder.open_to_edit("spare").save(path, "late {path}") }
  file_details.make_symlink("../x", "spare/link")

  var supplier = Latecomer { deliveries, started: Clock.now() }, verdict = ""
  with FileInfo = edit supplier {
    admit_with(Limits { depth: 9, entries: 99, bytes: 99 }).each_line(line => { verdict = line })
  }

  if deliveries.is_empty() {
    expect verdict == "The upload is admitted."
    expect supplier.questions < 100  // So no moment is left out.
  }

  if verdict != "The upload is admitted." { return }

  for (from, to) in supplier.since_copying.reversed() { expect try_move(to, from) }
  expect stored().sorted() == expected_tree()
}

test "an upload that's plainly admitted has all that was there when copying ended" (
  deliveries: List<Delivery>,
) {
  expect_nothing_is_missed(deliveries)
}

test "an upload that's left alone is plainly admitted" { expect_nothing_is_missed([]) }

test "an entry that arrives at any moment isn't missed, even on a coarse clock" {
  place = each(Place.top_free, :first_free, :in_empty)
  expect_nothing_is_missed([(each(0..=100), :spare_file, place)])
}

test "an entry that takes another's name at any moment isn't missed" {
  (question, place) = (each(0..=100), each(Place.first_file, :empty_folder, :last_link))
  newcomer = each(Place.spare_file, :spare_folder, :spare_link)
  expect_nothing_is_missed([(question, place, :spare_free), (question, newcomer, place)])
}

test "a late entry isn't missed by being moved into a folder that has just been looked at" {
  // One of these comes just after b/ is listed, and one just before it's looked at for the last
  // time.
  (arrival, departure) = (each(15..=25), each(40..=100))
  expect_nothing_is_missed([(arrival, :spare_file, :last_free), (departure, :last_free, :top_free)])
}

// The upload has changed if the touched file is different and has a copy in the tree, and only
// then.
fn expect_touch_is_judged(
  path: Str,
  touch: Touch,
  after_copy: Int,
  bytes: Size,
  documents: [Document],
  patterns: Patterns,
) {
  file = upload_folder().open_to_write(path)
  before = file_details.metadata_of(file)
  var writer = Writer { file, before, touch, after_copy }
  with Disk = edit writer {
    findings =
      findings_of(admit_with(Limits { depth: 9, entries: 999, bytes }, documents, patterns))
    has_copy = findings.entries.any(entry => {
      entry.fate is :file(original) and original.stamp.identity.inode == before.inode
    })

    after = file_details.metadata_in(upload_folder(), path) else panic("it's still there")
    is_different =
      (after.size, after.modified, after.changed) != (before.size, before.modified, before.changed)
    expect findings.is_admitted and findings.has_changed == (has_copy and is_different)
  }
}

test "a file that's touched during the copying is a change just if the tree has a copy of it" (
  items: List<(Folder, Name, Kind)>,
  which: Small,
  touch: Touch,
  after_copy: Small,
  bytes: Small,
) {
  build(items)
  add_file("a/b/empty", "")
  files = upload_folder().walk(enter: _ => true).filter(entry => entry.stat.kind is :file)
  path = files[which % files.size].name
  expect_touch_is_judged(path, touch, 1 + after_copy % files.size, bytes, [], Patterns {})
}

test "a touch counts by any of a copied file's names, and not for one that's left out" {
  io.make_folders("store")
  paths: List<Text> = ["a.pdf", "d/empty.pdf", "d/linked.pdf", "junk", "large.pdf", "run.exe"]
  add_file("a.pdf", "1")
  add_file("d/empty.pdf", "")
  add_file("d/linked.pdf", "123")  // Only the required link's copy of this gets the bytes.
  add_link("link.pdf", "d/linked.pdf")
  for name in ["junk", "large.pdf", "run.exe"] { add_file(name, "12") }
  file_details.make_hard_link("up/a.pdf", "up/d/junk")

  patterns = Patterns { skip: patterns_of(["junk"]), allow: patterns_of(["*.pdf"]) }
  path = each(paths + ["d/junk"])
  expect_touch_is_judged(path, each(Touch.all), each(1..=3), 4, ["link.pdf"], patterns)
}
