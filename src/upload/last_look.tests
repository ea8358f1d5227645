import system { FakeDisk }
import unix { FileControl }
import ../fixtures { add_file, add_pipe, upload_folder }

with Fs, Disk, FileInfo, FileControl = FakeDisk.new()

test "the last look reads one batch of a flood of late entries, and looks at none of them" {
  add_file("a", "")
  source = Upload.open("up")
  found = source.inspect(Limits { depth: 9, entries: 9999, bytes: 0 })
  expect not source.has_changed_since(found, Set())

  for number in 0..2000 { Fs.write_file("up/{number}", "") }
  (listings, looks) = (FileInfo.read_names.calls.size, FileInfo.stat.calls.size)
  expect source.has_changed_since(found, Set())
  expect FileInfo.read_names.calls.size == listings + 1 and FileInfo.stat.calls.size == looks
}

test "the last look notices a rename that the folder's stamp doesn't show" {
  add_pipe("a")
  source = Upload.open("up")
  var found = source.inspect(Limits { depth: 9, entries: 9, bytes: 0 })
  io.rename("up/a", "up/b")
  found.mark_listed(found.top(), Stamp.of(file_details.metadata_of(upload_folder())))
  expect source.has_changed_since(found, Set())
}

test "a disk that fails in the last look isn't blamed on the supplier" {
  add_file("a", "")
  source = Upload.open("up")
  found = source.inspect(Limits { depth: 9, entries: 9, bytes: 0 })
  FileInfo.read_names.answer_next(:failed(:other))
  expect source.has_changed_since(found, Set()) fails io.Error { reason: :other, .. }
}
