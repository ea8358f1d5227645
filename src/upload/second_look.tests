import system { FakeDisk }
import unix { FileControl }
import ../fixtures { add_file, add_folder, add_link, patterns_of }

with Fs, Disk, FileInfo, FileControl = FakeDisk.new()

test "a folder that's swapped after it's listed is refused, and nothing in it counts" {
  add_file("d/e/a", "")
  add_folder("empty")
  add_file("steady", "")
  source = Upload.open("up")
  var found = source.inspect(Limits { depth: 9, entries: 9, bytes: 0 })

  for name in ["d", "empty"] {
    io.rename("up/{name}", "./{name}")
    if each(false, true) { add_folder(name) } else { add_link(name, "../{name}") }
  }

  source.look_again(edit found)
  expect described(found)
    == ["/", "d swapped", "empty swapped", "steady", "d/e swapped", "d/e/a swapped"]
}

test "a skipped name that's gone by the second look stays skipped, and no longer counts as found" {
  add_file("d/junk", "")
  source = Upload.open("up")
  patterns = Patterns { skip: patterns_of(["junk"]) }
  var found = source.inspect(Limits { depth: 9, entries: 9, bytes: 0 }, [], patterns)
  expect found.nodes[2].content is :skipped(some(_))

  if each(false, true) { io.remove("up/d/junk") } else { io.rename("up/d", "away") }
  source.look_again(edit found)
  expect found.nodes[2].content is :skipped(none)
}
