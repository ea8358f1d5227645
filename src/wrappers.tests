import system { FakeDisk }
import ./budget { Limits }
import ./fixtures { add_file, add_folder, add_link, add_pipe, patterns_of, set_mode, upload_folder }
import ./patterns { Patterns }
import ./required { Document }
import ./upload { Upload }

with Fs, Disk, FileInfo, FileControl = FakeDisk.new()

fn inspected(depth: Size = 9, entries: Size = 99) -> Survey {
  patterns = Patterns { skip: patterns_of(["*.tmp"]) }
  Upload.open("up").inspect(Request { limits: Limits { depth, entries, bytes: 0 }, patterns }).found
}

const unwrapping = Request {
  limits: Limits { depth: 9, entries: 99, bytes: 0 },
  should_unwrap: true,
}

type Kind = file | folder | pipe | link_to_folder

fn add(name: Str, kind: Kind) {
  match kind {
    :file => add_file(name, "")
    :folder => add_folder(name)
    :pipe => add_pipe(name)
    :link_to_folder => add_link(name, ".")
  }
}

test "a lone entry is a wrapper only if it's a folder, and unwrapping was asked for" {
  (kind, should_unwrap) = (each(Kind.all), each(false, true))
  add("PO-17", kind)
  wrapper = find(inspected(depth: each(0, 1)), Request { ..unwrapping, should_unwrap })
  if kind is :folder and should_unwrap { expect wrapper == "PO-17" } else { expect wrapper is none }
}

test "any other entry at the top means that there's no wrapper, unless it's skipped" {
  add_folder("m")
  (name, kind) = (each("a", "z"), each(Kind.all))
  add("{name}.tmp", kind)
  expect find(inspected(), unwrapping) == "m"

  add(name, kind)
  expect find(inspected(), unwrapping) is none
}

test "an upload with nothing but what's skipped has no wrapper" {
  _ = upload_folder()
  if each(false, true) { add_folder("cache.tmp") }
  expect find(inspected(), unwrapping) is none
}

test "a folder is kept only by a required path that starts with its exact name and a slash" {
  add_folder("docs")
  documents: List<Document> = ["a.pdf", each(Document("docs/a.pdf"), "docs/a/b.pdf")]
  expect find(inspected(), Request { ..unwrapping, documents }) is none

  document = each(Document("docs"), "docs2/a.pdf", "doc/a.pdf", "Docs/a.pdf", "a/docs/b.pdf")
  expect find(inspected(), Request { ..unwrapping, documents: [document] }) == "docs"
}

test "a pattern keeps a folder by its name as sent, and not as repaired" {
  add_folder("d\t")
  (pattern, is_kept) = each(("D*/a", true), ("*d*/a/b", true), ("d_/a", false), ("***/a", false))
  asked = patterns_of(["other/a", pattern])
  patterns = each(Patterns { allow: asked }, Patterns { require_any: asked })
  expect (find(inspected(), Request { ..unwrapping, patterns }) is none) == is_kept
}

test "a folder that's refused is still a wrapper" {
  add_file("PO-17/a", "")
  expect find(inspected(entries: 1), unwrapping) == "PO-17"

  if each(false, true) { set_mode("PO-17", 0) } else { Fs.mount("up/PO-17") }
  var found = inspected()
  expect found.nodes[1].content is :refused(_, _) and find(found, unwrapping) == "PO-17"

  found.refuse(found.nodes[found.top()].children.values()[0], :swapped)
  expect find(found, unwrapping) == "PO-17"
}
