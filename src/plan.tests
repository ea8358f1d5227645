import system { FakeDisk }
import ./budget { Limits }
import ./fixtures { add_file, add_folder, add_link, add_pipe }
import ./upload { Upload }

with Fs, Disk, FileInfo, FileControl = FakeDisk.new()

// Maps the path of each entry to its original, to "/" for a folder, or to why it's refused.
fn planned(depth: Size = 9, entries: Size = 999) -> Map<Text, Text> {
  request = Request { limits: Limits { depth, entries, bytes: 0 } }
  found = Upload.open("up").inspect(request).found
  Map.of(make(found, request, none).entries, entry => {
    fate: Text = match entry.fate {
      :folder => "/"
      :file(original) => found.path_of(original.node)
      :refused(reason) => reason.name
      :skipped => "skipped"
      :wrapper => "wrapper"
    }

    (entry.path.join("/"), fate)
  })
}

test "a link leads where Linux would take it, unless that's out of the upload" {
  add_file("top", "")
  add_file("a/b/deep", "")
  add_file("a/near", "")
  add_pipe("pipe")
  add_link("to_b", "a/b")
  add_link("out", "..")

  (target, expected) = each(
    ("near", "a/near"),
    ("./b//deep", "a/b/deep"),
    ("../top", "top"),
    ("../to_b/deep", "a/b/deep"),
    ("../to_b/../near", "a/near"),  // This climbs from a/b, and not from where to_b is.
    ("../to_b/../../top", "top"),
    ("b/", "/"),
    ("../..", "link_escapes"),
    ("../../up/top", "link_escapes"),
    ("../out/up/top", "link_escapes"),
    ("/here/up/top", "link_escapes"),
    ("/top", "link_escapes"),
    ("absent", "link_dangles"),
    ("absent/../near", "link_dangles"),
    ("near/", "link_dangles"),
    ("near/../near", "link_dangles"),
    ("link", "link_loops"),
    ("../pipe", "link_to_refused"),
    (".", "contains_itself"),
    ("..", "contains_itself"),
  )

  add_link("a/link", target)
  expect planned().get("a/link") == expected
}

test "a chain of 40 links is followed, and one of 41 isn't" {
  add_file("0", "")
  for n in 1..=41 { add_link("{n}", "{n - 1}") }
  expect planned().get("40") == "0" and planned().get("41") == "link_loops"
}

test "folders that link to each other are copied until they would repeat" {
  add_link("a/to_b", "../b")
  add_link("b/to_a", "../a")
  expect planned().get("a/to_b") == "/" and planned().get("a/to_b/to_a") == "contains_itself"
  expect planned().size == 6
}

test "a link's copy has to be within the depth, and so does what it leads to" {
  add_file("a/b/file", "")
  add_link("x/y/deeper", "../../a")
  add_link("shallower", "a/b/file")
  expect planned(depth: 3).get("x/y/deeper/b") == "too_deep"
  expect planned(depth: 3).get("shallower") == "a/b/file"
  expect planned(depth: 2).get("shallower") == "link_to_refused"
}

test "each link that's followed costs an entry, and so does each entry that it adds" {
  add_file("d/1", "")
  add_file("d/2", "")
  add_link("x", "d")
  add_link("y", "x")

  // The upload has 5 entries. Then x costs 1 + 2, and y costs 2 + 2.
  expect planned(entries: 12).get("y/2") == "d/2"
  expect planned(entries: 11).get("y") == "too_many_entries"
  expect planned(entries: 8).get("x/2") == "d/2"
  expect planned(entries: 7).get("x") == "too_many_entries"
}

test "a link bomb stops at the limit, and doesn't starve the upload's own files" {
  add_folder("bomb0")
  for level in 1..=30 {
    for name in ["left", "right"] { add_link("bomb{level}/{name}", "../bomb{level - 1}") }
  }

  add_file("z/z/z/z/drawing", "")
  fates = planned(depth: 99, entries: 500)
  expect fates.size <= 500 and fates.any((_, fate) => fate == "too_many_entries")
  expect fates.get("z/z/z/z/drawing") == "z/z/z/z/drawing"
}
