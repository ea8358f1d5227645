// The documents without which an upload is refused whole.
import system
import ./names
import ./patterns { Pattern }
import ./plan { Entry }
import ./refusals { Refusal }

// A path in the admitted tree. It has only clean names, so none of them was repaired.
pub type Document = Text
  where system.fits_inside(it) and names.is_clean(it),
    "must be a printable path inside the upload, such as docs/spec.pdf"

pub type Failure = missing | is_folder | skipped | refused(Refusal) | folder_refused(Refusal)

// True if the entry is one of the files that `--require-any` asks for.
pub fn is_match_for(entry: Entry, pattern: Pattern) -> Bool {
  :file(original) = entry.fate else return false
  original.stamp.size > 0 and pattern.matches(entry.sent) and pattern.matches(entry.path)
}

// The documents' paths as sent. There may be as many as the upload has entries, so they're also
// kept sorted, and no question about an entry goes over them all.
pub type Paths { pub readonly in_order: List<Text>, sorted: List<Text> }

pub fn Paths.new(documents: [Document], wrapper: Text?) -> Paths {
  claim result.are_of(documents, wrapper)

  in_order: List<Text> = documents.map(document => if wrapper is some(name) {
    "{name}/{document}"
  } else {
    copy document
  })

  Paths { sorted: in_order.sorted(), in_order }
}

// A document's path starts inside the wrapper, if there is one.
pub spec fn path_as_sent(document: Document, wrapper: Text?) -> Text {
  if wrapper is some(folder) { "{folder}/{document}" } else { document }
}

pub spec fn Paths.are_of(self, documents: [Document], wrapper: Text?) -> Bool {
  @in_order.size == documents.size
    and every i in 0..documents.size { @in_order[i] == path_as_sent(documents[i], wrapper) }
}

// A file whose name was only repaired into a document's path doesn't count.
pub fn Paths.has(self, entry: Entry) -> Bool {
  if @sorted.is_empty() { return false }

  sent = entry.sent.join("/")
  @sorted.get(@sorted.partition_point(path => path < sent)) == sent
}

// Returns the paths that go through `folder`, as a/b/c.pdf does through a and a/b.
pub fn Paths.below(self, folder: Str) -> [Text] {
  start = "{folder}/"
  rest = @sorted[@sorted.partition_point(path => path < start)..]
  rest[..rest.partition_point(path => path.starts_with(start))]
}

// Returns why each of the documents that were sent as `paths` failed. Those that survived aren't in
// it.
pub fn failures_of(paths: Paths, entries: [Entry]) -> Map<Text, Failure> {
  claim every path: Text {
    result.has(path)
      == (paths.in_order.has(path)
        and not any entry in entries { entry.sent.join("/") == path and entry.fate is :file(_) })
  }

  var failures = Map.of(paths.in_order, path => (copy path, Failure.missing))
  for entry in entries {
    if failures.is_empty() { break }

    sent = entry.sent.join("/")
    match entry.fate {
      :file(_) => _ = failures.swap_remove(sent)
      :folder | :wrapper => explain(edit failures, [sent], :is_folder)
      :skipped => {
        explain(edit failures, paths.below(sent), :skipped)
        explain(edit failures, [sent], :skipped)
      }
      :refused(reason) => {
        explain(edit failures, paths.below(sent), :folder_refused(reason))
        explain(edit failures, [sent], :refused(reason))
      }
    }
  }

  failures
}

// Gives the reason for those of `paths` that are among the failures.
fn explain(edit failures: Map<Text, Failure>, paths: [Text], reason: Failure) {
  claim every path: Text { failures.has(path) == (old failures).has(path) }

  for path in paths {
    if failures.has(path) { failures[path] = reason }
  }
}
