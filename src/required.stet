// The documents without which an upload is refused whole.
import system
import ./names
import ./patterns { Pattern }
import ./plan { Entry }
import ./refusals { Refusal }

// A path in the admitted tree. It has only clean names, so none of them was repaired.
pub type Document = Text
  where system.fits_inside(it) and names.is_clean(it),
    "must be a printable path inside the upload, such as docs/spec.pdf"

pub type Failure = missing | is_folder | skipped | refused(Refusal) | folder_refused(Refusal)

// A document's path starts inside the wrapper, if there is one.
pub fn path_as_sent(document: Document, wrapper: Text?) -> Text {
  if wrapper is some(name) { "{name}/{document}" } else { document }
}

pub fn paths_as_sent(documents: [Document], wrapper: Text?) -> List<Text> {
  documents.map(document => path_as_sent(document, wrapper))
}

// `path` is a document's as sent. A file whose name was only repaired into it doesn't count.
pub fn is_entry_for(entry: Entry, path: Str) -> Bool { entry.sent.join("/") == path }

// True if the entry is one of the files that `--require-any` asks for.
pub fn is_match_for(entry: Entry, pattern: Pattern) -> Bool {
  :file(source) = entry.fate else return false
  source.stamp.size > 0 and pattern.matches(entry.sent) and pattern.matches(entry.path)
}

// True if a document's path goes through `folder`, as a/b/c.pdf does through a and a/b.
pub fn names_folder(paths: [Text], folder: Str) -> Bool {
  start = "{folder}/"
  paths.any(path => path.starts_with(start))
}

// Returns none if the document that was sent as `path` survived.
pub fn failure_of(path: Str, entries: [Entry]) -> Failure? {
  claim (result is none)
    == any entry in entries { entry.sent.join("/") == path and entry.fate is :file(_) }

  for entry in entries {
    if is_entry_for(entry, path) and entry.fate is :file(_) { return none }
  }

  why_absent(path, entries)
}

fn why_absent(path: Str, entries: [Entry]) -> Failure {
  for entry in entries {
    if is_entry_for(entry, path) {
      if entry.fate is :skipped { return :skipped }
      return if entry.fate is :refused(reason) { :refused(reason) } else { :is_folder }
    }

    if entry.fate is :skipped and is_above(entry, path) { return :skipped }
    if entry.fate is :refused(reason) and is_above(entry, path) { return :folder_refused(reason) }
  }

  :missing
}

fn is_above(entry: Entry, path: Str) -> Bool { path.starts_with(entry.sent.join("/") + "/") }
