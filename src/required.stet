// The documents without which an upload is refused whole.
import system
import ./names
import ./patterns { Pattern }
import ./plan { Entry }
import ./refusals { Refusal }

// It has only clean names, so it's spelled the same in the upload and in the admitted tree.
pub type Document = Text
  where system.fits_inside(it) and names.is_clean(it),
    "must be a printable path inside the upload, such as docs/spec.pdf"

pub type Failure = missing | is_folder | skipped | refused(Refusal) | folder_refused(Refusal)

// A file whose name was only repaired into the document's doesn't count.
pub fn is_entry_for(entry: Entry, document: Str) -> Bool { entry.sent.join("/") == document }

// True if the entry is one of the files that `--require-any` asks for.
pub fn is_match_for(entry: Entry, pattern: Pattern) -> Bool {
  :file(source) = entry.fate else return false
  source.stamp.size > 0 and pattern.matches(entry.sent) and pattern.matches(entry.path)
}

// True if a document's path goes through `folder`, as a/b/c.pdf does through a and a/b.
pub fn names_folder(documents: [Document], folder: Str) -> Bool {
  start = "{folder}/"
  documents.any(document => document.starts_with(start))
}

// Returns none if the document survived.
pub fn failure_of(document: Str, entries: [Entry]) -> Failure? {
  claim (result is none)
    == any entry in entries { entry.sent.join("/") == document and entry.fate is :file(_) }

  for entry in entries {
    if is_entry_for(entry, document) and entry.fate is :file(_) { return none }
  }

  why_absent(document, entries)
}

fn why_absent(document: Str, entries: [Entry]) -> Failure {
  for entry in entries {
    if is_entry_for(entry, document) {
      if entry.fate is :skipped { return :skipped }
      return if entry.fate is :refused(reason) { :refused(reason) } else { :is_folder }
    }

    if entry.fate is :skipped and is_above(entry, document) { return :skipped }
    if entry.fate is :refused(reason) and is_above(entry, document) {
      return :folder_refused(reason)
    }
  }

  :missing
}

fn is_above(entry: Entry, document: Str) -> Bool {
  document.starts_with(entry.sent.join("/") + "/")
}
