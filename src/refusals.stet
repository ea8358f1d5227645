// Why an entry is left out. The supplier reads these messages, so none says anything about what
// lies outside the upload.

pub table Refusal   | message: Str {
  pipe              | "it's a named pipe"
  socket            | "it's a socket"
  device            | "it's a device"
  unknown_kind      | "it isn't a file, a folder or a link"
  unreadable        | "it can't be read"
  swapped           | "it was swapped, changed or removed during inspection"
  too_deep          | "it's deeper than the limit"
  too_many_entries  | "it would go over the limit on entries"
  entries_used_up   | "the limit on entries was already used up"
  too_many_bytes    | "it would go over the limit on bytes"
  not_allowed       | "it isn't an allowed kind of file"
  mount             | "it's a mount of something outside the upload"
  hard_link_escapes | "it has a hard link that wasn't found in the upload"
  link_escapes      | "the link leads out of the upload"
  link_dangles      | "the link leads to nothing"
  link_loops        | "the link goes round in a loop, or through more than 40 links"
  link_to_refused   | "the link leads to or through an entry that's refused"
  link_to_skipped   | "the link leads to or through an entry that's skipped"
  contains_itself   | "a link would put this folder inside itself"
}
