// Cleans up names, and keeps the cleaned ones of a folder apart.
import unicode

const max_name_bytes = 255  // Linux's limit

// False for control characters, marks that turn text around, invisible characters, unusual spaces
// and the escapes for bytes that aren't UTF-8.
pub fn is_visible(c: Char) -> Bool {
  unicode.is_printable(c) and not unicode.is_default_ignorable(c)
}

pub fn is_clean(name: Str) -> Bool { name.chars.all(is_visible) }

pub type CleanName = Text where is_clean(it), "must be printable"

fn cleaned(name: Str) -> Text {
  var text = ""
  for c in name.chars {
    text.push_char(if is_visible(c) { c } else { '_' })
  }

  text
}

// Chooses the admitted names of one folder's entries.
pub type Namer { taken: Set<Text>, last_number: Int = 0 }

// `names` are all that the folder was sent with. A repaired name never takes one of them.
pub fn Namer.new(names: [Text]) -> Namer { Namer { taken: Set.of(names) } }

// A clean name stays as it is. Call this once for each of the folder's names.
pub fn Namer.name_for(edit self, sent: Str) -> CleanName {
  claim if is_clean(sent) {
    result == sent
  } else {
    not (old @taken).has(result) and @taken.has(result)
  }

  claim every name: Text {
    if (old @taken).has(name) { @taken.has(name) }
  }

  if is_clean(sent) { return sent }

  // The folder has one counter, so that thousands of clashing names don't each count up from 1.
  plain = cleaned(sent)
  var name = copy plain
  while @taken.has(name) {
    @last_number += 1
    name = numbered(plain, @last_number)
  }

  @taken.add(name)
  name
}

// Puts the number before the extension, and shortens the name if it has to.
fn numbered(name: Str, number: Int) -> Text {
  if name.cut_last('.') is (stem, some(extension)) and not stem.is_empty() {
    ending = "~{number}.{extension}"
    if ending.size < max_name_bytes { return with_ending(stem, ending) }
  }

  with_ending(name, "~{number}")
}

fn with_ending(stem: Str, ending: Str) -> Text {
  stem.first_bytes(max_name_bytes - ending.size) + ending
}
