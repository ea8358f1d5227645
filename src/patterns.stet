// The patterns that pick out an upload's entries by their paths.
import glob
import ./names

// One or more names that match a path's last names. `text` is how the operator wrote it.
pub type Pattern { pub readonly text: Text, wildcards: List<Text> }

pub Pattern is Shown {
  fn text(self) -> Text { @text }
}

pub Pattern is FromText {
  misfit =
    "must be printable names joined by /, none of them empty, . or .., such as drawings/*.pdf"

  fn read(text: Str) -> Pattern? {
    parts = text.split('/').list()
    if not names.is_clean(text) or parts.any(part => part is "" | "." | "..") { return none }
    Pattern { text, wildcards: parts.map(wildcard_for) }
  }
}

// The library also gives a meaning to ? and \, which here match only themselves.
fn wildcard_for(part: Str) -> Text { part.lower_ascii().replace(`\`, `\\`).replace("?", `\?`) }

pub fn Pattern.matches(self, path: [Text]) -> Bool {
  if path.size < @wildcards.size { return false }

  for at, name in path.last_items(@wildcards.size) {
    if not glob.matches_wildcard(@wildcards[at], name.lower_ascii()) { return false }
  }

  true
}

// True if `name` matches the first of two or more names, and that isn't only stars.
pub fn Pattern.starts_with_folder(self, name: Str) -> Bool {
  [first, _, ..] = @wildcards else return false
  first.bytes.any(byte => byte != '*') and glob.matches_wildcard(first, name.lower_ascii())
}

// The patterns that the command line gave, by option.
pub data Patterns {
  skip: List<Pattern> = [],
  allow: List<Pattern> = [],
  require_any: List<Pattern> = [],
}

pub fn Patterns.skips(self, path: [Text]) -> Bool { @skip.any(pattern => pattern.matches(path)) }

pub fn Patterns.asks_for_folder(self, name: Str) -> Bool {
  @require_any.any(pattern => pattern.starts_with_folder(name))
    or @allow.any(pattern => pattern.starts_with_folder(name))
}

pub fn Patterns.allows(self, path: [Text]) -> Bool {
  @allow.is_empty() or @allow.any(pattern => pattern.matches(path))
}
