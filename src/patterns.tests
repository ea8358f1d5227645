import system

fn is_match(pattern: Str, path: Str) -> Bool {
  (Pattern.read(pattern) else panic("it's valid")).matches(path.split('/').map(name => copy name))
}

test "a pattern matches a path's last names, whole" {
  expect is_match("drawings/*.pdf", each("PO-17/Drawings/a.PDF", "drawings/a.pdf"))
  expect not is_match(
    "drawings/*.pdf",
    each(
      "drawings/old/a.pdf",
      "a.pdf",
      "old-drawings/a.pdf",
      "drawings/a.pdf/b",
      "drawings/a.pdfx",
    ),
  )
}

test "a star is any run within a name, even none or a leading dot" {
  expect is_match("*.pdf", each(".pdf", ".hidden.pdf", "a.pdf.pdf", "\n.pdf", "図.pdf"))
  expect is_match("a*", "a" + system.decode_file_name([0xff]))
  expect not is_match(each("a*b", "a**b", "a/**/b"), "a/x/y/b")
}

test "only ASCII letters match in either case, and only a star is special" {
  (pattern, other) = each(
    ("ä", "Ä"),
    ("é", "e\u{301}"),
    ("k", "\u{212a}"),  // The Kelvin sign, whose lower case is k
    ("[", "\{"),
    ("?", "a"),
    ("[a]", "a"),
    ("\{a,b}", "a"),
    (`\a`, "a"),
    (`\*`, "*"),
    (`a\`, "a"),
  )

  expect is_match(pattern, pattern) and not is_match(pattern, other)
}

test "a pattern has to be printable, with no name that's empty, . or .." {
  wrong = each("", "/", "/a", "a/", "a//b", ".", "..", "./a", "a/../b", "a\tb", "\u{202e}")
  expect Pattern.read(wrong) is none
  expect Pattern.read(each("...", ".*", "*", " ", "a/b/c")) is not none
}

test "many stars don't make a long name slow" {
  expect not is_match("*a".repeat(100) + "*b", "a".repeat(255))
}

table Symbol | text: Str {
  star       | "*"
  lower      | "a"
  upper      | "A"
  accented   | "ä"
  question   | "?"
  backslash  | `\`
}

type Spelling = List<Symbol> where 1 <= it.size <= 5
type Spellings = List<Spelling> where 1 <= it.size <= 3

// The model, which tries every run for each star.
fn name_fits(pattern: [Symbol], name: [Symbol]) -> Bool {
  first = pattern.first() else return name.is_empty()
  if first is :star {
    return name_fits(pattern[1..], name) or (not name.is_empty() and name_fits(pattern, name[1..]))
  }

  next = name.first() else return false
  is_same = first == next or (first is :lower | :upper and next is :lower | :upper)
  is_same and name_fits(pattern[1..], name[1..])
}

fn path_fits(pattern: [Spelling], path: [Spelling]) -> Bool {
  wanted = pattern.last() else return true
  name = path.last() else return false
  name_fits(wanted, name) and path_fits(pattern[..pattern.size - 1], path[..path.size - 1])
}

fn spelled(path: [Spelling]) -> Text {
  path.map(name => name.map(symbol => symbol.text).join("")).join("/")
}

test "a name matches as in the model" (pattern: Spelling, name: Spelling) {
  expect is_match(spelled([pattern]), spelled([name])) == name_fits(pattern, name)
}

test "a path matches as in the model" (pattern: Spellings, path: Spellings) {
  expect is_match(spelled(pattern), spelled(path)) == path_fits(pattern, path)
  expect is_match(spelled(pattern), spelled(path + pattern))
}
