import system

fn admitted(sent: List<Text>) -> List<Text> {
  var namer = Namer(sent)
  sent.map(name => namer.name_for(name))
}

test "printable names are kept, in any script" {
  sent: List<Text> = ["Maß 12×3.pdf", "図面.dwg", "чертёж", "e\u{301}", "-rf", ".hidden", "a\\b"]
  expect admitted(sent) == sent
}

test "each unprintable character or stray byte becomes an underscore" {
  expect admitted(["a\nb", "\u{1b}[2J", "del\u{7f}", "c1\u{9b}"]) == ["a_b", "_[2J", "del_", "c1_"]
  expect admitted(["plan\u{202e}fdp.exe", "zero\u{200b}width"]) == ["plan_fdp.exe", "zero_width"]
  expect admitted([system.decode_file_name([0x4d, 0xe4, 0xdf])]) == ["M__"]
  expect admitted([".\t", "\t.."]) == ["._", "_.."]
}

test "a repaired name gives way to one that was sent clean" {
  expect admitted(["a\t.pdf", "a\n.pdf", "a_.pdf", "a_~1.pdf"])
    == ["a_~2.pdf", "a_~3.pdf", "a_.pdf", "a_~1.pdf"]
  expect admitted([".\t", "._"]) == ["._~1", "._"]
}

test "a numbered name still fits in 255 bytes, and isn't cut inside a character" {
  stem = "é".repeat(125)
  expect admitted(["{stem}\t.pdf", "{stem}_.pdf"])[0] == "{"é".repeat(124)}~1.pdf"

  extension = "x".repeat(253)
  expect admitted(["\t.{extension}", "_.{extension}"])[0] == "_.{"x".repeat(251)}~1"
}

table Piece  | text: Str {
  tab        | "\t"
  newline    | "\n"
  underscore | "_"
  dot        | "."
  number     | "~1"
}

test "a folder's names all come out clean and different" (
  spellings: List<(Piece, Piece?, Piece?)>,
) {
  spelled = spellings.map(((a, b, c)) => "{a.text}{b?.text else ""}{c?.text else ""}")
  sent = Set.of(spelled).keys()
  names = admitted(sent)
  expect Set.of(names).size == sent.size
  for i, name in names {
    expect not name.has('\t') and not name.has('\n')
    if is_clean(sent[i]) { expect name == sent[i] }
  }
}

test "no visible character can break a line, turn text around or act on a terminal" {
  for code in 0..=0x10ffff {
    if Char.of(u32(code)) is some(c) and c.is_unsafe_to_print() { expect not is_visible(c) }
  }
}
