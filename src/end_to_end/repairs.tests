// Risky modes and unprintable names.
import system
import server/scenarios { CommandResult, run_command }
import ../fixtures { add_file, add_files, add_link, add_pipe, set_mode, stored }
import ../main { admit, with_tool }

test "each risky bit is dropped and reported, in a link's copy too" with scenarios {
  with_tool(() => {
    (bit, risk) = each(
      (0o4000, "setuid"),
      (0o2000, "setgid"),
      (0o1000, "sticky"),
      (0o100, "executable"),
      (0o010, "executable"),
      (0o001, "executable"),
      (0o020, "group-writable"),
      (0o002, "world-writable"),
    )

    add_file("d/f", "1")
    add_link("l", "d/f")
    set_mode("d/f", 0o600 | bit)
    set_mode("d", 0o700 | bit)
    expect admit().stdout.lines()[..3] == [
      if risk == "executable" { `accepted "d/"` } else { "repaired \"d/\": no longer {risk}" },
      "repaired \"d/f\": no longer {risk}",
      "repaired \"l\": a plain copy of \"d/f\"; no longer {risk}",
    ]
    expect stored() == ["job/", "job/d/", "job/d/f=1", "job/l=1"]
  })
}

test "unprintable names are repaired, and no file takes another's place" with scenarios {
  with_tool(() => {
    add_file("new\nline/a\t.pdf", "tab")
    add_file("new\nline/a_.pdf", "clean")
    add_file(system.decode_file_name([0x4d, 0xe4]), "latin")
    ended = admit()
    expect ended.exit_code == 0
    expect ended.stdout.lines()[..4] == [
      `repaired "M\xe4": renamed to "M_"`,
      `repaired "new\x0aline/": renamed to "new_line"`,
      `repaired "new\x0aline/a\x09.pdf": renamed to "a_~1.pdf"`,
      `accepted "new\x0aline/a_.pdf"`,
    ]
    expect stored() == [
      "job/",
      "job/M_=latin",
      "job/new_line/",
      "job/new_line/a_.pdf=clean",
      "job/new_line/a_~1.pdf=tab",
    ]
  })
}

// Parts of hostile names. U+10FEFF is how the library spells the byte 0xff.
table Piece | sent: Str    | shown: Str     | admitted: Str {
  newline   | "\n"         | `\x0a`         | "_"
  carriage  | "\r"         | `\x0d`         | "_"
  escape    | "\u{1b}"     | `\x1b`         | "_"
  next_line | "\u{85}"     | `\xc2\x85`     | "_"
  separator | "\u{2028}"   | `\xe2\x80\xa8` | "_"
  reversal  | "\u{202e}"   | `\xe2\x80\xae` | "_"
  filler    | "\u{3164}"   | `\xe3\x85\xa4` | "_"
  not_utf8  | "\u{10feff}" | `\xff`         | "_"
  quote     | `"`          | `\"`           | `"`
  backslash | `\`          | `\\`           | `\`
  letter    | "é"          | "é"            | "é"
}

test "a hostile name is escaped wherever the report shows it" with scenarios {
  with_tool(() => {
    piece = each(Piece.all)
    (sent, shown, admitted) = ("\t{piece.sent}", `\x09` + piece.shown, "_{piece.admitted}")
    add_file("{sent}/{sent}", "1")
    add_link("link", "{sent}/{sent}")
    add_link("linked", sent)
    add_pipe("pipe{sent}")

    renamed = "renamed to \"_{if piece.admitted == piece.sent { piece.shown } else { "_" }}\""
    expect admit().stdout.lines()[..7] == [
      "repaired \"{shown}/\": {renamed}",
      "repaired \"{shown}/{shown}\": {renamed}",
      "repaired \"link\": a plain copy of \"{shown}/{shown}\"",
      "repaired \"linked/\": a plain copy of \"{shown}\"",
      "repaired \"linked/{shown}\": a plain copy of \"{shown}/{shown}\"; {renamed}",
      "refused  \"pipe{shown}\": it's a named pipe",
      "",
    ]
    expect stored() == [
      "job/",
      "job/{admitted}/",
      "job/{admitted}/{admitted}=1",
      "job/link=1",
      "job/linked/",
      "job/linked/{admitted}=1",
    ]
  })
}

test "the tree's own name has to be printable too" with scenarios {
  with_tool(() => {
    piece = each(Piece.all)
    ended = run_command("up store 'job{piece.sent}'")
    if piece.admitted == piece.sent {
      expect ended.exit_code == 0 and stored() == ["job{piece.sent}/"]
    } else {
      expect ended.exit_code == 2 and ended.stdout == "" and stored().is_empty()
    }
  })
}

test "each folder numbers its clashing names with one counter" with scenarios {
  with_tool(() => {
    add_files([
      ("a\t.pdf", "tab\n"),
      ("a_.pdf", "clean\n"),
      ("a\u{200b}.pdf", "space\n"),
      ("b\t/c\t", "inner\n"),
      ("b\t/c_", "c\n"),
      ("b_", "b\n"),
    ])

    expect admit() == CommandResult {
      stdout: """
        repaired "a\\x09.pdf": renamed to "a_~1.pdf"
        accepted "a_.pdf"
        repaired "a\\xe2\\x80\\x8b.pdf": renamed to "a_~2.pdf"
        repaired "b\\x09/": renamed to "b_~3"
        repaired "b\\x09/c\\x09": renamed to "c_~1"
        accepted "b\\x09/c_"
        accepted "b_"

        3 accepted, 4 repaired, 0 refused.
        Used 7 of 10,000 entries, and read 26 of 1,073,741,824 bytes.
        The upload is admitted.

        """,
    }

    expect stored() == [
      "job/", "job/a_.pdf=clean\n", "job/a_~1.pdf=tab\n", "job/a_~2.pdf=space\n", "job/b_=b\n",
      "job/b_~3/", "job/b_~3/c_=c\n", "job/b_~3/c_~1=inner\n",
    ]
  })
}
