// `--require`: why a document fails, and how it gets its entries and its bytes first.
import server/scenarios { CommandResult }
import ../fixtures {
  add_file, add_files, add_folder, add_link, add_pipe, add_temporary_files, stored,
}
import ../main { admit, with_tool }

test "an upload is refused whole if a required document fails" with scenarios {
  with_tool(() => {
    add_file("good", "1")
    add_file("large", "123")
    add_file("renamed\t", "")
    add_folder("folder")
    add_pipe("pipe")
    add_link("out", "..")
    add_file("a/b/deep", "")

    (document, why) = each(
      ("absent", "it's missing"),
      ("GOOD", "it's missing"),
      ("pipe2/a", "it's missing"),
      ("renamed_", "it's missing"),
      ("folder", "it's a folder"),
      ("pipe", "it's a named pipe"),
      ("out", "the link leads out of the upload"),
      ("out/up/good", "its folder is refused: the link leads out of the upload"),
      ("large", "it would go over the limit on bytes"),
      ("a/b/deep", "it's deeper than the limit"),
    )

    ended = admit("--require good --require {document} --max-bytes 2 --max-depth 2")
    expect ended.exit_code == 3
    expect ended.stdout.contains("required \"good\": survived\n")
    expect ended.stdout.contains("required \"{document}\": FAILED, {why}\n")
    expect ended.stdout.ends_with("The upload is refused whole: a required document failed.\n")
    expect stored().is_empty()
  })
}

test "a required document may be a link, and gets its bytes before other files" with scenarios {
  with_tool(() => {
    add_file("bulk", "123")
    add_file("rev/2", "45")
    add_link("z/spec", "../rev/2")
    ended = admit("--require z/spec --max-bytes 4")
    expect ended.exit_code == 1 and ended.stdout.contains(`required "z/spec": survived`)
    expect stored() == ["job/", "job/rev/", "job/rev/2=45", "job/z/", "job/z/spec=45"]
  })
}

test "every required document gets its bytes before other files" with scenarios {
  with_tool(() => {
    for name in ["bulk", "x", "y", "z"] { add_file(name, "1") }
    expect admit("--require z --require x --require y --max-bytes 3").exit_code == 1
    expect stored() == ["job/", "job/x=1", "job/y=1", "job/z=1"]
  })
}

test "an oversized folder doesn't starve a required document" with scenarios {
  with_tool(() => {
    add_temporary_files("cache", 7)
    add_file("docs/spec.pdf", "spec\n")
    add_file("drawings/a.dwg", "dwg\n")
    expect admit("--require docs/spec.pdf --max-entries 6") == CommandResult {
      exit_code: 1,
      stdout: """
        refused  "cache": it would go over the limit on entries
        accepted "docs/"
        accepted "docs/spec.pdf"
        refused  "drawings": the limit on entries was already used up

        required "docs/spec.pdf": survived

        2 accepted, 0 repaired, 2 refused.
        Used 6 of 6 entries, and read 5 of 1,073,741,824 bytes.
        The upload is admitted without its refused entries.

        """,
    }
  })
}

test "every folder in every required path gets its entries first" with scenarios {
  with_tool(() => {
    add_temporary_files("cache", 4)
    add_file("qa/2027/cert.pdf", "cert\n")
    add_file("specs/spec.pdf", "spec\n")
    expect admit("--require specs/spec.pdf --require qa/2027/cert.pdf --max-entries 7")
      == CommandResult {
        exit_code: 1,
        stdout: """
          refused  "cache": it would go over the limit on entries
          accepted "qa/"
          accepted "qa/2027/"
          accepted "qa/2027/cert.pdf"
          accepted "specs/"
          accepted "specs/spec.pdf"

          required "specs/spec.pdf": survived
          required "qa/2027/cert.pdf": survived

          5 accepted, 0 repaired, 1 refused.
          Used 7 of 7 entries, and read 10 of 1,073,741,824 bytes.
          The upload is admitted without its refused entries.

          """,
      }
  })
}

test "a required folder's other subfolders wait for their usual turn" with scenarios {
  with_tool(() => {
    add_file("a/x/1.dwg", "one\n")
    add_file("docs/spec.pdf", "spec\n")
    add_file("docs/y/2.dwg", "two\n")
    expect admit("--require docs/spec.pdf --max-entries 6") == CommandResult {
      exit_code: 1,
      stdout: """
        accepted "a/"
        accepted "a/x/"
        accepted "a/x/1.dwg"
        accepted "docs/"
        accepted "docs/spec.pdf"
        refused  "docs/y": the limit on entries was already used up

        required "docs/spec.pdf": survived

        5 accepted, 0 repaired, 1 refused.
        Used 6 of 6 entries, and read 9 of 1,073,741,824 bytes.
        The upload is admitted without its refused entries.

        """,
    }
  })
}

test "required folders take their turns by path, and can starve each other" with scenarios {
  with_tool(() => {
    add_temporary_files("a", 4)
    add_file("a/spec.pdf", "spec\n")
    add_file("b/cert.pdf", "cert\n")
    expect admit("--require b/cert.pdf --require a/spec.pdf --max-entries 5") == CommandResult {
      exit_code: 3,
      stdout: """
        refused  "a": it would go over the limit on entries
        refused  "b": the limit on entries was already used up

        required "b/cert.pdf": FAILED, its folder is refused: the limit on entries was already used up
        required "a/spec.pdf": FAILED, its folder is refused: it would go over the limit on entries

        0 accepted, 0 repaired, 2 refused.
        Used 5 of 5 entries, and read 0 of 1,073,741,824 bytes.
        The upload is refused whole: a required document failed.

        """,
    }
  })
}

test "the order of inspection doesn't change who gets the bytes" with scenarios {
  with_tool(() => {
    add_file("a/1.dwg", "one\n")
    add_file("b/2.dwg", "two\n")
    add_file("docs/spec.pdf", "spec\n")
    expect admit("--require docs/spec.pdf --max-entries 6 --max-bytes 9") == CommandResult {
      exit_code: 1,
      stdout: """
        accepted "a/"
        accepted "a/1.dwg"
        accepted "b/"
        refused  "b/2.dwg": it would go over the limit on bytes
        accepted "docs/"
        accepted "docs/spec.pdf"

        required "docs/spec.pdf": survived

        5 accepted, 0 repaired, 1 refused.
        Used 6 of 6 entries, and read 9 of 9 bytes.
        The upload is admitted without its refused entries.

        """,
    }
  })
}

test "a folder that a required link leads into doesn't go first, nor does one that's itself required"
    with scenarios {
  with_tool(() => {
    add_temporary_files("cache", 7)
    add_file("docs/spec.pdf", "")
    add_link("current", "docs")
    add_link("latest.pdf", "docs/spec.pdf")
    ended = admit("--require {each("latest.pdf", "current/spec.pdf", "docs")} --max-entries 9")
    expect ended.exit_code == 3
    expect ended.stdout.contains(`refused  "docs": the limit on entries was already used up`)
  })
}

test "required documents are reported even if the top folder is refused" with scenarios {
  with_tool(() => {
    add_file("spec", "")
    expect admit("--require spec --max-entries 0").stdout == """
      required "spec": FAILED, nothing was inspected

      The upload is refused whole: it would go over the limit on entries.

      """
  })
}

test "each required document has its own line, and an empty one survives" with scenarios {
  with_tool(() => {
    add_files([("a\t.pdf", "tab\n"), ("docs/spec.pdf", "spec\n"), ("empty.pdf", "")])
    options = "--require a_.pdf --require docs --require Docs/spec.pdf --require empty.pdf"
    expect admit(options) == CommandResult {
      exit_code: 3,
      stdout: """
        repaired "a\\x09.pdf": renamed to "a_.pdf"
        accepted "docs/"
        accepted "docs/spec.pdf"
        accepted "empty.pdf"

        required "a_.pdf": FAILED, it's missing
        required "docs": FAILED, it's a folder
        required "Docs/spec.pdf": FAILED, it's missing
        required "empty.pdf": survived

        3 accepted, 1 repaired, 0 refused.
        Used 4 of 10,000 entries, and read 9 of 1,073,741,824 bytes.
        The upload is refused whole: a required document failed.

        """,
    }

    expect stored().is_empty()
  })
}
