// `--require-any`: what meets a pattern, and how a match gets its bytes.
import server/scenarios { CommandResult }
import ../fixtures { add_file, add_files, add_link, add_temporary_files, stored }
import ../main { admit, with_tool }

test "a delivery is admitted without its junk, and its drawings are counted" with scenarios {
  with_tool(() => {
    add_files([
      ("PO-17/Drawings/Bracket.PDF", "bracket\n"),
      ("PO-17/Drawings/old/a.pdf", "old\n"),
      ("PO-17/Drawings/Thumbs.db", "junk\n"),
      ("PO-17/part.stp", "step\n"),
      ("PO-17/._part.stp", "junk\n"),
      ("__MACOSX/PO-17/._a.pdf", "junk\n"),
    ])

    options = "--skip __MACOSX --skip thumbs.db --skip '._*' --allow '*.pdf' --allow '*.stp'"
    expect admit("{options} --require-any 'drawings/*.pdf' --require-any '*.stp'")
      == CommandResult {
        stdout: """
          accepted "PO-17/"
          skipped  "PO-17/._part.stp"
          accepted "PO-17/Drawings/"
          accepted "PO-17/Drawings/Bracket.PDF"
          skipped  "PO-17/Drawings/Thumbs.db"
          accepted "PO-17/Drawings/old/"
          accepted "PO-17/Drawings/old/a.pdf"
          accepted "PO-17/part.stp"
          skipped  "__MACOSX"

          required any "drawings/*.pdf": 1 survived
          required any "*.stp": 1 survived

          6 accepted, 0 repaired, 0 refused, 3 skipped.
          Used 9 of 10,000 entries, and read 17 of 1,073,741,824 bytes.
          The upload is admitted.

          """,
      }

    expect stored() == [
      "job/",
      "job/PO-17/",
      "job/PO-17/Drawings/",
      "job/PO-17/Drawings/Bracket.PDF=bracket\n",
      "job/PO-17/Drawings/old/",
      "job/PO-17/Drawings/old/a.pdf=old\n",
      "job/PO-17/part.stp=step\n",
    ]
  })
}

test "each pattern gets a line after the required documents', in the order given" with scenarios {
  with_tool(() => {
    add_files([
      ("cert.pdf", ""),
      ("docs/spec.pdf", "spec\n"),
      ("model.stp", "step\n"),
      ("notes.txt", "notes\n"),
      ("old/list.pdf", "list\n"),
    ])

    first = "--require-any 'cert*.pdf' --require old/list.pdf --require notes.txt"
    rest = "--require-any '*.pdf' --require-any '*.stp' --skip old --allow '*.pdf'"
    expect admit("{first} {rest}") == CommandResult {
      exit_code: 3,
      stdout: """
        accepted "cert.pdf"
        accepted "docs/"
        accepted "docs/spec.pdf"
        refused  "model.stp": it isn't an allowed kind of file
        refused  "notes.txt": it isn't an allowed kind of file
        skipped  "old"

        required "old/list.pdf": FAILED, it's skipped
        required "notes.txt": FAILED, it isn't an allowed kind of file
        required any "cert*.pdf": FAILED, no match with content survived
        required any "*.pdf": 1 survived
        required any "*.stp": FAILED, no match with content survived

        3 accepted, 0 repaired, 2 refused, 1 skipped.
        Used 6 of 10,000 entries, and read 5 of 1,073,741,824 bytes.
        The upload is refused whole: a required document failed.

        """,
    }

    expect stored().is_empty()
  })
}

test "a pattern whose only match is empty refuses the upload whole" with scenarios {
  with_tool(() => {
    add_files([("a/Thumbs.db", "junk\n"), ("a/setup.exe", "program\n"), ("cert.pdf", "")])
    add_file("spec.pdf", "spec\n")
    expect admit("--require-any 'cert*.pdf' --skip Thumbs.db --allow '*.pdf' --max-depth 1")
      == CommandResult {
        exit_code: 3,
        stdout: """
          accepted "a/"
          skipped  "a/Thumbs.db"
          refused  "a/setup.exe": it's deeper than the limit
          accepted "cert.pdf"
          accepted "spec.pdf"

          required any "cert*.pdf": FAILED, no match with content survived

          3 accepted, 0 repaired, 1 refused, 1 skipped.
          Used 5 of 10,000 entries, and read 5 of 1,073,741,824 bytes.
          The upload is refused whole: a required document failed.

          """,
      }

    expect stored().is_empty()
  })
}

test "a link's copy meets a pattern, but a folder or a name that's renamed from it doesn't"
    with scenarios {
  with_tool(() => {
    add_files([("folder/a", "1"), ("\tz", "1"), ("_z", "")])
    add_link("link", "folder/a")
    (pattern, code) = each(("link", 0), ("folder", 3), ("*z", 3), ("_z~1", 3))
    expect admit("--require-any '{pattern}'").exit_code == code
  })
}

test "bytes go to required documents, then to one match of each unmet pattern, then to the rest"
    with scenarios {
  with_tool(() => {
    add_files([
      ("a.txt", "aaaa\n"),
      ("big.dwg", "0123456789abcdef\n"),
      ("docs/spec.pdf", "spec\n"),
      ("docs/z.pdf", "z\n"),
      ("empty.dwg", ""),
      ("parts/1.dwg", "one\n"),
      ("parts/2.dwg", "two\n"),
      ("b.pdf", "bbbbb\n"),
    ])

    patterns = "--require-any '*.pdf' --require-any '*.dwg'"
    expect admit("{patterns} --require docs/spec.pdf --max-bytes 11") == CommandResult {
      exit_code: 1,
      stdout: """
        refused  "a.txt": it would go over the limit on bytes
        refused  "b.pdf": it would go over the limit on bytes
        refused  "big.dwg": it would go over the limit on bytes
        accepted "docs/"
        accepted "docs/spec.pdf"
        accepted "docs/z.pdf"
        accepted "empty.dwg"
        accepted "parts/"
        accepted "parts/1.dwg"
        refused  "parts/2.dwg": it would go over the limit on bytes

        required "docs/spec.pdf": survived
        required any "*.pdf": 2 survived
        required any "*.dwg": 1 survived

        6 accepted, 0 repaired, 4 refused.
        Used 10 of 10,000 entries, and read 11 of 11 bytes.
        The upload is admitted without its refused entries.

        """,
    }

    expect stored() == [
      "job/",
      "job/docs/",
      "job/docs/spec.pdf=spec\n",
      "job/docs/z.pdf=z\n",
      "job/empty.dwg=",
      "job/parts/",
      "job/parts/1.dwg=one\n",
    ]
  })
}

test "no folder gets its entries first for a pattern" with scenarios {
  with_tool(() => {
    add_temporary_files("cache", 7)
    add_file("docs/spec.pdf", "spec\n")
    expect admit("--require-any docs/spec.pdf --max-entries 6").exit_code == 3
  })
}

test "patterns are reported, and quoted, even if the top folder is refused" with scenarios {
  with_tool(() => {
    add_file("spec", "1")
    expect admit(`--require-any '*"' --skip spec --max-entries 0`).stdout == """
      required any "*\\"": FAILED, nothing was inspected

      The upload is refused whole: it would go over the limit on entries.

      """
  })
}
