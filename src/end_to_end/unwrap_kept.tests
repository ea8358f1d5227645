// `--unwrap`: when a folder isn't dropped, since it isn't alone or an option asks for it.
import server/scenarios { CommandResult }
import ../fixtures { add_file, add_files, stored }
import ../main { admit, with_tool }

test "a refused entry beside a folder means that there's no wrapper" with scenarios {
  with_tool(() => {
    add_files([("PO-17/cert.pdf", "cert\n"), ("setup.exe", "program\n")])
    expect admit("--unwrap --allow '*.pdf' --require cert.pdf") == CommandResult {
      exit_code: 3,
      stdout: """
        accepted "PO-17/"
        accepted "PO-17/cert.pdf"
        refused  "setup.exe": it isn't an allowed kind of file

        required "cert.pdf": FAILED, it's missing

        2 accepted, 0 repaired, 1 refused.
        Used 3 of 10,000 entries, and read 5 of 1,073,741,824 bytes.
        The upload is refused whole: a required document failed.

        """,
    }

    expect stored().is_empty()
  })
}

test "a folder that a required path starts with isn't dropped" with scenarios {
  with_tool(() => {
    add_file("docs/spec.pdf", "spec\n")
    expect admit("--unwrap --require docs/spec.pdf") == CommandResult {
      stdout: """
        accepted "docs/"
        accepted "docs/spec.pdf"

        required "docs/spec.pdf": survived

        2 accepted, 0 repaired, 0 refused.
        Used 2 of 10,000 entries, and read 5 of 1,073,741,824 bytes.
        The upload is admitted.

        """,
    }

    expect stored() == ["job/", "job/docs/", "job/docs/spec.pdf=spec\n"]
  })
}

test "a folder that a --require-any starts with isn't dropped" with scenarios {
  with_tool(() => {
    add_file("Drawings/a.pdf", "drawing\n")
    expect admit("--unwrap --require-any 'drawings/*.pdf'") == CommandResult {
      stdout: """
        accepted "Drawings/"
        accepted "Drawings/a.pdf"

        required any "drawings/*.pdf": 1 survived

        2 accepted, 0 repaired, 0 refused.
        Used 2 of 10,000 entries, and read 8 of 1,073,741,824 bytes.
        The upload is admitted.

        """,
    }

    expect stored() == ["job/", "job/Drawings/", "job/Drawings/a.pdf=drawing\n"]
  })
}

test "a folder that an --allow starts with isn't dropped" with scenarios {
  with_tool(() => {
    add_files([
      ("Drawings/a.pdf", "drawing\n"),
      ("Drawings/setup.exe", "program\n"),
      ("__MACOSX/._a.pdf", "junk\n"),
    ])

    expect admit("--unwrap --skip __MACOSX --allow '*.stp' --allow 'draw*/*.pdf'")
      == CommandResult {
        exit_code: 1,
        stdout: """
          accepted "Drawings/"
          accepted "Drawings/a.pdf"
          refused  "Drawings/setup.exe": it isn't an allowed kind of file
          skipped  "__MACOSX"

          2 accepted, 0 repaired, 1 refused, 1 skipped.
          Used 4 of 10,000 entries, and read 8 of 1,073,741,824 bytes.
          The upload is admitted without its refused entries.

          """,
      }

    expect stored() == ["job/", "job/Drawings/", "job/Drawings/a.pdf=drawing\n"]
  })
}

test "required paths don't start inside a folder that a pattern keeps" with scenarios {
  with_tool(() => {
    add_files([("Drawings/a.pdf", "drawing\n"), ("Drawings/cert.pdf", "cert\n")])
    expect admit("--unwrap --require cert.pdf --require-any 'drawings/*.pdf'") == CommandResult {
      exit_code: 3,
      stdout: """
        accepted "Drawings/"
        accepted "Drawings/a.pdf"
        accepted "Drawings/cert.pdf"

        required "cert.pdf": FAILED, it's missing
        required any "drawings/*.pdf": 2 survived

        3 accepted, 0 repaired, 0 refused.
        Used 3 of 10,000 entries, and read 13 of 1,073,741,824 bytes.
        The upload is refused whole: a required document failed.

        """,
    }

    expect stored().is_empty()
  })
}

test "a first name of only stars keeps no folder" with scenarios {
  with_tool(() => {
    add_file("PO-17/docs/spec.pdf", "spec\n")
    expect admit("--unwrap --require docs/spec.pdf --allow '*/*.pdf' --require-any '**/*.pdf'")
      == CommandResult {
        stdout: """
          repaired "PO-17/": unwrapped
          accepted "PO-17/docs/"
          accepted "PO-17/docs/spec.pdf"

          required "docs/spec.pdf": survived
          required any "**/*.pdf": 1 survived

          2 accepted, 1 repaired, 0 refused.
          Used 3 of 10,000 entries, and read 5 of 1,073,741,824 bytes.
          The upload is admitted.

          """,
      }

    expect stored() == ["job/", "job/docs/", "job/docs/spec.pdf=spec\n"]
  })
}

test "no folder is kept by --skip, by a pattern's later name or by its only one" with scenarios {
  with_tool(() => {
    add_files([("Drawings/a.pdf", "drawing\n"), ("Drawings/a.bak", "old\n")])
    allowed = "--allow 'cad/drawings/*' --allow drawings --allow '*.pdf'"
    expect admit("--unwrap --skip 'drawings/*.bak' {allowed}") == CommandResult {
      stdout: """
        repaired "Drawings/": unwrapped
        skipped  "Drawings/a.bak"
        accepted "Drawings/a.pdf"

        1 accepted, 1 repaired, 0 refused, 1 skipped.
        Used 3 of 10,000 entries, and read 8 of 1,073,741,824 bytes.
        The upload is admitted.

        """,
    }

    expect stored() == ["job/", "job/a.pdf=drawing\n"]
  })
}
