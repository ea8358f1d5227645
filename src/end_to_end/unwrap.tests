// `--unwrap`: what dropping a wrapper does to the tree, the report and the other options.
import server/scenarios { CommandResult }
import ../fixtures {
  add_file, add_files, add_folder, add_link, add_temporary_files, set_mode, stored,
}
import ../main { admit, with_tool }

test "what's in a wrapper goes at the top, where required paths start" with scenarios {
  with_tool(() => {
    add_files([("PO-17/docs/spec.pdf", "spec\n"), ("PO-17/part.stp", "step\n")])
    expect admit("--unwrap --require docs/spec.pdf") == CommandResult {
      stdout: """
        repaired "PO-17/": unwrapped
        accepted "PO-17/docs/"
        accepted "PO-17/docs/spec.pdf"
        accepted "PO-17/part.stp"

        required "docs/spec.pdf": survived

        3 accepted, 1 repaired, 0 refused.
        Used 4 of 10,000 entries, and read 10 of 1,073,741,824 bytes.
        The upload is admitted.

        """,
    }

    expect stored() == ["job/", "job/docs/", "job/docs/spec.pdf=spec\n", "job/part.stp=step\n"]
  })
}

test "skipped entries beside a wrapper don't stop it from being dropped" with scenarios {
  with_tool(() => {
    add_files([
      (".DS_Store", "junk\n"),
      ("PO-17/Drawings/Bracket.PDF", "bracket\n"),
      ("PO-17/cert.pdf", "cert\n"),
      ("PO-17/setup.exe", "program\n"),
      ("__MACOSX/PO-17/._cert.pdf", "junk\n"),
    ])
    options = "--unwrap --skip __MACOSX --skip .DS_Store --allow '*.pdf'"
    expect admit("{options} --require cert.pdf --require-any 'drawings/*.pdf'") == CommandResult {
      exit_code: 1,
      stdout: """
        skipped  ".DS_Store"
        repaired "PO-17/": unwrapped
        accepted "PO-17/Drawings/"
        accepted "PO-17/Drawings/Bracket.PDF"
        accepted "PO-17/cert.pdf"
        refused  "PO-17/setup.exe": it isn't an allowed kind of file
        skipped  "__MACOSX"

        required "cert.pdf": survived
        required any "drawings/*.pdf": 1 survived

        3 accepted, 1 repaired, 1 refused, 2 skipped.
        Used 7 of 10,000 entries, and read 13 of 1,073,741,824 bytes.
        The upload is admitted without its refused entries.

        """,
    }

    expect stored()
      == ["job/", "job/Drawings/", "job/Drawings/Bracket.PDF=bracket\n", "job/cert.pdf=cert\n"]
  })
}

test "a wrapper's name isn't repaired, and still costs a name of depth" with scenarios {
  with_tool(() => {
    add_files([
      ("PO\u{200b}17/inner/a\u{200b}.pdf", "one\n"),
      ("PO\u{200b}17/inner/old/b.pdf", "two\n"),
    ])
    expect admit("--unwrap --max-depth 3") == CommandResult {
      exit_code: 1,
      stdout: """
        repaired "PO\\xe2\\x80\\x8b17/": unwrapped
        accepted "PO\\xe2\\x80\\x8b17/inner/"
        repaired "PO\\xe2\\x80\\x8b17/inner/a\\xe2\\x80\\x8b.pdf": renamed to "a_.pdf"
        accepted "PO\\xe2\\x80\\x8b17/inner/old/"
        refused  "PO\\xe2\\x80\\x8b17/inner/old/b.pdf": it's deeper than the limit

        2 accepted, 2 repaired, 1 refused.
        Used 5 of 10,000 entries, and read 4 of 1,073,741,824 bytes.
        The upload is admitted without its refused entries.

        """,
    }

    expect stored() == ["job/", "job/inner/", "job/inner/a_.pdf=one\n", "job/inner/old/"]
  })
}

test "a wrapper may have a required document's name" with scenarios {
  with_tool(() => {
    add_file("spec.pdf/spec.pdf", "spec\n")
    expect admit("--unwrap --require spec.pdf") == CommandResult {
      stdout: """
        repaired "spec.pdf/": unwrapped
        accepted "spec.pdf/spec.pdf"

        required "spec.pdf": survived

        1 accepted, 1 repaired, 0 refused.
        Used 2 of 10,000 entries, and read 5 of 1,073,741,824 bytes.
        The upload is admitted.

        """,
    }

    expect stored() == ["job/", "job/spec.pdf=spec\n"]
  })
}

test "required documents fail with a wrapper that's refused" with scenarios {
  with_tool(() => {
    add_files([("PO-17/a.pdf", "a\n"), ("PO-17/b.pdf", "b\n"), ("PO-17/c.pdf", "c\n")])
    expect admit("--unwrap --require a.pdf --max-entries 3") == CommandResult {
      exit_code: 3,
      stdout: """
        refused  "PO-17": it would go over the limit on entries

        required "a.pdf": FAILED, its folder is refused: it would go over the limit on entries

        0 accepted, 0 repaired, 1 refused.
        Used 3 of 3 entries, and read 0 of 1,073,741,824 bytes.
        The upload is refused whole: a required document failed.

        """,
    }

    expect stored().is_empty()
  })
}

test "only one wrapper is dropped" with scenarios {
  with_tool(() => {
    add_file("PO-17/PO-17/cert.pdf", "cert\n")
    expect admit("--unwrap --require cert.pdf") == CommandResult {
      exit_code: 3,
      stdout: """
        repaired "PO-17/": unwrapped
        accepted "PO-17/PO-17/"
        accepted "PO-17/PO-17/cert.pdf"

        required "cert.pdf": FAILED, it's missing

        2 accepted, 1 repaired, 0 refused.
        Used 3 of 10,000 entries, and read 5 of 1,073,741,824 bytes.
        The upload is refused whole: a required document failed.

        """,
    }

    expect stored().is_empty()
  })
}

test "a required document inside a wrapper gets its entries and its bytes first" with scenarios {
  with_tool(() => {
    add_temporary_files("PO-17/cache", 7)
    add_files([("PO-17/a.txt", "bulk"), ("PO-17/docs/spec.pdf", "spec")])
    expect admit("--unwrap --require docs/spec.pdf --max-entries 6 --max-bytes 4").exit_code == 1
    expect stored() == ["job/", "job/docs/", "job/docs/spec.pdf=spec"]
  })
}

test "an empty wrapper gives an empty tree, and its mode is neither kept nor reported"
    with scenarios {
  with_tool(() => {
    add_folder("PO-17")
    set_mode("PO-17", 0o3777)
    expect admit("--unwrap") == CommandResult {
      stdout: """
        repaired "PO-17/": unwrapped

        0 accepted, 1 repaired, 0 refused.
        Used 1 of 10,000 entries, and read 0 of 1,073,741,824 bytes.
        The upload is admitted.

        """,
    }

    expect stored() == ["job/"]
  })
}

test "links in a wrapper lead where they would without --unwrap" with scenarios {
  with_tool(() => {
    add_files([("PO-17/d/a", "1"), ("junk", "2")])
    for (name, target) in [
      ("back", "../PO-17/d"),
      ("out", "../../up"),
      ("over", "../junk"),
      ("short", "../d"),
      ("top", ".."),
    ] {
      add_link("PO-17/{name}", target)
    }

    expect admit("--unwrap --skip junk").stdout.lines()[..9] == [
      `repaired "PO-17/": unwrapped`,
      `repaired "PO-17/back/": a plain copy of "PO-17/d"`,
      `repaired "PO-17/back/a": a plain copy of "PO-17/d/a"`,
      `accepted "PO-17/d/"`,
      `accepted "PO-17/d/a"`,
      `refused  "PO-17/out": the link leads out of the upload`,
      `refused  "PO-17/over": the link leads to or through an entry that's skipped`,
      `refused  "PO-17/short": the link leads to nothing`,
      `refused  "PO-17/top": a link would put this folder inside itself`,
    ]
    expect stored() == ["job/", "job/back/", "job/back/a=1", "job/d/", "job/d/a=1"]
  })
}

test "a wrapper costs a name of depth in a link's copy too" with scenarios {
  with_tool(() => {
    add_file("PO-17/a/f", "1")
    add_link("PO-17/b/l", "../a")
    ended = admit("--unwrap --max-depth 3")
    expect ended.stdout.lines().has(`refused  "PO-17/b/l/f": it's deeper than the limit`)
    expect stored() == ["job/", "job/a/", "job/a/f=1", "job/b/", "job/b/l/"]
  })
}

test "a wrapper that's refused for any reason fails each required document with it" with scenarios {
  with_tool(() => {
    add_file("PO\t17/docs/a", "1")
    (options, mode, reason) = each(
      ("--max-depth 0", 0o755, "it's deeper than the limit"),
      ("--max-entries 1", 0o755, "the limit on entries was already used up"),
      ("", 0, "it can't be read"),
    )

    set_mode("PO\t17", mode)
    expect admit("--unwrap {options} --require docs/a --require absent").stdout.lines()[..4] == [
      "refused  \"PO\\x0917\": {reason}",
      "",
      "required \"docs/a\": FAILED, its folder is refused: {reason}",
      "required \"absent\": FAILED, its folder is refused: {reason}",
    ]
    expect stored().is_empty()
    expect admit("--unwrap {options}").exit_code == 1 and stored() == ["job/"]
  })
}

test "a required path means nothing beside the wrapper, nor a name that's repaired into it"
    with scenarios {
  with_tool(() => {
    add_files([("old/a", ""), ("PO-17/b\t", ""), ("PO-17/c/old/a", "")])
    ended = admit("--unwrap --skip old --require old/a --require b_ --require c/old/a --require c")
    expect ended.stdout.lines().filter(line => line.starts_with("required")) == [
      `required "old/a": FAILED, it's missing`,
      `required "b_": FAILED, it's missing`,
      `required "c/old/a": FAILED, it's skipped`,
      `required "c": FAILED, it's a folder`,
    ]
  })
}

test "the tree has to meet --allow and --require-any without the wrapper's name" with scenarios {
  with_tool(() => {
    add_files([("cad/a.dwg", "1"), ("cad/cad/b.dwg", "2"), ("cad/junk", "3")])
    expect admit("--unwrap --require-any '*/a.dwg'").exit_code == 3 and stored().is_empty()

    ended = admit("--unwrap --allow '*/*.dwg' --require-any '*/*.dwg' --skip cad/junk")
    expect ended.stdout.lines()[..7] == [
      `repaired "cad/": unwrapped`,
      `refused  "cad/a.dwg": it isn't an allowed kind of file`,
      `accepted "cad/cad/"`,
      `accepted "cad/cad/b.dwg"`,
      `skipped  "cad/junk"`,
      "",
      `required any "*/*.dwg": 1 survived`,
    ]
    expect stored() == ["job/", "job/cad/", "job/cad/b.dwg=2"]
  })
}

test "a refused wrapper gives an empty tree if nothing is required" with scenarios {
  with_tool(() => {
    add_files([("PO-17/a.pdf", "a\n"), ("PO-17/b.pdf", "b\n"), ("PO-17/c.pdf", "c\n")])
    expect admit("--unwrap --max-entries 3") == CommandResult {
      exit_code: 1,
      stdout: """
        refused  "PO-17": it would go over the limit on entries

        0 accepted, 0 repaired, 1 refused.
        Used 3 of 3 entries, and read 0 of 1,073,741,824 bytes.
        The upload is admitted without its refused entries.

        """,
    }

    expect stored() == ["job/"]
  })
}
