// The limits on depth, entries and bytes.
import io
import server/scenarios { CommandResult }
import ../fixtures { add_file, add_files, add_folder, add_link, add_temporary_files, stored }
import ../main { admit, with_tool }

test "by default a path may have 32 names, and no more" with scenarios {
  with_tool(() => {
    folders = "d/".repeat(32)
    add_file("{folders}f", "")
    expect admit().stdout.contains("refused  \"{folders}f\": it's deeper than the limit\n")
    expect stored().last() == "job/{folders}"
  })
}

test "an empty upload is admitted as an empty folder" with scenarios {
  with_tool(() => {
    expect admit("--max-depth 0 --max-entries 0 --max-bytes 0").exit_code == 0
    expect stored() == ["job/"]
  })
}

test "a file that would go over the limit on bytes is refused, and a smaller one fits"
    with scenarios {
  with_tool(() => {
    for (name, size) in [("a", 1000), ("b", 25), ("c", 24)] { add_file(name, "x".repeat(size)) }
    ended = admit("--max-bytes 1K")
    expect ended.stdout.contains(`refused  "b": it would go over the limit on bytes`)
    expect ended.stdout.contains("read 1,024 of 1,024 bytes")
    expect io.list_names("store/job") == ["a", "c"]
  })
}

test "an upload whose top folder has too many entries is refused whole" with scenarios {
  with_tool(() => {
    for name in ["a", "b"] { add_folder(name) }
    expect admit("--max-entries 1") == CommandResult {
      exit_code: 3,
      stdout: "The upload is refused whole: it would go over the limit on entries.\n",
    }

    expect stored().is_empty()
  })
}

test "folders after an oversized one are told that the limit was used up" with scenarios {
  with_tool(() => {
    add_temporary_files("cache", 7)
    add_file("docs/spec.pdf", "spec\n")
    add_file("drawings/a.dwg", "dwg\n")
    expect admit("--max-entries 6") == CommandResult {
      exit_code: 1,
      stdout: """
        refused  "cache": it would go over the limit on entries
        refused  "docs": the limit on entries was already used up
        refused  "drawings": the limit on entries was already used up

        0 accepted, 0 repaired, 3 refused.
        Used 6 of 6 entries, and read 0 of 1,073,741,824 bytes.
        The upload is admitted without its refused entries.

        """,
    }
  })
}

test "links and empty folders still get in after a folder has used up the limit" with scenarios {
  with_tool(() => {
    add_file("a/1", "1")
    add_temporary_files("cache", 9)
    add_folder("empty")
    add_link("link", "a")
    expect admit("--max-entries 9").stdout == """
      accepted "a/"
      accepted "a/1"
      refused  "cache": it would go over the limit on entries
      accepted "empty/"
      repaired "link/": a plain copy of "a"
      repaired "link/1": a plain copy of "a/1"

      3 accepted, 2 repaired, 1 refused.
      Used 9 of 9 entries, and read 2 of 1,073,741,824 bytes.
      The upload is admitted without its refused entries.

      """
  })
}

test "skipped entries count against the top folder, and every requirement fails with it"
    with scenarios {
  with_tool(() => {
    add_files([("a.pdf", "a\n"), ("b.pdf", "b\n"), ("c.tmp", "")])
    options = "--require a.pdf --require-any '*.pdf' --skip '*.tmp' --max-entries 2"
    expect admit(options) == CommandResult {
      exit_code: 3,
      stdout: """
        required "a.pdf": FAILED, nothing was inspected
        required any "*.pdf": FAILED, nothing was inspected

        The upload is refused whole: it would go over the limit on entries.

        """,
    }

    expect stored().is_empty()
  })
}

test "an empty file still gets in once the bytes are used up" with scenarios {
  with_tool(() => {
    for (name, size) in [("a.stp", 1000), ("b.pdf", 25), ("c.pdf", 24), ("d.txt", 0)] {
      add_file(name, "x".repeat(size))
    }

    expect admit("--max-bytes 1K") == CommandResult {
      exit_code: 1,
      stdout: """
        accepted "a.stp"
        refused  "b.pdf": it would go over the limit on bytes
        accepted "c.pdf"
        accepted "d.txt"

        3 accepted, 0 repaired, 1 refused.
        Used 4 of 10,000 entries, and read 1,024 of 1,024 bytes.
        The upload is admitted without its refused entries.

        """,
    }

    expect stored()
      == ["job/", "job/a.stp={"x".repeat(1000)}", "job/c.pdf={"x".repeat(24)}", "job/d.txt="]
  })
}
