// `--skip`: what's left out, and what that costs.
import file_details
import io
import server/scenarios { CommandResult }
import ../fixtures {
  add_file, add_folder, add_link, add_pipe, add_temporary_files, set_mode, stored,
}
import ../main { admit, with_tool }

test "a skipped folder costs one entry, whatever is in it" with scenarios {
  with_tool(() => {
    add_temporary_files("cache", 7)
    add_file("docs/spec.pdf", "spec\n")
    add_file("drawings/a.dwg", "dwg\n")
    expect admit("--skip cache --require-any '*.dwg' --max-entries 6") == CommandResult {
      stdout: """
        skipped  "cache"
        accepted "docs/"
        accepted "docs/spec.pdf"
        accepted "drawings/"
        accepted "drawings/a.dwg"

        required any "*.dwg": 1 survived

        4 accepted, 0 repaired, 0 refused, 1 skipped.
        Used 5 of 6 entries, and read 9 of 1,073,741,824 bytes.
        The upload is admitted.

        """,
    }

    expect stored() == [
      "job/", "job/docs/", "job/docs/spec.pdf=spec\n", "job/drawings/", "job/drawings/a.dwg=dwg\n",
    ]
  })
}

test "an entry of any kind is skipped instead of being refused, and is never opened or followed"
    with scenarios {
  with_tool(() => {
    add_file("d/file.tmp", "1")
    add_file("d/folder.tmp/a", "1")
    set_mode("d/folder.tmp", 0)
    io.save("payroll", "secret")
    file_details.make_hard_link("payroll", "up/d/hard.tmp")
    add_link("d/link.tmp", each("..", "../..", "link.tmp", "nothing"))
    add_pipe("d/pipe\n.TMP")
    expect admit("--skip '*.tmp' --max-depth {each(1, 2)}") == CommandResult {
      stdout: """
        accepted "d/"
        skipped  "d/file.tmp"
        skipped  "d/folder.tmp"
        skipped  "d/hard.tmp"
        skipped  "d/link.tmp"
        skipped  "d/pipe\\x0a.TMP"

        1 accepted, 0 repaired, 0 refused, 5 skipped.
        Used 6 of 10,000 entries, and read 0 of 1,073,741,824 bytes.
        The upload is admitted.

        """,
    }

    expect stored() == ["job/", "job/d/"]
  })
}

test "what's skipped stays out of a linked folder's copy, and no link reaches it" with scenarios {
  with_tool(() => {
    for path in ["docs/a", "docs/b", "docs/old/c"] { add_file(path, path) }
    add_link("current", "docs")
    add_link("docs/shortcut", "a")
    add_link("to", each("docs/old", "docs/old/c", "docs/old/../a", "docs/shortcut"))
    add_link("via", "current/b")
    expect admit("--skip docs/old --skip docs/shortcut --skip current/b").stdout == """
      repaired "current/": a plain copy of "docs"
      repaired "current/a": a plain copy of "docs/a"
      skipped  "current/b"
      skipped  "current/old"
      skipped  "current/shortcut"
      accepted "docs/"
      accepted "docs/a"
      accepted "docs/b"
      skipped  "docs/old"
      skipped  "docs/shortcut"
      refused  "to": the link leads to or through an entry that's skipped
      repaired "via": a plain copy of "docs/b"

      3 accepted, 3 repaired, 1 refused, 5 skipped.
      Used 16 of 10,000 entries, and read 24 of 1,073,741,824 bytes.
      The upload is admitted without its refused entries.

      """
    expect stored() == [
      "job/", "job/current/", "job/current/a=docs/a", "job/docs/", "job/docs/a=docs/a",
      "job/docs/b=docs/b", "job/via=docs/b",
    ]
  })
}

test "a required path that's skipped, or inside something skipped, fails" with scenarios {
  with_tool(() => {
    add_file("docs/old/list", "1")
    add_link("current", "docs")
    add_link("latest", "docs/old/list")
    (document, why) = each(
      ("docs/old", "it's skipped"),
      ("docs/old/list", "it's skipped"),
      ("docs/old/absent", "it's skipped"),
      ("current/old/list", "it's skipped"),
      ("latest", "the link leads to or through an entry that's skipped"),
      ("docs/older", "it's missing"),
      ("old", "it's missing"),
    )

    ended = admit("--skip old --require {document}")
    expect ended.exit_code == 3 and stored().is_empty()
    expect ended.stdout.contains("required \"{document}\": FAILED, {why}\n")
  })
}

test "a skipped hard link counts as found, unless it's inside a skipped folder" with scenarios {
  with_tool(() => {
    add_file("a", "1")
    add_folder("d")
    file_details.make_hard_link("up/a", "up/d/b")
    (pattern, line) = each(
      ("b", `repaired "a": no longer a hard link`),
      ("d", `refused  "a": it has a hard link that wasn't found in the upload`),
    )

    expect admit("--skip {pattern} --max-depth {each(1, 2)}").stdout.lines()[0] == line
  })
}
