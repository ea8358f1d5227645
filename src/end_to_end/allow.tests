// `--allow`: which of a file's paths are judged, and when.
import file_details
import io
import server/scenarios { CommandResult }
import ../fixtures { add_file, add_files, add_link, add_pipe, set_mode, stored }
import ../main { admit, with_tool }

test "only allowed files are read and admitted, and folders aren't judged" with scenarios {
  with_tool(() => {
    add_files([
      (".pdf", "dot\n"),
      ("a.pdf", "a\n"),
      ("a.pdf.exe", "program\n"),
      ("b.pdf/run.bat", "run\n"),
      ("cad/x.dwg", "x\n"),
      ("x.dwg", "x\n"),
      ("[1].txt", "one\n"),
      ("1.txt", "one\n"),
      ("Ä.csv", "up\n"),
      ("ä.CSV", "low\n"),
    ])

    expect admit(
      "--allow '*.pdf' --allow 'cad/*.dwg' --allow '[1].txt' --allow ä.csv --skip '*.tmp'"
    )
      == CommandResult {
        exit_code: 1,
        stdout: """
          accepted ".pdf"
          refused  "1.txt": it isn't an allowed kind of file
          accepted "[1].txt"
          accepted "a.pdf"
          refused  "a.pdf.exe": it isn't an allowed kind of file
          accepted "b.pdf/"
          refused  "b.pdf/run.bat": it isn't an allowed kind of file
          accepted "cad/"
          accepted "cad/x.dwg"
          refused  "x.dwg": it isn't an allowed kind of file
          refused  "Ä.csv": it isn't an allowed kind of file
          accepted "ä.CSV"

          7 accepted, 0 repaired, 5 refused, 0 skipped.
          Used 12 of 10,000 entries, and read 16 of 1,073,741,824 bytes.
          The upload is admitted without its refused entries.

          """,
      }

    expect stored() == [
      "job/", "job/.pdf=dot\n", "job/[1].txt=one\n", "job/a.pdf=a\n", "job/b.pdf/", "job/cad/",
      "job/cad/x.dwg=x\n", "job/ä.CSV=low\n",
    ]
  })
}

test "a path has to be allowed both as sent and as repaired" with scenarios {
  with_tool(() => {
    add_files([
      ("a\trevA.pdf", "tab\n"),
      ("a_revA.pdf", "clean\n"),
      ("b\trevA.pdf", "b\n"),
      ("c\t.dwg", "c\n"),
    ])

    expect admit("--allow '*revA.pdf' --allow c_.dwg --require-any '*_revA.pdf'") == CommandResult {
      exit_code: 1,
      stdout: """
        refused  "a\\x09revA.pdf": it isn't an allowed kind of file
        accepted "a_revA.pdf"
        repaired "b\\x09revA.pdf": renamed to "b_revA.pdf"
        refused  "c\\x09.dwg": it isn't an allowed kind of file

        required any "*_revA.pdf": 1 survived

        1 accepted, 1 repaired, 2 refused.
        Used 4 of 10,000 entries, and read 8 of 1,073,741,824 bytes.
        The upload is admitted without its refused entries.

        """,
    }

    expect stored() == ["job/", "job/a_revA.pdf=clean\n", "job/b_revA.pdf=b\n"]
  })
}

test "a link's copy has to be allowed, and so does the file that it leads to" with scenarios {
  with_tool(() => {
    for path in ["a.pdf", "setup.exe", "misc/x.dwg", "old/cad/y.dwg"] { add_file(path, path) }
    add_link("a.exe", "a.pdf")
    add_link("b.exe", "setup.exe")
    add_link("b.pdf", "setup.exe")
    add_link("c.pdf", "a.exe")
    add_link("cad", "misc")
    add_link("new", "old/cad")
    expect admit("--allow '*.pdf' --allow 'cad/*.dwg'").stdout.lines()[..16] == [
      `refused  "a.exe": it isn't an allowed kind of file`,
      `accepted "a.pdf"`,
      `refused  "b.exe": the link leads to or through an entry that's refused`,
      `refused  "b.pdf": the link leads to or through an entry that's refused`,
      `repaired "c.pdf": a plain copy of "a.pdf"`,
      `repaired "cad/": a plain copy of "misc"`,
      `refused  "cad/x.dwg": it isn't an allowed kind of file`,
      `accepted "misc/"`,
      `refused  "misc/x.dwg": it isn't an allowed kind of file`,
      `repaired "new/": a plain copy of "old/cad"`,
      `refused  "new/y.dwg": it isn't an allowed kind of file`,
      `accepted "old/"`,
      `accepted "old/cad/"`,
      `accepted "old/cad/y.dwg"`,
      `refused  "setup.exe": it isn't an allowed kind of file`,
      "",
    ]
    expect stored().filter(line => line.has('='))
      == ["job/a.pdf=a.pdf", "job/c.pdf=a.pdf", "job/old/cad/y.dwg=old/cad/y.dwg"]
  })
}

test "the reasons from inspection come before a file's kind, and those from reading after"
    with scenarios {
  with_tool(() => {
    add_files([("a.pdf", ""), ("d/deep", ""), ("large", "1"), ("private", "")])
    set_mode("private", 0)
    io.save("payroll", "secret")
    file_details.make_hard_link("payroll", "up/hard")
    file_details.make_hard_link("up/a.pdf", "up/twin")
    add_link("link", "nothing")
    add_pipe("pipe")
    expect admit("--allow '*.pdf' --max-depth 1 --max-bytes 0").stdout.lines()[..9] == [
      `repaired "a.pdf": no longer a hard link`,
      `accepted "d/"`,
      `refused  "d/deep": it's deeper than the limit`,
      `refused  "hard": it has a hard link that wasn't found in the upload`,
      `refused  "large": it isn't an allowed kind of file`,
      `refused  "link": the link leads to nothing`,
      `refused  "pipe": it's a named pipe`,
      `refused  "private": it isn't an allowed kind of file`,
      `refused  "twin": it isn't an allowed kind of file`,
    ]
  })
}
