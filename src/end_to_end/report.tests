// The report, and the exit code that goes with it.
import io
import server/scenarios { CommandResult, checkpoint, run_command, start_command }
import ../fixtures {
  add_file, add_files, add_pipe, add_stored_file, set_mode, stored, upload_folder,
}
import ../main { admit, with_tool }

test "the report says what was accepted, repaired and refused" with scenarios {
  with_tool(() => {
    add_file("docs/spec.pdf", "spec")
    add_file("docs.txt", "")
    add_file("run.sh", "boom")
    set_mode("run.sh", 0o4757)
    add_pipe("docs/a\naccepted")
    expect admit() == CommandResult {
      exit_code: 1,
      stdout: """
        accepted "docs/"
        refused  "docs/a\\x0aaccepted": it's a named pipe
        accepted "docs/spec.pdf"
        accepted "docs.txt"
        repaired "run.sh": no longer setuid, executable, world-writable

        3 accepted, 1 repaired, 1 refused.
        Used 5 of 10,000 entries, and read 8 of 1,073,741,824 bytes.
        The upload is admitted without its refused entries.

        """,
    }

    expect stored()
      == ["job/", "job/docs/", "job/docs.txt=", "job/docs/spec.pdf=spec", "job/run.sh=boom"]
  })
}

test "an upload with nothing wrong is admitted as it is" with scenarios {
  with_tool(() => {
    add_file("a", "1")
    expect admit() == CommandResult {
      stdout: """
        accepted "a"

        1 accepted, 0 repaired, 0 refused.
        Used 1 of 10,000 entries, and read 1 of 1,073,741,824 bytes.
        The upload is admitted.

        """,
    }
  })
}

test "a report that can't be written has an exit code of its own" with scenarios {
  with_tool(() => {
    (options, outcome) = each(("", "admitted"), ("--require absent", "refused"))
    before = checkpoint()
    process = start_command("up store job {options}")
    process.close_output()
    expect process.wait_for_exit(1m) == 4
    expect before.was_logged("the upload was {outcome}, but")
    expect io.exists("store/job") == (outcome == "admitted")
  })
}

test "a quote in a required document's name can't end it early" with scenarios {
  with_tool(() => {
    ended = admit(`--require 'a": survived'`)
    expect ended.stdout.lines()[0] == `required "a\": survived": FAILED, it's missing`
  })
}

test "the report goes name by name, and a second run can't change the tree" with scenarios {
  with_tool(() => {
    add_files([
      ("docs/spec.pdf", "spec\n"),
      ("docs.txt", "notes\n"),
      ("docs-old/a.pdf", ""),
      (`Maß 2".dwg`, "dwg\n"),
    ])

    add_stored_file("keep.txt", "")
    expect admit() == CommandResult {
      stdout: """
        accepted "Maß 2\\".dwg"
        accepted "docs/"
        accepted "docs/spec.pdf"
        accepted "docs-old/"
        accepted "docs-old/a.pdf"
        accepted "docs.txt"

        6 accepted, 0 repaired, 0 refused.
        Used 6 of 10,000 entries, and read 15 of 1,073,741,824 bytes.
        The upload is admitted.

        """,
    }

    tree: List<Text> = [
      "job/",
      "job/Maß 2\".dwg=dwg\n",
      "job/docs/",
      "job/docs-old/",
      "job/docs-old/a.pdf=",
      "job/docs.txt=notes\n",
      "job/docs/spec.pdf=spec\n",
      "keep.txt=",
    ]
    expect stored() == tree

    sent = upload_folder().walk(enter: _ => true)
    (command, why) = each(("up store job", "exists"), ("up up/docs job", "inside"))
    ended = run_command(command)
    expect ended.exit_code == 2 and ended.stdout == "" and ended.stderr.contains(why)
    expect stored() == tree and upload_folder().walk(enter: _ => true) == sent
  })
}
