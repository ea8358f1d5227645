// Changes that come after inspection, and what the last look makes of them.
import io
import server/scenarios
import ../fixtures { add_file, add_files, add_folder, add_pipe, set_mode, stored, upload_folder }
import ../main { admit, with_tool }
import ../pausing { admit_changed, at_each_operation, changed_verdict }

test "a file that's moved at any moment is in the tree, or the report says that the upload changed"
    with scenarios {
  with_tool(() => {
    add_folder("a")
    add_file("z/spec.pdf", "1")
    (ended, _) = at_each_operation(() => admit(), () => io.rename("up/z/spec.pdf", "up/a/spec.pdf"))
    if ended.exit_code == 0 {
      expect stored().count(line => line.ends_with("/spec.pdf=1")) == 1
    } else {
      expect ended.exit_code == 1 and ended.stdout.lines().last() == changed_verdict
    }
  })
}

test "any change to a listed folder shows in the last line and the exit code, and nowhere else"
    with scenarios {
  with_tool(() => {
    folder = each("", "d/", "d/empty/")
    add_file("d/a", "1")
    add_folder("d/empty")
    (exit_code, lines) = admit_changed("--max-entries 3", () => match each(0..5) {
      0 => add_file("{folder}late", "2")
      1 => add_pipe("{folder}late")
      2 => for number in 0..9 { add_folder("{folder}{number}") }
      3 => {
        add_file("{folder}brief", "")
        upload_folder().remove("{folder}brief")
      }
      else => io.remove("up/d/empty")
    })

    expect exit_code == 1
      and lines == [
        `accepted "d/"`,
        `accepted "d/a"`,
        `accepted "d/empty/"`,
        "",
        "3 accepted, 0 repaired, 0 refused.",
        "Used 3 of 3 entries, and read 1 of 1,073,741,824 bytes.",
        changed_verdict,
      ]
    expect stored() == ["job/", "job/d/", "job/d/a=1", "job/d/empty/"]
  })
}

test "a folder that can no longer be looked at is a change, which outranks a refusal"
    with scenarios {
  with_tool(() => {
    add_folder("d")
    add_pipe("pipe")
    (exit_code, lines) = admit_changed("", () => set_mode("d", 0))
    expect exit_code == 1 and lines.last() == changed_verdict
  })
}

test "a change in a folder that wasn't listed in full isn't looked for" with scenarios {
  with_tool(() => {
    for name in ["d/1", "d/2"] { add_file(name, "") }
    (exit_code, lines) = admit_changed("--max-entries 2", () => add_file("d/3", ""))
    expect exit_code == 1 and lines.last() == "The upload is admitted without its refused entries."
  })
}

test "a change to what's skipped isn't a change to the upload" with scenarios {
  with_tool(() => {
    for path in ["cache/1", "log"] { add_file(path, "") }
    (exit_code, lines) = admit_changed("--skip cache --skip log", () => {
      add_file("cache/2", "")
      io.open_to_write("up/log").add("more")
    })

    expect exit_code == 0 and lines.last() == "The upload is admitted."
  })
}

test "an entry that arrives beside a wrapper or in it is a change to the upload" with scenarios {
  with_tool(() => {
    add_file("PO-17/a", "1")
    (exit_code, lines) = admit_changed("--unwrap", () => add_file(each("late", "PO-17/late"), "2"))
    expect exit_code == 1 and lines.last() == changed_verdict
    expect stored() == ["job/", "job/a=1"]
  })
}

test "a match that's changed after inspection doesn't count, and the next gets its turn"
    with scenarios {
  with_tool(() => {
    add_files([("bulk", "1"), ("x.pdf", "2"), ("y.pdf", "3")])
    is_last_emptied = each(false, true)
    (exit_code, lines) = admit_changed("--require-any '*.pdf' --max-bytes 1", () => {
      io.open_to_write("up/x.pdf").resize(0)
      if is_last_emptied { io.open_to_write("up/y.pdf").resize(0) }
    })

    if is_last_emptied {
      expect exit_code == 3 and stored().is_empty()
    } else {
      expect exit_code == 1 and lines.has(`required any "*.pdf": 1 survived`)
      expect stored() == ["job/", "job/y.pdf=3"]
    }
  })
}

test "a required document that arrives late is missing, and the refusal says no more"
    with scenarios {
  with_tool(() => {
    (exit_code, lines) = admit_changed("--require spec", () => add_file("spec", ""))
    expect exit_code == 3 and stored().is_empty()
    expect lines.last() == "The upload is refused whole: a required document failed."
  })
}
