// Runs the real main on a simulated machine. The tests of the command line are here, and those of
// each other subject have a file in end_to_end/.
import file_details
import io
import sim
import server/scenarios { CommandResult, check_concurrent, main_host, run_command, start_command }
import ./fixtures {
  add_file, add_files, add_folder, add_link, add_pipe, add_small_upload, add_stored_file, set_mode,
  small_tree, stored, upload_folder,
}
import ./pausing { admit_changed, at_each_operation, changed_verdict }

// Runs `scene` with the tool installed, an empty upload "up" and an empty store "store".
pub fn with_tool(scene: fn()) {
  scenarios.run(main, autostart: false, () => {
    io.make_folders("up")
    io.make_folders("store")
    scene()
  })
}

pub fn admit(options: Str = "") -> CommandResult { run_command("up store job {options}") }

test "nothing in the store is replaced, even an empty folder" with scenarios {
  with_tool(() => {
    add_file("a", "1")
    io.make_folders("store/job")
    ended = admit()
    expect ended.exit_code == 2 and ended.stdout == "" and ended.stderr.contains("store/job")
    expect stored() == ["job/"]
  })
}

test "a wrong command line admits nothing" with scenarios {
  with_tool(() => {
    add_folder("inner")
    ended = run_command(
      each(
        "up store",
        "none store job",
        "up none job",
        "up up job",
        "up up/inner job",
        "up store ../job",
        "up store a/b",
        "up store .admitting-1",
        "up store ''",
        "up store job --require ../a",
        "up store job --require /a",
        "up store job --require 'a\tb'",
        "up store job --max-bytes lots",
        "up store job --max-bytes=-1",
        "up store job --max-entries=-1",
      )
    )

    expect ended.exit_code == 2 and ended.stdout == "" and ended.stderr != ""
    expect stored().is_empty() and io.walk("up", _ => true).size == 1
  })
}

test "UPLOAD may be a folder but not a link, however it's spelled" with scenarios {
  with_tool(() => {
    add_file("a", "1")
    file_details.make_symlink("up", "link")
    (start, end) = (each("", "./", "/here/", "store/../"), each("", "/", "/.", "/./", "//./."))
    expect run_command("{start}link{end} store job").exit_code == 2 and stored().is_empty()
    expect run_command("{start}up{end} store job").exit_code == 0
    expect stored() == ["job/", "job/a=1"]
  })
}

test "a full disk admits nothing, and isn't blamed on the supplier" with scenarios {
  with_tool(() => {
    add_file("a", "12345")
    main_host().edit_disk(disk => { disk.free_bytes = 2 })
    ended = admit()
    expect ended.exit_code == 2 and ended.stdout == ""
    expect stored().is_empty()
  })
}

test "a wrong pattern admits nothing" with scenarios {
  with_tool(() => {
    add_file("a.pdf", "a\n")
    option = each("--skip", "--allow", "--require-any")
    ended = admit("{option} '{each("cache/", "", "/a", "a//b", ".", "../a", "a\tb")}'")
    expect ended.exit_code == 2 and ended.stdout == "" and ended.stderr.contains(option)
    expect stored().is_empty()
  })
}

test "whatever fails, the tree is whole or absent, and the next run clears up" with scenarios {
  with_tool(() => {
    add_small_upload()
    var exit_code = 0
    simulate(() => { exit_code = admit().exit_code })
    if exit_code == 0 { main_host().power_loss() }

    if io.exists("store/job") {
      expect run_command("up store next").exit_code == 0
      io.remove_tree("store/next")
    } else {
      expect exit_code != 0
      expect admit().exit_code == 0
    }

    expect stored() == small_tree
  })
}

test "a signal at any moment leaves no draft" with scenarios {
  with_tool(() => {
    add_small_upload()
    process = start_command("up store job")
    _ = at_each_operation(() => process.wait_for_exit(1m), () => process.signal(:term))
    expect stored().is_empty() or stored() == small_tree
  })
}

test "after a signal at any moment, the run does little more than remove its draft" with scenarios {
  // Simulated listings take no time, so a signal that took any would be late.
  sim.set_max_delay(0ms)
  with_tool(() => {
    kind = each("folder", "file", "link", "pipe")
    for number in 0..30 {
      match kind {
        "folder" => add_folder("{number}/inner")
        "file" => add_file("{number}", "")
        "link" => add_link("{number}", "nothing")
        else => add_pipe("{number}")
      }
    }

    process = start_command("up store job")
    (_, signaled) = at_each_operation(
      () => process.wait_for_exit(1m),
      () => {
        process.signal(:term)
        (io.walk("store", _ => true).size, sim.file_operations())
      },
      last: 2000,
      step: 25,
    )

    (entries_in_store, operations_before) = signaled else return
    expect sim.file_operations() - operations_before <= 40 + 12 * entries_in_store
  })
}

test "a file that's moved at any moment is in the tree, or the report says that the upload changed"
    with scenarios {
  with_tool(() => {
    add_folder("a")
    add_file("z/spec.pdf", "1")
    (ended, _) = at_each_operation(() => admit(), () => io.rename("up/z/spec.pdf", "up/a/spec.pdf"))
    if ended.exit_code == 0 {
      expect stored().count(line => line.ends_with("/spec.pdf=1")) == 1
    } else {
      expect ended.exit_code == 1 and ended.stdout.lines().last() == changed_verdict
    }
  })
}

test "any change to a listed folder shows in the last line and the exit code, and nowhere else"
    with scenarios {
  with_tool(() => {
    folder = each("", "d/", "d/empty/")
    add_file("d/a", "1")
    add_folder("d/empty")
    (exit_code, lines) = admit_changed("--max-entries 3", () => match each(0..5) {
      0 => add_file("{folder}late", "2")
      1 => add_pipe("{folder}late")
      2 => for number in 0..9 { add_folder("{folder}{number}") }
      3 => {
        add_file("{folder}brief", "")
        upload_folder().remove("{folder}brief")
      }
      else => io.remove("up/d/empty")
    })

    expect exit_code == 1
      and lines == [
        `accepted "d/"`,
        `accepted "d/a"`,
        `accepted "d/empty/"`,
        "",
        "3 accepted, 0 repaired, 0 refused.",
        "Used 3 of 3 entries, and read 1 of 1,073,741,824 bytes.",
        changed_verdict,
      ]
    expect stored() == ["job/", "job/d/", "job/d/a=1", "job/d/empty/"]
  })
}

test "a folder that can no longer be looked at is a change, which outranks a refusal"
    with scenarios {
  with_tool(() => {
    add_folder("d")
    add_pipe("pipe")
    (exit_code, lines) = admit_changed("", () => set_mode("d", 0))
    expect exit_code == 1 and lines.last() == changed_verdict
  })
}

test "a change in a folder that wasn't listed in full isn't looked for" with scenarios {
  with_tool(() => {
    for name in ["d/1", "d/2"] { add_file(name, "") }
    (exit_code, lines) = admit_changed("--max-entries 2", () => add_file("d/3", ""))
    expect exit_code == 1 and lines.last() == "The upload is admitted without its refused entries."
  })
}

test "a change to what's skipped isn't a change to the upload" with scenarios {
  with_tool(() => {
    for path in ["cache/1", "log"] { add_file(path, "") }
    (exit_code, lines) = admit_changed("--skip cache --skip log", () => {
      add_file("cache/2", "")
      io.open_to_write("up/log").add("more")
    })

    expect exit_code == 0 and lines.last() == "The upload is admitted."
  })
}

test "an entry that arrives beside a wrapper or in it is a change to the upload" with scenarios {
  with_tool(() => {
    add_file("PO-17/a", "1")
    (exit_code, lines) = admit_changed("--unwrap", () => add_file(each("late", "PO-17/late"), "2"))
    expect exit_code == 1 and lines.last() == changed_verdict
    expect stored() == ["job/", "job/a=1"]
  })
}

test "a match that's changed after inspection doesn't count, and the next gets its turn"
    with scenarios {
  with_tool(() => {
    add_files([("bulk", "1"), ("x.pdf", "2"), ("y.pdf", "3")])
    is_last_emptied = each(false, true)
    (exit_code, lines) = admit_changed("--require-any '*.pdf' --max-bytes 1", () => {
      io.open_to_write("up/x.pdf").resize(0)
      if is_last_emptied { io.open_to_write("up/y.pdf").resize(0) }
    })

    if is_last_emptied {
      expect exit_code == 3 and stored().is_empty()
    } else {
      expect exit_code == 1 and lines.has(`required any "*.pdf": 1 survived`)
      expect stored() == ["job/", "job/y.pdf=3"]
    }
  })
}

test "a required document that arrives late is missing, and the refusal says no more"
    with scenarios {
  with_tool(() => {
    (exit_code, lines) = admit_changed("--require spec", () => add_file("spec", ""))
    expect exit_code == 3 and stored().is_empty()
    expect lines.last() == "The upload is refused whole: a required document failed."
  })
}

test "a draft is private at every moment, whatever the umask" with scenarios {
  with_tool(() => {
    add_small_upload()
    main_host().edit_disk(disk => { disk.default_umask = 0 })
    (ended, modes) = at_each_operation(
      () => admit(),
      () => {
        drafts = io.list_names("store").filter(name => name != "job")
        drafts.map(name => file_details.metadata("store/{name}", false)?.mode)
      },
    )

    expect (modes else []).all(mode => mode == 0o700)
    expect ended.exit_code == 0 and stored() == small_tree
  })
}

test "an empty folder that takes the name at any moment isn't replaced" with scenarios {
  with_tool(() => {
    add_small_upload()
    (ended, took_name) = at_each_operation(
      () => admit(),
      () => {
        is_free = not io.exists("store/job")
        io.make_folders("store/job")
        is_free
      },
    )

    if took_name == true {
      expect ended.exit_code == 2 and ended.stdout == "" and stored() == ["job/"]
    } else {
      expect ended.exit_code == 0 and stored() == small_tree
    }
  })
}

test "a run waits a minute for a locked store, and then gives up" with scenarios {
  sim.set_max_delay(0ms)  // Only the lock takes any time.
  with_tool(() => {
    add_small_upload()
    _lock = io.lock("store/")
    started = Clock.monotonic()
    process = start_command("up store job")
    expect process.wait_for_exit(2m) == 2
    expect Clock.monotonic() - started == 1m + 20ms  // Inspection has a short wait of its own.
    expect process.stdout() == "" and stored().is_empty()
    expect process.stderr() == "admit: STORE is locked by another process\n"
  })
}

test "runs that wait for the store say nothing, and all go on once it's free" with scenarios {
  with_tool(() => {
    add_small_upload()
    lock = io.lock("store/")
    processes = [start_command("up store job"), start_command("up store next")]
    expect processes[0].wait_for_exit(59s) is none
    _ = take lock
    for process in processes {
      expect process.wait_for_exit(1s) == 0 and process.stderr() == ""
    }

    expect io.list_names("store") == ["job", "next"]
  })
}

test "a signal ends the wait for the store" with scenarios {
  with_tool(() => {
    _lock = io.lock("store/")
    process = start_command("up store job")
    expect process.wait_for_exit(5s) is none
    process.signal(:term)
    expect process.wait_for_exit(1s) == 143
    expect not process.stderr().contains("locked") and stored().is_empty()
  })
}

test "a shared lock on the store delays nothing" with scenarios {
  with_tool(() => {
    _lock = io.lock("store/", shared: true)
    expect start_command("up store job").wait_for_exit(1s) == 0
  })
}

test "clearing up removes old drafts and nothing else" with scenarios {
  with_tool(() => {
    for name in [".admitting", ".keep", "admitting-1f"] { io.make_folders("store/{name}") }
    io.make_folders("store/.admitting-1f/tree")
    expect admit().exit_code == 0
    expect stored() == [".admitting/", ".keep/", "admitting-1f/", "job/"]
  })
}

const in_draft = CommandResult { exit_code: 2, stderr: "admit: UPLOAD is in a draft in STORE\n" }

test "a killed run's draft can be rescued, but only into another store" with scenarios {
  with_tool(() => {
    add_stored_file(".admitting-1f2e/tree/a.pdf", "drawing\n")
    add_stored_file("old/.admitting-1f2e/b.pdf", "other\n")
    before = stored()
    expect run_command("store/.admitting-1f2e/tree store job") == in_draft
    expect stored() == before

    io.make_folders("rescue")
    expect run_command("store/.admitting-1f2e/tree rescue job").exit_code == 0
    expect io.read_text("rescue/job/a.pdf") == "drawing\n" and stored() == before

    expect run_command("store/old/.admitting-1f2e store job").exit_code == 0
    expect stored() == [
      "job/", "job/b.pdf=other\n", "old/", "old/.admitting-1f2e/",
      "old/.admitting-1f2e/b.pdf=other\n",
    ]
  })
}

// Where an upload can be, in and around the store. store/.admitting-link leads to `elsewhere`.
table Home        | path: Str                      | is_in_draft: Bool {
  draft           | "store/.admitting-1f"          | true
  draft_tree      | "store/.admitting-1f/tree"     | true
  below_tree      | "store/.admitting-1f/tree/d/e" | true
  only_the_prefix | "store/.admitting-"            | true
  shorter_name    | "store/.admitting"             | false
  admitted_tree   | "store/old"                    | false
  below_top       | "store/old/.admitting-1f"      | false
  other_store     | "store2/.admitting-1f/tree"    | false
  beside_store    | "store.admitting-1f"           | false
  elsewhere       | "elsewhere"                    | false
}

test "wherever UPLOAD is, and however it's spelled, a run leaves it as it was" with scenarios {
  with_tool(() => {
    home = each(Home.all)
    here = io.Folder.open_to_edit(".")
    here.make_folders(home.path)
    here.save("{home.path}/a", "1")
    add_stored_file(".admitting-2e/tree/b", "2")
    file_details.make_symlink(".", "alias")
    file_details.make_symlink("store", "shop")
    file_details.make_symlink("../elsewhere", "store/.admitting-link")

    everything = here.walk(enter: _ => true)
    before = (file_details.metadata_in(here, home.path)?.changed, here.list(home.path))
    (start, end) =
      each(("", ""), ("/here/", "/"), ("alias/", "/."), ("store/.admitting-2e/../../", ""))
    store = each("store", "/here//store/.", "shop", "store/.admitting-2e/..")
    _other_run = if each(false, true) { some(io.lock("store/", shared: true)) } else { none }
    ended = run_command("{start}{home.path}{end} {store} job")

    expect (file_details.metadata_in(here, home.path)?.changed, here.list(home.path)) == before
    if home.is_in_draft {
      expect ended == in_draft and here.walk(enter: _ => true) == everything
    } else {
      expect ended.exit_code == 0 and io.read_text("store/job/a") == "1"
    }
  })
}

test "two runs at once leave each other's drafts alone, and only one gets a name" with scenarios {
  with_tool(() => {
    add_small_upload()
    io.make_folders("other")
    io.save("other/b", "2")
    check_concurrent("up store job", each("other store job", "other store second"))
  })
}

type Attack =
  | file_to_link
  | file_to_pipe
  | file_to_hard_link
  | file_rewritten
  | folder_to_link
  | folder_to_pipe
  | folder_moved_out
  | folder_moved_deeper
  | hard_link_moved
  | link_to_outside
  | link_to_file

fn attack(kind: Attack) {
  match kind {
    :file_to_link | :file_to_pipe | :file_to_hard_link => io.remove("up/d/a")
    :folder_to_link | :folder_to_pipe | :folder_moved_out => io.rename("up/d", "moved")
    :link_to_outside | :link_to_file => io.remove("up/l")
    :file_rewritten | :folder_moved_deeper | :hard_link_moved => {}
  }

  match kind {
    :file_to_link => add_link("d/a", "../../private/a")
    :file_to_pipe => add_pipe("d/a")
    :file_to_hard_link => file_details.make_hard_link("private/a", "up/d/a")
    :file_rewritten => io.open_to_write("up/d/a").write_at(0, "2")
    :folder_to_link => add_link("d", "../private")
    :folder_to_pipe => add_pipe("d")
    :folder_moved_out => io.save("moved/a", "secret")

    // These two try to have one name of an outside file counted as both of them.
    :folder_moved_deeper => io.rename("up/d", "up/z/d")
    :hard_link_moved => io.rename("up/d/stolen", "up/z/stolen")
    :link_to_outside => add_link("l", "../private/a")
    :link_to_file => add_file("l", "2")
  }
}

test "an entry that's swapped at any moment lets nothing in from outside" with scenarios {
  set_time_limit(120s)
  with_tool(() => {
    add_small_upload()
    add_folder("z")
    io.make_folders("private")
    for name in ["a", "b"] { io.save("private/{name}", "secret") }
    file_details.make_hard_link("private/b", "up/d/stolen")

    // A required document that fails would hide what else got in, so try without one too.
    requires_link = each(false, true)
    options = if requires_link { "--require l" } else { "" }
    kind = each(Attack.all)
    (ended, _) = at_each_operation(() => admit(options), () => attack(kind), last: 180)

    tree = stored()
    expect not tree.any(line => line.contains("secret"))
    if ended.exit_code == 3 {
      expect requires_link and ended.stdout.contains(`required "l": FAILED`) and tree.is_empty()
      return
    }

    expect ended.exit_code is 0 | 1 and (ended.exit_code == 1) == ended.stdout.contains("refused  ")
    expect tree.any(line => line.starts_with("job/d/a=")) == ended.stdout.contains(`accepted "d/a"`)
    if requires_link { expect tree.has("job/l=1") or tree.has("job/l=2") }
  })
}

test "a folder that's swapped at any stage on a long path lets nothing in from outside"
    with scenarios {
  set_time_limit(120s)
  with_tool(() => {
    // The first 15 names are as many as Linux takes in one call.
    (chain, swapped_at) = (List.filled(17, "d".repeat(255)), each(1, 15, 16, 17))
    (above, below) = (chain[..swapped_at].join("/"), (chain[swapped_at..] + ["a"]).join("/"))
    add_file("{above}/{below}", "1")

    here = io.Folder.open_to_edit(".")
    is_linked = each(false, true)
    (ended, attacked) = at_each_operation(
      () => admit(),
      () => {
        here.rename("up/{above}", "moved")
        here.save("moved/{below}", "secret")
        here.make_folders("moved/{below}-secret")
        if is_linked { add_link(above, "/here/moved") }
      },
      last: 800,
      step: 5,
    )

    if attacked is none { expect ended.exit_code == 0 and stored().size == 19 }
    expect ended.exit_code is 0 | 1 and not ended.stdout.contains("secret")
    expect not stored().any(line => line.contains("secret"))
    expect stored().has("job/{above}/{below}=1")
      == ended.stdout.contains("accepted \"{above}/{below}\"")
  })
}

type Disguise = renamed_over | linked_over | link_turned | folder_renamed_over

// Tries to pass e/a off as d/a or as l.
fn put_on(disguise: Disguise) {
  match disguise {
    :renamed_over => io.rename("up/e/a", "up/d/a")
    :linked_over => {
      io.remove("up/d/a")
      add_link("d/a", "../e/a")
    }
    :link_turned => {
      io.remove("up/l")
      add_link("l", "e/a")
    }
    :folder_renamed_over => {
      io.rename("up/d", "away")
      io.rename("up/e", "up/d")
    }
  }
}

test "no swap at any moment gets in a file that was sent only under a path that's kept out"
    with scenarios {
  set_time_limit(120s)
  with_tool(() => {
    add_small_upload()
    add_file("e/a", "program")
    options = each("--allow d/a --allow l", "--skip e/a")
    disguise = each(Disguise.all)
    (ended, was_inspecting) = at_each_operation(
      () => admit(options),
      () => {
        put_on(disguise)
        io.list_names("store").is_empty()
      },
      last: 180,
    )

    expect ended.exit_code is 0 | 1

    // A file that's renamed before inspection has seen it counts as sent under its new path.
    if was_inspecting == true and disguise is :renamed_over | :folder_renamed_over { return }
    expect not stored().any(line => line.contains("program"))
  })
}

test "an upload that's itself swapped at any moment lets nothing in from outside" with scenarios {
  with_tool(() => {
    add_small_upload()
    io.make_folders("private/d")
    io.save("private/d/a", "secret")

    is_for_pipe = each(false, true)
    (ended, _) = at_each_operation(
      () => admit(),
      () => {
        io.rename("up", "moved")
        if is_for_pipe {
          file_details.make_pipe("up", 0o644)
        } else {
          file_details.make_symlink("private", "up")
        }
      },
    )

    // Moving a folder changes its stamp, so the last look may notice. Nothing is refused for it.
    if ended.stdout.lines().last() == changed_verdict {
      expect ended.exit_code == 1 and not ended.stdout.contains("refused  ")
    } else {
      expect ended.exit_code is 0 | 2
    }

    expect stored() == if ended.exit_code == 2 { [] } else { small_tree }
  })
}

test "a wrapper that's swapped at any moment lets nothing in from outside" with scenarios {
  with_tool(() => {
    add_file("PO-17/d/a", "1")
    io.make_folders("private/d")
    io.save("private/d/a", "secret")

    is_for_pipe = each(false, true)
    (ended, _) = at_each_operation(
      () => admit("--unwrap --require d/a"),
      () => {
        io.rename("up/PO-17", "moved")
        if is_for_pipe { add_pipe("PO-17") } else { add_link("PO-17", "../private") }
      },
    )

    if ended.exit_code == 3 {
      expect ended.stdout.contains(`required "d/a": FAILED`) and stored().is_empty()
    } else {
      expect ended.exit_code == if ended.stdout.lines().last() == changed_verdict { 1 } else { 0 }
      expect stored() == ["job/", "job/d/", "job/d/a=1"]
    }
  })
}
