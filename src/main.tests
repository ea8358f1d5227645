// Runs the real main on a simulated machine. The tests of the command line are here, and those of
// each other subject have a file in end_to_end/.
import file_details
import io
import sim
import server/scenarios { CommandResult, check_concurrent, main_host, run_command, start_command }
import ./fixtures {
  add_file, add_folder, add_link, add_pipe, add_small_upload, add_stored_file, small_tree, stored,
}
import ./pausing { at_each_operation }

// Runs `scene` with the tool installed, an empty upload "up" and an empty store "store".
pub fn with_tool(scene: fn()) {
  scenarios.run(main, autostart: false, () => {
    io.make_folders("up")
    io.make_folders("store")
    scene()
  })
}

pub fn admit(options: Str = "") -> CommandResult { run_command("up store job {options}") }

test "nothing in the store is replaced, even an empty folder" with scenarios {
  with_tool(() => {
    add_file("a", "1")
    io.make_folders("store/job")
    ended = admit()
    expect ended.exit_code == 2 and ended.stdout == "" and ended.stderr.contains("store/job")
    expect stored() == ["job/"]
  })
}

test "a wrong command line admits nothing" with scenarios {
  with_tool(() => {
    add_folder("inner")
    ended = run_command(
      each(
        "up store",
        "none store job",
        "up none job",
        "up up job",
        "up up/inner job",
        "up store ../job",
        "up store a/b",
        "up store .admitting-1",
        "up store ''",
        "up store job --require ../a",
        "up store job --require /a",
        "up store job --require 'a\tb'",
        "up store job --max-bytes lots",
        "up store job --max-bytes=-1",
        "up store job --max-entries=-1",
      )
    )

    expect ended.exit_code == 2 and ended.stdout == "" and ended.stderr != ""
    expect stored().is_empty() and io.walk("up", _ => true).size == 1
  })
}

test "UPLOAD may be a folder but not a link, however it's spelled" with scenarios {
  with_tool(() => {
    add_file("a", "1")
    file_details.make_symlink("up", "link")
    (start, end) = (each("", "./", "/here/", "store/../"), each("", "/", "/.", "/./", "//./."))
    expect run_command("{start}link{end} store job").exit_code == 2 and stored().is_empty()
    expect run_command("{start}up{end} store job").exit_code == 0
    expect stored() == ["job/", "job/a=1"]
  })
}

test "a full disk admits nothing, and isn't blamed on the supplier" with scenarios {
  with_tool(() => {
    add_file("a", "12345")
    main_host().edit_disk(disk => { disk.free_bytes = 2 })
    ended = admit()
    expect ended.exit_code == 2 and ended.stdout == ""
    expect stored().is_empty()
  })
}

test "a wrong pattern admits nothing" with scenarios {
  with_tool(() => {
    add_file("a.pdf", "a\n")
    option = each("--skip", "--allow", "--require-any")
    ended = admit("{option} '{each("cache/", "", "/a", "a//b", ".", "../a", "a\tb")}'")
    expect ended.exit_code == 2 and ended.stdout == "" and ended.stderr.contains(option)
    expect stored().is_empty()
  })
}

test "whatever fails, the tree is whole or absent, and the next run clears up" with scenarios {
  with_tool(() => {
    add_small_upload()
    var exit_code = 0
    simulate(() => { exit_code = admit().exit_code })
    if exit_code == 0 { main_host().power_loss() }

    if io.exists("store/job") {
      expect run_command("up store next").exit_code == 0
      io.remove_tree("store/next")
    } else {
      expect exit_code != 0
      expect admit().exit_code == 0
    }

    expect stored() == small_tree
  })
}

test "a signal at any moment leaves no draft" with scenarios {
  with_tool(() => {
    add_small_upload()
    process = start_command("up store job")
    _ = at_each_operation(() => process.wait_for_exit(1m), () => process.signal(:term))
    expect stored().is_empty() or stored() == small_tree
  })
}

test "after a signal at any moment, the run does little more than remove its draft" with scenarios {
  // Simulated listings take no time, so a signal that took any would be late.
  sim.set_max_delay(0ms)
  with_tool(() => {
    kind = each("folder", "file", "link", "pipe")
    for number in 0..30 {
      match kind {
        "folder" => add_folder("{number}/inner")
        "file" => add_file("{number}", "")
        "link" => add_link("{number}", "nothing")
        else => add_pipe("{number}")
      }
    }

    process = start_command("up store job")
    (_, signaled) = at_each_operation(
      () => process.wait_for_exit(1m),
      () => {
        process.signal(:term)
        (io.walk("store", _ => true).size, sim.file_operations())
      },
      last: 2000,
      step: 25,
    )

    (entries_in_store, operations_before) = signaled else return
    expect sim.file_operations() - operations_before <= 40 + 12 * entries_in_store
  })
}

test "a draft is private at every moment, whatever the umask" with scenarios {
  with_tool(() => {
    add_small_upload()
    main_host().edit_disk(disk => { disk.default_umask = 0 })
    (ended, modes) = at_each_operation(
      () => admit(),
      () => {
        drafts = io.list_names("store").filter(name => name != "job")
        drafts.map(name => file_details.metadata("store/{name}", false)?.mode)
      },
    )

    expect (modes else []).all(mode => mode == 0o700)
    expect ended.exit_code == 0 and stored() == small_tree
  })
}

test "an empty folder that takes the name at any moment isn't replaced" with scenarios {
  with_tool(() => {
    add_small_upload()
    (ended, took_name) = at_each_operation(
      () => admit(),
      () => {
        is_free = not io.exists("store/job")
        io.make_folders("store/job")
        is_free
      },
    )

    if took_name == true {
      expect ended.exit_code == 2 and ended.stdout == "" and stored() == ["job/"]
    } else {
      expect ended.exit_code == 0 and stored() == small_tree
    }
  })
}

test "a run waits a minute for a locked store, and then gives up" with scenarios {
  sim.set_max_delay(0ms)  // Only the lock takes any time.
  with_tool(() => {
    add_small_upload()
    _lock = io.lock("store/")
    started = Clock.monotonic()
    process = start_command("up store job")
    expect process.wait_for_exit(2m) == 2
    expect Clock.monotonic() - started == 1m + 20ms  // Inspection has a short wait of its own.
    expect process.stdout() == "" and stored().is_empty()
    expect process.stderr() == "admit: STORE is locked by another process\n"
  })
}

test "runs that wait for the store say nothing, and all go on once it's free" with scenarios {
  with_tool(() => {
    add_small_upload()
    lock = io.lock("store/")
    processes = [start_command("up store job"), start_command("up store next")]
    expect processes[0].wait_for_exit(59s) is none
    _ = take lock
    for process in processes {
      expect process.wait_for_exit(1s) == 0 and process.stderr() == ""
    }

    expect io.list_names("store") == ["job", "next"]
  })
}

test "a signal ends the wait for the store" with scenarios {
  with_tool(() => {
    _lock = io.lock("store/")
    process = start_command("up store job")
    expect process.wait_for_exit(5s) is none
    process.signal(:term)
    expect process.wait_for_exit(1s) == 143
    expect not process.stderr().contains("locked") and stored().is_empty()
  })
}

test "a shared lock on the store delays nothing" with scenarios {
  with_tool(() => {
    _lock = io.lock("store/", shared: true)
    expect start_command("up store job").wait_for_exit(1s) == 0
  })
}

test "clearing up removes old drafts and nothing else" with scenarios {
  with_tool(() => {
    for name in [".admitting", ".keep", "admitting-1f"] { io.make_folders("store/{name}") }
    io.make_folders("store/.admitting-1f/tree")
    expect admit().exit_code == 0
    expect stored() == [".admitting/", ".keep/", "admitting-1f/", "job/"]
  })
}

const in_draft = CommandResult { exit_code: 2, stderr: "admit: UPLOAD is in a draft in STORE\n" }

test "a killed run's draft can be rescued, but only into another store" with scenarios {
  with_tool(() => {
    add_stored_file(".admitting-1f2e/tree/a.pdf", "drawing\n")
    add_stored_file("old/.admitting-1f2e/b.pdf", "other\n")
    before = stored()
    expect run_command("store/.admitting-1f2e/tree store job") == in_draft
    expect stored() == before

    io.make_folders("rescue")
    expect run_command("store/.admitting-1f2e/tree rescue job").exit_code == 0
    expect io.read_text("rescue/job/a.pdf") == "drawing\n" and stored() == before

    expect run_command("store/old/.admitting-1f2e store job").exit_code == 0
    expect stored() == [
      "job/", "job/b.pdf=other\n", "old/", "old/.admitting-1f2e/",
      "old/.admitting-1f2e/b.pdf=other\n",
    ]
  })
}

// Where an upload can be, in and around the store. store/.admitting-link leads to `elsewhere`.
table Home        | path: Str                      | is_in_draft: Bool {
  draft           | "store/.admitting-1f"          | true
  draft_tree      | "store/.admitting-1f/tree"     | true
  below_tree      | "store/.admitting-1f/tree/d/e" | true
  only_the_prefix | "store/.admitting-"            | true
  shorter_name    | "store/.admitting"             | false
  admitted_tree   | "store/old"                    | false
  below_top       | "store/old/.admitting-1f"      | false
  other_store     | "store2/.admitting-1f/tree"    | false
  beside_store    | "store.admitting-1f"           | false
  elsewhere       | "elsewhere"                    | false
}

test "wherever UPLOAD is, and however it's spelled, a run leaves it as it was" with scenarios {
  with_tool(() => {
    home = each(Home.all)
    here = io.Folder.open_to_edit(".")
    here.make_folders(home.path)
    here.save("{home.path}/a", "1")
    add_stored_file(".admitting-2e/tree/b", "2")
    file_details.make_symlink(".", "alias")
    file_details.make_symlink("store", "shop")
    file_details.make_symlink("../elsewhere", "store/.admitting-link")

    everything = here.walk(enter: _ => true)
    before = (file_details.metadata_in(here, home.path)?.changed, here.list(home.path))
    (start, end) =
      each(("", ""), ("/here/", "/"), ("alias/", "/."), ("store/.admitting-2e/../../", ""))
    store = each("store", "/here//store/.", "shop", "store/.admitting-2e/..")
    _other_run = if each(false, true) { some(io.lock("store/", shared: true)) } else { none }
    ended = run_command("{start}{home.path}{end} {store} job")

    expect (file_details.metadata_in(here, home.path)?.changed, here.list(home.path)) == before
    if home.is_in_draft {
      expect ended == in_draft and here.walk(enter: _ => true) == everything
    } else {
      expect ended.exit_code == 0 and io.read_text("store/job/a") == "1"
    }
  })
}

test "two runs at once leave each other's drafts alone, and only one gets a name" with scenarios {
  with_tool(() => {
    add_small_upload()
    io.make_folders("other")
    io.save("other/b", "2")
    check_concurrent("up store job", each("other store job", "other store second"))
  })
}
