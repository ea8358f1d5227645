// The store: publishing whole or not at all, its lock, and runs side by side.
import io
import sim
import server/scenarios { check_concurrent, main_host, run_command, start_command }
import ../fixtures { add_file, add_small_upload, small_tree, stored }
import ../main { admit, with_tool }
import ../pausing { at_each_operation }

test "nothing in the store is replaced, even an empty folder" with scenarios {
  with_tool(() => {
    add_file("a", "1")
    io.make_folders("store/job")
    ended = admit()
    expect ended.exit_code == 2 and ended.stdout == "" and ended.stderr.contains("store/job")
    expect stored() == ["job/"]
  })
}

test "a full disk admits nothing, and isn't blamed on the supplier" with scenarios {
  with_tool(() => {
    add_file("a", "12345")
    main_host().edit_disk(disk => { disk.free_bytes = 2 })
    ended = admit()
    expect ended.exit_code == 2 and ended.stdout == ""
    expect stored().is_empty()
  })
}

test "whatever fails, the tree is whole or absent, and the next run clears up" with scenarios {
  with_tool(() => {
    add_small_upload()
    var exit_code = 0
    simulate(() => { exit_code = admit().exit_code })
    if exit_code == 0 { main_host().power_loss() }

    if io.exists("store/job") {
      expect run_command("up store next").exit_code == 0
      io.remove_tree("store/next")
    } else {
      expect exit_code != 0
      expect admit().exit_code == 0
    }

    expect stored() == small_tree
  })
}

test "an empty folder that takes the name at any moment isn't replaced" with scenarios {
  with_tool(() => {
    add_small_upload()
    (ended, took_name) = at_each_operation(
      () => admit(),
      () => {
        is_free = not io.exists("store/job")
        io.make_folders("store/job")
        is_free
      },
    )

    if took_name == true {
      expect ended.exit_code == 2 and ended.stdout == "" and stored() == ["job/"]
    } else {
      expect ended.exit_code == 0 and stored() == small_tree
    }
  })
}

test "a run waits a minute for a locked store, and then gives up" with scenarios {
  sim.set_max_delay(0ms)  // Only the lock takes any time.
  with_tool(() => {
    add_small_upload()
    _lock = io.lock("store/")
    started = Clock.monotonic()
    process = start_command("up store job")
    expect process.wait_for_exit(2m) == 2
    expect Clock.monotonic() - started == 1m + 20ms  // Inspection has a short wait of its own.
    expect process.stdout() == "" and stored().is_empty()
    expect process.stderr() == "admit: STORE is locked by another process\n"
  })
}

test "runs that wait for the store say nothing, and all go on once it's free" with scenarios {
  with_tool(() => {
    add_small_upload()
    lock = io.lock("store/")
    processes = [start_command("up store job"), start_command("up store next")]
    expect processes[0].wait_for_exit(59s) is none
    _ = take lock
    for process in processes {
      expect process.wait_for_exit(1s) == 0 and process.stderr() == ""
    }

    expect io.list_names("store") == ["job", "next"]
  })
}

test "a shared lock on the store delays nothing" with scenarios {
  with_tool(() => {
    _lock = io.lock("store/", shared: true)
    expect start_command("up store job").wait_for_exit(1s) == 0
  })
}

test "two runs at once leave each other's drafts alone, and only one gets a name" with scenarios {
  with_tool(() => {
    add_small_upload()
    io.make_folders("other")
    io.save("other/b", "2")
    check_concurrent("up store job", each("other store job", "other store second"))
  })
}
