// A signal stops a run soon, and leaves no draft.
import io
import sim
import server/scenarios { start_command }
import ../fixtures {
  add_file, add_folder, add_link, add_pipe, add_small_upload, small_tree, stored,
}
import ../main { with_tool }
import ../pausing { at_each_operation }

test "a signal at any moment leaves no draft" with scenarios {
  with_tool(() => {
    add_small_upload()
    process = start_command("up store job")
    _ = at_each_operation(() => process.wait_for_exit(1m), () => process.signal(:term))
    expect stored().is_empty() or stored() == small_tree
  })
}

test "after a signal at any moment, the run does little more than remove its draft" with scenarios {
  // Simulated listings take no time, so a signal that took any would be late.
  sim.set_max_delay(0ms)
  with_tool(() => {
    kind = each("folder", "file", "link", "pipe")
    for number in 0..30 {
      match kind {
        "folder" => add_folder("{number}/inner")
        "file" => add_file("{number}", "")
        "link" => add_link("{number}", "nothing")
        else => add_pipe("{number}")
      }
    }

    process = start_command("up store job")
    (_, signaled) = at_each_operation(
      () => process.wait_for_exit(1m),
      () => {
        process.signal(:term)
        (io.walk("store", _ => true).size, sim.file_operations())
      },
      last: 2000,
      step: 25,
    )

    (entries_in_store, operations_before) = signaled else return
    expect sim.file_operations() - operations_before <= 40 + 12 * entries_in_store
  })
}

test "a signal ends the wait for the store" with scenarios {
  with_tool(() => {
    _lock = io.lock("store/")
    process = start_command("up store job")
    expect process.wait_for_exit(5s) is none
    process.signal(:term)
    expect process.wait_for_exit(1s) == 143
    expect not process.stderr().contains("locked") and stored().is_empty()
  })
}
