// These tests run the real main on a simulated machine.
import server/scenarios { CommandResult, run_command }
import ./fixtures { add_file, add_folder, add_pipe, set_mode }

fn with_tool(scene: fn()) { scenarios.run(main, autostart: false, scene) }

test "the report says what was accepted, repaired and refused" with scenarios {
  with_tool(() => {
    add_file("docs/spec.pdf", "spec")
    add_file("docs.txt", "")
    add_file("run.sh", "boom")
    set_mode("run.sh", 0o4757)
    add_pipe("docs/a\naccepted")
    expect run_command("up") == CommandResult {
      exit_code: 1,
      stdout: """
        accepted "docs/"
        refused  "docs/a\\x0aaccepted": it's a named pipe
        accepted "docs/spec.pdf"
        accepted "docs.txt"
        repaired "run.sh": no longer setuid, executable, world-writable

        3 accepted, 1 repaired, 1 refused.

        """,
    }
  })
}
