// Runs the real main on a simulated machine. The tests of the command line are here, and those of
// each other subject have a file in end_to_end/.
import file_details
import io
import server/scenarios { CommandResult, run_command }
import ./fixtures { add_file, add_folder, stored }

// Runs `scene` with the tool installed, an empty upload "up" and an empty store "store".
pub fn with_tool(scene: fn()) {
  scenarios.run(main, autostart: false, () => {
    io.make_folders("up")
    io.make_folders("store")
    scene()
  })
}

pub fn admit(options: Str = "") -> CommandResult { run_command("up store job {options}") }

test "a wrong command line admits nothing" with scenarios {
  with_tool(() => {
    add_folder("inner")
    ended = run_command(
      each(
        "up store",
        "none store job",
        "up none job",
        "up up job",
        "up up/inner job",
        "up store ../job",
        "up store a/b",
        "up store .admitting-1",
        "up store ''",
        "up store job --require ../a",
        "up store job --require /a",
        "up store job --require 'a\tb'",
        "up store job --max-bytes lots",
        "up store job --max-bytes=-1",
        "up store job --max-entries=-1",
      )
    )

    expect ended.exit_code == 2 and ended.stdout == "" and ended.stderr != ""
    expect stored().is_empty() and io.walk("up", _ => true).size == 1
  })
}

test "UPLOAD may be a folder but not a link, however it's spelled" with scenarios {
  with_tool(() => {
    add_file("a", "1")
    file_details.make_symlink("up", "link")
    (start, end) = (each("", "./", "/here/", "store/../"), each("", "/", "/.", "/./", "//./."))
    expect run_command("{start}link{end} store job").exit_code == 2 and stored().is_empty()
    expect run_command("{start}up{end} store job").exit_code == 0
    expect stored() == ["job/", "job/a=1"]
  })
}

test "a wrong pattern admits nothing" with scenarios {
  with_tool(() => {
    add_file("a.pdf", "a\n")
    option = each("--skip", "--allow", "--require-any")
    ended = admit("{option} '{each("cache/", "", "/a", "a//b", ".", "../a", "a\tb")}'")
    expect ended.exit_code == 2 and ended.stdout == "" and ended.stderr.contains(option)
    expect stored().is_empty()
  })
}
