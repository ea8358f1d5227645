// Drafts: who can see them, clearing them up, and an UPLOAD that's inside one.
import file_details
import io
import server/scenarios { CommandResult, main_host, run_command }
import ../fixtures { add_small_upload, add_stored_file, small_tree, stored }
import ../main { admit, with_tool }
import ../pausing { at_each_operation }

test "a draft is private at every moment, whatever the umask" with scenarios {
  with_tool(() => {
    add_small_upload()
    main_host().edit_disk(disk => { disk.default_umask = 0 })
    (ended, modes) = at_each_operation(
      () => admit(),
      () => {
        drafts = io.list_names("store").filter(name => name != "job")
        drafts.map(name => file_details.metadata("store/{name}", false)?.mode)
      },
    )

    expect (modes else []).all(mode => mode == 0o700)
    expect ended.exit_code == 0 and stored() == small_tree
  })
}

test "clearing up removes old drafts and nothing else" with scenarios {
  with_tool(() => {
    for name in [".admitting", ".keep", "admitting-1f"] { io.make_folders("store/{name}") }
    io.make_folders("store/.admitting-1f/tree")
    expect admit().exit_code == 0
    expect stored() == [".admitting/", ".keep/", "admitting-1f/", "job/"]
  })
}

const in_draft = CommandResult { exit_code: 2, stderr: "admit: UPLOAD is in a draft in STORE\n" }

test "a killed run's draft can be rescued, but only into another store" with scenarios {
  with_tool(() => {
    add_stored_file(".admitting-1f2e/tree/a.pdf", "drawing\n")
    add_stored_file("old/.admitting-1f2e/b.pdf", "other\n")
    before = stored()
    expect run_command("store/.admitting-1f2e/tree store job") == in_draft
    expect stored() == before

    io.make_folders("rescue")
    expect run_command("store/.admitting-1f2e/tree rescue job").exit_code == 0
    expect io.read_text("rescue/job/a.pdf") == "drawing\n" and stored() == before

    expect run_command("store/old/.admitting-1f2e store job").exit_code == 0
    expect stored() == [
      "job/", "job/b.pdf=other\n", "old/", "old/.admitting-1f2e/",
      "old/.admitting-1f2e/b.pdf=other\n",
    ]
  })
}

// Where an upload can be, in and around the store. store/.admitting-link leads to `elsewhere`.
table Home        | path: Str                      | is_in_draft: Bool {
  draft           | "store/.admitting-1f"          | true
  draft_tree      | "store/.admitting-1f/tree"     | true
  below_tree      | "store/.admitting-1f/tree/d/e" | true
  only_the_prefix | "store/.admitting-"            | true
  shorter_name    | "store/.admitting"             | false
  admitted_tree   | "store/old"                    | false
  below_top       | "store/old/.admitting-1f"      | false
  other_store     | "store2/.admitting-1f/tree"    | false
  beside_store    | "store.admitting-1f"           | false
  elsewhere       | "elsewhere"                    | false
}

test "wherever UPLOAD is, and however it's spelled, a run leaves it as it was" with scenarios {
  with_tool(() => {
    home = each(Home.all)
    here = io.Folder.open_to_edit(".")
    here.make_folders(home.path)
    here.save("{home.path}/a", "1")
    add_stored_file(".admitting-2e/tree/b", "2")
    file_details.make_symlink(".", "alias")
    file_details.make_symlink("store", "shop")
    file_details.make_symlink("../elsewhere", "store/.admitting-link")

    everything = here.walk(enter: _ => true)
    before = (file_details.metadata_in(here, home.path)?.changed, here.list(home.path))
    (start, end) =
      each(("", ""), ("/here/", "/"), ("alias/", "/."), ("store/.admitting-2e/../../", ""))
    store = each("store", "/here//store/.", "shop", "store/.admitting-2e/..")
    _other_run = if each(false, true) { some(io.lock("store/", shared: true)) } else { none }
    ended = run_command("{start}{home.path}{end} {store} job")

    expect (file_details.metadata_in(here, home.path)?.changed, here.list(home.path)) == before
    if home.is_in_draft {
      expect ended == in_draft and here.walk(enter: _ => true) == everything
    } else {
      expect ended.exit_code == 0 and io.read_text("store/job/a") == "1"
    }
  })
}
