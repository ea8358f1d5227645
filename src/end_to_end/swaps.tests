// Entries that are swapped at any moment, to get in what should stay out.
import file_details
import io
import server/scenarios
import ../fixtures {
  add_file, add_folder, add_link, add_pipe, add_small_upload, small_tree, stored,
}
import ../main { admit, with_tool }
import ../pausing { at_each_operation, changed_verdict }

type Attack =
  | file_to_link
  | file_to_pipe
  | file_to_hard_link
  | file_rewritten
  | folder_to_link
  | folder_to_pipe
  | folder_moved_out
  | folder_moved_deeper
  | hard_link_moved
  | link_to_outside
  | link_to_file

fn attack(kind: Attack) {
  match kind {
    :file_to_link | :file_to_pipe | :file_to_hard_link => io.remove("up/d/a")
    :folder_to_link | :folder_to_pipe | :folder_moved_out => io.rename("up/d", "moved")
    :link_to_outside | :link_to_file => io.remove("up/l")
    :file_rewritten | :folder_moved_deeper | :hard_link_moved => {}
  }

  match kind {
    :file_to_link => add_link("d/a", "../../private/a")
    :file_to_pipe => add_pipe("d/a")
    :file_to_hard_link => file_details.make_hard_link("private/a", "up/d/a")
    :file_rewritten => io.open_to_write("up/d/a").write_at(0, "2")
    :folder_to_link => add_link("d", "../private")
    :folder_to_pipe => add_pipe("d")
    :folder_moved_out => io.save("moved/a", "secret")

    // These two try to have one name of an outside file counted as both of them.
    :folder_moved_deeper => io.rename("up/d", "up/z/d")
    :hard_link_moved => io.rename("up/d/stolen", "up/z/stolen")
    :link_to_outside => add_link("l", "../private/a")
    :link_to_file => add_file("l", "2")
  }
}

test "an entry that's swapped at any moment lets nothing in from outside" with scenarios {
  set_time_limit(120s)
  with_tool(() => {
    add_small_upload()
    add_folder("z")
    io.make_folders("private")
    for name in ["a", "b"] { io.save("private/{name}", "secret") }
    file_details.make_hard_link("private/b", "up/d/stolen")

    // A required document that fails would hide what else got in, so try without one too.
    requires_link = each(false, true)
    options = if requires_link { "--require l" } else { "" }
    kind = each(Attack.all)
    (ended, _) = at_each_operation(() => admit(options), () => attack(kind), last: 180)

    tree = stored()
    expect not tree.any(line => line.contains("secret"))
    if ended.exit_code == 3 {
      expect requires_link and ended.stdout.contains(`required "l": FAILED`) and tree.is_empty()
      return
    }

    expect ended.exit_code is 0 | 1 and (ended.exit_code == 1) == ended.stdout.contains("refused  ")
    expect tree.any(line => line.starts_with("job/d/a=")) == ended.stdout.contains(`accepted "d/a"`)
    if requires_link { expect tree.has("job/l=1") or tree.has("job/l=2") }
  })
}

test "a folder that's swapped at any stage on a long path lets nothing in from outside"
    with scenarios {
  set_time_limit(120s)
  with_tool(() => {
    // The first 15 names are as many as Linux takes in one call.
    (chain, swapped_at) = (List.filled(17, "d".repeat(255)), each(1, 15, 16, 17))
    (above, below) = (chain[..swapped_at].join("/"), (chain[swapped_at..] + ["a"]).join("/"))
    add_file("{above}/{below}", "1")

    here = io.Folder.open_to_edit(".")
    is_linked = each(false, true)
    (ended, attacked) = at_each_operation(
      () => admit(),
      () => {
        here.rename("up/{above}", "moved")
        here.save("moved/{below}", "secret")
        here.make_folders("moved/{below}-secret")
        if is_linked { add_link(above, "/here/moved") }
      },
      last: 800,
      step: 5,
    )

    if attacked is none { expect ended.exit_code == 0 and stored().size == 19 }
    expect ended.exit_code is 0 | 1 and not ended.stdout.contains("secret")
    expect not stored().any(line => line.contains("secret"))
    expect stored().has("job/{above}/{below}=1")
      == ended.stdout.contains("accepted \"{above}/{below}\"")
  })
}

type Disguise = renamed_over | linked_over | link_turned | folder_renamed_over

// Tries to pass e/a off as d/a or as l.
fn put_on(disguise: Disguise) {
  match disguise {
    :renamed_over => io.rename("up/e/a", "up/d/a")
    :linked_over => {
      io.remove("up/d/a")
      add_link("d/a", "../e/a")
    }
    :link_turned => {
      io.remove("up/l")
      add_link("l", "e/a")
    }
    :folder_renamed_over => {
      io.rename("up/d", "away")
      io.rename("up/e", "up/d")
    }
  }
}

test "no swap at any moment gets in a file that was sent only under a path that's kept out"
    with scenarios {
  set_time_limit(120s)
  with_tool(() => {
    add_small_upload()
    add_file("e/a", "program")
    options = each("--allow d/a --allow l", "--skip e/a")
    disguise = each(Disguise.all)
    (ended, was_inspecting) = at_each_operation(
      () => admit(options),
      () => {
        put_on(disguise)
        io.list_names("store").is_empty()
      },
      last: 180,
    )

    expect ended.exit_code is 0 | 1

    // A file that's renamed before inspection has seen it counts as sent under its new path.
    if was_inspecting == true and disguise is :renamed_over | :folder_renamed_over { return }
    expect not stored().any(line => line.contains("program"))
  })
}

test "an upload that's itself swapped at any moment lets nothing in from outside" with scenarios {
  with_tool(() => {
    add_small_upload()
    io.make_folders("private/d")
    io.save("private/d/a", "secret")

    is_for_pipe = each(false, true)
    (ended, _) = at_each_operation(
      () => admit(),
      () => {
        io.rename("up", "moved")
        if is_for_pipe {
          file_details.make_pipe("up", 0o644)
        } else {
          file_details.make_symlink("private", "up")
        }
      },
    )

    // Moving a folder changes its stamp, so the last look may notice. Nothing is refused for it.
    if ended.stdout.lines().last() == changed_verdict {
      expect ended.exit_code == 1 and not ended.stdout.contains("refused  ")
    } else {
      expect ended.exit_code is 0 | 2
    }

    expect stored() == if ended.exit_code == 2 { [] } else { small_tree }
  })
}

test "a wrapper that's swapped at any moment lets nothing in from outside" with scenarios {
  with_tool(() => {
    add_file("PO-17/d/a", "1")
    io.make_folders("private/d")
    io.save("private/d/a", "secret")

    is_for_pipe = each(false, true)
    (ended, _) = at_each_operation(
      () => admit("--unwrap --require d/a"),
      () => {
        io.rename("up/PO-17", "moved")
        if is_for_pipe { add_pipe("PO-17") } else { add_link("PO-17", "../private") }
      },
    )

    if ended.exit_code == 3 {
      expect ended.stdout.contains(`required "d/a": FAILED`) and stored().is_empty()
    } else {
      expect ended.exit_code == if ended.stdout.lines().last() == changed_verdict { 1 } else { 0 }
      expect stored() == ["job/", "job/d/", "job/d/a=1"]
    }
  })
}
