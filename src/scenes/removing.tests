// Removing the files that are listed as obsolete, and refusing a list that isn't safe.
import io
import server/scenarios { main_host, read_file_bytes, run_command, write_file }
import ./helpers/machine {
  add_file, add_obsolete, add_reserve, block, chmod, is_new, limit_room, link, make_folders,
  names_on_disk, new_bytes, old_bytes, rights, symlink,
}
import ./helpers/running {
  printed, refusal, run_beside, with_tool, with_tool_on_links, words_after,
}

test "a release replaces, creates and removes, and a second run has nothing to do" with scenarios {
  with_tool(() => {
    add_file("app", 2, 2)
    write_file("new/lib/v2", new_bytes(2))
    add_obsolete([("lib/v1", 2), ("dump", 3)])
    write_file("order", "lib/v2 -> app -> lib/v1\n")
    batch = "new disk --create --remove gone --order order"
    room = limit_room(1, is_drill: each(false, true))
    expect run_command("plan {batch} {room}") == printed(0, [
      "free: 4.0 KiB",
      "remove dump (frees 12.0 KiB)",
      "create lib/v2 (needs 8.0 KiB)",
      "replace app (needs 8.0 KiB, frees 8.0 KiB)",
      "remove lib/v1 (frees 8.0 KiB)",
      "1 to replace, 1 to create, 2 to remove, 0 already done, 0 left",
    ])
    expect names_on_disk() == ["disk/app", "disk/dump", "disk/lib/v1"]
    expect run_command("apply {batch} {room}") == printed(0, [
      "removed dump (frees 12.0 KiB)",
      "created lib/v2 (needs 8.0 KiB)",
      "replaced app (needs 8.0 KiB, frees 8.0 KiB)",
      "removed lib/v1 (frees 8.0 KiB)",
      "1 replaced, 1 created, 2 removed, 0 already done, 0 left",
    ])
    expect names_on_disk() == ["disk/app", "disk/lib/v2"] and is_new("app") and is_new("lib/v2")
    expect run_command("apply {batch} --room 0")
      == printed(0, ["0 replaced, 0 created, 0 removed, 4 already done, 0 left"])
  })
}

test "an empty list still gives the longer last line" with scenarios {
  with_tool(() => {
    add_file("a", 0, 0)
    write_file("gone", "")
    expect run_command("apply new disk --remove gone")
      == printed(0, ["0 replaced, 0 created, 0 removed, 1 already done, 0 left"])
    expect refusal("apply new disk --remove nothing") == "nothing: no such file or folder"
  })
}

test "only a regular file on this disk is removed, and no link is followed" with scenarios {
  with_tool(() => {
    add_obsolete([("mount/far", 1), ("real/a", 1), ("file", 1), ("shut/a", 1)])
    make_folders("disk/empty")
    add_reserve(1)
    main_host().edit_disk(disk => disk.mount("disk/mount"))
    symlink("real", "disk/link")
    chmod("disk/shut", 0)
    long = "x".repeat(300)
    failing: List<Text> = ["./", "empty", "file/", "link", "link/a", "mount/far", "shut/a", long]
    write_file("gone", (failing + ["file/a", "file/a/b", "nowhere/a"]).join("\n"))
    before = names_on_disk()
    result = run_command("apply new disk --remove gone --reserve spare {each("", "--create")}")
    expect result.exit_code == 1 and words_after("failed: ", result.stdout) == failing
    expect result.stdout.ends_with("0 replaced, 0 created, 0 removed, 3 already done, 8 left\n")
    expect names_on_disk() == before
    expect rights("disk/empty") is not none and rights("disk/link") is not none
  })
}

test "a listed folder fails, and only its listed file is removed" with scenarios {
  with_tool(() => {
    for path in ["disk/app", "new/app"] { write_file(path, "same\n") }
    for name in ["a", "b"] { write_file("disk/logs/{name}", old_bytes(1)) }
    write_file("gone", "logs\nlogs//a\n")
    expect run_command("apply new disk --remove gone --room 0") == printed(1, [
      "removed logs/a (frees 4.0 KiB)",
      "failed: logs (disk/logs: it's a folder)",
      "0 replaced, 0 created, 1 removed, 1 already done, 1 left",
    ])
    expect names_on_disk() == ["disk/app", "disk/logs/b"]
  })
}

test "a file that can't be read is still removed, and a folder that can't be fails only its own"
    with scenarios {
  with_tool(() => {
    add_obsolete([("a", 1), ("drop/b", 1)])
    write_file("gone", "a\ndrop/{each("b", "absent")}")
    chmod("disk/a", 0)
    chmod("disk/drop", 0o100)
    result = run_command("apply new disk --remove gone")
    expect result.stdout.starts_with("removed a (frees 4.0 KiB)\nfailed: drop/")
  })
}

test "a listed file that goes or becomes a folder during the run isn't removed" with scenarios {
  with_tool(() => {
    add_file("first", 1, 1)
    add_obsolete([("old", 1)])
    write_file("order", "first -> old")
    var is_changed = false
    becomes_folder = each(false, true)
    result = run_beside("apply new disk --remove gone --order order", _ => {
      if is_changed or not is_new("first") { return }
      main_host().run_function(() => io.remove("disk/old", durable: false) catch e { panic("{e}") })
      if becomes_folder {
        main_host().edit_disk(disk => disk.folders["disk/old"] = true)
      }

      is_changed = true
    })

    expect result.stdout.ends_with(
      if becomes_folder {
        "failed: old (disk/old: it's a folder)\n1 replaced, 0 created, 0 removed, 0 already done, 1 left\n"
      } else {
        "1 replaced, 0 created, 0 removed, 1 already done, 0 left\n"
      }
    )
  })
}

test "a removed file with another hard link frees nothing" with scenarios {
  with_tool(() => {
    add_file("big", 5, 5)
    add_obsolete([("linked", 9)])
    link("disk/linked", "backup")
    options = "--remove gone {limit_room(0, is_drill: each(false, true))}"
    for (command, verb) in [("plan", "remove"), ("apply", "removed")] {
      expect run_command("{command} new disk {options}").stdout
        .contains("{verb} linked (frees 0 B)\nwon't fit: big (needs 20.0 KiB, 20.0 KiB short)\n")
    }

    expect read_file_bytes("backup") == old_bytes(9)
  })
}

test "nothing is spent where removals could make the room, even of two names for one file"
    with scenarios {
  with_tool(() => {
    add_file("a", 4, 4)
    add_obsolete([("one", 4)])
    link("disk/one", "disk/two")
    write_file("gone", "one\ntwo")
    add_reserve(9)
    room = limit_room(0, is_drill: each(false, true))
    expect run_command("apply new disk --remove gone --reserve spare {room}") == printed(0, [
      "removed one (frees 0 B)",
      "removed two (frees 16.0 KiB)",
      "replaced a (needs 16.0 KiB, frees 16.0 KiB)",
      "reserve: whole at 40.0 KiB",
      "1 replaced, 0 created, 2 removed, 0 already done, 0 left",
    ])
  })
}

test "what a removal frees pays the reserve back" with scenarios {
  with_tool(() => {
    write_file("new/plugins/auth/main", new_bytes(1))
    add_obsolete([("auth", 1)])
    write_file("order", "plugins/auth/main -> auth\n")
    add_reserve(3)
    expect run_command(
      "apply new disk --create --remove gone --order order --reserve spare --room 0"
    )
      == printed(3, [
        "spending 12.0 KiB of the reserve",
        "created plugins/auth/main (needs 12.0 KiB)",
        "removed auth (frees 4.0 KiB)",
        "reserve: 8.0 KiB of 16.0 KiB is owed",
        "0 replaced, 1 created, 1 removed, 0 already done, 0 left",
      ])
    expect names_on_disk() == ["disk/plugins/auth/main"] and is_new("plugins/auth/main")
  })
}

test "a removal goes ahead even if a copy has taken more than the given room" with scenarios {
  with_tool(() => {
    // Each copy takes a block more than its size here, as for an index of its extents.
    make_folders("disk")
    write_file("new/a", new_bytes(1))
    add_obsolete([("old", 3)])
    write_file("order", "a -> old")
    var is_grown = false
    result = run_beside("apply new disk --create --remove gone --order order --room 4K", _ => {
      main_host().edit_disk(disk => {
        draft = disk.files.keys().first_where(name => name.ends_with(".saving~")) else return
        if disk.files[draft].size == block and not replace(edit is_grown, true) {
          disk.files[draft] = new_bytes(2)
        }
      })
    })

    expect is_grown and result.exit_code == 0 and names_on_disk() == ["disk/a"]
  })
}

test "a list that names something precious is refused, with nothing changed" with scenarios {
  with_tool(() => {
    for name in ["app.conf", "lib/a"] { write_file("disk/new/{name}", "new") }
    for name in ["app.conf", "dump", "lib/a", "order"] { write_file("disk/{name}", "# old") }
    write_file("disk/spare", List.filled(2 * block, u8(0)))
    symlink("disk/order", "alias")
    (name, shown) = each(
      ("/here/disk/dump", "/here/disk/dump"),
      ("lib/../dump", "lib/../dump"),
      ("./app.conf", "app.conf"),
      ("lib//a", "lib/a"),
      ("lib", "lib"),
      ("lib/", "lib/"),
      ("new", "new"),
      ("new/lib/a", "new/lib/a"),
      ("new/absent", "new/absent"),
      ("spare", "spare"),
      ("order", "order"),
      ("gone", "gone"),
    )
    write_file("disk/gone", "dump\n{name}\n")
    before = names_on_disk()
    options = "--create --remove disk/gone --order alias --reserve disk/spare"
    expect refusal("{each("plan", "apply")} disk/new disk {options}")
      .words()
      .any(word => { word.trim_suffix(",") == shown })
    expect names_on_disk() == before and read_file_bytes("disk/app.conf") == "# old".bytes
  })
}

test "another spelling of an original's name can't be listed, but another link can" with scenarios {
  is_spelling = each(false, true)
  tool = "apply new disk --remove gone --order order"
  with_tool_on_links(is_spelling, () => {
    add_file("readme", 1, 1)
    link("disk/readme", "disk/README")
    write_file("gone", "README")
    write_file("order", "readme -> README")
    if is_spelling {
      expect refusal(tool).starts_with("README can't be listed")
    } else {
      expect run_command(tool).exit_code == 0 and names_on_disk() == ["disk/readme"]
    }
  })
}
