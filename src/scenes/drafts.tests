// The hidden copies that killed runs leave: which are removed, counted as room, or spared.
import io
import system
import server/scenarios { main_host, read_file_bytes, run_command, write_file }
import ./helpers/machine {
  add_draft, add_file, blocks_in, chmod, is_new, limit_room, link, make_folders, names_on_disk,
  new_bytes, old_bytes, rights, set_free, symlink,
}
import ./helpers/running { printed, refusal, run_while_open, with_tool }

test "files that only look temporary are left alone" with scenarios {
  with_tool(() => {
    add_file("tmp-248537155-2277392687-3421962181-478116478", 9, 9)
    add_file("a", 1, 1)
    write_file("disk/.other.68b25b8fe9692db4.saving~", "someone else's")
    set_free(1)
    before = names_on_disk()
    expect run_command("apply new disk").exit_code == 1
    expect names_on_disk() == before

    write_file("new/.a.68b25b8fe9692db4.saving~", "half")
    expect refusal("apply new disk").ends_with("is named like an unfinished copy")
  })
}

test "a run that resumes with --room gains just what the abandoned drafts held" with scenarios {
  with_tool(() => {
    // A draft's name has only the start of a name that's this long.
    long = "é".repeat(120)
    add_file("etc/a", 7, 7)
    add_file(long, 7, 7)
    _ = add_draft("etc/a", 2)
    _ = add_draft(long, 3)
    left = [
      "won't fit: etc/a (needs 28.0 KiB, 4.0 KiB short)",
      "won't fit: {long} (needs 28.0 KiB, 4.0 KiB short)",
    ]
    expect run_command("plan new disk --room 4K")
      == printed(1, ["free: 24.0 KiB", left[0], left[1], "0 to replace, 0 already new, 2 left"])
    expect run_command("apply new disk --room 4K")
      == printed(1, [left[0], left[1], "0 replaced, 0 already new, 2 left"])
    expect names_on_disk() == ["disk/etc/a", "disk/{long}"]
  })
}

test "the draft of a file that isn't in the batch isn't counted as room" with scenarios {
  with_tool(() => {
    add_file("app", 2, 2)
    other = each("app.conf", "apple")
    write_file("disk/{other}", "x")
    draft = add_draft(other, 9)
    left = "won't fit: app (needs 8.0 KiB, 8.0 KiB short)"
    expect run_command("plan new disk --room 0")
      == printed(1, ["free: 0 B", left, "0 to replace, 0 already new, 1 left"])
    expect run_command("apply new disk --room 0")
      == printed(1, [left, "0 replaced, 0 already new, 1 left"])
    expect blocks_in(draft) == 9
  })
}

test "a draft frees nothing if it has another link, and counts once if two names could own it"
    with scenarios {
  with_tool(() => {
    long = "x".repeat(240)
    for name in ["a", "{long}1", "{long}2"] { add_file(name, 9, 9) }
    link(system.any_path(add_draft("a", 5)), "backup")
    _ = add_draft("{long}1", 2)
    expect run_command("plan new disk --room 0").stdout.starts_with("free: 8.0 KiB\n")
    expect run_command("apply new disk --room 0").stdout.count("28.0 KiB short") == 3
  })
}

test "a draft that can't be removed isn't counted as room" with scenarios {
  with_tool(() => {
    add_file("etc/a", 2, 2)
    add_file("b", 2, 2)
    draft = add_draft("etc/a", 9)
    chmod("disk/etc", 0o555)
    result = run_command("apply new disk --room 0")
    expect result.exit_code == 1 and result.stdout.starts_with("note: a draft may be left (")
    expect result.stdout.contains("won't fit: b (needs 8.0 KiB, 8.0 KiB short)")
    expect blocks_in(draft) == 9
  })
}

test "a hidden folder that somebody has filled is neither removed nor used" with scenarios {
  with_tool(() => {
    write_file("new/lib/a", "x")
    write_file("disk/.lib.folder.saving~/theirs", "y")
    expect run_command("apply new disk --create").exit_code == 1
    expect names_on_disk() == ["disk/.lib.folder.saving~/theirs"]
  })
}

test "a hidden copy that's listed too is counted once" with scenarios {
  with_tool(() => {
    add_file("a", 3, 3)
    write_file("gone", add_draft("a", 2).trim_prefix("disk/"))
    for command in ["plan", "apply"] {
      expect run_command("{command} new disk --remove gone --room 0").stdout
        .contains("4.0 KiB short")
    }

    expect names_on_disk() == ["disk/a"]
  })
}

test "the space that a killed run took comes back while that file's source is being written"
    with scenarios {
  with_tool(() => {
    for name in ["a", "b"] { add_file(name, 2, 2) }
    _ = add_draft("a", 2)
    expect run_while_open("new/a", :writing, "apply new disk --room 0").exit_code == 1
    expect is_new("b") and names_on_disk() == ["disk/a", "disk/b"]
  })
}

test "the space that a killed run took for a file comes back when it's skipped" with scenarios {
  with_tool(() => {
    add_file("conf", 2, 2)
    add_file("index", 9, 9)
    _ = add_draft("index", 2)
    batch = "new disk --skip index {limit_room(0, is_drill: each(false, true))}"
    expect run_command("plan {batch}").stdout.starts_with("free: 8.0 KiB\nreplace conf (")
    expect run_command("apply {batch}") == printed(0, [
      "replaced conf (needs 8.0 KiB, frees 8.0 KiB)",
      "skipped: index",
      "1 replaced, 0 already new, 1 skipped, 0 left",
    ])
    expect names_on_disk() == ["disk/conf", "disk/index"]
    expect read_file_bytes("disk/index") == old_bytes(9)
  })
}

test "the draft of a skipped file on another disk isn't counted as room" with scenarios {
  with_tool(() => {
    add_file("conf", 2, 2)
    add_file("mount/far", 9, 9)
    draft = add_draft("mount/far", 2)
    main_host().edit_disk(disk => disk.mount("disk/mount"))
    for command in ["plan", "apply"] {
      expect run_command("{command} new disk --skip mount/far --room 0").stdout
        .contains("won't fit: conf (needs 8.0 KiB, 8.0 KiB short)\nskipped: mount/far\n")
    }

    expect blocks_in(draft) == 2
  })
}

test "a hidden copy that's listed and skipped stays, so its file can't be copied" with scenarios {
  with_tool(() => {
    add_file("etc/a", 1, 1)
    add_file("a", 1, 1)
    draft = add_draft("etc/a", 2).trim_prefix("disk/")
    write_file("gone", draft)
    write_file("disk/etc/.a.0123456789abcdef.saving~", "a lookalike")
    command = "apply new disk --remove gone --skip {draft}"
    result = run_command(command)
    expect result.exit_code == 1 and is_new("a") and not is_new("etc/a")
    expect result.stdout.contains("failed: etc/a (that would change {draft}, which is skipped)\n")
    expect run_command("{command} --skip etc/a").exit_code == 0
    expect read_file_bytes("disk/{draft}") == new_bytes(2)

    main_host()
      .run_function(() => io.remove(system.any_path("disk/{draft}")) catch e { panic("{e}") })
    expect run_command(command).exit_code == 0 and is_new("etc/a")
  })
}

test "a hidden folder that's listed and skipped stays" with scenarios {
  with_tool(() => {
    write_file("new/lib/a", "x")
    make_folders("disk/.lib.folder.saving~")
    write_file("gone", ".lib.folder.saving~")
    result = run_command("apply new disk --create --remove gone --skip .lib.folder.saving~")
    expect result.exit_code == 1 and result.stdout.ends_with("1 skipped, 1 left\n")
    expect rights("disk/.lib.folder.saving~") is not none
  })
}

test "a hidden copy stays if a skipped link leads to it, or to its folder" with scenarios {
  with_tool(() => {
    add_file("etc/a", 1, 1)
    draft = add_draft("etc/a", 2)
    symlink(system.any_path(each(draft.trim_prefix("disk/"), "etc")), "disk/link")
    write_file("gone", "link")
    command = "apply new disk --remove gone --skip link"
    expect run_command(command).stdout.contains("etc/a (that would change link, which is skipped)")
    expect run_command("{command} --skip etc/a").exit_code == 0
    expect read_file_bytes(draft) == new_bytes(2)
  })
}
