// Replacing files in an order that makes room, and which files can be replaced at all.
import server/scenarios { main_host, read_file_bytes, run_command, write_file }
import ./helpers/machine {
  add_file, add_reserve, chmod, is_new, limit_room, link, old_bytes, set_free,
}
import ./helpers/running { printed, run_with_cue, with_tool }

test "a plan lets early files make room for later ones, and changes nothing" with scenarios {
  with_tool(() => {
    add_file("a", 8, 9)
    add_file("b", 10, 4)
    add_file("etc/c", 4, 1)
    set_free(1)
    expect run_command("plan new disk") == printed(0, [
      "free: 4.0 KiB",
      "replace etc/c (needs 4.0 KiB, frees 16.0 KiB)",
      "replace b (needs 16.0 KiB, frees 40.0 KiB)",
      "replace a (needs 36.0 KiB, frees 32.0 KiB)",
      "3 to replace, 0 already new, 0 left",
    ])
    expect not is_new("a") and not is_new("b") and not is_new("etc/c")
  })
}

test "a batch that fits only in one order is replaced, and a second run has nothing to do"
    with scenarios {
  with_tool(() => {
    add_file("a", 8, 9)
    add_file("b", 10, 4)
    add_file("etc/c", 4, 1)
    set_free(1)
    expect run_command("apply new disk") == printed(0, [
      "replaced etc/c (needs 4.0 KiB, frees 16.0 KiB)",
      "replaced b (needs 16.0 KiB, frees 40.0 KiB)",
      "replaced a (needs 36.0 KiB, frees 32.0 KiB)",
      "3 replaced, 0 already new, 0 left",
    ])
    expect is_new("a") and is_new("b") and is_new("etc/c")
    expect run_command("apply new disk") == printed(0, ["0 replaced, 3 already new, 0 left"])
  })
}

test "an original isn't given up for its own replacement, even a smaller one" with scenarios {
  with_tool(() => {
    add_file("a", 100, 2)
    set_free(1)
    expect run_command("apply new disk") == printed(1, [
      "won't fit: a (needs 8.0 KiB, 4.0 KiB short)",
      "0 replaced, 0 already new, 1 left",
    ])
    expect read_file_bytes("disk/a") == old_bytes(100)
  })
}

test "a read-only original is replaced too" with scenarios {
  with_tool(() => {
    add_file("a", 1, 1)
    chmod("disk/a", 0o444)
    expect run_command("apply new disk").exit_code == 0 and is_new("a")
  })
}

test "a file with no original on this disk fails, and holds back its followers" with scenarios {
  with_tool(() => {
    for name in ["after", "fine", "mount/far"] { add_file(name, 1, 1) }
    for name in ["new/absent", "new/folder", "disk/folder/inside"] { write_file(name, "x") }
    main_host().edit_disk(disk => disk.mount("disk/mount"))
    write_file("order", "absent -> after")
    set_free(1)
    expect run_command("plan new disk --order order") == printed(1, [
      "free: 4.0 KiB",
      "replace fine (needs 4.0 KiB, frees 4.0 KiB)",
      "failed: absent (disk/absent: no such file or folder)",
      "held back: after (must follow absent)",
      "failed: folder (disk/folder: it's a folder)",
      "failed: mount/far (disk/mount/far: the two are on different disks)",
      "1 to replace, 0 already new, 4 left",
    ])
  })
}

test "a folder that can't be read fails only its own files, even with a reserve to check"
    with scenarios {
  with_tool(() => {
    add_file("a", 1, 1)
    add_file("private/b", 1, 1)
    add_reserve(1)
    chmod("disk/private", 0)
    expect run_command("apply new disk --reserve spare") == printed(1, [
      "replaced a (needs 4.0 KiB, frees 4.0 KiB)",
      "reserve: whole at 8.0 KiB",
      "failed: private/b (disk/private/b: access is denied)",
      "1 replaced, 0 already new, 1 left",
    ])
  })
}

test "a file with another hard link frees nothing" with scenarios {
  with_tool(() => {
    add_file("linked", 10, 1)
    add_file("big", 5, 5)
    link("disk/linked", "backup")
    set_free(2)
    expect run_command("plan new disk") == printed(1, [
      "free: 8.0 KiB",
      "replace linked (needs 4.0 KiB, frees 0 B)",
      "won't fit: big (needs 20.0 KiB, 16.0 KiB short)",
      "1 to replace, 0 already new, 1 left",
    ])
  })
}

test "of two names for one file, the second to be replaced makes room" with scenarios {
  with_tool(() => {
    add_file("one", 10, 1)
    add_file("big", 8, 8)
    write_file("new/two", "2")
    link("disk/one", "disk/two")
    expect run_command("apply new disk {limit_room(2, is_drill: each(false, true))}").exit_code == 0
    expect is_new("one") and is_new("two") and is_new("big")
  })
}

test "a file that gets another hard link during the run frees nothing" with scenarios {
  with_tool(() => {
    add_file("a", 1, 1)
    add_file("b", 1, 1)
    add_file("linked", 10, 1)
    add_file("big", 8, 8)
    write_file("order", "a -> b -> linked")
    room = limit_room(1, is_drill: each(false, true))
    result = run_with_cue("apply new disk --order order {room}", "replaced", _ => {
      link("disk/linked", "backup")
    })

    expect result == printed(1, [
      "replaced a (needs 4.0 KiB, frees 4.0 KiB)",
      "replaced b (needs 4.0 KiB, frees 4.0 KiB)",
      "replaced linked (needs 4.0 KiB, frees 0 B)",
      "won't fit: big (needs 32.0 KiB, 32.0 KiB short)",
      "3 replaced, 0 already new, 1 left",
    ])
  })
}
