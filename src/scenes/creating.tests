// Creating files, and the folders that they need.
import system { Disk }
import server/scenarios { main_host, read_file_bytes, run_command, write_file }
import ./helpers/machine {
  add_file, is_new, limit_room, make_folders, names_on_disk, new_bytes, rights, set_free, symlink,
}
import ./helpers/running { pause_at_each_operation, printed, run_beside, with_tool }

test "a missing file is created, with room that an earlier one made" with scenarios {
  with_tool(() => {
    add_file("app", 4, 1)
    write_file("new/added", new_bytes(2))
    write_file("new/huge", new_bytes(3))
    options = "--create {limit_room(1, is_drill: each(false, true))}"
    left = "won't fit: huge (needs 12.0 KiB, 4.0 KiB short)"
    expect run_command("plan new disk {options}") == printed(1, [
      "free: 4.0 KiB",
      "replace app (needs 4.0 KiB, frees 16.0 KiB)",
      "create added (needs 8.0 KiB)",
      left,
      "1 to replace, 1 to create, 0 to remove, 0 already done, 1 left",
    ])
    expect names_on_disk() == ["disk/app"]
    expect run_command("apply new disk {options}") == printed(1, [
      "replaced app (needs 4.0 KiB, frees 16.0 KiB)",
      "created added (needs 8.0 KiB)",
      left,
      "1 replaced, 1 created, 0 removed, 0 already done, 1 left",
    ])
    expect is_new("added") and names_on_disk() == ["disk/added", "disk/app"]

    set_free(3)
    expect run_command("apply new disk --create") == printed(0, [
      "created huge (needs 12.0 KiB)",
      "0 replaced, 1 created, 0 removed, 2 already done, 0 left",
    ])
  })
}

test "a file isn't created over a link or a folder, through one, or on another disk"
    with scenarios {
  with_tool(() => {
    for name in ["dangling", "file/a", "folder", "link/a", "mount/a"] {
      write_file("new/{name}", "x")
    }

    write_file("disk/file", "mine")
    for name in ["folder", "mount"] { make_folders("disk/{name}") }
    main_host().edit_disk(disk => disk.mount("disk/mount"))
    symlink("nowhere", "disk/dangling")
    symlink("folder", "disk/link")
    expect run_command("apply new disk --create") == printed(1, [
      "failed: dangling (disk/dangling: it's a symbolic link, which isn't followed)",
      "failed: file/a (disk/file/a: it isn't a folder)",
      "failed: folder (disk/folder: it's a folder)",
      "failed: link/a (disk/link: it's a symbolic link, which isn't followed)",
      "failed: mount/a (disk/mount/a: the two are on different disks)",
      "0 replaced, 0 created, 0 removed, 0 already done, 5 left",
    ])
    expect names_on_disk() == ["disk/file"]
  })
}

test "whenever another program takes a name, its file is left alone" with scenarios {
  set_time_limit(120s)
  with_tool(() => {
    add_file("first", 1, 1)
    write_file("new/second", new_bytes(1))
    write_file("order", "first -> second")
    process = scenarios.start_command("apply new disk --create --order order")
    (exit_code, is_taken) = pause_at_each_operation(
      150,
      () => process.wait_for_exit(1m),
      () => {
        // Before this line, the run may still take the other program's file for an original.
        if not process.stdout().contains("replaced first") or is_new("second") { return false }
        write_file("disk/second", "theirs")
        true
      },
    )

    expect names_on_disk() == ["disk/first", "disk/second"]
    if is_taken == true {
      expect exit_code == 1 and read_file_bytes("disk/second") == "theirs".bytes
      expect process.stdout().contains("failed: second (disk/second: it already exists)")
    } else {
      expect exit_code == 0 and is_new("second")
    }
  })
}

test "a folder is part of each file's need until it's made" with scenarios {
  with_tool(() => {
    make_folders("disk")
    make_folders("new/empty")
    for name in ["a", "b"] { write_file("new/lib/auth/{name}", new_bytes(1)) }
    expect run_command("plan new disk --create --room 24K") == printed(0, [
      "free: 24.0 KiB",
      "create lib/auth/a (needs 12.0 KiB)",
      "create lib/auth/b (needs 12.0 KiB)",
      "0 to replace, 2 to create, 0 to remove, 0 already done, 0 left",
    ])
    expect rights("disk/lib") is none
    write_file("order", "lib/auth/a -> lib/auth/b")
    expect run_command("apply new disk --create --order order --room {each("16K", "24K")}")
      == printed(0, [
        "created lib/auth/a (needs 12.0 KiB)",
        "created lib/auth/b (needs 4.0 KiB)",
        "0 replaced, 2 created, 0 removed, 0 already done, 0 left",
      ])
    expect is_new("lib/auth/a") and is_new("lib/auth/b") and rights("disk/empty") is none
  })
}

test "two files share a new folder in just the room that the three take" with scenarios {
  with_tool(() => {
    write_file("disk/keep", "mine\n")
    for name in ["a", "b"] { write_file("new/lib/{name}", "{name}\n") }
    write_file("order", "lib/a -> lib/b\n")
    expect run_command("apply new disk --create --order order --room 12K") == printed(0, [
      "created lib/a (needs 8.0 KiB)",
      "created lib/b (needs 4.0 KiB)",
      "0 replaced, 2 created, 0 removed, 0 already done, 0 left",
    ])
    expect is_new("lib/a") and is_new("lib/b") and read_file_bytes("disk/keep") == "mine\n".bytes
  })
}

test "once a folder is made, the rest is planned with what its files then need" with scenarios {
  with_tool(() => {
    make_folders("disk")
    for name in ["a", "b", "c"] { write_file("new/lib/deep/{name}", new_bytes(1)) }
    write_file("new/top", new_bytes(2))
    write_file("order", "lib/deep/a -> top")
    expect run_command("apply new disk --create --order order --room 20K") == printed(1, [
      "created lib/deep/a (needs 12.0 KiB)",
      "created lib/deep/b (needs 4.0 KiB)",
      "created lib/deep/c (needs 4.0 KiB)",
      "won't fit: top (needs 8.0 KiB, 8.0 KiB short)",
      "0 replaced, 3 created, 0 removed, 0 already done, 1 left",
    ])
  })
}

test "no folder is made for a file that won't fit, is held back or has changed" with scenarios {
  with_tool(() => {
    add_file("first", 1, 1)
    for (name, blocks) in [("big/a", 9), ("held/a", 1), ("changed/a", 1)] {
      write_file("new/{name}", new_bytes(blocks))
    }

    write_file("order", "big/a -> held/a\nfirst -> changed/a")
    var is_changed = false
    result = run_beside("apply new disk --create --order order --room 8K", process => {
      if is_changed or not is_new("first") { return }
      write_file("new/changed/a", "x")
      is_changed = true
    })

    expect result.stdout.ends_with("1 replaced, 0 created, 0 removed, 0 already done, 3 left\n")
    for folder in ["big", "held", "changed"] { expect rights("disk/{folder}") is none }
  })
}

test "the folder of a refused copy is counted once" with scenarios {
  with_tool(() => {
    make_folders("disk")
    write_file("new/lib/a", new_bytes(1))
    write_file("new/top", new_bytes(5))
    write_file("order", "lib/a -> top")
    Disk.reserve.answer_next(:failed(:full))
    expect run_command("apply new disk --create --order order --room 24K") == printed(1, [
      "note: the disk had no room for lib/a after all",
      "created lib/a (needs 4.0 KiB)",
      "won't fit: top (needs 20.0 KiB, 4.0 KiB short)",
      "0 replaced, 1 created, 0 removed, 0 already done, 1 left",
    ])
  })
}
