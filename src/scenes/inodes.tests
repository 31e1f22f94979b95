// Disks that have no free inodes.
import unix
import server/scenarios { run_command, write_file }
import ./helpers/machine {
  add_draft, add_file, add_obsolete, add_reserve, is_new, link, make_folders, names_on_disk,
  new_bytes, set_free, use_up_inodes,
}
import ./helpers/running { apply_with_late_space, printed, with_few_inodes, with_tool }

test "a disk with no free inodes isn't given any reserve" with scenarios {
  with_tool(() => {
    add_file("a", 2, 2)
    add_reserve(10)
    no_inodes = unix.DiskSpace { total: 1 << 20, free: 0, available: 0, files: 99, files_free: 0 }
    for _ in 0..3 { unix.FileInfo.disk_space.answer_next(:ok(no_inodes)) }
    expect run_command("apply new disk --reserve spare") == printed(1, [
      "stopped: the disk has no free inodes, and each copy needs one",
      "reserve: whole at 44.0 KiB",
      "not reached: a",
      "0 replaced, 0 already new, 1 left",
    ])
  })
}

test "a plan says that a disk with no free inodes will stop the run" with scenarios {
  with_tool(() => {
    add_file("a", 2, 2)
    use_up_inodes()
    expect run_command("plan new disk") == printed(1, [
      "free: 1.0 MiB",
      "stopped: the disk has no free inodes, and each copy needs one",
      "not reached: a",
      "0 to replace, 0 already new, 1 left",
    ])

    // The run would remove this first, and have its inode.
    _ = add_draft("a", 1)
    use_up_inodes()
    expect run_command("plan new disk").exit_code == 0
  })
}

test "with no free inodes, plan and apply end alike" (is_new_already: Bool, has_reserve: Bool)
    with scenarios {
  with_tool(() => {
    add_file("a", 0, if is_new_already { 0 } else { 2 })
    add_reserve(1)
    options = if has_reserve { "--reserve spare" } else { "" }
    for command in ["plan", "apply"] {
      use_up_inodes()
      result = run_command("{command} new disk {options}")
      expect result.exit_code == if is_new_already { 0 } else { 1 }
      expect result.stdout.contains("no free inodes") == not is_new_already
    }
  })
}

test "with no free inodes, a removal goes ahead and gives the others one" with scenarios {
  with_few_inodes(() => {
    add_file("a", 1, 1)
    add_obsolete([("slow", 1)])
    add_reserve(0)
    set_free(0)
    expect run_command("plan new disk --remove gone").exit_code == 0
    result = if each(false, true) {
      apply_with_late_space("--remove gone")
    } else {
      run_command("apply new disk --remove gone")
    }

    expect result.exit_code == 0 and is_new("a") and names_on_disk() == ["disk/a"]
  })
}

test "with no free inodes, the run stops if the removals that are ready give none" with scenarios {
  with_few_inodes(() => {
    add_file("a", 1, 1)
    add_obsolete([("first", 1), ("second", 1), ("last", 1)])
    for name in ["first", "second"] { link("disk/{name}", "./{name}") }
    write_file("gone", "first\nabsent\nsecond\nlast")
    write_file("order", "first -> absent -> second\na -> last")
    add_reserve(9)
    set_free(0)
    batch = "new disk --remove gone --order order --reserve spare"
    ending: List<Text> = [
      "stopped: the disk has no free inodes, and each copy needs one",
      "reserve: whole at 40.0 KiB",
      "not reached: a",
      "held back: last (must follow a)",
    ]
    expect run_command("plan {batch}") == printed(
      1,
      ["free: 0 B", "remove first (frees 0 B)", "remove second (frees 0 B)"]
        + ending
        + ["0 to replace, 0 to create, 2 to remove, 1 already done, 2 left"],
    )
    expect run_command("apply {batch}") == printed(
      1,
      ["removed first (frees 0 B)", "removed second (frees 0 B)"]
        + ending
        + ["0 replaced, 0 created, 2 removed, 1 already done, 2 left"],
    )
  })
}

test "when creations use up the inodes, the run stops and spends nothing" with scenarios {
  with_few_inodes(() => {
    make_folders("disk")
    for name in ["a", "b"] { write_file("new/{name}", new_bytes(1)) }
    write_file("order", "a -> b")
    add_reserve(9)
    set_free(1)
    expect run_command("apply new disk --create --order order --reserve spare") == printed(1, [
      "created a (needs 4.0 KiB)",
      "stopped: the disk has no free inodes, and each copy needs one",
      "reserve: whole at 40.0 KiB",
      "not reached: b",
      "0 replaced, 1 created, 0 removed, 0 already done, 1 left",
    ])
  })
}
