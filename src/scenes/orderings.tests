// What a required ordering holds back, among files of all three kinds.
import server/scenarios { main_host, run_command, write_file }
import ./helpers/machine {
  add_file, add_obsolete, blocks_in, is_new, names_on_disk, new_bytes, rights, set_free,
}
import ./helpers/running { printed, with_tool }

test "an ordering holds across a file that's already new" with scenarios {
  with_tool(() => {
    add_file("first", 9, 9)
    add_file("same", 0, 0)
    add_file("third", 20, 1)
    write_file("order", "first -> same -> third")
    set_free(2)
    expect run_command("plan new disk --order order") == printed(1, [
      "free: 8.0 KiB",
      "won't fit: first (needs 36.0 KiB, 28.0 KiB short)",
      "held back: third (must follow first)",
      "0 to replace, 1 already new, 2 left",
    ])
  })
}

test "a file that's new already but can't be synced holds back its followers" with scenarios {
  with_tool(() => {
    add_file("first", 0, 0)
    add_file("second", 1, 1)
    write_file("order", "first -> second")
    main_host().edit_disk(disk => disk.failing_syncs = 1)
    result = run_command("apply new disk --order order")
    expect result.exit_code == 1 and result.stdout.starts_with("failed: first (")
    expect result.stdout.contains("held back: second (must follow first)") and not is_new("second")
  })
}

test "an ordering keeps an obsolete file until its successor is in place" with scenarios {
  with_tool(() => {
    write_file("new/v2", new_bytes(2))
    add_obsolete([("v1", 2)])
    write_file("order", "v2 -> v1\n")
    expect run_command("apply new disk --create --remove gone --order order --room 4K")
      == printed(1, [
        "won't fit: v2 (needs 8.0 KiB, 4.0 KiB short)",
        "held back: v1 (must follow v2)",
        "0 replaced, 0 created, 0 removed, 0 already done, 2 left",
      ])
    expect names_on_disk() == ["disk/v1"]
  })
}

test "an ordering holds through a listed file that isn't there" with scenarios {
  with_tool(() => {
    write_file("new/a", new_bytes(1))
    add_obsolete([("old", 1), ("logs/run 1", 1)])
    write_file("gone", "# obsolete\n  ./logs/run 1 \n\nold\nabsent\nlogs/run 1\n")
    write_file("order", "a -> absent -> old\n")
    expect run_command("apply new disk --remove gone --order order --room 0") == printed(1, [
      "removed logs/run 1 (frees 4.0 KiB)",
      "failed: a (disk/a: no such file or folder)",
      "held back: old (must follow a)",
      "0 replaced, 0 created, 1 removed, 1 already done, 2 left",
    ])
    expect names_on_disk() == ["disk/old"] and rights("disk/logs") is not none
  })
}

test "a removal that can't be synced holds back its followers, but its room is used"
    with scenarios {
  with_tool(() => {
    add_file("after", 1, 1)
    add_file("other", 2, 2)
    add_obsolete([("old", 2)])
    write_file("order", "old -> after")
    main_host().edit_disk(disk => disk.failing_syncs = 1)
    result = run_command("apply new disk --remove gone --order order --room 0")
    expect result.exit_code == 1 and result.stdout.contains("held back: after (must follow old)")
    expect is_new("other") and not is_new("after")
  })
}

test "a skipped file holds back its followers, unless it's new already" with scenarios {
  with_tool(() => {
    for name in ["app", "schema"] { add_file(name, 1, 1) }
    add_obsolete([("v1", 1)])
    write_file("order", "schema -> app -> v1")
    batch = "new disk --remove gone --order order --skip schema"
    for command in ["plan", "apply"] {
      result = run_command("{command} {batch}")
      expect result.exit_code == 1 and result.stdout.ends_with("1 skipped, 2 left\n")
      expect result.stdout.contains(
        "skipped: schema\nheld back: app (must follow schema)\nheld back: v1 (must follow app)\n"
      )
    }

    expect run_command("apply {batch} --skip app --skip v1").exit_code == 0
    expect not is_new("app") and blocks_in("disk/v1") == 1
    write_file("disk/schema", new_bytes(1))
    expect run_command("apply {batch}").exit_code == 0
    expect is_new("app") and names_on_disk() == ["disk/app", "disk/schema"]
  })
}

test "an ordering holds from a skipped file across ones that are new or gone already"
    with scenarios {
  with_tool(() => {
    for name in ["first", "last"] { add_file(name, 1, 1) }
    add_file("same", 0, 0)
    write_file("gone", "absent")
    write_file("order", "first -> same -> absent -> last")
    batch = "new disk --remove gone --order order --skip first"
    for command in ["plan", "apply"] {
      held = run_command("{command} {batch}")
      expect held.exit_code == 1 and held.stdout.contains("held back: last (must follow first)\n")
      expect held.stdout.ends_with("2 already done, 1 skipped, 1 left\n")
      rest = run_command("{command} {batch} --skip last")
      expect rest.exit_code == 0 and rest.stdout.ends_with("2 already done, 2 skipped, 0 left\n")
    }

    expect not is_new("first") and not is_new("last")
  })
}

test "a file that's held back across one that's new already names the skipped one" with scenarios {
  with_tool(() => {
    for name in ["schema", "app"] { add_file(name, 1, 1) }
    for path in ["disk/conf", "new/conf"] { write_file(path, "same\n") }
    write_file("order", "schema -> conf -> app\n")
    expect run_command("apply new disk --order order --skip schema --room 4K") == printed(1, [
      "skipped: schema",
      "held back: app (must follow schema)",
      "0 replaced, 1 already new, 1 skipped, 1 left",
    ])
    expect not is_new("schema") and not is_new("app")
  })
}

test "a run doesn't succeed until a skipped file's follower that's new already is synced"
    with scenarios {
  with_tool(() => {
    add_file("first", 1, 1)
    add_file("same", 0, 0)
    write_file("order", "first -> same")
    command = "apply new disk --order order --skip first"
    main_host().edit_disk(disk => disk.failing_syncs = 1)
    result = run_command(command)
    expect result.exit_code == 1 and result.stdout.starts_with("skipped: first\nfailed: same (")
    expect run_command(command)
      == printed(0, ["skipped: first", "0 replaced, 1 already new, 1 skipped, 0 left"])
  })
}
