// Two runs at once.
import server/scenarios { check_concurrent, read_file_bytes, run_command, write_file }
import ./helpers/batches { release, set_up_release }
import ./helpers/machine {
  add_file, add_reserve, block, is_new, make_folders, names_on_disk, new_bytes, set_free,
}
import ./helpers/running { pause_at_each_operation, with_tool }

test "two runs at once act as if one ran after the other" with scenarios {
  with_tool(() => {
    add_file("a", 2, 1)
    add_file("b", 2, 2)
    set_free(1)
    check_concurrent("apply new disk", "apply new disk", busy: ["it's busy"])
  })
}

test "two releases at once act as if one ran after the other" with scenarios {
  with_tool(() => {
    set_up_release()
    check_concurrent(release, release, busy: ["it's busy"])
  })
}

test "two releases at once, one with a skip, act as if one ran after the other" with scenarios {
  with_tool(() => {
    set_up_release()
    check_concurrent("{release} --skip bin/app", release, busy: ["it's busy"])
  })
}

test "two batches that share a reserve take turns" with scenarios {
  with_tool(() => {
    for name in ["one/a", "two/a"] { add_file(name, 2, 2) }
    add_reserve(2)
    set_free(0)
    check_concurrent(
      "apply new/one disk/one --reserve spare",
      "apply new/two disk/two --reserve spare",
      busy: ["it's busy"],
    )
  })
}

// The lock is on TARGET, so it doesn't keep these two apart.
test "two runs whose targets overlap never leave a mixed file" with scenarios {
  set_time_limit(120s)
  with_tool(() => {
    add_file("etc/a", 1, 2)
    other = List.filled(3 * block, u8('x'))
    write_file("other/a", other)
    _ = pause_at_each_operation(
      110,
      () => run_command("apply new disk"),
      () => {
        expect run_command("apply other disk/etc").exit_code == 0
        expect read_file_bytes("disk/etc/a") == other
      },
    )

    expect is_new("etc/a") or read_file_bytes("disk/etc/a") == other
  })
}

test "two runs whose targets overlap share a new folder, and just one creates the file"
    with scenarios {
  set_time_limit(120s)
  with_tool(() => {
    make_folders("disk/etc")
    write_file("new/etc/lib/a", new_bytes(1))
    write_file("new/etc/lib/b", new_bytes(1))
    write_file("other/lib/a", "theirs")
    (first, second) = pause_at_each_operation(
      250,
      () => run_command("apply new disk --create"),
      () => run_command("apply other disk/etc --create"),
    )

    expect not (first.stdout.contains("created etc/lib/a")
      and second?.stdout.contains("created lib/a") == true)
    expect is_new("etc/lib/a") or read_file_bytes("disk/etc/lib/a") == "theirs".bytes
    expect is_new("etc/lib/b") and names_on_disk() == ["disk/etc/lib/a", "disk/etc/lib/b"]
  })
}
