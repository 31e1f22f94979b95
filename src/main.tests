// These tests run the real main on a simulated machine.
import file_details
import unix
import server/scenarios { check_concurrent, main_host, read_file_bytes, run_command, write_file }
import ./scenes/helpers/batches {
  expect_chain_is_sound, expect_release_finishes, expect_release_is_sound, release, run_with_panic,
  set_up_chain, set_up_release,
}
import ./scenes/helpers/machine {
  add_file, add_obsolete, add_reserve, block, blocks_in, is_new, make_folders, names_on_disk,
  new_bytes, old_bytes, quota, rights, set_free, set_rights,
}
import ./scenes/helpers/running {
  kill_at_each_operation, pause_at_each_operation, printed, refusal, run_with_cue, with_tool,
  with_tool_on,
}

test "a source folder with a link in it is refused, so that no file is quietly skipped"
    with scenarios {
  with_tool(() => {
    add_file("a", 1, 1)
    write_file("disk/b", "old")
    main_host().run_function(() => file_details.make_symlink("a", "new/b") catch e { panic("{e}") })
    expect refusal("apply new disk") == "new/b: it's a symbolic link, which isn't followed"
    expect not is_new("a")
  })
}

test "a file's name can't forge a line of the report" with scenarios {
  with_tool(() => {
    add_file("a\nreserve: whole", 1, 1)
    expect run_command("apply new disk").stdout.lines().size == 2
  })
}

test "a batch that makes no sense is refused" with scenarios {
  with_tool(() => {
    add_file("a", 1, 1)
    add_file("b", 1, 1)
    write_file("order", "a -> b -> a")
    expect refusal("plan new disk --order order") == "the orderings go in a circle: b -> a -> b"
    expect refusal("plan new nowhere") == "nowhere: no such file or folder"
    expect refusal("plan new new") == "new/a is inside the folder of new versions"
    expect run_command("--help").stdout.contains("usage")
  })
}

// The lock is on TARGET, so it doesn't keep these two apart.
test "two runs whose targets overlap never leave a mixed file" with scenarios {
  set_time_limit(120s)
  with_tool(() => {
    add_file("etc/a", 1, 2)
    other = List.filled(3 * block, u8('x'))
    write_file("other/a", other)
    _ = pause_at_each_operation(
      110,
      () => run_command("apply new disk"),
      () => {
        expect run_command("apply other disk/etc").exit_code == 0
        expect read_file_bytes("disk/etc/a") == other
      },
    )

    expect is_new("etc/a") or read_file_bytes("disk/etc/a") == other
  })
}

test "two runs at once act as if one ran after the other" with scenarios {
  with_tool(() => {
    add_file("a", 2, 1)
    add_file("b", 2, 2)
    set_free(1)
    check_concurrent("apply new disk", "apply new disk", busy: ["it's busy"])
  })
}

test "a run finishes and reports even if nobody reads its output" with scenarios {
  with_tool(() => {
    add_file("a", 2, 1)
    add_file("b", 2, 2)
    process = scenarios.start_command("apply new disk")
    process.close_output()
    expect process.wait_for_exit(1m) == 0 and is_new("a") and is_new("b")
    expect process.stderr().ends_with("2 replaced, 0 already new, 0 left\n")
  })
}

test "whatever fails, files are whole and in order, and the next run finishes" with scenarios {
  with_tool(() => {
    set_up_chain()
    first = simulate(() => run_command("apply new disk --order order"))
    expect_chain_is_sound()
    scenarios.power_loss()
    expect_chain_is_sound()
    if first.exit_code == 0 { expect is_new("var/third") }

    expect run_command("apply new disk --order order").exit_code == 0
    scenarios.power_loss()
    expect is_new("etc/first") and is_new("second") and is_new("var/third")
    expect names_on_disk() == ["disk/etc/first", "disk/second", "disk/var/third"]
  })
}

test "after a kill at any point, the next run syncs what was done before it goes on"
    with scenarios {
  set_time_limit(120s)
  with_tool(() => {
    set_up_chain()
    kill_at_each_operation(250, "apply new disk --order order")
    expect run_command("plan new disk --order order").exit_code == 0
    expect run_command("apply new disk --order order").exit_code == 0
    expect names_on_disk() == ["disk/etc/first", "disk/second", "disk/var/third"]
    scenarios.power_loss()
    expect is_new("etc/first") and is_new("second") and is_new("var/third")
  })
}

test "two batches that share a reserve take turns" with scenarios {
  with_tool(() => {
    for name in ["one/a", "two/a"] { add_file(name, 2, 2) }
    add_reserve(2)
    set_free(0)
    check_concurrent(
      "apply new/one disk/one --reserve spare",
      "apply new/two disk/two --reserve spare",
      busy: ["it's busy"],
    )
  })
}

test "whatever fails, spent reserve is rebuilt or reported, and never forgotten" with scenarios {
  with_tool(() => {
    set_up_chain()
    write_file("spare", List.filled(4 * block, u8(0)))
    set_free(0)
    first = simulate(() => run_command("apply new disk --order order --reserve spare"))
    expect_chain_is_sound()
    was_killed = first.exit_code > 128
    if not was_killed and blocks_in("spare") < 4 {
      expect first.exit_code is 3 | 4

      // A line goes to standard error if standard output fails. If both do, only the code can tell.
      is_mute = unix.Stderr.write.calls.any(call => call.result is :failed(_))
      expect first.stdout.contains("owed") or first.stderr.contains("owed") or is_mute
    }

    scenarios.power_loss()
    expect_chain_is_sound()
    if first.exit_code == 0 { expect is_new("var/third") and blocks_in("spare") == 4 }
    expect run_command("apply new disk --order order --reserve spare").exit_code == 0
    scenarios.power_loss()
    expect is_new("var/third") and blocks_in("spare") == 4
  })
}

test "under a full quota, a run that's killed at any point is finished by the next" with scenarios {
  set_time_limit(120s)
  with_tool_on(quota, () => {
    add_file("a", 2, 2)
    add_reserve(4)
    set_free(0)
    kill_at_each_operation(300, "apply new disk --reserve spare")
    expect run_command("apply new disk --reserve spare").exit_code == 0
    expect is_new("a") and names_on_disk() == ["disk/a"] and blocks_in("spare") == 5
  })
}

test "a signal stops the run between files, and the reserve is rebuilt" with scenarios {
  with_tool(() => {
    add_reserve(4)
    set_up_chain()
    set_free(0)
    result = run_with_cue("apply new disk --order order --reserve spare", "replaced", process => {
      process.signal(each(:int, :term, :hup))
    })

    expect result.exit_code == 1 and is_new("etc/first") and blocks_in("spare") == 5
    expect result.stdout.contains("stopped: by a signal\nreserve: whole at 20.0 KiB\n")
    expect result.stdout.contains("var/third")
  })
}

test "after a panic, spent reserve is rebuilt, and each file that's left is named" with scenarios {
  with_tool(() => {
    add_reserve(4)
    set_up_chain()
    set_free(0)
    expect run_with_panic() == printed(1, [
      "spending 8.0 KiB of the reserve",
      "replaced etc/first (needs 8.0 KiB, frees 8.0 KiB)",
      "stopped: by a bug in noroom",
      "reserve: whole at 20.0 KiB",
      "not reached: second",
      "held back: var/third (must follow second)",
      "0 replaced, 1 already new, 2 left",
    ])
    expect blocks_in("spare") == 5
  })
}

test "after a panic, spent reserve that can't be rebuilt is reported as owed" with scenarios {
  with_tool(() => {
    add_reserve(4)
    set_up_chain()
    write_file("disk/etc/first", old_bytes(1))
    set_free(0)
    result = run_with_panic()
    expect result.exit_code == 4 and blocks_in("spare") == 4
    expect result.stdout.contains("by a bug in noroom\nreserve: 4.0 KiB of 20.0 KiB is owed\n")
  })
}

test "after a kill at any point, the next run ends with the right folders, safely on the disk"
    with scenarios {
  set_time_limit(120s)
  with_tool(() => {
    make_folders("disk")
    write_file("new/lib/auth/a", new_bytes(2))
    for path in ["lib", "lib/auth", "lib/auth/a"] { set_rights("new/{path}", 8, 9, 0o750) }
    kill_at_each_operation(200, "apply new disk --create")
    expect is_new("lib/auth/a") or rights("disk/lib/auth/a") is none
    expect run_command("apply new disk --create").exit_code == 0
    scenarios.power_loss()
    expect is_new("lib/auth/a") and names_on_disk() == ["disk/lib/auth/a"]
    for path in ["lib", "lib/auth", "lib/auth/a"] { expect rights("disk/{path}") == (8, 9, 0o750) }
    for path in [".lib", "lib/.auth"] { expect rights("disk/{path}.folder.saving~") is none }
  })
}

test "a signal stops a run between two removals" with scenarios {
  with_tool(() => {
    add_obsolete([("a", 1), ("b", 1), ("c", 1)])
    command = "apply new disk --remove gone"
    result = run_with_cue(command, "removed", process => process.signal(:term))
    expect result.exit_code == 1 and result.stdout.contains("stopped: by a signal\n")
    expect result.stdout.contains("not reached: c\n") and names_on_disk().has("disk/c")
  })
}

test "whatever fails, a release is whole and in order, and the next run finishes" with scenarios {
  with_tool(() => {
    set_up_release()
    first = simulate(() => run_command(release))
    _ = expect_release_is_sound()
    scenarios.power_loss()
    done = expect_release_is_sound()
    if first.exit_code == 0 { expect done == 4 }
    expect_release_finishes()
  })
}

test "after a kill at any point of a release, the next run syncs what was done" with scenarios {
  set_time_limit(120s)
  with_tool(() => {
    set_up_release()
    kill_at_each_operation(500, release)
    _ = expect_release_is_sound()
    expect_release_finishes()
  })
}

test "two releases at once act as if one ran after the other" with scenarios {
  with_tool(() => {
    set_up_release()
    check_concurrent(release, release, busy: ["it's busy"])
  })
}

test "two runs whose targets overlap share a new folder, and just one creates the file"
    with scenarios {
  set_time_limit(120s)
  with_tool(() => {
    make_folders("disk/etc")
    write_file("new/etc/lib/a", new_bytes(1))
    write_file("new/etc/lib/b", new_bytes(1))
    write_file("other/lib/a", "theirs")
    (first, second) = pause_at_each_operation(
      250,
      () => run_command("apply new disk --create"),
      () => run_command("apply other disk/etc --create"),
    )

    expect not (first.stdout.contains("created etc/lib/a")
      and second?.stdout.contains("created lib/a") == true)
    expect is_new("etc/lib/a") or read_file_bytes("disk/etc/lib/a") == "theirs".bytes
    expect is_new("etc/lib/b") and names_on_disk() == ["disk/etc/lib/a", "disk/etc/lib/b"]
  })
}

test "whatever fails, a release stops short of a skipped file, and a later run does it"
    with scenarios {
  set_time_limit(120s)
  with_tool(() => {
    set_up_release()
    (step, name) = each((0, "tmp/dump"), (1, "lib/auth/v2"), (2, "bin/app"), (3, "old/v1"))
    first = simulate(() => run_command("{release} --skip {name}"))
    expect expect_release_is_sound() <= step
    scenarios.power_loss()
    done = expect_release_is_sound()
    expect done <= step
    if first.exit_code is 0 | 3 { expect done == 3 }
    if step <= 1 { expect rights("disk/lib") is none }
    expect_release_finishes()
  })
}

test "two releases at once, one with a skip, act as if one ran after the other" with scenarios {
  with_tool(() => {
    set_up_release()
    check_concurrent("{release} --skip bin/app", release, busy: ["it's busy"])
  })
}

test "after a panic, a skipped file is still reported as skipped" with scenarios {
  with_tool(() => {
    add_reserve(4)
    set_up_chain()
    set_free(0)
    result = run_with_panic("--skip var/third")
    expect result.exit_code == 1 and result.stdout.contains("stopped: by a bug in noroom\n")
    expect result.stdout.ends_with(
      "skipped: var/third\n0 replaced, 1 already new, 1 skipped, 1 left\n"
    )
    expect read_file_bytes("disk/var/third") == old_bytes(3)
  })
}

test "a second --order is refused, and can't turn off the first" with scenarios {
  with_tool(() => {
    write_file("new/v2.so", new_bytes(2))
    add_obsolete([("v1.so", 1)])
    write_file("o1", "v2.so -> v1.so\n")
    write_file("o2", "")
    command = "apply new disk --create --remove gone --order o1"
    expect refusal("{command} --order o2 --room 0").starts_with("--order was given twice")
    expect run_command("{command} --room 0") == printed(1, [
      "won't fit: v2.so (needs 8.0 KiB, 8.0 KiB short)",
      "held back: v1.so (must follow v2.so)",
      "0 replaced, 0 created, 0 removed, 0 already done, 2 left",
    ])
    expect names_on_disk() == ["disk/v1.so"]
  })
}

test "no option that holds one value may be given twice, even with the same value" with scenarios {
  with_tool(() => {
    add_file("app", 1, 1)
    add_obsolete([("dump", 1)])
    for name in ["empty", "other"] { write_file(name, "") }
    (option, first, second) = each(
      ("--order", "empty", "other"),
      ("--remove", "gone", "empty"),
      ("--reserve", "empty", "other"),
      ("--room", "4K", "8K"),
    )
    options = "{option} {first} --create {option}{each(" ", "=")}{each(first, second)}"
    expect refusal("{each("plan", "apply")} new disk {options}")
      .starts_with("{option} was given twice")
    expect not is_new("app") and names_on_disk() == ["disk/app", "disk/dump"]
  })
}

test "--skip and --create may repeat" with scenarios {
  with_tool(() => {
    for name in ["app", "conf"] { add_file(name, 1, 1) }
    write_file("new/extra", new_bytes(1))
    add_obsolete([("a", 1)])
    options = "--create --skip app --create --skip conf --remove gone --room 0"
    expect run_command("apply new disk {options}") == printed(0, [
      "removed a (frees 4.0 KiB)",
      "created extra (needs 4.0 KiB)",
      "skipped: app",
      "skipped: conf",
      "0 replaced, 1 created, 1 removed, 0 already done, 2 skipped, 0 left",
    ])
  })
}

test "a value that's spelled like an option isn't a repeat of it" with scenarios {
  with_tool(() => {
    for name in ["--order", "a", "b"] { add_file(name, 1, 1) }
    write_file("o1", "b -> a\n")
    expect run_command("apply new disk --skip=--order --order o1 --room 4K") == printed(0, [
      "replaced b (needs 4.0 KiB, frees 4.0 KiB)",
      "replaced a (needs 4.0 KiB, frees 4.0 KiB)",
      "skipped: --order",
      "2 replaced, 0 already new, 1 skipped, 0 left",
    ])
  })
}
