// Runs that are ended by a kill, a power cut, a disk error, a signal or a panic.
import unix
import server/scenarios { read_file_bytes, run_command, write_file }
import ./helpers/batches {
  expect_chain_is_sound, expect_release_finishes, expect_release_is_sound, release, run_with_panic,
  set_up_chain, set_up_release,
}
import ./helpers/machine {
  add_file, add_obsolete, add_reserve, block, blocks_in, is_new, make_folders, names_on_disk,
  new_bytes, old_bytes, quota, rights, set_free, set_rights,
}
import ./helpers/running { kill_at_each_operation, printed, run_with_cue, with_tool, with_tool_on }

test "after a kill at any point, the next run syncs what was done before it goes on"
    with scenarios {
  set_time_limit(120s)
  with_tool(() => {
    set_up_chain()
    kill_at_each_operation(250, "apply new disk --order order")
    expect run_command("plan new disk --order order").exit_code == 0
    expect run_command("apply new disk --order order").exit_code == 0
    expect names_on_disk() == ["disk/etc/first", "disk/second", "disk/var/third"]
    scenarios.power_loss()
    expect is_new("etc/first") and is_new("second") and is_new("var/third")
  })
}

test "after a kill at any point of a release, the next run syncs what was done" with scenarios {
  set_time_limit(120s)
  with_tool(() => {
    set_up_release()
    kill_at_each_operation(500, release)
    _ = expect_release_is_sound()
    expect_release_finishes()
  })
}

test "after a kill at any point, the next run ends with the right folders, safely on the disk"
    with scenarios {
  set_time_limit(120s)
  with_tool(() => {
    make_folders("disk")
    write_file("new/lib/auth/a", new_bytes(2))
    for path in ["lib", "lib/auth", "lib/auth/a"] { set_rights("new/{path}", 8, 9, 0o750) }
    kill_at_each_operation(200, "apply new disk --create")
    expect is_new("lib/auth/a") or rights("disk/lib/auth/a") is none
    expect run_command("apply new disk --create").exit_code == 0
    scenarios.power_loss()
    expect is_new("lib/auth/a") and names_on_disk() == ["disk/lib/auth/a"]
    for path in ["lib", "lib/auth", "lib/auth/a"] { expect rights("disk/{path}") == (8, 9, 0o750) }
    for path in [".lib", "lib/.auth"] { expect rights("disk/{path}.folder.saving~") is none }
  })
}

test "under a full quota, a run that's killed at any point is finished by the next" with scenarios {
  set_time_limit(120s)
  with_tool_on(quota, () => {
    add_file("a", 2, 2)
    add_reserve(4)
    set_free(0)
    kill_at_each_operation(300, "apply new disk --reserve spare")
    expect run_command("apply new disk --reserve spare").exit_code == 0
    expect is_new("a") and names_on_disk() == ["disk/a"] and blocks_in("spare") == 5
  })
}

test "whatever fails, files are whole and in order, and the next run finishes" with scenarios {
  with_tool(() => {
    set_up_chain()
    first = simulate(() => run_command("apply new disk --order order"))
    expect_chain_is_sound()
    scenarios.power_loss()
    expect_chain_is_sound()
    if first.exit_code == 0 { expect is_new("var/third") }

    expect run_command("apply new disk --order order").exit_code == 0
    scenarios.power_loss()
    expect is_new("etc/first") and is_new("second") and is_new("var/third")
    expect names_on_disk() == ["disk/etc/first", "disk/second", "disk/var/third"]
  })
}

test "whatever fails, spent reserve is rebuilt or reported, and never forgotten" with scenarios {
  with_tool(() => {
    set_up_chain()
    write_file("spare", List.filled(4 * block, u8(0)))
    set_free(0)
    first = simulate(() => run_command("apply new disk --order order --reserve spare"))
    expect_chain_is_sound()
    was_killed = first.exit_code > 128
    if not was_killed and blocks_in("spare") < 4 {
      expect first.exit_code is 3 | 4

      // A line goes to standard error if standard output fails. If both do, only the code can tell.
      is_mute = unix.Stderr.write.calls.any(call => call.result is :failed(_))
      expect first.stdout.contains("owed") or first.stderr.contains("owed") or is_mute
    }

    scenarios.power_loss()
    expect_chain_is_sound()
    if first.exit_code == 0 { expect is_new("var/third") and blocks_in("spare") == 4 }
    expect run_command("apply new disk --order order --reserve spare").exit_code == 0
    scenarios.power_loss()
    expect is_new("var/third") and blocks_in("spare") == 4
  })
}

test "whatever fails, a release is whole and in order, and the next run finishes" with scenarios {
  with_tool(() => {
    set_up_release()
    first = simulate(() => run_command(release))
    _ = expect_release_is_sound()
    scenarios.power_loss()
    done = expect_release_is_sound()
    if first.exit_code == 0 { expect done == 4 }
    expect_release_finishes()
  })
}

test "whatever fails, a release stops short of a skipped file, and a later run does it"
    with scenarios {
  set_time_limit(120s)
  with_tool(() => {
    set_up_release()
    (step, name) = each((0, "tmp/dump"), (1, "lib/auth/v2"), (2, "bin/app"), (3, "old/v1"))
    first = simulate(() => run_command("{release} --skip {name}"))
    expect expect_release_is_sound() <= step
    scenarios.power_loss()
    done = expect_release_is_sound()
    expect done <= step
    if first.exit_code is 0 | 3 { expect done == 3 }
    if step <= 1 { expect rights("disk/lib") is none }
    expect_release_finishes()
  })
}

test "a signal stops the run between files, and the reserve is rebuilt" with scenarios {
  with_tool(() => {
    add_reserve(4)
    set_up_chain()
    set_free(0)
    result = run_with_cue("apply new disk --order order --reserve spare", "replaced", process => {
      process.signal(each(:int, :term, :hup))
    })

    expect result.exit_code == 1 and is_new("etc/first") and blocks_in("spare") == 5
    expect result.stdout.contains("stopped: by a signal\nreserve: whole at 20.0 KiB\n")
    expect result.stdout.contains("var/third")
  })
}

test "a signal stops a run between two removals" with scenarios {
  with_tool(() => {
    add_obsolete([("a", 1), ("b", 1), ("c", 1)])
    command = "apply new disk --remove gone"
    result = run_with_cue(command, "removed", process => process.signal(:term))
    expect result.exit_code == 1 and result.stdout.contains("stopped: by a signal\n")
    expect result.stdout.contains("not reached: c\n") and names_on_disk().has("disk/c")
  })
}

test "after a panic, spent reserve is rebuilt, and each file that's left is named" with scenarios {
  with_tool(() => {
    add_reserve(4)
    set_up_chain()
    set_free(0)
    expect run_with_panic() == printed(1, [
      "spending 8.0 KiB of the reserve",
      "replaced etc/first (needs 8.0 KiB, frees 8.0 KiB)",
      "stopped: by a bug in noroom",
      "reserve: whole at 20.0 KiB",
      "not reached: second",
      "held back: var/third (must follow second)",
      "0 replaced, 1 already new, 2 left",
    ])
    expect blocks_in("spare") == 5
  })
}

test "after a panic, spent reserve that can't be rebuilt is reported as owed" with scenarios {
  with_tool(() => {
    add_reserve(4)
    set_up_chain()
    write_file("disk/etc/first", old_bytes(1))
    set_free(0)
    result = run_with_panic()
    expect result.exit_code == 4 and blocks_in("spare") == 4
    expect result.stdout.contains("by a bug in noroom\nreserve: 4.0 KiB of 20.0 KiB is owed\n")
  })
}

test "after a panic, a skipped file is still reported as skipped" with scenarios {
  with_tool(() => {
    add_reserve(4)
    set_up_chain()
    set_free(0)
    result = run_with_panic("--skip var/third")
    expect result.exit_code == 1 and result.stdout.contains("stopped: by a bug in noroom\n")
    expect result.stdout.ends_with(
      "skipped: var/third\n0 replaced, 1 already new, 1 skipped, 1 left\n"
    )
    expect read_file_bytes("disk/var/third") == old_bytes(3)
  })
}
