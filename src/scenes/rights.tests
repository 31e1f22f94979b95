// The owner, group, mode and attributes that a new version, a created file or a folder gets.
import file_details
import io
import system
import unix
import server/scenarios { main_host, run_command, write_file }
import ./helpers/machine {
  add_file, add_reserve, attribute, chmod, is_new, make_folders, names_on_disk, rights, run_next_as,
  set_attribute, set_free, set_rights,
}
import ./helpers/running { printed, with_tool }

// Has `runner`, who is in the group with that number, replace a set-ID program. Returns the new
// version's owner, group and mode.
fn replace_program(runner: Int, owner: Int, group: Int) -> (Int, Int, Int) {
  add_file("program", 1, 1)
  main_host().run_function(() => {
    file_details.chown("disk/program", owner, group) catch e { panic("{e}") }
  })

  chmod("disk/program", 0o6755)
  run_next_as(runner)
  expect run_command("apply new disk").exit_code == 0 and is_new("program")
  main_host().run_function(() => {
    program = file_details.metadata_of(io.open("disk/program")) catch e { panic("{e}") }
    (program.user, program.group, program.mode)
  })
}

// Has the next original seem to have an attribute of a kind that the fake disk can't store.
fn pretend_attribute(name: Str) {
  unix.FileInfo.read_attributes.answer_next(:ok([copy name.bytes]))
  unix.FileInfo.get_attribute.answer_next(:ok([1, 0, 0, 2]))
}

test "set-ID bits are kept only if both the owner and the group are" with scenarios {
  with_tool(() => match each(0..4) {
    0 => expect replace_program(runner: 0, owner: 8, group: 9) == (8, 9, 0o6755)
    1 => expect replace_program(runner: 7, owner: 7, group: 7) == (7, 7, 0o6755)
    2 => expect replace_program(runner: 7, owner: 8, group: 7) == (7, 7, 0o755)
    else => expect replace_program(runner: 7, owner: 7, group: 9) == (7, 7, 0o755)
  })
}

test "a file fails if its group has rights of its own and can't be kept" with scenarios {
  with_tool(() => {
    add_file("a", 1, 1)
    main_host().run_function(() => file_details.chown("disk/a", 7, 9) catch e { panic("{e}") })
    chmod("disk/a", 0o640)
    run_next_as(7)
    expect run_command("apply new disk").exit_code == 1 and not is_new("a")
  })
}

test "another user does without a group that's denied, but not one that the disk refuses"
    with scenarios {
  with_tool(() => {
    add_file("a", 1, 1)
    set_rights("disk/a", 7, 9, 0o644)
    reason: system.FsError = each(:denied, :full, :other)
    run_next_as(7)
    unix.FileControl.chown_in.answer_next(:failed(reason))
    expect not run_command("apply new disk").stdout.contains("no room for")
    expect is_new("a") == (reason is :denied)
  })
}

test "root doesn't replace a file that may have been planted in a folder such as /tmp"
    with scenarios {
  with_tool(() => {
    for name in ["mine", "theirs"] { add_file(name, 1, 1) }
    chmod("disk", 0o1777)
    set_rights("disk/theirs", 8, 8, 0o644)
    expect run_command("apply new disk").exit_code == 1 and is_new("mine") and not is_new("theirs")
  })
}

test "a user who may not grant capabilities still replaces the file, but other errors fail it"
    with scenarios {
  with_tool(() => {
    add_file("a", 1, 1)
    pretend_attribute("security.capability")
    (runner, reason): (Int, system.FsError) = (each(0, 7), each(:denied, :other))
    run_next_as(runner)
    unix.FileControl.set_attribute.answer_next(:failed(reason))
    _ = run_command("apply new disk")
    expect is_new("a") == (reason is :denied and runner != 0)
  })
}

test "another user is told of an attribute that only root may set" with scenarios {
  with_tool(() => {
    add_file("a", 1, 1)
    pretend_attribute("security.tag")
    run_next_as(7)
    unix.FileControl.set_attribute.answer_next(:failed(:denied))
    result = run_command("apply new disk")
    expect result.exit_code == 0 and is_new("a")
    expect result.stderr.contains("disk/a: this user may not give a new version its attribute")
  })
}

test "no room for an attribute is a refused copy, for any user and a read-only file too"
    with scenarios {
  with_tool(() => {
    add_file("a", 2, 2)
    set_attribute("disk/a", "user.sig", "signed")
    runner = each(0, 7)
    set_rights("disk/a", runner, runner, 0o444)
    add_reserve(10)
    set_free(2)
    run_next_as(runner)
    unix.FileControl.set_attribute.answer_next(:failed(:full))
    expect run_command("apply new disk --reserve spare") == printed(0, [
      "note: the disk had no room for a after all",
      "spending 16.0 KiB of the reserve",
      "replaced a (needs 8.0 KiB, frees 8.0 KiB)",
      "reserve: whole at 44.0 KiB",
      "1 replaced, 0 already new, 0 left",
    ])
    expect attribute("disk/a", "user.sig") == "signed".bytes
    expect rights("disk/a") == (runner, runner, 0o444)
  })
}

test "a created file has its source's mode without set-ID bits, and for root its owner too"
    with scenarios {
  with_tool(() => {
    make_folders("disk")
    write_file("new/a", "x")
    (mode, expected) = each((0o6755, 0o755), (0o444, 0o444), (0o666, 0o666))
    set_rights("new/a", 8, 9, mode)
    (runner, owner, group) = each((0, 8, 9), (7, 7, 7))
    run_next_as(runner)
    expect run_command("apply new disk --create").exit_code == 0 and is_new("a")
    expect rights("disk/a") == (owner, group, expected)
  })
}

test "a folder is made like its source's, but its owner can always use it" with scenarios {
  with_tool(() => {
    make_folders("disk/kept")
    set_rights("disk/kept", 5, 5, 0o777)
    write_file("new/kept/lib/a", "x")
    (mode, expected) = each((0o2775, 0o775), (0o555, 0o755), (0o1777, 0o1777))
    set_rights("new/kept/lib", 8, 9, mode)
    (runner, owner, group) = each((0, 8, 9), (7, 7, 7))
    run_next_as(runner)
    expect run_command("apply new disk --create").exit_code == 0 and is_new("kept/lib/a")
    expect rights("disk/kept/lib") == (owner, group, expected)
    expect rights("disk/kept") == (5, 5, 0o777)
  })
}

test "a creation fails at once if the disk refuses its owner, or its folder's" with scenarios {
  with_tool(() => {
    make_folders("disk")
    name = each("key", "etc/key")
    write_file("new/{name}", "x")
    for path in [name, name.cut('/').0] { set_rights("new/{path}", 8, 9, 0o700) }
    add_reserve(300)

    // The last of these is a disk that says yes and does nothing.
    answer: unix.FileControl.chown_in =
      each(:failed(:full), :failed(:denied), :failed(:other), :done)
    unix.FileControl.chown_in.answer_next(answer)
    result = run_command("apply new disk --create --reserve spare")
    expect result.exit_code == 1
      and result.stdout.starts_with("reserve: whole at 1.2 MiB\nfailed: ")
    expect names_on_disk() == [] and rights("disk/etc") is none
    expect run_command("apply new disk --create").exit_code == 0
    expect rights("disk/{name}") == (8, 9, 0o700)
  })
}
