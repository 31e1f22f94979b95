// Making a reserve, refusing a bad one, and spending and rebuilding it on a disk that behaves.
import io
import unix
import server/scenarios { main_host, read_file_bytes, run_command, write_file }
import ./helpers/machine {
  add_file, add_reserve, block, blocks_in, is_new, link, old_bytes, set_free,
}
import ./helpers/running { printed, refusal, with_tool }

test "a reserve is made as far as there's room, and the rest is owed until there is"
    with scenarios {
  with_tool(() => {
    set_free(6)
    expect run_command("reserve spare 40K") == printed(3, ["reserve: 16.0 KiB of 40.0 KiB is owed"])
    set_free(9)
    expect run_command("reserve spare") == printed(0, ["reserve: whole at 40.0 KiB"])
    expect run_command("reserve spare 8K") == printed(0, ["reserve: whole at 8.0 KiB"])
    expect blocks_in("spare") == 2
  })
}

test "a reserve is rebuilt on a disk that reports all the room that an Int can hold"
    with scenarios {
  with_tool(() => {
    most = Int.max_value()
    absurd = unix.DiskSpace { total: most, free: most, available: most, files: 9, files_free: 9 }
    for _ in 0..2 { unix.FileInfo.disk_space.answer_next(:ok(absurd)) }
    expect run_command("reserve spare 40K") == printed(0, ["reserve: whole at 40.0 KiB"])
  })
}

test "only a file of zeros or one with a label can be a reserve" with scenarios {
  with_tool(() => {
    write_file("ballast", List.filled(3 * block, u8(0)))
    expect run_command("reserve ballast") == printed(0, ["reserve: whole at 12.0 KiB"])
    link("ballast", "twin")
    expect refusal("reserve ballast") == "ballast has another hard link, so it can't be a reserve"

    data = List.filled(3 * block, u8(0)) + [1]
    write_file("database", data)
    expect refusal("reserve database 4K") == "database holds data, so it can't be a reserve"
    expect read_file_bytes("database") == data
    expect refusal("reserve nothing") == "nothing: no such file or folder"
    expect run_command("reserve spare 0").exit_code == 2
  })
}

test "a batch is refused if its reserve holds data" with scenarios {
  with_tool(() => {
    add_file("a", 1, 1)
    write_file("notes", "not zeros\n")
    expect refusal("apply new disk --reserve notes --room 0")
      == "notes holds data, so it can't be a reserve"
    expect not is_new("a") and read_file_bytes("notes") == "not zeros\n".bytes
  })
}

test "a reserve is refused if it's in the batch or on another disk" with scenarios {
  with_tool(() => {
    add_file("a", 1, 1)
    for name in ["disk/a", "far/spare"] { write_file(name, List.filled(4 * block, u8(0))) }
    main_host().edit_disk(disk => disk.mount("far"))
    expect refusal("apply new disk --reserve disk/a")
      == "the reserve is a, which is part of the batch"
    expect refusal("apply new disk --reserve far/spare") == "the reserve is on another disk"
  })
}

test "a new version or an original that's all zeros isn't spent as the reserve" with scenarios {
  with_tool(() => {
    add_file("a", 2, 2)
    add_file("var/swap", 4, 4)
    zeros = List.filled(4 * block, u8(0))
    path = "{each("new", "disk")}/var/swap"
    write_file(path, zeros)
    set_free(0)

    // The reserve is known by what it is, and not by how its name is spelled.
    expect refusal("{each("plan", "apply")} new disk --reserve {each("", "disk/../")}{path}")
      == "the reserve is var/swap, which is part of the batch"
    expect read_file_bytes(path) == zeros
  })
}

test "a reserve is refused if it's missing, a device, or in use by another run" with scenarios {
  with_tool(() => {
    add_file("a", 2, 2)
    expect refusal("apply new disk --reserve spare") == "spare: no such file or folder"
    expect read_file_bytes("spare") is none
    expect refusal("reserve /dev/null 4K") == "/dev/null isn't a regular file"

    add_reserve(2)
    var lock: io.Lock? = main_host().run_function(() => io.lock("spare") catch e { panic("{e}") })
    for command in ["apply new disk --reserve spare", "reserve spare"] {
      expect refusal(command).contains("it's busy")
    }

    main_host().run_function(() => _ = lock.take())
    expect run_command("apply new disk --reserve spare").exit_code == 0
  })
}

test "the reserve is left alone if the batch fits without it" with scenarios {
  with_tool(() => {
    add_file("a", 8, 8)
    add_file("b", 10, 1)
    add_reserve(20)
    set_free(1)
    expect run_command("apply new disk --reserve spare") == printed(0, [
      "replaced b (needs 4.0 KiB, frees 40.0 KiB)",
      "replaced a (needs 32.0 KiB, frees 32.0 KiB)",
      "reserve: whole at 84.0 KiB",
      "2 replaced, 0 already new, 0 left",
    ])
  })
}

test "just what's missing is spent, when it's needed, and then rebuilt" with scenarios {
  with_tool(() => {
    add_file("a", 8, 8)
    add_file("b", 3, 1)
    add_reserve(20)
    set_free(1)
    expect run_command("plan new disk --reserve spare") == printed(0, [
      "free: 4.0 KiB",
      "replace b (needs 4.0 KiB, frees 12.0 KiB)",
      "spend 20.0 KiB of the reserve",
      "replace a (needs 32.0 KiB, frees 32.0 KiB)",
      "reserve: whole at 84.0 KiB",
      "2 to replace, 0 already new, 0 left",
    ])
    expect run_command("apply new disk --reserve spare") == printed(0, [
      "replaced b (needs 4.0 KiB, frees 12.0 KiB)",
      "spending 20.0 KiB of the reserve",
      "replaced a (needs 32.0 KiB, frees 32.0 KiB)",
      "reserve: whole at 84.0 KiB",
      "2 replaced, 0 already new, 0 left",
    ])
    expect blocks_in("spare") == 21
  })
}

test "what a batch keeps of a plain ballast file is owed, until a later run has room"
    with scenarios {
  with_tool(() => {
    add_file("a", 2, 5)
    write_file("spare", List.filled(10 * block, u8(0)))
    set_free(0)
    owed = "reserve: 12.0 KiB of 40.0 KiB is owed\n"
    for command in ["plan", "apply", "apply"] {
      result = run_command("{command} new disk --reserve spare")
      expect result.exit_code == 3 and result.stdout.contains(owed)
    }

    set_free(3)
    expect run_command("apply new disk --reserve spare").exit_code == 0
    expect is_new("a") and blocks_in("spare") == 10
  })
}

test "a reserve that was made larger by hand is rebuilt to that size" with scenarios {
  with_tool(() => {
    add_file("a", 8, 8)
    add_reserve(3)
    labeled = read_file_bytes("spare") else panic("it was just made")
    write_file("spare", labeled + List.filled(12 * block, u8(0)))
    set_free(0)
    expect run_command("apply new disk --reserve spare") == printed(0, [
      "spending 32.0 KiB of the reserve",
      "replaced a (needs 32.0 KiB, frees 32.0 KiB)",
      "reserve: whole at 64.0 KiB",
      "1 replaced, 0 already new, 0 left",
    ])
    expect blocks_in("spare") == 16
  })
}

test "every command reports a debt of a single block" with scenarios {
  with_tool(() => {
    add_file("a", 1, 2)
    add_reserve(2)
    set_free(0)
    batch = "new disk --reserve spare"
    for command in ["plan {batch}", "apply {batch}", "reserve spare"] {
      result = run_command(command)
      expect result.exit_code == 3 and result.stdout.contains("4.0 KiB of 12.0 KiB is owed")
    }
  })
}

test "a plan foresees both a debt and a file that won't fit" with scenarios {
  with_tool(() => {
    add_file("a", 1, 2)
    add_file("big", 1, 4)
    expect run_command("reserve spare 12K") == printed(0, ["reserve: whole at 12.0 KiB"])
    ending: List<Text> = [
      "reserve: 4.0 KiB of 12.0 KiB is owed",
      "won't fit: big (needs 16.0 KiB, 12.0 KiB short)",
    ]
    expect run_command("plan new disk --reserve spare --room 0") == printed(
      4,
      ["free: 0 B", "spend 8.0 KiB of the reserve", "replace a (needs 8.0 KiB, frees 4.0 KiB)"]
        + ending
        + ["1 to replace, 0 already new, 1 left"],
    )
    expect run_command("apply new disk --reserve spare --room 0") == printed(
      4,
      ["spending 8.0 KiB of the reserve", "replaced a (needs 8.0 KiB, frees 4.0 KiB)"]
        + ending
        + ["1 replaced, 0 already new, 1 left"],
    )
    expect is_new("a") and read_file_bytes("disk/big") == old_bytes(1)
  })
}
