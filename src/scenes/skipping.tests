// Skipping a file by its name.
import io
import server/scenarios { main_host, read_file_bytes, run_command, write_file }
import ./helpers/machine {
  add_file, add_obsolete, add_reserve, blocks_in, is_new, link, names_on_disk, new_bytes, old_bytes,
  rights,
}
import ./helpers/running { printed, refusal, with_tool, with_tool_on_links }

test "a skipped file is left as it is, for that run only" with scenarios {
  with_tool(() => {
    add_file("app", 1, 1)
    add_file("etc/app.conf", 1, 1)
    expect run_command("plan new disk --skip etc/app.conf --room 4K") == printed(0, [
      "free: 4.0 KiB",
      "replace app (needs 4.0 KiB, frees 4.0 KiB)",
      "skipped: etc/app.conf",
      "1 to replace, 0 already new, 1 skipped, 0 left",
    ])
    expect run_command("apply new disk --skip ./etc/app.conf --skip etc/app.conf --room 4K")
      == printed(0, [
        "replaced app (needs 4.0 KiB, frees 4.0 KiB)",
        "skipped: etc/app.conf",
        "1 replaced, 0 already new, 1 skipped, 0 left",
      ])
    expect is_new("app") and read_file_bytes("disk/etc/app.conf") == old_bytes(1)
    expect run_command("apply new disk --skip app --room 4K") == printed(0, [
      "replaced etc/app.conf (needs 4.0 KiB, frees 4.0 KiB)",
      "1 replaced, 1 already new, 0 skipped, 0 left",
    ])
    expect is_new("etc/app.conf")
  })
}

test "skipping anything but a file of the batch is refused, with nothing changed" with scenarios {
  with_tool(() => {
    add_file("app", 1, 1)
    add_file("etc/app.conf", 1, 1)
    add_obsolete([("dump", 1)])
    write_file("disk/unlisted", "mine")
    name = each("etc", "./etc", "etc/", "./", "mising", "app.conf", "unlisted", "/app", "new/app")
    expect refusal("{each("plan", "apply")} new disk --remove gone --skip app --skip {name}")
      == "--skip names \"{name}\", which isn't a file of the batch"
    expect not is_new("app") and not is_new("etc/app.conf") and blocks_in("disk/dump") == 1
  })
}

test "a skipped file isn't created or removed, gets no folder and frees no room" with scenarios {
  with_tool(() => {
    add_file("index", 1, 2)
    write_file("new/plugins/auth", new_bytes(1))
    add_obsolete([("dump", 2), ("old", 1)])
    write_file("gone", "dump\nold\nabsent\n")
    skips = "--skip plugins/auth --skip dump --skip absent"
    batch = "new disk --create --remove gone {skips} --room 0"
    rest: List<Text> = [
      "skipped: dump",
      "won't fit: index (needs 8.0 KiB, 4.0 KiB short)",
      "skipped: plugins/auth",
    ]
    expect run_command("plan {batch}") == printed(
      1,
      ["free: 0 B", "remove old (frees 4.0 KiB)"]
        + rest
        + ["0 to replace, 0 to create, 1 to remove, 1 already done, 2 skipped, 1 left"],
    )
    expect run_command("apply {batch}") == printed(
      1,
      ["removed old (frees 4.0 KiB)"]
        + rest
        + ["0 replaced, 0 created, 1 removed, 1 already done, 2 skipped, 1 left"],
    )
    expect names_on_disk() == ["disk/dump", "disk/index"] and rights("disk/plugins") is none
  })
}

test "a skipped file gets no reserve, and is no trouble even if it would have failed"
    with scenarios {
  with_tool(() => {
    add_file("conf", 1, 1)
    add_file("index", 1, 2)
    write_file("new/missing", new_bytes(1))
    add_reserve(3)
    expect run_command("apply new disk --reserve spare --skip index --skip missing --room 0")
      == printed(0, [
        "spending 4.0 KiB of the reserve",
        "replaced conf (needs 4.0 KiB, frees 4.0 KiB)",
        "reserve: whole at 16.0 KiB",
        "skipped: index",
        "skipped: missing",
        "1 replaced, 0 already new, 2 skipped, 0 left",
      ])
    expect is_new("conf") and read_file_bytes("disk/index") == old_bytes(1)
  })
}

test "another spelling of a skipped file's name fails, but another link is done" with scenarios {
  (is_spelling, is_listed) = (each(false, true), each(false, true))
  with_tool_on_links(is_spelling, () => {
    add_obsolete([("dump", 2)])
    link("disk/dump", "disk/DUMP")
    write_file("gone", if is_listed { "dump\nDUMP" } else { "" })
    if not is_listed {
      for name in ["dump", "DUMP"] { write_file("new/{name}", new_bytes(1)) }
    }

    result = run_command("apply new disk --remove gone --skip dump")
    expect read_file_bytes("disk/dump") == old_bytes(2)
    if is_spelling {
      // The fake disk's helpers only know a file by its first name.
      kept = main_host().run_function(() => io.read("disk/DUMP") catch e { panic("{e}") })
      expect result.exit_code == 1 and kept == old_bytes(2)
      expect result.stdout.contains("failed: DUMP (that would change dump, which is skipped)\n")
    } else {
      expect result.exit_code == 0 and result.stdout.contains("frees 0 B)\nskipped: dump\n")
    }
  })
}
