// The command line and the output. Like the tests in scenes/, which has a file for each other
// subject, these run the real main on a simulated machine.
import file_details
import server/scenarios { main_host, run_command, write_file }
import ./scenes/helpers/machine { add_file, add_obsolete, is_new, names_on_disk, new_bytes }
import ./scenes/helpers/running { printed, refusal, with_tool }

test "a batch that makes no sense is refused" with scenarios {
  with_tool(() => {
    add_file("a", 1, 1)
    add_file("b", 1, 1)
    write_file("order", "a -> b -> a")
    expect refusal("plan new disk --order order") == "the orderings go in a circle: b -> a -> b"
    expect refusal("apply new disk --order order --room 4K").contains("circle")
    expect not is_new("a") and not is_new("b")
    expect refusal("plan new nowhere") == "nowhere: no such file or folder"
    expect refusal("plan new new") == "new/a is inside the folder of new versions"
    expect run_command("--help").stdout.contains("usage")
  })
}

test "a source folder with a link in it is refused, so that no file is quietly skipped"
    with scenarios {
  with_tool(() => {
    add_file("a", 1, 1)
    write_file("disk/b", "old")
    main_host().run_function(() => file_details.make_symlink("a", "new/b") catch e { panic("{e}") })
    expect refusal("apply new disk") == "new/b: it's a symbolic link, which isn't followed"
    expect not is_new("a")
  })
}

test "a second --order is refused, and can't turn off the first" with scenarios {
  with_tool(() => {
    write_file("new/v2.so", new_bytes(2))
    add_obsolete([("v1.so", 1)])
    write_file("o1", "v2.so -> v1.so\n")
    write_file("o2", "")
    command = "apply new disk --create --remove gone --order o1"
    expect refusal("{command} --order o2 --room 0").starts_with("--order was given twice")
    expect run_command("{command} --room 0") == printed(1, [
      "won't fit: v2.so (needs 8.0 KiB, 8.0 KiB short)",
      "held back: v1.so (must follow v2.so)",
      "0 replaced, 0 created, 0 removed, 0 already done, 2 left",
    ])
    expect names_on_disk() == ["disk/v1.so"]
  })
}

test "no option that holds one value may be given twice, even with the same value" with scenarios {
  with_tool(() => {
    add_file("app", 1, 1)
    add_obsolete([("dump", 1)])
    for name in ["empty", "other"] { write_file(name, "") }
    (option, first, second) = each(
      ("--order", "empty", "other"),
      ("--remove", "gone", "empty"),
      ("--reserve", "empty", "other"),
      ("--room", "4K", "8K"),
    )
    options = "{option} {first} --create {option}{each(" ", "=")}{each(first, second)}"
    expect refusal("{each("plan", "apply")} new disk {options}")
      .starts_with("{option} was given twice")
    expect not is_new("app") and names_on_disk() == ["disk/app", "disk/dump"]
  })
}

test "--skip and --create may repeat" with scenarios {
  with_tool(() => {
    for name in ["app", "conf"] { add_file(name, 1, 1) }
    write_file("new/extra", new_bytes(1))
    add_obsolete([("a", 1)])
    options = "--create --skip app --create --skip conf --remove gone --room 0"
    expect run_command("apply new disk {options}") == printed(0, [
      "removed a (frees 4.0 KiB)",
      "created extra (needs 4.0 KiB)",
      "skipped: app",
      "skipped: conf",
      "0 replaced, 1 created, 1 removed, 0 already done, 2 skipped, 0 left",
    ])
  })
}

test "a value that's spelled like an option isn't a repeat of it" with scenarios {
  with_tool(() => {
    for name in ["--order", "a", "b"] { add_file(name, 1, 1) }
    write_file("o1", "b -> a\n")
    expect run_command("apply new disk --skip=--order --order o1 --room 4K") == printed(0, [
      "replaced b (needs 4.0 KiB, frees 4.0 KiB)",
      "replaced a (needs 4.0 KiB, frees 4.0 KiB)",
      "skipped: --order",
      "2 replaced, 0 already new, 1 skipped, 0 left",
    ])
  })
}

test "a file's name can't forge a line of the report" with scenarios {
  with_tool(() => {
    add_file("a\nreserve: whole", 1, 1)
    expect run_command("apply new disk").stdout.lines().size == 2
  })
}

test "a run finishes and reports even if nobody reads its output" with scenarios {
  with_tool(() => {
    add_file("a", 2, 1)
    add_file("b", 2, 2)
    process = scenarios.start_command("apply new disk")
    process.close_output()
    expect process.wait_for_exit(1m) == 0 and is_new("a") and is_new("b")
    expect process.stderr().ends_with("2 replaced, 0 already new, 0 left\n")
  })
}
