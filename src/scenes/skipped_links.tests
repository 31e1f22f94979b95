// Sparing what a skipped name leads to through symbolic links.
import io
import random
import system
import server/scenarios { main_host, read_file_bytes, run_command, write_file }
import ./helpers/machine {
  add_draft, add_file, add_obsolete, add_reserve, link, make_folders, new_bytes, old_bytes, symlink,
}
import ./helpers/running { refusal, with_tool, words_after }

// Makes three links that lead to each other, to the batch's files and folders, or to nothing.
fn add_random_links(edit rng: random.Rng) {
  links: List<Text> = ["disk/link", "disk/d/link", "outside/link"]
  places: List<Text> = ["disk", "disk/a", "disk/d", "disk/d/a", "disk/d/old", "disk/d/added"]
    + ["disk/lib", "disk/twin", "disk/absent", "outside", "disk/d/..", "outside/link/a"]
  make_folders("outside")
  for link in links {
    choices = if rng.below(3) == 0 { links } else { places }
    place = choices[rng.below(choices.size)]
    start = if rng.below(2) == 0 { "/here/" } else { "../".repeat(link.count("/")) }
    symlink(system.any_path(start + place), system.any_path(link))
  }
}

// What a program finds by following this path: a file's bytes, all that's in a folder, or nothing.
fn found_through(path: Str) -> List<(Text, List<u8>)>? {
  main_host().run_function(() => {
    place = system.any_path(io.real_path(system.any_path(path)) catch _ { return none })
    {
      if io.stat(place)?.kind is not some(:folder) { return [("", io.read(place))] }
      folder = io.Folder.open_to_read(place)
      files = folder.walk(enter: _ => true).filter(entry => entry.stat.kind is :file)
      files.map(entry => (entry.name, folder.read(entry.name)))
    } catch e {
      panic("{e}")
    }
  })
}

test "a file that a skipped name leads to through a linked folder isn't removed" with scenarios {
  with_tool(() => {
    add_obsolete([("dumps/core.1", 1)])
    symlink("dumps", "disk/crash")
    write_file("gone", "crash/core.1\ndumps/core.1\n")
    batch = "new disk --remove gone --skip crash/core.1"
    for command in ["plan", "apply"] {
      result = run_command("{command} {batch}")
      expect result.exit_code == 1
        and result.stdout.contains(
          "failed: dumps/core.1 (that would change crash/core.1, which is skipped)\n"
        )
      expect run_command("{command} {batch} --skip dumps/core.1").exit_code == 0
    }

    expect read_file_bytes("disk/dumps/core.1") == old_bytes(1)
  })
}

test "a skipped link spares the name that it leads to, but not that file's other hard links"
    with scenarios {
  with_tool(() => {
    add_file("conf.d/real", 2, 1)
    for name in ["app.conf", "twin"] { write_file("new/{name}", new_bytes(1)) }
    link("disk/conf.d/real", "disk/twin")
    symlink("conf.d/real", "disk/app.conf")
    _ = add_draft("conf.d/real", 1)
    expect run_command("apply new disk --skip app.conf --room 0").stdout.lines() == [
      "replaced twin (needs 4.0 KiB, frees 0 B)",
      "skipped: app.conf",
      "failed: conf.d/real (that would change app.conf, which is skipped)",
      "1 replaced, 0 already new, 1 skipped, 1 left",
    ]
    expect read_file_bytes("disk/conf.d/real") == old_bytes(2)
  })
}

test "a skipped name can't lead to the reserve" with scenarios {
  with_tool(() => {
    add_file("a", 1, 1)
    add_reserve(2)
    symlink("../spare", "disk/ballast")
    write_file("gone", "ballast")
    expect refusal("{each("plan", "apply")} new disk --remove gone --skip ballast --reserve spare")
      == "using the reserve would change ballast, which is skipped"
  })
}

test "whatever a skipped name leads to stays as it was, and no other file is held up" (seed: u32)
    with scenarios {
  var rng = random.new(seed)
  skipped =
    ["link", "d/link"][rng.below(2)] + ["", "", "/a", "/old", "/added", "/d/a"][rng.below(6)]
  with_tool(() => {
    for name in ["a", "d/a"] { add_file(name, 1, 1) }
    for name in ["d/added", "lib/added", "twin"] { write_file("new/{name}", new_bytes(1)) }
    link("disk/d/a", "disk/twin")
    add_obsolete([("d/old", 1)])
    write_file("gone", "d/old\n{skipped}")
    add_random_links(edit rng)
    var found = found_through("disk/{skipped}")
    batch = "new disk --create --remove gone --skip {skipped}"
    planned = run_command("plan {batch}")
    result = run_command("apply {batch}")
    expect found_through("disk/{skipped}") == found

    failed = words_after("failed: ", result.stdout)
    expect words_after("failed: ", planned.stdout) == failed
    expect result.stdout.count("(that would change {skipped}, which is skipped)") == failed.size
    expect result.stdout.ends_with(" 0 already done, 1 skipped, {failed.size} left\n")

    // Doing each of those by hand shows that it had to fail.
    for name in failed {
      main_host().run_function(() => {
        path = system.any_path("disk/{name}")
        io.remove(path) catch e { panic("{e}") }
        if name == "d/old" { return }
        if name == "lib/added" {
          io.make_folders("disk/lib") catch e { panic("{e}") }
        }

        io.save(path, "by hand") catch e { panic("{e}") }
      })

      earlier = replace(edit found, found_through("disk/{skipped}"))
      expect found != earlier
    }
  })
}

test "whichever call fails, what a skipped name leads to stays" with scenarios {
  with_tool(() => {
    add_obsolete([("dumps/core", 1)])
    symlink("dumps", "disk/crash")
    write_file("gone", "crash/core\ndumps/core\n")
    calls = each(0..=80)
    main_host().edit_disk(disk => disk.failing_calls = [calls])
    _ = run_command("apply new disk --remove gone --skip crash/core")
    was_hit = main_host().edit_disk(disk => replace(edit disk.failing_calls, []).is_empty())
    if calls == 80 { expect not was_hit }  // So no call was left out.
    expect read_file_bytes("disk/dumps/core") == old_bytes(1)
  })
}
