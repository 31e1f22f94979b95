// The blocks that ext4 keeps for root, and those that it gives to nobody.
import random
import sim
import unix
import server/scenarios { main_host, run_command }
import /src/model
import ./helpers/batches { add_jobs }
import ./helpers/machine {
  Reported, add_file, add_reserve, blocks_in, ext4, is_new, names_on_disk, set_free,
}
import ./helpers/running { printed, run_beside, with_tool_on, words_after }

test "only root has the blocks that ext4 keeps for it, and --room only lowers that" with scenarios {
  with_tool_on(ext4, () => {
    add_file("a", 2, 2)
    set_free(3)
    (user, options, free, exit_code) = each(
      (0, "", "12.0 KiB", 0),
      (0, "--room 4K", "4.0 KiB", 1),
      (0, "--room 1G", "12.0 KiB", 0),
      (7, "", "0 B", 1),
      (7, "--room 1G", "0 B", 1),
    )
    for _ in 0..4 { unix.Process.user.answer_next(user) }
    expect run_command("plan new disk {options}").stdout.starts_with("free: {free}\n")
    result = run_command("apply new disk {options}")
    expect result.exit_code == exit_code and not result.stdout.contains("note:")
  })
}

test "root doesn't count on the blocks that ext4 gives to nobody" with scenarios {
  with_tool_on(ext4, () => {
    add_file("a", 512, 512)
    add_reserve(767)
    set_free(0)
    expect run_command("plan new disk --reserve spare").stdout.starts_with("free: 0 B\n")
    expect run_command("apply new disk --reserve spare") == printed(0, [
      "spending 2.0 MiB of the reserve",
      "replaced a (needs 2.0 MiB, frees 2.0 MiB)",
      "reserve: whole at 3.0 MiB",
      "1 replaced, 0 already new, 0 left",
    ])
  })
}

test "root resumes on a full ext4 disk, with what a killed run had spent" with scenarios {
  with_tool_on(ext4, () => {
    add_file("a", 512, 512)
    add_reserve(767)
    set_free(0)
    _ = run_beside("apply new disk --reserve spare", _ => {
      if main_host().edit_disk(disk => disk.free_bytes > 0) { scenarios.kill() }
    })

    expect blocks_in("spare") == 256 and names_on_disk() == ["disk/a"] and not is_new("a")

    whole = "reserve: whole at 3.0 MiB"
    (command, lines): (Text, List<Text>) = each(
      ("reserve spare", [whole]),
      (
        "apply new disk --reserve spare",
        ["replaced a (needs 2.0 MiB, frees 2.0 MiB)", whole, "1 replaced, 0 already new, 0 left"],
      ),
    )
    expect run_command(command) == printed(0, lines)
  })
}

test "on any ext4 disk, root uses just the room that it has, even after a kill" (seed: u32)
    with scenarios {
  var rng = random.new(seed)
  jobs = model.random_jobs(edit rng, 3, 8, rng.below(4))
  (room, spendable) = (rng.below(5), rng.below(10))
  total = 1000 + rng.below(400_000)
  disk = Reported { total, kept_for_root: rng.below(40), out_of_reach: min(4096, total * 2 / 100) }
  with_tool_on(disk, () => {
    add_jobs(jobs)
    add_reserve(spendable)
    set_free(room)
    batch = "new disk --order order --reserve spare"
    expect words_after("free: ", run_command("plan {batch}").stdout)
      == [if room == 0 { "0" } else { "{4 * room}.0" }]

    _ = sim.pause_at_file_operation(
      1 + rng.below(350),
      1m,
      () => run_command("apply {batch}"),
      _ => scenarios.kill(),
    )

    // There's a note if it counts on room that isn't there.
    expect not run_command("apply {batch}").stdout.contains("note:")
    done = List.filled_by(jobs.size, id => id).filter(id => is_new("f{id}"))
    expect done.size == model.most_possible(jobs, room + spendable)
    owed = max(done.sum(id => jobs[id].need - jobs[id].frees) - room, 0)
    expect blocks_in("spare") == spendable + 1 - owed
  })
}
