// Copies that the disk refuses though they should fit, as under a quota.
import random
import system { Disk }
import server/scenarios { read_file_bytes, run_command, write_file }
import /src/output
import /src/model
import ./helpers/batches { add_jobs }
import ./helpers/machine {
  add_file, add_reserve, block, blocks_in, is_new, limit_room, make_folders, names_on_disk,
  new_bytes, old_bytes, quota, set_free, use_up_inodes,
}
import ./helpers/running {
  pause_at_each_operation, printed, refused_at_every_margin, run_while_open, with_tool,
  with_tool_on, words_after,
}

test "a disk that refuses what should fit is given a margin" with scenarios {
  with_tool(() => {
    add_file("a", 2, 2)
    add_reserve(10)
    set_free(2)
    Disk.reserve.answer_next(:failed(:full))
    expect run_command("apply new disk --reserve spare") == printed(0, [
      "note: the disk had no room for a after all",
      "spending 16.0 KiB of the reserve",
      "replaced a (needs 8.0 KiB, frees 8.0 KiB)",
      "reserve: whole at 44.0 KiB",
      "1 replaced, 0 already new, 0 left",
    ])
  })
}

test "a margin isn't counted as space that was freed" with scenarios {
  with_tool(() => {
    add_file("a", 2, 2)
    add_file("big", 7, 7)
    Disk.reserve.answer_next(:failed(:full))
    expect run_command("apply new disk {limit_room(6, is_drill: each(false, true))}")
      == printed(1, [
        "note: the disk had no room for a after all",
        "replaced a (needs 8.0 KiB, frees 8.0 KiB)",
        "won't fit: big (needs 28.0 KiB, 4.0 KiB short)",
        "1 replaced, 0 already new, 1 left",
      ])
  })
}

test "a disk that always refuses is given up on" with scenarios {
  with_tool(() => {
    add_file("a", 2, 2)
    for _ in 0..5 { Disk.reserve.answer_next(:failed(:full)) }
    result = run_command("apply new disk")
    expect result.exit_code == 1 and result.stdout.count("no room for a") == 5
    expect result.stdout.contains("failed: a (the disk keeps refusing it for lack of room)")
    expect names_on_disk() == ["disk/a"] and read_file_bytes("disk/a") == old_bytes(2)
  })
}

test "however often a file is refused, its line gives its own need, and any margin apart" (
  seed: u32,
  is_created: Bool,
) with scenarios {
  var rng = random.new(seed)
  (blocks, refusals) = (1 + rng.below(20), rng.below(5))
  margins = [0, 4, 16, 64, 256]

  // There's room for each try that's refused, and maybe for the next.
  room = rng.below(20) + if refusals == 0 { 0 } else { blocks + margins[refusals - 1] }
  with_tool(() => {
    make_folders("disk")
    if is_created { write_file("new/a", new_bytes(blocks)) } else { add_file("a", 1, blocks) }
    for _ in 0..refusals { Disk.reserve.answer_next(:failed(:full)) }
    set_free(room)
    report = run_command("apply new disk --create").stdout
    (need, margin) = (output.size(blocks * block), output.size(margins[refusals] * block))
    short = (blocks + margins[refusals] - room) * block
    expect report.contains(
      if short <= 0 {
        if is_created { "created a (needs {need})" } else { "replaced a (needs {need}, frees " }
      } else if refusals == 0 {
        "won't fit: a (needs {need}, {output.size(short)} short)"
      } else {
        "won't fit: a (needs {need} and a margin of {margin}, {output.size(short)} short)"
      }
    )
  })
}

test "a refused file that can't be given the widest margin doesn't fit" with scenarios {
  with_tool_on(quota, () => {
    add_file("a", 100, 1)
    add_file("b", 100, 100)
    add_reserve(127)
    set_free(1)
    result = run_while_open("disk/a", :reading, "apply new disk --reserve spare --room 4K")
    expect result.exit_code == 1
      and result.stdout.contains("reserve: whole at 512.0 KiB\nwon't fit")
    expect result.stdout.contains(
      "won't fit: b (needs 400.0 KiB and a margin of 1.0 MiB, 516.0 KiB short)\n"
    )
  })
}

test "under a quota, the reserve makes up for space that a reader still holds" with scenarios {
  with_tool_on(quota, () => {
    add_file("a", 1024, 1)
    add_file("b", 768, 768)
    add_reserve(2047)
    set_free(1)
    expect run_while_open("disk/a", :reading, "apply new disk --reserve spare --room 4K")
      == printed(
        0,
        ["replaced a (needs 4.0 KiB, frees 4.0 MiB)"] + refused_at_every_margin("b") + [
          "spending 4.0 MiB of the reserve",
          "replaced b (needs 3.0 MiB, frees 3.0 MiB)",
          "reserve: whole at 8.0 MiB",
          "2 replaced, 0 already new, 0 left",
        ],
      )
    expect is_new("a") and is_new("b") and blocks_in("spare") == 2048
  })
}

test "under a full quota, the reserve is spent even without --room" with scenarios {
  with_tool_on(quota, () => {
    (blocks, size, spent) = each((2, "8.0 KiB", "1.0 MiB"), (768, "3.0 MiB", "4.0 MiB"))
    add_file("b", blocks, blocks)
    add_reserve(2047)
    set_free(0)
    expect run_command("apply new disk --reserve spare") == printed(
      0,
      refused_at_every_margin("b") + [
        "spending {spent} of the reserve",
        "replaced b (needs {size}, frees {size})",
        "reserve: whole at 8.0 MiB",
        "1 replaced, 0 already new, 0 left",
      ],
    )
    expect is_new("b") and blocks_in("spare") == 2048
  })
}

test "a refused file gets all of a reserve that has less than its need and margin" with scenarios {
  with_tool_on(quota, () => {
    add_file("a", 2, 2)
    add_reserve(2)
    set_free(0)
    expect run_command("apply new disk --reserve spare") == printed(
      0,
      refused_at_every_margin("a") + [
        "spending 8.0 KiB of the reserve",
        "replaced a (needs 8.0 KiB, frees 8.0 KiB)",
        "reserve: whole at 12.0 KiB",
        "1 replaced, 0 already new, 0 left",
      ],
    )
  })
}

test "with nothing to spend, a refused file fails, and the others get their turn" with scenarios {
  with_tool_on(quota, () => {
    add_file("a", 9, 9)
    add_file("b", 1, 2)
    add_reserve(0)
    set_free(2)
    expect run_command("apply new disk --reserve spare") == printed(
      1,
      refused_at_every_margin("a") + [
        "replaced b (needs 8.0 KiB, frees 4.0 KiB)",
        "reserve: whole at 4.0 KiB",
        "failed: a (the disk keeps refusing it for lack of room)",
        "1 replaced, 0 already new, 1 left",
      ],
    )
  })
}

test "a creation that a quota refuses gets margins, and then the reserve" with scenarios {
  with_tool_on(quota, () => {
    make_folders("disk")
    write_file("new/a", new_bytes(2))
    add_reserve(2)
    set_free(0)
    expect run_command("apply new disk --create --reserve spare") == printed(
      3,
      refused_at_every_margin("a") + [
        "spending 8.0 KiB of the reserve",
        "created a (needs 8.0 KiB)",
        "reserve: 8.0 KiB of 12.0 KiB is owed",
        "0 replaced, 1 created, 0 removed, 0 already done, 0 left",
      ],
    )
  })
}

test "each file that a quota refuses gets a spend, for as long as that helps" with scenarios {
  with_tool_on(quota, () => {
    add_file("a", 2, 2)
    add_file("b", 512, 512)
    add_reserve(2047)
    set_free(0)
    result = run_command("apply new disk --reserve spare")
    expect result.exit_code == 0 and words_after("spending ", result.stdout) == ["1.0", "3.0"]
  })
}

test "once a spend hasn't helped a refused file, only a plan may spend" with scenarios {
  with_tool(() => {
    add_file("a", 2, 2)
    add_file("b", 300, 300)
    add_file("c", 999, 1024)
    add_reserve(2047)
    set_free(600)
    for _ in 0..11 { Disk.reserve.answer_next(:failed(:full)) }
    expect run_command("apply new disk --reserve spare") == printed(
      1,
      refused_at_every_margin("a")
        + ["spending 1.0 MiB of the reserve", "note: the disk had no room for a after all"]
        + refused_at_every_margin("b")
        + [
          "spending 664.0 KiB of the reserve",
          "replaced c (needs 4.0 MiB, frees 3.9 MiB)",
          "reserve: whole at 8.0 MiB",
          "failed: a (the disk keeps refusing it for lack of room)",
          "failed: b (the disk keeps refusing it for lack of room)",
          "1 replaced, 0 already new, 2 left",
        ],
    )
  })
}

test "a refused file that then fails for another reason doesn't end such spends" with scenarios {
  with_tool(() => {
    add_file("a", 2, 2)
    add_file("b", 300, 300)
    add_reserve(1000)
    for attempt in 1..=11 {
      Disk.reserve.answer_next(:failed(if attempt == 6 { :other } else { :full }))
    }

    result = run_command("apply new disk --reserve spare")
    expect result.exit_code == 1 and result.stdout.count("spending") == 2
    expect result.stdout.contains("failed: a (disk/a: ") and is_new("b")
  })
}

test "nothing is spent on a refused file after a signal, or once the inodes are gone"
    with scenarios {
  set_time_limit(120s)
  with_tool_on(quota, () => {
    add_file("a", 2, 2)
    add_reserve(4)
    set_free(0)
    is_signal = each(false, true)
    process = scenarios.start_command("apply new disk --reserve spare")
    (_, was_at_widest) = pause_at_each_operation(
      300,
      () => process.wait_for_exit(1m),
      () => {
        if process.stdout().count("no room") != 4 { return false }
        if is_signal { process.signal(:term) } else { use_up_inodes() }
        true
      },
    )

    expect process.stdout().contains("spending") == (was_at_widest != true)
  })
}

test "whatever a quota hides, a reserve that could hold the batch costs it no file" (
  seed: u32,
  is_room_given: Bool,
) with scenarios {
  var rng = random.new(seed)
  largest = if rng.below(2) == 0 { 8 } else { 600 }
  jobs = model.random_jobs(edit rng, 3, largest, rng.below(4))
  room = rng.below(largest)

  // Within a given room, a margin is only tried if the reserve could pay for it.
  margin = if is_room_given { 256 } else { 0 }
  spendable = jobs.sum(job => job.need) + margin + rng.below(largest)
  with_tool_on(quota, () => {
    add_jobs(jobs)
    add_reserve(spendable)
    set_free(room)
    options = if is_room_given { "--room {room * block}" } else { "" }
    result =
      run_while_open("disk/f0", :reading, "apply new disk --order order --reserve spare {options}")
    for id in 0..jobs.size { expect is_new("f{id}") }

    // The reader keeps what f0 would have freed.
    owed = max(jobs.sum(job => job.need) - jobs[1..].sum(job => job.frees) - room, 0)
    expect blocks_in("spare") == spendable + 1 - owed
    expect result.exit_code == if owed > 0 { 3 } else { 0 }
  })
}
