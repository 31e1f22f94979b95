// Freed space that comes late, never comes, or is taken by another writer.
import random
import unix
import server/scenarios { CommandResult, main_host, read_file_bytes, run_command, write_file }
import /src/model
import ./helpers/batches { add_jobs }
import ./helpers/machine {
  add_file, add_obsolete, add_reserve, block, blocks_in, is_new, new_bytes, old_bytes, quota,
  set_free,
}
import ./helpers/running {
  apply_with_late_space, printed, run_beside, run_while_open, total_after, with_tool, with_tool_on,
  words_after,
}

// Applies the batch on a disk that only gives back each spend's space after `delay`.
fn apply_with_late_spends(delay: Duration, options: Str = "") -> CommandResult {
  var held = blocks_in("spare"), withheld = 0, due = Clock.monotonic()
  run_beside("apply new disk --reserve spare {options}", _ => {
    now = Clock.monotonic()
    main_host().edit_disk(disk => {
      held_before = replace(edit held, disk.files["spare"].size / block)
      if held < held_before {
        disk.free_bytes -= (held_before - held) * block
        withheld += (held_before - held) * block
        due = now + delay
      }

      if now >= due { disk.free_bytes += replace(edit withheld, 0) }
    })
  })
}

// Applies the batch while another program takes up to `blocks` whenever the reserve has shrunk.
fn apply_beside_writer(blocks: Int) -> CommandResult {
  var held = blocks_in("spare")
  run_beside("apply new disk --reserve spare", _ => main_host().edit_disk(disk => {
    held_before = replace(edit held, disk.files["spare"].size / block)
    if held < held_before { disk.free_bytes = max(disk.free_bytes - blocks * block, 0) }
  }))
}

test "when freed space doesn't appear, the rest is planned again" with scenarios {
  with_tool(() => {
    add_file("held", 10, 1)
    add_file("big", 9, 8)
    add_file("small", 1, 2)
    set_free(3)
    expect run_while_open("disk/held", :reading, "apply new disk") == printed(1, [
      "replaced held (needs 4.0 KiB, frees 40.0 KiB)",
      "note: 40.0 KiB less is free than expected",
      "replaced small (needs 8.0 KiB, frees 4.0 KiB)",
      "won't fit: big (needs 32.0 KiB, 28.0 KiB short)",
      "2 replaced, 0 already new, 1 left",
    ])
    expect run_command("apply new disk").exit_code == 0
  })
}

test "the reserve makes up for space that doesn't appear" with scenarios {
  with_tool(() => {
    add_file("held", 10, 1)
    add_file("big", 6, 8)
    add_reserve(10)
    set_free(1)
    expect run_while_open("disk/held", :reading, "apply new disk --reserve spare") == printed(3, [
      "replaced held (needs 4.0 KiB, frees 40.0 KiB)",
      "note: 40.0 KiB less is free than expected",
      "spending 32.0 KiB of the reserve",
      "replaced big (needs 32.0 KiB, frees 24.0 KiB)",
      "reserve: 8.0 KiB of 44.0 KiB is owed",
      "2 replaced, 0 already new, 0 left",
    ])
  })
}

test "space that comes late is waited for, and saves the reserve" with scenarios {
  with_tool(() => {
    add_file("slow", 10, 1)
    add_file("big", 8, 8)
    add_reserve(10)
    set_free(1)
    result = apply_with_late_space()
    expect result.exit_code == 0 and not result.stdout.contains("spending")
    expect unix.FileControl.sync_filesystem called
  })
}

test "space that comes late is waited for, before any reserve is reported as owed" with scenarios {
  with_tool(() => {
    add_file("slow", 2, 2)
    add_reserve(2)
    set_free(0)
    result = apply_with_late_space()
    expect result.exit_code == 0 and blocks_in("spare") == 3
  })
}

test "under a quota too, a rebuild gets all the space that comes late" with scenarios {
  with_tool_on(quota, () => {
    (old_blocks, new_blocks) = (each(1..=3), each(1..=3))
    add_file("slow", old_blocks, new_blocks)
    add_reserve(4)
    set_free(0)
    result = apply_with_late_space(each("", "--room 0"))
    owed = max(new_blocks - old_blocks, 0)
    expect is_new("slow") and blocks_in("spare") == 5 - owed
    expect result.exit_code == if owed > 0 { 3 } else { 0 }
  })
}

test "a removal's late space is waited for, to save the reserve or to pay it back" with scenarios {
  with_tool(() => {
    add_obsolete([("slow", 8)])
    write_file("new/a", new_bytes(8))
    is_removal_last = each(false, true)
    write_file("order", if is_removal_last { "a -> slow" } else { "" })
    add_reserve(10)
    set_free(0)
    result = apply_with_late_space("--create --remove gone --order order")
    expect result.exit_code == 0 and result.stdout.contains("spending") == is_removal_last
    expect is_new("a") and blocks_in("spare") == 11
  })
}

test "reserve whose space comes late is waited for, and not spent again" with scenarios {
  with_tool(() => {
    add_file("a", 2, 2)
    add_reserve(10)
    set_free(0)

    // Four of these measurements come before the spend, and the rest are after it.
    full = unix.DiskSpace { total: 1 << 20, free: 0, available: 0, files: 9, files_free: 9 }
    for _ in 0..10 { unix.FileInfo.disk_space.answer_next(:ok(full)) }
    expect run_command("apply new disk --reserve spare") == printed(0, [
      "spending 8.0 KiB of the reserve",
      "replaced a (needs 8.0 KiB, frees 8.0 KiB)",
      "reserve: whole at 44.0 KiB",
      "1 replaced, 0 already new, 0 left",
    ])
  })
}

test "every spend whose space comes late is waited for" with scenarios {
  with_tool(() => {
    for name in ["a", "b", "c", "d"] { add_file(name, 1, 100) }
    add_reserve(511)
    set_free(0)
    expect apply_with_late_spends(each(20ms, 900ms)) == printed(3, [
      "spending 400.0 KiB of the reserve",
      "replaced a (needs 400.0 KiB, frees 4.0 KiB)",
      "spending 396.0 KiB of the reserve",
      "replaced b (needs 400.0 KiB, frees 4.0 KiB)",
      "spending 396.0 KiB of the reserve",
      "replaced c (needs 400.0 KiB, frees 4.0 KiB)",
      "spending 396.0 KiB of the reserve",
      "replaced d (needs 400.0 KiB, frees 4.0 KiB)",
      "reserve: 1.5 MiB of 2.0 MiB is owed",
      "4 replaced, 0 already new, 0 left",
    ])
  })
}

test "a refused file's last try waits for its spend's space, even with --room" with scenarios {
  with_tool_on(quota, () => {
    add_file("a", 2, 2)
    add_reserve(300)
    set_free(0)
    result = apply_with_late_spends(each(20ms, 900ms), each("", "--room 2M"))
    expect result.exit_code == 0 and result.stdout.count("spending") == 1
  })
}

test "spends whose space comes late cost no file and no more reserve" (seed: u32) with scenarios {
  var rng = random.new(seed)
  jobs = model.growing_jobs(seed, count: 4, largest: 8, growth: 4, orderings: rng.below(4))
  with_tool(() => {
    add_jobs(jobs)
    add_reserve(rng.below(40))
    set_free(rng.below(5))
    planned = run_command("plan new disk --order order --reserve spare")
    result = apply_with_late_spends(Duration.from_ms(rng.below(900)), "--order order")
    expect words_after("replaced ", result.stdout).size
      == words_after("replace ", planned.stdout).size
    expect total_after("spending ", result.stdout) == total_after("spend ", planned.stdout)
  })
}

test "a runaway writer doesn't get the whole reserve" with scenarios {
  with_tool(() => {
    add_file("a", 2, 2)
    add_reserve(100)
    set_free(0)
    result = run_beside("apply new disk --reserve spare", _ => set_free(0))
    expect result.exit_code == 4 and blocks_in("spare") == 101 - 2 - 6 - 13
    expect result.stdout.contains("without the reserve (shrinking it keeps making too little room)")
    expect read_file_bytes("disk/a") == old_bytes(2)
  })
}

test "a log that takes a block of each spend doesn't stop the batch" with scenarios {
  with_tool(() => {
    for name in ["a", "b"] { add_file(name, 1, 1) }
    add_reserve(100)
    set_free(0)
    expect apply_beside_writer(1) == printed(3, [
      "spending 4.0 KiB of the reserve",
      "note: 4.0 KiB less is free than expected",
      "spending 20.0 KiB of the reserve",
      "replaced a (needs 4.0 KiB, frees 4.0 KiB)",
      "note: 4.0 KiB less is free than expected",
      "replaced b (needs 4.0 KiB, frees 4.0 KiB)",
      "reserve: 8.0 KiB of 404.0 KiB is owed",
      "2 replaced, 0 already new, 0 left",
    ])
  })
}

test "a writer that takes a little of each spend costs no file, and only what it took is owed" (
  seed: u32,
) with scenarios {
  var rng = random.new(seed)
  jobs = model.random_jobs(edit rng, 3, 8, 0)
  appetite = 1 + rng.below(16)
  with_tool(() => {
    add_jobs(jobs)
    add_reserve(400)
    set_free(0)
    result = apply_beside_writer(appetite)
    for id in 0..jobs.size { expect is_new("f{id}") }

    growth = jobs.sum(job => job.need - job.frees)
    owed = 401 - blocks_in("spare")
    expect owed <= max(growth + appetite * result.stdout.count("spending"), 0)
    expect result.exit_code == if owed > 0 { 3 } else { 0 }
  })
}

test "a writer that takes over a MiB of each spend gets just two" with scenarios {
  with_tool(() => {
    for name in ["a", "b", "c"] { add_file(name, 400, 400) }
    add_reserve(3000)
    set_free(0)
    result = apply_beside_writer(each(300, 3000))
    expect result.exit_code == 4 and result.stdout.count("spending") == 2
  })
}
