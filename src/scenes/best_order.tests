// Compares whole runs with the model that tries every order.
import random
import server/scenarios { read_file_bytes, run_command, write_file }
import /src/jobs { Job }
import /src/model
import ./helpers/batches { add_jobs }
import ./helpers/machine { add_draft, add_reserve, blocks_in, is_new, limit_room, rights, set_free }
import ./helpers/running { total_after, with_tool, words_after }

// The jobs that a plan or a run has a line for, in its order.
fn ids_done(output: Str) -> List<Size> {
  steps = output.lines()
    .filter(line => ["replace", "create", "remove"].any(verb => line.starts_with(verb)))
  steps.map(line => Size(line.words().get(1)?.trim_prefix("f").to_int() else panic("an id")))
}

// Plans and applies the jobs that `add_jobs` has set up, and expects both to do as well as the
// model's best order. `room` and `spendable` are in blocks. Returns what the two commands printed.
fn expect_best_order(
  jobs: [Job],
  room: Int,
  spendable: Int,
  options: Str,
  skipped: [Size] = [],
) -> List<Text> {
  allowed = model.never_doing(jobs, skipped)
  most = model.most_possible(allowed, room + spendable)
  var least_reserve = 0
  while model.most_possible(allowed, room + least_reserve) < most { least_reserve += 1 }

  planned = run_command("plan new disk --order order --reserve spare {options}")
  expect ids_done(planned.stdout).size == most
  expect total_after("spend ", planned.stdout) == F64(4 * least_reserve)

  result = run_command("apply new disk --order order --reserve spare {options}")
  order = ids_done(result.stdout)
  expect order.size == most and model.can_be_followed(allowed, order, room + least_reserve)
  expect total_after("spending ", result.stdout) == F64(4 * least_reserve)

  var left = 0
  for id, job in jobs {
    is_done = if job.is_removal { rights("disk/f{id}") is none } else { is_new("f{id}") }
    is_left = not is_done and not skipped.has(id)
    expect is_done == order.has(id) and is_left == result.stdout.contains(": f{id} (")
    if is_left { left += 1 }
  }

  owed = max(order.sum(id => jobs[id].need - jobs[id].frees) - room, 0)
  expect blocks_in("spare") == spendable + 1 - owed
  expect result.stdout.contains("reserve: {4 * owed}.0 KiB of") == (owed > 0)
  expect (result.exit_code == 0) == (left == 0 and owed == 0)
  [planned.stdout, result.stdout]
}

test "a run replaces as many files as any order could, with the least reserve" (
  seed: u32,
  is_drill: Bool,
) with scenarios {
  var rng = random.new(seed)
  jobs = model.random_jobs(edit rng, 5, 8, rng.below(8))
  (room, spendable) = (rng.below(5), rng.below(10))
  with_tool(() => {
    add_jobs(jobs)
    add_reserve(spendable)

    // A killed run's draft may hold some of the room.
    in_draft = rng.below(room + 1)
    if in_draft > 0 { _ = add_draft("f{rng.below(jobs.size)}", in_draft) }
    for output in expect_best_order(jobs, room, spendable, limit_room(room - in_draft, is_drill)) {
      expect not output.contains("create") and not output.contains("remove")
    }
  })
}

test "a run does as many files of all three kinds as any order could, with the least reserve" (
  seed: u32,
  is_drill: Bool,
) with scenarios {
  var rng = random.new(seed)
  jobs = model.with_all_kinds(edit rng, model.random_jobs(edit rng, 6, 8, rng.below(12)))
  (room, spendable) = (rng.below(5), rng.below(10))
  with_tool(() => {
    add_jobs(jobs, may_create: true)
    write_file("disk/unlisted", "mine")
    add_reserve(spendable)
    options = "--create --remove gone {limit_room(room, is_drill)}"
    _ = expect_best_order(jobs, room, spendable, options)
    expect read_file_bytes("disk/unlisted") == "mine".bytes
  })
}

test "a run does as many of the other files as any order could, and none that's skipped" (
  seed: u32,
  is_drill: Bool,
) with scenarios {
  var rng = random.new(seed)
  jobs = model.with_all_kinds(edit rng, model.random_jobs(edit rng, 6, 8, rng.below(8)))
  skipped = List.filled_by(1 + rng.below(4), _ => Size(rng.below(6)))
  (room, spendable) = (rng.below(5), rng.below(10))
  with_tool(() => {
    add_jobs(jobs, may_create: true)
    add_reserve(spendable)
    before = skipped.map(id => read_file_bytes("disk/f{id}"))
    skips = skipped.map(id => "--skip f{id}").join(" ")
    options = "--create --remove gone {skips} {limit_room(room, is_drill)}"
    names = Set.of(skipped).keys().map(id => "f{id}").sorted()
    for output in expect_best_order(jobs, room, spendable, options, skipped) {
      left = jobs.size - ids_done(output).size - names.size
      expect words_after("skipped: ", output).sorted() == names
      expect output.ends_with(" 0 already done, {names.size} skipped, {left} left\n")
    }

    expect skipped.map(id => read_file_bytes("disk/f{id}")) == before
  })
}

test "a run with no reserve says so too, if a better order may exist" with scenarios {
  set_time_limit(120s)
  with_tool(() => {
    // A longer search fits 31 of these.
    add_jobs(model.growing_jobs(seed: 31, count: 48, largest: 12, growth: 4, orderings: 24))
    set_free(40)
    result = run_command("apply new disk --order order")
    expect result.exit_code == 1 and result.stdout.count("the search was cut short") == 1
  })
}
