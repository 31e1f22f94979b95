import random
import ./model

test "the reserve isn't touched if some order does without it" {
  jobs = [Job { need: 10, frees: 10 }, Job { need: 2, frees: 10 }]
  expect plan(jobs, 2, 100) == Plan { order: [1, 0], reserve: 0, is_best: true }
}

test "only the missing amount is taken from the reserve" {
  jobs = [Job { need: 10, frees: 10 }, Job { need: 2, frees: 7 }]
  expect plan(jobs, 2, 100) == Plan { order: [1, 0], reserve: 3, is_best: true }
}

test "a reserve that's too small to help isn't touched" {
  jobs = [Job { need: 10, frees: 10 }]
  expect plan(jobs, 2, 7) == Plan { order: [], reserve: 0, is_best: true }
}

test "no order does more jobs, or as many with less reserve" (seed: u32) {
  var rng = random.new(seed)
  for round in 0..20 {
    jobs = model.random_jobs(edit rng, 2 + round % 5, 30, rng.below(10))
    (room, spendable) = (rng.below(20) - 2, rng.below(60))
    chosen = plan(jobs, room, spendable)
    expect chosen.is_best and model.can_be_followed(jobs, chosen.order, room + chosen.reserve)
    expect chosen.order.size == model.most_possible(jobs, room + spendable)
    if chosen.reserve > 0 {
      expect model.most_possible(jobs, room + chosen.reserve - 1) < chosen.order.size
    }
  }
}

test "a cheaper order that turns up late is carried on as far as the reserve allows" {
  jobs = model.growing_jobs(seed: 4, count: 70, largest: 30, growth: 8, orderings: 40)
  chosen = plan(jobs, 0, 150)
  for id in 0..jobs.size {
    expect not model.can_be_followed(jobs, chosen.order + [id], 150)
  }
}

test "however soon the search is cut short, a job that's left out can't be added" (seed: u32) {
  var rng = random.new(seed)
  for effort in [0, 100, 1000] {
    jobs = model.growing_jobs(rng.below(1 << 30), count: 16, largest: 30, growth: 6, orderings: 10)
    (room, spendable) = (rng.below(10), rng.below(90))
    chosen = plan(jobs, room, spendable, effort: effort)
    for id in 0..jobs.size {
      expect not model.can_be_followed(jobs, chosen.order + [id], room + spendable)
    }
  }
}

test "a plan is never worse than an earlier order that can still be followed" (seed: u32) {
  var rng = random.new(seed)
  jobs = model.growing_jobs(seed, count: 12, largest: 30, growth: 6, orderings: 8)
  (room, spendable) = (rng.below(10), rng.below(90))
  earlier = plan(jobs, room, spendable)
  again = plan(jobs, room, spendable, earlier.order, effort: each(0, 100))
  expect (again.order.size, -again.reserve) >= (earlier.order.size, -earlier.reserve)

  // One that no longer fits does no harm.
  tighter = plan(jobs, room, spendable / 2, earlier.order)
  fresh = plan(jobs, room, spendable / 2)
  expect (tighter.order.size, tighter.reserve) == (fresh.order.size, fresh.reserve)
}

test "the check refuses a repeat, a broken ordering and a copy with no room" {
  jobs = [Job { need: 2, frees: 5 }, Job { need: 5, frees: 5, after: [0] }]
  expect is_safe(jobs, [0, 1], 2)
  expect not is_safe(jobs, [0, 0], 9) and not is_safe(jobs, [1, 0], 9)
  expect not is_safe(jobs, [0, 1], 1)
}

test "a plan stands only while the room that's found still suits it" {
  jobs = [Job { need: 1, frees: 9 }, Job { need: 2, frees: 2 }, Job { need: 8, frees: 8 }]
  whole = Plan { order: [0, 1, 2], reserve: 0, is_best: true }
  expect whole.still_holds(jobs, 1, predicted: 9, room: 8)
  expect not whole.still_holds(jobs, 1, predicted: 9, room: 7)

  part = Plan { ..whole, order: [0, 1] }
  expect part.still_holds(jobs, 1, predicted: 9, room: 9)
  expect not part.still_holds(jobs, 1, predicted: 9, room: each(8, 10))
}

test "no copy goes while a removal could, and that costs no file and no reserve" (seed: u32) {
  var rng = random.new(seed)
  for round in 0..20 {
    jobs =
      model.with_all_kinds(edit rng, model.random_jobs(edit rng, 3 + round % 5, 30, rng.below(10)))
    (room, spendable) = (rng.below(20), rng.below(60))
    chosen = plan(jobs, room, spendable)
    expect chosen.order.size == model.most_possible(jobs, room + spendable)
    if chosen.reserve > 0 {
      expect model.most_possible(jobs, room + chosen.reserve - 1) < chosen.order.size
    }

    for order in [chosen.order, plan(jobs, room, spendable, effort: 0).order] {
      for at in 0..=order.size {
        if order.get(at) is some(next) and jobs[next].is_removal { continue }
        for id, job in jobs {
          expect not (job.is_removal and model.can_be_followed(jobs, order[..at] + [id], 999))
        }
      }
    }
  }
}
