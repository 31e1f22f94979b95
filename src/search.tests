import random
import ./model

test "a file that grows goes first if a large saving waits for it" {
  jobs = [
    Job { need: 8, frees: 6 },
    Job { need: 5, frees: 1 },
    Job { need: 4, frees: 30, after: [1] },
  ]
  expect longest_order(jobs, 8) == Found { order: [1, 2, 0], is_best: true }
}

test "a file that follows one that won't fit is left out" {
  jobs = [
    Job { need: 50, frees: 50 },
    Job { need: 1, frees: 99, after: [0] },
    Job { need: 1, frees: 1 },
  ]
  expect longest_order(jobs, 10).order == [2]
}

test "an empty batch has an empty order" { expect longest_order([], 0).order == [] }

test "no order that keeps the orderings fits more jobs" (seed: u32) {
  var rng = random.new(seed)
  for round in 0..20 {
    jobs = model.random_jobs(edit rng, 3 + round % 5, 10, rng.below(14))
    room = rng.below(20)
    found = longest_order(jobs, room)
    expect found.is_best and model.can_be_followed(jobs, found.order, room)
    expect found.order.size == model.most_possible(jobs, room)
  }
}

test "a search that's cut short says so, and leaves out nothing that still fits" (seed: u32) {
  var rng = random.new(seed)
  for effort in [0, 30, 100] {
    jobs = model.random_jobs(edit rng, 7, 10, 10)
    room = rng.below(20)
    found = longest_order(jobs, room, effort: effort)
    expect model.can_be_followed(jobs, found.order, room)
    expect not found.is_best or found.order.size == model.most_possible(jobs, room)
    for id in 0..jobs.size {
      expect not model.can_be_followed(jobs, found.order + [id], room)
    }
  }
}

test "searching backward finds a whole order just when there is one" (seed: u32) {
  var rng = random.new(seed)
  for round in 0..20 {
    jobs = model.random_jobs(edit rng, 2 + round % 5, 10, rng.below(14))
    room = rng.below(20)
    found = search_backward(jobs, room, usual_effort)
    is_whole = found.order.size == jobs.size
    expect found.is_best and is_whole == (model.most_possible(jobs, room) == jobs.size)
    expect not is_whole or model.can_be_followed(jobs, found.order, room)
  }
}
