import random
import ./model

test "files that shrink go first, and the largest growing original goes next" {
  jobs = [
    Job { need: 5, frees: 1 },
    Job { need: 9, frees: 7 },
    Job { need: 6, frees: 20 },
    Job { need: 2, frees: 6 },
  ]
  expect ranked(jobs) == [3, 2, 1, 0]
  expect peak(jobs, [3, 2, 1, 0]) == 2
  expect peak(jobs, [0, 1, 2, 3]) == 13
}

test "one greedy file is given up for two modest ones" {
  jobs = [Job { need: 10, frees: 2 }, Job { need: 5, frees: 1 }, Job { need: 5, frees: 1 }]
  expect most_that_fit(jobs, ranked(jobs), 10) == [1, 2]
}

test "without orderings, no order fits more jobs" (seed: u32) {
  var rng = random.new(seed)
  for count in 0..=6 {
    jobs = model.random_jobs(edit rng, count, 10, 0)
    room = rng.below(14)
    order = most_that_fit(jobs, ranked(jobs), room)
    expect model.can_be_followed(jobs, order, room)
    expect order.size == model.most_possible(jobs, room)
  }
}
