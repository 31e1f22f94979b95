// A slow and obvious planner to compare the real one with. It tries every order.
import random
import ./jobs { Job }

// The most jobs that any order gets done.
pub fn most_possible(jobs: [Job], room: Int, done: [Size] = []) -> Int {
  var most = done.size
  for id, job in jobs {
    if done.has(id) or job.need > room or not job.after.all(first => done.has(first)) { continue }
    most = max(most, most_possible(jobs, room - job.need + job.frees, done + [id]))
    if most == jobs.size { break }
  }

  most
}

// Whether each job is done at most once, after those that it follows, and with room for its copy.
pub fn can_be_followed(jobs: [Job], order: [Size], room: Int) -> Bool {
  var left = room
  for at, id in order {
    if order[..at].has(id) or jobs[id].need > left { return false }
    if not jobs[id].after.all(first => order[..at].has(first)) { return false }
    left += jobs[id].frees - jobs[id].need
  }

  true
}

// Makes jobs with amounts below `largest`, and up to `orderings` orderings among them.
pub fn random_jobs(edit rng: random.Rng, count: Int, largest: Int, orderings: Int) -> List<Job> {
  var jobs = List<Job>()
  for _ in 0..count {
    jobs.push(Job { need: rng.below(largest), frees: rng.below(largest) })
  }

  for _ in 0..orderings {
    (first, second) = (rng.below(count), rng.below(count))
    if first < second { jobs[second].after.push_unique(first) }
  }

  jobs
}

// Makes a batch in which most files grow. With dozens of them, the search is often cut short.
pub fn growing_jobs(seed: Int, count: Int, largest: Int, growth: Int, orderings: Int) -> List<Job> {
  var rng = random.new(seed)
  random_jobs(edit rng, count, largest, orderings)
    .map(job => Job { ..job, need: job.need + growth })
}

// Turns about a third of these jobs into creations, and a third into removals.
pub fn with_all_kinds(edit rng: random.Rng, jobs: [Job]) -> List<Job> {
  jobs.map(job => match rng.below(3) {
    0 => job
    1 => Job { ..job, frees: 0 }
    else => Job { ..job, need: 0, is_removal: true }
  })
}

// Makes these jobs too large for any room, so that no order has them or what must follow them.
pub fn never_doing(jobs: [Job], skipped: [Size]) -> List<Job> {
  var rest = copy jobs
  for id in skipped { rest[id].need = 1 << 40 }
  rest
}
