// A change to a file as the planner sees it, and the arithmetic of doing several in a row. A job is
// known by its position in a list, and all amounts are in bytes.

// The new copy takes `need` while the original still exists, and only then does the original give
// back `frees`. `after` lists the jobs that have to be done first. A creation frees nothing, and a
// removal needs nothing, not even an inode.
pub data Job { need: Size, frees: Size, after: List<Size> = [], is_removal: Bool = false }

// How much more room there is after the job than before it. It's negative if the file grows.
pub fn Job.gain(self) -> Int { @frees - @need }

// Returns the removals that wait for no copy, in order. A job has to come after those it follows.
pub fn ready_removals(jobs: [Job]) -> List<Size> {
  claim if result.is_empty() {
    every job in jobs { not job.is_removal or not job.after.is_empty() }
  }

  var ready = Set<Size>()
  for id, job in jobs {
    if job.is_removal and job.after.all(first => ready.has(first)) { ready.add(id) }
  }

  ready.keys()
}

// Returns the least room with which these jobs can be done in this order.
pub fn peak(jobs: [Job], order: [Size]) -> Int {
  var highest = 0, used = 0
  for id in order {
    highest = max(highest, used + jobs[id].need)
    used -= jobs[id].gain()
  }

  highest
}

// Sorts the jobs into the order that has the lowest peak, if `after` is ignored. Those that make
// room come first, from the smallest need up. The others follow, from the largest original down.
// This is Johnson's rule, and it holds for any subset of the jobs too.
pub fn ranked(jobs: [Job]) -> List<Size> {
  ids: List<Size> = List.filled_by(jobs.size, id => Size(id))
  ids.sorted_by(id => if jobs[id].gain() >= 0 { (0, jobs[id].need) } else { (1, -jobs[id].frees) })
}

// Returns as many of the `ranked` jobs as can fit in `room`, in that order, if `after` is ignored.
// This is Moore and Hodgson's rule: when a job that loses room doesn't fit, give up on whichever
// so far loses the most.
pub fn most_that_fit(jobs: [Job], ranked_ids: [Size], room: Int) -> List<Size> {
  var left = room, is_chosen = List.filled(jobs.size, false), losers = Heap<(Int, Size)>()
  for id in ranked_ids {
    job = jobs[id]
    fits = job.need <= left
    if job.gain() >= 0 and not fits { continue }

    is_chosen[id] = true
    left += job.gain()
    if job.gain() < 0 { losers.push((job.gain(), id), (a, b) => a < b) }
    if not fits {
      (gain, worst) = losers.pop((a, b) => a < b) else panic("this job was just pushed")
      is_chosen[worst] = false
      left -= gain
    }
  }

  ranked_ids.filter(id => is_chosen[id])
}
