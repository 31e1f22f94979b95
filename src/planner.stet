// Chooses the order of a batch: as many jobs as possible, and then as little reserve as possible.
import ./jobs { Job, peak }
import ./search

// `reserve` is how much of the reserve has been spent by the order's tightest moment. `is_best` is
// false if a search was cut short, so that a better plan may exist.
pub data Plan { order: List<Size>, reserve: Int, is_best: Bool }

// How much reserve it takes to do these jobs in this order, starting with `room`.
pub fn reserve_for(jobs: [Job], order: [Size], room: Int) -> Int {
  if order.is_empty() { 0 } else { max(peak(jobs, order) - room, 0) }
}

// A plan that does everything without the reserve can't be bettered.
pub fn Plan.is_ideal(self, jobs: [Job]) -> Bool { @reserve == 0 and @order.size == jobs.size }

// Whether to go on with this plan at `step`, having found `room` where it predicted `predicted`. An
// ideal one stands while it fits. Any other is only the best for the room that it predicted.
pub fn Plan.still_holds(self, jobs: [Job], step: Size, predicted: Int, room: Int) -> Bool {
  if @is_ideal(jobs) { return peak(jobs, @order[step..]) <= room }
  room == predicted and jobs[@order[step]].need <= room
}

// Whether this job is new, follows all that it must, and fits in what the jobs before it have left.
spec fn may_follow(jobs: [Job], done: [Size], id: Size, room: Int) -> Bool {
  id < jobs.size
    and not done.has(id)
    and (every first in jobs[id].after { done.has(first) })
    and jobs[id].need <= room_after(jobs, done, room)
}

spec fn room_after(jobs: [Job], done: [Size], room: Int) -> Int {
  room + done.sum(id => if id < jobs.size { jobs[id].frees - jobs[id].need } else { 0 })
}

// The search is too clever to trust, so each of its plans goes through this check.
fn is_safe(jobs: [Job], order: [Size], room: Int) -> Bool {
  claim result == every at, id in order { may_follow(jobs, order[..at], id, room) }

  var is_done = List.filled(jobs.size, false), left = room
  for at, id in order {
    // These say what the two variables stand for.
    invariant is_done.size == jobs.size and left == room_after(jobs, order[..at], room)
    invariant every other in 0..jobs.size { is_done[other] == order[..at].has(other) }

    job = jobs[id]
    if is_done[id] or job.need > left or not job.after.all(first => is_done[first]) { return false }
    is_done[id] = true
    left += job.frees - job.need
  }

  true
}

// The effort for a run's next plan, once this many of its searches have been cut short. It plans
// before each spend, so a batch of hundreds would take minutes. Its last plan is seldom bettered.
pub fn effort_after(hard_plans: Int) -> Int {
  if hard_plans < 50 { search.usual_effort } else { search.usual_effort / 100 }
}

// If the `earlier` order can still be followed, the result is at least as good.
pub fn plan(
  jobs: [Job],
  room: Int,
  spendable: Size,
  earlier: [Size] = [],
  effort: Int = search.usual_effort,
) -> Plan {
  claim every at, id in result.order {
    may_follow(jobs, result.order[..at], id, room + result.reserve)
  }

  claim 0 <= result.reserve <= spendable

  var chosen = cheapest_longest(jobs, room, spendable, earlier, effort)
  chosen.move_removals_up(jobs, room, spendable)
  if not (0 <= chosen.reserve <= spendable and is_safe(jobs, chosen.order, room + chosen.reserve)) {
    panic("the search made a plan that isn't safe")
  }

  chosen
}

// A search may put off a removal, if that doesn't raise the peak. Doing each as soon as it's ready
// never leaves less room for a copy, and no spend then comes before one that could have saved it.
fn Plan.move_removals_up(edit self, jobs: [Job], room: Int, spendable: Size) {
  removals = List.filled_by(jobs.size, id => Size(id)).filter(id => jobs[id].is_removal)
  if removals.is_empty() { return }
  copies = @order.filter(id => not jobs[id].is_removal)
  @order = search.greedy_order(jobs, room + spendable, preferred: removals + copies)
  @reserve = reserve_for(jobs, @order, room)
}

// Finds the longest order with the whole reserve, and then looks for one as long that needs less.
fn cheapest_longest(jobs: [Job], room: Int, spendable: Size, earlier: [Size], effort: Int) -> Plan {
  search.Found { order, is_best } = search.longest_order(jobs, room + spendable, effort: effort)
  var best = Plan { reserve: reserve_for(jobs, order, room), order, is_best }

  // A search that's cut short may miss what an earlier one found.
  resumed = search.greedy_order(jobs, room + spendable, preferred: earlier)
  reserve = reserve_for(jobs, resumed, room)
  if (resumed.size, -reserve) > (best.order.size, -best.reserve) {
    best = Plan { order: resumed, reserve, is_best }
  }

  var too_little = -1, tries = 0
  while too_little + 1 < best.reserve {
    // Usually the reserve isn't needed at all, or else the order in hand is the cheapest. So those
    // two are tried between the steps of a binary search.
    allowed = if tries == 0 {
      0
    } else if tries % 2 == 1 {
      best.reserve - 1
    } else {
      (too_little + best.reserve) / 2
    }

    tries += 1
    found = search.longest_order(jobs, room + allowed, at_least: best.order.size, effort: effort)
    if found.order.size >= best.order.size {
      // If the first search was cut short, this order may go further with the whole reserve.
      best.order = search.greedy_order(jobs, room + spendable, preferred: found.order)
      best.reserve = reserve_for(jobs, best.order, room)
    } else {
      too_little = allowed
      best.is_best = best.is_best and found.is_best
    }
  }

  best
}
