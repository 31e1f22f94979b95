// Finds the order that gets the most jobs done in a given room, while keeping their orderings.
//
// With orderings that problem is NP-hard, so this is a branch and bound with a limit on its effort.
// The bound is the answer without orderings, which is often the real answer too.
import ./jobs { Job, most_that_fit, ranked }

// Each position that's tried costs one unit for each job. This much takes a fraction of a second.
pub const usual_effort = 4_000_000

// `is_best` is false if the search ran out of effort, so that a longer order may exist.
pub data Found { order: List<Size>, is_best: Bool }

// A point partway through an order. A job is open until it's done or given up. A job's followers
// are given up with it, so an open job is ready once nothing that it follows is open.
type Position { order: List<Size>, is_open: List<Bool>, room: Int }

type Search {
  jobs: [Job],
  ranked_ids: List<Size>,
  followers: List<List<Size>>,
  best: List<Size> = [],
  wanted: Int,  // Shorter orders than this aren't worth looking for.
  effort_left: Int,
  was_cut_short: Bool = false,
  most_room_seen: Map<(List<Bool>, Int), Int> = Map(),  // by the open jobs and the number done
}

// Returns the longest order that fits in `room`. If that has fewer than `at_least` jobs, the result
// may be a shorter one. Either way, no further job fits after it.
pub fn longest_order(
  jobs: [Job],
  room: Int,
  at_least: Int = 0,
  effort: Int = usual_effort,
) -> Found {
  forward = search_forward(jobs, room, at_least, effort)
  if forward.is_best { return forward }

  backward = search_backward(jobs, room, effort)
  if backward.order.size == jobs.size { return backward }

  // Ruling out the whole batch settles the matter if nothing less was wanted.
  is_settled = backward.is_best and max(at_least, forward.order.size + 1) == jobs.size
  Found { order: forward.order, is_best: is_settled }
}

// Looks only for an order of all the jobs, from the last to the first. A batch that grows is
// tightest at its end, which a forward search reaches only after trying every beginning. Run
// backward, it's the same problem with each job's need and frees swapped.
fn search_backward(jobs: [Job], room: Int, effort: Int) -> Found {
  followers = followers_of(jobs)
  undoings = List.filled_by(jobs.size, id => {
    Job { need: jobs[id].frees, frees: jobs[id].need, after: followers[id] }
  })

  var found = search_forward(undoings, room + jobs.sum(job => job.gain()), jobs.size, effort)
  found.order.reverse()
  found
}

fn search_forward(jobs: [Job], room: Int, at_least: Int, effort: Int) -> Found {
  var search = Search {
    jobs,
    ranked_ids: ranked(jobs),
    followers: followers_of(jobs),
    wanted: at_least,
    effort_left: effort,
  }

  search.offer(greedy_order(jobs, room, most_that_fit(jobs, search.ranked_ids, room)))
  search.visit(search.with_gains(Position.start(jobs, room)))
  order = greedy_order(jobs, room, search.best)
  Found { is_best: order.size == jobs.size or not search.was_cut_short, order }
}

fn followers_of(jobs: [Job]) -> List<List<Size>> {
  var followers = List.filled(jobs.size, List<Size>())
  for id, job in jobs {
    for first in job.after { followers[first].push(id) }
  }

  followers
}

fn Position.start(jobs: [Job], room: Int) -> Position {
  Position { order: [], is_open: List.filled(jobs.size, true), room }
}

fn Position.is_ready(self, jobs: [Job], id: Size) -> Bool {
  @is_open[id] and jobs[id].after.all(first => not @is_open[first])
}

fn Position.can_do(self, jobs: [Job], id: Size) -> Bool {
  jobs[id].need <= @room and @is_ready(jobs, id)
}

fn Position.do(edit self, jobs: [Job], id: Size) {
  @order.push(id)
  @is_open[id] = false
  @room += jobs[id].gain()
}

fn Position.give_up(edit self, followers: [List<Size>], id: Size) {
  var lost: List<Size> = [id]
  while lost.pop() is some(next) {
    if replace(edit @is_open[next], false) { lost.extend(followers[next]) }
  }
}

fn Search.offer(edit self, order: [Size]) {
  if order.size <= @best.size { return }
  @best = copy order
  @wanted = max(@wanted, order.size + 1)
}

// Keeps doing the first job that can be done, going by `preferred` and then by rank.
pub fn greedy_order(jobs: [Job], room: Int, preferred: [Size]) -> List<Size> {
  is_preferred = Set.of(preferred)
  var position = Position.start(jobs, room)
  var queue = preferred + ranked(jobs).filter(id => not is_preferred.has(id))
  while queue.find_where(id => position.can_do(jobs, id)) is some(at) {
    position.do(jobs, queue.remove(at))
  }

  position.order
}

// Does every job that can be done and loses no room, since putting one off never helps.
fn Search.with_gains(self, take position: Position) -> Position {
  loop {
    done_before = position.order.size
    for id in @ranked_ids {
      if @jobs[id].gain() < 0 { break }
      if position.can_do(@jobs, id) { position.do(@jobs, id) }
    }

    if position.order.size == done_before { return position }
  }
}

// Whether this position could lead to a wanted order, and no better copy of it has been tried.
fn Search.is_promising(edit self, position: Position) -> Bool {
  open_ids = @ranked_ids.filter(id => position.is_open[id])
  if position.order.size + most_that_fit(@jobs, open_ids, position.room).size < @wanted {
    return false
  }

  key = (position.is_open, position.order.size)
  if @most_room_seen.get(key) is some(room) and room >= position.room { return false }
  @most_room_seen[key] = position.room
  true
}

// Returns the positions to try next, each of which begins with a job that loses room.
fn Search.moves(self, position: Position) -> List<Position> {
  var moves = List<Position>(), without_better = copy position
  for id in @ranked_ids {
    if not position.is_ready(@jobs, id) { continue }
    if position.can_do(@jobs, id) {
      // By Johnson's rule, a job that nothing waits for is never worth doing ahead of a better
      // ranked one that's ready. So to choose it is to give those up.
      unlocks = @followers[id].any(follower => position.is_open[follower])
      var next = if unlocks { copy position } else { copy without_better }
      next.do(@jobs, id)
      next = @with_gains(next)

      // If what it unlocks pays for it, there's no reason to try anything else.
      if next.room >= position.room { return [next] }
      moves.push(next)
    }

    without_better.give_up(@followers, id)
  }

  moves
}

// The limit on effort keeps this recursion under about 2,000 levels, since each costs `jobs.size`.
fn Search.visit(edit self, position: Position) {
  @offer(position.order)
  @effort_left -= @jobs.size
  if not @is_promising(position) { return }

  // The moves are paid for before they're made, since they all stay in memory.
  cost = @jobs.size * @ranked_ids.count(id => position.can_do(@jobs, id))
  if cost > @effort_left {
    @was_cut_short = true
    return
  }

  @effort_left -= cost
  for next in @moves(position) { @visit(next) }
}
