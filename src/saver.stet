// Carries out a batch: plans, follows the plan for as long as it holds, and plans again.
import ./batch { Batch, Pending }
import ./folders { Folders }
import ./gauge
import ./output { say, size }
import ./planner { Plan }
import ./report { Outcome }
import ./reserve { Reserve }

type Saver {
  folders: read Folders,
  target: Path,
  batch: Batch,
  reserve: Reserve?,
  trusts_reserve: Bool = true,
}

// Replaces all the files that can be replaced, pays the reserve back, and reports what's left.
pub fn run(
  folders: Folders,
  take target: Path,
  take batch: Batch,
  take reserve: Reserve?,
) -> Outcome {
  for name in folders.abandoned(batch.names_not_failed()).of_files {
    folders.remove_abandoned(name) catch e { say("note: a draft may be left ({e.unquoted()})") }
  }

  // From here on reserve may be spent, so no failure can be allowed to skip the ending.
  var saver = Saver { folders, target, batch, reserve }
  last_room: Int? = saver.replace_all() catch e {
    say("stopped: {e.unquoted()}")
    none
  }

  saver.batch.confirm_ready(folders)
  is_reserve_whole = saver.pay_back() catch e {
    say("reserve: some may be owed ({e.unquoted()})")
    false
  }

  left = report.leftovers(saver.batch, [], last_room)
  replaced = saver.batch.entries.count(entry => entry.state is :replaced)
  say("{replaced} replaced, {saver.batch.entries.size - replaced - left} already new, {left} left")
  Outcome { is_all_new: saver.batch.entries.all(entry => entry.is_done()), is_reserve_whole }
}

fn Saver.room(self) -> Int { gauge.space_at(@target).available }

fn Saver.spendable(self) -> Size {
  if @trusts_reserve and @reserve is some(reserve) { reserve.level().spendable() } else { 0 }
}

// Returns all the room that there is, with the reserve's, once no file fits in it.
fn Saver.replace_all(edit self) -> Int {
  loop {
    @batch.confirm_ready(@folders)
    pending = @batch.pending(@folders)
    (room, spendable) = (@room(), @spendable())
    plan = planner.plan(pending.jobs, room, spendable)
    first = plan.order.first() else return room + spendable

    // Reserve is only ever spent here, for the first step of a plan that's freshly measured.
    if pending.jobs[first].need > room {
      if not plan.is_best { report.cut_short() }
      if not @spend(pending.jobs[first].need - room) { continue }
    }

    @follow(pending, plan)
  }
}

// Takes the plan's steps until one fails or needs more reserve.
fn Saver.follow(edit self, pending: Pending, plan: Plan) {
  for step, id in plan.order {
    position = pending.positions[id]
    @batch.confirm_ready(@folders)
    if not @batch.is_ready(position) { return }
    if step > 0 and pending.jobs[id].need > @room() { return }
    _ = @batch.replace(@folders, position) catch e { return @batch.give_up(position, e.unquoted()) }
    say("replaced {@batch.entries[position].name} ({report.costs(pending.jobs[id])})")
  }
}

// Returns whether the reserve could be shrunk.
fn Saver.spend(edit self, amount: Size) -> Bool {
  edit reserve = @reserve else panic("a plan spends nothing if there's no reserve")

  // This comes first, so that it's been said even if the run is killed.
  say("spending {size(amount)} of the reserve")
  reserve.spend(amount) catch e {
    say("note: going on without the reserve ({e.unquoted()})")
    @trusts_reserve = false
    return false
  }

  true
}

// Rebuilds the reserve, whichever run spent it, and returns whether it's whole.
fn Saver.pay_back(self) -> Bool {
  reserve = @reserve else return true
  reserve.rebuild(@room())
  level = reserve.level()
  report.reserve_level(level)
  level.owed() == 0
}
