// Carries out a batch: plans, follows the plan for as long as it holds, and plans again.
import ./batch { Batch, Pending }
import ./folders { Folders }
import ./gauge
import ./output { say }
import ./planner { Plan }
import ./report

type Saver { folders: read Folders, target: Path, batch: Batch }

// Replaces all the files that can be replaced, reports on the others, and returns their number.
pub fn run(folders: Folders, take target: Path, take batch: Batch) -> Int {
  var saver = Saver { folders, target, batch }
  for name in folders.abandoned(saver.batch.names_not_failed()).of_files {
    folders.remove_abandoned(name) catch e { say("note: a draft may be left ({e.unquoted()})") }
  }

  left = saver.replace_all()
  replaced = saver.batch.entries.count(entry => entry.state is :replaced)
  say("{replaced} replaced, {saver.batch.entries.size - replaced - left} already new, {left} left")
  left
}

fn Saver.room(self) -> Int { gauge.space_at(@target).available }

fn Saver.replace_all(edit self) -> Int {
  loop {
    @batch.confirm_ready(@folders)
    pending = @batch.pending(@folders)
    room = @room()
    plan = planner.plan(pending.jobs, room, 0)
    if plan.order.is_empty() { return report.leftovers(@batch, pending, [], room) }
    @follow(pending, plan)
  }
}

// Takes the plan's steps until one fails.
fn Saver.follow(edit self, pending: Pending, plan: Plan) {
  for id in plan.order {
    position = pending.positions[id]
    @batch.confirm_ready(@folders)
    if not @batch.is_ready(position) { return }
    _ = @batch.replace(@folders, position) catch e { return @batch.give_up(position, e.unquoted()) }
    say("replaced {@batch.entries[position].name} ({report.costs(pending.jobs[id])})")
  }
}
