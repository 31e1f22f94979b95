// The `plan` command: predicts what a run would do if the disk behaved as measured.
import ./batch { Batch, Pending }
import ./folders { Folders }
import ./gauge { Gauge }
import ./jobs { ready_removals }
import ./planner { Plan }
import ./report { Outcome }
import ./reserve { Level, Reserve }

// Prints the prediction, and returns how the run would end.
pub fn run(folders: Folders, take gauge: Gauge, take batch: Batch, reserve: Reserve?) -> Outcome {
  claim before planner.plan(planned, _, _) {
    last Batch.pending returned pending and planned == pending.jobs
  }

  pending = batch.pending(folders)

  // A run begins by removing abandoned drafts, which gives back their space and their inodes. The
  // removals that are ready come next.
  drafts = folders.abandoned(batch.examined)
  has_inodes = not gauge.is_out_of_inodes()
    or not drafts.is_empty()
    or removal_frees_inode(folders, batch, pending)

  predict(folders, batch, pending, gauge.room() + drafts.space, has_inodes, reserve?.level())
}

fn removal_frees_inode(folders: Folders, batch: Batch, pending: Pending) -> Bool {
  ready_removals(pending.jobs).any(id => {
    folders.is_only_name(batch.entries[pending.positions[id]].name)
  })
}

fn predict(
  folders: Folders,
  batch: Batch,
  pending: Pending,
  room: Int,
  has_inodes: Bool,
  reserve: Level?,
) -> Outcome {
  claim if has_inodes {
    last planner.plan returned plan and (plan.is_best or report.cut_short called)
  }

  spendable = reserve?.spendable() else 0
  plan = if has_inodes {
    planner.plan(pending.jobs, room, spendable)
  } else {
    Plan { order: ready_removals(pending.jobs), reserve: 0, is_best: true }
  }

  report.free_room(room)
  show_steps(batch, pending, plan, room)
  if not plan.is_best { report.cut_short() }
  if not has_inodes and plan.order.size < pending.jobs.size { report.no_inodes() }

  // This is negative if the batch keeps some of the reserve.
  room_after = room + plan.order.sum(id => pending.jobs[id].gain())
  rebuilt = reserve.map(level => after_rebuild(level, room_after))
  if rebuilt is some(level) { report.reserve_level(level) }

  positions = plan.order.map(id => pending.positions[id])
  last_room: Int? = if has_inodes { room_after + spendable } else { none }
  left = report.leftovers(batch, positions, last_room)
  report.planned_ending(folders.scope, batch, positions, left)
  Outcome { leaves_no_file: left == 0, is_reserve_whole: rebuilt is none or rebuilt?.owed() == 0 }
}

// Prints each step, after any spend that it takes.
fn show_steps(batch: Batch, pending: Pending, plan: Plan, take room: Int) {
  for id in plan.order {
    job = pending.jobs[id]
    if job.need > room { report.planned_spend(job.need - room) }
    report.planned_step(batch.entries[pending.positions[id]], job)
    room = max(room, job.need) + job.gain()
  }
}

// The reserve's level once it has taken back what it can of `room`, or made up for a lack of it.
fn after_rebuild(level: Level, room: Int) -> Level {
  Level { ..level, held: min(level.full, level.held + room.floor_div(level.block) * level.block) }
}
