// Words a plan, and what's left of a batch.
import ./batch { Batch, Pending }
import ./jobs { Job }
import ./output { say, size }
import ./planner { Plan }
import ./reserve { Level }

pub fn costs(job: Job) -> Text { "needs {size(job.need)}, frees {size(job.frees)}" }

pub fn reserve_level(level: Level) {
  if level.owed() > 0 {
    say("reserve: {size(level.owed())} of {size(level.full)} is owed")
  } else {
    say("reserve: whole at {size(level.full)}")
  }
}

// Prints a plan's steps, and returns the room that's left after them.
pub fn steps(batch: Batch, pending: Pending, plan: Plan, take room: Int) -> Int {
  for id in plan.order {
    job = pending.jobs[id]
    say("replace {batch.entries[pending.positions[id]].name} ({costs(job)})")
    room += job.gain()
  }

  if not plan.is_best {
    say("note: the search was cut short, so a better order may exist")
  }

  room
}

// Prints why each file is left once the jobs in `order` are done too, and returns how many are.
// `room` is all that there is by then.
pub fn leftovers(batch: Batch, pending: Pending, order: [Size], room: Int) -> Int {
  planned = Set.of(order.map(id => pending.positions[id]))

  // For each entry, the unfinished file that holds up its followers.
  var blockers = List<Text?>(), count = 0
  for position, entry in batch.entries {
    blocker = entry.after.filter_map(first => blockers[first]).first()
    problem: Text? = match entry.state {
      :to_confirm | :replaced | :confirmed => none
      :failed(reason) => "failed: {entry.name} ({reason})"
      :to_replace(_) if planned.has(position) => none
      :to_replace(version) => if blocker is some(name) {
        "held back: {entry.name} (must follow {name})"
      } else {
        "won't fit: {entry.name} (needs {size(version.need)}, {size(version.need - room)} short)"
      }
    }

    if problem is some(line) {
      say(line)
      count += 1
    }

    blockers.push(if problem is none { blocker } else { entry.name })
  }

  count
}
