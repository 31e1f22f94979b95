// Words a plan, and what's left of a batch.
import ./batch { Batch, Entry, Kind, Pending }
import ./folders { Scope }
import ./jobs { ready_removals }
import ./output { say, size }
import ./planner { Plan }
import ./reserve { Level }

// How a command ended. A skipped file isn't one that's left, and `reserve` has no files to leave.
pub data Outcome { leaves_no_file: Bool, is_reserve_whole: Bool }

pub fn Outcome.exit_code(self) -> u8 {
  claim (result == 0) == (@leaves_no_file and @is_reserve_whole)
  claim result != 2  // That one means that the command didn't start.
  claim (result >= 3) == not @is_reserve_whole

  match (@leaves_no_file, @is_reserve_whole) {
    (true, true) => 0
    (false, true) => 1
    (true, false) => 3
    (false, false) => 4
  }
}

pub fn costs(kind: Kind, need: Size, frees: Size) -> Text {
  match kind {
    :replace => "needs {size(need)}, frees {size(frees)}"
    :create => "needs {size(need)}"
    :remove => "frees {size(frees)}"
  }
}

pub fn reserve_level(level: Level) {
  if level.owed() > 0 {
    say("reserve: {size(level.owed())} of {size(level.full)} is owed")
  } else {
    say("reserve: whole at {size(level.full)}")
  }
}

pub fn cut_short() {
  say("note: the search was cut short, so a better order may exist")
}

pub fn no_inodes() {
  say("stopped: the disk has no free inodes, and each copy needs one")
}

// Prints what a run would do if the disk behaved as measured, and returns how it would end.
pub fn preview(
  scope: Scope,
  batch: Batch,
  pending: Pending,
  room: Int,
  has_inodes: Bool,
  reserve: Level?,
) -> Outcome {
  claim if has_inodes {
    last planner.plan returned plan and (plan.is_best or cut_short called)
  }

  spendable = reserve?.spendable() else 0
  plan = if has_inodes {
    planner.plan(pending.jobs, room, spendable)
  } else {
    Plan { order: ready_removals(pending.jobs), reserve: 0, is_best: true }
  }

  say("free: {size(room)}")
  steps(batch, pending, plan, room)
  if not has_inodes and plan.order.size < pending.jobs.size { no_inodes() }

  // This is negative if the batch keeps some of the reserve.
  room_after = room + plan.order.sum(id => pending.jobs[id].gain())
  var is_reserve_whole = true
  if reserve is some(level) {
    held = min(level.full, level.held + room_after.floor_div(level.block) * level.block)
    reserve_level(Level { ..level, held })
    is_reserve_whole = held == level.full
  }

  last_room: Int? = if has_inodes { room_after + spendable } else { none }
  positions = plan.order.map(id => pending.positions[id])
  left = leftovers(batch, positions, last_room)
  kinds = positions.filter_map(position => batch.entries[position].kind())
  totals(scope, ["to replace", "to create", "to remove"], kinds, batch, left)
  Outcome { leaves_no_file: left == 0, is_reserve_whole }
}

// Prints a run's last line.
pub fn ending(scope: Scope, batch: Batch, left: Int) {
  kinds = batch.entries.filter_map(entry => if entry.state is :changed(kind) { kind } else { none })
  totals(scope, ["replaced", "created", "removed"], kinds, batch, left)
}

// `kinds` has an item for each file that this run changes, and `words` has one for each kind.
fn totals(scope: Scope, words: [Str; 3], kinds: [Kind], batch: Batch, left: Int) {
  counts = List.filled_by(3, at => "{kinds.count(kind => Int(kind) == at)} {words[at]}")
  skipped = batch.skipped_count()
  already = batch.entries.size - kinds.size - skipped - left
  rest = if scope.skipped.is_empty() { "{left} left" } else { "{skipped} skipped, {left} left" }
  if scope.only_replaces() {
    say("{counts[0]}, {already} already new, {rest}")
  } else {
    say("{counts.join(", ")}, {already} already done, {rest}")
  }
}

fn steps(batch: Batch, pending: Pending, plan: Plan, take room: Int) {
  for id in plan.order {
    job = pending.jobs[id]
    if job.need > room { say("spend {size(job.need - room)} of the reserve") }
    entry = batch.entries[pending.positions[id]]
    kind = entry.kind() else panic("only a pending file is planned")
    say("{kind.name} {entry.name} ({costs(kind, job.need, job.frees)})")
    room = max(room, job.need) + job.gain()
  }

  if not plan.is_best { cut_short() }
}

// Prints why each file is left once the entries at `positions` are done too, and returns how many
// are. `room` is all that there is by then, with the reserve's, or none if the run was stopped.
// A skipped file gets a line too, but isn't counted.
pub fn leftovers(batch: Batch, positions: [Size], room: Int?) -> Int {
  claim result == range_list(0, batch.entries.size).count(at => match batch.entries[at].state {
    :failed(_) => true
    :to_do(_) => not positions.has(at)
    :to_confirm | :changed(_) | :confirmed | :skipped | :confirmed_behind_skip => false
  })

  claim say.calls.size == result + batch.skipped_count()

  planned = Set.of(positions)

  // For each entry, the unfinished file that holds up its followers.
  var blockers = List<Text?>(), count = 0
  for position, entry in batch.entries {
    blocker = entry.after.filter_map(first => blockers[first]).first()
    problem: Text? = match entry.state {
      :to_confirm | :changed(_) | :confirmed | :confirmed_behind_skip => none
      :skipped => "skipped: {entry.name}"
      :failed(reason) => "failed: {entry.name} ({reason})"
      :to_do(_) => if planned.has(position) {
        none
      } else if blocker is some(name) {
        "held back: {entry.name} (must follow {name})"
      } else if room is some(all) {
        wont_fit(entry, all)
      } else {
        "not reached: {entry.name}"
      }
    }

    if problem is some(line) {
      say(line)
      if entry.state is not :skipped { count += 1 }
    }

    blockers.push(if problem is none { blocker } else { entry.name })
  }

  count
}

fn wont_fit(entry: Entry, room: Int) -> Text {
  need = size(entry.need() - entry.margin)
  margin = if entry.margin > 0 { " and a margin of {size(entry.margin)}" } else { "" }
  "won't fit: {entry.name} (needs {need}{margin}, {size(entry.need() - room)} short)"
}
