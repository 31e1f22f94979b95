// Words a plan, and what's left of a batch.
import ./batch { Batch, Entry, Kind }
import ./folders { Scope }
import ./jobs { Job }
import ./output { say, size }
import ./reserve { Level }

// How a command ended. A skipped file isn't one that's left, and `reserve` has no files to leave.
pub data Outcome { leaves_no_file: Bool, is_reserve_whole: Bool }

pub fn Outcome.exit_code(self) -> u8 {
  claim (result == 0) == (@leaves_no_file and @is_reserve_whole)
  claim result != 2  // That one means that the command didn't start.
  claim (result >= 3) == not @is_reserve_whole

  match (@leaves_no_file, @is_reserve_whole) {
    (true, true) => 0
    (false, true) => 1
    (true, false) => 3
    (false, false) => 4
  }
}

pub fn costs(kind: Kind, need: Size, frees: Size) -> Text {
  match kind {
    :replace => "needs {size(need)}, frees {size(frees)}"
    :create => "needs {size(need)}"
    :remove => "frees {size(frees)}"
  }
}

pub fn reserve_level(level: Level) {
  if level.owed() > 0 {
    say("reserve: {size(level.owed())} of {size(level.full)} is owed")
  } else {
    say("reserve: whole at {size(level.full)}")
  }
}

pub fn cut_short() {
  say("note: the search was cut short, so a better order may exist")
}

pub fn no_inodes() {
  say("stopped: the disk has no free inodes, and each copy needs one")
}

pub fn free_room(room: Int) { say("free: {size(room)}") }

pub fn planned_spend(amount: Int) { say("spend {size(amount)} of the reserve") }

pub fn planned_step(entry: Entry, job: Job) {
  kind = entry.kind() else panic("only a pending file is planned")
  say("{kind.name} {entry.name} ({costs(kind, job.need, job.frees)})")
}

// Prints the last line of a plan that does the entries at `positions`.
pub fn planned_ending(scope: Scope, batch: Batch, positions: [Size], left: Int) {
  kinds = positions.filter_map(position => batch.entries[position].kind())
  totals(scope, batch, kinds, left, kind => "to {kind.name}")
}

// Prints a run's last line.
pub fn ending(scope: Scope, batch: Batch, left: Int) {
  kinds = batch.entries.filter_map(entry => if entry.state is :changed(kind) { kind } else { none })
  totals(scope, batch, kinds, left, kind => past_tense(kind))
}

table past_tense(kind: Kind) -> Text {
  :replace => "replaced"
  :create  => "created"
  :remove  => "removed"
}

// `kinds` has an item for each file that this run changes.
fn totals(scope: Scope, batch: Batch, kinds: [Kind], left: Int, word_for: fn(Kind) -> Text) {
  shown: List<Kind> = if scope.only_replaces() { [:replace] } else { [:replace, :create, :remove] }
  counts = shown.map(kind => "{kinds.count(other => other == kind)} {word_for(kind)}").join(", ")
  skipped = batch.skipped_count()
  already = batch.entries.size - kinds.size - skipped - left
  rest = if scope.skipped.is_empty() { "{left} left" } else { "{skipped} skipped, {left} left" }
  say("{counts}, {already} already {if scope.only_replaces() { "new" } else { "done" }}, {rest}")
}

// Prints why each file is left once the entries at `positions` are done too, and returns how many
// are. `room` is all that there is by then, with the reserve's, or none if the run was stopped.
// A skipped file gets a line too, but isn't counted.
pub fn leftovers(batch: Batch, positions: [Size], room: Int?) -> Int {
  claim result == range_list(0, batch.entries.size).count(at => match batch.entries[at].state {
    :failed(_) => true
    :to_do(_) => not positions.has(at)
    :to_confirm | :changed(_) | :confirmed | :skipped | :confirmed_behind_skip => false
  })

  claim say.calls.size == result + batch.skipped_count()

  planned = Set.of(positions)

  // For each entry, the unfinished file that holds up its followers.
  var blockers = List<Text?>(), count = 0
  for position, entry in batch.entries {
    blocker = entry.after.filter_map(first => blockers[first]).first()
    problem: Text? = match entry.state {
      :to_confirm | :changed(_) | :confirmed | :confirmed_behind_skip => none
      :skipped => "skipped: {entry.name}"
      :failed(reason) => "failed: {entry.name} ({reason})"
      :to_do(_) => if planned.has(position) {
        none
      } else if blocker is some(name) {
        "held back: {entry.name} (must follow {name})"
      } else if room is some(all) {
        wont_fit(entry, all)
      } else {
        "not reached: {entry.name}"
      }
    }

    if problem is some(line) {
      say(line)
      if entry.state is not :skipped { count += 1 }
    }

    blockers.push(if problem is none { blocker } else { entry.name })
  }

  count
}

fn wont_fit(entry: Entry, room: Int) -> Text {
  need = size(entry.need() - entry.margin)
  margin = if entry.margin > 0 { " and a margin of {size(entry.margin)}" } else { "" }
  "won't fit: {entry.name} (needs {need}{margin}, {size(entry.need() - room)} short)"
}
