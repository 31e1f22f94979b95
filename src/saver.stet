// Carries out a batch: plans, follows the plan for as long as it holds, and plans again.
import io
import sockets { SignalQueue }
import tasks
import ./batch { Batch, Pending, are_in_order, obeys_skips }
import ./failure { Failure }
import ./folders { Folders }
import ./gauge { Gauge }
import ./jobs { Job, ready_removals }
import ./output { say }
import ./planner { Plan }
import ./replanning { Replanner }
import ./report { Outcome }
import ./reserve { Reserve }
import ./spending { Spender, pay_back }

type Saver {
  folders: read Folders,
  signals: read SignalQueue,
  gauge: Gauge,
  batch: Batch,
  spender: Spender,
  is_stopping: Bool = false,
}
  claim obeys_skips(@batch.entries, @folders.scope)
  claim @spender.folders.block == @folders.block

// How an attempt to do a file ended. It's `refused` if the disk had no room for the copy.
type Attempt = done | refused | failed

// How far a run got. `last_room` is what `Saver.do_all` returned.
data Progress { gauge: Gauge, batch: Batch, last_room: Int? }

// Does all the files that can be done, pays the reserve back, and reports what's left.
pub fn run(
  folders: Folders,
  signals: SignalQueue,
  take gauge: Gauge,
  batch: Batch,
  reserve: Reserve?,
) -> Outcome {
  proved require obeys_skips(batch.entries, folders.scope)

  // A run that fails has done nothing, and any other ends by trying to pay the reserve back.
  claim if fails { carry_out never called }
  claim if succeeds {
    pay_back called and result.is_reserve_whole == (last pay_back returned true)
  }

  claim before pay_back(_, _, spare) { carry_out returned _ and identical(spare, reserve) }
  claim carry_out.calls.size <= 1

  // However it stopped, files that are new already get their turn to be synced before the report.
  claim before report.leftovers(_, _, _) { Batch.confirm_ready called }

  // It succeeds only if every file that it was given is done or skipped.
  claim if succeeds {
    last report.leftovers(ended, _, _) returned _
      and ended.entries.size == batch.entries.size
      and obeys_skips(ended.entries, folders.scope)
      and result.leaves_no_file == every entry in ended.entries {
        entry.state is :changed(_) | :confirmed | :skipped | :confirmed_behind_skip
      }
  }

  gauge.record(folders.remove_abandoned(batch.examined))

  // From here on reserve may be spent, so nothing can be allowed to skip the ending.
  progress = carry_out(folders, signals, gauge, batch, reserve)
  is_reserve_whole = pay_back(folders, progress?.gauge else gauge, reserve) catch e {
    say("reserve: some may be owed ({e.unquoted()})")
    false
  }

  var files = copy progress?.batch else batch.surveyed_again(folders)
  files.confirm_ready(folders)
  left = report.leftovers(files, [], progress?.last_room)
  report.ending(folders.scope, files, left)
  Outcome {
    leaves_no_file: files.entries.all(entry => entry.counts_as_success()),
    is_reserve_whole,
  }
}

// Does the planning, spending and copying in a task of its own, so that a panic ends only that.
// Then it returns none, since the task's records are lost with it.
fn carry_out(
  folders: Folders,
  signals: SignalQueue,
  gauge: Gauge,
  batch: Batch,
  reserve: Reserve?,
) -> Progress? {
  proved require obeys_skips(batch.entries, folders.scope)
  claim if result is some(progress) { obeys_skips(progress.batch.entries, folders.scope) }
  claim before io.Folder.remove(_, name, _) { folders.scope.lists(name) }
  claim if result is some(progress) { progress.batch.entries.size == batch.entries.size }

  tasks.isolated(() => {
    var saver = Saver { folders, signals, gauge, batch, spender: Spender(folders, reserve) }
    last_room = saver.do_all() catch e {
      say("stopped: {e.unquoted()}")
      none
    }

    Progress { gauge: saver.gauge, batch: saver.batch, last_room }
  }) catch tasks.StopReport(_) {
    say("stopped: by a bug in noroom")
    return none
  }
}

// A signal stops the run between two files, so that it can still pay the reserve back.
fn Saver.should_stop(edit self) -> Bool {
  if @signals.next(wait: 0s) is not none { @is_stopping = true }
  @is_stopping
}

// Returns all the room that there is, with the reserve's, once no file fits in it. Returns none if
// it stops for another reason.
fn Saver.do_all(edit self) -> Int? {
  proved require @spender.cushion == 0
  claim @batch.entries.size == (old @batch).entries.size and are_in_order(@batch.entries)
  claim before io.Folder.remove(_, name, _) { (old @folders).scope.lists(name) }
  claim before planner.plan(planned, _, _) {
    last Batch.pending returned pending and planned == pending.jobs
  }

  // It makes just the room that the latest plan's first file lacks, of what was last measured. Only
  // after a spend has fallen short is there a cushion, of up to 256 blocks.
  claim before Spender.make_room(spender, _, need, room, spendable) {
    last planner.plan(planned, room, _) returned plan
      and last Gauge.room returned room
      and plan.order.first() is some(first)
      and need == planned[first].need
      and 0 < need - room <= plan.reserve <= spendable
      and spender.cushion <= 256 * old @folders.block
      and (spender.cushion == 0 or last Spender.make_room returned false)
      and (plan.is_best or report.cut_short called)
  }

  // It never spends while a removal is waiting for no other job.
  claim before Spender.make_room(_, _, _, _, _) {
    last planner.plan(planned, _, _) returned _
      and every job in planned { not job.is_removal or not job.after.is_empty() }
  }

  // No file is copied by a plan that may not be the best, unless the user has been told.
  claim before Saver.follow(_, _, plan, _) { plan.is_best or report.cut_short called }

  var replanner = Replanner()
  loop {
    invariant replanner.hard_plans == 0 or report.cut_short called
    invariant @spender.cushion <= 256 * old @folders.block
    invariant @spender.cushion == 0 or last Spender.make_room returned false

    pending = try @advance_to_copy()
    room = @gauge.settled_room(@folders)
    spendable = @spender.spendable()
    plan = replanner.plan(pending, room, spendable)
    first = plan.order.first() else return room + spendable

    // A plan only spends for its first step, which is freshly measured.
    need = pending.jobs[first].need
    if need > room and not @spender.make_room(edit @gauge, need, room, spendable) { continue }
    @follow(pending, plan, max(room, need))
  }
}

// Does all that needs no room, until a copy has to come next, and returns the jobs that are left.
// Returns none if there are no more, or the run has to stop.
fn Saver.advance_to_copy(edit self) -> Pending? {
  loop {
    @batch.confirm_ready(@folders)
    pending = @batch.pending(@folders)
    if pending.jobs.is_empty() { return none }
    if @should_stop() {
      say("stopped: by a signal")
      return none
    }

    // These need neither room nor an inode, and only afterward is it known what they freed.
    removals = ready_removals(pending.jobs)
    if removals.is_empty() {
      return if @check_inodes() { pending } else { none }
    }

    @remove_in_turn(removals.map(id => pending.positions[id]))
  }
}

// Removes the files at these positions, apart from any that a failure holds back.
fn Saver.remove_in_turn(edit self, positions: [Size]) {
  for position in positions {
    if @should_stop() { return }
    if not @batch.is_ready(position) { @batch.confirm_ready(@folders) }
    if @batch.is_ready(position) { _ = @remove(position) }
  }
}

// Returns whether there's an inode for a copy, and says so if there isn't.
fn Saver.check_inodes(edit self) -> Bool {
  if not @gauge.is_out_of_inodes() { return true }

  // A removed file's inode may come back late, along with its space.
  if @batch.entries.any(entry => entry.state is :changed(:remove)) {
    _ = @gauge.settled_room(@folders)
    if not @gauge.is_out_of_inodes() { return true }
  }

  report.no_inodes()
  false
}

// Takes the plan's steps until one fails, or it's time for a new plan.
fn Saver.follow(edit self, pending: Pending, plan: Plan, take room: Int) {
  // Only the file that has just been refused can get a wider margin or a blind spend.
  claim before Saver.answer_refusal(_, position, job) {
    last Saver.attempt(_, position, job) returned :refused
  }

  for step, id in plan.order {
    position = pending.positions[id]
    @batch.confirm_ready(@folders)
    if @should_stop() or not @batch.is_ready(position) { return }
    if step > 0 and not plan.still_holds(pending.jobs, step, room, @gauge.room()) { return }
    makes_folders =
      @batch.entries[position].state is :to_do(:create(_, folder_room)) and folder_room > 0
    attempt = @attempt(position, pending.jobs[id])
    if attempt is :refused { @answer_refusal(position, pending.jobs[id]) }
    if attempt is not :done { return }

    // The other files in those folders now need less than they were planned with.
    if makes_folders and not plan.is_ideal(pending.jobs) { return }
    room += pending.jobs[id].gain()
  }
}

fn Saver.attempt(edit self, position: Size, job: Job) -> Attempt {
  proved require @batch.is_ready(position)
  claim if result is :refused { @batch.is_ready(position) }

  kind = @batch.entries[position].kind() else panic("only a pending file is planned")
  match kind {
    :replace => @replace(position, job)
    :create => @create(position)
    :remove => @remove(position)
  }
}

fn Saver.replace(edit self, position: Size, job: Job) -> Attempt {
  proved require @batch.is_ready(position)

  // The run credits itself with what was measured for this file, and never with its margin.
  claim before Gauge.record(_, gain) {
    last Folders.frees(_, measured) returned freed
      and last Folders.fill returned used
      and measured == (old @batch.entries)[position].name
      and gain == freed - used
  }

  claim (result is :refused) == (Folders.replace failed io.Error { reason: :full, .. })
  claim Gauge.record.calls.size == if result is :done { 1 } else { 0 }

  name = copy @batch.entries[position].name
  margin = @batch.entries[position].margin
  swap = @batch.replace(@folders, position) catch e { return @copy_failed(position, e) }

  @gauge.record(swap.freed - swap.used)
  say("replaced {name} ({report.costs(:replace, job.need - margin, swap.freed)})")
  :done
}

fn Saver.create(edit self, position: Size) -> Attempt {
  proved require @batch.is_ready(position)
  claim (result is :refused) == (Folders.create failed io.Error { reason: :full, .. })

  // A creation is never credited with any room.
  claim before Gauge.record(_, gain) { gain <= 0 }

  entry = copy @batch.entries[position]
  :to_do(:create(version, _)) = entry.state else panic("this file is to be created")
  var made: Size = 0
  used = @batch.create(@folders, position, edit made) catch e {
    @gauge.record(-made * @folders.block)
    return @copy_failed(position, e)
  }

  @gauge.record(-made * @folders.block - used)
  need = version.need + made * @folders.block
  say("created {entry.name} ({report.costs(:create, need, 0)})")
  :done
}

// A removal needs no room, so it's never refused for lack of any.
fn Saver.remove(edit self, position: Size) -> Attempt {
  proved require @batch.is_ready(position)
  claim result is not :refused

  // The run credits itself at most once, with what was measured for the file that has gone.
  claim Gauge.record.calls.size <= 1
  claim before Gauge.record(_, gain) {
    gain == 0
      or (last Folders.frees(_, measured) returned gain
        and measured == (old @batch.entries)[position].name
        and io.Folder.remove returned _)
  }

  var freed: Size? = none
  @batch.remove(@folders, position, edit freed) catch e {
    @gauge.record(freed else 0)
    return @give_up(position, e.unquoted())
  }

  if freed is some(space) {
    @gauge.record(space)
    say("removed {@batch.entries[position].name} ({report.costs(:remove, 0, space)})")
  }

  :done
}

fn Saver.copy_failed(edit self, position: Size, failure: Failure) -> Attempt {
  if not failure.is_lack_of_room { return @give_up(position, failure.reason) }
  say("note: the disk had no room for {@batch.entries[position].name} after all")
  :refused
}

fn Saver.give_up(edit self, position: Size, reason: Str) -> Attempt {
  @batch.give_up(position, reason)
  :failed
}

// Widens a refused file's margin for the next plan. If it's at its widest, the measured room is
// wrong, as under a quota. So the file gets one more try, with all of its room from the reserve.
fn Saver.answer_refusal(edit self, position: Size, job: Job) {
  proved require @batch.is_ready(position)
  claim Reserve.spend.calls.size <= 1 and Saver.attempt.calls.size <= 1
  claim before Reserve.spend(_, amount) {
    old @spender.may_spend_blindly
      and (old @batch.entries)[position].margin > 64 * old @folders.block
      and 0 < amount <= job.need
  }

  claim @spender.may_spend_blindly
    == (old @spender.may_spend_blindly and Saver.attempt never returned :refused)

  if @batch.widen_margin(position, @folders.block) { return }
  if @spend_blindly(job.need) {
    if @attempt(position, job) is not :refused { return }
    @spender.stop_spending_blindly()
  }

  @batch.give_up(position, "the disk keeps refusing it for lack of room")
}

// Returns whether anything was spent. No amount of room helps after a signal, or with no inodes.
fn Saver.spend_blindly(edit self, need: Size) -> Bool {
  amount = @spender.blind_amount(need)
  if amount == 0 or @should_stop() or @gauge.is_out_of_inodes() { return false }
  @spender.spend_blindly(edit @gauge, amount)
}
