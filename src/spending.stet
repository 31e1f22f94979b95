// Decides how much of the reserve a run spends and when it stops trying, and pays the reserve back.
import tasks
import ./cushions
import ./folders { Folders }
import ./gauge { Gauge, patience }
import ./output { say, size }
import ./report
import ./reserve { Reserve }

// A run spends either for a plan, which knows just what's lacking, or blindly, for a file that the
// disk keeps refusing though the room seems to be there.
pub type Spender {
  pub readonly folders: read Folders,
  reserve: read Reserve?,
  // This ends once shrinking the reserve fails, or falls short with the widest cushion.
  trusts_reserve: Bool = true,
  // This ends once a blind spend hasn't helped.
  pub readonly may_spend_blindly: Bool = true,
  // How much a plan's next spend leaves for other writers.
  pub readonly cushion: Size = 0,
}

pub fn Spender.new(folders: Folders, reserve: Reserve?) -> Spender { Spender { folders, reserve } }

pub fn Spender.spendable(self) -> Size {
  if @trusts_reserve and @reserve is some(reserve) { reserve.level().spendable() } else { 0 }
}

// Shrinks the reserve to bring `room` up to a file's `need`, and returns whether that worked.
pub fn Spender.make_room(
  edit self,
  edit gauge: Gauge,
  need: Size,
  room: Int,
  spendable: Size,
) -> Bool {
  claim Reserve.spend.calls.size <= 1
  claim before Reserve.spend(_, amount) { amount == min(need - room + old @cushion, spendable) }

  released = @spend(edit gauge, min(need - room + @cushion, spendable)) else return false
  var room_now = gauge.room()
  if room_now < need { room_now = gauge.settled_room(@folders) }
  if room_now >= need {
    @cushion = 0
    return true
  }

  lost = room + released - room_now
  match cushions.widened(@cushion, lost, spendable - released, @folders.block) {
    some(wider) => @cushion = wider
    none => @distrust_reserve("shrinking it keeps making too little room")
  }

  false
}

// A blind spend takes it that nothing is free, so it's for as much of `need` as can be had.
pub fn Spender.blind_amount(self, need: Size) -> Size {
  amount = min(need, @spendable())
  if @may_spend_blindly { amount } else { 0 }
}

// Spends `amount` and waits for the disk to show it. Returns false if shrinking the reserve failed.
pub fn Spender.spend_blindly(edit self, edit gauge: Gauge, amount: Size) -> Bool {
  // The run's own gauge shows enough room already, so it can't tell when this space has come.
  var disk = gauge.of_whole_disk()
  released = @spend(edit gauge, amount) else return false
  disk.record(released)
  _ = disk.settle(() => @folders.hurry_freeing())
  true
}

pub fn Spender.stop_spending_blindly(edit self) { @may_spend_blindly = false }

// Returns what the reserve gave up, or none if shrinking it failed.
fn Spender.spend(edit self, edit gauge: Gauge, amount: Size) -> Int? {
  reserve = @reserve else panic("nothing is spent if there's no reserve")
  held = reserve.level().held

  // This comes first, so that it's been said even if the run is killed.
  say("spending {size(amount)} of the reserve")
  released = reserve.spend(amount) catch e {
    // It may have been cut before it failed, and the rebuild needs to know of that room.
    gauge.record(held - reserve.level().held)
    @distrust_reserve(e.unquoted())
    return none
  }

  gauge.record(released)
  released
}

fn Spender.distrust_reserve(edit self, reason: Str) {
  say("note: going on without the reserve ({reason})")
  @trusts_reserve = false
}

// Rebuilds the reserve, whichever run spent it, and returns whether it's whole.
pub fn pay_back(folders: Folders, take gauge: Gauge, spare: Reserve?) -> Bool {
  claim if succeeds and spare is not none {
    Reserve.rebuild returned _
      and last report.reserve_level(level) returned _
      and result == (level.held >= level.full)
  }

  reserve = spare else return true
  owed = reserve.level().owed()
  var room = gauge.room()
  if room < owed { room = gauge.settled_room(folders) }
  reserve.rebuild(room)

  // If the disk refused room that was measured, as under a quota, no gauge can show what's late.
  taken = owed - reserve.level().owed()
  if min(room, owed) - taken >= reserve.block {
    folders.hurry_freeing()
    _ = tasks.sleep(patience)
    reserve.rebuild(room - taken)
  }

  level = reserve.level()
  report.reserve_level(level)
  level.owed() == 0
}
