// Makes a run's plans, each of which builds on the last.
import ./batch { Pending }
import ./planner { Plan }
import ./report

// `last_order` is of positions in the batch, since a job's id changes from one plan to the next.
// `hard_plans` counts the plans whose search was cut short.
pub type Replanner { last_order: List<Size> = [], pub readonly hard_plans: Int = 0 }

pub fn Replanner.new() -> Replanner { Replanner {} }

// The first time that there's a plan to act on which may not be the best, this says so.
pub fn Replanner.plan(edit self, pending: Pending, room: Int, spendable: Size) -> Plan {
  earlier = pending.ids_of(@last_order)
  plan = planner.plan(pending.jobs, room, spendable, earlier, planner.effort_after(@hard_plans))
  @last_order = plan.order.map(id => pending.positions[id])
  if not plan.is_best and not plan.order.is_empty() {
    if @hard_plans == 0 { report.cut_short() }
    @hard_plans += 1
  }

  plan
}
