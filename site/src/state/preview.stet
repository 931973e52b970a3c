// The order that the planner is pointing at, which the map and the timeline show before it's given.
import ../rules/plan { Order, Plan }
import ./desk

var order: Order? = none

// The plan as it would be with that order.
pub live plan: Plan? = trial(desk.plan, @order)
pub live assignment = @plan.map(it => it.last_assignment())

// A button that's removed from under the pointer never hears it leave.
task forget {
  restart on desk.plan

  @order = none
}

pub fn show(shown: Order?) { @order = shown }

fn trial(base: Plan, tried: Order?) -> Plan? {
  given = try tried
  some(base.adding(given)) catch _ { none }
}
