// The order that the planner is pointing at, which the map and the timeline show before it's given.
import ../rules/order { Order }
import ../rules/plan { Plan }
import ./desk

var pointed_at: Order? = none

// A held card comes first, since the pointer crosses other cards' buttons as it's dragged.
var held: Order? = none

// The plan as it would be with that order.
pub live plan: Plan? = trial(desk.plan, if @held is none { @pointed_at } else { @held })
pub live assignment = @plan.map(it => it.last_assignment())

// A button that's removed from under the pointer never hears it leave.
task forget {
  restart on desk.plan

  @pointed_at = none
}

pub fn show(order: Order?) { @pointed_at = order }

pub fn hold(order: Order?) { @held = order }

fn trial(base: Plan, tried: Order?) -> Plan? {
  given = try tried
  some(base.adding(given)) catch _ { none }
}
