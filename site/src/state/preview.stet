// The order that the planner is pointing at, which the map and the timeline show before it's given.
import ../rules/order { Order }
import ../rules/plan { Assigned, Plan }
import ./desk

var pointed_at: Order? = none

// A held card comes first, since the pointer crosses other cards' buttons as it's dragged.
var held: Order? = none

// The plan as it would be with that order, and what the order would come to.
pub live trial: Assigned? = try_out(desk.plan, if @held is none { @pointed_at } else { @held })

// A button that's removed from under the pointer never hears it leave.
task forget {
  restart on desk.plan

  @pointed_at = none
}

pub fn show(order: Order?) { @pointed_at = order }

pub fn hold(order: Order?) { @held = order }

fn try_out(base: Plan, tried: Order?) -> Assigned? {
  given = try tried
  some(base.assigning(given)) catch _ { none }
}
