// Compares the assignments that could be made next, by playing the shift out from each of them.
import ./assignment { Assignment }
import ./outcome { Outcome, outcome_of }
import ./order { Order }
import ./plan { Assigned, Plan }

// `outcome` is how the shift ends if this is chosen, and after it always the job that can start
// soonest. It's a plan that could really be worked, though a better one may exist.
pub data Choice { order: Order, assignment: Assignment, outcome: Outcome }

// Lower is better: most tons, then most left ready to cut, then the earliest start.
pub fn Choice.rank(self) -> (Int, Int, Int) {
  (-@outcome.tons, -@outcome.tons_ready, @assignment.start())
}

// No job can start before its machine and its heading are free.
fn earliest_hope(plan: Plan, order: Order) -> Int {
  max(plan.schedule.machine_free_at(order.machine), plan.schedule.place_free_at(order.place()))
}

// The plan with one more job, the one that can start soonest. It's none if no more fit in the
// shift.
pub fn with_soonest(plan: Plan) -> Plan? {
  var best: Plan? = none, best_start = Int.max_value()
  for order in plan.candidates().sorted_by(order => earliest_hope(plan, order)) {
    // Finding a route is the slow part, and none of the rest could win.
    if earliest_hope(plan, order) >= min(best_start, plan.minutes) { break }

    Assigned { plan: tried, assignment } = plan.assigning(order) catch _ { continue }
    start = assignment.start()
    if start < best_start { (best, best_start) = (tried, start) }
  }

  best
}

// The few orders that can start soonest. The first is the one that `with_soonest` takes, so the
// best of them is never worse than what the last forecast promised.
pub fn shortlist(plan: Plan, count: Size) -> List<Order> {
  var starts = List<(Int, Order)>()
  for order in plan.candidates().sorted_by(order => earliest_hope(plan, order)) {
    tried = plan.assigning(order) catch _ { continue }
    starts.push((tried.assignment.start(), order))
  }

  starts.sort_by(((start, _)) => start)
  starts.first_items(count).map(((_, order)) => order)
}

// Fails with the plan's Refusal if the order can't be carried out.
pub fn weigh(plan: Plan, order: Order) -> Choice {
  Assigned { plan: chosen, assignment } = plan.assigning(order)
  var played = chosen
  while with_soonest(played) is some(further) { played = further }
  Choice { order, assignment, outcome: outcome_of(played) }
}

// Most tons, then most left ready to cut, then who starts first.
spec fn is_no_worse(one: Choice, other: Choice) -> Bool {
  if one.outcome.tons != other.outcome.tons { return one.outcome.tons > other.outcome.tons }
  if one.outcome.tons_ready != other.outcome.tons_ready {
    return one.outcome.tons_ready > other.outcome.tons_ready
  }

  one.assignment.start() <= other.assignment.start()
}

pub fn best_first(choices: [Choice]) -> List<Choice> {
  claim is_permutation(result, choices)
  claim every at in 1..result.size { is_no_worse(result[at - 1], result[at]) }

  choices.sorted_by(choice => choice.rank())
}
