// Makes a plan without the page, and reads it back.
import ../rules/assignment { Assignment }
import ../rules/downtime { Downtime }
import ../rules/mine { MachineId, Mine, PlaceId }
import ../rules/plan { Plan, ShiftMinutes }
import ../rules/step { Step }
import ./building { job }

pub fn planned(
  built: Mine,
  orders: [(MachineId, PlaceId)],
  minutes: ShiftMinutes = 480,
  downtime: [Downtime] = [],
) -> Plan {
  var so_far = Plan(built, minutes, downtime)
  for (machine, heading) in orders { so_far = so_far.adding(job(machine, heading)) }
  so_far
}

// What each of these jobs comes to, in the plan that `planned` makes of them.
pub fn assignments(
  built: Mine,
  orders: [(MachineId, PlaceId)],
  minutes: ShiftMinutes = 480,
) -> List<Assignment> {
  var so_far = Plan(built, minutes), found = List<Assignment>()
  for (machine, heading) in orders {
    assigned = so_far.assigning(job(machine, heading))
    found.push(assigned.assignment)
    so_far = assigned.plan
  }

  found
}

// The drives out of the machine that was in the heading.
pub fn making_way(assignment: Assignment) -> List<Step> {
  assignment.steps.filter(step => step.machine != assignment.last_step().machine)
}

pub fn jobs_in(plan: Plan) -> List<Step> {
  plan.schedule.steps.filter(step => step.action is :work(_))
}

pub fn job_times(plan: Plan) -> List<(Int, Int)> { jobs_in(plan).map(it => (it.start, it.end)) }
