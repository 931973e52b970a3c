// Makes a plan without the page, and reads it back.
import ../rules/downtime { Downtime }
import ../rules/mine { MachineId, Mine, PlaceId }
import ../rules/plan { Plan, ShiftMinutes }
import ./building { job }

pub fn planned(
  built: Mine,
  orders: [(MachineId, PlaceId)],
  minutes: ShiftMinutes = 480,
  downtime: [Downtime] = [],
) -> Plan {
  var so_far = Plan(built, minutes, downtime)
  for (machine, heading) in orders { so_far = so_far.adding(job(machine, heading)) }
  so_far
}

pub fn job_times(plan: Plan) -> List<(Int, Int)> {
  plan.assignments().map(it => (it.job.start, it.job.end))
}
