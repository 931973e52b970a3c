// Turns a planner's orders into journeys and jobs.
import ./assignment { Assignment }
import ./cycle { Stage }
import ./downtime { Downtime }
import ./mine { MachineId, Mine, PassageId, PlaceId }
import ./order { Errand, Order }
import ./routes
import ./safety
import ./schedule { Schedule }
import ./step { Step }

pub type ShiftMinutes = Int where 60 <= it <= 720

// The machine that's `trapped` is in the heading, and the one that has `blocked` the way is at a
// bend. The last two are only for a move.
pub type Refusal =
  | unknown
  | out_of_turn(due: Stage)
  | trapped(MachineId)
  | blocked(MachineId)
  | no_way_there
  | too_late
  | already_there
  | to_a_bend

pub type Progress = planned(Assignment) | stalled(Refusal)

// A job may run on into the next shift, but it has to start in this one, unless it's paused for all
// of it.
pub type Plan { pub readonly schedule: Schedule, pub readonly minutes: ShiftMinutes }
  claim every at in 0..@schedule.steps.size {
    @schedule.steps[at].start < @minutes or is_left_paused(@schedule, at, @minutes)
  }
  // No machine is between two places when the shift ends.
  claim every step in @schedule.steps { step.action is :work(_) or step.end <= @minutes }
  claim safety.stop_at_no_bend(@schedule.mine, @schedule.steps)

// The step takes up a job that an earlier shift began, and its machine has no minute to give it.
spec fn is_left_paused(schedule: Schedule, at: Int, minutes: Int) -> Bool {
  job = schedule.steps[at]
  job.action is :work(_)
    and (schedule.mine.face(job.to)?.minutes_done else 0) > 0
    and (every earlier in schedule.steps[..at] { earlier.from != job.to and earlier.to != job.to })
    and safety.working_minutes(schedule.downtime, job.machine, 0, minutes) == 0
}

pub fn Plan.new(take mine: Mine, minutes: ShiftMinutes, downtime: [Downtime] = []) -> Plan {
  Plan { schedule: Schedule(mine, downtime.filter(it => it.is_in_shift(minutes))), minutes }
}

// These steps end with the job that was ordered. The rest are drives, by its machine or by one that
// was standing in its heading, and they're over before the shift is.
spec fn carries_out_job(
  before: Schedule,
  machine: MachineId,
  heading: PlaceId,
  added: [Step],
  minutes: Int,
) -> Bool {
  job = added.last() else return false
  job.machine == machine
    and safety.is_job(job, heading, before.mine.machines[machine].stage)
    and every drive in added[..added.size - 1] {
      drive.action is :drive(_)
        and drive.end < minutes
        and (drive.machine == machine
          or safety.place_after(before.mine, before.steps, drive.machine) == heading)
    }
}

// These steps are all drives by the machine, and take it to the junction from somewhere else.
spec fn carries_out_move(
  before: Schedule,
  machine: MachineId,
  junction: PlaceId,
  added: [Step],
) -> Bool {
  added.last()?.to == junction
    and not before.mine.is_heading(junction)
    and safety.place_after(before.mine, before.steps, machine) != junction
    and every drive in added { drive.action is :drive(_) and drive.machine == machine }
}

// This plan, with the order carried out as soon as it can be. What's already planned doesn't move.
pub fn Plan.adding(self, order: Order) -> Plan {
  claim if succeeds {
    identical(result.schedule.mine, @schedule.mine) and result.minutes == @minutes
  }

  claim if succeeds { result.schedule.downtime == @schedule.downtime }
  claim if succeeds { result.schedule.steps.size > @schedule.steps.size }
  claim if succeeds {
    result.schedule.steps[..@schedule.steps.size] == @schedule.steps
  }

  claim if succeeds and order.errand is :job(heading) {
    carries_out_job(
      @schedule,
      order.machine,
      heading,
      result.schedule.steps[@schedule.steps.size..],
      @minutes,
    )
  }

  claim if succeeds and order.errand is :move(junction) {
    carries_out_move(
      @schedule,
      order.machine,
      junction,
      result.schedule.steps[@schedule.steps.size..],
    )
  }

  if not order.belongs_in(@schedule.mine) { fail Refusal.unknown }

  var schedule = copy @schedule
  match order.errand {
    :job(heading) => add_job(edit schedule, order.machine, heading)
    :move(junction) => add_move(edit schedule, order.machine, junction)
  }

  for at in @schedule.steps.size..schedule.steps.size {
    if is_too_late(schedule, at, @minutes, order.errand) { fail Refusal.too_late }
  }

  Plan { schedule, minutes: @minutes }
}

pub data Assigned { plan: Plan, assignment: Assignment }

// The same, with what the order came to.
pub fn Plan.assigning(self, order: Order) -> Assigned {
  claim if succeeds {
    result.plan.schedule.steps == @schedule.steps + result.assignment.steps
  }

  claim if succeeds {
    result.assignment.stage == @schedule.mine.machines[order.machine].stage
  }

  longer = @adding(order)
  assignment = Assignment {
    stage: @schedule.mine.machines[order.machine].stage,
    steps: longer.schedule.steps[@schedule.steps.size..],
  }

  Assigned { plan: longer, assignment }
}

fn add_job(edit schedule: Schedule, machine: MachineId, heading: PlaceId) {
  due = schedule.due_at(heading) else panic("it's a heading")
  if schedule.mine.machines[machine].stage != due { fail Refusal.out_of_turn(due) }

  if schedule.machine_at(heading) is some(other) and other != machine {
    way_out = route_for(
      schedule,
      other,
      place => not schedule.mine.is_heading(place) and not schedule.stretches.has_bend_at(place),
    )
    follow(edit schedule, other, way_out else fail Refusal.trapped(other))
  }

  way_in = route_for(schedule, machine, place => place == heading)
  follow(edit schedule, machine, way_in else fail Refusal.no_way_there)
  if schedule.work(machine) is none { panic("the machine is at a heading that needs it") }
}

fn add_move(edit schedule: Schedule, machine: MachineId, junction: PlaceId) {
  if schedule.place_of(machine) == junction { fail Refusal.already_there }
  if schedule.stretches.has_bend_at(junction) { fail Refusal.to_a_bend }

  route = route_for(schedule, machine, place => place == junction)
  follow(edit schedule, machine, route else fail Refusal.no_way_there)
}

// A move may arrive just as the shift ends, since no job has to start after it.
fn is_too_late(schedule: Schedule, at: Int, minutes: Int, errand: Errand) -> Bool {
  step = schedule.steps[at]
  if errand is :move(_) { return step.end > minutes }
  if step.action is :drive(_) { return step.end >= minutes }
  step.start >= minutes and not is_paused_throughout(schedule, at, minutes)
}

// The step is the rest of a job that was under way as the shift began, and its machine is stopped
// for the whole shift. Refusing it would leave no order to hand on.
fn is_paused_throughout(schedule: Schedule, at: Int, minutes: Int) -> Bool {
  job = schedule.steps[at]
  job.action is :work(_)
    and schedule.mine.face(job.to) is some(face)
    and face.minutes_done > 0
    and not schedule.steps[..at].any(earlier => earlier.touches(job.to))
    and schedule.working_minutes(job.machine, 0, minutes) == 0
}

// Fails if there would be a route but for a machine that's parked at a bend.
fn route_for(
  schedule: Schedule,
  machine: MachineId,
  is_goal: fn(PlaceId) -> Bool,
) -> List<PassageId>? {
  route = routes.quickest(schedule, machine, is_goal)
  if route is none and routes.blocker(schedule, machine, is_goal) is some(other) {
    fail Refusal.blocked(other)
  }

  route
}

fn follow(edit schedule: Schedule, machine: MachineId, route: [PassageId]) {
  require schedule.mine.machines.has(machine)
  spec before = old schedule.steps
  claim identical(schedule.mine, old schedule.mine) and schedule.downtime == old schedule.downtime
  claim schedule.steps.size == before.size + route.size and schedule.steps[..before.size] == before
  claim every at in 0..route.size {
    schedule.steps[before.size + at].machine == machine
      and schedule.steps[before.size + at].action == :drive(route[at])
  }

  claim schedule.place_of(machine)
    == routes.end_of(schedule.mine, old schedule.place_of(machine), route)

  claim if safety.stop_at_no_bend(schedule.mine, before)
      and not schedule.mine.is_bend(schedule.place_of(machine)) {
    safety.stop_at_no_bend(schedule.mine, schedule.steps)
  }

  for passage in route {
    invariant every other: MachineId {
      other == machine
        or schedule.steps.last_where(step => step.machine == other)
          == before.last_where(step => step.machine == other)
    }

    if not schedule.drive(machine, passage) { panic("a route can be driven") }
  }
}

// Every order whose machine does the job that its heading needs next. Some may still be refused.
pub fn Plan.candidates(self) -> List<Order> {
  claim every order in result { order.errand is :job(_) }

  var orders = List<Order>()
  for heading, _ in @schedule.mine.places {
    due = @schedule.due_at(heading) else continue
    for id, machine in @schedule.mine.machines {
      if machine.stage == due { orders.push(Order { machine: id, errand: :job(heading) }) }
    }
  }

  orders
}
