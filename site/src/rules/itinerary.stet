// A machine's shift from its operator's seat: each wait, drive, job and stop in turn.
import ./downtime { Downtime }
import ./mine { MachineId, PlaceId }
import ./safety
import ./schedule { Schedule }
import ./snapshot
import ./step { Step }
import ./waits { Wait, waits_before }

// A job that's paused is a `doing` for each of its parts.
pub type Leg = waiting(Wait) | doing(Step) | stopped(place: PlaceId, stop: Downtime)

pub fn Leg.start(self) -> Int {
  match self {
    :waiting(wait) => wait.start
    :doing(step) => step.start
    :stopped(_, stop) => stop.start
  }
}

pub fn Leg.end(self) -> Int {
  match self {
    :waiting(wait) => wait.end
    :doing(step) => step.end
    :stopped(_, stop) => stop.end()
  }
}

spec fn steps_in(legs: [Leg]) -> [Step] {
  legs.flat_map(leg => if leg is :doing(step) { [step] } else { [] })
}

pub fn itinerary(schedule: Schedule, machine: MachineId) -> List<Leg> {
  // Crews work from this and not from the Schedule, so it's only safe if it has the same steps.
  claim steps_in(result) == schedule.steps
    .filter(step => step.machine == machine)
    .flat_map(step => parts(schedule, step))
  claim every stop in schedule.downtime {
    if safety.is_stop_for(stop, machine) {
      any leg in result { leg is :stopped(_, it) and it == stop }
    }
  }

  var legs = List<Leg>(), free_at: Int = schedule.mine.machines[machine].delay
  for at, step in schedule.steps {
    if step.machine != machine { continue }
    for wait in waits_before(schedule, at, free_at) {
      for (start, end) in between_stops(schedule, machine, wait.start, wait.end) {
        legs.push(:waiting(Wait { ..wait, start, end }))
      }
    }

    for part in parts(schedule, step) { legs.push(:doing(part)) }
    free_at = step.end
  }

  for stop in schedule.downtime {
    if not stop.stops(machine) { continue }
    place = snapshot.machine_state(schedule, machine, stop.start).place
    at = legs.find_where(leg => leg.start() > stop.start) else legs.size
    legs.insert(at, :stopped(place, stop))
  }

  legs
}

// The step, with its machine's stops cut out of it. Only a job ever has any.
pub fn parts(schedule: Schedule, step: Step) -> List<Step> {
  claim every part in result { part == Step { ..step, start: part.start, end: part.end } }
  claim every at in 1..result.size { result[at - 1].end < result[at].start }
  claim every minute: Int {
    (any part in result { part.start <= minute < part.end })
      == (step.start <= minute < step.end
        and not safety.is_stopped(schedule.downtime, step.machine, minute))
  }

  between_stops(schedule, step.machine, step.start, step.end)
    .map(((start, end)) => Step { ..step, start, end })
}

// The start and end of each spell, from `from` up to `to`, in which the machine isn't stopped.
fn between_stops(schedule: Schedule, machine: MachineId, from: Int, to: Int) -> List<(Int, Int)> {
  var spells = List<(Int, Int)>(), start = from
  for minute in from..to {
    if not schedule.is_stopped(machine, minute) { continue }
    if start < minute { spells.push((start, minute)) }
    start = minute + 1
  }

  if start < to { spells.push((start, to)) }
  spells
}
