// A machine's shift from its operator's seat: each wait, drive, job and stop in turn.
import ./downtime { Downtime }
import ./mine { MachineId, PlaceId }
import ./safety
import ./schedule { Schedule }
import ./snapshot
import ./step { Step }
import ./waits { Wait, waits_before }

// A job that's paused is a `doing` for each of its parts.
pub type Leg = waiting(Wait) | doing(Step) | stopped(place: PlaceId, stop: Downtime)

pub fn Leg.start(self) -> Int {
  match self {
    :waiting(wait) => wait.start
    :doing(step) => step.start
    :stopped(_, stop) => stop.start
  }
}

pub fn Leg.end(self) -> Int {
  match self {
    :waiting(wait) => wait.end
    :doing(step) => step.end
    :stopped(_, stop) => stop.end()
  }
}

spec fn steps_in(legs: [Leg]) -> [Step] {
  legs.flat_map(leg => if leg is :doing(step) { [step] } else { [] })
}

pub fn itinerary(schedule: Schedule, machine: MachineId) -> List<Leg> {
  // Crews work from this and not from the Schedule, so it's only safe if it has the same steps.
  claim steps_in(result) == schedule.steps
    .filter(step => step.machine == machine)
    .flat_map(step => parts(schedule, step))
  claim every stop in schedule.downtime {
    if safety.is_stop_for(stop, machine) {
      any leg in result { leg is :stopped(_, it) and it == stop }
    }
  }

  var legs = List<Leg>(), free_at: Int = schedule.mine.machines[machine].delay
  for at, step in schedule.steps {
    invariant steps_in(legs) == schedule.steps[..at]
      .filter(it => it.machine == machine)
      .flat_map(it => parts(schedule, it))

    if step.machine != machine { continue }
    legs.extend(legs_for(schedule, at, free_at))
    free_at = step.end
  }

  spec planned = steps_in(legs)
  for stop in schedule.downtime {
    invariant steps_in(legs) == planned

    if not stop.stops(machine) { continue }
    place = snapshot.machine_state(schedule, machine, stop.start).place
    at = legs.find_where(leg => leg.start() > stop.start) else legs.size
    legs.insert(at, :stopped(place, stop))
  }

  legs
}

// The waits that lead up to the step at this position, and then the step.
fn legs_for(schedule: Schedule, at: Int, free_at: Int) -> List<Leg> {
  require 0 <= at < schedule.steps.size
  claim steps_in(result) == parts(schedule, schedule.steps[at])

  step = schedule.steps[at]
  var legs = List<Leg>()
  for wait in waits_before(schedule, at, free_at) {
    invariant steps_in(legs).is_empty()

    for (start, end) in between_stops(schedule, step.machine, wait.start, wait.end) {
      legs.push(:waiting(Wait { ..wait, start, end }))
    }
  }

  for part in parts(schedule, step) { legs.push(:doing(part)) }
  legs
}

// The step, with its machine's stops cut out of it. Only a job ever has any.
pub fn parts(schedule: Schedule, step: Step) -> List<Step> {
  claim every part in result { part == Step { ..step, start: part.start, end: part.end } }
  claim every at in 1..result.size { result[at - 1].end < result[at].start }
  claim every minute: Int {
    (any part in result { part.start <= minute < part.end })
      == (step.start <= minute < step.end
        and not safety.is_stopped(schedule.downtime, step.machine, minute))
  }

  between_stops(schedule, step.machine, step.start, step.end)
    .map(((start, end)) => Step { ..step, start, end })
}

spec fn is_in_a_spell(spells: [(Int, Int)], minute: Int) -> Bool {
  any spell in spells { spell.0 <= minute < spell.1 }
}

// The start and end of each spell, from `from` up to `to`, in which the machine isn't stopped.
fn between_stops(schedule: Schedule, machine: MachineId, from: Int, to: Int) -> List<(Int, Int)> {
  claim every at in 1..result.size { result[at - 1].1 < result[at].0 }
  claim every minute: Int {
    is_in_a_spell(result, minute)
      == (from <= minute < to and not safety.is_stopped(schedule.downtime, machine, minute))
  }

  var spells = List<(Int, Int)>(), start = from
  for minute in from..to {
    invariant from <= start <= minute and every spell in spells { spell.1 < start }
    invariant every it in start..minute { not safety.is_stopped(schedule.downtime, machine, it) }
    invariant every it: Int {
      is_in_a_spell(spells, it)
        == (from <= it < start and not safety.is_stopped(schedule.downtime, machine, it))
    }

    if not schedule.is_stopped(machine, minute) { continue }
    if start < minute { spells.push((start, minute)) }
    start = minute + 1
  }

  if start < to { spells.push((start, to)) }
  spells
}
