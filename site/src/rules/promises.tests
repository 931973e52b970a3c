import ./itinerary { itinerary }
import ../testing/models { held_from, is_a_bend, stretch_of }
import ../testing/random_mine { random_plan }

// The single-width passages that a machine needs to itself, whether it's driving or standing.
fn held_at(schedule: Schedule, machine: MachineId, minute: Int) -> List<PassageId> {
  mine = schedule.mine
  step = schedule.steps.last_where(step => step.machine == machine and step.start <= minute)
    else return held_from(mine, mine.machines[machine].place)
  if step.action is :drive(id) and minute < step.end {
    return if mine.passages[id].width == :single { stretch_of(mine, id) } else { [] }
  }

  held_from(mine, step.to)
}

test "at no minute does a machine drive in a stretch that has another in it" (seed: u32) {
  schedule =
    random_plan(seed, 25, has_downtime: each(false, true), has_moves: each(false, true)).schedule
  for step in schedule.steps {
    :drive(passage) = step.action else continue
    for other, _ in schedule.mine.machines {
      if other == step.machine { continue }
      for minute in step.start..step.end {
        expect not held_at(schedule, other, minute).has(passage)
      }
    }
  }
}

test "no run sheet has a wait at a bend, or ends with a drive to one" (seed: u32) {
  schedule = random_plan(seed, 25, has_moves: each(false, true)).schedule
  for id, _ in schedule.mine.machines {
    legs = itinerary(schedule, id)
    expect not legs.any(leg => leg is :waiting(wait) and is_a_bend(schedule.mine, wait.place))
    if legs.last() is some(:doing(step)) { expect not is_a_bend(schedule.mine, step.to) }
  }
}

test "a machine only waits or stops at a bend if it hasn't yet moved" (seed: u32) {
  schedule = random_plan(seed, 25, has_downtime: true, has_moves: each(false, true)).schedule
  for id, _ in schedule.mine.machines {
    legs = itinerary(schedule, id)
    for leg in legs[(legs.find_where(it => it is :doing(_)) else legs.size)..] {
      if leg is :waiting(wait) { expect not is_a_bend(schedule.mine, wait.place) }
      if leg is :stopped(place, _) { expect not is_a_bend(schedule.mine, place) }
    }
  }
}
