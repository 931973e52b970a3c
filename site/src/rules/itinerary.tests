import ./random_mine { random_plan }

test "an itinerary has no gaps, and each wait is for another machine" (seed: u32) {
  schedule = random_plan(seed, 20).schedule
  for id, machine in schedule.mine.machines {
    var minute: Int = machine.delay
    for leg in itinerary(schedule, id) {
      expect leg.start() == minute
      if leg is :waiting(wait) { expect wait.for_machine is some(other) and other != id }
      minute = leg.end()
    }

    expect minute == schedule.machine_free_at(id)
  }
}

test "a wait names a machine that was in the passage or the heading ahead until then" (seed: u32) {
  schedule = random_plan(seed, 20).schedule
  for id, _ in schedule.mine.machines {
    legs = itinerary(schedule, id)
    for at, leg in legs {
      :waiting(wait) = leg else continue
      :doing(next) = legs[at + 1] else panic("a wait leads up to a step")
      expect wait.place == next.from
      expect schedule.steps.any(
        step => step.machine == wait.for_machine
          and step.end == wait.end
          and (step.action == next.action
            or step.from == next.to and schedule.mine.is_heading(next.to))
      )
    }
  }
}
