import ./random_mine { is_a_bend, random_plan, stretch_of }

test "an itinerary has no gaps, and each wait is for another machine" (seed: u32) {
  schedule = random_plan(seed, 20).schedule
  for id, machine in schedule.mine.machines {
    var minute: Int = machine.delay
    for leg in itinerary(schedule, id) {
      expect leg.start() == minute
      if leg is :waiting(wait) { expect wait.cause is some(:machine(other)) and other != id }
      minute = leg.end()
    }

    expect minute == schedule.machine_free_at(id)
  }
}

test "a wait names a machine that was in the stretch or the heading ahead until then" (seed: u32) {
  schedule = random_plan(seed, 20).schedule
  for id, _ in schedule.mine.machines {
    legs = itinerary(schedule, id)
    for at, leg in legs {
      :waiting(wait) = leg else continue
      :doing(next) = legs[at + 1] else panic("a wait leads up to a step")
      expect wait.place == next.from
      :drive(passage) = next.action else panic("only a drive is held up")
      some(:doing(last)) = legs[at..].first_where(
        it => it is :doing(step) and not is_a_bend(schedule.mine, step.to)
      ) else panic("a machine leaves the stretch")
      theirs = schedule.steps.filter(step => wait.cause == :machine(step.machine))
      stretch = stretch_of(schedule.mine, passage)
      expect theirs.any(
        step => step.end == wait.end and step.action is :drive(it) and stretch.has(it)
      )
        or schedule.mine.is_heading(last.to)
          and theirs.any(step => step.end == last.start and step.from == last.to)
    }
  }
}
