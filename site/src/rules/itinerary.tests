import ./random_mine { random_plan }

test "an itinerary has no gaps, and each wait is for another machine" (seed: u32) {
  schedule = random_plan(seed, 20).schedule
  for id, machine in schedule.mine.machines {
    var minute: Int = machine.delay
    for leg in itinerary(schedule, id) {
      expect leg.start() == minute
      if leg is :waiting(wait) { expect wait.for_machine is some(other) and other != id }
      minute = leg.end()
    }

    expect minute == schedule.machine_free_at(id)
  }
}
