import ../testing/models { is_a_bend, is_stopped_at, stretch_of }
import ../testing/random_mine { random_plan }

test "an itinerary has no gaps, and each wait is for another machine" (seed: u32) {
  schedule = random_plan(seed, 20, has_moves: each(false, true)).schedule
  for id, machine in schedule.mine.machines {
    var minute: Int = machine.delay
    for leg in itinerary(schedule, id) {
      expect leg.start() == minute
      if leg is :waiting(wait) { expect wait.cause is some(:machine(other)) and other != id }
      minute = leg.end()
    }

    expect minute == schedule.machine_free_at(id)
  }
}

test "a wait names a machine that was in the stretch or the heading ahead until then" (seed: u32) {
  schedule = random_plan(seed, 20, has_moves: each(false, true)).schedule
  for id, _ in schedule.mine.machines {
    legs = itinerary(schedule, id)
    for at, leg in legs {
      :waiting(wait) = leg else continue
      :doing(next) = legs[at + 1] else panic("a wait leads up to a step")
      expect wait.place == next.from
      :drive(passage) = next.action else panic("only a drive is held up")
      some(:doing(last)) = legs[at..].first_where(
        it => it is :doing(step) and not is_a_bend(schedule.mine, step.to)
      ) else panic("a machine leaves the stretch")
      theirs = schedule.steps.filter(step => wait.cause == :machine(step.machine))
      stretch = stretch_of(schedule.mine, passage)
      expect theirs.any(
        step => step.end == wait.end and step.action is :drive(it) and stretch.has(it)
      )
        or schedule.mine.is_heading(last.to)
          and theirs.any(step => step.end == last.start and step.from == last.to)
    }
  }
}

test "with stops, an itinerary accounts for each minute once, and is in order" (seed: u32) {
  schedule = random_plan(seed, 20, has_downtime: true, has_moves: each(false, true)).schedule
  for id, machine in schedule.mine.machines {
    legs = itinerary(schedule, id)
    expect legs == legs.sorted_by(leg => leg.start())
    var place = machine.place
    for leg in legs {
      match leg {
        :waiting(wait) => expect wait.place == place
        :stopped(there, stop) => expect there == place and stop.stops(id)
        :doing(step) => place = step.to
      }
    }

    for minute in machine.delay..schedule.machine_free_at(id) {
      now = legs.filter(leg => leg.start() <= minute < leg.end())
      others = now.count(leg => leg is not :stopped(_, _))
      is_stopped = is_stopped_at(schedule.downtime, id, minute)
      expect (now.size > others, others) == (is_stopped, if is_stopped { 0 } else { 1 })
    }
  }
}

test "a wait is only put down to a stop or a closure that the drive would run into" (seed: u32) {
  schedule = random_plan(seed, 20, has_downtime: true, has_moves: each(false, true)).schedule
  for id, _ in schedule.mine.machines {
    legs = itinerary(schedule, id)
    for at, leg in legs {
      :waiting(wait) = leg else continue
      steps = legs[at..].filter_map(it => if it is :doing(step) { some(step) } else { none })
      :drive(passage) = steps[0].action else panic("only a drive is held up")
      through = steps.filter(it => not is_a_bend(schedule.mine, it.to))[0].end - steps[0].start
      cause = wait.cause else panic("every wait has a cause")
      match cause {
        :machine(other) => expect other != id
        :downtime(it) => {
          expect it.start < wait.start + through and wait.end <= it.end()
          expect it.stops(id)
            or it.subject is :passage(closed) and stretch_of(schedule.mine, passage).has(closed)
        }
      }
    }
  }
}
