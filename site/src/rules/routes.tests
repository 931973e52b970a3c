import ./random_mine { random_plan }

// Tries every route that doesn't double back, by really driving it.
fn soonest_by_any_route(
  schedule: Schedule,
  machine: MachineId,
  goal: PlaceId,
  visited: [PlaceId],
) -> Int? {
  here = schedule.place_of(machine)
  if here == goal { return schedule.machine_free_at(machine) }
  if visited.has(here) or not visited.is_empty() and schedule.mine.is_heading(here) { return none }

  var arrivals = List<Int>()
  for passage, _ in schedule.mine.passages {
    var further = copy schedule
    if not further.drive(machine, passage) { continue }
    arrivals.push(soonest_by_any_route(further, machine, goal, visited + [here]) else continue)
  }

  arrivals.min()
}

test "no route arrives sooner than the quickest, and one is found if there is one" (seed: u32) {
  schedule = random_plan(seed, 6).schedule
  machine = MachineId(0)
  for goal, _ in schedule.mine.places {
    if schedule.mine.is_heading(goal) and schedule.machine_at(goal) is not none { continue }
    soonest = soonest_by_any_route(schedule, machine, goal, [])
    route = quickest(schedule, machine, place => place == goal) else {
      expect soonest is none
      continue
    }

    var driven = copy schedule
    for passage in route { expect driven.drive(machine, passage) }
    expect driven.place_of(machine) == goal and driven.machine_free_at(machine) == soonest
  }
}
