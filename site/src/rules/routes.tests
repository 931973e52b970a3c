import ./random_mine { is_a_bend, random_plan }

// Tries every route that doesn't double back, by really driving it. A machine that starts at a bend
// may pass it again, since it can't wait there.
fn soonest_by_any_route(
  schedule: Schedule,
  machine: MachineId,
  goal: PlaceId,
  visited: [PlaceId],
  came_by: PassageId? = none,
) -> Int? {
  here = schedule.place_of(machine)
  if here == goal { return schedule.machine_free_at(machine) }
  if visited.has(here) or came_by is not none and schedule.mine.is_heading(here) { return none }

  is_bend = is_a_bend(schedule.mine, here)
  behind = if is_bend { visited.list() } else { visited + [here] }
  var arrivals = List<Int>()
  for passage, _ in schedule.mine.passages {
    if is_bend and passage == came_by { continue }
    var further = copy schedule
    if not further.drive(machine, passage) { continue }
    arrivals.push(
      soonest_by_any_route(further, machine, goal, behind, came_by: passage) else continue
    )
  }

  arrivals.min()
}

test "no route arrives sooner than the quickest, and one is found if there is one" (seed: u32) {
  schedule = random_plan(seed, 6).schedule
  machine = MachineId(0)
  for goal, _ in schedule.mine.places {
    if schedule.mine.is_heading(goal) and schedule.machine_at(goal) is not none { continue }
    if is_a_bend(schedule.mine, goal) { continue }
    soonest = soonest_by_any_route(schedule, machine, goal, [])
    route = quickest(schedule, machine, place => place == goal) else {
      expect soonest is none
      continue
    }

    var driven = copy schedule
    for passage in route { expect driven.drive(machine, passage) }
    expect driven.place_of(machine) == goal and driven.machine_free_at(machine) == soonest
  }
}
