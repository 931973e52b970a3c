import ./plan { Refusal }
import ../testing/models { held_from, is_a_bend, is_shut_at, is_stopped_at, stretch_of }
import ../testing/random_mine { all_moves, random_plan }

// Tries every route that doesn't double back, by really driving it. A machine that starts at a bend
// may pass it again, since it can't wait there.
fn soonest_by_any_route(
  schedule: Schedule,
  machine: MachineId,
  goal: PlaceId,
  visited: [PlaceId],
  came_by: PassageId? = none,
) -> Int? {
  here = schedule.place_of(machine)
  if here == goal { return schedule.machine_free_at(machine) }
  if visited.has(here) or came_by is not none and schedule.mine.is_heading(here) { return none }

  is_bend = is_a_bend(schedule.mine, here)
  behind = if is_bend { visited.list() } else { visited + [here] }
  var arrivals = List<Int>()
  for passage, _ in schedule.mine.passages {
    if is_bend and passage == came_by { continue }
    var further = copy schedule
    if not further.drive(machine, passage) { continue }
    arrivals.push(
      soonest_by_any_route(further, machine, goal, behind, came_by: passage) else continue
    )
  }

  arrivals.min()
}

test "no route arrives sooner than the quickest, and one is found if there is one" (seed: u32) {
  schedule = random_plan(seed, 6, has_downtime: each(false, true)).schedule
  machine = MachineId(0)
  for goal, _ in schedule.mine.places {
    if schedule.mine.is_heading(goal) and schedule.machine_at(goal) is not none { continue }
    if is_a_bend(schedule.mine, goal) { continue }
    soonest = soonest_by_any_route(schedule, machine, goal, [])
    route = quickest(schedule, machine, place => place == goal) else {
      expect soonest is none
      continue
    }

    var driven = copy schedule
    for passage in route { expect driven.drive(machine, passage) }
    expect driven.place_of(machine) == goal and driven.machine_free_at(machine) == soonest
  }
}

// The first minute from `ready` at which the machine could set off and be `minutes` in the stretch.
// This and `arrivals` go by the rules alone, a minute at a time, and never ask the Schedule.
fn first_chance(
  schedule: Schedule,
  machine: MachineId,
  first: PassageId,
  ready: Int,
  minutes: Int,
) -> Int? {
  mine = schedule.mine
  stretch = stretch_of(mine, first)
  var start = ready
  for other, parked in mine.machines {
    if other != machine and held_from(mine, parked.place).has(first) {
      start = max(start, (try schedule.steps.first_where(step => step.machine == other)).end)
    }
  }

  traffic = schedule.steps.filter(
    step => step.action is :drive(id) and stretch.has(id) and mine.passages[id].width == :single
  )

  var minute = start
  while minute < start + minutes {
    is_barred = is_stopped_at(schedule.downtime, machine, minute)
      or is_shut_at(schedule.downtime, stretch, minute)
      or traffic.any(step => step.start <= minute < step.end)
    minute += 1
    if is_barred { start = minute }
  }

  start
}

// How soon the machine could be at each junction that isn't a bend.
fn arrivals(schedule: Schedule, machine: MachineId) -> Map<PlaceId, Int> {
  mine = schedule.mine
  origin = schedule.place_of(machine)
  var soonest = Map<PlaceId, Int>(), ahead: List<PlaceId> = [origin]
  soonest[origin] = schedule.machine_free_at(machine)
  while ahead.pop() is some(here) {
    for first in mine.passages_at(here) {
      if mine.passages[first].width == :closed { continue }
      var there = here, id = first, minutes = 0
      loop {
        minutes += mine.passages[id].meters.ceil_div(mine.machines[machine].speed)
        there = mine.passages[id].far_end(there)
        if there == here or not is_a_bend(mine, there) { break }
        id = mine.passages_at(there).filter(other => other != id)[0]
      }

      if there == here or mine.is_heading(there) { continue }
      start = first_chance(schedule, machine, first, soonest[here], minutes) else continue
      if soonest.get(there) is some(best) and best <= start + minutes { continue }
      soonest[there] = start + minutes
      ahead.push(there)
    }
  }

  soonest
}

test "a machine arrives just as soon as the traffic, its stops and the closures allow" (seed: u32) {
  schedule = random_plan(seed, each(0, 6), has_downtime: true).schedule
  for machine, _ in schedule.mine.machines {
    soonest = arrivals(schedule, machine)
    for goal in schedule.mine.junctions() {
      if is_a_bend(schedule.mine, goal) { continue }
      arrival = quickest(schedule, machine, place => place == goal).map(route => {
        var driven = copy schedule
        for passage in route { expect driven.drive(machine, passage) }
        driven.machine_free_at(machine)
      })

      expect arrival == soonest.get(goal)
    }
  }
}

// The proofs would all hold of a plan that refused every move.
test "a move arrives as soon as it could, and is only refused if it can't be made" (seed: u32) {
  plan = random_plan(seed, each(0, 12), has_downtime: each(false, true), has_moves: true)
  mine = plan.schedule.mine
  soonest = Map.of(mine.machines.keys(), id => (id, arrivals(plan.schedule, id)))
  for order in all_moves(mine) {
    if plan.schedule.place_of(order.machine) == order.place() {
      expect plan.adding(order) fails Refusal.already_there
    } else if is_a_bend(mine, order.place()) {
      expect plan.adding(order) fails Refusal.to_a_bend
    } else if soonest[order.machine].get(order.place()) is some(minute) {
      if minute > plan.minutes {
        expect plan.adding(order) fails Refusal.too_late
      } else {
        expect plan.assigning(order).assignment.end() == minute
      }
    } else {
      expect plan.adding(order) fails Refusal.no_way_there | Refusal.blocked(_)
    }
  }
}
