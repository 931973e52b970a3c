// Finds the way for a machine through the traffic that's already planned. This only proposes a
// route. The Schedule decides when each passage of it is driven.
import ./mine { MachineId, Mine, PassageId, PlaceId }
import ./reach
import ./schedule { Schedule }

// The best way to a place that has been found so far.
data Arrival { minute: Int, meters: Int, passages: List<PassageId> }

fn Arrival.rank(self) -> (Int, Int) { (@minute, @meters) }

// Where a machine is left if it sets off from `origin` along these passages.
pub spec fn end_of(mine: Mine, origin: PlaceId, route: [PassageId]) -> PlaceId {
  last = route.last() else return origin
  passage = mine.passages.get(last) else return origin
  if end_of(mine, origin, route[..route.size - 1]) == passage.a { passage.b } else { passage.a }
}

// Goes on from `here` along a passage, and round any bends, to the next place that a machine can
// stop at. There has to be one, which a ring of bends hasn't.
fn through_stretch(
  schedule: Schedule,
  machine: MachineId,
  here: PlaceId,
  first: PassageId,
  arrival: Arrival,
) -> (PlaceId, Arrival)? {
  require schedule.mine.machines.has(machine)
  spec origin = schedule.place_of(machine)
  proved require end_of(schedule.mine, origin, arrival.passages) == here
  claim if result is some((there, way)) { end_of(schedule.mine, origin, way.passages) == there }

  var place = here, way = copy arrival, id = first
  loop {
    drive = try schedule.first_drive(machine, place, id, way.minute)
    place = drive.to
    way.minute = drive.end
    way.meters += schedule.mine.passages[id].meters
    way.passages.push(id)
    id = schedule.stretches.onward(place, id) else return (place, way)
  }
}

// The route that arrives first at a place which `is_goal` accepts, counting the time spent waiting
// for narrow passages, stops and closures. This is Dijkstra's search, which stays exact when times
// depend on those, because a machine can always wait at a junction and so never gains by getting
// there later. It can't wait at a bend, so the search takes each stretch whole, and a bend is never
// the goal.
pub fn quickest(
  schedule: Schedule,
  machine: MachineId,
  is_goal: fn(PlaceId) -> Bool,
) -> List<PassageId>? {
  claim if result is some(route) {
    is_goal(end_of(schedule.mine, schedule.place_of(machine), route))
  }

  (origin, speed) = (schedule.place_of(machine), schedule.mine.machines[machine].speed)
  var reached = Map<PlaceId, Arrival>(), settled = Set<PlaceId>()
  reached[origin] = Arrival { minute: schedule.machine_free_at(machine), meters: 0, passages: [] }

  loop {
    invariant every place, way in reached { end_of(schedule.mine, origin, way.passages) == place }

    here = copy try reached.keys().min_by(place => reached[place].rank())
    arrival = reached.swap_remove(here) else panic("the place was just found")
    if is_goal(here) { return arrival.passages }
    settled.add(here)

    for id, passage in schedule.mine.passages {
      if not passage.touches(here) { continue }
      var exit = passage.far_end(here)
      if schedule.stretches.has_bend_at(exit) { exit = schedule.run_from(here, id, speed).exit }
      if settled.has(exit) { continue }

      // A heading is never a way through.
      if schedule.mine.is_heading(exit) and not is_goal(exit) { continue }

      (there, way) = through_stretch(schedule, machine, here, id, arrival) else continue
      if reached.get(there) is some(best) and best.rank() <= way.rank() { continue }
      reached[there] = way
    }
  }
}

// The machine that's parked at a bend and leaves this one no way, if that's why it has none. Their
// stretches are shut one by one, so as not to blame a machine that there's a way round.
pub fn blocker(schedule: Schedule, machine: MachineId, is_goal: fn(PlaceId) -> Bool) -> MachineId? {
  origin = schedule.place_of(machine)
  if not reach.is_within_reach(schedule.mine, origin, is_goal) { return none }

  var bends = List<PlaceId>()
  for other, parked in schedule.mine.machines {
    if other == machine or not schedule.is_parked(other) { continue }
    bends.push(parked.place)
    if not has_way_round(schedule, origin, is_goal, bends) { return other }
  }

  none
}

// Whether open passages lead to a goal, keeping out of the stretches that have these bends.
fn has_way_round(
  schedule: Schedule,
  origin: PlaceId,
  is_goal: fn(PlaceId) -> Bool,
  bends: [PlaceId],
) -> Bool {
  var ahead: List<PlaceId> = [origin], seen = Set.of([origin])
  while ahead.pop() is some(here) {
    for id, passage in schedule.mine.passages {
      if passage.width == :closed or not passage.touches(here) { continue }
      there = passage.far_end(here)
      if seen.has(there) or bends.any(bend => schedule.stretches.is_within(bend, id)) { continue }
      if is_goal(there) { return true }
      seen.add(there)
      if not schedule.mine.is_heading(there) { ahead.push(there) }
    }
  }

  false
}
