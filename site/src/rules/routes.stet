// Finds the way for a machine through the traffic that's already planned. This only proposes a
// route. The Schedule decides when each passage of it is driven.
import ./mine { MachineId, Mine, PassageId, PlaceId }
import ./schedule { Schedule }

// The best way to a place that has been found so far.
data Arrival { minute: Int, meters: Int, passages: List<PassageId> }

fn Arrival.rank(self) -> (Int, Int) { (@minute, @meters) }

// Where a machine is left if it sets off from `origin` along these passages.
pub spec fn end_of(mine: Mine, origin: PlaceId, route: [PassageId]) -> PlaceId {
  last = route.last() else return origin
  passage = mine.passages.get(last) else return origin
  if end_of(mine, origin, route[..route.size - 1]) == passage.a { passage.b } else { passage.a }
}

// The route that arrives first at a place which `is_goal` accepts, counting the time spent waiting
// for narrow passages. This is Dijkstra's search, which stays exact when times depend on traffic,
// because a machine can always wait at a junction and so never gains by getting there later.
pub fn quickest(
  schedule: Schedule,
  machine: MachineId,
  is_goal: fn(PlaceId) -> Bool,
) -> List<PassageId>? {
  claim if result is some(route) {
    is_goal(end_of(schedule.mine, schedule.place_of(machine), route))
  }

  // A machine that's only looking for a junction stops at the first.
  spec is_any_junction = every place, _ in schedule.mine.places {
    schedule.mine.is_heading(place) or is_goal(place)
  }

  claim if result is some(route) and is_any_junction { route.size <= 1 }

  origin = schedule.place_of(machine)
  var reached = Map<PlaceId, Arrival>(), settled = Set<PlaceId>()
  reached[origin] = Arrival { minute: schedule.machine_free_at(machine), meters: 0, passages: [] }

  loop {
    invariant every place, way in reached { end_of(schedule.mine, origin, way.passages) == place }
    invariant if is_any_junction {
      every place, way in reached {
        way.passages.is_empty() or way.passages.size == 1 and is_goal(place)
      }
    }

    here = copy try reached.keys().min_by(place => reached[place].rank())
    arrival = reached.swap_remove(here) else panic("the place was just found")
    if is_goal(here) { return arrival.passages }
    settled.add(here)

    for id, passage in schedule.mine.passages {
      invariant every place, way in reached { end_of(schedule.mine, origin, way.passages) == place }
      invariant if is_any_junction {
        every place, way in reached {
          way.passages.is_empty() or way.passages.size == 1 and is_goal(place)
        }
      }

      if not passage.touches(here) { continue }
      there = passage.far_end(here)
      if settled.has(there) { continue }

      // A heading is never a way through.
      if schedule.mine.is_heading(there) and not is_goal(there) { continue }

      drive = schedule.first_drive(machine, here, id, arrival.minute) else continue
      meters = arrival.meters + passage.meters
      if reached.get(there) is some(best) and best.rank() <= (drive.end, meters) { continue }
      reached[there] = Arrival { minute: drive.end, meters, passages: arrival.passages + [id] }
    }
  }
}
