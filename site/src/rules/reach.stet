// Whether there's any way to a place, however long it would take. Traffic, stops and timed closures
// make no difference to that.
import ./access
import ./mine { MachineId, Mine, PlaceId }
import ./schedule { Schedule }

// Whether open passages lead from `origin` to some other place that's a goal.
pub fn is_within_reach(mine: Mine, origin: PlaceId, is_goal: fn(PlaceId) -> Bool) -> Bool {
  claim result == any goal: PlaceId {
    goal != origin and is_goal(goal) and access.has_open_route(mine, origin, goal)
  }

  var ahead: List<PlaceId> = [origin], seen = Set.of([origin])
  proof access.found_route(mine, origin, origin, access.Route { places: [origin] })
  while ahead.pop() is some(here) {
    invariant is_search_from(mine, origin, seen, ahead)
    invariant every place in seen { place == origin or not is_goal(place) }
    invariant every place in seen {
      ahead.has(place) or access.is_explored(mine, origin, seen, place)
    }

    for _, passage in mine.passages {
      invariant is_search_from(mine, origin, seen, ahead) and seen.has(here)
      invariant every place in seen { place == origin or not is_goal(place) }
      invariant every place in seen {
        place == here or ahead.has(place) or access.is_explored(mine, origin, seen, place)
      }

      invariant every id, it in mine.passages {
        _rest.has(id) or access.leads_nowhere_new(it, here, seen)
      }

      if passage.width == :closed or not passage.touches(here) { continue }
      there = passage.far_end(here)
      if seen.has(there) { continue }
      proof access.leads_on(mine, origin, here, there)
      if is_goal(there) { return true }
      seen.add(there)
      if not mine.is_heading(there) { ahead.push(there) }
    }
  }

  proof access.all_were_seen(mine, origin, seen)
  false
}

// Each place that has been seen has an open route, and one can go on from each that's `ahead`.
spec fn is_search_from(mine: Mine, origin: PlaceId, seen: Set<PlaceId>, ahead: [PlaceId]) -> Bool {
  seen.has(origin)
    and (every place in seen { access.has_open_route(mine, origin, place) })
    and (every place in ahead {
      seen.has(place) and (place == origin or not mine.is_heading(place))
    })
}

// Whether the machine is left at the goal, or with an open route to it, wherever the others are.
pub fn can_reach(schedule: Schedule, machine: MachineId, goal: PlaceId) -> Bool {
  require schedule.mine.machines.has(machine)
  claim result == access.has_open_route(schedule.mine, schedule.place_of(machine), goal)

  origin = schedule.place_of(machine)
  proof access.found_route(schedule.mine, origin, origin, access.Route { places: [origin] })
  origin == goal or is_within_reach(schedule.mine, origin, place => place == goal)
}
