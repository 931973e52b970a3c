// What it is for a heading to have no way in. Nothing here runs, and as with safety.stet, it's kept
// apart from the code that has to meet it.
import ./cycle { Stage }
import ./mine { Mine, Passage, PlaceId }
import ./safety
import ./schedule { Schedule }

pub spec fn are_joined(mine: Mine, one: PlaceId, other: PlaceId) -> Bool {
  any _, passage in mine.passages { passage.width != :closed and passage.joins(one, other) }
}

// Unlike a List in code, this can be any length.
pub spec data Route { places: List<PlaceId> }

// These places lead from one to the other by open passages, and none in between is a heading.
pub spec fn is_open_route(mine: Mine, from: PlaceId, to: PlaceId, route: [PlaceId]) -> Bool {
  route.first() == from
    and route.last() == to
    and (every at in 1..route.size { are_joined(mine, route[at - 1], route[at]) })
    and (every at in 1..route.size - 1 { not mine.is_heading(route[at]) })
}

// A place has one to itself.
pub spec fn has_open_route(mine: Mine, from: PlaceId, to: PlaceId) -> Bool {
  any route: Route { is_open_route(mine, from, to, route.places) }
}

// The mine has machines for the job, and none is left in the heading or with an open route to it.
pub spec fn has_no_way_in(schedule: Schedule, heading: PlaceId, job: Stage) -> Bool {
  mine = schedule.mine
  (any _, machine in mine.machines { machine.stage == job })
    and every id, machine in mine.machines {
      machine.stage != job
        or not has_open_route(mine, safety.place_after(mine, schedule.steps, id), heading)
    }
}

// The rest is for proving a search. No route goes on from this place to one that hasn't been seen.
pub spec fn is_explored(mine: Mine, origin: PlaceId, seen: Set<PlaceId>, place: PlaceId) -> Bool {
  place != origin and mine.is_heading(place)
    or every _, passage in mine.passages { leads_nowhere_new(passage, place, seen) }
}

pub spec fn leads_nowhere_new(passage: Passage, from: PlaceId, seen: Set<PlaceId>) -> Bool {
  passage.width == :closed or not passage.touches(from) or seen.has(passage.far_end(from))
}

pub proof fn all_were_seen(mine: Mine, origin: PlaceId, seen: Set<PlaceId>) {
  require seen.has(origin) and every place in seen { is_explored(mine, origin, seen, place) }
  claim every goal: PlaceId {
    if has_open_route(mine, origin, goal) { seen.has(goal) }
  }

  prove every route: Route {
    if route.places.last() is some(goal) and is_open_route(mine, origin, goal, route.places) {
      seen.has(goal)
    }
  } by {
    stays_within(mine, origin, seen, route.places, route.places.size - 1)
  }
}

proof fn stays_within(mine: Mine, origin: PlaceId, seen: Set<PlaceId>, route: [PlaceId], at: Int) {
  require seen.has(origin) and every place in seen { is_explored(mine, origin, seen, place) }
  require 0 <= at < route.size and is_open_route(mine, origin, route[route.size - 1], route)
  claim seen.has(route[at])

  if at > 0 { stays_within(mine, origin, seen, route, at - 1) }
}

pub proof fn leads_on(mine: Mine, origin: PlaceId, here: PlaceId, there: PlaceId) {
  require has_open_route(mine, origin, here) and are_joined(mine, here, there)
  require here == origin or not mine.is_heading(here)
  claim has_open_route(mine, origin, there)

  if here == origin {
    found_route(mine, origin, there, Route { places: [origin, there] })
  } else {
    prove every route: Route {
      if is_open_route(mine, origin, here, route.places) { has_open_route(mine, origin, there) }
    } by {
      found_route(mine, origin, there, Route { places: route.places + [there] })
    }
  }
}

pub proof fn found_route(mine: Mine, from: PlaceId, to: PlaceId, route: Route) {
  require is_open_route(mine, from, to, route.places)
  claim has_open_route(mine, from, to)
}
