// Which passages the bends join together. This is worked out once for a mine, since finding a route
// asks about it at every turn.
import ./mine { Mine, PassageId, PlaceId }
import ./safety

data Bend { one: PassageId, other: PassageId }

// The passages of a stretch all have the same label, which is the id of one of them.
pub type Stretches { bends: Map<PlaceId, Bend>, labels: Map<PassageId, PassageId> }

pub fn Stretches.has_bends(self) -> Bool { not @bends.is_empty() }

pub fn Stretches.has_bend_at(self, place: PlaceId) -> Bool { @bends.has(place) }

pub fn Stretches.joins(self, one: PassageId, other: PassageId) -> Bool {
  one == other or @has_bends() and @labels.get(one) == @labels.get(other)
}

// Whether the place is one of the bends in the passage's stretch.
pub fn Stretches.is_within(self, place: PlaceId, passage: PassageId) -> Bool {
  @bends.get(place) is some(bend) and @joins(bend.one, passage)
}

// The way on from a bend. It's none for any other place.
pub fn Stretches.onward(self, place: PlaceId, came_by: PassageId) -> PassageId? {
  bend = try @bends.get(place)
  if came_by == bend.one { bend.other } else { bend.one }
}

// These have just the mine's bends, and leave no passage out of its stretch.
pub spec fn describe(stretches: Stretches, mine: Mine) -> Bool {
  opaque
  (every place: PlaceId { stretches.has_bend_at(place) == mine.is_bend(place) })
    and (every one: PassageId {
      every other: PassageId {
        if safety.are_in_one_stretch(mine, one, other) { stretches.joins(one, other) }
      }
    })
    and (every place: PlaceId {
      every passage: PassageId {
        if safety.is_bend_in_stretch(mine, place, passage) { stretches.is_within(place, passage) }
      }
    })
}

pub fn Stretches.new(mine: Mine) -> Stretches {
  claim describe(result, mine)

  var bends = Map<PlaceId, Bend>(), labels = Map.of(mine.passages.keys(), id => (id, id))
  for place, _ in mine.places {
    invariant every it: PlaceId { bends.has(it) == (mine.is_bend(it) and not _rest.has(it)) }
    invariant agree_at_bends(mine, bends, labels)

    if not mine.is_bend(place) { continue }
    [one, other] = mine.passages_at(place) else panic("a bend has two passages")
    bends[place] = Bend { one, other }
    (kept, dropped) = (copy labels[one], copy labels[other])
    spec before = labels
    for _, edit label in labels {
      if label == dropped { label = kept }
    }

    prove every id: PassageId {
      labels.get(id) == if before.get(id) == dropped { some(kept) } else { before.get(id) }
    }
  }

  found = Stretches { bends, labels }
  prove every chain: List<PassageId> {
    if not chain.is_empty() and safety.is_chain(mine, chain) {
      found.joins(chain[0], chain[chain.size - 1])
    }
  } by {
    if not chain.is_empty() and safety.is_chain(mine, chain) {
      is_joined_along(found, mine, chain, chain.size - 1)
    }
  }

  found
}

spec fn agree_at_bends(
  mine: Mine,
  bends: Map<PlaceId, Bend>,
  labels: Map<PassageId, PassageId>,
) -> Bool {
  every place, bend in bends {
    every id: PassageId {
      if safety.is_bend_of(mine, place, id) { labels.get(id) == labels.get(bend.one) }
    }
  }
}

// Labels that agree at each bend agree all along a stretch.
proof fn is_joined_along(found: Stretches, mine: Mine, chain: [PassageId], at: Int) {
  require every place: PlaceId { found.bends.has(place) == mine.is_bend(place) }
  require agree_at_bends(mine, found.bends, found.labels)
  require safety.is_chain(mine, chain) and 0 <= at < chain.size
  claim found.joins(chain[0], chain[at])

  if at > 0 { is_joined_along(found, mine, chain, at - 1) }
}
