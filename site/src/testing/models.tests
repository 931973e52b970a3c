// Plain models of bends, stretches, stops and closures. They're slow and obvious, and have to stay
// apart from the planner's code, which they check.
import ../rules/downtime { Downtime, Subject }
import ../rules/mine { MachineId, Mine, PassageId, PlaceId }

pub fn is_a_bend(mine: Mine, id: PlaceId) -> Bool {
  own = mine.passages.values().filter(passage => passage.a == id or passage.b == id)
  mine.places[id].face is none
    and not mine.places[id].is_bay
    and own.map(passage => passage.width) == [:single, :single]
}

// The passage, and all those that bends join it to.
pub fn stretch_of(mine: Mine, first: PassageId) -> List<PassageId> {
  var found: List<PassageId> = [first], at = 0
  while at < found.size {
    known = mine.passages[found[at]]
    for end in [known.a, known.b] {
      for id, passage in mine.passages {
        if passage.touches(end) and not found.has(id) and is_a_bend(mine, end) { found.push(id) }
      }
    }

    at += 1
  }

  found
}

// The passages that a machine would hold by standing at this place.
pub fn held_from(mine: Mine, place: PlaceId) -> List<PassageId> {
  for id, passage in mine.passages {
    if passage.touches(place) and is_a_bend(mine, place) { return stretch_of(mine, id) }
  }

  []
}

pub fn is_stopped_at(downtime: [Downtime], machine: MachineId, minute: Int) -> Bool {
  downtime.any(
    it => [Subject.all_machines, :machine(machine)].has(it.subject)
      and 0 <= minute - it.start < it.minutes
  )
}

pub fn minutes_in_service(downtime: [Downtime], machine: MachineId, until: Int) -> Int {
  List.filled_by(until, minute => is_stopped_at(downtime, machine, minute)).count(it => not it)
}

pub fn is_shut_at(downtime: [Downtime], stretch: [PassageId], minute: Int) -> Bool {
  downtime.any(
    it => it.subject is :passage(id) and stretch.has(id) and 0 <= minute - it.start < it.minutes
  )
}
