// The mine as a shift finds it: its places, the passages that join them, and its machines.
import json { Json }
import ./cycle { Face, Stage }
import ./names { are_alike, is_blank }
import ./unchecked { UncheckedMine }

pub type PlaceId = distinct Int
pub type PassageId = distinct Int
pub type MachineId = distinct Int

pub const map_width = 1000
pub const map_height = 600

pub type Name = Text where 1 <= it.size <= 60, "Enter a short name."
pub type Meters = Int where 1 <= it <= 50_000
pub type Speed = Int where 1 <= it <= 1000
pub type Delay = Int where 0 <= it <= 1440

// Where a place is drawn. The map is a diagram, so this has no effect on any journey.
pub data Spot { x: Int, y: Int } where 0 <= x <= map_width and 0 <= y <= map_height

// A place with a face is a heading, which has room for one machine. Any other is a junction, where
// machines can wait and pass each other unless it's a bend. One that has a passing bay never is.
pub data Place { name: Name, spot: Spot, face: Face? = none, is_bay: Bool = false }

pub type Width = single | double | closed

pub data Passage { a: PlaceId, b: PlaceId, meters: Meters, width: Width }

pub fn Passage.touches(self, place: PlaceId) -> Bool { @a == place or @b == place }

pub fn Passage.joins(self, one: PlaceId, other: PlaceId) -> Bool {
  claim result == ((@a, @b) == (one, other) or (@b, @a) == (one, other))

  @a == one and @b == other or @a == other and @b == one
}

pub fn Passage.far_end(self, from: PlaceId) -> PlaceId {
  if from == @a { @b } else { @a }
}

// A machine does one stage of the cycle. It can't drive or work for the shift's first `delay`
// minutes.
pub data Machine { name: Name, stage: Stage, speed: Speed, place: PlaceId, delay: Delay = 0 }

pub type LayoutError =
  | no_such_place
  | same_ends
  | heading_taken
  | machine_there
  | blank_name
  | name_taken(Name)
  | already_joined

pub type Mine {
  pub readonly places: Map<PlaceId, Place> = Map(),
  pub readonly passages: Map<PassageId, Passage> = Map(),
  pub readonly machines: Map<MachineId, Machine> = Map(),
}
  claim every _, passage in @passages {
    @places.has(passage.a) and @places.has(passage.b) and passage.a != passage.b
  }
  claim every _, machine in @machines { @places.has(machine.place) }
  // No two machines begin the shift in the same heading.
  // allow(slow-guard): A mine has a handful of machines.
  claim every one, first in @machines {
    every other, second in @machines {
      one == other or first.place != second.place or @places.get(first.place)?.face is none
    }
  }
  // A run sheet names places and machines, so each needs a name that nothing else has.
  claim every _, place in @places { not is_blank(place.name) }
  claim every _, machine in @machines { not is_blank(machine.name) }
  // allow(slow-guard): A mine has a few dozen places at most.
  claim every one, first in @places {
    every other, second in @places { one == other or not are_alike(first.name, second.name) }
  }
  // allow(slow-guard): As above.
  claim every one, first in @machines {
    every other, second in @machines { one == other or not are_alike(first.name, second.name) }
  }
  // allow(slow-guard): As above.
  claim every _, place in @places {
    every _, machine in @machines { not are_alike(place.name, machine.name) }
  }
  // A run sheet gives a passage by its two ends, so no other may have the same two.
  // allow(slow-guard): As above.
  claim every one, first in @passages {
    every other, second in @passages { one == other or not first.joins(second.a, second.b) }
  }

pub Mine is Json {
  version = 2
  fn upgrade(take old: UncheckedMine) -> Mine { old.mended() }
}

pub fn Mine.new() -> Mine { Mine {} }

pub fn Mine.face(self, place: PlaceId) -> Face? { try (try @places.get(place)).face }

pub fn Mine.is_heading(self, place: PlaceId) -> Bool { @places.get(place)?.face is not none }

pub fn Mine.headings(self) -> List<PlaceId> {
  claim every id: PlaceId {
    result.has(id) == (@places.get(id) is some(place) and place.face is not none)
  }

  @places.keys().filter(id => @is_heading(id))
}

pub fn Mine.junctions(self) -> List<PlaceId> { @places.keys().filter(id => not @is_heading(id)) }

pub fn Mine.passages_at(self, place: PlaceId) -> List<PassageId> {
  claim every id: PassageId {
    result.has(id) == (@passages.get(id) is some(it) and (it.a == place or it.b == place))
  }

  @passages.keys().filter(id => @passages[id].touches(place))
}

// A bend is only a corner in a narrow road, so machines can't wait or pass there. A third passage
// gives room to pull aside, even if it's closed.
pub fn Mine.is_bend(self, id: PlaceId) -> Bool {
  place = @places.get(id) else return false
  if place.face is not none or place.is_bay { return false }
  own = @passages_at(id)
  own.size == 2 and own.all(passage => @passages[passage].width == :single)
}

pub fn Mine.machines_for(self, stage: Stage) -> List<MachineId> {
  @machines.keys().filter(id => @machines[id].stage == stage)
}

// The two exceptions are for what's being renamed, which may keep its name.
pub fn Mine.is_name_taken(
  self,
  name: Str,
  except_place: PlaceId? = none,
  except_machine: MachineId? = none,
) -> Bool {
  @places.any((id, place) => id != except_place and are_alike(place.name, name))
    or @machines.any((id, machine) => id != except_machine and are_alike(name, machine.name))
}

// Each of the next three functions adds something, or replaces what has that id.
pub fn Mine.set_place(edit self, id: PlaceId, take place: Place) {
  if is_blank(place.name) { fail LayoutError.blank_name }
  if @is_name_taken(place.name, except_place: id) { fail LayoutError.name_taken(place.name) }
  if place.face is not none and not @is_heading(id) {
    if @machines.any((_, machine) => machine.place == id) { fail LayoutError.machine_there }
  }

  @places[id] = place
}

pub fn Mine.set_passage(edit self, id: PassageId, passage: Passage) {
  if not (@places.has(passage.a) and @places.has(passage.b)) { fail LayoutError.no_such_place }
  if passage.a == passage.b { fail LayoutError.same_ends }
  if @passages.any((other, there) => other != id and there.joins(passage.a, passage.b)) {
    fail LayoutError.already_joined
  }

  @passages[id] = passage
}

pub fn Mine.set_machine(edit self, id: MachineId, take machine: Machine) {
  if is_blank(machine.name) { fail LayoutError.blank_name }
  if @is_name_taken(machine.name, except_machine: id) { fail LayoutError.name_taken(machine.name) }
  if not @places.has(machine.place) { fail LayoutError.no_such_place }
  is_shared = @machines.any((other, there) => other != id and there.place == machine.place)
  if is_shared and @is_heading(machine.place) { fail LayoutError.heading_taken }
  @machines[id] = machine
}

// The passages that lead to the place go with it.
pub fn Mine.remove_place(edit self, id: PlaceId) {
  if @machines.any((_, machine) => machine.place == id) { fail LayoutError.machine_there }
  @passages.retain((_, passage) => not passage.touches(id))
  @places.retain((other, _) => other != id)
}

pub fn Mine.remove_passage(edit self, id: PassageId) { @passages.retain((other, _) => other != id) }

pub fn Mine.remove_machine(edit self, id: MachineId) { @machines.retain((other, _) => other != id) }
