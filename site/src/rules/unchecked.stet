// A mine whose names and passages haven't been checked. This is version 1 of the saved Mine, which
// browsers may still hold, so its fields and claims have to stay as they are.
import json { Json }
import ./mine { Machine, MachineId, Mine, Name, Passage, PassageId, Place, PlaceId }
import ./names

pub type UncheckedMine {
  places: Map<PlaceId, Place> = Map(),
  passages: Map<PassageId, Passage> = Map(),
  machines: Map<MachineId, Machine> = Map(),
}
  claim every _, passage in @passages {
    @places.has(passage.a) and @places.has(passage.b) and passage.a != passage.b
  }
  claim every _, machine in @machines { @places.has(machine.place) }
  // allow(slow-guard): A mine has a handful of machines.
  claim every one, first in @machines {
    every other, second in @machines {
      one == other or first.place != second.place or @places.get(first.place)?.face is none
    }
  }

pub UncheckedMine is Json

// Fails with the first rule of a Mine that this breaks.
pub fn UncheckedMine.check(self) {
  var built = Mine()
  for id, place in @places { built.set_place(id, place) }
  for id, passage in @passages { built.set_passage(id, passage) }
  for id, machine in @machines { built.set_machine(id, machine) }
}

// Refusing what a browser has saved would lose the planner's mine. So a name that's blank or taken
// gets a number, and of two passages between the same places, the first stays.
pub fn UncheckedMine.mended(self) -> Mine {
  claim never panics

  var built = Mine()
  for id, place in @places {
    built.set_place(id, Place { ..place, name: @usable(built, place.name) }) catch _ { continue }
  }

  for id, passage in @passages {
    built.set_passage(id, passage) catch _ { continue }
  }

  for id, machine in @machines {
    built.set_machine(id, Machine { ..machine, name: @usable(built, machine.name) }) catch _ {
      continue
    }
  }

  built
}

fn UncheckedMine.has_name(self, name: Str) -> Bool {
  @places.any((_, place) => names.are_alike(place.name, name))
    or @machines.any((_, machine) => names.are_alike(machine.name, name))
}

// A numbered name mustn't be one that was saved, since crews know something else by that.
fn UncheckedMine.usable(self, built: Mine, name: Name) -> Name {
  if not names.is_blank(name) and not built.is_name_taken(name) { return name }

  // One of these numbers has to be free, and the stem leaves room for it in a Name.
  stem = if names.is_blank(name) { "Unnamed" } else { name.first_bytes(36) }
  for number in 2..=2 + 2 * (@places.size + @machines.size) {
    numbered = Name.of("{stem} ({number})") else continue
    if not built.is_name_taken(numbered) and not @has_name(numbered) { return numbered }
  }

  name
}
