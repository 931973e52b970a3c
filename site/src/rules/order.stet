// What the planner tells a machine to do.
import json { Json }
import ./mine { MachineId, Mine, PlaceId }

// A job is the machine's stage of the cycle. A move only leaves it somewhere else.
pub type Errand = job(heading: PlaceId) | move(junction: PlaceId)

pub data Order { machine: MachineId, errand: Errand }

pub fn Order.place(self) -> PlaceId {
  match @errand {
    :job(place) | :move(place) => place
  }
}

pub fn Order.belongs_in(self, mine: Mine) -> Bool {
  mine.machines.has(@machine) and match @errand {
    :job(heading) => mine.is_heading(heading)
    :move(junction) => mine.places.has(junction) and not mine.is_heading(junction)
  }
}

// Files and browsers hold orders in this form, which is older than moves, so it has to stay as it
// is.
pub data SavedOrder { machine: MachineId, heading: PlaceId, is_move: Bool = false }
pub SavedOrder is Json

pub Order is StandIn {
  fn stand_in(self) -> SavedOrder {
    SavedOrder { machine: @machine, heading: @place(), is_move: @errand is :move(_) }
  }

  fn from_stand_in(take saved: SavedOrder) -> Order? {
    errand: Errand = if saved.is_move { :move(saved.heading) } else { :job(saved.heading) }
    Order { machine: saved.machine, errand }
  }
}
