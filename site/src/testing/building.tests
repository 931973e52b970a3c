// Short ways to write the parts of a worksheet, and to vary one.
import ../rules/downtime { DownMinutes, Downtime, MinuteOfShift, Subject }
import ../rules/mine { Machine, MachineId, Meters, Mine, Passage, PassageId, PlaceId, Width }
import ../rules/order { Order }
import ../rules/worksheet { Worksheet }

pub fn narrow(a: PlaceId, b: PlaceId, meters: Meters) -> Passage {
  Passage { a, b, meters, width: :single }
}

// A stop or a closure.
pub fn down(subject: Subject, start: MinuteOfShift, minutes: DownMinutes) -> Downtime {
  Downtime { subject, start, minutes }
}

pub fn job(machine: MachineId, heading: PlaceId) -> Order {
  Order { machine, errand: :job(heading) }
}

pub fn move(machine: MachineId, junction: PlaceId) -> Order {
  Order { machine, errand: :move(junction) }
}

pub fn starting_at(take built: Mine, machine: MachineId, place: PlaceId) -> Mine {
  built.set_machine(machine, Machine { ..built.machines[machine], place })
  built
}

pub fn with_width(take built: Mine, passage: PassageId, width: Width) -> Mine {
  built.set_passage(passage, Passage { ..built.passages[passage], width })
  built
}

pub fn followed_by(take sheet: Worksheet, orders: [Order]) -> Worksheet {
  sheet.orders.extend(orders)
  sheet
}
