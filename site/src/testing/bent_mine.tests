// A mine with a bend in its one road. Every passage is single-width.
//
//   W1 --50 m--\                                  /--50 m-- E1
//               West --100 m-- Corner --100 m-- East
//   W2 --50 m--/                                  \--50 m-- E2
//
// W1 and W2 need cutting, and E1 and E2 securing. The miner starts at East, and the bolter and the
// rig at West. All three go 10 m a minute.
import ../rules/cycle { Face, JobLengths, Stage }
import ../rules/downtime { DownMinutes, Downtime, MinuteOfShift, Subject }
import ../rules/mine {
  Machine, MachineId, Meters, Mine, Name, Passage, PassageId, Place, PlaceId, Spot,
}
import ../rules/plan { ShiftMinutes }
import ../rules/worksheet { Worksheet }
import ./building { down, narrow }
import ./small_mine { bolter, miner, rig, sheet_of }

pub const west = PlaceId(1)
pub const corner = PlaceId(2)
pub const east = PlaceId(3)
pub const w1 = PlaceId(4)
pub const w2 = PlaceId(5)
pub const e1 = PlaceId(6)
pub const e2 = PlaceId(7)

pub const east_road = PassageId(2)
pub const w1_road = PassageId(3)

fn heading(name: Name, x: Int, y: Int, due: Stage) -> Place {
  lengths = JobLengths { cut: 60, secure: 30, extend: 20 }
  Place { name, spot: Spot { x, y }, face: Face { lengths, tons: 300, due } }
}

pub fn bent_mine() -> Mine {
  var built = Mine()
  built.set_place(west, Place { name: "West", spot: Spot { x: 250, y: 350 } })
  built.set_place(corner, Place { name: "Corner", spot: Spot { x: 500, y: 200 } })
  built.set_place(east, Place { name: "East", spot: Spot { x: 750, y: 350 } })
  built.set_place(w1, heading("W1", 100, 200, :cut))
  built.set_place(w2, heading("W2", 100, 500, :cut))
  built.set_place(e1, heading("E1", 900, 200, :secure))
  built.set_place(e2, heading("E2", 900, 500, :secure))
  built.set_passage(PassageId(1), narrow(west, corner, 100))
  built.set_passage(east_road, narrow(corner, east, 100))
  built.set_passage(w1_road, narrow(west, w1, 50))
  built.set_passage(PassageId(4), narrow(west, w2, 50))
  built.set_passage(PassageId(5), narrow(east, e1, 50))
  built.set_passage(PassageId(6), narrow(east, e2, 50))
  built.set_machine(miner, Machine { name: "Miner", stage: :cut, speed: 10, place: east })
  built.set_machine(bolter, Machine { name: "Bolter", stage: :secure, speed: 10, place: west })
  built.set_machine(rig, Machine { name: "Rig", stage: :extend, speed: 10, place: west })
  built
}

pub fn bent_sheet(
  orders: [(MachineId, PlaceId)],
  downtime: [Downtime],
  minutes: ShiftMinutes = 480,
) -> Worksheet {
  Worksheet { ..sheet_of(orders, minutes: minutes), mine: bent_mine(), downtime }
}

// An hour's shift, with a break at 06:25 in every shift, and a service that runs past the end.
pub fn interrupted_hour() -> Worksheet {
  tea = Downtime { ..down(:all_machines, 25, 5), reason: "Tea", is_every_shift: true }
  bent_sheet([(miner, w1)], [tea, down(:machine(miner), 45, 30)], minutes: 60)
}

// A day shift from 06:00, in which the miner and the bolter are sent toward each other.
pub fn crossing(mine: Mine) -> Worksheet {
  Worksheet { ..sheet_of([(miner, w1), (bolter, e1)]), mine }
}
