// A mine that's small enough to plan by hand. Every passage is single-width.
//
//   Shop --100 m-- Fork --50 m-- North (heading, due to be cut)
//                    \---100 m-- South (heading, due to be secured)
//
// All three machines start at the Shop. The miner goes 10 m a minute, the bolter 25 and the rig 50.
import ../rules/cycle { Face, JobLengths }
import ../rules/mine { Machine, MachineId, Mine, Passage, PassageId, Place, PlaceId, Spot, Width }
import ../rules/plan { Plan, ShiftMinutes }
import ../rules/shift { Shift }
import ../rules/worksheet { Worksheet }
import ./building { job }

pub const shop = PlaceId(1)
pub const fork = PlaceId(2)
pub const north = PlaceId(3)
pub const south = PlaceId(4)

pub const main_road = PassageId(1)
pub const north_road = PassageId(2)
pub const south_road = PassageId(3)

pub const miner = MachineId(1)
pub const bolter = MachineId(2)
pub const rig = MachineId(3)

pub fn small_mine() -> Mine {
  north_face = Face {
    lengths: JobLengths { cut: 60, secure: 30, extend: 20 },
    tons: 300,
    due: :cut,
  }

  south_face = Face {
    lengths: JobLengths { cut: 80, secure: 40, extend: 25 },
    tons: 500,
    due: :secure,
  }

  var built = Mine()
  built.set_place(shop, Place { name: "Shop", spot: Spot { x: 100, y: 300 } })
  built.set_place(fork, Place { name: "Fork", spot: Spot { x: 500, y: 300 } })
  built.set_place(north, Place { name: "North", spot: Spot { x: 500, y: 100 }, face: north_face })
  built.set_place(south, Place { name: "South", spot: Spot { x: 500, y: 500 }, face: south_face })
  built.set_passage(main_road, Passage { a: shop, b: fork, meters: 100, width: :single })
  built.set_passage(north_road, Passage { a: fork, b: north, meters: 50, width: :single })
  built.set_passage(south_road, Passage { a: fork, b: south, meters: 100, width: :single })
  built.set_machine(miner, Machine { name: "Miner", stage: :cut, speed: 10, place: shop })
  built.set_machine(bolter, Machine { name: "Bolter", stage: :secure, speed: 25, place: shop })
  built.set_machine(rig, Machine { name: "Rig", stage: :extend, speed: 50, place: shop })
  built
}

// A day shift in the small mine, from 06:00.
pub fn sheet_of(orders: [(MachineId, PlaceId)], minutes: ShiftMinutes = 480) -> Worksheet {
  Worksheet {
    mine: small_mine(),
    shift: Shift { starts_at: 6 * 60, minutes },
    orders: orders.map(((machine, heading)) => job(machine, heading)),
  }
}
