// The mines that a planner can start from.
import ./cycle { Face, JobLengths, Stage, Tons }
import ./mine { Machine, MachineId, Meters, Mine, Passage, PassageId, Place, PlaceId, Spot, Width }
import ./order { Order }
import ./shift { Shift }
import ./worksheet { Worksheet }

const day_shift = Shift { starts_at: 6 * 60, minutes: 480 }

fn junction(name: mine.Name, x: Int, y: Int) -> Place { Place { name, spot: Spot { x, y } } }

fn heading(name: mine.Name, x: Int, y: Int, due: Stage, lengths: JobLengths, tons: Tons) -> Place {
  Place { name, spot: Spot { x, y }, face: Face { lengths, tons, due } }
}

fn passage(a: Int, b: Int, meters: Meters, width: Width = :single) -> Passage {
  Passage { a: PlaceId(a), b: PlaceId(b), meters, width }
}

const short_round = JobLengths { cut: 70, secure: 35, extend: 30 }
const long_round = JobLengths { cut: 100, secure: 45, extend: 40 }
const weak_roof = JobLengths { cut: 80, secure: 65, extend: 30 }

// Passages and machines refer to a place by its position here.
const places: List<Place> = [
  junction("Workshop", 90, 300),
  junction("Belt tip", 270, 300),
  junction("North split", 440, 190),
  junction("South split", 440, 410),
  junction("North bay", 690, 190),
  junction("South bay", 690, 410),
  heading("North 1", 400, 60, :cut, short_round, 420),
  heading("North 2", 730, 60, :secure, weak_roof, 450),
  heading("East 1", 920, 170, :cut, long_round, 680),
  heading("East 2", 920, 430, :extend, long_round, 640),
  heading("South 1", 400, 540, :cut, short_round, 380),
  heading("South 2", 730, 540, :secure, short_round, 440),
]

const passages: List<Passage> = [
  passage(0, 1, 120, width: :double),
  passage(1, 2, 150),
  passage(1, 3, 150),
  passage(2, 4, 200),
  passage(3, 5, 200, width: :double),
  passage(4, 5, 170),
  passage(2, 6, 80),
  passage(4, 7, 80),
  passage(4, 8, 140),
  passage(5, 9, 140),
  passage(3, 10, 80),
  passage(5, 11, 80),
]

const machines: List<Machine> = [
  Machine { name: "Miner 1", stage: :cut, speed: 12, place: PlaceId(1) },
  Machine { name: "Miner 2", stage: :cut, speed: 10, place: PlaceId(7) },
  Machine { name: "Bolter 1", stage: :secure, speed: 20, place: PlaceId(3) },
  Machine { name: "Rig 1", stage: :extend, speed: 30, place: PlaceId(0) },
]

fn build(all_places: [Place], all_passages: [Passage], all_machines: [Machine]) -> Mine {
  var built = Mine()
  {
    for id, each in all_places { built.set_place(PlaceId(id), each) }
    for id, each in all_passages { built.set_passage(PassageId(id), each) }
    for id, each in all_machines { built.set_machine(MachineId(id), each) }
  } catch _ {
    panic("the example is a valid mine")
  }

  built
}

// A panel of six headings, with each machine's first job already given out.
pub fn panel() -> Worksheet {
  orders = [(0, 6), (1, 8), (2, 7), (3, 9)].map(((machine, place)) => Order {
    machine: MachineId(machine),
    errand: :job(PlaceId(place)),
  })

  Worksheet { mine: build(places, passages, machines), shift: day_shift, orders }
}

// New machines all start at the Workshop, so it mustn't turn into a bend as the mine is drawn.
pub fn blank() -> Worksheet {
  workshop = Place { ..junction("Workshop", 200, 300), is_bay: true }
  Worksheet { mine: build([workshop], [], []), shift: day_shift }
}

expect panel().replay().entries.all(entry => entry.progress is :planned(_))
