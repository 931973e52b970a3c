// A mine that fills the board and the map, and takes a while to plan.
import ../rules/cycle { Face, JobLengths, Stage }
import ../rules/mine { Machine, MachineId, Mine, Passage, PassageId, Place, PlaceId, Spot }
import ../rules/plan { ShiftMinutes }
import ../rules/worksheet { Worksheet }
import ./small_mine { sheet_of }

// Two roads of eight junctions with a crosscut at each, sixteen headings, and nine machines.
pub fn large_mine() -> Mine {
  var built = Mine()
  for number in 0..16 {
    (column, row) = (number / 2, number % 2)
    lengths = JobLengths { cut: 70 + number * 2, secure: 55 - number, extend: 30 + column }
    face = Face { lengths, tons: 400 + number * 15, due: Stage.all[number % 3] }
    (junction, heading) = (PlaceId(number), PlaceId(100 + number))
    x = 60 + column * 125
    built.set_place(junction, Place { name: "J{number}", spot: Spot { x, y: 220 + row * 160 } })
    built.set_place(heading, Place {
      name: "Room {number}",
      spot: Spot { x, y: 70 + row * 460 },
      face,
    })

    built.set_passage(PassageId(number), Passage {
      a: junction,
      b: heading,
      meters: 80,
      width: :single,
    })

    for back in [2, 1] {
      if number < back or back == 1 and row == 0 { continue }
      built.set_passage(PassageId(100 * back + number), Passage {
        a: junction,
        b: PlaceId(number - back),
        meters: 60,
        width: :single,
      })
    }
  }

  for number in 0..9 {
    stage = Stage.all[number % 3]
    built.set_machine(MachineId(number), Machine {
      name: "{stage.machine} {number / 3 + 1}",
      stage,
      speed: 12 + number % 3 * 8,
      place: PlaceId(number),
    })
  }

  built
}

// A day shift there from 06:00, with nothing planned.
pub fn large_sheet(minutes: ShiftMinutes) -> Worksheet {
  Worksheet { ..sheet_of([], minutes: minutes), mine: large_mine() }
}
