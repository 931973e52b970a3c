// Mines and plans of any shape, built from generated numbers. They're small, so that machines often
// want the same passage.
import random
import ./cycle { Face, JobLengths, Stage }
import ./mine { Machine, MachineId, Mine, Passage, PassageId, Place, PlaceId, Spot, Width }
import ./plan { Plan }

const widths = [Width.single, :single, :single, :single, :single, :double, :double, :closed]

pub fn random_mine(seed: u32) -> Mine {
  var dice = random.new(seed), built = Mine()
  junctions = 2 + dice.below(4)
  places = junctions + 2 + dice.below(4)

  for number in 0..places {
    lengths = JobLengths {
      cut: 10 + dice.below(60),
      secure: 10 + dice.below(40),
      extend: 10 + dice.below(20),
    }

    face = Face {
      lengths,
      tons: 1 + dice.below(500),
      due: Stage.all[dice.below(3)],
      minutes_done: dice.below(10),
    }

    built.set_place(PlaceId(number), Place {
      name: "Place {number}",
      spot: Spot { x: 0, y: 0 },
      face: if number < junctions { none } else { face },
    })
  }

  // Each place is joined to an earlier junction, and then a few more passages make loops.
  for number in 1..places + dice.below(4) {
    a = PlaceId(if number < places { number } else { dice.below(places) })
    b = PlaceId(dice.below(min(number, junctions)))
    if a == b { continue }
    built.set_passage(PassageId(number), Passage {
      a,
      b,
      meters: 1 + dice.below(200),
      width: widths[dice.below(widths.size)],
    })
  }

  for number in 0..3 + dice.below(4) {
    machine = Machine {
      name: "Machine {number}",
      stage: Stage.all[number % 3],
      speed: 5 + dice.below(30),
      place: PlaceId(dice.below(places)),
      delay: dice.below(2) * dice.below(40),
    }

    built.set_machine(MachineId(number), machine) catch :heading_taken { continue }
  }

  built
}

// A plan of up to `tries` orders that were picked blindly.
pub fn random_plan(seed: u32, tries: Int) -> Plan {
  var dice = random.new(seed), so_far = Plan(random_mine(seed), 240)
  for _ in 0..tries {
    orders = so_far.candidates()
    if orders.is_empty() { break }
    so_far = so_far.adding(orders[dice.below(orders.size)]) catch _ { continue }
  }

  so_far
}
