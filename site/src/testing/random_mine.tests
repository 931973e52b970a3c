// Mines and plans of any shape, built from generated numbers. They're small, so that machines often
// want the same passage.
import random
import ../rules/cycle { Face, JobLengths, Stage }
import ../rules/downtime { Downtime, Subject }
import ../rules/mine { Machine, MachineId, Mine, Passage, PassageId, Place, PlaceId, Spot, Width }
import ../rules/order { Order }
import ../rules/plan { Plan }
import ../rules/shift { Shift }
import ../rules/worksheet { Worksheet }
import ./building { job, move }

const widths = [Width.single, :single, :single, :single, :single, :double, :double, :closed]

pub fn random_mine(seed: u32) -> Mine {
  var dice = random.new(seed), built = Mine()
  junctions = 2 + dice.below(4)
  places = junctions + 2 + dice.below(4)

  for number in 0..places {
    lengths = JobLengths {
      cut: 10 + dice.below(60),
      secure: 10 + dice.below(40),
      extend: 10 + dice.below(20),
    }

    face = Face {
      lengths,
      tons: 1 + dice.below(500),
      due: Stage.all[dice.below(3)],
      minutes_done: dice.below(10),
    }

    built.set_place(PlaceId(number), Place {
      name: "Place {number}",
      spot: Spot { x: 0, y: 0 },
      face: if number < junctions { none } else { face },
    })
  }

  // Each place is joined to an earlier junction, and then a few more passages make loops.
  for number in 1..places + dice.below(6) {
    a = PlaceId(if number < places { number } else { dice.below(places) })
    b = PlaceId(dice.below(min(number, junctions)))
    if a == b { continue }
    built.set_passage(PassageId(number), Passage {
      a,
      b,
      meters: 1 + dice.below(200),
      width: widths[dice.below(widths.size)],
    }) catch :already_joined {
      continue
    }
  }

  // A few passages get a corner, which is a bend if they're single-width and it has no bay.
  for number in places..places + dice.below(4) {
    id = copy built.passages.key_at(dice.below(built.passages.size))
    (passage, corner) = (copy built.passages[id], PlaceId(number))
    built.set_place(corner, Place {
      name: "Place {number}",
      spot: Spot { x: 0, y: 0 },
      is_bay: dice.below(5) == 0,
    })

    built.set_passage(id, Passage { ..passage, b: corner })
    built.set_passage(PassageId(100 + number), Passage {
      ..passage,
      a: corner,
      meters: 1 + dice.below(100),
    })
  }

  for number in 0..3 + dice.below(4) {
    machine = Machine {
      name: "Machine {number}",
      stage: Stage.all[number % 3],
      speed: 5 + dice.below(30),
      place: PlaceId(dice.below(if dice.below(3) == 0 { built.places.size } else { places })),
      delay: dice.below(2) * dice.below(40),
    }

    built.set_machine(MachineId(number), machine) catch :heading_taken { continue }
  }

  built
}

// Stops and closures for a shift of 240 minutes. Most come early, while machines are on the move,
// and a few outlast the shift.
fn random_downtime(seed: u32, mine: Mine) -> List<Downtime> {
  var dice = random.new(seed ^ 0x5eed)
  List.filled_by(1 + dice.below(8), _ => {
    subject: Subject = match dice.below(5) {
      0 => :all_machines
      1 | 2 => :machine(mine.machines.key_at(dice.below(mine.machines.size)))
      else => :passage(mine.passages.key_at(dice.below(mine.passages.size)))
    }

    Downtime {
      subject,
      start: dice.below([1, 30, 90, 240][dice.below(4)]),
      minutes: 1 + dice.below(if dice.below(10) == 0 { 600 } else { 40 }),
      is_every_shift: dice.below(4) == 0,
    }
  })
}

pub fn all_moves(mine: Mine) -> List<Order> {
  mine.machines.keys().flat_map(machine => mine.junctions().map(place => move(machine, place)))
}

// A plan of up to `tries` orders that were picked blindly, and the orders that it took.
pub fn random_orders(
  seed: u32,
  tries: Int,
  has_downtime: Bool,
  has_moves: Bool,
) -> (Plan, List<Order>) {
  mine = random_mine(seed)
  var dice = random.new(seed), taken = List<Order>()
  var so_far = Plan(mine, 240, if has_downtime { random_downtime(seed, mine) } else { [] })
  for _ in 0..tries {
    orders = if has_moves and dice.below(2) == 0 { all_moves(mine) } else { so_far.candidates() }
    if orders.is_empty() { continue }
    order = orders[dice.below(orders.size)]
    so_far = so_far.adding(order) catch _ { continue }
    taken.push(order)
  }

  (so_far, taken)
}

pub fn random_plan(
  seed: u32,
  tries: Int,
  has_downtime: Bool = false,
  has_moves: Bool = false,
) -> Plan {
  random_orders(seed, tries, has_downtime, has_moves).0
}

// A worksheet with the orders of such a plan, and a few more slipped in that may well stall.
pub fn random_sheet(
  seed: u32,
  tries: Int,
  has_downtime: Bool = false,
  has_moves: Bool = false,
) -> Worksheet {
  (plan, taken) = random_orders(seed, tries, has_downtime, has_moves)
  mine = plan.schedule.mine
  var dice = random.new(seed), orders = copy taken
  for _ in 0..dice.below(3) {
    orders.insert(
      dice.below(orders.size + 1),
      job(
        mine.machines.key_at(dice.below(mine.machines.size)),
        mine.headings()[dice.below(mine.headings().size)],
      ),
    )
  }

  if has_moves {
    moves = all_moves(mine)
    orders.insert(dice.below(orders.size + 1), moves[dice.below(moves.size)])
  }

  Worksheet {
    mine,
    shift: Shift { starts_at: 0, minutes: plan.minutes },
    orders,
    downtime: plan.schedule.downtime,
  }
}
