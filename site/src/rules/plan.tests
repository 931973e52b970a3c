import ./mine { Machine, Passage, Place, Spot }
import ../testing/bent_mine { bent_mine, bent_sheet, corner, e1, east, w1, west }
import ../testing/building { down, job, move, starting_at, with_width }
import ../testing/models { held_from, is_a_bend, minutes_in_service }
import ../testing/plans { assignments, job_times, making_way, planned }
import ../testing/random_mine { all_moves, random_orders, random_plan }
import ../testing/small_mine {
  bolter, fork, main_road, miner, north, north_road, rig, shop, small_mine, south,
}

test "a whole cycle, with each machine backing out for the next" {
  orders = [(miner, north), (bolter, north), (rig, north), (miner, north)]
  plan = planned(small_mine(), orders)

  // The miner is out at 80 and the bolter in at 82, then out at 114 and the rig in at 115.
  expect job_times(plan) == [(15, 75), (82, 112), (115, 135), (141, 201)]
  second = assignments(small_mine(), orders)[1]
  expect making_way(second).map(it => (it.machine, it.to, it.start)) == [(miner, fork, 75)]
  expect second.journey().map(it => (it.to, it.start, it.end)) == [(fork, 10, 14), (north, 80, 82)]
  expect second.meters(plan.schedule.mine) == 150
}

test "a heading isn't cut again until it has been secured and extended" {
  expect planned(small_mine(), [(miner, north), (miner, north)]) fails Refusal.out_of_turn(:secure)
  expect planned(small_mine(), [(bolter, south), (miner, south)]) fails Refusal.out_of_turn(:extend)
}

// A second road would otherwise make a bend of the Shop, where all three machines start.
fn with_roomy_shop() -> Mine {
  var mine = small_mine()
  mine.set_place(shop, Place { ..mine.places[shop], is_bay: true })
  mine
}

test "a machine goes the long way round only if that beats waiting" {
  meters = each(300, 400)
  bend = PlaceId(9)
  var mine = with_roomy_shop()
  mine.set_place(bend, Place { name: "Bend", spot: Spot { x: 300, y: 400 } })
  mine.set_passage(PassageId(8), Passage { a: shop, b: bend, meters: meters / 2, width: :single })
  mine.set_passage(PassageId(9), Passage { a: bend, b: fork, meters: meters / 2, width: :single })

  // By the main road, the bolter would wait for the miner and reach the fork at 14.
  journey = assignments(mine, [(miner, north), (bolter, south)])[1].journey()
  at_fork = journey.first_where(drive => drive.to == fork)?.end
  expect (journey[0].start, at_fork) == if meters == 300 { (0, some(12)) } else { (10, some(14)) }
}

test "of two routes that arrive together, the shorter is taken" {
  bend = PlaceId(9)
  var mine = with_roomy_shop()
  mine.set_place(bend, Place { name: "Bend", spot: Spot { x: 300, y: 400 } })
  mine.set_passage(PassageId(8), Passage { a: shop, b: bend, meters: 45, width: :single })
  mine.set_passage(PassageId(9), Passage { a: bend, b: fork, meters: 45, width: :single })
  cut = assignments(mine, [(miner, north)])[0]
  expect cut.start() == 15 and cut.meters(mine) == 140
}

test "an assignment begins when the machine in the way backs out, if that comes first" {
  var mine = small_mine()
  mine.set_machine(bolter, Machine { ..mine.machines[bolter], delay: 100 })
  expect assignments(mine, [(miner, north), (bolter, north)]).map(it => it.sets_off_at()) == [0, 75]
}

test "a heading is never used as a way through" {
  var mine = with_width(small_mine(), main_road, :closed)
  mine.set_passage(PassageId(9), Passage { a: shop, b: north, meters: 10, width: :double })
  expect planned(mine, [(bolter, south)]) fails Refusal.no_way_there
}

test "a machine that's already at the face starts at once" {
  expect job_times(planned(starting_at(small_mine(), miner, north), [(miner, north)])) == [(0, 60)]
}

test "a machine that can't get out keeps the heading from the next" {
  mine = with_width(starting_at(small_mine(), rig, north), north_road, :closed)
  expect planned(mine, [(miner, north)]) fails Refusal.trapped(rig)
}

test "a job has to start before the shift ends" {
  orders = [(miner, north), (bolter, north)]
  expect planned(small_mine(), orders, minutes: 82) fails Refusal.too_late
  expect job_times(planned(small_mine(), orders, minutes: 83))[1] == (82, 112)
}

test "an order needs a machine and a heading that exist" {
  expect planned(small_mine(), [(miner, fork)]) fails Refusal.unknown
  expect planned(small_mine(), [(MachineId(9), north)]) fails Refusal.unknown
}

test "the candidates pair each heading with the machines for its next job" {
  orders = planned(small_mine(), [(bolter, south)]).candidates()
  expect orders == [job(miner, north), job(rig, south)]
}

fn drives(steps: [Step]) -> List<(PlaceId, Int, Int)> { steps.map(it => (it.to, it.start, it.end)) }

test "a move sets off once its machine's job is over, and the next journey starts where it ends" {
  before = planned(small_mine(), [(miner, north), (bolter, south), (rig, south)])
  away = before.assigning(move(miner, shop))
  expect drives(away.assignment.journey()) == [(fork, 75, 80), (shop, 80, 90)]

  // The move's drives are no part of the next job's journey, whichever machine that's for.
  cut = away.plan.assigning(job(miner, south))
  expect drives(cut.assignment.journey()) == [(fork, 90, 100), (south, 100, 110)]
  expect cut.plan.schedule.steps == away.plan.schedule.steps + cut.assignment.steps
  secure = away.plan.assigning(job(bolter, north)).assignment
  expect making_way(secure).is_empty() and drives(secure.journey()) == [(north, 80, 82)]
}

test "a move to where the machine would be is refused, even if it only backed out to there" {
  plan = planned(small_mine(), [(miner, north), (bolter, north)])
  expect plan.adding(move(rig, shop)) fails Refusal.already_there
  expect plan.adding(move(miner, fork)) fails Refusal.already_there
  expect plan.adding(move(rig, fork)).adding(move(rig, fork)) fails Refusal.already_there
  expect plan.assigning(move(miner, shop)).assignment.end() == 90
}

test "a move needs a machine, a junction that isn't a bend, and an open way" {
  plan = planned(with_width(small_mine(), main_road, :closed), [])
  for order in [move(MachineId(9), fork), move(miner, PlaceId(9)), move(miner, north)] {
    expect plan.adding(order) fails Refusal.unknown
  }

  expect plan.adding(move(miner, fork)) fails Refusal.no_way_there
  expect planned(bent_mine(), []).adding(move(miner, corner)) fails Refusal.to_a_bend
}

test "a machine that starts at a bend blocks a move, until it has been moved itself" {
  plan = planned(starting_at(bent_mine(), rig, corner), [])
  expect plan.adding(move(bolter, east)) fails Refusal.blocked(rig)
  cleared = plan.adding(move(rig, west))
  expect drives(cleared.assigning(move(bolter, east)).assignment.journey())
    == [(corner, 10, 20), (east, 20, 30)]
  expect cleared.assigning(job(bolter, e1)).assignment.start() == 35
}

test "a move can arrive just as the shift ends, but no later, and other jobs can follow it" {
  expect planned(small_mine(), [(miner, north)], minutes: 89)
    .adding(move(miner, shop)) fails Refusal.too_late
  away = planned(small_mine(), [(miner, north)], minutes: 90).assigning(move(miner, shop))
  expect away.assignment.end() == 90
  expect job_times(away.plan.adding(job(bolter, south)))[1] == (18, 58)
}

test "a machine can't be moved after a job that's still running, or while it's stopped all shift" {
  expect planned(small_mine(), [(miner, north)], minutes: 60)
    .adding(move(miner, fork)) fails Refusal.too_late
  expect planned(small_mine(), [], downtime: [down(:machine(rig), 0, 480)])
    .adding(move(rig, fork)) fails Refusal.too_late
}

// The places that open passages lead to from `origin`, going on only from junctions.
fn within_reach(mine: Mine, origin: PlaceId, shut: [PassageId]) -> List<PlaceId> {
  var found: List<PlaceId> = [origin]
  for _ in 0..mine.places.size {
    for id, passage in mine.passages {
      if shut.has(id) { continue }
      for (from, to) in [(passage.a, passage.b), (passage.b, passage.a)] {
        is_way_on = found.has(from) and (from == origin or mine.places[from].face is none)
        if is_way_on and passage.width != :closed and not found.has(to) { found.push(to) }
      }
    }
  }

  found
}

fn parked_machines(schedule: Schedule) -> List<MachineId> {
  schedule.mine.machines.keys().filter(id => is_a_bend(schedule.mine, schedule.place_of(id)))
}

// Whether the machine could get to one of the goals, if just those that are `parked` held a
// stretch.
fn has_way(schedule: Schedule, machine: MachineId, goals: [PlaceId], parked: [MachineId]) -> Bool {
  shut = parked
    .filter(id => id != machine)
    .flat_map(id => held_from(schedule.mine, schedule.place_of(id)))
  within_reach(schedule.mine, schedule.place_of(machine), shut).any(place => goals.has(place))
}

// The machine that's named has to be one that makes a difference.
fn expect_blocked(plan: Plan, order: Order, mover: MachineId, goals: [PlaceId]) {
  parked = parked_machines(plan.schedule)
  var count = 0
  while has_way(plan.schedule, mover, goals, parked[..count + 1]) { count += 1 }
  named = parked[count]
  expect plan.adding(order) fails Refusal.blocked(named)
}

fn is_resumed_after_a_whole_shift(plan: Plan, order: Order) -> Bool {
  schedule = plan.schedule
  schedule.mine.machines[order.machine].place == order.place()
    and (schedule.mine.face(order.place())?.minutes_done else 0) > 0
    and minutes_in_service(schedule.downtime, order.machine, plan.minutes) == 0
}

// A long stop or closure can push the job out of even the longer shift.
fn starts_too_late(longer: Plan, order: Order, minutes: Int) -> Bool {
  tried = longer.assigning(order) catch :too_late { return not longer.schedule.downtime.is_empty() }
  tried.assignment.start() >= minutes
}

// `taken` has the orders that the plan was made from.
fn expect_no_needless_refusal(plan: Plan, taken: [Order]) {
  (schedule, mine) = (plan.schedule, plan.schedule.mine)
  var longer = Plan(mine, 720, schedule.downtime)
  for order in taken { longer = longer.adding(order) }
  parked = parked_machines(schedule)
  stops = mine.junctions().filter(place => not is_a_bend(mine, place))
  for order in plan.candidates() {
    occupant = schedule.machine_at(order.place()) else order.machine
    if occupant != order.machine and not has_way(schedule, occupant, stops, []) {
      expect plan.adding(order) fails Refusal.trapped(occupant)
    } else if occupant != order.machine and not has_way(schedule, occupant, stops, parked) {
      expect_blocked(plan, order, occupant, stops)
    } else if not has_way(schedule, order.machine, [order.place()], []) {
      expect plan.adding(order) fails Refusal.no_way_there
    } else if not has_way(schedule, order.machine, [order.place()], parked) {
      expect_blocked(plan, order, order.machine, [order.place()])
    } else if is_resumed_after_a_whole_shift(plan, order) {
      expect plan.assigning(order).assignment.journey().is_empty()
    } else if starts_too_late(longer, order, plan.minutes) {
      expect plan.adding(order) fails Refusal.too_late
    } else {
      expect plan.adding(order).schedule == longer.adding(order).schedule
    }
  }
}

// The proofs would all hold of a plan that refused everything.
test "an order that's in turn is only refused if there's no way, or no time" (seed: u32) {
  (plan, taken) = random_orders(seed, 8, each(false, true), each(false, true))
  expect_no_needless_refusal(plan, taken)
}

// Generated mines seldom have this.
test "a part-done job isn't refused for being paused all shift, even after another's move" {
  sheet = bent_sheet([(miner, w1)], [down(:machine(miner), 45, 150)], minutes: 60).next_shift()
  plan = Plan(sheet.mine, 60, sheet.downtime)
  expect_no_needless_refusal(plan, [])
  expect_no_needless_refusal(plan.adding(move(rig, east)), [move(rig, east)])
}

test "a move that has no way says whether a machine at a bend is why" (seed: u32) {
  plan = random_plan(seed, 4, has_moves: true)
  schedule = plan.schedule
  for order in all_moves(schedule.mine) {
    if is_a_bend(schedule.mine, order.place()) { continue }
    if not has_way(schedule, order.machine, [order.place()], []) {
      expect plan.adding(order) fails Refusal.no_way_there
    } else if not has_way(schedule, order.machine, [order.place()], parked_machines(schedule)) {
      expect_blocked(plan, order, order.machine, [order.place()])
    }
  }
}
