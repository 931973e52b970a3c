import ./yields
import ../testing/bent_mine { bent_sheet, east, east_road, interrupted_hour, w1, w1_road, w2 }
import ../testing/building { down, followed_by, job, move, starting_at, with_width }
import ../testing/models { minutes_in_service }
import ../testing/plans { job_times, jobs_in, making_way }
import ../testing/random_mine { random_sheet }
import ../testing/small_mine { bolter, fork, miner, north, north_road, rig, sheet_of, shop, south }

fn pairs(sheet: Worksheet) -> List<(mine.MachineId, PlaceId)> {
  sheet.orders.map(order => (order.machine, order.place()))
}

fn starts(sheet: Worksheet) -> List<Int?> {
  sheet.replay().entries
    .map(entry => if entry.progress is :planned(it) { some(it.start()) } else { none })
}

test "closing a passage stalls the orders behind it, and the others move up" {
  var sheet = sheet_of([(miner, north), (bolter, south), (bolter, north)])
  expect starts(sheet) == [15, 18, 82]
  sheet.mine = with_width(sheet.mine, north_road, :closed)
  expect starts(sheet) == [none, 8, none]
  expect sheet.replay().entries[2]
    == Entry { order: sheet.orders[2], turn: 0, progress: :stalled(:out_of_turn(:cut)) }
}

test "an order that's added to a worksheet leaves every earlier entry as it was" (seed: u32) {
  var sheet = random_sheet(seed, 12, has_downtime: each(false, true), has_moves: each(false, true))
  all = sheet.replay().entries
  while sheet.orders.pop() is not none { expect sheet.replay().entries == all[..sheet.orders.size] }
}

test "the entries have each of the plan's steps once, under the order that it's for" (seed: u32) {
  replay = random_sheet(seed, 12, has_downtime: each(false, true), has_moves: true).replay()
  var steps = List<Step>()
  for entry in replay.entries {
    :planned(it) = entry.progress else continue
    steps.extend(making_way(it))
    own = it.journey() + if entry.order.errand is :job(_) { [it.last_step()][..] } else { [] }
    expect own.all(step => step.machine == entry.order.machine)
      and own.last()?.to == entry.order.place()
    steps.extend(own)
  }

  expect steps == replay.plan.schedule.steps
}

test "canceling a job cancels what follows it at that heading, and nothing else" {
  var sheet =
    sheet_of([(miner, north), (bolter, north), (bolter, south), (rig, north), (miner, north)])
  sheet.cancel_order(1)
  expect pairs(sheet) == [(miner, north), (bolter, south)]
}

test "canceling a stalled order leaves the heading's other jobs" {
  var sheet = sheet_of([(rig, north), (miner, north)])
  sheet.cancel_order(0)
  expect pairs(sheet) == [(miner, north)]
}

test "an order that's moved up gets the passage first, but can't jump its cycle" {
  var sheet = sheet_of([(miner, north), (bolter, south), (bolter, north)])
  sheet.reorder(1, 0)
  expect starts(sheet) == [8, 19, 86]
  expect sheet.reorder(2, 0) fails WouldStall { refusal: :out_of_turn(:cut), .. }
}

test "an order can't be moved up if that would push another out of the shift" {
  var sheet = sheet_of([(miner, north), (bolter, north), (bolter, south)], minutes: 83)
  expect sheet.reorder(2, 0) fails WouldStall { refusal: :too_late, .. }
  expect starts(sheet) == [15, 82, none]
}

test "an order that was stalled anyway doesn't stop others from being moved" {
  var sheet = sheet_of([(rig, north), (miner, north), (bolter, south)])
  sheet.reorder(2, 1)
  expect starts(sheet) == [none, 8, 19]
}

test "a removed machine takes its orders with it" {
  var sheet = sheet_of([(miner, north), (bolter, south)])
  sheet.mine.remove_machine(miner)
  sheet.drop_unknown()
  expect pairs(sheet) == [(bolter, south)]
}

test "canceling a move cancels nothing else, and canceling a job cancels no move" {
  moves = [move(rig, fork), move(rig, shop), move(rig, fork), move(miner, fork)]
  var sheet = followed_by(sheet_of([(miner, north)]), moves + [job(bolter, north)])
  expect sheet.replay().entries.map(entry => entry.turn) == [0, 0, 0, 1, 0, 0]
  sheet.cancel_order(1)
  expect sheet.orders[1..4] == moves[1..] and sheet.orders.size == 5
  expect sheet.replay().entries[1].progress == :stalled(:already_there)
  sheet.cancel_order(0)
  expect sheet.orders == moves[1..]
}

test "orders can't be put in an order that would stall a move" {
  var sheet = followed_by(sheet_of([(miner, north)]), [move(miner, shop)])
  (from, to) = each((1, 0), (0, 1))
  expect sheet.reorder(from, to) fails WouldStall { refusal: :already_there, .. }
}

test "a removed machine or junction takes its moves with it, and no others" {
  var sheet = followed_by(sheet_of([]), [move(rig, fork), move(rig, shop), move(miner, shop)])
  sheet.mine.remove_machine(miner)
  sheet.drop_unknown()
  expect sheet.orders == [move(rig, fork), move(rig, shop)]
  sheet.mine.remove_place(fork)
  sheet.drop_unknown()
  expect sheet.orders == [move(rig, shop)]
}

test "a job that's paused for a whole shift stays planned, and its machine's move is flagged" {
  var sheet = bent_sheet([(miner, w1)], [down(:machine(miner), 45, 150)], minutes: 60).next_shift()
  at = each(0, 1)
  sheet.orders.insert(at, move(miner, east))
  sheet.orders.push(move(rig, east))
  expect sheet.replay().entries[at].progress == :stalled(:too_late)
  expect sheet.replay().entries[1 - at].progress is :planned(_)
  next = sheet.next_shift()
  expect pairs(next) == [(miner, w1)]
  expect (next.mine.machines[miner].place, next.mine.machines[rig].place) == (w1, east)
}

test "the next shift starts when this one ends, with the unfinished jobs" {
  next = sheet_of([(miner, north), (bolter, south)], minutes: 60).next_shift()
  expect next.shift.hours() == "07:00–08:00"
  expect pairs(next) == [(miner, north)] and starts(next) == [0]
}

test "each job that's left running goes on at the next shift's first minute, to its end" (
  seed: u32,
) {
  var sheet = random_sheet(seed, 20, has_moves: each(false, true))
  sheet.shift.minutes = 60
  running = jobs_in(sheet.replay().plan).filter(job => job.end > 60)
  expect sheet.next_shift().replay().plan.schedule.steps
    == running.map(job => Step { ..job, start: 0, end: job.end - 60 })
}

test "cards that haven't been arranged come last" {
  expect Worksheet { ..sheet_of([]), card_order: [PlaceId(9), south] }.cards() == [south, north]
}

fn spans(sheet: Worksheet) -> List<Text> {
  sheet.downtime.map(it => sheet.shift.span(it.start, it.end()))
}

test "what's left of a stop opens the next shift, and one for every shift comes back" {
  first = interrupted_hour()
  second = first.next_shift()
  third = second.next_shift()
  expect spans(second) == ["07:00–07:15", "07:25–07:30"] and spans(third) == ["08:25–08:30"]
  expect second.downtime[0] == down(:machine(miner), 0, 15)
  expect [first, second, third].map(it => yields.tons(it.replay().plan)) == [75, 200, 25]
  expect job_times(third.replay().plan) == [(0, 5)]
}

test "a closure for every shift that runs over is handed on twice, once as a one-off" {
  closure = Downtime { ..down(:passage(east_road), 50, 20), reason: "Belt", is_every_shift: true }
  rest = Downtime { ..down(:passage(east_road), 0, 10), reason: "Belt" }
  next = bent_sheet([], [closure, down(:all_machines, 50, 10)], minutes: 60).next_shift()
  expect next.downtime == [rest, closure] and next.next_shift().downtime == [rest, closure]
}

test "a stop that's ignored leaves nothing over, and only comes back if it's for every shift" {
  meal = Downtime { ..down(:all_machines, 60, 30), is_every_shift: true }
  next = bent_sheet([], [meal, down(:all_machines, 60, 90)], minutes: 60).next_shift()
  expect next.downtime == [meal] and next.replay().plan.schedule.downtime.is_empty()
}

test "a job that's paused for whole shifts is still running, and goes on afterwards" {
  var sheet = bent_sheet([(miner, w1)], [down(:machine(miner), 45, 150)], minutes: 60)
  for (tons, running) in [(100, 1), (0, 1), (0, 1), (200, 0)] {
    plan = sheet.replay().plan
    expect yields.tons(plan) == tons and outcome.still_running(plan, :cut) == running
    sheet = sheet.next_shift()
  }

  expect sheet.mine.face(w1)?.due == :secure and sheet.orders.is_empty()
}

test "a job that hasn't been begun is flagged if its machine is stopped for the whole shift" {
  var sheet = bent_sheet([(miner, w2)], [down(:machine(miner), 0, 480)])
  sheet.mine = starting_at(sheet.mine, miner, w2)
  expect sheet.replay().entries[0].progress == :stalled(:too_late)
}

test "a removed machine, passage or place takes its stops or closures with it" {
  kept = [down(:all_machines, 0, 5), down(:machine(rig), 0, 5), down(:passage(w1_road), 0, 5)]
  var sheet = bent_sheet([], kept + [down(:machine(miner), 0, 5), down(:passage(east_road), 0, 5)])
  sheet.mine.remove_machine(miner)
  if each(true, false) {
    sheet.mine.remove_passage(east_road)
  } else {
    sheet.mine.remove_place(east)
  }

  sheet.drop_unknown()
  expect sheet.downtime == kept
}

test "however stops and shifts split a job, it gets all its minutes and its tons" (seed: u32) {
  var sheet = random_sheet(seed, 20, has_downtime: true)
  sheet.shift.minutes = 60
  first = sheet.replay().plan
  for running in jobs_in(first).filter(it => it.end > 60) {
    face = next_shift.face_at_end(first, running.to)
    var left = face.lengths.of_stage(face.due) - face.minutes_done, tons = 0
    var later = sheet.next_shift()

    // A stop that's for every shift may never let the job finish.
    for _ in 0..12 {
      if left <= 0 { break }
      plan = later.replay().plan
      left -= minutes_in_service(later.downtime, running.machine, 60)
      tons += yields.tons_from(plan, running.to)
      later = later.next_shift()
      expect later.orders.has(job(running.machine, running.to)) == (left > 0)
      now = later.mine.face(running.to) else panic("it's a heading")
      if left > 0 {
        expect now.due == face.due and now.lengths.of_stage(now.due) - now.minutes_done == left
      } else {
        expect now.due == face.due.next() and tons == yields.tons_ready(face)
      }
    }
  }
}
