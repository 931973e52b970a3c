import ./random_mine { random_sheet }
import ./small_mine { bolter, miner, north, north_road, rig, sheet_of, south, with_width }

fn pairs(sheet: Worksheet) -> List<(mine.MachineId, PlaceId)> {
  sheet.orders.map(order => (order.machine, order.heading))
}

fn starts(sheet: Worksheet) -> List<Int?> {
  sheet.replay().entries
    .map(entry => if entry.progress is :planned(it) { some(it.job.start) } else { none })
}

test "closing a passage stalls the orders behind it, and the others move up" {
  var sheet = sheet_of([(miner, north), (bolter, south), (bolter, north)])
  expect starts(sheet) == [15, 18, 82]
  sheet.mine = with_width(sheet.mine, north_road, :closed)
  expect starts(sheet) == [none, 8, none]
  expect sheet.replay().entries[2]
    == Entry { order: sheet.orders[2], turn: 1, progress: :stalled(:out_of_turn(:cut)) }
}

test "an order that's added to a worksheet leaves every earlier entry as it was" (seed: u32) {
  var sheet = random_sheet(seed, 12)
  all = sheet.replay().entries
  while sheet.orders.pop() is not none { expect sheet.replay().entries == all[..sheet.orders.size] }
}

test "canceling a job cancels what follows it at that heading, and nothing else" {
  var sheet =
    sheet_of([(miner, north), (bolter, north), (bolter, south), (rig, north), (miner, north)])
  sheet.cancel_order(1)
  expect pairs(sheet) == [(miner, north), (bolter, south)]
}

test "canceling a stalled order leaves the heading's other jobs" {
  var sheet = sheet_of([(rig, north), (miner, north)])
  sheet.cancel_order(0)
  expect pairs(sheet) == [(miner, north)]
}

test "an order that's moved up gets the passage first, but can't jump its cycle" {
  var sheet = sheet_of([(miner, north), (bolter, south), (bolter, north)])
  sheet.move_order(1, 0)
  expect starts(sheet) == [8, 19, 86]
  expect sheet.move_order(2, 0) fails WouldStall { refusal: :out_of_turn(:cut), .. }
}

test "an order can't be moved up if that would push another out of the shift" {
  var sheet = sheet_of([(miner, north), (bolter, north), (bolter, south)], minutes: 83)
  expect sheet.move_order(2, 0) fails WouldStall { refusal: :too_late, .. }
  expect starts(sheet) == [15, 82, none]
}

test "an order that was stalled anyway doesn't stop others from being moved" {
  var sheet = sheet_of([(rig, north), (miner, north), (bolter, south)])
  sheet.move_order(2, 1)
  expect starts(sheet) == [none, 8, 19]
}

test "a removed machine takes its orders with it" {
  var sheet = sheet_of([(miner, north), (bolter, south)])
  sheet.mine.remove_machine(miner)
  sheet.drop_unknown_orders()
  expect pairs(sheet) == [(bolter, south)]
}

test "the next shift starts when this one ends, with the unfinished jobs" {
  next = sheet_of([(miner, north), (bolter, south)], minutes: 60).next_shift()
  expect next.shift.hours() == "07:00–08:00"
  expect pairs(next) == [(miner, north)] and starts(next) == [0]
}

test "each job that's left running goes on at the next shift's first minute, to its end" (
  seed: u32,
) {
  var sheet = random_sheet(seed, 20)
  sheet.shift.minutes = 60
  running = sheet.replay().plan.assignments().map(it => it.job).filter(job => job.end > 60)
  expect sheet.next_shift().replay().plan.schedule.steps
    == running.map(job => Step { ..job, start: 0, end: job.end - 60 })
}

test "cards that haven't been arranged come last" {
  expect Worksheet { ..sheet_of([]), card_order: [PlaceId(9), south] }.cards() == [south, north]
}
