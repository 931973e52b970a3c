import ./cycle { Face }
import ./mine { Machine, Passage, Place }
import ../testing/building { starting_at }
import ../testing/small_mine {
  bolter, fork, main_road, miner, north, north_road, rig, shop, small_mine, south, south_road,
}

fn times(schedule: Schedule) -> List<(Int, Int)> {
  schedule.steps.map(step => (step.start, step.end))
}

test "a job starts when the last passage of its journey has been driven" {
  var schedule = Schedule(small_mine())
  expect schedule.work(miner) is none
  expect schedule.drive(miner, main_road) and schedule.drive(miner, north_road)
  expect schedule.work(miner) is not none
  expect times(schedule) == [(0, 10), (10, 15), (15, 75)]
  expect schedule.due_at(north) == :secure and schedule.work(miner) is none
}

test "a machine waits for one that's coming the other way, unless the passage is double-width" {
  var mine = starting_at(small_mine(), bolter, fork)
  var schedule = Schedule(mine)
  expect schedule.drive(miner, main_road) and schedule.drive(bolter, main_road)
  expect times(schedule) == [(0, 10), (10, 14)]

  mine.set_passage(main_road, Passage { ..mine.passages[main_road], width: :double })
  schedule = Schedule(mine)
  expect schedule.drive(miner, main_road) and schedule.drive(bolter, main_road)
  expect times(schedule) == [(0, 10), (0, 4)]
}

test "a machine slips through ahead of another only if it will be out in time" {
  delay = each(3, 4)
  var mine = small_mine()
  mine.set_machine(miner, Machine { ..mine.machines[miner], delay })
  var schedule = Schedule(mine)
  expect schedule.drive(miner, main_road) and schedule.drive(bolter, main_road)
  expect times(schedule)[1] == if delay == 4 { (0, 4) } else { (13, 17) }
}

test "nobody drives into a heading until the machine in it has come out" {
  var schedule = Schedule(starting_at(starting_at(small_mine(), miner, north), bolter, fork))
  expect schedule.work(miner) is not none
  expect not schedule.drive(bolter, north_road)
  expect schedule.drive(miner, north_road) and schedule.drive(bolter, north_road)
  expect times(schedule) == [(0, 60), (60, 65), (65, 67)]
}

test "a passage that's closed or starts elsewhere can't be driven" {
  var mine = small_mine()
  mine.set_passage(main_road, Passage { ..mine.passages[main_road], width: :closed })
  var schedule = Schedule(mine)
  expect not schedule.drive(rig, main_road) and not schedule.drive(rig, south_road)
  expect schedule.place_of(rig) == shop
}

test "a job that the last shift began takes only the minutes that are left" {
  var mine = starting_at(small_mine(), bolter, south)
  face = Face { ..(mine.face(south) else panic("South is a heading")), minutes_done: 15 }
  mine.set_place(south, Place { ..mine.places[south], face })
  var schedule = Schedule(mine)
  expect schedule.work(bolter)?.end == 25
}
