import ./outcome { outcome_of }
import ./yields { tons }
import ../testing/building { job }
import ../testing/plans { planned }
import ../testing/small_mine { miner, north, rig, small_mine }

test "a cut that the shift's end interrupts is shared with the next shift" {
  // The cut runs from 15 to 75, so this shift has 45 of its 60 minutes.
  first = planned(small_mine(), [(miner, north)], minutes: 60)
  expect tons(first) == 225 and outcome_of(first).tons_ready == 75
  expect unfinished_orders(first) == [job(miner, north)]

  second = planned(mine_at_end(first), [(miner, north)])
  expect tons(second) == 75 and second.schedule.steps.map(it => (it.start, it.end)) == [(0, 15)]
}

test "a job that ends just as the shift does is finished" {
  plan = planned(small_mine(), [(miner, north)], minutes: 75)
  expect face_at_end(plan, north).due == :secure and unfinished_orders(plan).is_empty()
}

test "a machine that's out for longer than the shift is still out in the next" {
  var mine = small_mine()
  mine.set_machine(rig, Machine { ..mine.machines[rig], delay: 500 })
  expect mine_at_end(planned(mine, [])).machines[rig].delay == 20
}
