import ./mine { Machine }
import ./next_shift
import ../testing/plans { planned }
import ../testing/small_mine { bolter, fork, miner, north, shop, small_mine }

test "a machine is held, drives, works and is then left idle" {
  schedule = planned(small_mine(), [(miner, north), (bolter, north)]).schedule
  expect machine_state(schedule, bolter, 9)
    == MachineState { place: shop, activity: :held(schedule.steps[4]) }
  expect machine_state(schedule, bolter, 10).activity is :driving(_)
  expect machine_state(schedule, bolter, 14).place == fork
  expect machine_state(schedule, bolter, 82).activity is :working(_)
  expect machine_state(schedule, bolter, 112) == MachineState { place: north, activity: :idle }
}

test "a machine is out of service until its delay is over" {
  var mine = small_mine()
  mine.set_machine(miner, Machine { ..mine.machines[miner], delay: 30 })
  schedule = planned(mine, [(miner, north)]).schedule
  expect machine_state(schedule, miner, 29)
    == MachineState { place: shop, activity: :out_of_service }
  expect machine_state(schedule, miner, 30).activity is :driving(_)
}

test "a face moves on to its next stage as its job ends" {
  schedule = planned(small_mine(), [(miner, north)]).schedule
  expect face_state(schedule, north, 14) == FaceState { due: :cut, percent_done: 0 }
  expect face_state(schedule, north, 30)
    == FaceState { due: :cut, percent_done: 25, is_being_worked: true }
  expect face_state(schedule, north, 75) == FaceState { due: :secure, percent_done: 0 }
  expect face_state(schedule, fork, 30) is none
}

test "a face that the last shift left part cut shows how far it got" {
  mine = next_shift.mine_at_end(planned(small_mine(), [(miner, north)], minutes: 60))
  expect face_state(Schedule(mine), north, 0) == FaceState { due: :cut, percent_done: 75 }
  expect face_state(planned(mine, [(miner, north)]).schedule, north, 3)?.percent_done == 80
}
