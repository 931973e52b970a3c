// The shift starts at 06:00, so minute 60 is 07:00. With no stops, the miner cuts W1 from 25 to 85.
import ./mine { Passage }
import ./next_shift
import ./outcome
import ./plan { Plan, Refusal }
import ./yields
import ../testing/bent_mine { bent_mine, corner, e1, east, east_road, w1, w1_road, west }
import ../testing/building { down, starting_at, with_width }
import ../testing/plans { job_times, planned }
import ../testing/small_mine { bolter, miner }

fn cut_and_secure(downtime: [Downtime]) -> Plan {
  planned(bent_mine(), [(miner, w1), (bolter, w1)], downtime: downtime)
}

test "a job pauses for a stop, and yields nothing meanwhile" {
  plan = cut_and_secure([down(:machine(miner), 60, 30)])
  expect job_times(plan) == [(25, 115), (125, 155)]
  expect [60, 75, 90, 91, 480].map(it => yields.tons_until(plan, it)) == [175, 175, 175, 180, 300]
}

test "a minute in which two stops overlap counts once" {
  plan = cut_and_secure([down(:machine(miner), 60, 30), down(:all_machines, 80, 20)])
  expect job_times(plan) == [(25, 125), (135, 165)]
}

test "a job doesn't start during a stop, and is finished if it ends just as one begins" {
  expect job_times(cut_and_secure([down(:machine(miner), 25, 30)]))[0] == (55, 115)
  expect job_times(cut_and_secure([down(:machine(miner), 85, 30)]))[0] == (25, 85)
  expect job_times(cut_and_secure([down(:machine(miner), 84, 30)]))[0] == (25, 115)
}

test "a job that's paused at the shift's end is still running, with just its minutes done" {
  downtime = [down(:all_machines, 25, 5), down(:machine(miner), 45, 30)]
  plan = planned(bent_mine(), [(miner, w1)], minutes: 60, downtime: downtime)
  expect job_times(plan) == [(30, 120)] and yields.tons(plan) == 75
  expect next_shift.face_at_end(plan, w1).minutes_done == 15
    and outcome.still_running(plan, :cut) == 1
}

test "a stop that starts after the shift is ignored, even by a job that runs over" {
  plan = planned(bent_mine(), [(miner, w1)], minutes: 60, downtime: [down(:all_machines, 60, 30)])
  expect job_times(plan) == [(25, 85)]
}

test "a job that a stop pushes past the shift's end is refused" {
  expect job_times(cut_and_secure([down(:machine(bolter), 95, 384)]))[1] == (479, 509)
  expect cut_and_secure([down(:machine(bolter), 95, 385)]) fails Refusal.too_late
}

fn drive_starts(plan: Plan, machine: MachineId) -> List<Int> {
  plan.schedule.steps
    .filter(it => it.machine == machine and it.action is :drive(_))
    .map(it => it.start)
}

test "a stopped machine keeps its heading from the next" {
  plan = cut_and_secure([down(:machine(miner), 85, 30)])
  expect job_times(plan) == [(25, 85), (125, 155)] and drive_starts(plan, miner) == [0, 10, 20, 115]
}

test "a machine enters a stretch only if it can get right through before its stop" {
  (start, drives, jobs) = each(
    (MinuteOfShift(15), [45, 55, 65], [(70, 130), (25, 55)]),
    (MinuteOfShift(19), [49, 59, 69], [(74, 134), (25, 55)]),
    (MinuteOfShift(20), [0, 10, 50], [(55, 115), (45, 75)]),
    (MinuteOfShift(25), [0, 10, 20], [(55, 115), (45, 75)]),
  )

  stop = down(:machine(miner), start, 30)
  plan = planned(bent_mine(), [(miner, w1), (bolter, e1)], downtime: [stop])
  expect drive_starts(plan, miner) == drives and job_times(plan) == jobs
}

test "a machine waits for a closure or goes round, whichever arrives first" {
  var mine = bent_mine()
  (long, short) = (down(:passage(east_road), 15, 45), down(:passage(east_road), 0, 15))
  expect drive_starts(planned(mine, [(miner, w1)], downtime: [long]), miner) == [60, 70, 80]

  mine.set_passage(PassageId(9), Passage { a: east, b: west, meters: 400, width: :double })
  expect job_times(planned(mine, [(miner, w1)], downtime: [long])) == [(45, 105)]
  expect job_times(planned(mine, [(miner, w1)], downtime: [short])) == [(40, 100)]
}

test "a double-width passage can be closed too, and isn't entered before a stop" {
  mine = with_width(bent_mine(), east_road, :double)
  subject = each(Subject.passage(east_road), Subject.all_machines)
  expect drive_starts(planned(mine, [(miner, w1)], downtime: [down(subject, 9, 6)]), miner)[0] == 15
  expect drive_starts(planned(mine, [(miner, w1)], downtime: [down(subject, 10, 6)]), miner)[0] == 0
}

test "work goes on in a heading whose passage is closed" {
  plan = cut_and_secure([down(:passage(w1_road), 60, 60)])
  expect job_times(plan) == [(25, 85), (130, 160)] and drive_starts(plan, miner)[3] == 120
}

test "a machine that starts at a bend holds its stretch until it can drive right out" {
  subject = each(Subject.machine(miner), Subject.passage(east_road))
  mine = starting_at(bent_mine(), miner, corner)
  plan = planned(mine, [(miner, w1), (bolter, e1)], downtime: [down(subject, 5, 30)])
  expect drive_starts(plan, miner)[0] == 35 and drive_starts(plan, bolter)[0] == 45
  expect job_times(plan) == [(50, 110), (70, 100)]
}

test "a journey that a closure pushes past the shift's end is refused" {
  expect cut_and_secure([down(:passage(w1_road), 0, 1440)]) fails Refusal.too_late
}
