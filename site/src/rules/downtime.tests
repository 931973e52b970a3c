// The shift starts at 06:00, so minute 60 is 07:00. With no stops, the miner cuts W1 from 25 to 85.
import ./bent_mine { bent_mine, down, w1 }
import ./outcome
import ./plan { Plan, Refusal }
import ./small_mine { bolter, miner, planned }

fn job_times(plan: Plan) -> List<(Int, Int)> {
  plan.assignments().map(it => (it.job.start, it.job.end))
}

fn cut_and_secure(downtime: [Downtime]) -> Plan {
  planned(bent_mine(), [(miner, w1), (bolter, w1)], downtime: downtime)
}

test "a job pauses for a stop, and yields nothing meanwhile" {
  plan = cut_and_secure([down(:machine(miner), 60, 30)])
  expect job_times(plan) == [(25, 115), (125, 155)]
  expect [60, 75, 90, 91, 480].map(it => outcome.tons_until(plan, it)) == [175, 175, 175, 180, 300]
}

test "a minute in which two stops overlap counts once" {
  plan = cut_and_secure([down(:machine(miner), 60, 30), down(:all_machines, 80, 20)])
  expect job_times(plan) == [(25, 125), (135, 165)]
}

test "a job doesn't start during a stop, and is finished if it ends just as one begins" {
  expect job_times(cut_and_secure([down(:machine(miner), 25, 30)]))[0] == (55, 115)
  expect job_times(cut_and_secure([down(:machine(miner), 85, 30)]))[0] == (25, 85)
  expect job_times(cut_and_secure([down(:machine(miner), 84, 30)]))[0] == (25, 115)
}

test "a job that's paused at the shift's end is still running, with just its minutes done" {
  downtime = [down(:all_machines, 25, 5), down(:machine(miner), 45, 30)]
  plan = planned(bent_mine(), [(miner, w1)], minutes: 60, downtime: downtime)
  expect job_times(plan) == [(30, 120)] and outcome.tons(plan) == 75
  expect outcome.face_at_end(plan, w1).minutes_done == 15 and outcome.still_running(plan, :cut) == 1
}

test "a stop that starts after the shift is ignored, even by a job that runs over" {
  plan = planned(bent_mine(), [(miner, w1)], minutes: 60, downtime: [down(:all_machines, 60, 30)])
  expect job_times(plan) == [(25, 85)]
}

test "a job that a stop pushes past the shift's end is refused" {
  expect job_times(cut_and_secure([down(:machine(bolter), 95, 384)]))[1] == (479, 509)
  expect cut_and_secure([down(:machine(bolter), 95, 385)]) fails Refusal.too_late
}
