import ./mine { MachineId }
import ../testing/building { job }
import ../testing/models { is_shut_at, is_stopped_at, stretch_of }
import ../testing/plans { planned }
import ../testing/random_mine { random_plan }
import ../testing/small_mine { bolter, fork, miner, north, rig, small_mine, south }

test "with nothing planned, the next shift finds what this one did" {
  plan = planned(small_mine(), [])
  expect outcome_of(plan)
    == Outcome { tons: 0, to_cut: 1, to_secure: 1, to_extend: 0, tons_ready: 300 }
  expect mine_at_end(plan) == small_mine()
}

test "only cuts yield tons, and a finished cycle leaves its heading ready" {
  plan = planned(small_mine(), [(miner, north), (bolter, south), (rig, south), (bolter, north)])
  expect outcome_of(plan)
    == Outcome { tons: 300, to_cut: 1, to_secure: 0, to_extend: 1, tons_ready: 500 }
  expect mine_at_end(plan).machines.values().map(it => it.place) == [fork, north, south]
}

test "a cut that the shift's end interrupts is shared with the next shift" {
  // The cut runs from 15 to 75, so this shift has 45 of its 60 minutes.
  first = planned(small_mine(), [(miner, north)], minutes: 60)
  expect tons(first) == 225 and outcome_of(first).tons_ready == 75
  expect unfinished_orders(first) == [job(miner, north)]

  second = planned(mine_at_end(first), [(miner, north)])
  expect tons(second) == 75 and second.schedule.steps.map(it => (it.start, it.end)) == [(0, 15)]
}

test "a job that ends just as the shift does is finished" {
  plan = planned(small_mine(), [(miner, north)], minutes: 75)
  expect face_at_end(plan, north).due == :secure and unfinished_orders(plan).is_empty()
}

test "a machine that's out for longer than the shift is still out in the next" {
  var mine = small_mine()
  mine.set_machine(rig, Machine { ..mine.machines[rig], delay: 500 })
  expect mine_at_end(planned(mine, [])).machines[rig].delay == 20
}

// What a walk round the mine would find, kept without any of the planner's own bookkeeping.
type Walk {
  faces: Map<PlaceId, Face> = Map(),
  places: Map<MachineId, PlaceId> = Map(),
  tons: Int = 0,
}

fn Walk.work_a_minute(edit self, job: Step) {
  edit face = @faces[job.to]
  expect job.action == :work(face.due) and @places[job.machine] == job.to
  if face.due == :cut {
    @tons += face.tons * (face.minutes_done + 1) / face.lengths.cut
      - face.tons * face.minutes_done / face.lengths.cut
  }

  face = if face.minutes_done + 1 == face.lengths.of_stage(face.due) {
    Face { ..face, due: face.due.next(), minutes_done: 0 }
  } else {
    Face { ..face, minutes_done: face.minutes_done + 1 }
  }
}

test "playing a plan a minute at a time breaks no rule, and ends as the outcome says" (seed: u32) {
  plan = random_plan(seed, 25, has_downtime: each(false, true), has_moves: each(false, true))
  (mine, downtime) = (plan.schedule.mine, plan.schedule.downtime)
  var walk = Walk {}
  for id in mine.headings() { walk.faces[id] = mine.face(id) else panic("it's a heading") }
  for id, machine in mine.machines { walk.places[id] = machine.place }

  for minute in 0..plan.minutes {
    now = plan.schedule.steps.filter(step => step.start <= minute < step.end)
    for step in now {
      expect now.count(other => other.machine == step.machine) == 1
      expect walk.places[step.machine] == step.from
      if mine.is_heading(step.to) {
        expect walk.places.all((other, place) => other == step.machine or place != step.to)
      }

      if step.action is :drive(id) {
        expect not is_stopped_at(downtime, step.machine, minute)
        expect not is_shut_at(downtime, stretch_of(mine, id), minute)
      }

      if step.action is :drive(id) and mine.passages[id].width != :double {
        expect now.count(other => other.action == step.action) == 1
      }
    }

    expect tons_until(plan, minute) == walk.tons
    for step in now {
      if step.action is :work(_) and not is_stopped_at(downtime, step.machine, minute) {
        walk.work_a_minute(step)
      }

      if step.end == minute + 1 { walk.places[step.machine] = step.to }
    }
  }

  next = mine_at_end(plan)
  expect tons(plan) == walk.tons
  expect walk.faces.all((id, face) => next.face(id) == face)
  expect walk.places.all((id, place) => next.machines[id].place == place)
}
