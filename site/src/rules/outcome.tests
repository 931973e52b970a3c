import ./mine { MachineId }
import ./next_shift { mine_at_end }
import ./step { Step }
import ./yields { tons_until }
import ../testing/models { is_shut_at, is_stopped_at, stretch_of }
import ../testing/plans { planned }
import ../testing/random_mine { random_plan }
import ../testing/small_mine { bolter, fork, miner, north, rig, small_mine, south }

test "with nothing planned, the next shift finds what this one did" {
  plan = planned(small_mine(), [])
  expect outcome_of(plan)
    == Outcome { tons: 0, to_cut: 1, to_secure: 1, to_extend: 0, tons_ready: 300 }
  expect mine_at_end(plan) == small_mine()
}

test "only cuts yield tons, and a finished cycle leaves its heading ready" {
  plan = planned(small_mine(), [(miner, north), (bolter, south), (rig, south), (bolter, north)])
  expect outcome_of(plan)
    == Outcome { tons: 300, to_cut: 1, to_secure: 0, to_extend: 1, tons_ready: 500 }
  expect mine_at_end(plan).machines.values().map(it => it.place) == [fork, north, south]
}

// What a walk round the mine would find, kept without any of the planner's own bookkeeping.
type Walk {
  faces: Map<PlaceId, Face> = Map(),
  places: Map<MachineId, PlaceId> = Map(),
  tons: Int = 0,
}

fn Walk.work_a_minute(edit self, job: Step) {
  edit face = @faces[job.to]
  expect job.action == :work(face.due) and @places[job.machine] == job.to
  if face.due == :cut {
    @tons += face.tons * (face.minutes_done + 1) / face.lengths.cut
      - face.tons * face.minutes_done / face.lengths.cut
  }

  face = if face.minutes_done + 1 == face.lengths.of_stage(face.due) {
    Face { ..face, due: face.due.next(), minutes_done: 0 }
  } else {
    Face { ..face, minutes_done: face.minutes_done + 1 }
  }
}

test "playing a plan a minute at a time breaks no rule, and ends as the outcome says" (seed: u32) {
  plan = random_plan(seed, 25, has_downtime: each(false, true), has_moves: each(false, true))
  (mine, downtime) = (plan.schedule.mine, plan.schedule.downtime)
  var walk = Walk {}
  for id in mine.headings() { walk.faces[id] = mine.face(id) else panic("it's a heading") }
  for id, machine in mine.machines { walk.places[id] = machine.place }

  for minute in 0..plan.minutes {
    now = plan.schedule.steps.filter(step => step.start <= minute < step.end)
    for step in now {
      expect now.count(other => other.machine == step.machine) == 1
      expect walk.places[step.machine] == step.from
      if mine.is_heading(step.to) {
        expect walk.places.all((other, place) => other == step.machine or place != step.to)
      }

      if step.action is :drive(id) {
        expect not is_stopped_at(downtime, step.machine, minute)
        expect not is_shut_at(downtime, stretch_of(mine, id), minute)
      }

      if step.action is :drive(id) and mine.passages[id].width != :double {
        expect now.count(other => other.action == step.action) == 1
      }
    }

    expect tons_until(plan, minute) == walk.tons
    for step in now {
      if step.action is :work(_) and not is_stopped_at(downtime, step.machine, minute) {
        walk.work_a_minute(step)
      }

      if step.end == minute + 1 { walk.places[step.machine] = step.to }
    }
  }

  next = mine_at_end(plan)
  expect tons(plan) == walk.tons
  expect walk.faces.all((id, face) => next.face(id) == face)
  expect walk.places.all((id, place) => next.machines[id].place == place)
}
