// What the next shift has to be handed. Nothing here runs, and as with safety.stet, it's kept apart
// from the code that has to meet it.
import ./cycle { Face, Stage }
import ./downtime { Downtime }
import ./mine { Machine, MachineId, Mine, Place, PlaceId }
import ./plan { Plan }
import ./safety
import ./schedule { Schedule }

pub spec fn length_of(face: Face, stage: Stage) -> Int {
  match stage {
    :cut => face.lengths.cut
    :secure => face.lengths.secure
    :extend => face.lengths.extend
  }
}

// The schedule, cut off at `minute`, turn `found` into `left`. No job is skipped, and none is
// credited with more time than it has had.
pub spec fn is_face_left(
  found: Face,
  schedule: Schedule,
  heading: PlaceId,
  minute: Int,
  left: Face,
) -> Bool {
  job = schedule.steps.last_where(step => step.is_job_at(heading)) else return left == found
  if left.lengths != found.lengths or left.tons != found.tons { return false }
  if job.end > minute {
    return job.action == :work(left.due)
      and length_of(found, left.due) - left.minutes_done
        == safety.minutes_left(schedule.downtime, job, minute)
  }

  left.minutes_done == 0 and match left.due {
    :cut => job.action == :work(:extend)
    :secure => job.action == :work(:cut)
    :extend => job.action == :work(:secure)
  }
}

pub spec fn is_place_left(plan: Plan, id: PlaceId, found: Place, left: Place) -> Bool {
  if left.name != found.name or left.spot != found.spot or left.is_bay != found.is_bay {
    return false
  }

  face = found.face else return left.face is none
  left.face is some(it) and is_face_left(face, plan.schedule, id, plan.minutes, it)
}

pub spec fn is_machine_left(plan: Plan, id: MachineId, found: Machine, left: Machine) -> Bool {
  (left.name, left.stage, left.speed) == (found.name, found.stage, found.speed)
    and left.place == safety.place_after(plan.schedule.mine, plan.schedule.steps, id)
    and left.delay == max(found.delay - plan.minutes, 0)
}

// `next` is the same mine, with each face and each machine as the plan leaves it.
pub spec fn is_handed_on(plan: Plan, next: Mine) -> Bool {
  found = plan.schedule.mine
  next.passages == found.passages
    and (every id, _ in next.places { found.places.has(id) })
    and (every id, _ in next.machines { found.machines.has(id) })
    and (every id, place in found.places {
      next.places.get(id) is some(left) and is_place_left(plan, id, place, left)
    })
    and (every id, machine in found.machines {
      next.machines.get(id) is some(left) and is_machine_left(plan, id, machine, left)
    })
}

spec fn runs_past(it: Downtime, shift_end: Int) -> Bool {
  it.start < shift_end < it.start + it.minutes
}

spec fn is_rest_of(it: Downtime, shift_end: Int, rest: Downtime) -> Bool {
  runs_past(it, shift_end)
    and (rest.subject, rest.reason) == (it.subject, it.reason)
    and rest.start == 0
    and rest.minutes == it.start + it.minutes - shift_end
    and not rest.is_every_shift
}

// `next` has the rest of each stop or closure that runs past the end, each that's for every shift,
// and nothing else.
pub spec fn is_downtime_handed_on(found: [Downtime], shift_end: Int, next: [Downtime]) -> Bool {
  (every it in found {
    if runs_past(it, shift_end) {
      any rest in next { is_rest_of(it, shift_end, rest) }
    }
  })
    and (every it in found {
      if it.is_every_shift { next.has(it) }
    })
    and (every left in next {
      any it in found {
        is_rest_of(it, shift_end, left) or it.is_every_shift and left == it
      }
    })
}
