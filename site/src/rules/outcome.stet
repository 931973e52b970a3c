// What a plan comes to by the end of its shift, and what it leaves for the next.
import ./access
import ./carryover
import ./cycle { Face, Stage }
import ./mine { Machine, MachineId, Mine, PassageId, Place, PlaceId }
import ./order { Order }
import ./plan { Plan }
import ./reach
import ./safety
import ./schedule { Schedule, has_a_place_of_its_own }
import ./step { Step }
import ./tonnage

// The tons that a step has cut between the start of the shift and `minute`.
pub fn tons_by(schedule: Schedule, step: Step, minute: Int) -> Int {
  require step.start < step.end
  claim result == tonnage.cut_by(schedule, step, minute)
  claim 0 <= result <= (schedule.mine.face(step.to)?.tons else 0)

  if step.action != :work(:cut) { return 0 }
  face = schedule.mine.face(step.to) else panic("a job is at a heading")
  done_earlier = face.lengths.cut - schedule.minutes_left(step, step.start)
  done = face.lengths.cut - schedule.minutes_left(step, minute)
  face.tons_after(done) - face.tons_after(done_earlier)
}

pub fn tons_until(plan: Plan, minute: Int) -> Int {
  claim result == plan.schedule.steps.sum(step => tonnage.cut_by(plan.schedule, step, minute))

  plan.schedule.steps.sum(step => tons_by(plan.schedule, step, minute))
}

pub fn tons(plan: Plan) -> Int {
  claim result == tonnage.from_mine(plan)

  tons_until(plan, plan.minutes)
}

pub fn tons_from(plan: Plan, heading: PlaceId) -> Int {
  claim result == tonnage.from_heading(plan, heading)

  plan.schedule.steps
    .filter(step => step.is_job_at(heading))
    .sum(job => tons_by(plan.schedule, job, plan.minutes))
}

// A heading's face as the next shift will find it.
pub fn face_at_end(plan: Plan, heading: PlaceId) -> Face {
  require plan.schedule.mine.is_heading(heading)

  // A change of shift skips no job, and credits none with more time than it has had.
  claim if plan.schedule.last_job_at(heading) is some(job) and job.action is :work(stage) {
    if job.end > plan.minutes {
      result.due == stage
        and result.lengths.of_stage(stage) - result.minutes_done
          == safety.minutes_left(plan.schedule.downtime, job, plan.minutes)
    } else {
      result.due == stage.next() and result.minutes_done == 0
    }
  } else {
    result == plan.schedule.mine.face(heading)
  }

  claim plan.schedule.mine.face(heading) is some(found)
    and carryover.is_face_left(found, plan.schedule, heading, plan.minutes, result)

  face = plan.schedule.mine.face(heading) else panic("it's a heading")
  job = plan.schedule.last_job_at(heading) else return face
  stage = job.stage() else panic("it's a job")
  if job.end <= plan.minutes { return Face { ..face, due: stage.next(), minutes_done: 0 } }
  left = plan.schedule.minutes_left(job, plan.minutes)
  Face { ..face, due: stage, minutes_done: face.lengths.of_stage(stage) - left }
}

// What the next shift finds waiting at the faces, counted by the job that each one needs.
pub data Outcome { tons: Int, to_cut: Int, to_secure: Int, to_extend: Int, tons_ready: Int }

spec fn is_waiting_in(next: Mine, headings: [PlaceId], outcome: Outcome) -> Bool {
  outcome.to_cut == headings.count(id => next.face(id)?.due == :cut)
    and outcome.to_secure == headings.count(id => next.face(id)?.due == :secure)
    and outcome.to_extend == headings.count(id => next.face(id)?.due == :extend)
    and outcome.tons_ready
      == headings.sum(id => if next.face(id) is some(face) { tonnage.ready(face) } else { 0 })
}

pub fn outcome_of(plan: Plan) -> Outcome {
  claim result.tons == tonnage.from_mine(plan)
  claim every next: Mine {
    if carryover.is_handed_on(plan, next) {
      is_waiting_in(next, plan.schedule.mine.headings(), result)
    }
  }

  headings = plan.schedule.mine.headings()
  var faces = List<Face>()
  for count, heading in headings {
    invariant faces.size == count and every at in 0..count {
      plan.schedule.mine.face(headings[at]) is some(found)
        and carryover.is_face_left(found, plan.schedule, headings[at], plan.minutes, faces[at])
    }

    faces.push(face_at_end(plan, heading))
  }

  prove every next: Mine {
    if carryover.is_handed_on(plan, next) {
      every at in 0..headings.size { next.face(headings[at]) == faces[at] }
    }
  }

  prove every next: Mine {
    every stage: Stage {
      if carryover.is_handed_on(plan, next) {
        faces.count(face => face.due == stage) == headings.count(id => next.face(id)?.due == stage)
      }
    }
  }

  prove faces.sum(tons_ready) == faces.sum(face => tonnage.ready(face))
  prove every next: Mine {
    if carryover.is_handed_on(plan, next) {
      faces.sum(face => tonnage.ready(face))
        == headings.sum(id => if next.face(id) is some(face) { tonnage.ready(face) } else { 0 })
    }
  }

  Outcome {
    tons: tons(plan),
    to_cut: faces.count(face => face.due == :cut),
    to_secure: faces.count(face => face.due == :secure),
    to_extend: faces.count(face => face.due == :extend),
    tons_ready: faces.sum(tons_ready),
  }
}

// The tons that a miner could take from the face with no other work done first.
pub fn tons_ready(face: Face) -> Int {
  claim result == tonnage.ready(face)

  if face.due == :cut { face.tons - face.tons_after(face.minutes_done) } else { 0 }
}

// How many of a stage's jobs a machine is still at when the shift ends. One that an earlier shift
// began doesn't count, unless this one has taken it up.
pub fn still_running(plan: Plan, stage: Stage) -> Int {
  plan.schedule.steps.count(step => step.action == :work(stage) and step.end > plan.minutes)
}

// The mine has machines for the heading's next job, and the shift leaves none that can get to it.
pub fn has_no_way_in(plan: Plan, heading: PlaceId) -> Bool {
  require plan.schedule.mine.is_heading(heading)
  claim result == access.is_cut_off(plan.schedule, heading, face_at_end(plan, heading).due)

  crew = plan.schedule.mine.machines_for(face_at_end(plan, heading).due)
  not crew.is_empty() and not crew.any(machine => reach.can_reach(plan.schedule, machine, heading))
}

// The part of a figure of work left that has no way in.
pub data CutOff { headings: Int, tons_ready: Int }

pub fn cut_off(plan: Plan, stage: Stage) -> CutOff {
  spec counted = plan.schedule.mine.headings().filter(
    id => face_at_end(plan, id).due == stage and access.is_cut_off(plan.schedule, id, stage)
  )
  claim result.headings == counted.size
  claim result.tons_ready == counted.sum(id => tonnage.ready(face_at_end(plan, id)))

  headings = plan.schedule.mine.headings()
    .filter(id => face_at_end(plan, id).due == stage and has_no_way_in(plan, id))
  prove headings == counted
  proof sum_same(
    headings,
    id => tons_ready(face_at_end(plan, id)),
    id => tonnage.ready(face_at_end(plan, id)),
  )
  CutOff {
    headings: headings.size,
    tons_ready: headings.sum(id => tons_ready(face_at_end(plan, id))),
  }
}

// The jobs that are still running when the shift ends, as orders for the next.
pub fn unfinished_orders(plan: Plan) -> List<Order> {
  plan.schedule.steps
    .filter(step => step.action is :work(_) and step.end > plan.minutes)
    .map(job => Order { machine: job.machine, errand: :job(job.to) })
}

pub fn mine_at_end(plan: Plan) -> Mine {
  claim carryover.is_handed_on(plan, result)
  claim never panics

  start = plan.schedule.mine
  var next = Mine()
  {
    for id, place in start.places {
      invariant next.passages.is_empty() and next.machines.is_empty()
      invariant every it: PlaceId {
        next.places.has(it) == (start.places.has(it) and not _rest.has(it))
      }

      invariant every it, left in next.places {
        carryover.is_place_left(plan, it, start.places[it], left)
      }

      next.set_place(id, Place {
        ..place,
        face: if place.face is none { none } else { face_at_end(plan, id) },
      })
    }

    for id, passage in start.passages {
      invariant every it: PassageId {
        next.passages.get(it) == if _rest.has(it) { none } else { start.passages.get(it) }
      }

      next.set_passage(id, passage)
    }

    for id, machine in start.machines {
      invariant every it: MachineId {
        next.machines.has(it) == (start.machines.has(it) and not _rest.has(it))
      }

      invariant every it, left in next.machines {
        carryover.is_machine_left(plan, it, start.machines[it], left)
      }

      proof has_a_place_of_its_own(plan.schedule, id)
      prove not next.is_name_taken(machine.name, except_machine: id)
      prove if next.is_heading(plan.schedule.place_of(id)) {
        every _, other in next.machines { other.place != plan.schedule.place_of(id) }
      }

      delay = max(machine.delay - plan.minutes, 0)
      next.set_machine(id, Machine { ..machine, place: plan.schedule.place_of(id), delay })
    }
  } catch _ {
    panic("a plan leaves at most one machine in each heading")
  }

  next
}
