// The tons that a plan cuts, and those that a face has ready. tonnage.stet defines them.
import ./cycle { Face }
import ./mine { PlaceId }
import ./plan { Plan }
import ./schedule { Schedule }
import ./step { Step }
import ./tonnage

// The tons that a step has cut between the start of the shift and `minute`.
pub fn tons_by(schedule: Schedule, step: Step, minute: Int) -> Int {
  require step.start < step.end
  claim result == tonnage.cut_by(schedule, step, minute)
  claim 0 <= result <= (schedule.mine.face(step.to)?.tons else 0)

  if step.action != :work(:cut) { return 0 }
  face = schedule.mine.face(step.to) else panic("a job is at a heading")
  done_earlier = face.lengths.cut - schedule.minutes_left(step, step.start)
  done = face.lengths.cut - schedule.minutes_left(step, minute)
  face.tons_after(done) - face.tons_after(done_earlier)
}

pub fn tons_until(plan: Plan, minute: Int) -> Int {
  claim result == plan.schedule.steps.sum(step => tonnage.cut_by(plan.schedule, step, minute))

  plan.schedule.steps.sum(step => tons_by(plan.schedule, step, minute))
}

pub fn tons(plan: Plan) -> Int {
  claim result == tonnage.from_mine(plan)

  tons_until(plan, plan.minutes)
}

pub fn tons_from(plan: Plan, heading: PlaceId) -> Int {
  claim result == tonnage.from_heading(plan, heading)

  plan.schedule.steps
    .filter(step => step.is_job_at(heading))
    .sum(job => tons_by(plan.schedule, job, plan.minutes))
}

// The tons that a miner could take from the face with no other work done first.
pub fn tons_ready(face: Face) -> Int {
  claim result == tonnage.ready(face)

  if face.due == :cut { face.tons - face.tons_after(face.minutes_done) } else { 0 }
}
