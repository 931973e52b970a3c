// The figures that sum up a plan: its tons, and the work that it leaves.
import ./carryover
import ./cycle { Face, Stage }
import ./mine { Mine, PlaceId }
import ./next_shift { face_at_end }
import ./plan { Plan }
import ./tonnage
import ./yields { tons, tons_ready }

// What the next shift finds waiting at the faces, counted by the job that each one needs.
pub data Outcome { tons: Int, to_cut: Int, to_secure: Int, to_extend: Int, tons_ready: Int }

spec fn is_waiting_in(next: Mine, headings: [PlaceId], outcome: Outcome) -> Bool {
  outcome.to_cut == headings.count(id => next.face(id)?.due == :cut)
    and outcome.to_secure == headings.count(id => next.face(id)?.due == :secure)
    and outcome.to_extend == headings.count(id => next.face(id)?.due == :extend)
    and outcome.tons_ready
      == headings.sum(id => if next.face(id) is some(face) { tonnage.ready(face) } else { 0 })
}

pub fn outcome_of(plan: Plan) -> Outcome {
  claim result.tons == tonnage.from_mine(plan)
  claim every next: Mine {
    if carryover.is_handed_on(plan, next) {
      is_waiting_in(next, plan.schedule.mine.headings(), result)
    }
  }

  headings = plan.schedule.mine.headings()
  var faces = List<Face>()
  for count, heading in headings {
    invariant faces.size == count and every at in 0..count {
      plan.schedule.mine.face(headings[at]) is some(found)
        and carryover.is_face_left(found, plan.schedule, headings[at], plan.minutes, faces[at])
    }

    faces.push(face_at_end(plan, heading))
  }

  prove every next: Mine {
    if carryover.is_handed_on(plan, next) {
      every at in 0..headings.size { next.face(headings[at]) == faces[at] }
    }
  }

  prove every next: Mine {
    every stage: Stage {
      if carryover.is_handed_on(plan, next) {
        faces.count(face => face.due == stage) == headings.count(id => next.face(id)?.due == stage)
      }
    }
  }

  prove faces.sum(tons_ready) == faces.sum(face => tonnage.ready(face))
  prove every next: Mine {
    if carryover.is_handed_on(plan, next) {
      faces.sum(face => tonnage.ready(face))
        == headings.sum(id => if next.face(id) is some(face) { tonnage.ready(face) } else { 0 })
    }
  }

  Outcome {
    tons: tons(plan),
    to_cut: faces.count(face => face.due == :cut),
    to_secure: faces.count(face => face.due == :secure),
    to_extend: faces.count(face => face.due == :extend),
    tons_ready: faces.sum(tons_ready),
  }
}

// How many of a stage's jobs a machine is still at when the shift ends. One that an earlier shift
// began doesn't count, unless this one has taken it up.
pub fn still_running(plan: Plan, stage: Stage) -> Int {
  plan.schedule.steps.count(step => step.action == :work(stage) and step.end > plan.minutes)
}
