// What the tons that the page prints have to come to. Nothing here runs, and as with safety.stet,
// it's kept apart from the code that has to meet it.
import ./carryover
import ./cycle { Face }
import ./mine { Mine, PlaceId }
import ./plan { Plan }
import ./safety { is_job, minutes_left }
import ./schedule { Schedule }
import ./step { Step }

// What a cut has yielded when it has this many minutes to go, rounded down.
pub spec fn yielded(face: Face, to_go: Int) -> Int {
  face.tons * (face.lengths.cut - to_go) / face.lengths.cut
}

// What earlier shifts took of the cut that a face is part way through.
pub spec fn already_cut(face: Face) -> Int {
  if face.due == :cut { yielded(face, face.lengths.cut - face.minutes_done) } else { 0 }
}

pub spec fn ready(face: Face) -> Int {
  if face.due == :cut { face.tons - already_cut(face) } else { 0 }
}

pub spec fn cut_by(schedule: Schedule, step: Step, minute: Int) -> Int {
  if step.action != :work(:cut) or minute <= step.start { return 0 }
  face = schedule.mine.face(step.to) else return 0
  yielded(face, minutes_left(schedule.downtime, step, minute))
    - yielded(face, minutes_left(schedule.downtime, step, step.start))
}

pub spec fn cut_at(plan: Plan, step: Step, heading: PlaceId) -> Int {
  if step.to == heading { cut_by(plan.schedule, step, plan.minutes) } else { 0 }
}

pub spec fn from_heading(plan: Plan, heading: PlaceId) -> Int {
  plan.schedule.steps.sum(step => cut_at(plan, step, heading))
}

pub spec fn from_mine(plan: Plan) -> Int {
  plan.schedule.steps.sum(step => cut_by(plan.schedule, step, plan.minutes))
}

spec fn finished_cuts(steps: [Step], heading: PlaceId, minute: Int) -> Int {
  steps.count(step => is_job(step, heading, :cut) and step.end <= minute)
}

// No ton is lost or counted twice. A heading yields its tons for each cut that's finished, less
// what earlier shifts took of the first, and plus what's taken of one that's left running. One
// shift's `left` is the next one's `found`, so a cut adds up to just its tons however many shifts
// share it.
pub proof fn every_ton_is_counted_once(
  plan: Plan,
  next: Mine,
  heading: PlaceId,
  found: Face,
  left: Face,
) {
  require carryover.is_handed_on(plan, next)
  require plan.schedule.mine.face(heading) == found and next.face(heading) == left
  claim from_heading(plan, heading)
    == found.tons * finished_cuts(plan.schedule.steps, heading, plan.minutes)
      - already_cut(found)
      + already_cut(left)

  steps = plan.schedule.steps
  counted_once_so_far(plan, heading, found, steps.size)
  prove carryover.is_face_left(found, plan.schedule, heading, plan.minutes, left)
}

// What has been taken of the cut that these steps leave unfinished at the shift's end.
spec fn part_cut(plan: Plan, found: Face, steps: [Step], heading: PlaceId) -> Int {
  job = steps.last_where(step => step.is_job_at(heading)) else return already_cut(found)
  if job.action != :work(:cut) or job.end <= plan.minutes { return 0 }
  yielded(found, minutes_left(plan.schedule.downtime, job, plan.minutes))
}

// The same, by induction on the plan's first `count` steps.
proof fn counted_once_so_far(plan: Plan, heading: PlaceId, found: Face, count: Int) {
  require plan.schedule.mine.face(heading) == found and 0 <= count <= plan.schedule.steps.size

  spec steps = plan.schedule.steps[..count]
  claim steps.sum(step => cut_at(plan, step, heading))
    == found.tons * finished_cuts(steps, heading, plan.minutes)
      - already_cut(found)
      + part_cut(plan, found, steps, heading)

  if count == 0 { return }
  counted_once_so_far(plan, heading, found, count - 1)
  (earlier, newest) = (plan.schedule.steps[..count - 1], plan.schedule.steps[count - 1])
  prove safety.is_possible(plan.schedule.mine, earlier, newest)
  prove yielded(found, 0) == found.tons and yielded(found, found.lengths.cut) == 0
  if newest.is_job_at(heading)
      and earlier.find_last_where(step => step.is_job_at(heading)) is some(at) {
    prove safety.keeps_clear(plan.schedule.mine, earlier[at], newest)

    // The heading's job before this one ended within the shift, so it left no cut unfinished.
    prove part_cut(plan, found, earlier, heading) == 0
  }

  prove cut_at(plan, newest, heading)
    == (if is_job(newest, heading, :cut) and newest.end <= plan.minutes { found.tons } else { 0 })
      - part_cut(plan, found, earlier, heading)
      + part_cut(plan, found, steps, heading)
}

// The handover's column of tons adds up to the figure at its top.
pub proof fn headings_add_up(plan: Plan) {
  claim plan.schedule.mine.headings().sum(heading => from_heading(plan, heading)) == from_mine(plan)

  (mine, steps) = (plan.schedule.mine, plan.schedule.steps)
  headings = mine.headings()
  prove every step in steps {
    cut_by(plan.schedule, step, plan.minutes)
      == headings.sum(heading => cut_at(plan, step, heading))
  } by {
    if headings.find(step.to) is some(at) {
      sum_differs_at(headings, at, heading => cut_at(plan, step, heading), _ => 0)
    }
  }

  sum_by_rows_or_columns(
    steps,
    headings,
    (step, heading) => cut_at(plan, step, heading),
    step => cut_by(plan.schedule, step, plan.minutes),
    heading => from_heading(plan, heading),
  )
}
