// The harms that the brief rules out, put as a planner would put them, and proved of every
// Schedule and of every change of shift.
import ./carryover { is_handed_on }
import ./cycle { Face, Stage }
import ./downtime { Downtime }
import ./mine { MachineId, Mine, PassageId, PlaceId }
import ./order { Order }
import ./plan { Plan }
import ./safety { is_job }
import ./schedule { Schedule }
import ./step { Step }
import ./tonnage

spec fn is_under_way(step: Step, minute: Int) -> Bool { step.start <= minute < step.end }

// Before the job at `cut`, the heading's services are extended, and that job is over.
spec fn is_extended_before(steps: [Step], after: Int, cut: Int) -> Bool {
  any extend in after + 1..cut {
    is_job(steps[extend], steps[cut].to, :extend) and steps[extend].end <= steps[cut].start
  }
}

// Before the job at `cut`, the heading's roof is secured and then its services are extended.
spec fn is_secured_and_extended_before(steps: [Step], after: Int, cut: Int) -> Bool {
  any secure in after + 1..cut {
    is_job(steps[secure], steps[cut].to, :secure)
      and is_extended_before(steps, secure, cut)
      and steps[secure].end <= steps[cut].start
  }
}

// No tunnel is cut again until its previous cycle is complete.
pub proof fn no_second_cut_too_soon(schedule: Schedule, heading: PlaceId, first: Int, again: Int) {
  require 0 <= first < again < schedule.steps.size
  require is_job(schedule.steps[first], heading, :cut)
    and is_job(schedule.steps[again], heading, :cut)
  claim is_secured_and_extended_before(schedule.steps, first, again)

  steps = schedule.steps
  prove safety.is_possible(schedule.mine, steps[..again], steps[again])
  if steps[..again].find_last_where(step => step.is_job_at(heading)) is some(extend) {
    // The heading's job before a cut is an extension, so it can't be the first cut.
    prove first < extend and is_job(steps[extend], heading, :extend)
    prove safety.keeps_clear(schedule.mine, steps[extend], steps[again])
    prove safety.is_possible(schedule.mine, steps[..extend], steps[extend])
    if steps[..extend].find_last_where(step => step.is_job_at(heading)) is some(secure) {
      // Likewise, the job before that one secured the roof.
      prove first < secure and is_job(steps[secure], heading, :secure)
      prove safety.keeps_clear(schedule.mine, steps[secure], steps[again])
    }
  }
}

// The same goes for a cycle that an earlier shift began.
pub proof fn no_first_cut_too_soon(schedule: Schedule, heading: PlaceId, cut: Int) {
  require 0 <= cut < schedule.steps.size and is_job(schedule.steps[cut], heading, :cut)

  spec due = schedule.mine.face(heading)?.due
  claim if due == :extend { is_extended_before(schedule.steps, -1, cut) }
  claim if due == :secure { is_secured_and_extended_before(schedule.steps, -1, cut) }

  steps = schedule.steps
  prove safety.is_possible(schedule.mine, steps[..cut], steps[cut])
  if steps[..cut].find_last_where(step => step.is_job_at(heading)) is some(extend) {
    prove safety.keeps_clear(schedule.mine, steps[extend], steps[cut])
    prove is_extended_before(steps, -1, cut)
    prove safety.is_possible(schedule.mine, steps[..extend], steps[extend])
    if steps[..extend].find_last_where(step => step.is_job_at(heading)) is some(secure) {
      prove safety.keeps_clear(schedule.mine, steps[secure], steps[cut])
      prove is_extended_before(steps, secure, cut)
    }
  }
}

// Some step after the one at `after` does this job, and finishes it within the shift.
spec fn is_finished(plan: Plan, heading: PlaceId, stage: Stage, after: Int) -> Bool {
  steps = plan.schedule.steps
  any at in after + 1..steps.size {
    is_job(steps[at], heading, stage) and steps[at].end <= plan.minutes
  }
}

// The heading's roof is bare after the step at `after`, or from the start of the shift if
// that's -1.
spec fn is_bare(plan: Plan, heading: PlaceId, after: Int) -> Bool {
  if after == -1 { return plan.schedule.mine.face(heading)?.due == :secure }
  plan.schedule.steps.get(after) is some(cut)
    and is_job(cut, heading, :cut)
    and cut.end <= plan.minutes
}

// A change of shift forgets no job that a heading is owed. The next shift's cuts wait for whatever
// is handed on, by `no_first_cut_too_soon`, so the rule holds over any number of shifts.
pub proof fn no_job_lost_at_handover(plan: Plan, next: Mine, heading: PlaceId, after: Int) {
  require is_handed_on(plan, next) and is_bare(plan, heading, after)

  spec due = next.face(heading)?.due
  claim due == :secure or is_finished(plan, heading, :secure, after)
  claim due == :secure or due == :extend or is_finished(plan, heading, :extend, after)

  (mine, steps) = (plan.schedule.mine, plan.schedule.steps)
  if after >= 0 { prove safety.is_possible(mine, steps[..after], steps[after]) }
  if steps.find_last_where(step => step.is_job_at(heading)) is some(last) {
    prove safety.is_possible(mine, steps[..last], steps[last])
    if steps[..last].find_last_where(step => step.is_job_at(heading)) is some(before) {
      // Only a heading's first job can be paused for the whole shift.
      prove steps[..last][before].touches(heading) and steps[last].start < plan.minutes
      prove safety.keeps_clear(mine, steps[before], steps[last])
      prove safety.is_possible(mine, steps[..before], steps[before])
      if steps[..before].find_last_where(step => step.is_job_at(heading)) is some(earlier) {
        prove safety.keeps_clear(mine, steps[earlier], steps[last])
      }
    }
  }
}

// The same goes for a heading that began the shift secured, but not yet extended.
pub proof fn no_extension_lost_at_handover(plan: Plan, next: Mine, heading: PlaceId) {
  require is_handed_on(plan, next) and plan.schedule.mine.face(heading)?.due == :extend
  claim next.face(heading)?.due == :extend or is_finished(plan, heading, :extend, -1)

  (mine, steps) = (plan.schedule.mine, plan.schedule.steps)
  if steps.find_where(step => step.is_job_at(heading)) is some(first)
      and steps.find_last_where(step => step.is_job_at(heading)) is some(last) {
    prove safety.is_possible(mine, steps[..first], steps[first])
    if first < last { prove safety.keeps_clear(mine, steps[first], steps[last]) }
  }
}

// So a heading that one shift has cut isn't cut by the next until its cycle is complete.
pub proof fn no_cut_too_soon_next_shift(
  plan: Plan,
  later: Schedule,
  heading: PlaceId,
  first: Int,
  again: Int,
) {
  require is_handed_on(plan, later.mine) and first >= 0 and is_bare(plan, heading, first)
  require 0 <= again < later.steps.size and is_job(later.steps[again], heading, :cut)
  claim is_secured_and_extended_before(later.steps, -1, again)
    or is_finished(plan, heading, :secure, first)
      and (is_finished(plan, heading, :extend, first) or is_extended_before(later.steps, -1, again))

  no_job_lost_at_handover(plan, later.mine, heading, first)
  no_first_cut_too_soon(later, heading, again)
}

// Two machines never meet in a single-width passage, since it never has two in it.
pub proof fn no_meeting_head_on(
  schedule: Schedule,
  passage: PassageId,
  one: Int,
  other: Int,
  minute: Int,
) {
  require 0 <= one < other < schedule.steps.size
  require schedule.mine.passages.get(passage)?.width == :single
  require schedule.steps[one].action == :drive(passage)
    and schedule.steps[other].action == :drive(passage)
  claim not (is_under_way(schedule.steps[one], minute)
    and is_under_way(schedule.steps[other], minute))
}

// The same goes for a stretch, however many bends it has.
pub proof fn no_meeting_in_a_stretch(
  schedule: Schedule,
  passage: PassageId,
  further: PassageId,
  one: Int,
  other: Int,
  minute: Int,
) {
  require 0 <= one < other < schedule.steps.size
  require schedule.mine.passages.get(further)?.width == :single
  require safety.are_in_one_stretch(schedule.mine, passage, further)
  require schedule.steps[one].action == :drive(passage)
    and schedule.steps[other].action == :drive(further)
  claim not (is_under_way(schedule.steps[one], minute)
    and is_under_way(schedule.steps[other], minute))
}

// A machine that reaches a bend drives on in the same minute. So once it has entered a stretch, it
// has a drive under way there until it leaves.
pub proof fn no_halt_at_a_bend(plan: Plan, arrival: Int) {
  require 0 <= arrival < plan.schedule.steps.size
  require plan.schedule.mine.is_bend(plan.schedule.steps[arrival].to)

  spec steps = plan.schedule.steps
  claim any next in arrival + 1..steps.size {
    steps[next].machine == steps[arrival].machine
      and steps[next].action is :drive(_)
      and steps[next].from == steps[arrival].to
      and steps[next].start == steps[arrival].end
  }

  // The machine isn't left at the bend, so it has a next step.
  (mine, machine) = (plan.schedule.mine, steps[arrival].machine)
  prove steps.find_last_where(step => step.machine == machine) is some(last) and last > arrival
  if steps[arrival + 1..].find_where(step => step.machine == machine) is some(offset) {
    following = arrival + 1 + offset
    prove safety.goes_straight_on(
      mine,
      plan.schedule.downtime,
      steps[..following],
      steps[following],
    )
  }
}

// Nobody drives in a stretch while a machine that began the shift at one of its bends is still
// standing there.
pub proof fn no_meeting_at_a_bend(
  schedule: Schedule,
  parked: MachineId,
  passage: PassageId,
  further: PassageId,
  at: Int,
) {
  require 0 <= at < schedule.steps.size and schedule.mine.machines.has(parked)
  require safety.is_bend_of(schedule.mine, schedule.mine.machines[parked].place, passage)
  require safety.are_in_one_stretch(schedule.mine, passage, further)
  require schedule.steps[at].action == :drive(further) and schedule.steps[at].machine != parked
  claim any step in schedule.steps[..at] {
    step.machine == parked and step.end <= schedule.steps[at].start
  }
}

// Nor does a machine meet one that's standing at the end of a passage. Whichever was in the heading
// before has finished driving out by the time that the next starts in.
pub proof fn no_meeting_at_a_face(schedule: Schedule, entry: Int, other: MachineId) {
  require 0 <= entry < schedule.steps.size and schedule.mine.machines.has(other)
  require schedule.mine.is_heading(schedule.steps[entry].to)
    and schedule.steps[entry].machine != other

  spec heading = schedule.steps[entry].to
  claim safety.place_after(schedule.mine, schedule.steps[..entry], other) != heading
  claim every step in schedule.steps[..entry] {
    step.from != heading or step.end <= schedule.steps[entry].start
  }

  prove safety.place_after(
    schedule.mine,
    schedule.steps[..entry + 1],
    schedule.steps[entry].machine,
  ) == heading
  prove safety.place_after(schedule.mine, schedule.steps[..entry + 1], other)
    == safety.place_after(schedule.mine, schedule.steps[..entry], other)
}

// A job starts only once its machine has been brought to the heading, and all its drives are over.
pub proof fn no_job_before_arrival(schedule: Schedule, at: Int) {
  require 0 <= at < schedule.steps.size and schedule.steps[at].action is :work(_)

  spec job = schedule.steps[at]
  claim safety.place_after(schedule.mine, schedule.steps[..at], job.machine) == job.to
  claim every step in schedule.steps[..at] { step.machine != job.machine or step.end <= job.start }
}

spec fn is_in_force(it: Downtime, minute: Int) -> Bool {
  it.start <= minute < it.start + it.minutes
}

// No machine drives during a stop that's for it, so none is caught in a passage.
pub proof fn no_drive_during_a_stop(schedule: Schedule, at: Int, stop: Downtime, minute: Int) {
  require 0 <= at < schedule.steps.size and schedule.steps[at].action is :drive(_)
  require schedule.downtime.has(stop)
  require stop.subject == :all_machines or stop.subject == :machine(schedule.steps[at].machine)
  claim not (is_under_way(schedule.steps[at], minute) and is_in_force(stop, minute))
}

// Nobody drives in a passage while it's closed, or while any other in its stretch is.
pub proof fn no_drive_during_a_closure(
  schedule: Schedule,
  at: Int,
  closure: Downtime,
  closed: PassageId,
  passage: PassageId,
  minute: Int,
) {
  require 0 <= at < schedule.steps.size and schedule.steps[at].action == :drive(passage)
  require schedule.downtime.has(closure) and closure.subject == :passage(closed)
  require closed == passage or safety.are_in_one_stretch(schedule.mine, closed, passage)
  claim not (is_under_way(schedule.steps[at], minute) and is_in_force(closure, minute))
}

// A machine that has driven to a bend isn't stopped in the minute that it spends there.
pub proof fn no_stop_at_a_bend(plan: Plan, arrival: Int) {
  require 0 <= arrival < plan.schedule.steps.size
  require plan.schedule.mine.is_bend(plan.schedule.steps[arrival].to)

  spec step = plan.schedule.steps[arrival]
  claim not safety.is_stopped(plan.schedule.downtime, step.machine, step.end)

  no_halt_at_a_bend(plan, arrival)
}

// A job's minutes before the shift's end and those that it hands on add up to all that it needs.
pub proof fn no_minute_lost_at_handover(plan: Plan, next: Mine, job: Step, left: Face) {
  require is_handed_on(plan, next) and next.face(job.to) == left
  require plan.schedule.steps.last_where(step => step.is_job_at(job.to)) == job
  require job.end > plan.minutes

  spec downtime = plan.schedule.downtime
  claim job.action == :work(left.due)
  claim safety.working_minutes(downtime, job.machine, job.start, plan.minutes)
      + (carryover.length_of(left, left.due) - left.minutes_done)
    == safety.working_minutes(downtime, job.machine, job.start, job.end)

  if job.start < plan.minutes {
    safety.minutes_add_up(downtime, job.machine, job.start, plan.minutes, job.end)
  }
}

// A machine that a stop holds past the shift's end is stopped for those minutes of the next.
pub proof fn no_stop_lost_at_handover(
  found: [Downtime],
  shift_end: Int,
  next: [Downtime],
  machine: MachineId,
  minute: Int,
) {
  require carryover.is_downtime_handed_on(found, shift_end, next) and minute >= 0
  require any it in found {
    it.start < shift_end and safety.is_stop_for(it, machine) and is_in_force(it, shift_end + minute)
  }

  claim safety.is_stopped(next, machine, minute)
}

// A move yields no tons, leaves every heading needing the job that it did, and changes no step
// that was planned before it.
pub proof fn no_gain_or_delay_from_a_move(plan: Plan, move: Order, moved: Plan) {
  require move.errand is :move(_) and plan.adding(move) returns it and identical(it, moved)
  claim moved.schedule.steps[..plan.schedule.steps.size] == plan.schedule.steps
  claim tonnage.from_mine(moved) == tonnage.from_mine(plan)
  claim every heading: PlaceId {
    moved.schedule.due_at(heading) == plan.schedule.due_at(heading)
  }

  (before, after) = (plan.schedule, moved.schedule)
  added = after.steps[before.steps.size..]
  prove after.steps == before.steps + added
}

// Whatever is planned after a move, its machine's next step starts at the junction, once it has
// arrived. If there's no such step, that's where the next shift finds it.
pub proof fn no_straying_after_a_move(
  plan: Plan,
  move: Order,
  moved: Plan,
  later: Plan,
  next: Mine,
) {
  require move.errand is :move(_) and plan.adding(move) returns it and identical(it, moved)

  spec count = moved.schedule.steps.size

  require later.schedule.steps.size >= count
    and later.schedule.steps[..count] == moved.schedule.steps
  require is_handed_on(later, next)

  claim if later.schedule.steps[count..].first_where(step => step.machine == move.machine)
      is some(step) {
    step.from == move.place() and step.start >= moved.schedule.steps[count - 1].end
  } else {
    next.machines.get(move.machine)?.place == move.place()
  }

  (mine, steps) = (later.schedule.mine, later.schedule.steps)
  prove count > 0
    and steps[count - 1].machine == move.machine
    and steps[count - 1].to == move.place()
  prove safety.is_possible(mine, steps[..count - 1], steps[count - 1])
  if steps[count..].find_where(step => step.machine == move.machine) is some(offset) {
    following = count + offset
    prove safety.place_after(mine, steps[..following], move.machine) == move.place()
  } else {
    prove safety.place_after(mine, steps, move.machine) == move.place()
  }
}
