// The harms that the brief rules out, put as a planner would put them, and proved of every
// Schedule.
import ./mine { MachineId, PassageId, PlaceId }
import ./safety { is_job }
import ./schedule { Schedule }
import ./step { Step }

spec fn is_under_way(step: Step, minute: Int) -> Bool { step.start <= minute < step.end }

// Before the job at `cut`, the heading's services are extended, and that job is over.
spec fn is_extended_before(steps: [Step], after: Int, cut: Int) -> Bool {
  any extend in after + 1..cut {
    is_job(steps[extend], steps[cut].to, :extend) and steps[extend].end <= steps[cut].start
  }
}

// Before the job at `cut`, the heading's roof is secured and then its services are extended.
spec fn is_secured_and_extended_before(steps: [Step], after: Int, cut: Int) -> Bool {
  any secure in after + 1..cut {
    is_job(steps[secure], steps[cut].to, :secure)
      and is_extended_before(steps, secure, cut)
      and steps[secure].end <= steps[cut].start
  }
}

// No tunnel is cut again until its previous cycle is complete.
pub proof fn no_second_cut_too_soon(schedule: Schedule, heading: PlaceId, first: Int, again: Int) {
  require 0 <= first < again < schedule.steps.size
  require is_job(schedule.steps[first], heading, :cut)
    and is_job(schedule.steps[again], heading, :cut)
  claim is_secured_and_extended_before(schedule.steps, first, again)

  steps = schedule.steps
  prove safety.is_possible(schedule.mine, steps[..again], steps[again])
  if steps[..again].find_last_where(step => step.is_job_at(heading)) is some(extend) {
    // The heading's job before a cut is an extension, so it can't be the first cut.
    prove first < extend and is_job(steps[extend], heading, :extend)
    prove safety.keeps_clear(schedule.mine, steps[extend], steps[again])
    prove safety.is_possible(schedule.mine, steps[..extend], steps[extend])
    if steps[..extend].find_last_where(step => step.is_job_at(heading)) is some(secure) {
      // Likewise, the job before that one secured the roof.
      prove first < secure and is_job(steps[secure], heading, :secure)
      prove safety.keeps_clear(schedule.mine, steps[secure], steps[again])
    }
  }
}

// The same goes for a cycle that an earlier shift began.
pub proof fn no_first_cut_too_soon(schedule: Schedule, heading: PlaceId, cut: Int) {
  require 0 <= cut < schedule.steps.size and is_job(schedule.steps[cut], heading, :cut)

  spec due = schedule.mine.face(heading)?.due
  claim if due == :extend { is_extended_before(schedule.steps, -1, cut) }
  claim if due == :secure { is_secured_and_extended_before(schedule.steps, -1, cut) }

  steps = schedule.steps
  prove safety.is_possible(schedule.mine, steps[..cut], steps[cut])
  if steps[..cut].find_last_where(step => step.is_job_at(heading)) is some(extend) {
    prove safety.keeps_clear(schedule.mine, steps[extend], steps[cut])
    prove is_extended_before(steps, -1, cut)
    prove safety.is_possible(schedule.mine, steps[..extend], steps[extend])
    if steps[..extend].find_last_where(step => step.is_job_at(heading)) is some(secure) {
      prove safety.keeps_clear(schedule.mine, steps[secure], steps[cut])
      prove is_extended_before(steps, secure, cut)
    }
  }
}

// Two machines never meet in a single-width passage, since it never has two in it.
pub proof fn no_meeting_head_on(
  schedule: Schedule,
  passage: PassageId,
  one: Int,
  other: Int,
  minute: Int,
) {
  require 0 <= one < other < schedule.steps.size
  require schedule.mine.passages.get(passage)?.width == :single
  require schedule.steps[one].action == :drive(passage)
    and schedule.steps[other].action == :drive(passage)
  claim not (is_under_way(schedule.steps[one], minute)
    and is_under_way(schedule.steps[other], minute))
}

// Nor does a machine meet one that's standing at the end of a passage. Whichever was in the heading
// before has finished driving out by the time that the next starts in.
pub proof fn no_meeting_at_a_face(schedule: Schedule, entry: Int, other: MachineId) {
  require 0 <= entry < schedule.steps.size and schedule.mine.machines.has(other)
  require schedule.mine.is_heading(schedule.steps[entry].to)
    and schedule.steps[entry].machine != other

  spec heading = schedule.steps[entry].to
  claim safety.place_after(schedule.mine, schedule.steps[..entry], other) != heading
  claim every step in schedule.steps[..entry] {
    step.from != heading or step.end <= schedule.steps[entry].start
  }

  prove safety.place_after(
    schedule.mine,
    schedule.steps[..entry + 1],
    schedule.steps[entry].machine,
  ) == heading
  prove safety.place_after(schedule.mine, schedule.steps[..entry + 1], other)
    == safety.place_after(schedule.mine, schedule.steps[..entry], other)
}

// A job starts only once its machine has been brought to the heading, and all its drives are over.
pub proof fn no_job_before_arrival(schedule: Schedule, at: Int) {
  require 0 <= at < schedule.steps.size and schedule.steps[at].action is :work(_)

  spec job = schedule.steps[at]
  claim safety.place_after(schedule.mine, schedule.steps[..at], job.machine) == job.to
  claim every step in schedule.steps[..at] { step.machine != job.machine or step.end <= job.start }
}
