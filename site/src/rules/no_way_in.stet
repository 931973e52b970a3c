// The headings that a plan leaves with no way in. access.stet defines them.
import ./access
import ./cycle { Stage }
import ./mine { PlaceId }
import ./next_shift { face_at_end }
import ./plan { Plan }
import ./reach
import ./schedule { Schedule }
import ./tonnage
import ./yields { tons_ready }

// The mine has machines for the heading's next job, and the shift leaves none that can get to it.
pub fn has_no_way_in(plan: Plan, heading: PlaceId) -> Bool {
  require plan.schedule.mine.is_heading(heading)
  claim result == access.has_no_way_in(plan.schedule, heading, face_at_end(plan, heading).due)

  is_beyond_its_crew(plan.schedule, heading, face_at_end(plan, heading).due)
}

fn is_beyond_its_crew(schedule: Schedule, heading: PlaceId, job: Stage) -> Bool {
  claim result == access.has_no_way_in(schedule, heading, job)

  crew = schedule.mine.machines_for(job)
  not crew.is_empty() and not crew.any(machine => reach.can_reach(schedule, machine, heading))
}

// The part of a figure of work left that has no way in.
pub data Share { headings: Int, tons_ready: Int }

pub fn with_no_way_in(plan: Plan, stage: Stage) -> Share {
  spec counted = plan.schedule.mine.headings().filter(
    id => face_at_end(plan, id).due == stage and access.has_no_way_in(plan.schedule, id, stage)
  )
  claim result.headings == counted.size
  claim result.tons_ready == counted.sum(id => tonnage.ready(face_at_end(plan, id)))

  headings = plan.schedule.mine.headings()
    .filter(id => face_at_end(plan, id).due == stage and has_no_way_in(plan, id))
  prove headings == counted
  tons = headings.sum(id => tons_ready(face_at_end(plan, id)))
  proof sum_same(
    counted,
    id => tons_ready(face_at_end(plan, id)),
    id => tonnage.ready(face_at_end(plan, id)),
  )
  prove tons == counted.sum(id => tons_ready(face_at_end(plan, id)))
  Share { headings: headings.size, tons_ready: tons }
}
