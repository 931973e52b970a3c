// What each machine could do for a heading, and what it means to drop the heading's card somewhere.
import ./cycle { Stage }
import ./mine { PlaceId }
import ./order { Order }
import ./plan { Plan, Progress }

pub data Offer { order: Order, progress: Progress }

pub fn offers_for(plan: Plan, heading: PlaceId) -> List<Offer> {
  plan.candidates().filter(order => order.errand == :job(heading)).map(order => {
    progress = Progress.planned(plan.assigning(order).assignment) catch refusal {
      Progress.stalled(refusal)
    }

    Offer { order, progress }
  })
}

pub type Drop = stays | skips_ahead(due: Stage) | no_machine(due: Stage) | sends(Offer)

// A card waits in the column of the job that it needs. Dragging it on one column plans that job,
// for the machine that can start it soonest.
pub fn drop_on(plan: Plan, heading: PlaceId, column: Stage) -> Drop {
  due = plan.schedule.due_at(heading) else return :stays
  if column == due { return :stays }
  if column != due.next() { return :skips_ahead(due) }

  offers = offers_for(plan, heading)
  soonest = offers.min_by(offer => match offer.progress {
    :planned(assignment) => (0, assignment.start())
    :stalled(:too_late) => (1, 0)
    :stalled(_) => (2, 0)
  }) else return :no_machine(due)

  :sends(soonest)
}
