// One machine's instructions for the shift.
import ../rules/itinerary { Leg, itinerary }
import ../rules/mine { MachineId }
import ../stage_icon { StageChip }
import ../state/desk
import ../wording { instruction, place_name }

fn is_job(leg: Leg) -> Bool { leg is :doing(step) and step.action is :work(_) }

fn is_narrow(leg: Leg) -> Bool {
  leg is :doing(step) and step.action is :drive(id) and desk.mine.passages.get(id)?.width == :single
}

// A machine has to drive between one job and its next, so work that follows work is the same job.
fn is_continued(legs: [Leg], at: Int) -> Bool {
  is_job(legs[at]) and legs[..at].last_where(leg => leg is :doing(_)) is some(last) and is_job(last)
}

pub view RunSheet(id: MachineId) {
  machine = desk.mine.machines.get(id) else return
  legs = itinerary(desk.plan.schedule, id)

  <div class="run-sheet">
    <h4><StageChip stage={machine.stage}/> {machine.name}</h4>
    <ol>
      if machine.delay > 0 {
        <li><time>{desk.shift.span(0, machine.delay)}</time> " " <span>"Out of service"</span></li>
      }
      for at, leg in legs key at {
        <li class.job={is_job(leg)} class.stop={leg is :stopped(_, _)}>
          <time>{desk.shift.span(leg.start(), leg.end())}</time>
          " "
          <span>
            {instruction(desk.mine, leg)}
            if is_narrow(leg) { " " <small>"narrow"</small> }
            if is_continued(legs, at) { " " <small>"continued"</small> }
            if leg.start() >= desk.shift.minutes {
              " " <small>"after this shift"</small>
            } else if leg.end() > desk.shift.minutes {
              " " <small>"into the next shift"</small>
            }
          </span>
        </li>
      }
    </ol>
    <p>"Ends the shift at {place_name(desk.mine, desk.plan.schedule.place_of(id))}."</p>
  </div>
}
