// One machine's instructions for the shift.
import ../rules/itinerary { Leg, itinerary }
import ../rules/mine { MachineId }
import ../stage_icon { StageChip }
import ../state/desk
import ../wording { instruction, place_name }

fn is_narrow(leg: Leg) -> Bool {
  leg is :doing(step) and step.action is :drive(id) and desk.mine.passages.get(id)?.width == :single
}

pub view RunSheet(id: MachineId) {
  machine = desk.mine.machines.get(id) else return

  <div class="run-sheet">
    <h4><StageChip stage={machine.stage}/> {machine.name}</h4>
    <ol>
      if machine.delay > 0 {
        <li><time>{desk.shift.span(0, machine.delay)}</time> " " <span>"Out of service"</span></li>
      }
      for at, leg in itinerary(desk.plan.schedule, id) key at {
        <li class.job={leg is :doing(step) and step.action is :work(_)}>
          <time>{desk.shift.span(leg.start(), leg.end())}</time>
          " "
          <span>
            {instruction(desk.mine, leg)}
            if is_narrow(leg) { " " <small>"narrow"</small> }
            if leg.end() > desk.shift.minutes { " " <small>"into the next shift"</small> }
          </span>
        </li>
      }
    </ol>
    <p>"Ends the shift at {place_name(desk.mine, desk.plan.schedule.place_of(id))}."</p>
  </div>
}
