// A machine's shift from its operator's seat: each wait, drive and job in turn.
import ./mine { MachineId, PlaceId }
import ./schedule { Schedule }
import ./step { Step }

// `for_machine` is the one that has to get out of the way.
pub data Wait { place: PlaceId, start: Int, end: Int, for_machine: MachineId? }

pub type Leg = waiting(Wait) | doing(Step)

pub fn Leg.start(self) -> Int {
  match self {
    :waiting(wait) => wait.start
    :doing(step) => step.start
  }
}

pub fn Leg.end(self) -> Int {
  match self {
    :waiting(wait) => wait.end
    :doing(step) => step.end
  }
}

pub fn itinerary(schedule: Schedule, machine: MachineId) -> List<Leg> {
  // Crews work from this and not from the Schedule, so it's only safe if it has the same steps.
  claim result.flat_map(leg => if leg is :doing(step) { [step] } else { [] })
    == schedule.steps.filter(step => step.machine == machine)

  var legs = List<Leg>(), free_at: Int = schedule.mine.machines[machine].delay
  for step in schedule.steps {
    if step.machine != machine { continue }
    if step.start > free_at {
      legs.push(:waiting(Wait {
        place: step.from,
        start: free_at,
        end: step.start,
        for_machine: waited_for(schedule, step),
      }))
    }

    legs.push(:doing(step))
    free_at = step.end
  }

  legs
}

// A drive that's held up starts just as another leaves its stretch, or else so as to start into the
// heading at the far end just as another has left that.
fn waited_for(schedule: Schedule, drive: Step) -> MachineId? {
  :drive(passage) = drive.action else return none
  last = try schedule.steps.first_where(
    step => step.machine == drive.machine
      and step.start >= drive.start
      and not schedule.stretches.has_bend_at(step.to)
  )

  is_entering = schedule.mine.is_heading(last.to)
  schedule.steps.first_where(other => {
    is_in_stretch = other.action is :drive(theirs) and schedule.stretches.joins(theirs, passage)
    is_in_stretch and other.end == drive.start
      or is_entering and other.touches(last.to) and other.end == last.start
  })?.machine
}
