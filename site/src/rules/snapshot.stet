// The mine at one minute of a planned shift.
import ./cycle { Stage }
import ./mine { MachineId, PlaceId }
import ./schedule { Schedule }
import ./step { Step }

// A machine that's `held` has somewhere to go, and the step is the drive that it's waiting to make.
pub type Activity = idle | out_of_service | held(Step) | driving(Step) | working(Step)

// While a machine is driving, `place` is the one that it has left.
pub data MachineState { place: PlaceId, activity: Activity }

pub fn machine_state(schedule: Schedule, id: MachineId, minute: Int) -> MachineState {
  machine = schedule.mine.machines[id]
  if minute < machine.delay {
    return MachineState { place: machine.place, activity: :out_of_service }
  }

  step = schedule.steps.first_where(step => step.machine == id and step.end > minute)
    else return MachineState { place: schedule.place_of(id), activity: :idle }

  activity: Activity = if step.start > minute {
    :held(step)
  } else if step.action is :work(_) {
    :working(step)
  } else {
    :driving(step)
  }

  MachineState { place: step.from, activity }
}

pub data FaceState { due: Stage, percent_done: Int, is_being_worked: Bool = false }

pub fn face_state(schedule: Schedule, heading: PlaceId, minute: Int) -> FaceState? {
  face = try schedule.mine.face(heading)
  job = schedule.steps.last_where(step => step.is_job_at(heading) and step.start <= minute)
    else return FaceState {
      due: face.due,
      percent_done: 100 * face.minutes_done / face.lengths.of_stage(face.due),
    }

  stage = try job.stage()
  if job.end <= minute { return FaceState { due: stage.next(), percent_done: 0 } }
  length = face.lengths.of_stage(stage)
  FaceState {
    due: stage,
    percent_done: 100 * (length - (job.end - minute)) / length,
    is_being_worked: true,
  }
}
