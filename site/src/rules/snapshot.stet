// The mine at one minute of a planned shift.
import ./cycle { Stage }
import ./mine { MachineId, PassageId, PlaceId }
import ./schedule { Schedule }
import ./step { Step }

// A machine that's `held` has somewhere to go, and the step is the drive that it's waiting to make.
pub type Activity = idle | out_of_service | stopped | held(Step) | driving(Step) | working(Step)

// While a machine is driving, `place` is the one that it has left.
pub data MachineState { place: PlaceId, activity: Activity }

pub fn machine_state(schedule: Schedule, id: MachineId, minute: Int) -> MachineState {
  next = schedule.steps.first_where(step => step.machine == id and step.end > minute)
  place = next?.from else schedule.place_of(id)
  if schedule.is_stopped(id, minute) { return MachineState { place, activity: :stopped } }
  if minute < schedule.mine.machines[id].delay {
    return MachineState { place, activity: :out_of_service }
  }

  step = next else return MachineState { place, activity: :idle }
  activity: Activity = if step.start > minute {
    :held(step)
  } else if step.action is :work(_) {
    :working(step)
  } else {
    :driving(step)
  }

  MachineState { place, activity }
}

pub fn is_closed(schedule: Schedule, passage: PassageId, minute: Int) -> Bool {
  schedule.downtime.any(it => it.covers(minute) and schedule.closes(it, passage))
}

pub data FaceState {
  due: Stage,
  percent_done: Int,
  is_being_worked: Bool = false,
  is_paused: Bool = false,
}

pub fn face_state(schedule: Schedule, heading: PlaceId, minute: Int) -> FaceState? {
  face = try schedule.mine.face(heading)
  job = schedule.steps.last_where(step => step.is_job_at(heading) and step.start <= minute)
    else return FaceState {
      due: face.due,
      percent_done: 100 * face.minutes_done / face.lengths.of_stage(face.due),
    }

  stage = try job.stage()
  if job.end <= minute { return FaceState { due: stage.next(), percent_done: 0 } }
  length = face.lengths.of_stage(stage)
  is_paused = schedule.is_stopped(job.machine, minute)
  FaceState {
    due: stage,
    percent_done: 100 * (length - schedule.minutes_left(job, minute)) / length,
    is_being_worked: not is_paused,
    is_paused,
  }
}
