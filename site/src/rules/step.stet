// One thing that one machine does: a drive along one passage, or a job at one face.
import ./cycle { Stage }
import ./mine { MachineId, PassageId, PlaceId }

pub type Action = drive(PassageId) | work(Stage)

// Times are minutes since the shift began. A job's `from` and `to` are both its heading, and it
// pauses for any stops between its `start` and its `end`.
pub data Step {
  machine: MachineId,
  action: Action,
  from: PlaceId,
  to: PlaceId,
  start: Int,
  end: Int,
}

pub fn Step.minutes(self) -> Int { @end - @start }

pub fn Step.touches(self, place: PlaceId) -> Bool { @from == place or @to == place }

pub fn Step.is_job_at(self, heading: PlaceId) -> Bool { @action is :work(_) and @to == heading }

pub fn Step.stage(self) -> Stage? {
  if @action is :work(stage) { stage } else { none }
}
