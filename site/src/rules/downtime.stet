// The times at which a machine is stopped or a passage is closed.
import ./mine { MachineId, PassageId }

// It's a closure if it's for a passage, and otherwise a stop.
pub type Subject = all_machines | machine(MachineId) | passage(PassageId)

pub type MinuteOfShift = Int where 0 <= it < 720, "A stop or a closure starts within the shift."
pub type DownMinutes = Int where 1 <= it <= 1440, "A stop or a closure takes 1 to 1440 minutes."

// `start` counts from the shift's start, and so moves with it.
pub data Downtime {
  subject: Subject,
  start: MinuteOfShift,
  minutes: DownMinutes,
  reason: Text = "",
  is_every_shift: Bool = false,
}

pub fn Downtime.end(self) -> Int { @start + @minutes }

pub fn Downtime.covers(self, minute: Int) -> Bool { @start <= minute < @end() }

pub fn Downtime.stops(self, machine: MachineId) -> Bool {
  @subject == :all_machines or @subject == :machine(machine)
}

// A shift that has been shortened ignores those that it no longer reaches.
pub fn Downtime.is_in_shift(self, shift_minutes: Int) -> Bool { @start < shift_minutes }
