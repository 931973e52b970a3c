// The times at which a machine is stopped or a passage is closed.
import ./carryover
import ./mine { MachineId, Mine, PassageId }

// It's a closure if it's for a passage, and otherwise a stop.
pub type Subject = all_machines | machine(MachineId) | passage(PassageId)

pub type MinuteOfShift = Int where 0 <= it < 720, "A stop or a closure starts within the shift."
pub type DownMinutes = Int where 1 <= it <= 1440

// `start` counts from the shift's start, and so moves with it.
pub data Downtime {
  subject: Subject,
  start: MinuteOfShift,
  minutes: DownMinutes,
  reason: Text = "",
  is_every_shift: Bool = false,
}

pub fn Downtime.end(self) -> Int { @start + @minutes }

pub fn Downtime.covers(self, minute: Int) -> Bool { @start <= minute < @end() }

pub fn Downtime.is_closure(self) -> Bool { @subject is :passage(_) }

pub fn Downtime.stops(self, machine: MachineId) -> Bool {
  @subject == :all_machines or @subject == :machine(machine)
}

pub fn Downtime.belongs_in(self, mine: Mine) -> Bool {
  match @subject {
    :all_machines => true
    :machine(id) => mine.machines.has(id)
    :passage(id) => mine.passages.has(id)
  }
}

// A shift that has been shortened ignores those that it no longer reaches.
pub fn Downtime.is_in_shift(self, shift_minutes: Int) -> Bool { @start < shift_minutes }

// What's left of it when the shift ends, as the one-off that opens the next.
pub fn Downtime.left_over(self, shift_minutes: Int) -> Downtime? {
  if not @is_in_shift(shift_minutes) or @end() <= shift_minutes { return none }
  Downtime { ..self, start: 0, minutes: @end() - shift_minutes, is_every_shift: false }
}

pub fn for_next_shift(all: [Downtime], shift_minutes: Int) -> List<Downtime> {
  claim carryover.is_downtime_handed_on(all, shift_minutes, result)

  all.filter_map(it => it.left_over(shift_minutes)) + all.filter(it => it.is_every_shift)
}
