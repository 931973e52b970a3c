// What a machine is waiting for, when a drive starts later than the machine was free.
import ./downtime { Downtime }
import ./mine { MachineId, PlaceId }
import ./schedule { Schedule }

// The machine is one that has to get out of the way.
pub type Cause = machine(MachineId) | downtime(Downtime)

pub data Wait { place: PlaceId, start: Int, end: Int, cause: Cause? }

// The minutes at which one thing keeps a machine from setting off.
data Hold { from: Int, until: Int, cause: Cause }

// The waits from `free_at` until the step at this position starts. Each thing that held it up has
// its own, but one machine after another is a single wait, for the last of them.
pub fn waits_before(schedule: Schedule, at: Int, free_at: Int) -> List<Wait> {
  drive = schedule.steps[at]
  if drive.start == free_at or drive.action is :work(_) { return [] }

  holds = holds_on(schedule, at)
  var waits = List<Wait>(), start = free_at
  while start < drive.start {
    var end = start
    while holding(holds, end) is some(hold) and hold.cause is :machine(_) { end = hold.until }
    last = if end > start {
      holds.first_where(it => it.until == end)
    } else {
      holding(holds, start)
    }

    end = last?.until else drive.start
    waits.push(Wait { place: drive.from, start, end, cause: last?.cause })
    start = end
  }

  waits
}

fn holding(holds: [Hold], minute: Int) -> Hold? {
  try holds.first_where(hold => hold.from <= minute < hold.until)
}

// Machines come first, since a stop or a closure is only to blame if the way was otherwise clear.
fn holds_on(schedule: Schedule, at: Int) -> List<Hold> {
  drive = schedule.steps[at]
  :drive(passage) = drive.action else panic("only a drive is held up")
  last = schedule.steps[at..].first_where(
    step => step.machine == drive.machine and not schedule.stretches.has_bend_at(step.to)
  ) else panic("a plan leaves no machine at a bend")

  (lead, minutes) = (last.start - drive.start, last.end - drive.start)
  is_narrow = schedule.mine.passages[passage].width == :single
  var holds = List<Hold>()
  for other in schedule.steps[..at] {
    if other.machine == drive.machine { continue }
    cause = Cause.machine(other.machine)
    if is_narrow and other.action is :drive(theirs) and schedule.stretches.joins(theirs, passage) {
      // A machine that starts the shift at a bend holds the stretch from the first minute.
      is_parked = schedule.stretches.has_bend_at(other.from)
        and schedule.steps.first_where(step => step.machine == other.machine) == other
      holds.push(Hold {
        from: if is_parked { 0 } else { other.start - minutes + 1 },
        until: other.end,
        cause,
      })
    }

    if schedule.mine.is_heading(last.to) and other.touches(last.to) {
      holds.push(Hold { from: 0, until: other.end - lead, cause })
    }
  }

  for it in schedule.downtime.sorted_by(each => each.start) {
    if not schedule.keeps_out(it, drive.machine, passage) { continue }
    holds.push(Hold { from: it.start - minutes + 1, until: it.end(), cause: :downtime(it) })
  }

  holds
}
