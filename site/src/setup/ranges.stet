// What each number field accepts. A limit is only written in its type, and is read from there as
// the page is built.
import fields
import ../rules/cycle { JobMinutes, MinutesDone, Tons }
import ../rules/downtime { DownMinutes }
import ../rules/mine { Delay, Meters, Speed }
import ../rules/plan { ShiftMinutes }

pub data Range { least: Int, most: Int }

fn range_of<T: fields.Fields>() -> Range {
  :checked(_, some(rule)) = fields.shape<T>() else panic("the type has a where")
  (some(least), some(most)) = (rule.range?.low, rule.range?.high) else panic("it has both limits")
  Range { least, most }
}

pub const shift_minutes = range_of<ShiftMinutes>()
pub const job_minutes = range_of<JobMinutes>()
pub const minutes_done = range_of<MinutesDone>()
pub const tons = range_of<Tons>()
pub const meters = range_of<Meters>()
pub const speed = range_of<Speed>()
pub const delay = range_of<Delay>()
pub const down_minutes = range_of<DownMinutes>()
