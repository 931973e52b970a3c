// Which edits of a heading's face need the planner's yes, and why.
import ./cycle { Face }

// An edit `passes_jobs` if it goes straight to a later job, and `adds_minutes` if it takes more of
// securing or extending as done. One that `loses_minutes` changes a job that's part done.
pub type Risk = passes_jobs | loses_minutes | adds_minutes

// The worst risk in entering `face` for one that `was`.
pub fn risk_of(was: Face, face: Face) -> Risk? {
  claim (result is not none) == (cycle.skips_work(was, face) or cycle.wipes_minutes(was, face))

  if face.due != was.due {
    // Going to securing skips nothing, since the roof and the services are then done before any
    // cut.
    if face.due != :secure { return :passes_jobs }
    if was.minutes_done > 0 { return :loses_minutes }
  }

  if face.due != :cut and face.minutes_done > was.minutes_done { :adds_minutes } else { none }
}
