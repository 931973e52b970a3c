// The cycle that every heading repeats, and the work that each turn of it takes.
import json { Json }

pub table Stage | verb: Str | doing: Str  | machine: Str {
  cut           | "Cut"     | "Cutting"   | "Miner"
  secure        | "Secure"  | "Securing"  | "Bolter"
  extend        | "Extend"  | "Extending" | "Service rig"
}

pub Stage is Json

pub fn Stage.next(self) -> Stage {
  match self {
    :cut => :secure
    :secure => :extend
    :extend => :cut
  }
}

pub type JobMinutes = Int where 10 <= it <= 1440
pub type MinutesDone = Int where 0 <= it < 1440
pub type Tons = Int where 1 <= it <= 100_000

pub data JobLengths { cut: JobMinutes, secure: JobMinutes, extend: JobMinutes }

pub fn JobLengths.of_stage(self, stage: Stage) -> JobMinutes {
  match stage {
    :cut => @cut
    :secure => @secure
    :extend => @extend
  }
}

pub fn JobLengths.changing(self, stage: Stage, minutes: JobMinutes) -> JobLengths {
  match stage {
    :cut => JobLengths { ..self, cut: minutes }
    :secure => JobLengths { ..self, secure: minutes }
    :extend => JobLengths { ..self, extend: minutes }
  }
}

// The working end of a heading, as the shift finds it. `due` is the job that it needs first, and an
// earlier shift may have done some of that.
pub data Face { lengths: JobLengths, tons: Tons, due: Stage, minutes_done: MinutesDone = 0 }
  where minutes_done < lengths.of_stage(due)

pub Face is Json

// What the first `minutes` of a cut yield. Rounding this running total, and not each part of it,
// means that a cut which is shared between shifts still adds up to the face's tons.
pub fn Face.tons_after(self, minutes: Int) -> Int {
  require 0 <= minutes <= @lengths.cut
  claim 0 <= result <= @tons
  claim if minutes == 0 { result == 0 }
  claim if minutes == @lengths.cut { result == @tons }

  @tons * minutes / @lengths.cut
}

// Entering `face` for one that `was` takes some securing or extending as done. Going to the start
// of securing doesn't, since the roof and the services are then both done before any cut.
pub spec fn skips_work(was: Face, face: Face) -> Bool {
  if face.due == was.due {
    return face.due != :cut and face.minutes_done > was.minutes_done
  }

  face.due != :secure or face.minutes_done > 0
}

// The minutes done belong to the job that's due, so they go when that's changed.
pub spec fn wipes_minutes(was: Face, face: Face) -> Bool {
  face.due != was.due and was.minutes_done > 0
}

expect Stage.all.map(stage => stage.next()) == [:secure, :extend, :cut]

test "part of a cut yields its share of the tons, rounded down" {
  face = Face { lengths: JobLengths { cut: 90, secure: 30, extend: 20 }, tons: 400, due: :cut }
  expect [0, 30, 45, 90].map(minutes => face.tons_after(minutes)) == [0, 133, 200, 400]
}
