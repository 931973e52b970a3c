// The words in which the planner is asked about a risky edit of a heading.
import ../rules/cycle { Face, Stage }
import ../rules/face_risk { Risk }

pub data Question { title: Text, detail: Text, accept: Text = "Take as done" }

pub fn question_about(risk: Risk, heading: Str, was: Face, face: Face) -> Question {
  job = face.due.doing.lower_ascii()
  match risk {
    :passes_jobs => Question {
      title: "Take {jobs_between(was.due, face.due)} as done at {heading}?",
      detail: "The plan will go straight to {job} there."
        + if was.minutes_done > 0 { " {loss(was)}" } else { "" },
    }
    :loses_minutes => Question {
      title: "Change {heading} to {job}?",
      detail: loss(was),
      accept: "Change the job",
    }
    :adds_minutes => {
      length = face.lengths.of_stage(face.due)
      Question {
        title: "Take {minutes(face.minutes_done)} of {job} as done at {heading}?",
        detail: "The plan will allow only {length - face.minutes_done} of its {length} minutes.",
      }
    }
  }
}

// The jobs that a heading goes through to get from needing one to needing another.
fn jobs_between(from: Stage, to: Stage) -> Text {
  jobs: List<Stage> = if from.next() == to { [from] } else { [from, from.next()] }
  jobs.map(job => job.doing.lower_ascii()).join(" and ")
}

fn loss(was: Face) -> Text {
  "The {minutes(was.minutes_done)} of {was.due.doing.lower_ascii()} already done will be lost."
}

fn minutes(count: Int) -> Text { count.with_noun("minute", "minutes") }
