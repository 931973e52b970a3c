// What an order comes to in a plan, whether it's for a job or a move.
import ./cycle { Stage }
import ./mine { Mine }
import ./step { Step }

// `stage` is that of the order's machine. The steps are the drives out of any machine that was in
// the heading, then the journey, and then the job if there is one.
pub data Assignment { stage: Stage, steps: List<Step> } where steps.size > 0

// This is always by the order's machine, and ends at its place.
pub fn Assignment.last_step(self) -> Step {
  claim result == @steps.last()

  @steps[@steps.size - 1]
}

fn Assignment.job(self) -> Step? {
  last = @last_step()
  if last.action is :work(_) { last } else { none }
}

pub fn Assignment.journey(self) -> List<Step> {
  machine = @last_step().machine
  @steps.filter(step => step.machine == machine and step.action is :drive(_))
}

pub fn Assignment.meters(self, mine: Mine) -> Int {
  @journey()
    .sum(drive => if drive.action is :drive(id) { Int(mine.passages[id].meters) } else { 0 })
}

// It's listed with the times of its job, or else with those of setting off and of arriving.
pub fn Assignment.start(self) -> Int {
  claim if @steps.last() is some(job) and job.action is :work(_) { result == job.start }

  @job()?.start else @sets_off_at()
}

pub fn Assignment.end(self) -> Int { @last_step().end }

// It's watched from when the first of its machines sets off, until its job starts or it arrives.
pub fn Assignment.sets_off_at(self) -> Int {
  @steps.map(step => step.start).min() else panic("it has a step")
}

pub fn Assignment.settles_at(self) -> Int { @job()?.start else @end() }
