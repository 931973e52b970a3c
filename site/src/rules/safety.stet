// What makes a list of steps safe. Nothing here runs: these are the definitions that every
// Schedule is proved to meet, and they're kept apart from the code that has to meet them.
import ./cycle { Face, Stage }
import ./downtime { Downtime }
import ./mine { MachineId, Mine, PassageId, PlaceId }
import ./step { Step }

pub spec fn place_after(mine: Mine, steps: [Step], machine: MachineId) -> PlaceId {
  if steps.last_where(step => step.machine == machine) is some(last) { return last.to }
  mine.machines[machine].place
}

pub spec fn free_after(mine: Mine, steps: [Step], machine: MachineId) -> Int {
  if steps.last_where(step => step.machine == machine) is some(last) { return last.end }
  mine.machines[machine].delay
}

pub spec fn is_job(step: Step, heading: PlaceId, stage: Stage) -> Bool {
  step.to == heading and step.action == :work(stage)
}

pub spec fn is_stop_for(it: Downtime, machine: MachineId) -> Bool {
  match it.subject {
    :all_machines => true
    :machine(one) => one == machine
    :passage(_) => false
  }
}

pub spec fn is_stopped(downtime: [Downtime], machine: MachineId, minute: Int) -> Bool {
  any it in downtime {
    is_stop_for(it, machine) and it.start <= minute < it.start + it.minutes
  }
}

// How many of the minutes from `from` up to `to` the machine isn't stopped for.
pub spec fn working_minutes(downtime: [Downtime], machine: MachineId, from: Int, to: Int) -> Int {
  decreases max(to - from, 0)
  claim 0 <= result <= max(to - from, 0)

  if to <= from { return 0 }
  working_minutes(downtime, machine, from, to - 1)
    + if is_stopped(downtime, machine, to - 1) { 0 } else { 1 }
}

pub proof fn minutes_add_up(
  downtime: [Downtime],
  machine: MachineId,
  from: Int,
  middle: Int,
  to: Int,
) {
  require from <= middle <= to
  decreases to - middle
  claim working_minutes(downtime, machine, from, to)
    == working_minutes(downtime, machine, from, middle)
      + working_minutes(downtime, machine, middle, to)

  if middle < to { minutes_add_up(downtime, machine, from, middle, to - 1) }
}

// The minutes that a job still has to be worked for, once it's `minute`.
pub spec fn minutes_left(downtime: [Downtime], job: Step, minute: Int) -> Int {
  working_minutes(downtime, job.machine, max(job.start, minute), job.end)
}

// A job is worked for just the minutes that it needs, and neither starts nor ends in a stop.
pub spec fn gets_its_minutes(mine: Mine, downtime: [Downtime], earlier: [Step], job: Step) -> Bool {
  :work(stage) = job.action else return true
  face = mine.face(job.to) else return false
  length = match stage {
    :cut => face.lengths.cut
    :secure => face.lengths.secure
    :extend => face.lengths.extend
  }

  is_first = earlier.last_where(step => step.is_job_at(job.to)) is none
  minutes_left(downtime, job, job.start) == length - (if is_first { face.minutes_done } else { 0 })
    and not is_stopped(downtime, job.machine, job.start)
    and not is_stopped(downtime, job.machine, job.end - 1)
}

// The job is the next in its heading's cycle.
pub spec fn is_in_turn(face: Face, earlier: [Step], job: Step, stage: Stage) -> Bool {
  previous = earlier.last_where(step => step.is_job_at(job.to)) else return stage == face.due
  match stage {
    :cut => previous.action == :work(:extend)
    :secure => previous.action == :work(:cut)
    :extend => previous.action == :work(:secure)
  }
}

// The drive follows an open passage from end to end, no faster than its machine can go.
pub spec fn follows_passage(mine: Mine, drive: Step, id: PassageId) -> Bool {
  passage = mine.passages.get(id) else return false
  (passage.a == drive.from and passage.b == drive.to
      or passage.b == drive.from and passage.a == drive.to)
    and passage.width != :closed
    and (drive.end - drive.start) * mine.machines[drive.machine].speed >= passage.meters
}

// The step starts where its machine was left, and is one that the machine can do there.
pub spec fn is_possible(mine: Mine, earlier: [Step], step: Step) -> Bool {
  machine = mine.machines.get(step.machine) else return false
  if not machine.delay <= step.start < step.end { return false }
  if step.from != place_after(mine, earlier, step.machine) { return false }

  match step.action {
    :drive(passage) => follows_passage(mine, step, passage)
    :work(stage) => {
      face = mine.face(step.to) else return false
      step.from == step.to and stage == machine.stage and is_in_turn(face, earlier, step, stage)
    }
  }
}

// Each of these passages meets the next at a bend.
pub spec fn is_chain(mine: Mine, chain: [PassageId]) -> Bool {
  every at in 1..chain.size {
    any bend, _ in mine.places {
      is_bend_of(mine, bend, chain[at - 1]) and is_bend_of(mine, bend, chain[at])
    }
  }
}

pub spec fn is_bend_of(mine: Mine, place: PlaceId, id: PassageId) -> Bool {
  mine.is_bend(place) and mine.passages.get(id) is some(passage) and passage.touches(place)
}

// The two are the same passage, or have only bends between them.
pub spec fn are_in_one_stretch(mine: Mine, one: PassageId, other: PassageId) -> Bool {
  opaque
  any chain: List<PassageId> {
    chain.first() == one and chain.last() == other and is_chain(mine, chain)
  }
}

pub spec fn is_bend_in_stretch(mine: Mine, place: PlaceId, passage: PassageId) -> Bool {
  any own: PassageId {
    is_bend_of(mine, place, own) and are_in_one_stretch(mine, own, passage)
  }
}

// It's a closure of this passage, or of another in its stretch.
pub spec fn is_closure_for(mine: Mine, it: Downtime, passage: PassageId) -> Bool {
  it.subject is :passage(closed)
    and (closed == passage or are_in_one_stretch(mine, closed, passage))
}

// A drive shares no minute with a stop of its machine, or with a closure where it goes.
pub spec fn avoids_downtime(mine: Mine, downtime: [Downtime], step: Step) -> Bool {
  opaque
  :drive(passage) = step.action else return true
  every it in downtime {
    if is_stop_for(it, step.machine) or is_closure_for(mine, it, passage) {
      step.end <= it.start or it.start + it.minutes <= step.start
    }
  }
}

// A step from a bend starts the minute that its machine is free, so nobody waits there. Only one
// that began the shift there may leave later, as a stop or a closure ends.
pub spec fn goes_straight_on(
  mine: Mine,
  downtime: [Downtime],
  earlier: [Step],
  step: Step,
) -> Bool {
  opaque
  if mine.is_bend(step.from) {
    step.start == free_after(mine, earlier, step.machine)
      or (every it in earlier { it.machine != step.machine })
        and (any it in downtime { step.start == it.start + it.minutes })
  }
}

// A machine that starts the shift at a bend has to set off before another drives in its stretch.
pub spec fn gives_way(mine: Mine, earlier: [Step], step: Step) -> Bool {
  opaque
  :drive(passage) = step.action else return true
  every other, parked in mine.machines {
    if other != step.machine and is_bend_in_stretch(mine, parked.place, passage) {
      any it in earlier { it.machine == other and it.end <= step.start }
    }
  }
}

// These steps leave no machine at a bend, unless it began there and hasn't set off.
pub spec fn stop_at_no_bend(mine: Mine, steps: [Step]) -> Bool {
  opaque
  every machine: MachineId {
    if steps.last_where(step => step.machine == machine) is some(last) { not mine.is_bend(last.to) }
  }
}

pub spec fn share_a_heading(mine: Mine, one: Step, other: Step) -> Bool {
  mine.is_heading(one.from) and (one.from == other.from or one.from == other.to)
    or mine.is_heading(one.to) and (one.to == other.from or one.to == other.to)
}

pub spec fn share_a_stretch(mine: Mine, one: Step, other: Step) -> Bool {
  one.action is :drive(first)
    and other.action is :drive(second)
    and mine.passages.get(second)?.width == :single
    and (first == second or are_in_one_stretch(mine, first, second))
}

// A machine, or a heading, takes its steps one after another. A single-width passage or stretch
// holds one machine at a time, though a step that's planned later may use it first.
pub spec fn keeps_clear(mine: Mine, earlier: Step, later: Step) -> Bool {
  if earlier.machine == later.machine or share_a_heading(mine, earlier, later) {
    return earlier.end <= later.start
  }

  if share_a_stretch(mine, earlier, later) {
    return earlier.end <= later.start or later.end <= earlier.start
  }

  true
}

// After these steps, no heading has two machines in it.
pub spec fn has_room(mine: Mine, steps: [Step]) -> Bool {
  every one, _ in mine.machines {
    every other, _ in mine.machines {
      one == other
        or place_after(mine, steps, one) != place_after(mine, steps, other)
        or not mine.is_heading(place_after(mine, steps, one))
    }
  }
}
