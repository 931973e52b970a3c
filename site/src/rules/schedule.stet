// Everything that the machines will do in a shift. Only `drive` and `work` can add a step, and they
// choose its times themselves, so no route finder or handler can make a Schedule that's unsafe.
import ./cycle { Stage }
import ./downtime { Downtime }
import ./mine { MachineId, Mine, PassageId, PlaceId, Speed }
import ./safety
import ./step { Step }
import ./stretches { Stretches, describe }

// The steps are in the order that they were planned, which isn't always the order of their times.
pub type Schedule {
  pub readonly mine: Mine,
  pub readonly downtime: List<Downtime>,
  pub readonly stretches: Stretches,
  pub readonly steps: List<Step>,
}
  claim describe(@stretches, @mine)
  claim every at in 0..@steps.size { safety.is_possible(@mine, @steps[..at], @steps[at]) }
  claim every later in 0..@steps.size {
    every earlier in 0..later { safety.keeps_clear(@mine, @steps[earlier], @steps[later]) }
  }
  // No heading has two machines in it, before any step or after the last. The prover doesn't find
  // the second if it's only one more case of the first.
  claim every at in 0..@steps.size { safety.has_room(@mine, @steps[..at]) }
  claim safety.has_room(@mine, @steps)
  claim every at in 0..@steps.size {
    safety.goes_straight_on(@mine, @downtime, @steps[..at], @steps[at])
  }
  claim every at in 0..@steps.size { safety.gives_way(@mine, @steps[..at], @steps[at]) }
  claim every at in 0..@steps.size {
    safety.gets_its_minutes(@mine, @downtime, @steps[..at], @steps[at])
  }
  claim every step in @steps { safety.avoids_downtime(@mine, @downtime, step) }

pub fn Schedule.new(take mine: Mine, take downtime: List<Downtime> = []) -> Schedule {
  claim identical(result.mine, mine) and result.downtime == downtime and result.steps.is_empty()

  Schedule { stretches: Stretches(mine), mine, downtime, steps: [] }
}

pub fn Schedule.is_stopped(self, machine: MachineId, minute: Int) -> Bool {
  claim result == safety.is_stopped(@downtime, machine, minute)

  @downtime.any(it => it.covers(minute) and it.stops(machine))
}

pub fn Schedule.working_minutes(self, machine: MachineId, from: Int, to: Int) -> Int {
  require from >= 0
  claim result == safety.working_minutes(@downtime, machine, from, to)

  var count = 0
  for minute in from..to {
    if not @is_stopped(machine, minute) { count += 1 }
  }

  count
}

pub fn Schedule.minutes_left(self, job: Step, minute: Int) -> Int {
  claim result == safety.minutes_left(@downtime, job, minute)

  @working_minutes(job.machine, max(job.start, minute), job.end)
}

// Where the machine is left once its steps are done.
pub fn Schedule.place_of(self, machine: MachineId) -> PlaceId {
  require @mine.machines.has(machine)
  claim result == safety.place_after(@mine, @steps, machine)

  @steps.last_where(step => step.machine == machine)?.to else @mine.machines[machine].place
}

// A machine is left somewhere in the mine, and alone if that's a heading.
pub proof fn has_a_place_of_its_own(schedule: Schedule, machine: MachineId) {
  require schedule.mine.machines.has(machine)

  spec place = safety.place_after(schedule.mine, schedule.steps, machine)
  claim schedule.mine.places.has(place)
  claim if schedule.mine.is_heading(place) {
    every other, _ in schedule.mine.machines {
      other == machine or safety.place_after(schedule.mine, schedule.steps, other) != place
    }
  }
}

pub fn Schedule.machine_at(self, place: PlaceId) -> MachineId? {
  claim if result is some(machine) {
    @mine.machines.has(machine) and safety.place_after(@mine, @steps, machine) == place
  } else {
    every machine, _ in @mine.machines { safety.place_after(@mine, @steps, machine) != place }
  }

  for machine, _ in @mine.machines {
    if @place_of(machine) == place { return machine }
  }

  none
}

pub fn Schedule.machine_free_at(self, machine: MachineId) -> Int {
  require @mine.machines.has(machine)
  claim result == safety.free_after(@mine, @steps, machine)
  claim result >= @mine.machines[machine].delay
  claim every step in @steps { step.machine != machine or step.end <= result }

  @steps.last_where(step => step.machine == machine)?.end else @mine.machines[machine].delay
}

// When the last step into, in or out of a heading ends. A junction is never busy.
pub fn Schedule.place_free_at(self, place: PlaceId) -> Int {
  claim if @mine.is_heading(place) {
    every step in @steps { not step.touches(place) or step.end <= result }
  }

  if not @mine.is_heading(place) { return 0 }
  @steps.last_where(step => step.touches(place))?.end else 0
}

pub fn Schedule.last_job_at(self, heading: PlaceId) -> Step? {
  try @steps.last_where(step => step.is_job_at(heading))
}

// The job that the heading needs once its planned jobs are done. It's none for a junction.
pub fn Schedule.due_at(self, heading: PlaceId) -> Stage? {
  face = try @mine.face(heading)
  last = @last_job_at(heading) else return face.due
  (try last.stage()).next()
}

// Whether the machine began the shift at a bend, and has been given no drive away from it.
pub fn Schedule.is_parked(self, machine: MachineId) -> Bool {
  require @mine.machines.has(machine)

  @stretches.has_bend_at(@mine.machines[machine].place)
    and not @steps.any(step => step.machine == machine)
}

// When the other machines that began the shift in the passage's stretch have all made their first
// drive. It's none if one of them is still parked there.
fn Schedule.released_at(self, machine: MachineId, passage: PassageId) -> Int? {
  claim (result is none) == any other, parked in @mine.machines {
    other != machine and @stretches.is_within(parked.place, passage) and @is_parked(other)
  }

  claim every other, parked in @mine.machines {
    if result is some(minute) and other != machine and @stretches.is_within(parked.place, passage) {
      any step in @steps { step.machine == other and step.end <= minute }
    }
  }

  if not @stretches.has_bends() { return 0 }
  var minute = 0
  for other, parked in @mine.machines {
    if other == machine or not @stretches.is_within(parked.place, passage) { continue }
    first = try @steps.first_where(step => step.machine == other)
    minute = max(minute, first.end)
  }

  minute
}

// A drive, with those that have to follow it round any bends. It takes `minutes` in all, and the
// last passage is entered after `lead` of them.
pub data Run { exit: PlaceId, lead: Int, minutes: Int }

pub fn Schedule.run_from(self, from: PlaceId, first: PassageId, speed: Speed) -> Run {
  require @mine.passages.has(first)
  claim result.minutes >= @mine.passages[first].meters.ceil_div(speed)

  var run = Run { exit: from, lead: 0, minutes: 0 }, id = first
  loop {
    invariant id == first and run.minutes == 0
      or run.minutes >= @mine.passages[first].meters.ceil_div(speed)

    passage = @mine.passages[id]
    run = Run {
      exit: passage.far_end(run.exit),
      lead: run.minutes,
      minutes: run.minutes + passage.meters.ceil_div(speed),
    }

    // A ring of bends has no other end.
    if run.exit == from { return run }
    id = @stretches.onward(run.exit, id) else return run
  }
}

// Closing one passage closes its whole stretch.
pub fn Schedule.closes(self, it: Downtime, passage: PassageId) -> Bool {
  it.subject is :passage(closed) and @stretches.joins(closed, passage)
}

pub fn Schedule.keeps_out(self, it: Downtime, machine: MachineId, passage: PassageId) -> Bool {
  it.stops(machine) or @closes(it, passage)
}

// The first time, from `earliest` on, that the machine isn't stopped and the passage isn't closed
// for `minutes`.
fn Schedule.first_opening(
  self,
  machine: MachineId,
  passage: PassageId,
  earliest: Int,
  minutes: Int,
) -> Int {
  claim result >= earliest
  claim result == earliest or any it in @downtime { result == it.end() }
  claim every it in @downtime {
    if @keeps_out(it, machine, passage) { it.end() <= result or result + minutes <= it.start }
  }

  var start = earliest
  loop {
    in_the_way = @downtime.first_where(
      it => it.end() > start and it.start < start + minutes and @keeps_out(it, machine, passage)
    ) else return start
    start = in_the_way.end()
  }
}

// The first such opening in which nothing else drives in the passage's stretch.
fn Schedule.first_gap(
  self,
  machine: MachineId,
  passage: PassageId,
  earliest: Int,
  minutes: Int,
) -> Int {
  claim result >= earliest
  claim every it in @downtime {
    if @keeps_out(it, machine, passage) { it.end() <= result or result + minutes <= it.start }
  }

  claim every step in @steps {
    if step.action is :drive(other) and @stretches.joins(other, passage) {
      step.end <= result or result + minutes <= step.start
    }
  }

  var start = earliest
  loop {
    start = @first_opening(machine, passage, start, minutes)
    in_the_way = @steps.first_where(
      step => step.end > start
        and step.start < start + minutes
        and step.action is :drive(other)
        and @stretches.joins(other, passage)
    ) else return start
    start = in_the_way.end
  }
}

// The first drive along a passage that's open to a machine which is at `from` by `earliest`. It
// enters a stretch only when it can go right through. There's none if it would be held at a bend.
pub fn Schedule.first_drive(
  self,
  machine: MachineId,
  from: PlaceId,
  id: PassageId,
  earliest: Int,
) -> Step? {
  require @mine.machines.has(machine)
  claim if result is some(drive) {
    drive.machine == machine
      and drive.from == from
      and drive.action == :drive(id)
      and earliest <= drive.start < drive.end
      and safety.follows_passage(@mine, drive, id)
  }

  claim if result is some(drive) {
    every step in @steps {
      step.machine == machine or safety.keeps_clear(@mine, step, drive)
    }
  }

  claim if result is some(drive) { safety.gives_way(@mine, @steps, drive) }
  claim if result is some(drive) { safety.avoids_downtime(@mine, @downtime, drive) }
  claim if result is some(drive) and @mine.is_bend(from) {
    drive.start == earliest
      or @is_parked(machine) and any it in @downtime { drive.start == it.end() }
  }

  passage = try @mine.passages.get(id)
  if passage.width == :closed or not passage.touches(from) { return none }

  released = try @released_at(machine, id)
  to = passage.far_end(from)
  speed = @mine.machines[machine].speed
  minutes = passage.meters.ceil_div(speed)
  run = if @stretches.has_bend_at(to) {
    @run_from(from, id, speed)
  } else {
    Run { exit: to, lead: 0, minutes }
  }

  // A heading at the run's exit only has to be free by the time that its last passage is entered.
  ends_free = max(@place_free_at(from), @place_free_at(run.exit) - run.lead)
  ready = max(max(earliest, released), ends_free)
  start = if passage.width == :single {
    @first_gap(machine, id, ready, run.minutes)
  } else {
    @first_opening(machine, id, ready, run.minutes)
  }

  waits_at_a_bend = start > earliest and @stretches.has_bend_at(from)
  if waits_at_a_bend and start != @leaves_bend_at(machine, id, earliest, run) { return none }

  Step { machine, action: :drive(id), from, to, start, end: start + minutes }
}

// When a machine that's ready at a bend by `earliest` has to leave it. That's at once, unless it's
// parked there, when it first sits out any stop or closure. It never waits there for traffic.
fn Schedule.leaves_bend_at(
  self,
  machine: MachineId,
  id: PassageId,
  earliest: Int,
  run: Run,
) -> Int {
  if not @is_parked(machine) { return earliest }
  @first_opening(machine, id, earliest, run.minutes)
}

// This is the one place where a step is added, and each caller has to prove that its step is safe.
fn Schedule.add(edit self, step: Step) {
  proved require safety.is_possible(@mine, @steps, step)
  proved require every earlier in @steps { safety.keeps_clear(@mine, earlier, step) }
  proved require safety.goes_straight_on(@mine, @downtime, @steps, step)
  proved require safety.gives_way(@mine, @steps, step)
  proved require safety.gets_its_minutes(@mine, @downtime, @steps, step)
  proved require safety.avoids_downtime(@mine, @downtime, step)
  proved require if step.from != step.to and @mine.is_heading(step.to) {
    every other, _ in @mine.machines { safety.place_after(@mine, @steps, other) != step.to }
  }

  spec before = @steps
  @steps.push(step)
  prove every machine, _ in @mine.machines {
    safety.place_after(@mine, @steps, machine)
      == if machine == step.machine { step.to } else { safety.place_after(@mine, before, machine) }
  }
}

// Sends the machine along a passage as soon as it safely can go. Returns false if the passage is
// closed, starts somewhere else, or leads to a heading that has a machine in it. So it does if
// another machine is parked in the stretch, or if this one would have to wait at a bend.
pub fn Schedule.drive(edit self, machine: MachineId, passage: PassageId) -> Bool {
  require @mine.machines.has(machine)
  spec from = old @place_of(machine)
  spec before = old self
  spec is_open = before.mine.passages.get(passage) is some(way)
    and way.width != :closed
    and way.touches(from)
    and not (before.mine.is_heading(way.far_end(from))
      and before.machine_at(way.far_end(from)) is not none)
  spec is_held = any other, parked in before.mine.machines {
    other != machine
      and before.is_parked(other)
      and before.stretches.is_within(parked.place, passage)
  }

  claim if result { is_open }
  claim if is_open and not is_held and not @mine.is_bend(from) { result }
  claim @downtime == old @downtime
  claim identical(@mine, old @mine) and @steps.size == old @steps.size + if result { 1 } else { 0 }
  claim @steps[..old @steps.size] == old @steps
  claim if result {
    @steps[old @steps.size].machine == machine and @steps[old @steps.size].action == :drive(passage)
  }

  step =
    @first_drive(machine, @place_of(machine), passage, @machine_free_at(machine)) else return false
  if @mine.is_heading(step.to) and @machine_at(step.to) is not none { return false }
  @add(step)
  true
}

// When a machine that begins at `start` has worked for this many minutes.
fn Schedule.finish_time(self, machine: MachineId, start: Int, minutes: Int) -> Int {
  require minutes > 0
  claim safety.working_minutes(@downtime, machine, start, result) == minutes
  claim not safety.is_stopped(@downtime, machine, result - 1)

  var end = start, worked = 0
  while worked < minutes {
    if not @is_stopped(machine, end) { worked += 1 }
    end += 1
  }

  end
}

// Starts the machine's job where it stands. Returns none unless that's a heading whose next job is
// one that this machine does.
pub fn Schedule.work(edit self, machine: MachineId) -> Step? {
  require @mine.machines.has(machine)
  claim (result is not none) == old (@due_at(@place_of(machine)) == @mine.machines[machine].stage)
  claim identical(@mine, old @mine) and @downtime == old @downtime
  claim if result is some(job) { @steps == old @steps + [job] } else { @steps == old @steps }
  claim if result is some(job) {
    job.machine == machine and job.action is :work(_) and job.to == old @place_of(machine)
  }

  claim if safety.stop_at_no_bend(@mine, old @steps) { safety.stop_at_no_bend(@mine, @steps) }

  heading = @place_of(machine)
  face = try @mine.face(heading)
  stage = @mine.machines[machine].stage
  if @due_at(heading) != stage { return none }

  done = if @last_job_at(heading) is none { face.minutes_done } else { 0 }
  var start = max(@machine_free_at(machine), @place_free_at(heading))
  while @is_stopped(machine, start) { start += 1 }
  end = @finish_time(machine, start, face.lengths.of_stage(stage) - done)
  job = Step { machine, action: :work(stage), from: heading, to: heading, start, end }
  @add(job)
  job
}
