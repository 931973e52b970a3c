// Sentences that more than one screen uses.
import ./rules/assignment { Assignment }
import ./rules/cycle { Stage }
import ./rules/downtime { Downtime, Subject }
import ./rules/itinerary { Leg }
import ./rules/mine { MachineId, Mine, Passage, PlaceId }
import ./rules/order { Order }
import ./rules/plan { Refusal }
import ./rules/shift { Shift }
import ./rules/waits { Cause }

// A row can be drawn once more just after its place or machine has been removed.
pub fn place_name(mine: Mine, id: PlaceId) -> Text {
  mine.places.get(id)?.name else "A removed place"
}

pub fn machine_name(mine: Mine, id: MachineId) -> Text {
  mine.machines.get(id)?.name else "A removed machine"
}

pub table need(stage: Stage) -> Str {
  :cut    => "has to be cut first"
  :secure => "needs its roof secured first"
  :extend => "needs its conveyor and air extended first"
}

pub fn explain(mine: Mine, order: Order, refusal: Refusal) -> Text {
  machine = machine_name(mine, order.machine)
  place = place_name(mine, order.place())
  match refusal {
    :unknown if order.errand is :move(_) => "That machine or junction isn't in the mine."
    :unknown => "That machine or heading isn't in the mine."
    :out_of_turn(due) => "{place} {need(due)}."
    :trapped(other) => "{machine_name(mine, other)} is in {place}, and has no way out."
    :blocked(other) =>
      "{machine_name(mine, other)} starts at a bend, and blocks the way until it has driven out."
    :no_way_there => "{machine} has no open route to {place}."
    :too_late if order.errand is :move(_) =>
      "{machine} couldn't reach {place} by the end of the shift."
    :too_late => "{machine} couldn't start at {place} before the shift ends."
    :already_there => "{machine} would already be at {place}."
    :to_a_bend => "{place} is a bend, so {machine} can't stay there."
  }
}

pub fn describe_job(mine: Mine, shift: Shift, assignment: Assignment) -> Text {
  job = assignment.last_step()
  "{machine_name(mine, job.machine)} {assignment.stage.name}s {place_name(mine, job.to)}, {shift.span(job.start, job.end)}"
}

pub fn instruction(mine: Mine, leg: Leg) -> Text {
  match leg {
    :waiting(wait) => {
      reason = wait.cause.map(cause => " for {awaited(mine, cause)}") else ""
      "Wait at {place_name(mine, wait.place)}{reason}"
    }
    :doing(step) => match step.action {
      :drive(_) => "Drive from {place_name(mine, step.from)} to {place_name(mine, step.to)}"
      :work(stage) => "{stage.verb} {place_name(mine, step.to)}"
    }
    :stopped(place, stop) => with_reason("Stop at {place_name(mine, place)}", stop)
  }
}

fn awaited(mine: Mine, cause: Cause) -> Text {
  match cause {
    :machine(other) => machine_name(mine, other)
    :downtime(it) if it.is_closure() => "the closure of {subject_name(mine, it.subject)}"
    :downtime(_) => "its stop"
  }
}

pub fn with_reason(words: Str, it: Downtime) -> Text {
  if it.reason.is_empty() { words } else { "{words}: {it.reason}" }
}

pub fn subject_name(mine: Mine, subject: Subject) -> Text {
  match subject {
    :all_machines => "All machines"
    :machine(id) => machine_name(mine, id)
    :passage(id) => mine.passages.get(id).map(it => passage_name(mine, it)) else "A removed passage"
  }
}

pub fn passage_name(mine: Mine, passage: Passage) -> Text {
  "{place_name(mine, passage.a)} – {place_name(mine, passage.b)}"
}

// "Big Bertha" is BB. A number at the end is kept, since it's what tells two machines apart.
pub fn initials(name: Str) -> Text {
  number_at = (name.bytes.find_last_where(byte => not byte.is_digit()) else -1) + 1
  (words, number) = (name[..number_at].words().list(), name[number_at..])
  first = first_letter(words.first() else return number)
  if words.size == 1 or not number.is_empty() { return first + number }
  first + first_letter(words[words.size - 1])
}

fn first_letter(word: Str) -> Text {
  for letter in word.chars { return "{letter}".upper_ascii() }
  ""
}

expect ["Service rig 2", "big Bertha", "Rig 12", "Ätna"].map(name => initials(name))
  == ["S2", "BB", "R12", "Ä"]

test "names that differ in the number at their end have different initials" (one: u16, other: u16) {
  stem = each("", "CM", "CM-", "Miner ", "Service rig ", "Panel 7 north ", "Ätna #")
  expect (initials("{stem}{one}") == initials("{stem}{other}")) == (one == other)
}
