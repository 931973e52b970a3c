// The rows of the timeline, and the bars in each.
import ../rules/cycle { Stage }
import ../rules/itinerary { Leg, itinerary, parts }
import ../rules/mine { MachineId, Mine, PassageId, PlaceId }
import ../rules/schedule { Schedule }
import ../rules/snapshot
import ../wording { instruction, machine_name, passage_name, place_name, subject_name, with_reason }

pub table Grouping | label: Str {
  machines         | "Machines"
  headings         | "Headings"
  passages         | "Narrow passages"
}

// A `transit` is a drive as its passage sees it.
pub type Look = job | drive | wait | out | transit | stop | closure

pub data Bar { start: Int, end: Int, look: Look, stage: Stage?, label: Text = "", detail: Text }
pub data Lane { name: Text, bars: List<Bar> }

pub fn lanes(schedule: Schedule, grouping: Grouping) -> List<Lane> {
  mine = schedule.mine
  match grouping {
    :machines => mine.machines.map((id, machine) => Lane {
      name: machine.name,
      bars: machine_bars(schedule, id),
    }) + closure_lanes(schedule)
    :headings => mine.headings()
      .map(id => Lane { name: place_name(mine, id), bars: heading_bars(schedule, id) })
    :passages => mine.passages
      .filter((_, passage) => passage.width == :single)
      .map((id, passage) => Lane {
        name: passage_name(mine, passage),
        bars: schedule.steps
            .filter(step => step.action == :drive(id))
            .map(step => Bar { ..bar_for(mine, step.machine, :doing(step)), look: :transit })
          + closure_bars(schedule, id),
      })
  }
}

// These go under the machines, so that a wait can be seen beside the closure that it's for.
fn closure_lanes(schedule: Schedule) -> List<Lane> {
  schedule.mine.passages
    .filter((id, _) => schedule.downtime.any(it => it.subject == :passage(id)))
    .map((id, passage) => Lane {
      name: passage_name(schedule.mine, passage),
      bars: closure_bars(schedule, id),
    })
}

fn closure_bars(schedule: Schedule, id: PassageId) -> List<Bar> {
  schedule.downtime.filter(it => schedule.closes(it, id)).map(it => Bar {
    start: it.start,
    end: it.end(),
    look: :closure,
    stage: none,
    detail: with_reason("Closure of {subject_name(schedule.mine, it.subject)}", it),
  })
}

fn heading_bars(schedule: Schedule, id: PlaceId) -> List<Bar> {
  mine = schedule.mine
  var bars = List<Bar>()
  for step in schedule.steps.filter(step => step.touches(id)) {
    for part in parts(schedule, step) {
      bars.push(Bar {
        ..bar_for(mine, step.machine, :doing(part)),
        label: machine_name(mine, step.machine),
      })
    }
  }

  for machine, _ in mine.machines {
    for stop in schedule.downtime.filter(it => it.stops(machine)) {
      if snapshot.machine_state(schedule, machine, stop.start).place != id { continue }
      bars.push(bar_for(mine, machine, :stopped(id, stop)))
    }
  }

  bars
}

fn machine_bars(schedule: Schedule, id: MachineId) -> List<Bar> {
  machine = schedule.mine.machines[id]
  bars = itinerary(schedule, id).map(leg => bar_for(schedule.mine, id, leg))
  if machine.delay == 0 { return bars }
  [
    Bar {
      start: 0,
      end: machine.delay,
      look: :out,
      stage: machine.stage,
      detail: "{machine.name}: Out of service",
    },
  ] + bars
}

fn bar_for(mine: Mine, machine: MachineId, leg: Leg) -> Bar {
  (look, label) = match leg {
    :waiting(_) => (Look.wait, "")
    :stopped(_, _) => (Look.stop, "")
    :doing(step) =>
      (if step.action is :work(_) { Look.job } else { Look.drive }, place_name(mine, step.to))
  }

  Bar {
    start: leg.start(),
    end: leg.end(),
    look,
    stage: mine.machines[machine].stage,
    label,
    detail: "{machine_name(mine, machine)}: {instruction(mine, leg)}",
  }
}
