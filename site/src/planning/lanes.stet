// The rows of the timeline, and the bars in each.
import ../rules/cycle { Stage }
import ../rules/itinerary { Leg, itinerary }
import ../rules/mine { MachineId, Mine }
import ../rules/schedule { Schedule }
import ../wording { instruction, machine_name, passage_name, place_name }

pub table Grouping | label: Str {
  machines         | "Machines"
  headings         | "Headings"
  passages         | "Narrow passages"
}

// A `transit` is a drive as its passage sees it.
pub type Look = job | drive | wait | out | transit

pub data Bar { start: Int, end: Int, look: Look, stage: Stage, label: Text = "", detail: Text }
pub data Lane { name: Text, bars: List<Bar> }

pub fn lanes(schedule: Schedule, grouping: Grouping) -> List<Lane> {
  mine = schedule.mine
  match grouping {
    :machines => mine.machines.map((id, machine) => Lane {
      name: machine.name,
      bars: machine_bars(schedule, id),
    })
    :headings => mine.headings().map(id => Lane {
      name: place_name(mine, id),
      bars: schedule.steps.filter(step => step.touches(id)).map(step => Bar {
        ..bar_for(mine, step.machine, :doing(step)),
        label: machine_name(mine, step.machine),
      }),
    })
    :passages => mine.passages
      .filter((_, passage) => passage.width == :single)
      .map((id, passage) => Lane {
        name: passage_name(mine, passage),
        bars: schedule.steps
          .filter(step => step.action == :drive(id))
          .map(step => Bar { ..bar_for(mine, step.machine, :doing(step)), look: :transit }),
      })
  }
}

fn machine_bars(schedule: Schedule, id: MachineId) -> List<Bar> {
  machine = schedule.mine.machines[id]
  bars = itinerary(schedule, id).map(leg => bar_for(schedule.mine, id, leg))
  if machine.delay == 0 { return bars }
  [
    Bar {
      start: 0,
      end: machine.delay,
      look: :out,
      stage: machine.stage,
      detail: "{machine.name}: Out of service",
    },
  ] + bars
}

fn bar_for(mine: Mine, machine: MachineId, leg: Leg) -> Bar {
  (look, label) = match leg {
    :waiting(_) => (Look.wait, "")
    :stopped(_, _) => (Look.out, "")
    :doing(step) =>
      (if step.action is :work(_) { Look.job } else { Look.drive }, place_name(mine, step.to))
  }

  Bar {
    start: leg.start(),
    end: leg.end(),
    look,
    stage: mine.machines[machine].stage,
    label,
    detail: "{machine_name(mine, machine)}: {instruction(mine, leg)}",
  }
}
