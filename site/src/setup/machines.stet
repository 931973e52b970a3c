// The table of machines, with where and when each starts the shift.
import fields
import icons { Icon }
import extra/data_table
import ../rules/cycle { Stage }
import ../rules/mine { Machine, MachineId }
import ../stage_icon { StageChip }
import ../state/desk
import ./additions
import ./edits { change_mine }
import ./number_field { NumberField }
import ./ranges

data Row { id: Int, name: Text }
Row is fields.Fields

const columns = [
  data_table.column("name", "Machine", sortable: false),
  data_table.column("place", "Starts at", sortable: false, has_data: false),
  data_table.column("speed", "Meters a minute", sortable: false, has_data: false),
  data_table.column("delay", "Minutes out at the start", sortable: false, has_data: false),
  data_table.actions_column("Remove"),
]

pub view MachinesTable() {
  live rows = desk.mine.machines.map((id, machine) => Row { id: Int(id), name: machine.name })
  live table = data_table.table(@rows, row => "{row.id}", columns, is_paged: false)

  <section class="panel">
    <header>
      <h2>"Machines"</h2>
      <div class="row">
        for stage in Stage.all {
          <button on.click={change_mine(site => additions.add_machine(edit site, stage))}>
            "Add a {stage.machine.lower_ascii()}"
          </button>
        }
      </div>
    </header>
    <data_table.Table
      table={@table}
      label="Machines"
      class="entries"
      empty="A cycle needs a miner, a bolter and a service rig."
    >
      view cell(row, field) { <Cell id={MachineId(row.id)} field={field}/> }
    </data_table.Table>
  </section>
}

view Cell(id: MachineId, field: Str) {
  fn save(machine: Machine) { change_mine(site => site.set_machine(id, machine)) }

  fn rename(machine: Machine, typed: Str) {
    name = edits.checked_name(typed) else return
    save(Machine { ..machine, name })
  }

  machine = desk.mine.machines.get(id) else return

  match field {
    "name" => <div class="named">
      <StageChip stage={machine.stage}/>
      <input
        aria-label="Name of {machine.name}"
        value={machine.name[..]}
        on.change={rename(machine, value)}
      />
    </div>
    "place" => <select
      aria-label="Where {machine.name} starts"
      value={Int(machine.place)}
      on.change={save(Machine { ..machine, place: mine.PlaceId(value) })}
    >
      for place_id, place in desk.mine.places key place_id {
        <option value="{Int(place_id)}">{place.name}</option>
      }
    </select>
    "speed" => <NumberField
      label="Speed of {machine.name}"
      number={machine.speed}
      range={ranges.speed}
      on.enter={save(Machine { ..machine, speed: value })}
    />
    "delay" => <NumberField
      label="Minutes that {machine.name} is out"
      number={machine.delay}
      range={ranges.delay}
      on.enter={save(Machine { ..machine, delay: value })}
    />
    else => <button
      class="ghost icon"
      aria-label="Remove {machine.name}"
      data-tip="Remove"
      on.click={change_mine(site => site.remove_machine(id))}
    >
      <Icon name={icons.trash_2}/>
    </button>
  }
}
