// The form that sends a machine to a junction.
import ../rules/mine { MachineId, PlaceId }
import ../rules/order { Order }
import ../state/desk
import ../state/dispatch
import ../wording { machine_name, place_name }

// What was picked may since have left the mine, as by Undo.
fn picked_or_first<T: Copy + Equal>(picked: T?, options: [T]) -> T? {
  if picked is some(it) and options.has(it) { it } else { copy try options.first() }
}

pub view MoveForm() {
  var picked_machine: MachineId? = none
  var picked_junction: PlaceId? = none
  live machines = desk.mine.machines.keys()
  live junctions = desk.mine.junctions()

  machine = picked_or_first(@picked_machine, @machines) else return
  junction = picked_or_first(@picked_junction, @junctions) else return

  <section class="panel" aria-label="Move a machine">
    <h2>"Move a machine"</h2>
    <form on.submit={dispatch.send(Order { machine, errand: :move(junction) })}>
      <select
        aria-label="Machine to move"
        value={Int(machine)}
        on.change={@picked_machine = MachineId(value)}
      >
        for id in @machines key id {
          <option value="{Int(id)}">{machine_name(desk.mine, id)}</option>
        }
      </select>
      <span>"to"</span>
      <select
        aria-label="Junction to move it to"
        value={Int(junction)}
        on.change={@picked_junction = PlaceId(value)}
      >
        for id in @junctions key id {
          <option value="{Int(id)}">{place_name(desk.mine, id)}</option>
        }
      </select>
      <button>"Order the move"</button>
    </form>
  </section>
}
