// The table of each heading's job lengths, its tons and where it is in its cycle.
import fields
import extra/data_table
import widgets/toasts
import ../rules/cycle { Face, JobLengths, MinutesDone, Stage }
import ../rules/mine { Place, PlaceId }
import ../state/desk
import ./edits

data Row { id: Int, name: Text }
Row is fields.Fields

// Sorting is off, since a row would move while its figures were being typed.
const columns = [
  data_table.column("name", "Heading", sortable: false),
  data_table.column("cut", "Minutes to cut", sortable: false, has_data: false),
  data_table.column("secure", "To secure", sortable: false, has_data: false),
  data_table.column("extend", "To extend", sortable: false, has_data: false),
  data_table.column("tons", "Tons a cut", sortable: false, has_data: false),
  data_table.column("due", "Needs first", sortable: false, has_data: false),
  data_table.column("done", "Minutes done", sortable: false, has_data: false),
]

fn save(id: PlaceId, face: Face) {
  edits.change_mine(site => site.set_place(id, Place { ..site.places[id], face }))
}

// A job that has had all its minutes would be over, so the two have to be checked together.
fn save_times(id: PlaceId, face: Face, lengths: JobLengths, minutes_done: MinutesDone) {
  length = lengths.of_stage(face.due)
  if minutes_done >= length {
    return toasts.show(
      "A job of {length} minutes can't have {minutes_done} done and still be waiting.",
      kind: :warning,
    )
  }

  save(id, Face { ..face, lengths, minutes_done })
}

pub view HeadingsTable() {
  live rows = desk.mine.headings().map(id => Row { id: Int(id), name: desk.mine.places[id].name })
  live table = data_table.table(@rows, row => "{row.id}", columns, is_paged: false)

  <section class="panel">
    <h2>"Headings"</h2>
    <data_table.Table
      table={@table}
      label="Headings"
      class="entries"
      empty="Pick a junction on the map, and add a heading from it."
    >
      view cell(row, field) {
        <Cell id={PlaceId(row.id)} name={row.name} field={field}/>
      }
    </data_table.Table>
  </section>
}

view Cell(id: PlaceId, name: Str, field: Str) {
  face = desk.mine.face(id) else return

  if Stage.from_name(field) is some(stage) {
    <input
      inputmode="numeric"
      aria-label="Minutes to {stage.name} {name}"
      value={face.lengths.of_stage(stage)}
      on.change={save_times(id, face, face.lengths.changing(stage, value), face.minutes_done)}
    />
    return
  }

  match field {
    "name" => <input
      aria-label="Name of {name}"
      value={name}
      on.change={edits.rename_place(id, value)}
    />
    "tons" => <input
      inputmode="numeric"
      aria-label="Tons from a cut of {name}"
      value={face.tons}
      on.change={save(id, Face { ..face, tons: value })}
    />
    "due" => <select
      aria-label="First job at {name}"
      value={face.due}
      on.change={save(id, Face { ..face, due: value, minutes_done: 0 })}
    >
      for stage in Stage.all { <option value={stage.name}>{stage.doing}</option> }
    </select>
    else => <input
      inputmode="numeric"
      aria-label="Minutes already done at {name}"
      value={face.minutes_done}
      on.change={save_times(id, face, face.lengths, value)}
    />
  }
}
