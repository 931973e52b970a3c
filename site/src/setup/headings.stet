// The table of each heading's job lengths, its tons and where it is in its cycle.
import fields
import extra/data_table
import widgets/menus
import ../rules/cycle { Face, Stage }
import ../rules/mine { PlaceId }
import ../state/desk
import ./edits
import ./face_edits
import ./number_field { NumberField }
import ./ranges { Range }

data Row { id: Int, name: Text }
Row is fields.Fields

// Sorting is off, since a row would move while its figures were being typed.
const columns = [
  data_table.column("name", "Heading", sortable: false),
  data_table.column("cut", "Minutes to cut", sortable: false, has_data: false),
  data_table.column("secure", "To secure", sortable: false, has_data: false),
  data_table.column("extend", "To extend", sortable: false, has_data: false),
  data_table.column("tons", "Tons a cut", sortable: false, has_data: false),
  data_table.column("due", "Needs first", sortable: false, has_data: false),
  data_table.column("done", "Minutes done", sortable: false, has_data: false),
]

pub view HeadingsTable() {
  live rows = desk.mine.headings().map(id => Row { id: Int(id), name: desk.mine.places[id].name })
  live table = data_table.table(@rows, row => "{row.id}", columns, is_paged: false)

  <section class="panel">
    <h2>"Headings"</h2>
    <data_table.Table
      table={@table}
      label="Headings"
      class="entries"
      empty="Pick a junction on the map, and add a heading from it."
    >
      view cell(row, field) {
        <Cell id={PlaceId(row.id)} name={row.name} field={field}/>
      }
    </data_table.Table>
  </section>
}

view Cell(id: PlaceId, name: Str, field: Str) {
  face = desk.mine.face(id) else return

  if Stage.from_name(field) is some(stage) {
    <JobLength id={id} name={name} face={face} stage={stage}/>
    return
  }

  match field {
    "name" => <input
      aria-label="Name of {name}"
      value={name}
      on.change={edits.rename_place(id, value)}
    />
    "tons" => <NumberField
      label="Tons from a cut of {name}"
      number={face.tons}
      range={ranges.tons}
      on.enter={face_edits.change(id, Face { ..face, tons: value })}
    />
    // A plain select would make a change of each choice that the arrow keys pass over.
    "due" => <menus.Select aria-label="First job at {name}">
      view label() { {face.due.doing} }
      for due in Stage.all {
        <menus.Option
          selected={due == face.due}
          on.click={
            if due != face.due { face_edits.change(id, Face { ..face, due, minutes_done: 0 }) }
          }
        >
          {due.doing}
        </menus.Option>
      }
    </menus.Select>
    else => <NumberField
      label="Minutes already done at {name}"
      number={face.minutes_done}
      range={Range { ..ranges.minutes_done, most: face.lengths.of_stage(face.due) - 1 }}
      on.enter={face_edits.change(id, Face { ..face, minutes_done: value })}
    />
  }
}

// A job that has had all its minutes would be over, so its length has to be more than that.
view JobLength(id: PlaceId, name: Str, face: Face, stage: Stage) {
  done = if stage == face.due { face.minutes_done } else { 0 }
  usual = ranges.job_minutes

  <NumberField
    label="Minutes to {stage.name} {name}"
    number={face.lengths.of_stage(stage)}
    range={Range { ..usual, least: max(usual.least, done + 1) }}
    reason={if done >= usual.least { "The job already has {done} minutes done." } else { "" }}
    on.enter={face_edits.change(id, Face { ..face, lengths: face.lengths.changing(stage, value) })}
  />
}
