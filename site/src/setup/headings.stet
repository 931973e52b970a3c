// The table of each heading's job lengths, its tons and where it is in its cycle.
import fields
import extra/data_table
import widgets/dialog
import widgets/menus
import ../rules/cycle { Face, Stage }
import ../rules/mine { Place, PlaceId }
import ../rules/worksheet { Worksheet }
import ../state/desk
import ../wording { place_name }
import ./edits
import ./number_field { NumberField }
import ./ranges { Range }

data Row { id: Int, name: Text }
Row is fields.Fields

// Sorting is off, since a row would move while its figures were being typed.
const columns = [
  data_table.column("name", "Heading", sortable: false),
  data_table.column("cut", "Minutes to cut", sortable: false, has_data: false),
  data_table.column("secure", "To secure", sortable: false, has_data: false),
  data_table.column("extend", "To extend", sortable: false, has_data: false),
  data_table.column("tons", "Tons a cut", sortable: false, has_data: false),
  data_table.column("due", "Needs first", sortable: false, has_data: false),
  data_table.column("done", "Minutes done", sortable: false, has_data: false),
]

// The jobs that a heading goes through to get from needing one to needing another.
fn jobs_between(from: Stage, to: Stage) -> Text {
  jobs: List<Stage> = if from.next() == to { [from] } else { [from, from.next()] }
  jobs.map(job => job.doing.lower_ascii()).join(" and ")
}

// Every edit of a face is saved here, so that app.stet can claim which of them need a yes. A yes is
// about the worksheet that was `seen`, which may have changed since.
pub fn save_face(seen: Worksheet, id: PlaceId, face: Face) {
  place = Place { ..seen.mine.places[id], face }
  _ = desk.change_from(seen, sheet => sheet.mine.set_place(id, place)) catch _ {
    panic("a heading can have any face")
  }
}

fn minutes(count: Int) -> Text { count.with_noun("minute", "minutes") }

data Question { title: Text, detail: Text, accept: Text = "Take as done" }

fn question_for(name: Str, was: Face, face: Face) -> Question? {
  job = face.due.doing.lower_ascii()
  is_new_job = face.due != was.due
  loss = if is_new_job and was.minutes_done > 0 {
    " The {minutes(was.minutes_done)} of {was.due.doing.lower_ascii()} already done will be lost."
  } else {
    ""
  }

  // Going to securing skips nothing, since the roof and the services are then done before any cut.
  if is_new_job and face.due != :secure {
    return Question {
      title: "Take {jobs_between(was.due, face.due)} as done at {name}?",
      detail: "The plan will go straight to {job} there.{loss}",
    }
  }

  if is_new_job and was.minutes_done > 0 {
    return Question {
      title: "Change {name} to {job}?",
      detail: loss.trim(),
      accept: "Change the job",
    }
  }

  if face.due == :cut or face.minutes_done <= was.minutes_done { return none }
  length = face.lengths.of_stage(face.due)
  Question {
    title: "Take {minutes(face.minutes_done)} of {job} as done at {name}?",
    detail: "The plan will allow only {length - face.minutes_done} of its {length} minutes.",
  }
}

// As an action, this keeps its question open even if the field was left for another screen.
action change_face(id: PlaceId, face: Face) {
  skip if running

  seen = copy desk.sheet
  was = seen.mine.face(id) else return
  if question_for(place_name(seen.mine, id), was, face) is some(question) {
    is_sure = await dialog.confirm(
      question.title,
      detail: question.detail,
      accept: question.accept,
      is_destructive: true,
    )
    if not is_sure { return }
  }

  save_face(seen, id, face)
}

pub view HeadingsTable() {
  live rows = desk.mine.headings().map(id => Row { id: Int(id), name: desk.mine.places[id].name })
  live table = data_table.table(@rows, row => "{row.id}", columns, is_paged: false)

  <section class="panel">
    <h2>"Headings"</h2>
    <data_table.Table
      table={@table}
      label="Headings"
      class="entries"
      empty="Pick a junction on the map, and add a heading from it."
    >
      view cell(row, field) {
        <Cell id={PlaceId(row.id)} name={row.name} field={field}/>
      }
    </data_table.Table>
  </section>
}

view Cell(id: PlaceId, name: Str, field: Str) {
  face = desk.mine.face(id) else return

  if Stage.from_name(field) is some(stage) {
    // A job that has had all its minutes would be over, so its length has to be more than that.
    done = if stage == face.due { face.minutes_done } else { 0 }
    least = max(ranges.job_minutes.least, done + 1)
    <NumberField
      label="Minutes to {stage.name} {name}"
      number={face.lengths.of_stage(stage)}
      range={Range { ..ranges.job_minutes, least }}
      reason={
        if least > ranges.job_minutes.least {
          "The job already has {done} minutes done."
        } else {
          ""
        }
      }
      on.enter={change_face(id, Face { ..face, lengths: face.lengths.changing(stage, value) })}
    />
    return
  }

  match field {
    "name" => <input
      aria-label="Name of {name}"
      value={name}
      on.change={edits.rename_place(id, value)}
    />
    "tons" => <NumberField
      label="Tons from a cut of {name}"
      number={face.tons}
      range={ranges.tons}
      on.enter={change_face(id, Face { ..face, tons: value })}
    />
    // A plain select would make a change of each choice that the arrow keys pass over.
    "due" => <menus.Select aria-label="First job at {name}">
      view label() { {face.due.doing} }
      for due in Stage.all {
        <menus.Option
          selected={due == face.due}
          on.click={if due != face.due { change_face(id, Face { ..face, due, minutes_done: 0 }) }}
        >
          {due.doing}
        </menus.Option>
      }
    </menus.Select>
    else => <NumberField
      label="Minutes already done at {name}"
      number={face.minutes_done}
      range={Range { ..ranges.minutes_done, most: face.lengths.of_stage(face.due) - 1 }}
      on.enter={change_face(id, Face { ..face, minutes_done: value })}
    />
  }
}
