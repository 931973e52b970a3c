// What each heading gave this shift, and what it needs from the next.
import fields
import extra/data_table
import ../rules/next_shift
import ../rules/yields
import ../rules/cycle { Stage }
import ../rules/mine { PlaceId }
import ../rules/no_way_in { has_no_way_in }
import ../rules/outcome
import ../stage_icon { StageChip }
import ../state/desk
import ../wording { machine_name, place_name }

data Row {
  id: Int,
  heading: Text,
  tons: Int,
  due: Stage,
  minutes: Int,
  is_begun: Bool,
  has_no_way_in: Bool,
  ready: Int,
  machine: Text,
}

Row is fields.Fields

fn row_of(heading: PlaceId) -> Row {
  face = next_shift.face_at_end(desk.plan, heading)
  schedule = desk.plan.schedule
  Row {
    id: Int(heading),
    heading: place_name(desk.mine, heading),
    tons: yields.tons_from(desk.plan, heading),
    due: face.due,
    minutes: face.lengths.of_stage(face.due) - face.minutes_done,
    is_begun: face.minutes_done > 0,
    has_no_way_in: has_no_way_in(desk.plan, heading),
    ready: yields.tons_ready(face),
    machine: schedule.machine_at(heading).map(id => machine_name(desk.mine, id)) else "–",
  }
}

const columns = [
  data_table.column("heading", "Heading"),
  data_table.column("tons", "Cut this shift", numeric: true),
  data_table.column("due", "Next job", width: 260),
  data_table.column("ready", "Ready to cut", numeric: true),
  data_table.column("machine", "Machine there"),
]

pub view FacesTable() {
  live rows = desk.plan.schedule.mine.headings().map(heading => row_of(heading))
  live table = data_table.table(@rows, row => "{row.id}", columns, is_paged: false)

  <data_table.Table
    table={@table}
    label="Headings at the end of the shift"
    empty="This mine has no headings yet."
    class="faces"
  >
    view cell(row, field) {
      match field {
        "heading" => <strong class="name">{row.heading}</strong>
        "tons" => <span>"{row.tons.with_commas()} t"</span>
        "due" => <span class="due">
          <StageChip stage={row.due}/>
          <span>
            if row.is_begun {
              "Finish {row.due.doing.lower_ascii()}, {row.minutes} min left"
            } else {
              "{row.due.verb}, {row.minutes} min"
            }
            if row.has_no_way_in { <strong class="no-way-in danger">" No way in"</strong> }
          </span>
        </span>
        "ready" => <span>
          if row.due == :cut { "{row.ready.with_commas()} t" } else { "–" }
        </span>
        else => <span class="name">{row.machine}</span>
      }
    }
  </data_table.Table>
}
