// The table of the shift's stops and closures.
import fields
import icons { Icon }
import unicode
import extra/data_table
import widgets/toasts
import ../rules/downtime { DownMinutes, Downtime, Subject }
import ../state/desk
import ../wording { subject_name }
import ./number_field { NumberField }
import ./ranges
import ./start_field { StartField }

// A row is called "stop 1" or "closure 2" in the labels of its fields.
data Row { at: Int, name: Text }
Row is fields.Fields

const columns = [
  data_table.column("name", "Stopped or closed", sortable: false),
  data_table.column("start", "Starts at", sortable: false, has_data: false),
  data_table.column("minutes", "Minutes", sortable: false, has_data: false),
  data_table.column("reason", "Reason", sortable: false, has_data: false),
  data_table.column("repeats", "Every shift", sortable: false, has_data: false),
  data_table.actions_column("Remove"),
]

fn row_at(all: [Downtime], at: Int) -> Row {
  number = all[..=at].count(it => it.is_closure() == all[at].is_closure())
  Row { at, name: if all[at].is_closure() { "closure {number}" } else { "stop {number}" } }
}

// A new one is in the middle of the shift, ready to be corrected.
fn add(subject: Subject, minutes: DownMinutes) {
  desk.change(sheet => sheet.downtime.push(Downtime {
    subject,
    start: sheet.shift.minutes / 2,
    minutes,
  }))
}

fn add_closure() {
  id = desk.mine.passages.keys().first()
    else return toasts.show("That needs a passage, and the mine has none.", kind: :warning)
  add(:passage(id), 60)
}

// What it could be changed to be for. A stop stays a stop, and a closure a closure.
fn subjects_for(it: Downtime) -> List<Subject> {
  if it.is_closure() {
    return desk.mine.passages.keys().map(id => Subject.passage(id))
  }

  [Subject.all_machines] + desk.mine.machines.keys().map(id => Subject.machine(id))
}

pub view DowntimeTable() {
  live rows = List.filled_by(desk.sheet.downtime.size, at => row_at(desk.sheet.downtime, at))
  live table = data_table.table(@rows, row => "{row.at}", columns, is_paged: false)

  <section class="panel">
    <header>
      <h2>"Stops and closures"</h2>
      <div class="row">
        <button on.click={add(:all_machines, 30)}>"Add a stop"</button>
        <button on.click={add_closure()}>"Add a closure"</button>
      </div>
    </header>
    <data_table.Table
      table={@table}
      label="Stops and closures"
      class="entries"
      empty="Add a stop for a break or a service, or a closure for a passage that's shut for a while."
    >
      view cell(row, field) { <Cell at={row.at} name={row.name} field={field}/> }
    </data_table.Table>
  </section>
}

view Cell(at: Int, name: Str, field: Str) {
  fn save(changed: Downtime) { desk.change(sheet => sheet.downtime[at] = copy changed) }

  entry = desk.sheet.downtime.get(at) else return

  match field {
    "name" => {
      subjects = subjects_for(entry)
      <div class="named">
        <span class="kind">
          if entry.is_closure() { "Close" } else { "Stop" }
        </span>
        <select
          aria-label="What {name} is for"
          value={subjects.find(entry.subject) else -1}
          on.change={save(Downtime { ..entry, subject: subjects[value] })}
        >
          for index, subject in subjects key index {
            <option value="{index}">{subject_name(desk.mine, subject)}</option>
          }
        </select>
      </div>
    }
    "start" => <div>
      <StartField
        label="Start of {name}"
        minute={entry.start}
        on.enter={save(Downtime { ..entry, start: value })}
      />
      if not entry.is_in_shift(desk.shift.minutes) {
        <small class="danger ignored" role="status">"Outside the shift, so it's ignored."</small>
      }
    </div>
    "minutes" => <NumberField
      label="Minutes of {name}"
      number={entry.minutes}
      range={ranges.down_minutes}
      on.enter={save(Downtime { ..entry, minutes: value })}
    />
    "reason" => <input
      aria-label="Reason for {name}"
      placeholder="Optional"
      value={entry.reason[..]}
      on.change={save(Downtime { ..entry, reason: unicode.trim(value) })}
    />
    "repeats" => <input
      type="checkbox"
      aria-label="Repeat {name} every shift"
      checked={entry.is_every_shift}
      on.change={save(Downtime { ..entry, is_every_shift: checked })}
    />
    else => <button
      class="ghost icon"
      aria-label="Remove {name}"
      data-tip="Remove"
      on.click={desk.change(sheet => _ = sheet.downtime.remove(at))}
    >
      <Icon name={icons.trash_2}/>
    </button>
  }
}
