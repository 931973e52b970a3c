// The passages whose width is closed, this shift's stops and closures, and what of each runs on
// into the next.
import fields
import extra/data_table
import ../rules/downtime { Downtime }
import ../rules/mine { Passage }
import ../state/desk
import ../wording { passage_name, subject_name }

data Row { at: Int, what: Text, when: Text, reason: Text, next: Text }
Row is fields.Fields

const columns = [
  data_table.column("what", "What", sortable: false),
  data_table.column("when", "When", sortable: false),
  data_table.column("reason", "Reason", sortable: false),
  data_table.column("next", "Next shift", sortable: false),
]

fn row_of(at: Int, it: Downtime) -> Row {
  name = subject_name(desk.mine, it.subject)
  Row {
    at,
    what: if it.is_closure() { "{name} closed" } else { "{name} stopped" },
    when: desk.shift.span(it.start, it.end()),
    reason: if it.reason.is_empty() { "–" } else { it.reason },
    next: in_next_shift(it),
  }
}

fn closed_row(at: Int, passage: Passage) -> Row {
  Row {
    at,
    what: "{passage_name(desk.mine, passage)} closed",
    when: "All shift",
    reason: "Its width is set to closed",
    next: "Still closed",
  }
}

fn in_next_shift(it: Downtime) -> Text {
  next = desk.shift.next()
  var sentences = List<Text>()
  if it.left_over(desk.shift.minutes) is some(rest) {
    sentences.push("Runs on {next.span(rest.start, rest.end())}")
  }

  if it.is_every_shift { sentences.push("Again {next.span(it.start, it.end())}") }
  if sentences.is_empty() { "–" } else { sentences.join(". ") }
}

pub view DowntimeList() {
  live closed = desk.mine.passages.values().filter(passage => passage.width == :closed)
  live in_order = desk.plan.schedule.downtime.sorted_by(it => it.start)
  live rows = List.filled_by(@closed.size, at => closed_row(at, @closed[at]))
    + List.filled_by(@in_order.size, at => row_of(@closed.size + at, @in_order[at]))
  live table = data_table.table(@rows, row => "{row.at}", columns, is_paged: false)

  if @rows.is_empty() {
    <p class="muted">"This shift has none."</p>
  } else {
    <data_table.Table table={@table} label="Stops and closures" class="downtime">
      view cell(row, field) {
        <span class="words">{@table.cell_text(row, field)}</span>
      }
    </data_table.Table>
  }
}
