// The table that compares what each next assignment would yield.
import fields
import icons { Icon }
import extra/data_table
import ../rules/yields
import ../rules/cycle { Stage }
import ../rules/forecast { Choice }
import ../rules/mine { MachineId, PlaceId }
import ../rules/outcome
import ../rules/order { Order }
import ../stage_icon { StageChip }
import ../state/advice
import ../state/desk
import ../state/dispatch
import ../state/preview
import ../wording { machine_name, place_name }

data Row {
  job: Text,
  machine: Text,
  stage: Stage,
  machine_id: Int,
  heading_id: Int,
  meters: Int,
  start: Int,
  end: Int,
  cuts: Int,
  forecast: Int,
  ready: Int,
}

Row is fields.Fields

fn Row.order(self) -> Order {
  Order { machine: MachineId(@machine_id), errand: :job(PlaceId(@heading_id)) }
}

fn row_of(choice: Choice) -> Row {
  assignment = choice.assignment
  Row {
    job: "{assignment.stage.verb} {place_name(desk.mine, choice.order.place())}",
    machine: machine_name(desk.mine, choice.order.machine),
    stage: assignment.stage,
    machine_id: Int(choice.order.machine),
    heading_id: Int(choice.order.place()),
    meters: assignment.meters(desk.mine),
    start: assignment.start(),
    end: assignment.end(),
    cuts: yields.tons_by(desk.plan.schedule, assignment.last_step(), desk.shift.minutes),
    forecast: choice.outcome.tons,
    ready: choice.outcome.tons_ready,
  }
}

const columns = [
  data_table.column("job", "Job"),
  data_table.column("start", "When"),
  data_table.column("cuts", "Cuts", numeric: true),
  data_table.column("forecast", "Shift total", numeric: true),
  data_table.column("ready", "Left ready", numeric: true),
  data_table.actions_column("Send", width: 76),
]

pub view Choices() {
  var rows: List<Row>? = none
  live table = data_table.table(@rows, row => "{row.machine_id}-{row.heading_id}", columns)
  live best = @rows?.first()

  task compare {
    restart on desk.plan

    @rows = none
    choices = await advice.ranked_choices(desk.plan, desk.plan.candidates())
    @rows = choices.map(choice => row_of(choice))
  }

  <section class="panel choices" aria-label="What next?">
    <header>
      <h2>"What next?"</h2>
      <PlanTheRest is_possible={@best is not none}/>
    </header>
    <p class="muted">
      "Each choice is played out to the end of the shift, by always starting the soonest job after it."
    </p>
    <data_table.Table table={@table} label="Next assignments" empty={why_none()}>
      view row(index, row) {
        <data_table.TableRow
          table={@table}
          index={index}
          row={row}
          on.pointerenter={preview.show(row.record.order())}
          on.pointerleave={preview.show(none)}
          on.focusin={preview.show(row.record.order())}
          on.focusout={preview.show(none)}
        >
          view cell(record, field) {
            <Cell row={record} field={field} best={@best else record}/>
          }
        </data_table.TableRow>
      }
    </data_table.Table>
    if @table.page_count > 1 { <data_table.Footer table={@table}/> }
  </section>
}

fn why_none() -> Text {
  if desk.mine.headings().is_empty() or desk.mine.machines.is_empty() {
    "Add headings and machines under Mine, and their jobs will be compared here."
  } else {
    "No other job can start in this shift."
  }
}

view PlanTheRest(is_possible: Bool) {
  if advice.plan_the_rest.running {
    <button on.click={advice.plan_the_rest.stop()}>
      <span class="spinner"></span>
      "Stop planning ({advice.proposed.size})"
    </button>
  } else {
    <button class="primary" disabled={not is_possible} on.click={advice.plan_the_rest()}>
      <Icon name={icons.fast_forward}/>
      "Plan the rest"
    </button>
  }
}

view Cell(row: Row, field: Str, best: Row) {
  match field {
    "job" => <div class="job">
      <StageChip stage={row.stage}/>
      <div>
        <strong>{row.job}</strong> " " <small>"{row.machine}, {row.meters.with_commas()} m"</small>
      </div>
    </div>
    "start" => "{desk.shift.span(row.start, row.end)}"
    "cuts" => if row.stage == :cut { "{row.cuts.with_commas()} t" } else { "–" }
    "forecast" => <div class="total">
      <strong>"{row.forecast.with_commas()} t"</strong>
      " "
      if row == best {
        <small class="best">"best"</small>
      } else if row.forecast < best.forecast {
        <small class="loss">"−{(best.forecast - row.forecast).with_commas()} t"</small>
      } else {
        <small>"same"</small>
      }
    </div>
    "ready" => "{row.ready.with_commas()} t"
    else => <button
      class="small"
      aria-label="{row.job} with {row.machine}"
      on.click={dispatch.send(row.order())}
    >
      "Send"
    </button>
  }
}
