// The screen on which the planner enters the mine as the shift will find it.
import time
import ../figures { StalledNotice }
import ../state/desk
import ./downtime { DowntimeTable }
import ./headings { HeadingsTable }
import ./machines { MachinesTable }
import ./inspector { Inspector }
import ./layout_map { LayoutMap }
import ./number_field { NumberField }
import ./ranges

pub view SetupScreen() {
  <div class="setup">
    <div class="layout-editor">
      <LayoutMap/>
      <div class="stack"><ShiftFields/><Inspector/></div>
    </div>
    <StalledNotice/>
    <HeadingsTable/>
    <MachinesTable/>
    <DowntimeTable/>
  </div>
}

view ShiftFields() {
  live starts_at = time.TimeOfDay.of(desk.shift.starts_at / 60, desk.shift.starts_at % 60, 0)

  fn set_start(typed: time.TimeOfDay?) {
    start = typed else return
    desk.change(sheet => sheet.shift.starts_at = start.hour * 60 + start.minute)
  }

  <section class="card shift">
    <h2>"Shift"</h2>
    <label>"Starts at" <input type="time" value={@starts_at} on.change={set_start(value)}/></label>
    <label>
      "Minutes long"
      <NumberField
        label="Minutes long"
        number={desk.shift.minutes}
        range={ranges.shift_minutes}
        on.enter={desk.change(sheet => sheet.shift.minutes = value)}
      />
    </label>
  </section>
}
