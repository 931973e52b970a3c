// The shift from start to end, as a bar for each job, drive, wait, stop and closure.
import widgets/tabs
import ../state/desk
import ../state/playback
import ../state/preview
import ../wording { initials }
import ./lanes { Bar, Grouping, lanes }

fn percent(minutes: Int) -> F64 { (100.0 * F64(minutes) / F64(desk.shift.minutes)).round_to(2) }

pub view Timeline() {
  var grouping = Grouping.machines
  live planned = lanes(desk.plan.schedule, @grouping)
  live shown = if preview.trial is some(trial) {
    lanes(trial.plan.schedule, @grouping)
  } else {
    @planned
  }

  <section class="panel" aria-label="Timeline">
    <header>
      <tabs.Tabs
        id="lanes"
        aria-label="Timeline rows"
        items={Grouping.all}
        selected={@grouping}
        on.select={@grouping = value}
      >
        view label(each) { {each.label} }
      </tabs.Tabs>
      <p class="legend" aria-hidden="true">
        <i data-look="job"></i>
        "Job"
        <i data-look="drive"></i>
        "Drive"
        <i data-look="wait"></i>
        "Wait"
        <i data-look="stop"></i>
        "Stop"
        <i data-look="closure"></i>
        "Closure"
      </p>
    </header>
    <tabs.Panel id="lanes">
      <div class="chart">
        <div class="names" style.grid-row="span {1 + @shown.size}">
          for at, lane in @shown key at { <span>{lane.name}</span> }
        </div>
        <div
          class="tracks"
          style.grid-row="span {1 + @shown.size}"
          role="presentation"
          on.click={playback.go_to(
            (event.x / max(event.width, 1.0) * F64(desk.shift.minutes)).round().to_int_clamped()
          )}
        >
          <Hours/>
          for at, lane in @shown key at {
            <div class="track" role="group" aria-label={lane.name}>
              for index, bar in lane.bars key index {
                // The rest of a paused job can be wholly after the shift.
                if bar.start >= desk.shift.minutes { continue }
                <BarMark bar={bar} is_preview={@planned.get(at)?.bars.has(bar) != true}/>
              }
            </div>
          }
          <div
            class="cursor"
            style.left="{100.0 * playback.exact_minute / F64(desk.shift.minutes)}%"
          ></div>
        </div>
      </div>
      if @shown.is_empty() {
        <p class="muted">"This mine has no {@grouping.label.lower_ascii()}."</p>
      }
    </tabs.Panel>
  </section>
}

view Hours() {
  live first = (-desk.shift.starts_at).floor_mod(60)

  <div class="hours" aria-hidden="true">
    for minute in @first..desk.shift.minutes by 60 {
      <span style.left="{percent(minute)}%">{desk.shift.clock(minute)}</span>
    }
  </div>
}

view BarMark(bar: Bar, is_preview: Bool) {
  live detail = "{bar.detail}, {desk.shift.span(bar.start, bar.end)}"

  <div
    class="bar"
    class.preview={is_preview}
    class.runs-on={bar.end > desk.shift.minutes}
    role="img"
    aria-label={@detail}
    data-tip={@detail}
    data-look={bar.look.name}
    data-stage={bar.stage?.name}
    style.left="{percent(bar.start)}%"
    style.width="{percent(min(bar.end, desk.shift.minutes) - bar.start)}%"
  >
    if bar.look == :job {
      <span class="name">{bar.label}</span> <span class="initials">{initials(bar.label)}</span>
    }
  </div>
}
