// The map of the mine at the minute that the planner is looking at.
import icons { Icon }
import extra/zoomable { Zoomable }
import ../rules/yields
import ../map/drawing { Canvas, Machines, PlaceMark, Route, Tunnel }
import ../rules/outcome
import ../rules/snapshot
import ../state/desk
import ../state/playback
import ../state/preview

pub view LiveMap() {
  live schedule = desk.plan.schedule

  <section class="map dark" aria-label="The mine">
    <Zoomable label="Map of the mine">
      <Canvas role="img" aria-label="The tunnels and machines">
        for id, passage in desk.mine.passages key id {
          <Tunnel
            mine={desk.mine}
            passage={passage}
            is_shut={snapshot.is_closed(@schedule, id, playback.minute)}
          />
        }
        if preview.trial is some(trial) {
          <Route
            mine={desk.mine}
            journey={trial.assignment.journey()}
            stage={trial.assignment.stage}
          />
        }
        for id, _ in desk.mine.places key id {
          <PlaceMark
            schedule={@schedule}
            place={id}
            minute={playback.minute}
            is_lit={preview.trial?.assignment.last_step().to == id}
          />
        }
        <Machines schedule={@schedule} minute={playback.exact_minute}/>
      </Canvas>
    </Zoomable>
    <Player/>
  </section>
}

view Player() {
  live clock = desk.shift.clock(playback.minute)

  <div class="player">
    <button
      class="icon primary"
      aria-label={if playback.is_playing { "Pause" } else { "Play the shift" }}
      on.click={playback.toggle()}
    >
      <Icon name={if playback.is_playing { icons.pause } else { icons.play }}/>
    </button>
    <strong class="clock">{@clock}</strong>
    <input
      type="range"
      aria-label="Time in the shift"
      aria-valuetext={@clock}
      min="0"
      max={desk.shift.minutes}
      value={playback.minute}
      on.input={playback.go_to(value)}
    />
    <span class="so-far">
      "{yields.tons_until(desk.plan, playback.minute).with_commas()} t so far"
    </span>
  </div>
}
