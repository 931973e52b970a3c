// The minute of the shift that the map is showing.
import ./desk

const minutes_a_second = 12.0
const journey_seconds = 1.6

var cursor = 0.0

// The shift may have been shortened since the cursor was put there.
pub live exact_minute = min(@cursor, F64(desk.shift.minutes))
pub live minute = @exact_minute.floor().to_int_clamped()
pub live is_playing = run.running

action run(from: F64, until: F64, speed: F64) {
  restart if running

  @cursor = from
  var last_frame = await Window.next_frame()
  while @cursor < until {
    now = await Window.next_frame()

    // A hidden tab gets no frames, and shouldn't leap ahead when it comes back.
    @cursor = min(@cursor + min(now - last_frame, 250.0) / 1000.0 * speed, until)
    last_frame = now
  }
}

pub fn go_to(target: Int) {
  run.stop()
  @cursor = F64(max(target, 0))
}

pub fn toggle() {
  if @is_playing { return run.stop() }
  from = if @minute == desk.shift.minutes { 0.0 } else { @exact_minute }
  run(from, F64(desk.shift.minutes), minutes_a_second)
}

// Plays a journey quickly, and stops as its job begins or its move arrives.
pub fn show_journey(start: Int, end: Int) {
  if Window.matches_media("(prefers-reduced-motion: reduce)") { return go_to(end) }
  run(F64(start), F64(end), max(F64(end - start) / journey_seconds, minutes_a_second))
}
