// A field for a time of day within the shift, which it gives as a minute of the shift.
import time
import widgets/toasts
import ../state/desk
import ./typing { typing }

pub view StartField(label: Str, minute: Int, on.enter: Int) {
  live shown = time.TimeOfDay.parse(desk.shift.clock(minute))
  var typed: time.TimeOfDay? = @shown
  live text = typing(@shown, on.reset: @typed = value)

  // A time changes at each key, and is often outside the shift when it's half typed. So it isn't
  // looked at until Enter is pressed or the field is left.
  fn finish() {
    entry = @text.take_entry(@typed)
    if entry == @shown { return }
    if entry is some(it) and desk.shift.minute_at(it.hour * 60 + it.minute) is some(start) {
      return on.enter(start)
    }

    toasts.show(
      "{label}: enter a time within the shift, from {desk.shift.clock(0)} to {desk.shift.clock(desk.shift.minutes - 1)}.",
      kind: :warning,
    )
  }

  <input
    type="time"
    aria-label={label}
    value={edit @typed}
    on.blur={finish()}
    on.keydown.enter={finish()}
  />
}
