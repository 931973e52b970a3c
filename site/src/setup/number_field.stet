// A field for a whole number, which says what it accepts when it turns an entry down.
import widgets/toasts
import ./ranges { Range }
import ./typing { typing }

// `reason` explains a limit that comes from another field.
pub view NumberField(label: Str, number: Int, range: Range, reason: Str = "", on.enter: Int) {
  var typed: Int? = number
  live text = typing(some(number), on.reset: @typed = value)

  fn finish() {
    if @text.take_entry(@typed) is some(entry) and range.least <= entry <= range.most {
      return on.enter(entry)
    }

    toasts.show(
      "{label}: enter a whole number from {range.least} to {range.most}. {reason}".trim(),
      kind: :warning,
    )
  }

  <input inputmode="numeric" aria-label={label} value={edit @typed} on.change={finish()}/>
}
