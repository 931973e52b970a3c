// A field for a whole number, which says what it accepts when it turns an entry down.
import widgets/toasts
import ./ranges { Range }

// `reason` explains a limit that comes from another field.
pub view NumberField(
  label: Str,
  number: Int,
  range: Range,
  reason: Str = "",
  on.enter: Int,
) {
  // This is none while the text isn't a whole number. A field that wasn't tied to it would refuse
  // such text by itself, and not say why.
  var typed: Int? = number

  task follow {
    restart on number

    @typed = number
  }

  fn finish() {
    if replace(edit @typed, number) is some(entry) and range.least <= entry <= range.most {
      return on.enter(entry)
    }

    toasts.show(
      "{label}: enter a whole number from {range.least} to {range.most}. {reason}".trim(),
      kind: :warning,
    )
  }

  <input inputmode="numeric" aria-label={label} value={edit @typed} on.change={finish()}/>
}
