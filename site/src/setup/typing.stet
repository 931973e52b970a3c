// Keeps a field's text in step with what's saved, apart from while it's being typed in.
//
// The field is tied to a var of its own, which is none while the text doesn't read. A field that
// wasn't tied would refuse such text by itself, and not say why. Only the field's view may change
// that var, so it does when it hears `on.reset`.
pub helper typing<T: Copy + Equal + Owned>(saved: T?, on.reset: T?) {
  task follow {
    restart on saved

    on.reset(saved)
  }

  // Returns what was typed, and puts back what's saved, in case the entry is turned down.
  pub fn take_entry(take typed: T?) -> T? {
    on.reset(saved)
    typed
  }
}
