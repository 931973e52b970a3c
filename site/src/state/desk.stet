// The worksheet that's open, which is saved in the browser, and the plan that it comes to.
import storage
import extra/undo
import ../rules/example
import ../rules/outcome
import ../rules/worksheet { Worksheet }

var history = undo.History<Worksheet>.new(200)

// Undoing after another tab has saved would erase that tab's work.
live saved = storage.slot("worksheet", example.panel(), on.outside_change: @history.clear())

pub live sheet = @saved.value
pub live mine = @sheet.mine
pub live shift = @sheet.shift
pub live replay = @sheet.replay()
pub live plan = @replay.plan
pub live totals = outcome.outcome_of(@plan)
pub live is_unreadable = @saved.is_unreadable
pub live can_undo = @history.can_undo()
pub live can_redo = @history.can_redo()

// False if the worksheet has changed since it was `seen`, even in a tab that this one hasn't yet
// heard from.
pub fn is_still(seen: Worksheet) -> Bool {
  @saved.read_again()
  @sheet == seen
}

// Makes a change as one step of Undo. If it fails, nothing is saved.
pub fn change<E>(make_change: fn(edit Worksheet) fails E) fails E {
  @saved.read_again()
  var next = copy @sheet
  make_change(edit next)
  if next == @sheet { return }
  @history.record(@sheet)
  @saved.set(next)
}

pub fn step_back() {
  @saved.read_again()
  var earlier = copy @sheet
  if @history.undo(edit earlier) { @saved.set(earlier) }
}

pub fn step_forward() {
  @saved.read_again()
  var later = copy @sheet
  if @history.redo(edit later) { @saved.set(later) }
}
