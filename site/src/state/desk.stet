// The worksheet that's open, which is saved in the browser, and the plan that it comes to.
import storage
import extra/undo
import widgets/toasts
import ../rules/example
import ../rules/outcome
import ../rules/worksheet { Worksheet }

var history = undo.History<Worksheet>.new(200)
var was_last_changed_here = false

live saved = storage.slot("worksheet", example.panel(), on.outside_change: hear_of_change())

pub live sheet = @saved.value
pub live mine = @sheet.mine
pub live shift = @sheet.shift
pub live replay = @sheet.replay()
pub live plan = @replay.plan
pub live totals = outcome.outcome_of(@plan)
pub live is_unreadable = @saved.is_unreadable
pub live can_undo = @history.can_undo()
pub live can_redo = @history.can_redo()

// Undoing after another tab has saved would erase that tab's work.
fn hear_of_change() {
  @history.clear()
  @was_last_changed_here = false
}

fn save(changed: Worksheet) {
  @saved.set(changed)
  @was_last_changed_here = true
}

// Only a question leaves time for this tab to overtake a change of its own.
fn why_overtaken() -> Str {
  if @was_last_changed_here { return "the plan changed while the question was open" }
  if @saved.found is none { return "what this browser had saved is gone" }
  "the plan was changed in another tab"
}

// False if the worksheet has changed since it was `seen`, even in a tab that this one hasn't yet
// heard from.
pub fn is_still(seen: Worksheet) -> Bool {
  @saved.read_again()
  @sheet == seen
}

// Makes a change as one step of Undo. If it fails, nothing is saved.
//
// A handler's values and ids, and a yes to its question, come from the worksheet that the planner
// had `seen`, and may mean something else in a newer one. So if there's a newer one, this says so
// and returns false.
pub fn change_from<E>(seen: Worksheet, make_change: fn(edit Worksheet) fails E) -> Bool fails E {
  if not is_still(seen) {
    toasts.show("That wasn't done, because {why_overtaken()}.", kind: :warning)
    return false
  }

  var next = copy @sheet
  make_change(edit next)
  if next != @sheet {
    @history.record(@sheet)
    save(next)
  }

  true
}

// The same, for the worksheet that the page is showing.
pub fn change<E>(make_change: fn(edit Worksheet) fails E) -> ignorable Bool fails E {
  shown = copy @sheet
  change_from(shown, make_change)
}

pub fn step_back() {
  @saved.read_again()
  var earlier = copy @sheet
  if @history.undo(edit earlier) { save(earlier) }
}

pub fn step_forward() {
  @saved.read_again()
  var later = copy @sheet
  if @history.redo(edit later) { save(later) }
}
