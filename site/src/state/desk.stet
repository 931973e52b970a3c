// The worksheet that's open, which is saved in the browser, and the plan that it comes to.
import storage
import ../rules/example
import ../rules/outcome

live saved = storage.slot("worksheet", example.panel())

pub live sheet = @saved.value
pub live mine = @sheet.mine
pub live shift = @sheet.shift
pub live replay = @sheet.replay()
pub live plan = @replay.plan
pub live totals = outcome.outcome_of(@plan)
