// Runs the forecasts. They can take a while in a large mine, so they give the page a turn now and
// then.
import widgets/toasts
import ../rules/yields
import ../rules/forecast { Choice }
import ../rules/outcome
import ../rules/order { Order }
import ../rules/plan { Plan }
import ./desk

const longest_stretch = 40ms
const shortlist_size = 8

// The orders that `plan_the_rest` has chosen so far.
pub var proposed = List<Order>()

pub fn ranked_choices(plan: Plan, orders: [Order]) -> List<Choice> {
  var choices = List<Choice>(), rested_at = Clock.monotonic()
  for order in orders {
    if Clock.monotonic() - rested_at > longest_stretch {
      await sleep(1ms)
      rested_at = Clock.monotonic()
    }

    choices.push(forecast.weigh(plan, order) catch _ { continue })
  }

  forecast.best_first(choices)
}

// Takes the best choice again and again until the shift is full, as one step of Undo.
pub action plan_the_rest() {
  skip if running

  sheet = copy desk.sheet
  var plan = copy desk.plan
  @proposed = []
  loop {
    // The first choice is the table's best. After that, weighing them all would take too long.
    orders = if @proposed.is_empty() {
      plan.candidates()
    } else {
      forecast.shortlist(plan, shortlist_size)
    }

    choices = await ranked_choices(plan, orders)
    await sleep(1ms)
    if not desk.is_still(sheet) {
      return toasts.show("Planning stopped, because the plan was changed.")
    }

    best = choices.first() else break
    plan = plan.adding(best.order) catch _ { panic("a choice can be carried out") }
    @proposed.push(best.order)
  }

  if not desk.change(it => it.orders.extend(@proposed)) { return }
  toasts.show(
    "Added {@proposed.size.with_noun("job", "jobs")}, for {yields.tons(plan).with_commas()} t in all.",
    kind: :success,
  )
}
