// Gives out an order, or says why it can't be carried out.
import widgets/toasts
import ../rules/mine { PlaceId }
import ../rules/plan { Order }
import ../wording
import ./desk
import ./playback

// A dragged card also takes a new place on the board, in the same step of Undo.
pub fn send(order: Order, card_order: [PlaceId]? = none) {
  assignment = desk.plan.adding(order).last_assignment() catch refusal {
    return toasts.show(wording.explain(desk.mine, order, refusal), kind: :warning)
  }

  desk.change(sheet => {
    sheet.orders.push(order)
    if card_order is some(cards) { sheet.card_order = cards.list() }
  })

  playback.show_journey(assignment.sets_off_at(), assignment.job.start)
}
