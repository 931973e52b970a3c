// Gives out an order, or says why it can't be carried out.
import widgets/toasts
import ../rules/assignment { Assignment }
import ../rules/mine { PlaceId }
import ../rules/order { Order }
import ../wording
import ./desk
import ./playback

// A dragged card also takes a new place on the board, in the same step of Undo.
pub fn send(order: Order, card_order: [PlaceId]? = none) {
  is_sent = desk.change(sheet => {
    _ = desk.plan.adding(order)
    sheet.orders.push(order)
    if card_order is some(cards) { sheet.card_order = cards.list() }
  }) catch refusal {
    return toasts.show(wording.explain(desk.mine, order, refusal), kind: :warning)
  }

  if is_sent and desk.replay.entries.last()?.progress is some(:planned(it)) { watch(it) }
}

// Plays an order's journey on the map.
pub fn watch(assignment: Assignment) {
  playback.show_journey(assignment.sets_off_at(), assignment.settles_at())
}
