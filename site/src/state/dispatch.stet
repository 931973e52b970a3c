// Gives out an order, or says why it can't be carried out.
import widgets/toasts
import ../rules/mine { PlaceId }
import ../rules/order { Order }
import ../rules/worksheet { Progress }
import ../wording
import ./desk
import ./playback

// A dragged card also takes a new place on the board, in the same step of Undo.
pub fn send(order: Order, card_order: [PlaceId]? = none) {
  is_sent = desk.change(sheet => {
    _ = desk.plan.adding(order)
    sheet.orders.push(order)
    if card_order is some(cards) { sheet.card_order = cards.list() }
  }) catch refusal {
    return toasts.show(wording.explain(desk.mine, order, refusal), kind: :warning)
  }

  if is_sent and desk.replay.entries.last() is some(entry) { watch(entry.progress) }
}

// Plays an order's journey on the map.
pub fn watch(progress: Progress) {
  match progress {
    :planned(it) => playback.show_journey(it.sets_off_at(), it.job.start)
    :moved(it) => playback.show_journey(it.sets_off_at(), it.arrives_at())
    :stalled(_) => {}
  }
}
