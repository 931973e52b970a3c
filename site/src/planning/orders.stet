// The orders that have been given, which can be put in another order or canceled.
import icons { Icon }
import extra/sortable { Sortable }
import widgets/toasts
import ../rules/order { Order }
import ../rules/worksheet { Entry }
import ../stage_icon { MoveChip, StageChip }
import ../state/desk
import ../state/dispatch
import ../wording { explain, machine_name, place_name }

fn title(order: Order) -> Text {
  verb = match order.errand {
    :job(_) => desk.mine.machines.get(order.machine)?.stage.verb else "Work at"
    :move(_) => "Move to"
  }

  "{verb} {place_name(desk.mine, order.place())}"
}

// What a row's buttons call it. Several machines are often moved to one junction.
fn label(order: Order) -> Text {
  match order.errand {
    :job(_) => title(order)
    :move(_) => "{title(order)}, {machine_name(desk.mine, order.machine)}"
  }
}

fn reorder(from: Int, to: Int) {
  desk.change(sheet => sheet.reorder(from, to)) catch stall {
    toasts.show(
      "That order wouldn't work. {explain(desk.mine, stall.order, stall.refusal)}",
      kind: :warning,
    )
  }
}

fn cancel(entry: Entry) {
  at = desk.replay.entries.find(entry) else return
  count_before = desk.sheet.orders.size
  if not desk.change(sheet => sheet.cancel_order(at)) { return }
  later = count_before - desk.sheet.orders.size - 1
  if later > 0 {
    toasts.show(
      "Also canceled {later.with_noun("later job", "later jobs")} at {place_name(desk.mine, entry.order.place())}."
    )
  }
}

pub view Orders() {
  <section class="panel" aria-label="Planned jobs" tabindex="-1">
    <header>
      <h2>"Planned jobs"</h2>
      <button
        class="ghost"
        disabled={desk.sheet.orders.is_empty()}
        on.click={desk.change(sheet => sheet.orders.clear())}
      >
        "Clear the plan"
      </button>
    </header>
    if desk.sheet.orders.is_empty() {
      <p class="muted">
        "Nothing is planned yet. Move a card on, or send one of the choices above."
      </p>
    } else {
      <p class="muted">"A job higher up has first call on its machine and on the passages."</p>
      <Sortable
        items={desk.replay.entries}
        id={entry => (entry.order, entry.turn)}
        name={entry => label(entry.order)}
        label="Jobs in order"
        class="orders"
        on.move={reorder(value.from.index, value.to.index)}
      >
        view row(entry) { <OrderRow entry={entry}/> }
      </Sortable>
    }
  </section>
}

view OrderRow(entry: Entry) {
  machine = desk.mine.machines.get(entry.order.machine) else return

  <div class="order">
    match entry.order.errand {
      :job(_) => <StageChip stage={machine.stage}/>
      :move(_) => <MoveChip stage={machine.stage}/>
    }
    <div class="what">
      <strong>{title(entry.order)}</strong>
      " "
      match entry.progress {
        :planned(it) => <small>"{machine.name}, {desk.shift.span(it.start(), it.end())}"</small>
        :stalled(refusal) => <small class="danger">
          "Not planned: {explain(desk.mine, entry.order, refusal)}"
        </small>
      }
    </div>
    if entry.progress is :planned(it) {
      <button
        class="ghost icon"
        aria-label="Watch {label(entry.order)}"
        data-tip="Watch the journey"
        on.click={dispatch.watch(it)}
      >
        <Icon name={icons.route}/>
      </button>
    }
    <button
      class="ghost icon"
      aria-label="Cancel {label(entry.order)}"
      data-tip="Cancel"
      on.click={cancel(entry)}
    >
      <Icon name={icons.x}/>
    </button>
  </div>
}
