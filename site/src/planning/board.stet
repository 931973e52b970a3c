// The board, with a column for each stage of the cycle and a card for each heading.
import icons { Icon }
import extra/sortable
import widgets/toasts
import ../rules/cycle { Stage }
import ../rules/mine { PlaceId }
import ../rules/offers { Drop }
import ../stage_icon { StageIcon }
import ../state/desk
import ../state/dispatch
import ../state/preview
import ../wording { place_name }
import ./card { Card }
import ./out_of_sight { OutOfSight }

table title(stage: Stage) -> Str {
  :cut    => "To cut"
  :secure => "To secure"
  :extend => "To extend"
}

fn drop_of(drag: sortable.Move<PlaceId>) -> Drop {
  offers.drop_on(desk.plan, drag.id, Stage.all[drag.to.list])
}

fn is_refused(drop: Drop) -> Bool {
  match drop {
    :stays => false
    :sends(offer) => offer.progress is :stalled(_)
    else => true
  }
}

fn describe_drop(heading: PlaceId, drop: Drop) -> Text {
  match drop {
    :stays => "Drop it on the next stage to send a machine."
    :skips_ahead(due) => "{place_name(desk.mine, heading)} {wording.need(due)}."
    :no_machine(due) => "There's no {due.machine.lower_ascii()}. Add one under Mine."
    :sends(offer) => match offer.progress {
      :planned(assignment) => "{wording.describe_job(desk.mine, desk.shift, assignment)}."
      :stalled(refusal) => wording.explain(desk.mine, offer.order, refusal)
    }
  }
}

fn drop_card(drag: sortable.Move<PlaceId>) {
  drop = drop_of(drag)
  if is_refused(drop) {
    return toasts.show(describe_drop(drag.id, drop), kind: :warning)
  }

  var cards = desk.sheet.cards()
  drag.apply(edit cards, heading => heading)
  if drop is :sends(offer) {
    dispatch.send(offer.order, card_order: cards)
  } else {
    desk.change(sheet => sheet.card_order = copy cards)
  }
}

pub view Board() {
  live columns = Stage.all.map(
    stage => desk.sheet.cards().filter(heading => desk.plan.schedule.due_at(heading) == stage)
  )
  live board = sortable.board(
    @columns,
    heading => heading,
    heading => place_name(desk.mine, heading),
    on.move: drop_card(value),
  )
  live drop = @board.planned.map(drag => drop_of(drag)) else :stays

  task preview_drop {
    restart on @drop

    preview.hold(if @drop is :sends(offer) { offer.order } else { none })
  }

  <section class="panel" aria-label="Cycle board">
    <p class="hint" class.active={@drop != :stays} class.refused={is_refused(@drop)}>
      if @board.planned is some(drag) {
        {describe_drop(drag.id, @drop)}
      } else {
        "Drag a card on to its next stage to plan the job, or pick its machine."
      }
    </p>
    <div class="stages">
      for at, stage in Stage.all key stage {
        <div class="stage" data-stage={stage.name}>
          <h2>
            <StageIcon stage={stage}/>
            <span>{title(stage)}</span>
            <span class="count">"{@columns[at].size}"</span>
            <Icon name={if stage == :extend { icons.undo_2 } else { icons.arrow_right }}/>
          </h2>
          <OutOfSight>
            <sortable.Column board={@board} index={at} label={title(stage)} class="cards">
              view row(heading) { <Card heading={heading}/> }
            </sortable.Column>
          </OutOfSight>
        </div>
      }
    </div>
  </section>
}
