// A heading's card, with a button for each machine that could do its next job.
import ../rules/mine { PlaceId }
import ../rules/offers { Offer, offers_for }
import ../state/desk
import ../state/dispatch
import ../state/preview
import ../wording { machine_name, place_name }

pub view Card(heading: PlaceId) {
  live offers = offers_for(desk.plan, heading)

  face = desk.mine.face(heading) else return

  <div class="heading-card" id="card-{Int(heading)}" tabindex="-1">
    <h3>{place_name(desk.mine, heading)} <small>"{face.tons.with_commas()} t"</small></h3>
    <p class="since">{since(heading)}</p>
    <div class="offers">
      if @offers.is_empty() {
        <p class="note">"No machine can do this job."</p>
      } else if @offers.all(offer => offer.progress is :stalled(:too_late)) {
        <p class="note">"Left for the next shift"</p>
      } else {
        for offer in @offers key offer.order.machine { <OfferButton offer={offer}/> }
      }
    </div>
  </div>
}

// From when the heading needs the job whose column it's in.
fn since(heading: PlaceId) -> Text {
  if desk.plan.schedule.last_job_at(heading) is some(job) and job.stage() is some(stage) {
    if job.end > desk.shift.minutes {
      return "Still {stage.doing.lower_ascii()} at {desk.shift.clock(desk.shift.minutes)}"
    }

    return "{stage.doing} until {desk.shift.clock(job.end)}"
  }

  done = desk.mine.face(heading)?.minutes_done else 0
  if done > 0 { "{done} min already done" } else { "Waiting since {desk.shift.clock(0)}" }
}

view OfferButton(offer: Offer) {
  live machine = machine_name(desk.mine, offer.order.machine)

  // The button goes with its card, so the focus follows the card to its new column.
  fn send() {
    heading = offer.order.place()
    dispatch.send(offer.order)
    Window.focus("card-{Int(heading)}")
  }

  <button
    class="offer"
    class.stalled={offer.progress is :stalled(_)}
    aria-label="Send {@machine} to {place_name(desk.mine, offer.order.place())}"
    on.click={send()}
    on.pointerenter={preview.show(offer.order)}
    on.pointerleave={preview.show(none)}
    on.focus={preview.show(offer.order)}
    on.blur={preview.show(none)}
  >
    <span>{@machine}</span>
    " "
    <small>
      match offer.progress {
        :planned(assignment) => "{desk.shift.clock(assignment.start())}"
        :stalled(:too_late) => "too late"
        :stalled(_) => "no route"
      }
    </small>
  </button>
}
