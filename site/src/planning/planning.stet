// The screen on which a shift is planned. The decisions are on one side, and what they come to on
// the other.
import ../figures { Figures, StalledNotice }
import ./board { Board }
import ./choices { Choices }
import ./live_map { LiveMap }
import ./move_form { MoveForm }
import ./orders { Orders }
import ./timeline { Timeline }

pub view PlanningScreen() {
  <div class="planning">
    <div class="side">
      <Figures/>
      <StalledNotice/>
      <Board/>
      <div class="details"><Choices/><MoveForm/><Orders/></div>
    </div>
    <div class="side watch">
      <LiveMap/>
      <Timeline/>
    </div>
  </div>
}
