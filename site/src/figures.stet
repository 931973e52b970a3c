// The figures that sum up the plan, for the top of the board and of the handover sheet.
import ./rules/cycle { Stage }
import ./rules/no_way_in { with_no_way_in }
import ./rules/outcome
import ./rules/worksheet { Entry }
import ./state/desk

pub view Figures() {
  live totals = desk.totals

  <dl class="figures">
    <div class="main">
      <dt>"Expected this shift"</dt>
      <dd>"{@totals.tons.with_commas()} t"</dd>
    </div>
    <div>
      <dt>"Left ready to cut"</dt>
      <dd>
        "{@totals.to_cut.with_noun("heading", "headings")} "
        <small>"{@totals.tons_ready.with_commas()} t"</small>
        <Caveats stage={:cut}/>
      </dd>
    </div>
    <div><dt>"Left to secure"</dt><dd>"{@totals.to_secure}" <Caveats stage={:secure}/></dd></div>
    <div><dt>"Left to extend"</dt><dd>"{@totals.to_extend}" <Caveats stage={:extend}/></dd></div>
  </dl>
}

// A job that's running is still left to do, though its card has moved on to the next column. A
// heading that has no way in is counted too.
view Caveats(stage: Stage) {
  live running = outcome.still_running(desk.plan, stage)
  live share = with_no_way_in(desk.plan, stage)

  <small class="running">
    if @running > 0 { " {@running} still running" }
  </small>
  if @share.headings > 0 {
    <strong class="no-way-in danger">
      " {@share.headings} with no way in"
      if stage == :cut { ", {@share.tons_ready.with_commas()} t" }
    </strong>
  }
}

// Stalled orders add no tons, so the planner has to hear of them wherever the figures are shown.
pub view StalledNotice() {
  live stalled = desk.replay.entries.filter(entry => entry.progress is :stalled(_))

  if not @stalled.is_empty() {
    <p class="alert warning" role="status">
      "Left out of the figures: {jobs_and_moves(@stalled)} that can no longer be done. See Planned jobs."
    </p>
  }
}

fn jobs_and_moves(entries: [Entry]) -> Text {
  moves = entries.count(entry => entry.order.errand is :move(_))
  jobs = entries.size - moves
  var counts = List<Text>()
  if jobs > 0 { counts.push(jobs.with_noun("job", "jobs")) }
  if moves > 0 { counts.push(moves.with_noun("move", "moves")) }
  counts.join(" and ")
}
