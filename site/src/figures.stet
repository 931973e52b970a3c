// The figures that sum up the plan, for the top of the board and of the handover sheet.
import ./rules/cycle { Stage }
import ./rules/outcome
import ./state/desk

pub view Figures() {
  live totals = desk.totals

  <dl class="figures">
    <div class="main">
      <dt>"Expected this shift"</dt>
      <dd>"{@totals.tons.with_commas()} t"</dd>
    </div>
    <div>
      <dt>"Left ready to cut"</dt>
      <dd>
        "{@totals.to_cut.with_noun("heading", "headings")} "
        <small>"{@totals.tons_ready.with_commas()} t"</small>
        <Running stage={:cut}/>
      </dd>
    </div>
    <div><dt>"Left to secure"</dt><dd>"{@totals.to_secure}" <Running stage={:secure}/></dd></div>
    <div><dt>"Left to extend"</dt><dd>"{@totals.to_extend}" <Running stage={:extend}/></dd></div>
  </dl>
}

// Such a job is still left to do, though its card has moved on to the next column.
view Running(stage: Stage) {
  live count = outcome.still_running(desk.plan, stage)

  <small class="running">
    if @count > 0 { " {@count} still running" }
  </small>
}

// Stalled orders add no tons, so the planner has to hear of them wherever the figures are shown.
pub view StalledNotice() {
  live count = desk.replay.entries.count(entry => entry.progress is :stalled(_))

  if @count > 0 {
    <p class="alert warning" role="status">
      "Left out of the figures: {@count.with_noun("job", "jobs")} that can no longer be done. See Planned jobs."
    </p>
  }
}
