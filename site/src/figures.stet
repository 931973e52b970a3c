// The figures that sum up the plan, for the top of the board and of the handover sheet.
import ./state/desk

pub view Figures() {
  live totals = desk.totals

  <dl class="figures">
    <div class="main">
      <dt>"Expected this shift"</dt>
      <dd>"{@totals.tons.with_commas()} t"</dd>
    </div>
    <div>
      <dt>"Left ready to cut"</dt>
      <dd>
        "{@totals.to_cut.with_noun("heading", "headings")} "
        <small>"{@totals.tons_ready.with_commas()} t"</small>
      </dd>
    </div>
    <div><dt>"Left to secure"</dt><dd>"{@totals.to_secure}"</dd></div>
    <div><dt>"Left to extend"</dt><dd>"{@totals.to_extend}"</dd></div>
  </dl>
}
